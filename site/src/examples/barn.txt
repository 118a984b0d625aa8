site Dairy Barn Roof:
  cold -15 C, hot 70 C, margin 25 %

inverter Trio20
  3 x string PV4 of 18 x Slate430
  # A skylight is in the way.
  except S3: 15 panels

panel Slate430: power 430 W, max 1000 V
  voc 38.9 V, voc-temp -0.25 %/C, isc 14.1 A
  vmp 32.3 V, vmp-temp -0.3 %/C, imp 13.3 A
string PV4: max 1000 V, max 20 A
inverter Trio20: ac 20 kVA, max 30 kW
  min 200 V, max 800 V, max 60 A, max 4 inputs
