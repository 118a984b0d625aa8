site Orchard Lane:
  cold -12 C, hot 65 C, margin 25 %

4 x inverter Vine330
  11 x mppt Track40
    2 x string PV6 of 26 x Aurora550
  # This one holds nothing, so it's a spare.
  mppt Track40

# The gate cuts one row short.
except INV4.MPPT11.S2: 24 panels

panel Aurora550: power 550 W, max 1500 V
  voc 49.6 V, voc-temp -0.27 %/C, isc 14 A
  vmp 41.7 V, vmp-temp -0.35 %/C, imp 13.2 A
string PV6: max 1500 V, max 25 A

# "max" in A is the short-circuit current,
# and "clip" is the most that it can use.
mppt Track40: max 1500 V, max 40 A, max 2 inputs
  min 500 V, top 1300 V, clip 30 A
inverter Vine330: ac 300 kVA, max 330 kW
  max 1500 V, max 480 A, max 12 mppts
