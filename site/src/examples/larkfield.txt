site Larkfield Solar Farm:
  cold -12 C, hot 65 C, margin 25 %

2 x transformer TX3200
  4 x inverter Central800
    4 x box JB16
      16 x string PV6 of 26 x Aurora550

# The pond cuts one row short, so its spare
# panels went on the end of another.
except T1.INV2.JB4.S16: 24 panels
except T1.INV2.JB1.S16: 28 panels

# Figures from the datasheets.
panel Aurora550: power 550 W, max 1500 V
  voc 49.6 V, voc-temp -0.27 %/C, isc 14 A
  vmp 41.7 V, vmp-temp -0.35 %/C, imp 13.2 A
string PV6: max 1800 V, max 25 A
box JB16: max 1500 V, max 315 A, max 16 inputs
inverter Central800: ac 800 kVA, max 1100 kW
  min 850 V, max 1500 V, max 1250 A

# The transformer's rating hasn't come yet.
# transformer TX3200: max 3.2 MVA
