site Red Mesa: cold -18 C, hot 75 C, margin 25 %

transformer Main250
  48 x transformer TX4400
    inverter Central4400
      18 x box JB20
        18 x string PV10 of 27 x Mesa600

# Two blocks take in the land by the road.
except T1.T47-48.INV1.JB17-18: 22 strings
except T1.T47-48.INV1.JB18: use JB24

panel Mesa600: power 600 W, max 1500 V
  voc 48.7 V, voc-temp -0.25 %/C, isc 15.6 A
  vmp 40.8 V, vmp-temp -0.3 %/C, imp 14.7 A
string PV10: max 1500 V, max 30 A
box JB20: max 1500 V, max 400 A, max 20 inputs
box JB24: max 1500 V, max 500 A, max 24 inputs
inverter Central4400: ac 4.4 MVA, max 6 MW
  min 900 V, max 1500 V, max 7000 A
transformer TX4400: max 4.4 MVA
transformer Main250: max 250 MVA
