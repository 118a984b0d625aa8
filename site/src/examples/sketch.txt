# Indent each line under the one that it feeds.
2 x inverter
  4 x box
    12 x string of 20 x panel

# Nothing is checked until it has figures.
# Take the # off these lines to give some.
# site: cold -10 C
# panel: voc 40 V, voc-temp -0.3 %/C, isc 10 A
# box: max 1000 V, max 100 A
