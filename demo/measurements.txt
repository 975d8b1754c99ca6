# Lengths are in millimeters, and a gauge is stitches to 100 mm.
sizes = 3
ease = 50
repeat = 8

yarn = 1
yarn/1/gauge = 22
yarn/2/gauge = 20

body/1/bust = 860
body/2/bust = 960
body/3/bust = 1170
