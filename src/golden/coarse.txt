Animal  Sightings  Cameras
A1              1        1
A12             2        2
A19             9        6
A2              8        3
A22             3        2
A26             1        1
A34             2        1
A35             6        3
A38             2        1
A46             6        3
A5              4        2
A9              2        1

Sightings                     46
Animals seen                  12
Seen in two places or more     7
Cameras                       16
Working camera-days         1440
Habitat, km²                1764

                         Estimate  95% interval
Density, per 100 km²         4.18  2.32 to 7.54
Animals in the habitat       73.8  44.0 to 128
Detection rate, per day    0.0338  0.0213 to 0.0535
Detection range, km          2.12  1.76 to 2.55
Effective area, km²           287

Expected homes per 100 km² of habitat
┌────────────────────────────┐
│░░░░░░░░░░░░░░░░░░░░░░░░░░░░│
│░░░░░░░░░░░░░░░░░░░░░░░░░░░░│
│░░░░░░░░░░░░░░░░░░░░░░░░░░░░│
│░░░░░░░░░░░░░░░░░░░░░░░░░░░░│
│░░░░░░░░░░▒▒▒▒▒▒░░░░░░░░░░░░│
│░░░░░░░░▒▒▒+·+·+·+░░░░░░░░░░│
│░░░░░░░░··░+▒+·+·+··░░░░░░░░│
│░░░░░░░░░░▒+·+·+·+··░░░░░░░░│
│░░░░░░░░▒▒▒+▒+░+·+··░░░░░░░░│
│░░░░░░░░░░▒▒▒▒····░░░░░░░░░░│
│░░░░░░░░░░░░░░░░░░░░░░░░░░░░│
│░░░░░░░░░░░░░░░░░░░░░░░░░░░░│
│░░░░░░░░░░░░░░░░░░░░░░░░░░░░│
│░░░░░░░░░░░░░░░░░░░░░░░░░░░░│
└────────────────────────────┘
· under 2.09   ░ under 6.28   ▒ under 12.6   ▓ under 25.1   █ more
+ is a camera, and blank isn't habitat. North is up. Two characters are 3.00 km.

Caution: the detection range is less than one cell, so don't trust this estimate until a finer grid confirms it.
