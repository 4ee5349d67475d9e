Animal     Photos  Sightings  Stations
A39             4          3         2
A45            15         11         6
A52             3          2         2
A7              1          1         1
A8              2          1         1
F2?             7          5         4
Nala            9          6         3
unknown 2       2          1         1

Photos                        53
Unidentified photos           10
Repeat photos                 13
Sightings                     30
Animals seen                   8
Seen in two places or more     5
Cameras                       12
Stations                      12
Working station-days         720
Habitat, km²                8750

                         Estimate  95% interval
Density, per 100 km²        0.423  0.176 to 1.02
Animals in the habitat       37.0  18.0 to 84.9
Detection rate, per day    0.0348  0.0185 to 0.0654
Detection range, km          7.31  5.01 to 10.6
Effective area, km²          1893

Expected homes per 100 km² of habitat
┌──────────────────────────────────────────────────┐
│░░░░░░░░░░░░░░░░░░░░░░░░░░░░░░░░░░░░░░░░░░░░░░░░░░│
│░░░░░░░░░░░░░░░░░░░░░░░░░░░░░░░░░░░░░░░░░░░░░░░░░░│
│░░░░░░░░░░░░░░░░░░░░░░░░░░░░░░░░░░░░░░░░░░░░░░░░░░│
│░░░░░░░░░░░░░░░░░░░░▒▒▒▒░░░░░░░░░░░░░░░░░░░░░░░░░░│
│░░░░░░░░░░░░░░··░░░░░░░░····░░░░░░░░░░░░░░░░░░░░░░│
│░░░░░░░░░░░░··░░▒▒░+·+·+···+··░░░░░░░░░░░░░░░░░░░░│
│░░░░░░░░░░░░··░░▒▒░░······░░░░░░░░░░░░░░░░░░░░░░░░│
│░░░░░░░░░░░░··░░░░▓+░+·+··▒+▓▓▒▒▒▒░░░░░░░░░░░░░░░░│
│░░░░░░░░░░░░······▓+░+·+··░+▒▒▒▒▒▒░░░░░░░░░░░░░░░░│
│░░░░░░░░░░░░░░··········░░▒▒▒▒▒▒▒▒░░░░░░░░░░░░░░░░│
│░░░░░░░░░░░░░░········░░▒▒▓▓▒▒▒▒░░░░░░░░░░░░░░░░░░│
│░░░░░░░░░░░░░░░░░░░░░░░░▒▒▒▒▒▒░░░░░░░░░░░░░░░░░░░░│
│░░░░░░░░░░░░░░░░░░░░░░░░░░░░░░░░░░░░░░░░░░░░░░░░░░│
│░░░░░░░░░░░░░░░░░░░░░░░░░░░░░░░░░░░░░░░░░░░░░░░░░░│
└──────────────────────────────────────────────────┘
· under 0.211   ░ under 0.634   ▒ under 1.27   ▓ under 2.54   █ more
+ is a camera, and blank isn't habitat. North is up. Two characters are 5.00 km.

Caution: fewer than 7 cats were seen in two places, so the intervals may be too narrow.
