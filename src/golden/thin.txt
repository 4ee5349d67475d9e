Animal    Sightings  Cameras
Anu               1        1
Dagina            4        3
Dawa              5        5
Karma             2        1
Khashaa           2        2
Nyima             2        2
Pema              6        4
Shonkhor          1        1
Tashi             3        3

Sightings                     26
Animals seen                   9
Seen in two places or more     6
Cameras                       13
Working camera-days         1170
Habitat, km²                8750

                         Estimate  95% interval
Density, per 100 km²        0.588  0.241 to 1.43
Animals in the habitat       51.4  25.0 to 120
Detection rate, per day    0.0108  0.00558 to 0.0209
Detection range, km          6.67  4.20 to 10.6
Effective area, km²          1531

Expected homes per 100 km² of habitat
┌──────────────────────────────────────────────────┐
│░░░░░░░░░░░░░░░░░░░░░░░░░░░░░░░░░░░░░░░░░░░░░░░░░░│
│░░░░░░░░░░░░░░░░░░░░░░░░░░░░░░░░░░░░░░░░░░░░░░░░░░│
│░░░░░░░░░░░░░░░░░░░░░░░░░░░░░░░░░░░░░░░░░░░░░░░░░░│
│░░░░░░░░░░░░░░░░░░░░░░░░░░░░░░░░░░░░░░░░░░░░░░░░░░│
│░░░░░░░░░░··░░▒▒▒▒░░░░░░░░░░░░░░░░░░░░░░░░░░░░░░░░│
│░░░░░░░░░░░░░+▒+▒+░░░+░░░░░░░░░░░░░░░░░░░░░░░░░░░░│
│░░░░░░░░░░░░▒+▒+░+···+░░░░░░░░░░░░░░·+··░░░░░░░░░░│
│░░░░░░░░▒▒▒▒▓▓▒▒········░░░░░░░░░░░░····░░░░░░░░░░│
│░░░░░░░░░░▒▒▓+▒+░+···+░░░░░░░░░░░░░░░░░░░░░░░░░░░░│
│░░░░░░░░░░░░▒▒░░░░░░░░░░░░░░░░░░░░░░░░░░░░░░░░░░░░│
│░░░░░░░░░░░░░░░░░░░░░░░░░░░░░░░░░░░░░░░░░░░░░░░░░░│
│░░░░░░░░░░░░░░░░░░░░░░░░░░░░░░░░░░░░░░░░░░░░░░░░░░│
│░░░░░░░░░░░░░░░░░░░░░░░░░░░░░░░░░░░░░░░░░░░░░░░░░░│
│░░░░░░░░░░░░░░░░░░░░░░░░░░░░░░░░░░░░░░░░░░░░░░░░░░│
└──────────────────────────────────────────────────┘
· under 0.294   ░ under 0.882   ▒ under 1.76   ▓ under 3.53   █ more
+ is a camera, and blank isn't habitat. North is up. Two characters are 5.00 km.

Caution: fewer than 7 cats were seen in two places, so the intervals may be too narrow.
