Animal   Sightings  Cameras
Big Zoë          6        4
SL01             7        2
SL02             2        2
SL03             1        1
SL04            12        4
SL05             4        3
SL06             1        1
SL07             4        3
SL08             1        1
SL09             7        3
SL10             5        3

Sightings                     50
Animals seen                  11
Seen in two places or more     8
Cameras                       13
Working camera-days         1032
Habitat, km²                2225

                         Estimate  95% interval
Density, per 100 km²         1.86  0.978 to 3.54
Animals in the habitat       41.4  25.0 to 75.0
Detection rate, per day    0.0367  0.0237 to 0.0569
Detection range, km          3.80  2.98 to 4.84
Effective area, km²           591

Expected homes per 100 km² of habitat
┌────────────────────────────────────────┐
│        ░░░░░░░░░░░░░░░░░░░░░░░░░░░░░░░░│
│      ░░░░░░░░░░░░░░░░░░░░░░░░░░░░░░░░░░│
│    ░░░░░░░░░░░░░░░░░░░░░░░░░░░░░░░░░░░░│
│  ░░░░░░░░░░░░░░░░░░░░░░░░░░░░░░░░░░░░░░│
│░░░░░░░░░░░░░░░░░░░░░░░░░░░░░░░░░░░░░░░░│
│░░░░░░░░░░░░▒▒░░░░········░░░░░░░░░░░░░░│
│░░░░░░░░▒▒▒▒▒▒▓▓░░··▒▒▒▒░░░░··░░░░░░░░░░│
│░░░░░░░░▒▒▒▒▓▓▒+░+··▒+░░▒+▒▒··░░░░░░░░░░│
│░░░░░░░░▓▓▓▓▒▒················░░░░░░░░░░│
│░░░░░░░░▓▓▓▓░░·+▒+░░·+···+····░░░░░░░░░░│
│░░░░░░░░▒▒▒▒░░░░██▒▒·+···+····░░░░░░░░░░│
│░░░░░░░░░░░░··▒+▓▓▓+▒▒········░░░░░░░░░░│
│░░░░░░░░░░░░····░░░░········░░░░░░░░░░░░│
│░░░░░░░░░░░░░░░░······░░░░░░░░░░░░░░░░░░│
│░░░░░░░░░░░░░░░░░░░░░░░░░░░░░░░░        │
│░░░░░░░░░░░░░░░░░░░░░░░░░░░░░░░░        │
│░░░░░░░░░░░░░░░░░░░░░░░░░░░░░░░░        │
│░░░░░░░░░░░░░░░░░░░░░░░░░░░░░░░░        │
└────────────────────────────────────────┘
· under 0.931   ░ under 2.79   ▒ under 5.58   ▓ under 11.2   █ more
+ is a camera, and blank isn't habitat. North is up. Two characters are 3.00 km.
