Animal  Photos  Sightings  Stations
A11          3          1         1
A14          7          4         4
A15          7          3         1
A16          9          2         2
A19          4          2         2
A28          3          2         2
A33          1          1         1
A35          5          2         2
A5          13          3         2
A9           3          2         2

Photos                        70
Unidentified photos           15
Repeat photos                 33
Sightings                     22
Animals seen                  10
Seen in two places or more     7
Cameras                       23
Stations                      12
Working station-days         699
Habitat, km²                6825

                         Estimate  95% interval
Density, per 100 km²        0.687  0.320 to 1.47
Animals in the habitat       46.9  25.0 to 96.8
Detection rate, per day    0.0166  0.00768 to 0.0358
Detection range, km          6.40  4.17 to 9.83
Effective area, km²          1456

Expected homes per 100 km² of habitat
┌──────────────────────────────────────────────────┐
│                                                  │
│      ░░░░░░░░░░░░░░░░░░░░░░░░░░░░░░░░░░░░░░░░░░  │
│  ░░░░░░░░░░░░░░░░░░░░░░░░░░░░░░░░░░░░░░░░░░░░░░  │
│  ░░░░░░░░░░░░░░░░░░··░░░░░░░░░░░░░░░░░░░░░░░░░░  │
│  ░░░░░░░░░░░░░░░░····░░▒▒░░░░░░░░░░░░░░░░░░░░░░  │
│  ░░░░░░░░░░░░░░░░░+·+░░░+░░░+▒▒░░░░░░░░░░░░░░░░  │
│  ░░░░░░░░░░░░░░░░░░░░░░░+▒▒▓+▓▓▒▒░░░░░░░░░░░░░░  │
│  ░░░░░░░░░░░░░░░░░+░+░░░░▒▒▓▓▒▒░░░░░░░░░░░░░░░░  │
│  ░░░░░░░░░░░░░░░░░+░+░░░+░░░+░░░░░░░░░░░░░░░░░░  │
│  ░░░░░░░░░░░░░░░░░░░░░░░░░░░░░░░░░░░░░░░░░░░░░░  │
│  ░░░░░░░░░░░░░░░░░░░░░░░░░░░░░░░░░░░░░░░░░░░░░░  │
│  ░░░░░░░░░░░░░░░░░░░░░░░░░░░░░░░░░░░░░░░░░░░░░░  │
│  ░░░░░░░░░░░░░░░░░░░░░░░░░░░░░░░░░░░░░░░░░░░░    │
│                                                  │
└──────────────────────────────────────────────────┘
· under 0.343   ░ under 1.03   ▒ under 2.06   ▓ under 4.12   █ more
+ is a camera, and blank isn't habitat. North is up. Two characters are 5.00 km.
