Animal  Sightings  Cameras
A15             2        1
A16             3        2
A25             1        1
A28             3        2
A34             4        2
A39             4        3
A42             3        2
A44             5        3
A48             3        2
A50             3        2

Out-of-season sightings       33
Sightings                     31
Animals seen                  10
Seen in two places or more     8
Cameras                       12
Working camera-days          577
Habitat, km²                6900

                         Estimate  95% interval
Density, per 100 km²        0.638  0.309 to 1.32
Animals in the habitat       44.1  24.0 to 87.5
Detection rate, per day    0.0434  0.0247 to 0.0766
Detection range, km          5.70  4.06 to 8.01
Effective area, km²          1566

Expected homes per 100 km² of habitat
┌──────────────────────────────────────────────────┐
│                                                  │
│  ░░░░░░░░░░░░░░░░░░░░░░░░░░░░░░░░░░░░░░░░░░░░░░  │
│  ░░░░░░░░░░░░░░░░░░░░░░░░░░░░░░░░░░░░░░░░░░░░░░  │
│  ░░░░░░░░░░░░░░··········░░░░░░░░░░░░░░░░░░░░░░  │
│  ░░░░░░░░░░░░··░░░░········░░░░░░░░░░░░░░░░░░░░  │
│  ░░░░░░░░░░░░░░▒▒▒+·+···+░░▒+▒▒░░░░░░░░░░░░░░░░  │
│  ░░░░░░░░░░░░▒▒▓▓░+···+··░░▓▓▒▒░░░░░░░░░░░░░░░░  │
│  ░░░░░░░░░░░░▒▒▒▒░░·····+▒▒█+▓▓░░░░░░░░░░░░░░░░  │
│  ░░░░░░░░░░░░░░░░·+·+···+░░▓▓▒▒░░░░░░░░░░░░░░░░  │
│  ░░░░░░░░░░░░··········░░░░▒▒░░░░░░░░░░░░░░░░░░  │
│  ░░░░░░░░░░░░░░░░······░░░░░░░░░░░░░░░░░░░░░░░░  │
│  ░░░░░░░░░░░░░░░░░░░░░░░░░░░░░░░░░░░░░░░░░░░░░░  │
│  ░░░░░░░░░░░░░░░░░░░░░░░░░░░░░░░░░░░░░░░░░░░░░░  │
│                                                  │
└──────────────────────────────────────────────────┘
· under 0.319   ░ under 0.958   ▒ under 1.92   ▓ under 3.83   █ more
+ is a camera, and blank isn't habitat. North is up. Two characters are 5.00 km.
