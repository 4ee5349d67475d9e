Animal  Photos  Sightings  Stations
A10          5          2         2
A16          1          1         1
A2           8          4         3
A20          5          3         3
A22          5          3         3
A29          9          5         3
A30          7          5         2
A31          2          1         1
A35          4          1         1
A37          1          1         1
A39          7          3         3
A5           3          3         3
A6           1          1         1

Photos                        94
Unidentified photos            5
Repeat photos                 36
Out-of-season sightings       20
Sightings                     33
Animals seen                  13
Seen in two places or more     8
Cameras                       18
Stations                      12
Working station-days         622
Habitat, km²                6900

                         Estimate  95% interval
Density, per 100 km²        0.728  0.360 to 1.47
Animals in the habitat       50.2  29.0 to 98.8
Detection rate, per day    0.0174  0.00958 to 0.0317
Detection range, km          7.88  5.34 to 11.6
Effective area, km²          1785

Expected homes per 100 km² of habitat
┌──────────────────────────────────────────────────┐
│                                                  │
│  ░░░░░░░░░░░░░░░░░░░░░░░░░░░░░░░░░░░░░░░░░░░░░░  │
│  ░░░░░░░░░░░░░░░░░░░░░░░░░░░░░░░░░░░░░░░░░░░░░░  │
│  ░░░░░░░░░░░░░░░░··░░░░░░▒▒▒▒▒▒░░░░░░░░░░░░░░░░  │
│  ░░░░░░░░░░░░······░░░░░░▒▒▒▒▒▒░░░░░░░░░░░░░░░░  │
│  ░░░░░░░░░░░░·····+░░░+░+░░▒+▒▒░░░░░░░░░░░░░░░░  │
│  ░░░░░░░░░░░░····░+░░░+░░░░░+░░░░░░░░░░░░░░░░░░  │
│  ░░░░░░░░░░░░····░░░░▒▒▒+░░░░░░░░░░░░░░░░░░░░░░  │
│  ░░░░░░░░░░░░░░···+░+▒▒▓+▒▒░░░░░░░░░░░░░░░░░░░░  │
│  ░░░░░░░░░░░░░░░░··░░▒▒▒▒░░░░░░░░░░░░░░░░░░░░░░  │
│  ░░░░░░░░░░░░░░░░░░░░░░░░░░░░░░░░░░░░░░░░░░░░░░  │
│  ░░░░░░░░░░░░░░░░░░░░░░░░░░░░░░░░░░░░░░░░░░░░░░  │
│  ░░░░░░░░░░░░░░░░░░░░░░░░░░░░░░░░░░░░░░░░░░░░░░  │
│                                                  │
└──────────────────────────────────────────────────┘
· under 0.364   ░ under 1.09   ▒ under 2.18   ▓ under 4.37   █ more
+ is a camera, and blank isn't habitat. North is up. Two characters are 5.00 km.
