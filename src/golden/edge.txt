Animal  Sightings  Cameras
A0             24        6
A1              1        1
A2             15        6
A3              3        2
A4             12        6
A5              2        1
A6              5        3
A7              3        2

Sightings                    65
Animals seen                  8
Seen in two places or more    6
Cameras                       6
Working camera-days         540
Habitat, km²                360

                         Estimate  95% interval
Density, per 100 km²         2.56  1.19 to 5.50
Animals in the habitat       9.22  8.00 to 18.9
Detection rate, per day    0.0591  0.0306 to 0.114
Detection range, km          6.21  4.25 to 9.06
Effective area, km²           312

Expected homes per 100 km² of habitat
┌────────────────────────────────────────────────────────────┐
│░░░░░░░░░░░░░░░░░░░░░░░░░░░░░░░░░░░░░░░░░░░░░░░░░░░░░░░░░░░░│
│░░░░░░░░░░░░░░░░░░░░░░░░░░░░░░░░░░░░░░░░░░░░░░░░░░░░░░░░░░░░│
│░░░░░░░░░░░░░░░░░░░░░░░░░░░░░░░░░░░░░░░░░░░░░░░░░░░░░░░░░░░░│
│░░░░░░░░░░░░░░░░░░░░░░░░░░░░░░░░░░░░░░░░░░░░░░░░░░░░░░░░░░░░│
│░░░░░░░░░░░░░░░░░░░░░░░░░░░░░░░░░░░░░░░░░░░░░░░░░░░░░░░░░░░░│
│░░░░░░░░░░░░░░░░░░░░░░░░░░░░░░░░░░░░░░░░░░░░░░░░░░░░░░░░░░░░│
│░░░░░░░░░░░░░░░░░░░░░░░░░░░░░░░░░░░░░░░░░░░░░░░░░░░░░░░░░░░░│
│░░░░░░░░░░░░░░░░░░░░░░░░░░░░░░░░░░░░░░░░░░░░░░░░░░░░░░░░░░░░│
│░░░░░░░░░░░░░░░░░░░░░░░░░░░░░░░░░░░░░░░░░░░░░░░░░░░░░░░░░░░░│
│░░░░░░░░░░░░░░░░░░░░░░░░░░░░░░░░░░░░░░░░░░░░░░░░░░░░░░░░░░░░│
│░░░░░░░░░░░░░░░░░░░░░░░░▒▒░░░░░░░░░░░░░░░░░░░░░░░░░░░░░░░░░░│
│░░░░░░░░░░░░░░░░░░░░░░▒▒░░░░░░░░░░░░░░░░░░░░░░░░░░░░░░░░░░░░│
│                                                            │
│                                                            │
│                               +                            │
│                                                            │
│                                                            │
│                                                            │
│                                                            │
│                                                            │
│                                                            │
│                                                            │
│                                                            │
│                                                            │
│                                                            │
│                                                            │
│                                                            │
│                                                            │
│                                                            │
│                                                            │
└────────────────────────────────────────────────────────────┘
· under 1.28   ░ under 3.84   ▒ under 7.68   ▓ under 15.4   █ more
+ is a camera, and blank isn't habitat. North is up. Two characters are 1.00 km.

Caution: the grid ends within 18.6 km of a camera, so if the habitat goes on, the density is too high.

Caution: fewer than 7 cats were seen in two places, so the intervals may be too narrow.
