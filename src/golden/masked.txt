Animal    Sightings  Cameras
Anu               1        1
Bayar             2        2
Dagina            4        3
Dawa              5        5
Karma             2        1
Khashaa           2        2
Nyima             2        2
Pema              6        4
Shonkhor          1        1
Tashi             3        3

Sightings                     28
Animals seen                  10
Seen in two places or more     7
Cameras                       13
Working camera-days         1170
Habitat, km²                1150

                         Estimate  95% interval
Density, per 100 km²         1.08  0.568 to 2.04
Animals in the habitat       12.4  10.0 to 19.8
Detection rate, per day   0.00969  0.00502 to 0.0187
Detection range, km          6.54  4.53 to 9.45
Effective area, km²           929

Expected homes per 100 km² of habitat
┌──────────────────────────────────────────────────┐
│                                                  │
│                                                  │
│                                                  │
│                                                  │
│          ░░░░░░▒▒░░░░                            │
│          ░░░+░+▒+░░░+░░                          │
│          ░░▒+░+░+···+░░          ░░·+··          │
│          ▒▒▒▒░░······░░          ░░····          │
│          ▒▒▒+░+·+···+░░                          │
│          ░░░░░░░░░░░░                            │
│                                                  │
│                                                  │
│                                                  │
│                                                  │
└──────────────────────────────────────────────────┘
· under 0.538   ░ under 1.61   ▒ under 3.23   ▓ under 6.46   █ more
+ is a camera, and blank isn't habitat. North is up. Two characters are 5.00 km.

Caution: the habitat ends within 19.6 km of the cameras, so if it goes on, the density is too high.
