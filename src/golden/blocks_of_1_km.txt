Animal  Sightings  Cameras
A17             9        9
A18             3        3
A19             3        3
A21            23       16
A24             4        4
A26             3        3
A29             3        3
A32             3        3
A33             1        1
A54             3        2
A57             1        1
A58             7        7
A59             2        2
A60             4        4
A61            22       17
A66             5        5
A69            10        8
A72             1        1

Sightings                   107
Animals seen                 18
Seen in two places or more   15
Cameras                      25
Working camera-days         700
Habitat, km²                640

                         Estimate  95% interval
Density, per 100 km²         10.2  5.96 to 17.4
Animals in the habitat       65.2  42.0 to 108
Detection rate, per day    0.0400  0.0267 to 0.0599
Detection range, km          6.21  5.09 to 7.56
Effective area, km²           177

Expected homes per 100 km² of habitat
┌────────────────────────────────────────────────────────────┐
│                                            ░░░░            │
│                                            ░░░░            │
│                                ░░░░░░░░            ░░░░    │
│                                ░░░░░░░░            ░░░░    │
│░░░░        ░░░░░░░░                                    ░░░░│
│░░░░        ░░░░░░░░                                    ░░░░│
│        ░░░░░░░░                        ░░░░░░░░            │
│        ░░░░░░░░                        ░░░░░░░░            │
│    ░░░░                        ░░░░                        │
│    ░░░░                        ░░░░                        │
│                    ░░░░                                ░░░░│
│                    ░░░░                                ░░░░│
│                                                            │
│                             + + +                          │
│                             + + +      ░░░░░░░░            │
│                             + + +      ░░░░░░░░            │
│    ░░░░                    ░░▒▒        ░░░░        ░░░░    │
│    ░░░░                    ░░░░        ░░░░        ░░░░    │
│        ░░░░    ░░░░░░░░            ░░░░    ░░░░            │
│        ░░░░    ░░░░░░░░            ░░░░    ░░░░            │
│░░░░                        ░░░░                            │
│░░░░                        ░░░░                            │
│░░░░░░░░        ░░░░        ░░░░                            │
│░░░░░░░░        ░░░░        ░░░░                            │
│    ░░░░            ░░░░                                    │
│    ░░░░            ░░░░                                    │
│        ░░░░                    ░░░░                    ░░░░│
│        ░░░░                    ░░░░                    ░░░░│
│        ░░░░                    ░░░░                        │
│        ░░░░                    ░░░░                        │
└────────────────────────────────────────────────────────────┘
· under 5.09   ░ under 15.3   ▒ under 30.5   ▓ under 61.1   █ more
+ is a camera, and blank isn't habitat. North is up. Two characters are 2.00 km.
