Animal  Sightings  Cameras
A11             2        2
A15             4        3
A18             2        2
A21             3        3
A22             9        8
A23             1        1
A28             3        3
A31             3        3
A54             1        1
A57             4        4
A63             4        4
A64            22       17
A66             2        2
A70             4        3
A73             1        1

Sightings                    65
Animals seen                 15
Seen in two places or more   12
Cameras                      25
Working camera-days         700
Habitat, km²                672

                         Estimate  95% interval
Density, per 100 km²         7.42  3.49 to 15.8
Animals in the habitat       49.8  28.0 to 105
Detection rate, per day    0.0456  0.0251 to 0.0829
Detection range, km          7.06  5.39 to 9.26
Effective area, km²           202

Expected homes per 100 km² of habitat
┌────────────────────────────────────────────────────────────┐
│░░░░                                            ░░░░░░░░    │
│░░░░                                            ░░░░░░░░    │
│░░░░                        ░░░░░░░░    ░░░░        ░░░░    │
│░░░░                        ░░░░░░░░    ░░░░        ░░░░    │
│░░░░                                        ░░░░            │
│░░░░                                        ░░░░            │
│            ░░░░    ░░░░░░░░                ░░░░            │
│            ░░░░    ░░▒▒▒▒░░                ░░░░            │
│        ░░░░                                        ░░░░    │
│        ░░░░                                        ░░░░    │
│            ░░░░                        ░░░░                │
│            ░░░░                        ··░░                │
│                ▒▒░░    ░░░░                            ░░░░│
│                ░░░░    ░░░░ + + +                      ░░░░│
│░░░░        ░░▒▒             + + +                      ░░░░│
│░░░░        ░░▒▒             + + +                      ░░░░│
│░░░░                                        ░░░░░░░░        │
│░░░░                                        ░░░░░░░░        │
│                                                            │
│                                                            │
│░░░░░░░░                ░░▒▒                                │
│░░░░░░░░                ░░░░                                │
│                    ░░░░░░░░░░░░                            │
│                    ░░░░░░░░░░░░                            │
│        ░░░░            ░░░░            ░░░░                │
│        ░░░░            ░░░░            ░░░░                │
│░░░░            ░░░░░░░░                    ░░░░            │
│░░░░            ░░░░░░░░                    ░░░░            │
│░░░░                                                    ░░░░│
│░░░░                                                    ░░░░│
└────────────────────────────────────────────────────────────┘
· under 3.71   ░ under 11.1   ▒ under 22.3   ▓ under 44.5   █ more
+ is a camera, and blank isn't habitat. North is up. Two characters are 2.00 km.
