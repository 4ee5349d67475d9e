Animal  Sightings  Cameras
A20             6        4
A23             3        3
A30             7        5
A32             1        1
A41             1        1
A43             2        1
A50             1        1
A6              1        1
a30             2        2
a6              1        1

Sightings                     25
Animals seen                  10
Seen in two places or more     4
Cameras                       12
Working camera-days          720
Habitat, km²                8750

                         Estimate  95% interval
Density, per 100 km²        0.495  0.155 to 1.58
Animals in the habitat       43.3  19.0 to 132
Detection rate, per day    0.0127  0.00621 to 0.0259
Detection range, km          9.53  4.96 to 18.3
Effective area, km²          2021

Expected homes per 100 km² of habitat
┌──────────────────────────────────────────────────┐
│░░░░░░░░░░░░░░░░░░░░░░░░░░░░░░░░░░░░░░░░░░░░░░░░░░│
│░░░░░░░░░░░░░░░░░░░░░░░░░░░░░░░░░░░░░░░░░░░░░░░░░░│
│░░░░░░░░░░░░░░░░░░░░░░░░░░░░░░░░░░░░░░░░░░░░░░░░░░│
│░░░░░░░░░░░░░░░░░░░░░░░░░░░░░░░░░░░░░░░░░░░░░░░░░░│
│░░░░░░░░░░░░░░░░░░░░░░░░░░░░░░░░░░░░░░░░░░░░░░░░░░│
│░░░░░░░░░░░░░░░░░░░+▒+▒+░░░+░░░░░░░░░░░░░░░░░░░░░░│
│░░░░░░░░░░░░░░░░░░▒▒▒▒░░░░░░░░░░░░░░░░░░░░░░░░░░░░│
│░░░░░░░░░░░░░░░░░░▒+░+░+░░░+░░░░░░░░░░░░░░░░░░░░░░│
│░░░░░░░░░░░░░░░░░+░░░+·+░░░+░░░░░░░░░░░░░░░░░░░░░░│
│░░░░░░░░░░░░░░░░░░░░░░░░░░░░░░░░░░░░░░░░░░░░░░░░░░│
│░░░░░░░░░░░░░░░░░░░░░░░░░░░░░░░░░░░░░░░░░░░░░░░░░░│
│░░░░░░░░░░░░░░░░░░░░░░░░░░░░░░░░░░░░░░░░░░░░░░░░░░│
│░░░░░░░░░░░░░░░░░░░░░░░░░░░░░░░░░░░░░░░░░░░░░░░░░░│
│░░░░░░░░░░░░░░░░░░░░░░░░░░░░░░░░░░░░░░░░░░░░░░░░░░│
└──────────────────────────────────────────────────┘
· under 0.247   ░ under 0.742   ▒ under 1.48   ▓ under 2.97   █ more
+ is a camera, and blank isn't habitat. North is up. Two characters are 5.00 km.

Caution: the grid ends within 28.6 km of a camera, so if the habitat goes on, the density is too high.

Caution: A30 and a30 differ only in case, so check that they're two cats.

Caution: A6 and a6 differ only in case, so check that they're two cats.

Caution: fewer than 7 cats were seen in two places, so the intervals may be too narrow.
