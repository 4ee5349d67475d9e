Animal    Sightings  Cameras
Anu               1        1
Bayar             2        2
Dagina            4        3
Dawa              6        6
Karma             2        1
Khashaa           2        2
Nyima             2        2
Pema              6        4
Shonkhor          1        1
Tashi             3        3
Tsetsen           2        2
Zara              3        3

Sightings                     34
Animals seen                  12
Seen in two places or more     9
Cameras                       16
Working camera-days         1440
Habitat, km²                8750

                         Estimate  95% interval
Density, per 100 km²        0.178  0.0961 to 0.331
Animals in the habitat       15.6  12.0 to 26.6
Detection rate, per day   0.00600  0.00289 to 0.0124
Detection range, km          19.8  12.5 to 31.2
Effective area, km²          6729

Expected homes per 100 km² of habitat
┌──────────────────────────────────────────────────┐
│░░░░░░░░░░▒▒▒▒▒▒▒▒▒▒░░░░░░░░░░░░░░░░░░░░░░░░░░░░░░│
│░░░░░░▒▒▒▒▒▒▒▒▒▒▒▒▒▒░░░░░░░░░░░░░░░░░░░░░░░░░░░░░░│
│░░░░▒▒▒▒▒▒▒▒▒▒▒▒▒▒▒▒░░░░░░░░░░░░░░░░░░░░░░░░░░░░░░│
│░░▒▒▒▒▒▒░░░░░░░░░░░░░░░░░░░░░░░░░░░░░░░░░░░░░░░░░░│
│░░▒▒▒▒▒▒░░░░░░░░░░░░░░░░░░░░····░░░░░░░░░░░░░░░░░░│
│░░▒▒▒▒▒▒░░░░░+░+░+░░░+░░░░······░░░░░░░░░░░░░░░░░░│
│▒▒▒▒▒▒▒▒░░░░░+░+░+░░░+░░░░······░░░+░+░░░░░░░░░░░░│
│▒▒▒▒▒▒▒▒▒▒░░░░░░░░░░░░░░░░······░░░░░░░░░░░░░░░░░░│
│▒▒▒▒▒▒▒▒▒▒░░░+░+░+░░░+░░········░░░+░+░░░░░░░░░░░░│
│░░▒▒▒▒▒▒▒▒▒▒░░░░░░░░░░░░········░░░░░░░░░░░░░░░░░░│
│░░▒▒▒▒▒▒▒▒▒▒░░░░░░░░░░░░······░░░░░░░░░░░░░░░░░░░░│
│░░░░▒▒▒▒▒▒▒▒░░░░░░░░░░░░░░░░░░░░░░░░░░░░░░░░░░░░░░│
│░░░░░░▒▒▒▒▒▒░░░░░░░░░░░░░░░░░░░░░░░░░░░░░░░░░░░░░░│
│░░░░░░░░░░░░░░░░░░░░░░░░░░░░░░░░░░░░░░░░░░░░░░░░░░│
└──────────────────────────────────────────────────┘
· under 0.0892   ░ under 0.267   ▒ under 0.535   ▓ under 1.07   █ more
+ is a camera, and blank isn't habitat. North is up. Two characters are 5.00 km.

Caution: the grid ends within 59.3 km of a camera, so if the habitat goes on, the density is too high.

Caution: Dawa was seen at C1 and Far, 64.4 km apart, so check that it's one cat.
