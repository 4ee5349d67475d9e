Animal    Sightings  Cameras
Anu               2        2
Bayar             2        2
Dagina            4        3
Dawa              6        6
Karma             2        1
Khashaa           2        2
Nyima             2        2
Pema              6        4
Shonkhor          1        1
Tashi             3        3
Zaya              2        2

Sightings                     32
Animals seen                  11
Seen in two places or more     9
Cameras                       13
Working camera-days         1170
Habitat, km²                8750

Caution: Anu was seen at A3 and Far, 50.5 km apart, so check that it's one cat.

Caution: Dawa was seen at C1 and Far, 64.4 km apart, so check that it's one cat.
