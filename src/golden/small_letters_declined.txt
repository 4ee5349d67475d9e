Animal  Sightings  Cameras
Pema            1        1
TASHI           1        1
Tashi           1        1
Zaya            2        2
tashi           1        1
Барс            1        1
барс            1        1

Out-of-season sightings       1
Sightings                     8
Animals seen                  7
Seen in two places or more    1
Cameras                       2
Working camera-days         784
Habitat, km²                700

Caution: Zaya was seen at Cave and Pass, 60.0 km apart, so check that it's one cat.

Caution: TASHI and Tashi differ only in case, so check that they're two cats.

Caution: TASHI and tashi differ only in case, so check that they're two cats.

Caution: Барс and барс differ only in case, so check that they're two cats.

Caution: the survey runs from 2026-01-10 (Cave) to 2027-02-05 (Cave), which is over a year, so check these dates.
