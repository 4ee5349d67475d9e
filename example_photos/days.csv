camera,first,last
S01a,2026-01-03,2026-03-01
S01b,2026-01-03,2026-02-03
S02a,2026-01-05,2026-03-01
S02b,2026-01-05,2026-02-22
S03a,2026-01-02,2026-03-01
S03b,2026-01-02,2026-01-31
S04,2026-01-01,2026-03-01
S05a,2026-01-05,2026-03-01
S05b,2026-01-05,2026-02-17
S06a,2026-01-01,2026-03-01
S06b,2026-01-01,2026-02-24
S07a,2026-01-05,2026-03-01
S07b,2026-01-05,2026-02-04
S08a,2026-01-01,2026-03-01
S08b,2026-01-01,2026-02-14
S09a,2026-01-03,2026-03-01
S09b,2026-01-03,2026-02-11
S10a,2026-01-03,2026-03-01
S10b,2026-01-03,2026-02-09
S11a,2026-01-01,2026-03-01
S11b,2026-01-01,2026-02-01
S12a,2026-01-03,2026-03-01
S12b,2026-01-03,2026-02-07
