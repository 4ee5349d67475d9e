Date,Camera,Animal
2026-01-26 00:00:00,C2,SL09
2026-02-24 00:00:00,C12,SL01
2026-01-30 00:00:00,C6,SL05
2026-03-22 00:00:00,C12,SL01
2026-02-24 00:00:00,C9,SL07
2026-03-24 00:00:00,C9,SL02
2026-03-26 00:00:00,C5,SL07
2026-03-20 00:00:00,C2,Big Zoë
2026-02-10 00:00:00,C2,SL04
2026-02-09 00:00:00,C1,SL02
2026-01-04 00:00:00,C2,SL09
2026-01-04 00:00:00,C3,Big Zoë
2026-01-19 00:00:00,C8,SL10
2026-02-09 00:00:00,C2,SL04
2026-03-03 00:00:00,C2,SL04
2026-02-22 00:00:00,C1,Big  Zoë​
2026-01-24 00:00:00,C1,Big Zoë
2026-02-03 00:00:00,C3,SL09
2026-02-17 00:00:00,C3,SL09
2026-01-19 00:00:00,C5,SL06
2026-02-09 00:00:00,C10,SL05
2026-02-10 00:00:00,C11,SL01
2026-02-05 00:00:00,C11,SL10
2026-03-12 00:00:00,C6,SL04
2026-03-29 00:00:00,C5,SL03
2026-03-06 00:00:00,C12,SL01
2026-01-20 00:00:00,C9,SL07
2026-02-05 00:00:00,C7,SL04
2026-02-27 00:00:00,C10,SL07
2026-01-09 00:00:00,C5,SL04
2026-01-16 00:00:00,C2,SL04
2026-03-07 00:00:00,C6,SL04
2026-03-19 00:00:00,C12,SL01
2026-01-06 00:00:00,C2,SL09
2026-01-09 00:00:00,C2,SL04
2026-01-21 00:00:00,C2,SL09
2026-02-14 00:00:00,C5,SL04
2026-01-23 00:00:00,C11,SL10
2026-01-13 00:00:00,C11,SL10
2026-03-17 00:00:00,C9,SL05
2026-01-18 00:00:00,C5,SL04
2026-01-26 00:00:00,C2,Big Zoë
2026-03-18 00:00:00,C12,SL01
2026-03-13 00:00:00,C9,SL05
2026-03-26 00:00:00,C5,Big  Zoë​
2026-03-02 00:00:00,C9,SL08
2026-02-02 00:00:00,C7,SL09
2026-02-23 00:00:00,C10,SL10
2026-03-23 00:00:00,C6,SL04
2026-03-23 00:00:00,C12,SL01
