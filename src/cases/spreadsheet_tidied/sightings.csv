animal,camera,date
SL09,C2,2026-01-26
SL01,C12,2026-02-24
SL05,C6,2026-01-30
SL01,C12,2026-03-22
SL07,C9,2026-02-24
SL02,C9,2026-03-24
SL07,C5,2026-03-26
Big Zoë,C2,2026-03-20
SL04,C2,2026-02-10
SL02,C1,2026-02-09
SL09,C2,2026-01-04
Big Zoë,C3,2026-01-04
SL10,C8,2026-01-19
SL04,C2,2026-02-09
SL04,C2,2026-03-03
Big Zoë,C1,2026-02-22
Big Zoë,C1,2026-01-24
SL09,C3,2026-02-03
SL09,C3,2026-02-17
SL06,C5,2026-01-19
SL05,C10,2026-02-09
SL01,C11,2026-02-10
SL10,C11,2026-02-05
SL04,C6,2026-03-12
SL03,C5,2026-03-29
SL01,C12,2026-03-06
SL07,C9,2026-01-20
SL04,C7,2026-02-05
SL07,C10,2026-02-27
SL04,C5,2026-01-09
SL04,C2,2026-01-16
SL04,C6,2026-03-07
SL01,C12,2026-03-19
SL09,C2,2026-01-06
SL04,C2,2026-01-09
SL09,C2,2026-01-21
SL04,C5,2026-02-14
SL10,C11,2026-01-23
SL10,C11,2026-01-13
SL05,C9,2026-03-17
SL04,C5,2026-01-18
Big Zoë,C2,2026-01-26
SL01,C12,2026-03-18
SL05,C9,2026-03-13
Big Zoë,C5,2026-03-26
SL08,C9,2026-03-02
SL09,C7,2026-02-02
SL10,C10,2026-02-23
SL04,C6,2026-03-23
SL01,C12,2026-03-23
