camera,first,last
C01a,2026-01-02,2026-04-30
C01b,2026-01-02,2026-04-03
C02,2026-01-03,2026-04-30
C03,2026-01-01,2026-02-10
C03,2026-02-25,2026-04-30
C04,2026-01-03,2026-04-30
C05,2026-01-01,2026-02-05
C05,2026-01-26,2026-04-11
C06,2026-01-02,2026-04-30
C07a,2026-01-01,2026-04-30
C07b,2026-01-01,2026-03-16
C08a,2026-01-01,2026-04-30
C08b,2026-01-01,2026-04-13
C09,2026-01-02,2026-04-30
C10a,2026-01-01,2026-01-31
C10b,2026-01-01,2026-01-28
C11a,2026-01-03,2026-04-30
C11b,2026-01-03,2026-04-12
C12a,2026-03-31,2026-04-30
C12b,2026-03-31,2026-04-15
