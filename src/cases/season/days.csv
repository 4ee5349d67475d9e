camera,first,last
C01,2026-01-02,2026-04-30
C02,2026-01-06,2026-04-30
C03,2026-01-01,2026-02-10
C03,2026-02-25,2026-04-30
C04,2026-01-04,2026-04-30
C05,2026-01-01,2026-02-05
C05,2026-01-26,2026-04-11
C06,2026-01-01,2026-04-30
C07,2026-01-04,2026-04-30
C08,2026-01-04,2026-04-30
C09,2026-01-03,2026-04-30
C10,2026-01-01,2026-01-31
C11,2026-01-01,2026-04-30
C12,2026-03-31,2026-04-30
