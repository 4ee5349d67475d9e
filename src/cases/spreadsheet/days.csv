camera,first,last
C1,2026-01-01,2026-03-01
C1,2026-02-10,2026-03-31
C2,2026-01-02,2026-03-31
C3,2026-01-03,2026-03-31
C4,2026-01-01,2026-03-01
C4,2026-02-10,2026-03-31
C5,2026-01-05,2026-03-31
C6,2026-01-06,2026-03-31
C7,2026-01-01,2026-03-01
C7,2026-02-10,2026-03-31
C8,2026-01-08,2026-03-31
C9,2026-01-09,2026-03-31
C10,2026-01-01,2026-03-01
C10,2026-02-10,2026-03-31
C11,2026-01-11,2026-03-31
C12,2026-01-12,2026-03-31
