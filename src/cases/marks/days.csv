camera,first,last
C1,2026-01-01,2026-03-01
C2,2026-01-01,2026-03-01
C3,2026-01-01,2026-03-01
C4,2026-01-01,2026-03-01
C5,2026-01-01,2026-03-01
C6,2026-01-01,2026-03-01
C7,2026-01-01,2026-03-01
C8,2026-01-01,2026-03-01
C9,2026-01-01,2026-03-01
C10,2026-01-01,2026-03-01
C11,2026-01-01,2026-03-01
C12,2026-01-01,2026-03-01
