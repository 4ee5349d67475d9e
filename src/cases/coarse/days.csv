camera,first,last
C1,2026-01-01,2026-03-31
C2,2026-01-01,2026-03-31
C3,2026-01-01,2026-03-31
C4,2026-01-01,2026-03-31
C5,2026-01-01,2026-03-31
C6,2026-01-01,2026-03-31
C7,2026-01-01,2026-03-31
C8,2026-01-01,2026-03-31
C9,2026-01-01,2026-03-31
C10,2026-01-01,2026-03-31
C11,2026-01-01,2026-03-31
C12,2026-01-01,2026-03-31
C13,2026-01-01,2026-03-31
C14,2026-01-01,2026-03-31
C15,2026-01-01,2026-03-31
C16,2026-01-01,2026-03-31
