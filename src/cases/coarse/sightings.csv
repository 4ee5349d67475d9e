animal,camera,date
A35,C1,2026-01-29
A35,C1,2026-02-27
A22,C1,2026-03-14
A46,C5,2026-01-03
A38,C1,2026-02-15
A2,C6,2026-03-21
A2,C3,2026-01-17
A12,C14,2026-02-20
A22,C2,2026-03-12
A2,C2,2026-01-05
A35,C2,2026-02-21
A12,C15,2026-02-05
A9,C13,2026-02-15
A19,C15,2026-03-26
A22,C2,2026-03-13
A34,C16,2026-01-03
A2,C2,2026-03-05
A19,C6,2026-01-09
A5,C13,2026-02-14
A2,C2,2026-02-12
A19,C9,2026-01-29
A46,C9,2026-01-02
A19,C6,2026-02-12
A19,C13,2026-01-20
A35,C2,2026-02-03
A26,C14,2026-03-21
A35,C5,2026-01-11
A35,C1,2026-03-30
A46,C9,2026-02-22
A46,C9,2026-02-09
A19,C6,2026-02-24
A46,C1,2026-03-16
A19,C14,2026-01-09
A5,C9,2026-01-02
A19,C10,2026-01-15
A2,C3,2026-03-22
A2,C6,2026-02-28
A5,C13,2026-02-15
A5,C13,2026-02-05
A1,C1,2026-02-16
A2,C6,2026-01-19
A34,C16,2026-03-21
A38,C1,2026-02-25
A9,C13,2026-01-17
A19,C14,2026-03-21
A46,C5,2026-03-17
