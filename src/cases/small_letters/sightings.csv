animal,camera,date
a6,C7,2026-02-25
A20,C5,2026-02-11
A23,C4,2026-02-07
A30,C8,2026-02-23
A30,C3,2026-02-12
A30,C2,2026-02-13
A30,C6,2026-02-15
A30,C2,2026-01-15
A20,C9,2026-01-22
A50,C1,2026-02-07
a30,C4,2026-01-25
A23,C12,2026-01-04
A43,C3,2026-02-22
A20,C9,2026-02-15
A23,C8,2026-02-05
A20,C5,2026-02-03
A6,C4,2026-02-25
A32,C12,2026-01-23
A30,C2,2026-02-17
A30,C4,2026-01-23
a30,C2,2026-02-20
A20,C12,2026-02-13
A20,C2,2026-01-18
A43,C3,2026-01-23
A41,C8,2026-01-25
