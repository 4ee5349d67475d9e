animal,camera,date
A28,C11,2026-01-01
A50,C11,2026-01-02
A4,C11,2026-01-05
A28,C11,2026-01-05
A15,C07,2026-01-09
A28,C10,2026-01-10
A15,C07,2026-01-10
A34,C10,2026-01-11
A42,C07,2026-01-16
A15,C07,2026-01-17
A50,C11,2026-01-24
A48,C02,2026-01-25
A34,C07,2026-01-27
A2,C11,2026-01-29
A34,C07,2026-01-29
A15,C04,2026-01-31
A39,C03,2026-01-31
A34,C11,2026-02-01
A39,C03,2026-02-02
A28,C07,2026-02-03
A16,C02,2026-02-09
A44,C11,2026-02-10
A48,C03,2026-02-10
A50,C09,2026-02-18
A42,C08,2026-02-20
A50,C11,2026-02-22
A50,C11,2026-02-25
A39,C03,2026-02-26
A44,C11,2026-03-03
A25,C11,2026-03-04
A44,C07,2026-03-04
A34,C11,2026-03-05
A16,C02,2026-03-05
A44,C11,2026-03-07
A28,C11,2026-03-09
A15,C07,2026-03-12
A15,C07,2026-03-12
A44,C08,2026-03-13
A34,C11,2026-03-13
A42,C11,2026-03-17
A16,C01,2026-03-22
A39,C02,2026-03-22
A48,C02,2026-03-24
A34,C08,2026-03-26
A48,C02,2026-03-27
A42,C11,2026-03-27
A28,C11,2026-03-31
A39,C05,2026-03-31
A15,C04,2026-04-01
A18,C12,2026-04-01
A15,C08,2026-04-03
A39,C02,2026-04-04
A34,C08,2026-04-06
A44,C11,2026-04-07
A42,C11,2026-04-08
A39,C02,2026-04-15
A41,C12,2026-04-17
A34,C11,2026-04-19
A16,C02,2026-04-20
A44,C07,2026-04-20
A16,C03,2026-04-22
A42,C07,2026-04-24
A16,C04,2026-04-24
A42,C08,2026-04-25
