animal,camera,time
NA,C10,2026-02-09 22:08:25
Nala,C11,2026-01-30 23:35:20
F2?,C3,2026-01-27 08:53:15
F2?,C2,2026-01-25 19:34:09
F2?,C1,2026-02-22 01:11:24
A45,C1,2026-02-04 05:08:24
F2?,C6,2026-02-19 02:12:23
n/a,C12,2026-01-08 19:50:34
A45,C7,2026-01-16 06:10:12
Nala,C11,2026-01-30 23:30:20
?,C6,2026-03-01 15:51:47
A39,C10,2026-02-27 10:54:36
Nala,C11,2026-01-09 11:52:24
A45,C1,2026-02-18 05:51:06
A45,C5,2026-01-08 05:49:16
F2?,C6,2026-02-19 02:12:18
A45,C6,2026-01-02 23:18:57
A45,C5,2026-02-11 19:19:02
unknown 2,C11,2026-01-24 09:06:33
A45,C1,2026-02-18 05:51:01
A45,C1,2026-02-04 05:08:23
A8,C10,2026-02-08 20:43:55
A52,C6,2026-02-07 16:20:37
Nala,C10,2026-01-04 01:14:03
A39,C7,2026-01-11 15:06:02
Unidentified,C9,2026-02-12 09:14:41
na,C9,2026-02-12 09:19:41
N/A,C4,2026-02-24 06:14:06
A45,C1,2026-01-22 09:31:25
A52,C9,2026-02-20 10:57:32
unknown,C2,2026-02-06 02:12:36
A39,C10,2026-02-06 23:52:27
,C10,2026-02-09 22:08:24
Nala,C11,2026-01-09 11:52:23
A45,C5,2026-02-11 19:18:22
NA,C6,2026-03-01 15:52:27
Nala,C9,2026-02-23 07:38:57
n/a,C2,2026-02-06 02:13:16
A45,C1,2026-01-22 09:31:20
A7,C10,2026-02-18 05:47:34
Nala,C11,2026-02-01 17:41:51
F2?,C2,2026-01-25 19:34:04
A45,C5,2026-02-28 15:26:29
unknown 2,C11,2026-01-24 09:06:32
A52,C6,2026-02-07 16:20:35
A39,C10,2026-02-06 23:52:28
A45,C1,2026-01-19 18:50:55
F2?,C6,2026-02-13 10:15:37
Nala,C10,2026-01-23 04:15:53
Nala,C11,2026-02-01 17:41:46
A45,C2,2026-02-10 07:19:35
A8,C10,2026-02-08 20:43:50
A45,C9,2026-02-11 17:54:42
