animal,camera,time
A35,S05b,2026-01-25 01:36:25
unknown,S06b,2026-01-29 17:31:53
A28,S11b,2026-01-07 17:00:16
A11,S10b,2026-01-06 07:48:05
A15,S11a,2026-02-03 17:19:04
Unknown,S12a,2026-02-12 21:09:29
unknown,S06a,2026-01-29 17:31:09
A19,S10a,2026-02-13 00:19:31
A9,S02b,2026-02-11 22:20:13
A5,S06a,2026-02-08 12:54:36
A28,S12a,2026-02-27 01:38:40
A14,S11a,2026-02-04 21:09:30
A14,S08a,2026-02-28 03:47:18
A14,S08a,2026-02-28 03:47:19
A5,S09a,2026-01-06 15:58:14
Unknown,S12a,2026-02-12 21:09:31
A14,S10a,2026-01-20 01:07:46
A15,S11a,2026-02-08 16:42:05
A16,S08b,2026-01-13 03:05:04
unknown,S06a,2026-01-29 17:30:29
A9,S02a,2026-02-11 22:19:29
A5,S09b,2026-02-04 09:28:15
A16,S05b,2026-01-31 22:27:43
A15,S11a,2026-02-03 17:19:07
A14,S08a,2026-02-28 03:42:18
A15,S11a,2026-02-06 20:55:45
A16,S05a,2026-01-31 22:32:25
A19,S10a,2026-02-13 00:19:30
A19,S12a,2026-01-19 19:34:25
A16,S08a,2026-01-13 03:03:55
A16,S08a,2026-01-13 03:03:56
Unknown,S05b,2026-02-04 10:02:36
A5,S09a,2026-02-04 09:26:46
A16,S05a,2026-01-31 22:27:24
A35,S01a,2026-01-11 07:45:38
A19,S10a,2026-02-13 00:19:25
A14,S11a,2026-02-04 21:09:35
A5,S06b,2026-02-08 12:55:18
Unknown,S05a,2026-02-04 09:56:16
Unknown,S06a,2026-01-16 08:59:47
A5,S09a,2026-02-04 09:26:51
A33,S07a,2026-01-16 07:27:02
A16,S08a,2026-01-13 03:03:53
A15,S11a,2026-02-08 16:42:04
Unknown,S12a,2026-02-12 21:09:32
A15,S11a,2026-02-03 17:19:05
Unknown,S06b,2026-01-16 09:01:06
A5,S09a,2026-01-06 15:58:09
Unknown,S05b,2026-02-04 10:02:31
A5,S06a,2026-02-08 12:59:36
A5,S09a,2026-01-06 15:58:08
A14,S12a,2026-01-27 11:51:41
A5,S06b,2026-02-08 12:55:19
A15,S11a,2026-02-08 16:42:03
Unknown,S05b,2026-02-04 09:57:31
,S11a,2026-02-28 22:05:15
A35,S01b,2026-01-11 07:46:58
A11,S10b,2026-01-06 07:48:45
A16,S05a,2026-01-31 22:27:25
Unknown,S06a,2026-01-16 08:59:46
A5,S09b,2026-01-06 16:04:18
A5,S09b,2026-01-06 15:59:18
A28,S11a,2026-01-07 16:58:49
A35,S05a,2026-01-25 01:35:54
A9,S03a,2026-02-01 00:15:51
unknown,S06b,2026-01-29 17:36:53
A16,S08b,2026-01-13 03:05:03
A5,S09b,2026-02-04 09:28:14
A35,S05a,2026-01-25 01:35:53
A11,S10a,2026-01-06 07:47:02
