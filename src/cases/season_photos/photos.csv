animal,camera,time
A30,C05,2026-03-29 16:37:51
A2,C08a,2026-04-07 21:10:02
A39,C09,2026-04-04 09:33:50
A5,C05,2026-01-05 00:56:36
A29,C05,2026-03-07 06:39:18
A39,C09,2026-02-20 08:05:11
A29,C05,2026-03-07 17:45:28
A39,C08a,2026-04-04 09:33:04
A16,C06,2026-01-22 17:00:22
A39,C08b,2026-04-04 09:33:44
A29,C07a,2026-04-21 06:03:47
A16,C09,2026-04-13 19:38:48
A25,C04,2026-01-19 12:22:40
A20,C12a,2026-04-15 23:01:04
A10,C12b,2026-04-05 10:53:54
A30,C07b,2026-03-04 10:09:26
A5,C06,2026-04-06 16:11:04
A10,C11a,2026-03-19 00:43:00
A5,C05,2026-02-09 06:35:34
A30,C07a,2026-03-20 01:51:03
A6,C07a,2026-01-21 16:09:32
A20,C09,2026-04-22 14:32:48
A39,C12a,2026-04-25 02:17:36
A5,C05,2026-01-05 01:01:36
A2,C01a,2026-01-03 13:36:25
A30,C07a,2026-04-30 18:30:35
A35,C12a,2026-04-03 15:25:49
A22,C09,2026-03-12 20:29:43
A22,C04,2026-03-23 03:44:01
A2,C08b,2026-04-07 21:10:45
A6,C07b,2026-01-21 16:09:38
Unknown,C08a,2026-03-15 10:34:47
A29,C07a,2026-04-19 04:38:50
A35,C12b,2026-04-03 15:26:33
A20,C12b,2026-04-15 23:06:21
A20,C12b,2026-04-15 23:01:21
A2,C08a,2026-03-05 23:37:23
A10,C12a,2026-04-05 10:52:34
A2,C07a,2026-01-24 14:01:14
A5,C01a,2026-03-05 08:58:23
A2,C08b,2026-03-05 23:38:00
A25,C02,2026-01-25 12:20:12
A39,C09,2026-04-04 09:28:50
A30,C07a,2026-03-04 10:08:57
A29,C05,2026-01-05 07:12:53
A2,C05,2026-03-24 00:04:16
A29,C05,2026-03-07 06:39:20
A5,C08b,2026-01-08 17:06:21
A20,C11a,2026-03-09 21:13:04
A25,C01b,2026-01-12 18:48:57
Unknown,C05,2026-04-03 04:21:48
A30,C05,2026-03-29 16:37:11
A35,C12b,2026-04-03 15:26:38
A29,C04,2026-03-04 19:02:20
A30,C07a,2026-04-28 16:44:02
A20,C09,2026-01-14 21:11:11
A20,C09,2026-02-23 07:42:06
A2,C08a,2026-03-05 23:37:21
A31,C01a,2026-03-11 05:03:19
A2,C07a,2026-04-10 13:00:46
Unknown,C08b,2026-03-15 10:35:55
A5,C09,2026-03-18 13:23:16
A25,C01a,2026-01-12 18:48:07
A22,C04,2026-03-23 03:44:03
A37,C09,2026-04-26 21:57:12
A16,C06,2026-01-22 17:00:17
A30,C04,2026-02-09 10:09:25
A10,C11b,2026-03-19 00:43:55
A22,C01a,2026-04-21 00:01:45
A2,C07b,2026-01-24 14:02:40
A25,C01b,2026-01-12 18:48:56
A39,C08b,2026-04-04 09:33:04
Unknown,C06,2026-02-06 08:44:47
A12,C05,2026-01-28 04:02:08
A10,C11a,2026-03-19 00:42:58
A39,C08a,2026-04-04 09:33:09
A22,C09,2026-03-12 20:30:23
A2,C01b,2026-01-03 13:37:42
A39,C09,2026-02-12 19:39:50
A6,C07a,2026-04-26 15:26:09
A31,C01b,2026-03-11 05:04:18
Unknown,C06,2026-02-06 08:44:07
A2,C08b,2026-03-05 23:38:05
A25,C02,2026-01-25 12:20:07
A5,C08a,2026-01-08 17:05:52
A35,C12a,2026-04-03 15:25:44
A29,C05,2026-01-05 07:13:33
A5,C08a,2026-01-08 17:05:51
A25,C05,2026-02-06 01:35:11
A29,C07a,2026-04-19 04:33:50
A29,C04,2026-03-04 19:03:00
A5,C05,2026-01-20 03:51:15
A16,C02,2026-02-25 19:19:51
A29,C05,2026-03-07 17:45:27
