oven,time,celsius
A,2026-12-20 08:00,139.7
A,2026-12-20 10:00,139.6
A,2026-12-20 12:00,139.9
A,2026-12-20 14:00,139.7
A,2026-12-20 16:00,139.6
A,2026-12-20 18:00,139.9
A,2026-12-20 20:00,140.4
A,2026-12-20 22:00,140.3
A,2026-12-21 00:00,140.3
A,2026-12-21 02:00,139.7
A,2026-12-21 04:00,140.0
A,2026-12-21 06:00,139.8
A,2026-12-21 08:00,139.7
A,2026-12-21 10:00,139.6
A,2026-12-21 12:00,139.7
A,2026-12-21 14:00,140.4
A,2026-12-21 16:00,140.3
A,2026-12-21 18:00,140.3
A,2026-12-21 20:00,140.3
A,2026-12-21 22:00,139.7
A,2026-12-22 00:00,139.8
A,2026-12-22 02:00,140.1
A,2026-12-22 04:00,140.2
A,2026-12-22 06:00,140.4
A,2026-12-22 08:00,140.4
A,2026-12-22 10:00,139.6
A,2026-12-22 12:00,140.1
A,2026-12-22 14:00,140.2
A,2026-12-22 16:00,140.0
A,2026-12-22 18:00,139.7
A,2026-12-22 20:00,140.0
A,2026-12-22 22:00,139.6
A,2026-12-23 00:00,140.4
A,2026-12-23 02:00,140.4
A,2026-12-23 04:00,140.0
A,2026-12-23 06:00,139.8
A,2026-12-23 08:00,140.4
A,2026-12-23 10:00,140.1
A,2026-12-23 12:00,140.4
A,2026-12-23 14:00,140.3
A,2026-12-23 16:00,140.0
A,2026-12-23 18:00,139.9
A,2026-12-23 20:00,140.1
A,2026-12-23 22:00,139.9
A,2026-12-24 00:00,139.7
A,2026-12-24 02:00,139.8
A,2026-12-24 04:00,140.3
A,2026-12-24 06:00,139.5
A,2026-12-24 08:00,139.5
A,2026-12-24 10:00,140.1
A,2026-12-24 12:00,139.8
A,2026-12-24 14:00,140.0
A,2026-12-24 16:00,140.0
A,2026-12-24 18:00,139.8
A,2026-12-24 20:00,140.5
A,2026-12-24 22:00,139.7
A,2026-12-25 00:00,139.9
A,2026-12-25 02:00,139.7
A,2026-12-25 04:00,140.1
A,2026-12-25 06:00,139.8
A,2026-12-25 08:00,139.9
A,2026-12-25 10:00,140.2
A,2026-12-25 12:00,139.8
A,2026-12-25 14:00,140.1
A,2026-12-25 16:00,140.4
A,2026-12-25 18:00,139.6
A,2026-12-25 20:00,139.6
A,2026-12-25 22:00,139.7
A,2026-12-26 00:00,140.3
A,2026-12-26 02:00,140.1
A,2026-12-26 04:00,139.7
A,2026-12-26 06:00,139.8
A,2026-12-26 08:00,139.7
A,2026-12-26 10:00,140.0
A,2026-12-26 12:00,139.5
A,2026-12-26 14:00,140.2
A,2026-12-26 16:00,140.4
A,2026-12-26 18:00,140.5
A,2026-12-26 20:00,140.2
A,2026-12-26 22:00,140.5
A,2026-12-27 00:00,139.5
A,2026-12-27 02:00,139.8
A,2026-12-27 04:00,140.5
A,2026-12-27 06:00,140.3
A,2026-12-27 08:00,139.9
A,2026-12-27 10:00,140.4
A,2026-12-27 12:00,140.1
A,2026-12-27 14:00,140.3
A,2026-12-27 16:00,139.8
A,2026-12-27 18:00,139.7
A,2026-12-27 20:00,139.9
A,2026-12-27 22:00,139.6
A,2026-12-28 00:00,139.9
A,2026-12-28 02:00,140.5
A,2026-12-28 04:00,139.8
A,2026-12-28 06:00,139.5
A,2026-12-28 08:00,139.5
A,2026-12-28 10:00,139.7
A,2026-12-28 12:00,140.3
A,2026-12-28 14:00,139.9
A,2026-12-28 16:00,139.8
A,2026-12-28 18:00,139.6
A,2026-12-28 20:00,140.5
A,2026-12-28 22:00,139.9
A,2026-12-29 00:00,139.7
A,2026-12-29 02:00,139.6
A,2026-12-29 04:00,139.6
A,2026-12-29 06:00,139.7
A,2026-12-29 08:00,140.2
A,2026-12-29 10:00,139.6
A,2026-12-29 12:00,139.5
A,2026-12-29 14:00,140.0
A,2026-12-29 16:00,139.7
A,2026-12-29 18:00,140.5
A,2026-12-29 20:00,139.6
A,2026-12-29 22:00,140.0
A,2026-12-30 00:00,140.3
A,2026-12-30 02:00,139.9
A,2026-12-30 04:00,140.5
A,2026-12-30 06:00,140.0
A,2026-12-30 08:00,139.7
A,2026-12-30 10:00,139.9
A,2026-12-30 12:00,139.5
A,2026-12-30 14:00,139.9
A,2026-12-30 16:00,139.7
A,2026-12-30 18:00,140.4
A,2026-12-30 20:00,140.3
A,2026-12-30 22:00,140.0
A,2026-12-31 00:00,139.5
A,2026-12-31 02:00,139.8
A,2026-12-31 04:00,139.7
A,2026-12-31 06:00,139.7
A,2026-12-31 08:00,139.7
B,2026-12-20 08:00,125.4
B,2026-12-20 10:00,124.6
B,2026-12-20 12:00,124.6
B,2026-12-20 14:00,125.4
B,2026-12-20 16:00,125.1
B,2026-12-20 18:00,125.5
B,2026-12-20 20:00,124.9
B,2026-12-20 22:00,125.4
B,2026-12-21 00:00,125.2
B,2026-12-21 02:00,125.3
B,2026-12-21 04:00,125.2
B,2026-12-21 06:00,125.0
B,2026-12-21 08:00,124.6
B,2026-12-21 10:00,124.7
B,2026-12-21 12:00,125.4
B,2026-12-21 14:00,125.4
B,2026-12-21 16:00,125.4
B,2026-12-21 18:00,124.8
B,2026-12-21 20:00,125.2
B,2026-12-21 22:00,125.3
B,2026-12-22 00:00,125.1
B,2026-12-22 02:00,125.3
B,2026-12-22 04:00,125.0
B,2026-12-22 06:00,125.2
B,2026-12-22 08:00,125.2
B,2026-12-22 10:00,124.8
B,2026-12-22 12:00,125.4
B,2026-12-22 14:00,125.5
B,2026-12-22 16:00,124.6
B,2026-12-22 18:00,125.5
B,2026-12-22 20:00,125.5
B,2026-12-22 22:00,125.2
B,2026-12-23 00:00,124.5
B,2026-12-23 02:00,125.4
B,2026-12-23 04:00,124.6
B,2026-12-23 06:00,125.5
B,2026-12-23 08:00,125.2
B,2026-12-23 10:00,124.6
B,2026-12-23 12:00,124.7
B,2026-12-23 14:00,125.1
B,2026-12-23 16:00,125.1
B,2026-12-23 18:00,125.2
B,2026-12-23 20:00,125.4
B,2026-12-23 22:00,124.7
B,2026-12-24 00:00,124.5
B,2026-12-24 02:00,125.4
B,2026-12-24 04:00,124.5
B,2026-12-24 06:00,125.4
B,2026-12-24 08:00,124.6
B,2026-12-24 10:00,125.3
B,2026-12-24 12:00,125.3
B,2026-12-24 14:00,125.4
B,2026-12-24 16:00,125.1
B,2026-12-24 18:00,125.4
B,2026-12-24 20:00,124.7
B,2026-12-24 22:00,125.2
B,2026-12-25 00:00,124.8
B,2026-12-25 02:00,125.4
B,2026-12-25 20:00,125.3
B,2026-12-25 22:00,125.0
B,2026-12-26 00:00,125.0
B,2026-12-26 02:00,124.5
B,2026-12-26 04:00,124.5
B,2026-12-26 06:00,125.1
B,2026-12-26 08:00,125.0
B,2026-12-26 10:00,125.4
B,2026-12-26 12:00,125.1
B,2026-12-26 14:00,124.6
B,2026-12-26 16:00,124.9
B,2026-12-26 18:00,125.3
B,2026-12-26 20:00,125.0
B,2026-12-26 22:00,124.5
B,2026-12-27 00:00,125.3
B,2026-12-27 02:00,125.3
B,2026-12-27 04:00,124.6
B,2026-12-27 06:00,125.0
B,2026-12-27 08:00,124.9
B,2026-12-27 10:00,125.3
B,2026-12-27 12:00,124.8
B,2026-12-27 14:00,124.7
B,2026-12-27 16:00,125.0
B,2026-12-27 18:00,125.5
B,2026-12-27 20:00,124.6
B,2026-12-27 22:00,124.6
B,2026-12-28 00:00,125.1
B,2026-12-28 02:00,125.4
B,2026-12-28 04:00,125.0
B,2026-12-28 06:00,124.9
B,2026-12-28 08:00,125.4
B,2026-12-28 10:00,125.3
B,2026-12-28 12:00,124.6
B,2026-12-28 14:00,125.4
B,2026-12-28 16:00,124.7
B,2026-12-28 18:00,124.8
B,2026-12-28 20:00,125.3
B,2026-12-28 22:00,124.9
B,2026-12-29 00:00,125.3
B,2026-12-29 02:00,124.7
B,2026-12-29 04:00,125.4
B,2026-12-29 06:00,124.7
B,2026-12-29 08:00,124.6
B,2026-12-29 10:00,125.0
B,2026-12-29 12:00,124.8
B,2026-12-29 14:00,125.0
B,2026-12-29 16:00,125.4
B,2026-12-29 18:00,125.2
B,2026-12-29 20:00,124.5
B,2026-12-29 22:00,124.8
B,2026-12-30 00:00,125.0
B,2026-12-30 02:00,125.0
B,2026-12-30 04:00,125.2
B,2026-12-30 06:00,125.0
B,2026-12-30 08:00,124.6
B,2026-12-30 10:00,124.7
B,2026-12-30 12:00,125.3
B,2026-12-30 14:00,124.9
B,2026-12-30 16:00,125.3
B,2026-12-30 18:00,125.5
B,2026-12-30 20:00,125.1
B,2026-12-30 22:00,125.2
B,2026-12-31 00:00,125.1
B,2026-12-31 02:00,124.8
B,2026-12-31 04:00,125.4
B,2026-12-31 06:00,125.0
B,2026-12-31 08:00,125.4
