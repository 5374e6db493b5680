strip,time,oven
H1,2026-12-20 08:00,A
H2,2026-12-20 08:00,A
H3,2026-12-20 08:00,A
H4,2026-12-20 08:00,A
C1,2026-12-20 08:00,B
C2,2026-12-20 08:00,B
C3,2026-12-20 08:00,B
R1,2026-12-20 08:00,B
H1,2026-12-24 08:00,out
H2,2026-12-28 08:00,out
H3,2026-12-30 10:00,out
