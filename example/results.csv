strip,time,strength
H1,2026-12-24 13:00,28.9
H2,2026-12-28 13:00,19.1
H3,2026-12-30 13:00,13.8
