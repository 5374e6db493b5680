strip,material,aging_c,final_test
H1,PP,140,
H2,PP,140,
H3,PP,140,
H4,PP,140,
H5,PP,140,
C1,PP,125,
C2,PP,125,
C3,PP,125,
C4,PP,125,
R1,PP,125,2027-03-01
