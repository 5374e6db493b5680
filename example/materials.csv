material,unaged_strength,service_c,fails_at_percent,activation_kj,note
PP,32,60,50,100,tensile strength in MPa
