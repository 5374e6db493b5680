{"materials":{"PP":{"unaged_strength":30.0000,"fails_at_percent":50,"service_c":60,"activation_kj":100}},"strips":{"P1":{"purpose":{"material":"PP","aging_c":120},"moves":[{"time":"2026-01-01 00:00","oven":"A"},{"time":"2026-01-01 10:00"},{"time":"2026-01-05 04:00"}],"test":{"time":"2026-01-05 09:00","outcome":"28"}},"P2":{"purpose":{"material":"PP","aging_c":120},"moves":[{"time":"2026-01-05 04:00"}],"test":{"time":"2026-01-05 09:00","outcome":"12"}}},"logs":{}}
