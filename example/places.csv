place,open_from_deg,open_to_deg,high_waves_m,floods_at_mm
Airstrip,,,,3020
Clinic,,,,3125
Lagoon road,225,315,,
Ocean road,45,135,2.8,
