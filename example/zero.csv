time,raised_mm
2026-02-17 10:00Z,-80
