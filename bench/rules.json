{ "species": [
  { "code": "COD", "name": "Atlantic cod", "gutted_to_whole": 1.17, "box_g": 25000, "condition": { "min": 0.6, "max": 1.5 }, "min_temp_c": -1.5,
    "sizes": [{ "grade": "1", "min_whole_g": 9000 }, { "grade": "2", "min_whole_g": 5380 }, { "grade": "3", "min_whole_g": 2880 }, { "grade": "4", "min_whole_g": 1310 }, { "grade": "5", "min_length_mm": 350 }],
    "freshness": [{ "grade": "E", "max_hours": 24, "max_temp_c": 2 }, { "grade": "A", "max_hours": 60, "max_temp_c": 4 }, { "grade": "B", "max_hours": 120, "max_temp_c": 6 }] },
  { "code": "HAD", "name": "Haddock", "gutted_to_whole": 1.14, "box_g": 25000, "condition": { "min": 0.6, "max": 1.4 }, "min_temp_c": -1.5,
    "sizes": [{ "grade": "1", "min_whole_g": 2160 }, { "grade": "2", "min_whole_g": 1250 }, { "grade": "3", "min_whole_g": 640 }, { "grade": "4", "min_length_mm": 300 }],
    "freshness": [{ "grade": "E", "max_hours": 24, "max_temp_c": 2 }, { "grade": "A", "max_hours": 60, "max_temp_c": 4 }, { "grade": "B", "max_hours": 120, "max_temp_c": 6 }] },
  { "code": "POK", "name": "Saithe", "gutted_to_whole": 1.19, "box_g": 25000, "condition": { "min": 0.6, "max": 1.4 }, "min_temp_c": -1.5,
    "sizes": [{ "grade": "1", "min_whole_g": 5860 }, { "grade": "2", "min_whole_g": 3080 }, { "grade": "3", "min_whole_g": 1340 }, { "grade": "4", "min_length_mm": 350 }],
    "freshness": [{ "grade": "E", "max_hours": 24, "max_temp_c": 2 }, { "grade": "A", "max_hours": 60, "max_temp_c": 4 }, { "grade": "B", "max_hours": 120, "max_temp_c": 6 }] },
  { "code": "MAC", "name": "Mackerel", "gutted_to_whole": 1.09, "box_g": 15000, "condition": { "min": 0.55, "max": 1.3 }, "min_temp_c": -1.5,
    "sizes": [{ "grade": "1", "min_whole_g": 450 }, { "grade": "2", "min_whole_g": 230 }, { "grade": "3", "min_length_mm": 220 }],
    "freshness": [{ "grade": "E", "max_hours": 18, "max_temp_c": 2 }, { "grade": "A", "max_hours": 48, "max_temp_c": 4 }, { "grade": "B", "max_hours": 80, "max_temp_c": 6 }] },
  { "code": "PLE", "name": "Plaice", "gutted_to_whole": 1.05, "box_g": 20000, "condition": { "min": 0.7, "max": 1.6 }, "min_temp_c": -1.5,
    "sizes": [{ "grade": "1", "min_whole_g": 1100 }, { "grade": "2", "min_whole_g": 710 }, { "grade": "3", "min_whole_g": 420 }, { "grade": "4", "min_length_mm": 270 }],
    "freshness": [{ "grade": "E", "max_hours": 24, "max_temp_c": 2 }, { "grade": "A", "max_hours": 60, "max_temp_c": 4 }, { "grade": "B", "max_hours": 120, "max_temp_c": 6 }] },
  { "code": "HER", "name": "Herring", "gutted_to_whole": 1.12, "box_g": 15000, "condition": { "min": 0.5, "max": 1.2 }, "min_temp_c": -1.5,
    "sizes": [{ "grade": "1", "min_whole_g": 280 }, { "grade": "2", "min_whole_g": 210 }, { "grade": "3", "min_whole_g": 150 }, { "grade": "4", "min_whole_g": 100 }, { "grade": "5", "min_length_mm": 200 }],
    "freshness": [{ "grade": "E", "max_hours": 18, "max_temp_c": 2 }, { "grade": "A", "max_hours": 48, "max_temp_c": 4 }, { "grade": "B", "max_hours": 80, "max_temp_c": 6 }] },
  { "code": "WHG", "name": "Whiting", "gutted_to_whole": 1.18, "box_g": 20000, "condition": { "min": 0.5, "max": 1.2 }, "min_temp_c": -1.5,
    "sizes": [{ "grade": "1", "min_whole_g": 810 }, { "grade": "2", "min_whole_g": 520 }, { "grade": "3", "min_whole_g": 310 }, { "grade": "4", "min_length_mm": 270 }],
    "freshness": [{ "grade": "E", "max_hours": 24, "max_temp_c": 2 }, { "grade": "A", "max_hours": 60, "max_temp_c": 4 }, { "grade": "B", "max_hours": 120, "max_temp_c": 6 }] },
  { "code": "HKE", "name": "European hake", "gutted_to_whole": 1.11, "box_g": 20000, "condition": { "min": 0.45, "max": 1.1 }, "min_temp_c": -1.5,
    "sizes": [{ "grade": "1", "min_whole_g": 4270 }, { "grade": "2", "min_whole_g": 2550 }, { "grade": "3", "min_whole_g": 1360 }, { "grade": "4", "min_whole_g": 620 }, { "grade": "5", "min_length_mm": 300 }],
    "freshness": [{ "grade": "E", "max_hours": 24, "max_temp_c": 2 }, { "grade": "A", "max_hours": 60, "max_temp_c": 4 }, { "grade": "B", "max_hours": 120, "max_temp_c": 6 }] },
  { "code": "LIN", "name": "Ling", "gutted_to_whole": 1.14, "box_g": 30000, "condition": { "min": 0.35, "max": 0.9 }, "min_temp_c": -1.5,
    "sizes": [{ "grade": "1", "min_whole_g": 11070 }, { "grade": "2", "min_whole_g": 4870 }, { "grade": "3", "min_length_mm": 630 }],
    "freshness": [{ "grade": "E", "max_hours": 24, "max_temp_c": 2 }, { "grade": "A", "max_hours": 60, "max_temp_c": 4 }, { "grade": "B", "max_hours": 120, "max_temp_c": 6 }] },
  { "code": "USK", "name": "Tusk", "gutted_to_whole": 1.2, "box_g": 25000, "condition": { "min": 0.7, "max": 1.5 }, "min_temp_c": -1.5,
    "sizes": [{ "grade": "1", "min_whole_g": 3770 }, { "grade": "2", "min_whole_g": 1830 }, { "grade": "3", "min_length_mm": 400 }],
    "freshness": [{ "grade": "E", "max_hours": 24, "max_temp_c": 2 }, { "grade": "A", "max_hours": 60, "max_temp_c": 4 }, { "grade": "B", "max_hours": 120, "max_temp_c": 6 }] },
  { "code": "MON", "name": "Monkfish", "gutted_to_whole": 1.22, "box_g": 25000, "condition": { "min": 1, "max": 2.4 }, "min_temp_c": -1.5,
    "sizes": [{ "grade": "1", "min_whole_g": 19120 }, { "grade": "2", "min_whole_g": 11590 }, { "grade": "3", "min_whole_g": 6350 }, { "grade": "4", "min_whole_g": 2990 }, { "grade": "5", "min_length_mm": 400 }],
    "freshness": [{ "grade": "E", "max_hours": 24, "max_temp_c": 2 }, { "grade": "A", "max_hours": 60, "max_temp_c": 4 }, { "grade": "B", "max_hours": 120, "max_temp_c": 6 }] },
  { "code": "SOL", "name": "Common sole", "gutted_to_whole": 1.04, "box_g": 10000, "condition": { "min": 0.6, "max": 1.4 }, "min_temp_c": -1.5,
    "sizes": [{ "grade": "1", "min_whole_g": 850 }, { "grade": "2", "min_whole_g": 640 }, { "grade": "3", "min_whole_g": 470 }, { "grade": "4", "min_whole_g": 330 }, { "grade": "5", "min_whole_g": 220 }, { "grade": "6", "min_length_mm": 240 }],
    "freshness": [{ "grade": "E", "max_hours": 24, "max_temp_c": 2 }, { "grade": "A", "max_hours": 60, "max_temp_c": 4 }, { "grade": "B", "max_hours": 120, "max_temp_c": 6 }] },
  { "code": "TUR", "name": "Turbot", "gutted_to_whole": 1.09, "box_g": 15000, "condition": { "min": 1.3, "max": 2.7 }, "min_temp_c": -1.5,
    "sizes": [{ "grade": "1", "min_whole_g": 6150 }, { "grade": "2", "min_whole_g": 4320 }, { "grade": "3", "min_whole_g": 2890 }, { "grade": "4", "min_whole_g": 1820 }, { "grade": "5", "min_whole_g": 1050 }, { "grade": "6", "min_length_mm": 300 }],
    "freshness": [{ "grade": "E", "max_hours": 24, "max_temp_c": 2 }, { "grade": "A", "max_hours": 60, "max_temp_c": 4 }, { "grade": "B", "max_hours": 120, "max_temp_c": 6 }] },
  { "code": "BLL", "name": "Brill", "gutted_to_whole": 1.09, "box_g": 15000, "condition": { "min": 0.9, "max": 1.9 }, "min_temp_c": -1.5,
    "sizes": [{ "grade": "1", "min_whole_g": 1750 }, { "grade": "2", "min_whole_g": 900 }, { "grade": "3", "min_length_mm": 300 }],
    "freshness": [{ "grade": "E", "max_hours": 24, "max_temp_c": 2 }, { "grade": "A", "max_hours": 60, "max_temp_c": 4 }, { "grade": "B", "max_hours": 120, "max_temp_c": 6 }] },
  { "code": "LEM", "name": "Lemon sole", "gutted_to_whole": 1.05, "box_g": 15000, "condition": { "min": 0.8, "max": 1.7 }, "min_temp_c": -1.5,
    "sizes": [{ "grade": "1", "min_whole_g": 700 }, { "grade": "2", "min_whole_g": 390 }, { "grade": "3", "min_length_mm": 250 }],
    "freshness": [{ "grade": "E", "max_hours": 24, "max_temp_c": 2 }, { "grade": "A", "max_hours": 60, "max_temp_c": 4 }, { "grade": "B", "max_hours": 120, "max_temp_c": 6 }] },
  { "code": "DAB", "name": "Common dab", "gutted_to_whole": 1.11, "box_g": 15000, "condition": { "min": 0.7, "max": 1.5 }, "min_temp_c": -1.5,
    "sizes": [{ "grade": "1", "min_whole_g": 320 }, { "grade": "2", "min_whole_g": 180 }, { "grade": "3", "min_length_mm": 200 }],
    "freshness": [{ "grade": "E", "max_hours": 24, "max_temp_c": 2 }, { "grade": "A", "max_hours": 60, "max_temp_c": 4 }, { "grade": "B", "max_hours": 120, "max_temp_c": 6 }] },
  { "code": "WIT", "name": "Witch flounder", "gutted_to_whole": 1.06, "box_g": 15000, "condition": { "min": 0.45, "max": 1.1 }, "min_temp_c": -1.5,
    "sizes": [{ "grade": "1", "min_whole_g": 600 }, { "grade": "2", "min_whole_g": 340 }, { "grade": "3", "min_length_mm": 280 }],
    "freshness": [{ "grade": "E", "max_hours": 24, "max_temp_c": 2 }, { "grade": "A", "max_hours": 60, "max_temp_c": 4 }, { "grade": "B", "max_hours": 120, "max_temp_c": 6 }] },
  { "code": "MEG", "name": "Megrim", "gutted_to_whole": 1.06, "box_g": 15000, "condition": { "min": 0.5, "max": 1.1 }, "min_temp_c": -1.5,
    "sizes": [{ "grade": "1", "min_whole_g": 700 }, { "grade": "2", "min_whole_g": 410 }, { "grade": "3", "min_whole_g": 210 }, { "grade": "4", "min_length_mm": 220 }],
    "freshness": [{ "grade": "E", "max_hours": 24, "max_temp_c": 2 }, { "grade": "A", "max_hours": 60, "max_temp_c": 4 }, { "grade": "B", "max_hours": 120, "max_temp_c": 6 }] },
  { "code": "POL", "name": "Pollack", "gutted_to_whole": 1.17, "box_g": 25000, "condition": { "min": 0.6, "max": 1.4 }, "min_temp_c": -1.5,
    "sizes": [{ "grade": "1", "min_whole_g": 4220 }, { "grade": "2", "min_whole_g": 2160 }, { "grade": "3", "min_whole_g": 910 }, { "grade": "4", "min_length_mm": 300 }],
    "freshness": [{ "grade": "E", "max_hours": 24, "max_temp_c": 2 }, { "grade": "A", "max_hours": 60, "max_temp_c": 4 }, { "grade": "B", "max_hours": 120, "max_temp_c": 6 }] },
  { "code": "RED", "name": "Redfish", "gutted_to_whole": 1.2, "box_g": 20000, "condition": { "min": 1, "max": 2 }, "min_temp_c": -1.5,
    "sizes": [{ "grade": "1", "min_whole_g": 1460 }, { "grade": "2", "min_whole_g": 760 }, { "grade": "3", "min_length_mm": 280 }],
    "freshness": [{ "grade": "E", "max_hours": 24, "max_temp_c": 2 }, { "grade": "A", "max_hours": 60, "max_temp_c": 4 }, { "grade": "B", "max_hours": 120, "max_temp_c": 6 }] },
  { "code": "CAA", "name": "Atlantic wolffish", "gutted_to_whole": 1.3, "box_g": 30000, "condition": { "min": 0.6, "max": 1.4 }, "min_temp_c": -1.5,
    "sizes": [{ "grade": "1", "min_whole_g": 6880 }, { "grade": "2", "min_whole_g": 2950 }, { "grade": "3", "min_length_mm": 450 }],
    "freshness": [{ "grade": "E", "max_hours": 24, "max_temp_c": 2 }, { "grade": "A", "max_hours": 60, "max_temp_c": 4 }, { "grade": "B", "max_hours": 120, "max_temp_c": 6 }] },
  { "code": "HAL", "name": "Atlantic halibut", "gutted_to_whole": 1.1, "box_g": 50000, "condition": { "min": 0.8, "max": 1.7 }, "min_temp_c": -1.5,
    "sizes": [{ "grade": "1", "min_whole_g": 72900 }, { "grade": "2", "min_whole_g": 51200 }, { "grade": "3", "min_whole_g": 34300 }, { "grade": "4", "min_whole_g": 21600 }, { "grade": "5", "min_whole_g": 12500 }, { "grade": "6", "min_length_mm": 800 }],
    "freshness": [{ "grade": "E", "max_hours": 24, "max_temp_c": 2 }, { "grade": "A", "max_hours": 60, "max_temp_c": 4 }, { "grade": "B", "max_hours": 120, "max_temp_c": 6 }] },
  { "code": "GUG", "name": "Grey gurnard", "gutted_to_whole": 1.2, "box_g": 15000, "condition": { "min": 0.6, "max": 1.3 }, "min_temp_c": -1.5,
    "sizes": [{ "grade": "1", "min_whole_g": 350 }, { "grade": "2", "min_whole_g": 180 }, { "grade": "3", "min_length_mm": 200 }],
    "freshness": [{ "grade": "E", "max_hours": 24, "max_temp_c": 2 }, { "grade": "A", "max_hours": 60, "max_temp_c": 4 }, { "grade": "B", "max_hours": 120, "max_temp_c": 6 }] },
  { "code": "HOM", "name": "Horse mackerel", "gutted_to_whole": 1.08, "box_g": 15000, "condition": { "min": 0.55, "max": 1.2 }, "min_temp_c": -1.5,
    "sizes": [{ "grade": "1", "min_whole_g": 300 }, { "grade": "2", "min_whole_g": 140 }, { "grade": "3", "min_length_mm": 180 }],
    "freshness": [{ "grade": "E", "max_hours": 18, "max_temp_c": 2 }, { "grade": "A", "max_hours": 48, "max_temp_c": 4 }, { "grade": "B", "max_hours": 80, "max_temp_c": 6 }] },
  { "code": "BSS", "name": "Sea bass", "gutted_to_whole": 1.1, "box_g": 10000, "condition": { "min": 0.7, "max": 1.5 }, "min_temp_c": -1.5,
    "sizes": [{ "grade": "1", "min_whole_g": 3850 }, { "grade": "2", "min_whole_g": 2500 }, { "grade": "3", "min_whole_g": 1500 }, { "grade": "4", "min_length_mm": 420 }],
    "freshness": [{ "grade": "E", "max_hours": 24, "max_temp_c": 2 }, { "grade": "A", "max_hours": 60, "max_temp_c": 4 }, { "grade": "B", "max_hours": 120, "max_temp_c": 6 }] }
] }
