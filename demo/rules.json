{
  "species": [
    {
      "code": "COD",
      "name": "Atlantic cod",
      "gutted_to_whole": 1.17,
      "box_g": 25000,
      "condition": { "min": 0.6, "max": 1.5 },
      "min_temp_c": -1.5,
      "sizes": [
        { "grade": "1", "min_whole_g": 8000 },
        { "grade": "2", "min_whole_g": 4500 },
        { "grade": "3", "min_whole_g": 2300 },
        { "grade": "4", "min_whole_g": 1200 },
        { "grade": "5", "min_whole_g": 350, "min_length_mm": 350 }
      ],
      "freshness": [
        { "grade": "E", "max_hours": 24, "max_temp_c": 2 },
        { "grade": "A", "max_hours": 72, "max_temp_c": 4 },
        { "grade": "B", "max_hours": 144, "max_temp_c": 6 }
      ]
    },
    {
      "code": "PLE",
      "name": "Plaice",
      "gutted_to_whole": 1.05,
      "box_g": 20000,
      "condition": { "min": 0.7, "max": 1.6 },
      "min_temp_c": -1.5,
      "sizes": [
        { "grade": "1", "min_length_mm": 410 },
        { "grade": "2", "min_length_mm": 350 },
        { "grade": "3", "min_length_mm": 270 }
      ],
      "freshness": [
        { "grade": "E", "max_hours": 24, "max_temp_c": 2 },
        { "grade": "A", "max_hours": 96, "max_temp_c": 4 }
      ]
    },
    {
      "code": "MAC",
      "name": "Mackerel",
      "gutted_to_whole": 1.09,
      "box_g": 15000,
      "condition": { "min": 0.55, "max": 1.3 },
      "min_temp_c": -2,
      "sizes": [
        { "grade": "1", "min_whole_g": 500 },
        { "grade": "2", "min_whole_g": 200 },
        { "grade": "3", "min_whole_g": 100, "min_length_mm": 200 }
      ],
      "freshness": [
        { "grade": "E", "max_hours": 12, "max_temp_c": 1.5 },
        { "grade": "A", "max_hours": 36, "max_temp_c": 3 },
        { "grade": "B", "max_hours": 60, "max_temp_c": 4 }
      ]
    }
  ]
}
