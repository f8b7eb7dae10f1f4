{
  "max_gap_seconds": 2,
  "min_length_seconds": 3,
  "placements": [
    { "name": "shirt front", "rate": 100.00 },
    { "name": "sleeve", "rate": 40.00 },
    { "name": "LED board", "rate": 60.00 }
  ],
  "size_bands": [
    { "from_percent": 0, "weight": 0.5 },
    { "from_percent": 1, "weight": 1 },
    { "from_percent": 5, "weight": 1.5 }
  ],
  "position_weights": { "center": 1, "edge": 0.75, "corner": 0.5 },
  "clutter_weights": [1, 0.8, 0.6]
}
