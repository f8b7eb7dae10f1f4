{
  "sponsor": "Café Aurora",
  "floor": 5000.00,
  "cap": 12000.00,
  "bonuses": { "win": 3000.00, "draw": 1000.00 }
}
