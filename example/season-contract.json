{
  "sponsor": "Café Aurora",
  "floor": 5000.00,
  "cap": 12000.00,
  "bonuses": { "win": 3000.00, "draw": 1000.00 },
  "season": { "matches": 4, "floor": 25000.00, "cap": 30000.00 }
}
