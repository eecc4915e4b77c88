{
  "opens": "15:00",
  "closing_time": "40m",
  "households": [
    {"name": "Ames", "cash": 100000},
    {"name": "Bell", "reserve": 61000, "bank": [{"takes": "25m"}]},
    {"name": "Cruz"}
  ],
  "sales": [
    {"home": "Alder", "buyer": "Ames", "seller": "Bell", "price": 100000, "offices": {
      "figures": [{"payoff": 101000}]
    }},
    {"home": "Birch", "buyer": "Bell", "seller": "Cruz", "price": 60000}
  ]
}
