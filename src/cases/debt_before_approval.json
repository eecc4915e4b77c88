{
  "households": [
    {"name": "Ames", "cash": 20000},
    {"name": "Bell", "cash": 60000, "agrees_to_gap": true},
    {"name": "Cruz"}
  ],
  "sales": [
    {"home": "Alder", "buyer": "Ames", "seller": "Bell", "price": 100000, "loan": 80000, "offices": {
      "figures": [{"payoff": 101000}],
      "approval": [{"takes": "20m"}]
    }},
    {"home": "Birch", "buyer": "Bell", "seller": "Cruz", "price": 60000}
  ]
}
