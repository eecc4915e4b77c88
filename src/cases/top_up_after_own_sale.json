{
  "households": [
    {"name": "Ames", "cash": 20000},
    {"name": "Bell", "reserve": 11.4},
    {"name": "Cruz"}
  ],
  "sales": [
    {"home": "Alder", "buyer": "Ames", "seller": "Bell", "price": 100000, "loan": 80000, "offices": {
      "figures": [{"payoff": 40011.4}],
      "approval": [{"takes": "20m"}]
    }},
    {"home": "Birch", "buyer": "Bell", "seller": "Cruz", "price": 150000, "loan": 90000}
  ]
}
