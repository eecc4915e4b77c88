{
  "households": [
    {"name": "Ames", "cash": 100000},
    {"name": "Bell", "cash": 100, "reserve": 2000},
    {"name": "Cruz"}
  ],
  "sales": [
    {"home": "Alder", "buyer": "Ames", "seller": "Bell", "price": 100000, "offices": {
      "figures": [{"payoff": 100500}]
    }},
    {"home": "Birch", "buyer": "Bell", "seller": "Cruz", "price": 90000, "loan": 89000}
  ]
}
