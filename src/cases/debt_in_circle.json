{
  "households": [{"name": "Ames", "cash": 10000, "reserve": 10000}, {"name": "Bell"}],
  "sales": [
    {"home": "Alder", "buyer": "Bell", "seller": "Ames", "price": 100000, "offices": {
      "figures": [{"payoff": 105000}]
    }},
    {"home": "Birch", "buyer": "Ames", "seller": "Bell", "price": 120000, "loan": 100000}
  ]
}
