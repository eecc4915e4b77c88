{
  "households": [
    {"name": "Ames", "cash": 100000},
    {"name": "Bell", "cash": 500.01, "pay_out": true},
    {"name": "Cruz", "cash": 70000},
    {"name": "Dunn", "cash": 500, "pay_out": true},
    {"name": "Eze", "cash": 60000},
    {"name": "Fox", "cash": 900, "pay_out": true}
  ],
  "sales": [
    {"home": "Alder", "buyer": "Ames", "seller": "Bell", "price": 100000, "offices": {
      "figures": [{"payoff": 100500}]
    }},
    {"home": "Cedar", "buyer": "Cruz", "seller": "Dunn", "price": 70000, "offices": {
      "figures": [{"payoff": 70500}]
    }},
    {"home": "Elm", "buyer": "Eze", "seller": "Fox", "price": 60000, "offices": {
      "closing": [{"answer": "no", "reason": "a lien was found"}]
    }}
  ]
}
