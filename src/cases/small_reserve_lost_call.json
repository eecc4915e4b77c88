{
  "households": [
    {"name": "Ames", "cash": 100000, "reserve": 500},
    {"name": "Bell"},
    {"name": "Cruz", "cash": 100000},
    {"name": "Dunn", "cash": 100, "reserve": 1000, "bank": [{"answer": "lost", "takes": "30m"}, {"from": "09:30", "answer": "yes", "takes": "3h"}]}
  ],
  "sales": [
    {"home": "Alder", "buyer": "Ames", "seller": "Bell", "price": 100000, "offices": {
      "figures": [{"buyer_fees": 500.01}]
    }},
    {"home": "Birch", "buyer": "Cruz", "seller": "Dunn", "price": 100000, "offices": {
      "figures": [{"payoff": 100500}]
    }}
  ]
}
