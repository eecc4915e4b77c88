{
  "households": [
    {"name": "Ames", "cash": 100000, "reserve": 500, "bank": [{"takes": "7h55m"}]},
    {"name": "Bell"},
    {"name": "Cruz", "cash": 100000, "reserve": 500, "bank": [{"takes": "7h56m"}]},
    {"name": "Dunn"}
  ],
  "sales": [
    {"home": "Alder", "buyer": "Ames", "seller": "Bell", "price": 100000, "offices": {
      "figures": [{"buyer_fees": 40}]
    }},
    {"home": "Birch", "buyer": "Cruz", "seller": "Dunn", "price": 100000, "offices": {
      "figures": [{"buyer_fees": 60}]
    }}
  ]
}
