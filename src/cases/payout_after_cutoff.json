{
  "households": [
    {"name": "Ames", "cash": 100000},
    {"name": "Bell", "pay_out": true},
    {"name": "Cruz", "cash": 70000},
    {"name": "Dunn", "cash": 500, "pay_out": true}
  ],
  "sales": [
    {"home": "Alder", "buyer": "Ames", "seller": "Bell", "price": 100000, "offices": {
      "closing": [{"takes": "7h10m"}]
    }},
    {"home": "Cedar", "buyer": "Cruz", "seller": "Dunn", "price": 70000, "offices": {
      "closing": [{"takes": "9h"}]
    }}
  ]
}
