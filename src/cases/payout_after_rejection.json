{
  "households": [
    {"name": "Ames", "cash": 100000},
    {"name": "Bell", "pay_out": true},
    {"name": "Cruz"}
  ],
  "sales": [
    {"home": "Alder", "buyer": "Ames", "seller": "Bell", "price": 100000},
    {"home": "Birch", "buyer": "Bell", "seller": "Cruz", "price": 60000, "offices": {
      "closing": [{"answer": "no", "reason": "the deed was defective"}]
    }}
  ]
}
