{
  "households": [
    {"name": "Ames", "cash": 100000},
    {"name": "Bell", "cash": 95000, "pay_out": true},
    {"name": "Cruz", "pay_out": false},
    {"name": "Dunn", "cash": 50000}
  ],
  "sales": [
    {"home": "Alder", "buyer": "Ames", "seller": "Bell", "price": 100000},
    {"home": "Birch", "buyer": "Bell", "seller": "Cruz", "price": 90000},
    {"home": "Cedar", "buyer": "Dunn", "seller": "Ames", "price": 50000}
  ]
}
