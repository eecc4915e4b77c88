{
  "households": [
    {"name": "Ames", "cash": 100000},
    {"name": "Bell", "cash": 100000},
    {"name": "Cruz", "cash": 100000}
  ],
  "sales": [
    {"home": "Alder", "buyer": "Ames", "seller": "Bell", "price": 100000},
    {"home": "Birch", "buyer": "Bell", "seller": "Cruz", "price": 100000},
    {"home": "Cedar", "buyer": "Cruz", "seller": "Ames", "price": 100000}
  ]
}
