{
  "households": [
    {"name": "Ames", "reserve": 50000},
    {"name": "Bell", "reserve": 50000, "bank": [{"answer": "no", "reason": "account frozen"}]},
    {"name": "Cruz", "reserve": 9999.99}
  ],
  "sales": [
    {"home": "Alder", "buyer": "Ames", "seller": "Bell", "price": 100000, "loan": 70000},
    {"home": "Birch", "buyer": "Bell", "seller": "Cruz", "price": 100000, "loan": 80000},
    {"home": "Cedar", "buyer": "Cruz", "seller": "Ames", "price": 100000, "loan": 90000}
  ]
}
