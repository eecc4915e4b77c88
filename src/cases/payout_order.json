{
  "households": [
    {"name": "Dunn", "pay_out": true},
    {"name": "Ames", "cash": 100000},
    {"name": "Bell", "pay_out": true},
    {"name": "Cruz", "cash": 70000},
    {"name": "Eze", "cash": 59000, "reserve": 1000},
    {"name": "Fox", "pay_out": true}
  ],
  "sales": [
    {"home": "Alder", "buyer": "Ames", "seller": "Bell", "price": 100000},
    {"home": "Cedar", "buyer": "Cruz", "seller": "Dunn", "price": 70000},
    {"home": "Elm", "buyer": "Eze", "seller": "Fox", "price": 60000}
  ]
}
