{
  "households": [
    {"name": "Ames", "cash": 100000},
    {"name": "Bell", "cash": 10000},
    {"name": "Cruz"}
  ],
  "sales": [
    {"home": "Alder", "buyer": "Ames", "seller": "Bell", "price": 100000},
    {"home": "Birch", "buyer": "Bell", "seller": "Cruz", "price": 60000, "loan": 40000, "offices": {
      "approval": [{"loan": 50000}]
    }}
  ]
}
