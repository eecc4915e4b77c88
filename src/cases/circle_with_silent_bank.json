{
  "households": [
    {"name": "Ames", "reserve": 20000, "bank": [{"takes": "9h"}]},
    {"name": "Bell"}
  ],
  "sales": [
    {"home": "Alder", "buyer": "Bell", "seller": "Ames", "price": 100000},
    {"home": "Birch", "buyer": "Ames", "seller": "Bell", "price": 120000, "loan": 100000}
  ]
}
