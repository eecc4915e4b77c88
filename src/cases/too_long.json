{
  "opens": "15:00",
  "closing_time": "40m",
  "households": [{"name": "Ames", "cash": 100000}, {"name": "Bell"}, {"name": "Cruz"}],
  "sales": [
    {"home": "Alder", "buyer": "Ames", "seller": "Bell", "price": 100000},
    {"home": "Birch", "buyer": "Bell", "seller": "Cruz", "price": 60000}
  ]
}
