{
  "households": [{"name": "Ames", "cash": 100000}, {"name": "Bell"}, {"name": "Cruz"}],
  "sales": [
    {"home": "Alder", "buyer": "Ames", "seller": "Bell", "price": 100000, "offices": {
      "figures": [{"takes": "30m", "lasts": "20m"}]
    }},
    {"home": "Birch", "buyer": "Bell", "seller": "Cruz", "price": 100000, "offices": {
      "figures": [{"takes": "45m", "lasts": "35m"}]
    }}
  ]
}
