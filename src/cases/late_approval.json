{
  "households": [{"name": "Ames", "cash": 20000}, {"name": "Bell"}],
  "sales": [
    {"home": "Alder", "buyer": "Ames", "seller": "Bell", "price": 100000, "loan": 80000, "offices": {
      "approval": [{"takes": "90m"}]
    }}
  ]
}
