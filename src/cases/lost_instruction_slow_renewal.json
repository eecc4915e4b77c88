{
  "households": [{"name": "Ames", "cash": 100000}, {"name": "Bell"}],
  "sales": [
    {"home": "Alder", "buyer": "Ames", "seller": "Bell", "price": 100000, "offices": {
      "figures": [{"lasts": "2h", "takes": "45m"}],
      "closing": [
        {"answer": "lost", "takes": "5h30m"},
        {"from": "10:00", "answer": "yes", "takes": "5m"}
      ]
    }}
  ]
}
