{
  "households": [{"name": "Ames", "cash": 100500}, {"name": "Bell"}],
  "sales": [
    {"home": "Alder", "buyer": "Ames", "seller": "Bell", "price": 100000, "offices": {
      "figures": [
        {"takes": "70m", "buyer_fees": 500},
        {"from": "10:00", "takes": "5m", "buyer_fees": 200}
      ]
    }}
  ]
}
