{
  "households": [
    {"name": "Ames", "cash": 100000, "reserve": 1000},
    {"name": "Bell", "reserve": 200000},
    {"name": "Cruz"}
  ],
  "sales": [
    {"home": "Alder", "buyer": "Ames", "seller": "Bell", "price": 100000, "offices": {
      "figures": [{"buyer_fees": 250}],
      "seller_signature": [{"answer": "no", "takes": "20m", "reason": "a lien was found"}]
    }},
    {"home": "Birch", "buyer": "Bell", "seller": "Cruz", "price": 100000, "offices": {
      "figures": [{"buyer_fees": 75, "takes": "30m"}]
    }}
  ]
}
