{
  "households": [{"name": "Ames", "cash": 20000}, {"name": "Bell"}, {"name": "Cruz"}],
  "sales": [
    {"home": "Alder", "buyer": "Ames", "seller": "Bell", "price": 100000, "loan": 80000, "offices": {
      "approval": [
        {"lasts": "2h"},
        {"from": "10:00", "answer": "no", "reason": "the rate lock has ended"}
      ]
    }},
    {"home": "Birch", "buyer": "Bell", "seller": "Cruz", "price": 100000, "offices": {
      "seller_signature": [{"answer": "not_yet"}, {"from": "13:00", "answer": "yes"}]
    }}
  ]
}
