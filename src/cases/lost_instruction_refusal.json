{
  "households": [{"name": "Ames", "cash": 20000}, {"name": "Bell"}],
  "sales": [
    {"home": "Alder", "buyer": "Ames", "seller": "Bell", "price": 100000, "loan": 80000, "offices": {
      "approval": [
        {"lasts": "2h"},
        {"from": "11:00", "answer": "no", "reason": "the rate lock has ended"}
      ],
      "closing": [
        {"answer": "lost", "takes": "3h"},
        {"from": "10:00", "answer": "yes", "takes": "5m"}
      ]
    }}
  ]
}
