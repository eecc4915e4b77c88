{
  "households": [{"name": "Ames", "cash": 100000}, {"name": "Bell"}, {"name": "Cruz"}],
  "sales": [
    {"home": "Alder", "buyer": "Ames", "seller": "Bell", "price": 100000, "offices": {
      "figures": [{"lasts": "2h"}, {"from": "11:00", "buyer_fees": 25}],
      "closing": [
        {"answer": "lost", "takes": "3h"},
        {"from": "10:00", "answer": "yes", "takes": "5m"}
      ]
    }},
    {"home": "Birch", "buyer": "Bell", "seller": "Cruz", "price": 100000}
  ]
}
