{
  "households": [
    {"name": "Ames", "cash": 100000},
    {"name": "Bell", "cash": 60000, "agrees_to_gap": true, "reserve": 1000},
    {"name": "Cruz"}
  ],
  "sales": [
    {"home": "Alder", "buyer": "Ames", "seller": "Bell", "price": 100000, "offices": {
      "buyer_signature": [{"takes": "30m"}],
      "figures": [
        {"takes": "20m", "lasts": "40m"},
        {"from": "09:01", "lasts": "9h", "payoff": 101000}
      ],
      "closing": [
        {"answer": "lost", "takes": "1h"},
        {"from": "10:00", "answer": "yes", "takes": "5m"}
      ]
    }},
    {"home": "Birch", "buyer": "Bell", "seller": "Cruz", "price": 60000, "offices": {
      "buyer_signature": [{"takes": "50m"}]
    }}
  ]
}
