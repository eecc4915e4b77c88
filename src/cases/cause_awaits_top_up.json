{
  "households": [
    {"name": "Ames", "cash": 99000, "reserve": 1000, "bank": [{"takes": "71m"}]},
    {"name": "Bell"},
    {"name": "Cruz", "cash": 99000, "reserve": 1000, "bank": [{"takes": "70m"}]},
    {"name": "Dunn"},
    {"name": "Eze", "cash": 99000, "reserve": 1000, "bank": [{"answer": "no", "reason": "account frozen"}]},
    {"name": "Fox"}
  ],
  "sales": [
    {"home": "Alder", "buyer": "Ames", "seller": "Bell", "price": 100000, "offices": {
      "figures": [{"answer": "not_yet"}, {"from": "14:30", "answer": "yes"}]
    }},
    {"home": "Cedar", "buyer": "Cruz", "seller": "Dunn", "price": 100000, "offices": {
      "figures": [{"answer": "not_yet"}, {"from": "14:30", "answer": "yes"}]
    }},
    {"home": "Elm", "buyer": "Eze", "seller": "Fox", "price": 100000, "offices": {
      "figures": [{"answer": "not_yet"}, {"from": "14:30", "answer": "yes"}]
    }}
  ]
}
