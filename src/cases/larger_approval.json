{
  "households": [
    {"name": "Ames", "cash": 20000},
    {"name": "Bell"},
    {"name": "Cruz", "cash": 19999.99},
    {"name": "Dunn"},
    {"name": "Eze", "cash": 30000},
    {"name": "Fox"}
  ],
  "sales": [
    {"home": "Alder", "buyer": "Ames", "seller": "Bell", "price": 100000, "loan": 80000, "offices": {
      "approval": [{"loan": 120000}]
    }},
    {"home": "Cedar", "buyer": "Cruz", "seller": "Dunn", "price": 100000, "loan": 80000, "offices": {
      "approval": [{"loan": 90000}]
    }},
    {"home": "Elm", "buyer": "Eze", "seller": "Fox", "price": 100000, "loan": 80000, "offices": {
      "approval": [{"loan": 70000}]
    }}
  ]
}
