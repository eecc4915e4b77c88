{
  "households": [
    {"name": "Ames", "cash": 42000},
    {"name": "Bell", "cash": 5000},
    {"name": "Cruz", "agrees_to_gap": true},
    {"name": "Dunn"},
    {"name": "Eze"},
    {"name": "Fox", "cash": 181000},
    {"name": "Gill", "cash": 20000},
    {"name": "Hale"}
  ],
  "sales": [
    {
      "home": "1 Alder Row", "buyer": "Ames", "seller": "Bell", "price": 200000, "loan": 160000,
      "offices": {
        "approval": [{"takes": "20m", "lasts": "90m"}],
        "figures": [{"buyer_fees": 1850.25, "seller_fees": 9000, "payoff": 96400.10}],
        "closing": [{"takes": "70m"}]
      }
    },
    {
      "home": "2 Birch Lane", "buyer": "Bell", "seller": "Cruz", "price": 310000, "loan": 215000,
      "offices": {
        "seller_signature": [{"answer": "not_yet"}, {"from": "10:45", "answer": "yes"}],
        "figures": [{"buyer_fees": 2400, "seller_fees": 14000, "payoff": 120000}]
      }
    },
    {
      "home": "3 Cedar Court", "buyer": "Cruz", "seller": "Dunn", "price": 420000, "loan": 250000
    },
    {
      "home": "4 Dogwood Way", "buyer": "Dunn", "seller": "Eze", "price": 500000, "loan": 80000,
      "offices": {
        "approval": [
          {"lasts": "2h"},
          {"from": "10:00", "answer": "no", "reason": "the rate lock has ended"}
        ]
      }
    },
    {"home": "5 Elm Street", "buyer": "Fox", "seller": "Gill", "price": 180000},
    {
      "home": "6 Fir Close", "buyer": "Gill", "seller": "Hale", "price": 200000,
      "offices": {"figures": [{"buyer_fees": 0.01}]}
    }
  ]
}
