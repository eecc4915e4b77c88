{
  "households": [
    {"name": "Ames", "cash": 25000, "pay_out": true},
    {"name": "Bell", "cash": 250.5, "pay_out": true}
  ],
  "sales": [
    {"home": "Alder", "buyer": "Ames", "seller": "Bell", "price": 100000, "loan": 80000, "offices": {
      "figures": [{"buyer_fees": 1200, "seller_fees": 5000.25, "payoff": 40000}]
    }}
  ]
}
