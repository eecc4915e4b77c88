{
  "households": [
    {"name": "Ames", "cash": 100000, "reserve": 700, "bank": [{"takes": "2h30m"}, {"from": "11:00", "takes": "10m"}]},
    {"name": "Bell"}
  ],
  "sales": [
    {"home": "Alder", "buyer": "Ames", "seller": "Bell", "price": 100000, "offices": {
      "figures": [{"buyer_fees": 500, "lasts": "2h"}, {"from": "10:00", "buyer_fees": 650, "lasts": "24h"}]
    }}
  ]
}
