const two_sales: Str = `
  {
    "households": [{"name": "Ames", "cash": 100.01}, {"name": "Bell"}, {"name": "Cruz"}],
    "sales": [
      {"home": "Alder", "seller": "Bell", "buyer": "Ames", "price": 100},
      {"home": "Birch", "seller": "Cruz", "buyer": "Bell", "price": 150, "loan": 50}
    ]
  }
  `

// The reason that the sample is refused once `part` is replaced.
fn complaint(part: Str, replacement: Str) -> Text {
  _ = parse(two_sales.replace(part, replacement)) catch e { return e.message }
  "accepted"
}

test "a household is linked to its sale and its purchase" {
  parsed = parse(two_sales).day
  expect parsed.households[1]
    == Household { name: "Bell", cash: 0, agrees_to_gap: false, sale: 0, purchase: 1 }
  expect parsed.sales[1] == Sale { home: "Birch", seller: 2, buyer: 1, price: 150, loan: 50 }
  expect parsed.buyer(0).cash == 100.01
  expect (parsed.opens, parsed.cutoff, parsed.closing_time, parsed.patience) == (540, 960, 15, 60)
}

test complaint {
  `"name": "Cruz"`, `"name": "Bell"`      => "the household Bell is listed twice"
  `"Birch"`, `"Alder"`                    => "Alder is sold twice"
  `"seller": "Cruz"`, `"seller": "Dunn"`  => "Birch: no household is named Dunn"
  `"buyer": "Ames"`, `"buyer": "Dunn"`    => "Alder: no household is named Dunn"
  `"buyer": "Ames"`, `"buyer": "Bell"`    => "Alder: Bell is both the buyer and the seller"
  `"seller": "Bell"`, `"seller": "Cruz"`  => "Birch: Cruz already has a sale"
  `"buyer": "Bell"`, `"buyer": "Ames"`    => "Birch: Ames already has a purchase"
  `"sales"`, `"cutoff": "09:00", "sales"` => "the cutoff must be after the opening"
}

test "a bad value is refused with its place in the file" {
  expect complaint("100.01", each("100.011", "-1", "1e30")).contains("households[0].cash")
  expect complaint("Alder", each(" ", `a\nb`, `a\u001b[2J`)).contains("sales[0].home")
  expect complaint(`"loan"`, `"lone"`).starts_with(`"sales[1]": line 5: the name at column 72`)
}

test "a household may have a reserve and a bank" {
  file = parse(two_sales.replace(`"Bell"}`, `"Bell", "reserve": 11.4, "bank": [{"answer": "no"}]}`))
  expect file.day.households.map(household => household.reserve) == [0, 11.4, 0]
  expect file.banks.keys() == [1]
}

test "a reserve is an amount, and a bank is scripted like a closing office" {
  expect complaint(`"cash": 100.01`, each(`"reserve": -1`, `"reserve": 0.001`))
    .contains("households[0].reserve")

  changes = each(
    `{"answer": "not_yet"}`,
    `{"lasts": "1h"}`,
    `{"loan": 1}`,
    `{"payoff": 1}`,
    `{"from": "10:00"}, {"from": "10:00"}`,
  )
  expect complaint(`"cash": 100.01`, "\"bank\": [{changes}]").contains("households[0].bank")
}

test "a household may ask to be paid out, with true or false and nothing else" {
  file = parse(two_sales.replace(`"Bell"}`, `"Bell", "pay_out": true}`))
  expect file.day.households.map(household => household.pay_out) == [false, true, false]
  expect complaint(`"cash": 100.01`, "\"pay_out\": {each("5000", "1", "null", `"true"`)}")
    .contains("households[0].pay_out")
}
