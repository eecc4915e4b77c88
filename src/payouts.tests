import ./day { Amount, Day }
import ./day_file { DayFile }
import ./runner
import ./samples { paying_out, row_file, scripted, sent, signs_at, with_reserve }
import ./summary { Summary }

fn sent_with_payouts(file: DayFile) -> Text { sent(paying_out(file)) }

test "proceeds that a purchase needs aren't paid out, with or without a gap" {
  expect sent_with_payouts(row_file(each("rpp", "rPp")))
    == "09:05 0 goes, 09:10 1 goes, 09:15 2 gets 100.00"
  expect sent_with_payouts(scripted(row_file("rPp"), 1, signs_at("11:00")))
    == "09:05 0 goes, 11:05 1 goes, 11:10 2 gets 100.00"
}

test "proceeds aren't paid out while the purchase is uncertain, and may be instructed again" {
  lost = `{"closing": [{"answer": "lost", "takes": "1h"}, {"from": "09:11", "answer": "yes", "takes": "5m"}]}`
  expect sent_with_payouts(scripted(row_file("rpp"), 1, lost))
    == "09:05 0 goes, 09:10 1 goes, 10:14 1 goes, 10:19 2 gets 100.00"
  expect sent_with_payouts(scripted(row_file("rpp"), 1, `{"closing": [{"takes": "9h"}]}`))
    == "09:05 0 goes, 09:10 1 goes"
}

test "what a rejected purchase returns is paid out" {
  expect sent_with_payouts(scripted(row_file("rpp"), 1, `{"closing": [{"answer": "no"}]}`))
    == "09:05 0 goes, 09:10 1 goes, 09:15 1 gets 100.00"
}

test "nothing is kept back for a purchase that a refusal has stopped, its own or another's" {
  file = row_file("rPpp")
  expect sent_with_payouts(scripted(file, each(1, 2), `{"seller_signature": [{"answer": "no"}]}`))
    == "09:05 0 goes, 09:10 1 gets 100.00"
  expect sent_with_payouts(
    scripted(file, each(1, 2), `{"seller_signature": [{"answer": "no", "takes": "50m"}]}`)
  ) == "09:05 0 goes, 09:50 1 gets 100.00"
}

test "money is kept back through the last minute in which the purchase could be instructed" {
  taking = `{"seller_signature": [{"takes": "TIME"}]}`
  expect sent_with_payouts(scripted(row_file("rPp"), 1, taking.replace("TIME", "6h45m")))
    == "09:05 0 goes, 15:45 1 goes, 15:50 2 gets 100.00"
  expect sent_with_payouts(scripted(row_file("rPp"), 1, taking.replace("TIME", "6h46m")))
    == "09:05 0 goes, 15:46 1 gets 100.00"
}

test "a household isn't called short, or asked for a top-up, because it has been paid out" {
  stall = each(signs_at("17:00"), `{"seller_signature": [{"answer": "no"}]}`)
  file = with_reserve(scripted(row_file("rPpp"), 2, stall), 1, 500)
  expect Summary.new(runner.run(paying_out(file)))
    == Summary { ..Summary.new(runner.run(file)), paid_out: ["1: $100.00 in all."] }
}

test "several households are paid at once, in their own order whatever the tasks' order" {
  file = paying_out(row_file("RRR", is_ring: true))
  expect sent_with_payouts(file)
    .ends_with("09:10 0 gets 100.00, 09:10 1 gets 100.00, 09:10 2 gets 100.00")
  expect simulate(only: [], () => runner.run(file).log) == runner.run(file).log
}

// Household 1 sells for $100, and buys for $60 with those proceeds.
fn moving_down(letters: Str, purchase: Str, loan: Amount = 0) -> DayFile {
  var file = scripted(row_file(letters), 1, purchase)
  var sales = copy file.day.sales
  sales[1].price = 60
  sales[1].loan = loan
  file.day = Day { ..file.day, sales }
  file
}

test "what a purchase can't need is paid at once, and the rest if the purchase fails" {
  start = "09:05 0 goes, 09:10 1 gets 40.00, 09:10 1 goes"
  expect sent_with_payouts(moving_down("rpp", "\{}")) == "{start}, 09:15 2 gets 60.00"

  rejected = moving_down("rpp", `{"closing": [{"answer": "no"}]}`)
  expect sent_with_payouts(rejected) == "{start}, 09:15 1 gets 60.00"
  expect Summary.new(runner.run(paying_out(rejected))).paid_out == ["1: $100.00 in all."]
}

test "the whole balance waits while a purchase's figures or approval could still be renewed" {
  lasting = each(`{"figures": [{"lasts": "TIME"}]}`, `{"approval": [{"lasts": "TIME"}]}`)
  expect sent_with_payouts(moving_down("rpp", lasting.replace("TIME", "6h55m"), loan: 10))
    == "09:05 0 goes, 09:10 1 gets 50.00, 09:10 1 goes, 09:15 2 gets 60.00"
  expect sent_with_payouts(moving_down("rpp", lasting.replace("TIME", "6h54m"), loan: 10))
    == "09:05 0 goes, 09:10 1 goes, 09:15 1 gets 50.00, 09:15 2 gets 60.00"
}

test "fees that rise after the sale has closed don't leave the seller without a home" {
  rising = `{"figures": [{"lasts": "1h"}, {"from": "09:01", "lasts": "9h", "buyer_fees": 39}]}`
  expect sent_with_payouts(
    scripted(moving_down("rpp", rising), 0, `{"closing": [{"takes": "2h"}]}`)
  ) == "09:05 0 goes, 11:09 1 gets 1.00, 11:09 1 goes, 11:14 2 gets 60.00"

  lost = `{"closing": [{"answer": "lost"}, {"from": "09:11", "answer": "yes"}], "figures"`
  expect sent_with_payouts(
    moving_down("rpp", rising.replace("1h", "30m").replace(`{"figures"`, lost))
  ) == "09:05 0 goes, 09:10 1 goes, 09:31 1 gets 1.00, 09:31 1 goes, 09:36 2 gets 60.00"
}

test "a seller with a gap is paid once its purchase's figures have come" {
  expect sent_with_payouts(moving_down("rPp", `{"figures": [{"takes": "30m", "buyer_fees": 5}]}`))
    == "09:05 0 goes, 09:30 1 gets 35.00, 09:30 1 goes, 09:35 2 gets 60.00"
}

test "nothing is kept back for a purchase that even the reserve couldn't pay for" {
  file = moving_down("rPp", `{"figures": [{"buyer_fees": 41}]}`)
  expect sent_with_payouts(with_reserve(file, 1, 0.99)) == "09:05 0 goes, 09:10 1 gets 100.00"
  expect sent_with_payouts(with_reserve(file, 1, 1, `[{"takes": "1h"}]`))
    == "09:05 0 goes, 09:05 1 calls 1.00, 10:05 1 goes, 10:10 2 gets 60.00"
  expect sent_with_payouts(with_reserve(file, 1, 1, `[{"takes": "1h", "answer": "no"}]`))
    == "09:05 0 goes, 09:05 1 calls 1.00, 10:05 1 gets 100.00"
}

test "fees that rise while a purchase is uncertain are kept back, in case it's instructed again" {
  // The renewal of 09:05 is still out when the purchase is instructed, and is answered at 09:25.
  offices = `{"figures": [{"lasts": "25m"}, {"from": "09:01", "takes": "20m", "lasts": "9h", "buyer_fees": 7}],`
    + `"closing": [{"answer": "lost", "takes": "1h"}, {"from": "09:11", "answer": "yes", "takes": "5m"}]}`
  expect sent_with_payouts(moving_down("rPp", offices))
    == "09:05 0 goes, 09:10 1 goes, 09:25 1 gets 33.00, 10:14 1 goes, 10:19 2 gets 60.00"
}
