import ./day { Amount }
import ./day_file { DayFile }
import ./runner
import ./samples { row_file, scripted, sent, with_loan, with_reserve }

const dollar_fee: Str = `{"figures": [{"buyer_fees": 1}]}`

// One sale, whose buyer is a dollar short.
fn short_buyer(reserve: Amount, bank: Str = "[]") -> DayFile {
  with_reserve(scripted(row_file("rp"), 0, dollar_fee), 0, reserve, bank)
}

test "a buyer calls for its whole shortfall or not at all, and buys once that has arrived" {
  expect sent(short_buyer(each(1, 500))) == "09:05 0 calls 1.00, 09:10 0 goes"
  expect sent(short_buyer(each(0, 0.99))) == ""
}

test "a call is made again only if it never reached the bank" {
  then_yes = `[{"answer": "FIRST", "takes": "3h"}, {"from": "09:06", "answer": "yes"}]`
  expect sent(short_buyer(9, then_yes.replace("FIRST", "yes")))
    == "09:05 0 calls 1.00, 12:05 0 goes"
  expect sent(short_buyer(9, then_yes.replace("FIRST", "no"))) == "09:05 0 calls 1.00"
  expect sent(short_buyer(1, then_yes.replace("FIRST", "lost")))
    == "09:05 0 calls 1.00, 12:05 0 calls 1.00, 15:05 0 goes"
}

test "no call is made from the cutoff on" {
  lost = `[{"answer": "lost", "takes": "TIME"}]`
  expect sent(short_buyer(1, lost.replace("TIME", "6h54m")))
    == "09:05 0 calls 1.00, 15:59 0 calls 1.00"
  expect sent(short_buyer(1, lost.replace("TIME", "6h55m"))) == "09:05 0 calls 1.00"
}

test "a bank is heard for just an hour after the cutoff, though the desk is still open" {
  // The last inquiry about sale 1 is made at 17:00, and is back at 17:01.
  uncertain = `{"figures": [{"takes": "9m"}], "closing": [{"takes": "9h"}]}`
  file = scripted(scripted(row_file("rRp"), 0, dollar_fee), 1, uncertain)
  expect runner.run(with_reserve(file, 0, 1, `[{"takes": "7h55m"}]`)).books.reserves[0].arrived == 1
  expect runner.run(with_reserve(file, 0, 1, `[{"takes": "7h56m"}]`)).books.reserves[0].standing
    is :out(_)
}

test "a buyer waits for its own sale's amounts, and counts the proceeds first" {
  file = scripted(row_file("rpp"), 0, `{"figures": [{"payoff": 3, "takes": "30m"}]}`)
  expect sent(with_reserve(file, 1, 500)) == "09:30 1 calls 3.00, 09:35 0 goes, 09:40 1 goes"
}

test "a reserve doesn't stand in for proceeds that are late or won't come" {
  first = each(`{"buyer_signature": [{"answer": "lost"}]}`, `{"figures": [{"answer": "no"}]}`)
  expect sent(with_reserve(scripted(row_file("rPp"), 0, first), 1, 500)) == ""
}

test "a household that's short twice calls for the larger amount that's covered" {
  file = scripted(row_file("rPp"), 0, `{"figures": [{"payoff": 102}]}`)
  expect sent(with_reserve(file, 1, 102)) == "09:05 1 calls 102.00, 09:10 0 goes, 09:10 1 goes"
  expect sent(with_reserve(file, 1, 101.99)) == "09:05 1 calls 2.00, 09:10 0 goes"
}

test "no call is made for a sale that another's refusal or rejection has stopped" {
  late_fee = `{"figures": [{"buyer_fees": 1, "takes": "30m"}]}`
  file = with_reserve(scripted(row_file("rrp"), 0, late_fee), 0, 1)
  expect sent(scripted(file, 1, `{"figures": [{"answer": "no"}]}`)) == ""
  expect sent(scripted(file, 1, `{"closing": [{"answer": "no"}]}`)) == "09:05 1 goes"
}

test "a call waits while an uncertain closing holds its sale, however far along the chain" {
  late_fee = `{"figures": [{"buyer_fees": 1, "takes": "30m"}]}`
  first = scripted(row_file("rPPp"), 0, `{"closing": [{"takes": "2h"}]}`)
  expect sent(with_reserve(scripted(first, 2, late_fee), 2, 1))
    == "09:05 0 goes, 11:09 1 goes, 11:09 2 calls 1.00, 11:14 2 goes"
}

test "a purchase calls for the cash that's set aside for a sale that can't close" {
  file = scripted(row_file("pRp"), 0, `{"figures": [{"payoff": 102}]}`)
  expect sent(with_reserve(file, 1, 9)) == "09:05 1 calls 2.00, 09:10 1 goes"
}

test "several households call at once, and the day is the same in whatever order the tasks run" {
  var file = row_file("rppp")
  for id in 0..3 { file = with_reserve(scripted(file, id, dollar_fee), id, 1) }
  expect sent(file)
    .starts_with("09:05 0 calls 1.00, 09:05 1 calls 1.00, 09:05 2 calls 1.00, 09:10 0 goes")
  expect simulate(only: [], () => runner.run(file).log) == runner.run(file).log
}

// A circle of three, in which each lacks $100 and has a reserve of $200.
fn circle(first_bank: Str = "[]") -> DayFile {
  file = with_reserve(row_file("ppp", is_ring: true), 0, 200, first_bank)
  with_reserve(with_reserve(file, 1, 200), 2, 200)
}

test "the first listed household starts a circle on a tie, once all its amounts are confirmed" {
  expect sent(scripted(circle(), 1, `{"figures": [{"takes": "30m"}]}`))
    == "09:30 0 calls 100.00, 09:35 0 goes, 09:40 1 goes, 09:45 2 goes"
  expect sent(with_reserve(circle(), 0, 99.99)).starts_with("09:05 1 calls 100.00, 09:10 1 goes")
}

test "nobody else is asked to start a circle while that call is out, even if the amounts change" {
  rising = `{"figures": [{"lasts": "1h"}, {"from": "09:01", "lasts": "9h", "buyer_fees": 1}]}`
  expect sent(scripted(circle(`[{"takes": "2h"}, {"from": "09:06", "takes": "5m"}]`), 0, rising))
    .starts_with("09:05 0 calls 100.00, 11:05 0 calls 1.00, 11:10 0 goes")
}

test "only a debt is called for before the lender answers, and not proceeds that fall short" {
  late = `{"approval": [{"takes": "30m"}], "figures": [{"payoff": PAYOFF}]}`
  file = with_loan(with_reserve(row_file("rpp"), 1, 500), 0, 50)
  expect sent(scripted(file, 0, late.replace("PAYOFF", "100"))).starts_with("09:30 1 calls 100.00")
  expect sent(scripted(file, 0, late.replace("PAYOFF", "101"))).starts_with("09:05 1 calls 101.00")
}

test "a circle waits for every approval before it's started, though a debt is called for" {
  late = `{"approval": [{"takes": "30m"}], "figures": [{"payoff": 101}]}`
  file = with_reserve(scripted(with_loan(circle(), 0, 50), 0, late), 1, 1)
  expect sent(file).starts_with("09:05 1 calls 1.00, 09:30 0 calls 50.00")
}

test "a circle that a refusal has stopped isn't started" {
  expect sent(scripted(circle(), 1, `{"seller_signature": [{"answer": "no"}]}`)) == ""
}

test "the call that starts a circle covers the buyer's own shortfall, and the others call for theirs" {
  var file = circle()
  for sale in 0..3 { file = scripted(file, sale, dollar_fee) }
  expect sent(file)
    .starts_with("09:05 0 calls 101.00, 09:05 1 calls 1.00, 09:05 2 calls 1.00, 09:10 0 goes")
}

test "a buyer that has another call out isn't the one to start a circle" {
  file = scripted(
    scripted(circle(`[{"takes": "1h"}]`), 1, `{"figures": [{"buyer_fees": 2, "takes": "30m"}]}`),
    0,
    dollar_fee,
  )
  expect sent(with_reserve(file, 2, 0))
    .starts_with("09:05 0 calls 1.00, 09:30 1 calls 102.00, 10:05 1 goes")
}

test "cash that's set aside for a buyer's sale is part of what it lacks to start a circle" {
  file =
    with_reserve(with_reserve(scripted(circle(), 2, `{"figures": [{"payoff": 102}]}`), 1, 0), 2, 0)
  expect sent(file).starts_with("09:05 0 calls 102.00, 09:10 0 goes")
  expect sent(with_reserve(file, 0, 101)) == "09:05 0 calls 2.00"
}

// Household 2 calls for a dollar, and then renewed figures for sale 1 make that needless. The
// group starts at 09:12, and the dollar arrives at 09:26. A second renewal would be refused.
fn overtaking(lasts: Str) -> DayFile {
  figures =
    `{"figures": [{"payoff": 100, "lasts": "1m"}, {"from": "09:01", "payoff": 0, "lasts": "LASTS"},`
      + `{"from": "09:10", "answer": "no"}]}`
  slow = `{"closing": [{"takes": "15m"}]}`
  first = scripted(scripted(row_file("rprp"), 0, slow), 1, figures.replace("LASTS", lasts))
  file =
    scripted(first, 2, slow.replace(`{"closing"`, `{"figures": [{"buyer_fees": 1}], "closing"`))
  with_reserve(file, 2, 1, `[{"takes": "21m"}]`)
}

test "a top-up lets a purchase overtake the sales below it only if their confirmations can wait" {
  expect sent(overtaking("45m")) == "09:05 2 calls 1.00, 09:12 0 goes, 09:26 2 goes, 09:41 1 goes"
  expect sent(overtaking("30m")) == "09:05 2 calls 1.00, 09:12 0 goes, 09:27 1 goes, 09:32 2 goes"
}

test "a purchase that kept its turn goes ahead once a closing below it goes wrong" {
  file = overtaking("30m")
  expect sent(scripted(file, 0, `{"closing": [{"takes": "9h"}]}`))
    .ends_with("09:12 0 goes, 09:27 2 goes")
  expect sent(scripted(file, 0, `{"closing": [{"takes": "15m", "answer": "no"}]}`))
    .ends_with("09:12 0 goes, 09:27 2 goes")
}

// Sale 0 is instructed at 09:30, and a renewal that was out then shows that its seller owes a
// dollar. The seller has just the cash for its purchase, which is ready at 09:50.
fn debt_after_instruction(answer: Str) -> DayFile {
  offices = `{"buyer_signature": [{"takes": "30m"}],`
    + `"figures": [{"takes": "20m", "lasts": "40m"}, {"from": "09:01", "lasts": "9h", "payoff": 101}],`
    + `"closing": [{"answer": "ANSWER", "takes": "1h"}, {"from": "10:00", "answer": "yes"}]}`
  file = scripted(row_file("rRp"), 0, offices.replace("ANSWER", answer))
  with_reserve(scripted(file, 1, `{"buyer_signature": [{"takes": "50m"}]}`), 1, 1)
}

test "a debt that shows once a sale is instructed holds the purchase until the outcome is known" {
  expect sent(debt_after_instruction("lost"))
    == "09:30 0 goes, 10:34 0 goes, 10:34 1 calls 1.00, 10:39 1 goes"
  expect sent(debt_after_instruction(each("yes", "no"))) == "09:30 0 goes, 10:34 1 goes"
}
