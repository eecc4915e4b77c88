import ./day { clock_text }
import ./day_file { DayFile }
import ./runner
import ./samples { paying_out, row_file, scripted, signs_at, with_reserve }
import ./summary { Summary }

// Each instruction and each payout, as in "09:05 0 goes" and "09:10 1 gets 100.00".
fn sent(file: DayFile) -> Text {
  runner.run(paying_out(file)).log
    .filter_map(entry => match entry.event {
      :instructed(given) => "{clock_text(entry.at)} {given.sale} goes"
      :paid_out(household, amount) => "{clock_text(entry.at)} {household} gets {amount}"
      else => none
    })
    .join(", ")
}

test "proceeds that a purchase needs aren't paid out, with or without a gap" {
  expect sent(row_file(each("rpp", "rPp"))) == "09:05 0 goes, 09:10 1 goes, 09:15 2 gets 100.00"
  expect sent(scripted(row_file("rPp"), 1, signs_at("11:00")))
    == "09:05 0 goes, 11:05 1 goes, 11:10 2 gets 100.00"
}

test "nor are they while the purchase is uncertain, since it may have to be instructed again" {
  lost = `{"closing": [{"answer": "lost", "takes": "1h"}, {"from": "09:11", "answer": "yes", "takes": "5m"}]}`
  expect sent(scripted(row_file("rpp"), 1, lost))
    == "09:05 0 goes, 09:10 1 goes, 10:14 1 goes, 10:19 2 gets 100.00"
  expect sent(scripted(row_file("rpp"), 1, `{"closing": [{"takes": "9h"}]}`))
    == "09:05 0 goes, 09:10 1 goes"
}

test "what a rejected purchase returns is paid out" {
  expect sent(scripted(row_file("rpp"), 1, `{"closing": [{"answer": "no"}]}`))
    == "09:05 0 goes, 09:10 1 goes, 09:15 1 gets 100.00"
}

test "nothing is kept back for a purchase that a refusal has stopped, its own or another's" {
  file = row_file("rPpp")
  expect sent(scripted(file, each(1, 2), `{"seller_signature": [{"answer": "no"}]}`))
    == "09:05 0 goes, 09:10 1 gets 100.00"
  expect sent(
    scripted(file, each(1, 2), `{"seller_signature": [{"answer": "no", "takes": "50m"}]}`)
  ) == "09:05 0 goes, 09:50 1 gets 100.00"
}

test "money is kept back through the last minute in which the purchase could be instructed" {
  taking = `{"seller_signature": [{"takes": "TIME"}]}`
  expect sent(scripted(row_file("rPp"), 1, taking.replace("TIME", "6h45m")))
    == "09:05 0 goes, 15:45 1 goes, 15:50 2 gets 100.00"
  expect sent(scripted(row_file("rPp"), 1, taking.replace("TIME", "6h46m")))
    == "09:05 0 goes, 15:46 1 gets 100.00"
}

test "a household isn't called short, or asked for a top-up, because it has been paid out" {
  stall = each(signs_at("17:00"), `{"seller_signature": [{"answer": "no"}]}`)
  file = with_reserve(scripted(row_file("rPpp"), 2, stall), 1, 500)
  expect Summary.new(runner.run(paying_out(file)))
    == Summary { ..Summary.new(runner.run(file)), paid_out: ["1: $100.00 in all."] }
}

test "several households are paid at once, in their own order whatever the tasks' order" {
  file = paying_out(row_file("RRR", is_ring: true))
  expect sent(file).ends_with("09:10 0 gets 100.00, 09:10 1 gets 100.00, 09:10 2 gets 100.00")
  expect simulate(only: [], () => runner.run(file).log) == runner.run(file).log
}
