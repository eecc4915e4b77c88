import ./day { Day, clock_text }
import ./day_file { DayFile }
import ./plan { Link }
import ./runner
import ./samples { row_file, scripted, signs_at, with_loan, with_reserve }
import ./troubles { Trouble }

const refusing: Str = `{"figures": [{"answer": "no", "reason": "lien"}]}`

fn cause_of(file: DayFile, sale: SaleId) -> Cause {
  runner.run(file).tracer.causes[sale] else panic("every sale is held until it's confirmed")
}

fn blame(file: DayFile, sale: SaleId) -> (SaleId, Trouble) {
  origin = cause_of(file, sale).origin
  (origin.sale, origin.trouble)
}

test "a refusal is traced both up and down the chain" {
  file = scripted(row_file("rppppp"), 2, refusing)
  expect blame(file, each(0..5)) == (2, :refused(:figures, "lien"))
  expect cause_of(file, 0).via == Link { need: :home, sale: 1 }
  expect cause_of(file, 2).via is none
  expect cause_of(file, 4).via == Link { need: :proceeds, sale: 3 }
}

test "a signature that came too late is blamed, and not the cutoff" {
  file = scripted(row_file("rpp"), 1, signs_at("15:35"))
  expect cause_of(file, 0).origin
    == Origin { sale: 1, trouble: :missing(:seller_signature), as_of: 15 * 60 + 30 }
}

test "an uncertain closing is blamed, even though it closed in the end" {
  file = scripted(row_file("rpp"), 0, `{"closing": [{"takes": "6h50m"}]}`)
  expect runner.run(file).books.stages[0] is :closed(_)
  expect blame(file, 1) == (0, :uncertain)
}

test "a refusal is blamed before a wait, or a confirmation that lapsed because of it" {
  other = each(signs_at("15:50"), `{"figures": [{"lasts": "1h"}]}`)
  expect blame(scripted(scripted(row_file("rpp"), 0, other), 1, refusing), 0).0 == 1
}

test "a renewal that goes wrong is traced to the delay that made it necessary" {
  change = each(`"answer": "no"`, `"answer": "lost"`, `"buyer_fees": 1`)
  fickle = `{"figures": [{"lasts": "1h"}, {"from": "09:10", CHANGE}]}`.replace("CHANGE", change)
  file = scripted(scripted(row_file("rpp"), 0, signs_at("12:00")), 1, fickle)
  desk = runner.run(file)
  origin = cause_of(file, 0).origin
  expect origin.sale == 1
  expect desk.tracer.delay_behind(desk.books, origin)
    is some(Origin { sale: 0, trouble: :missing(:seller_signature), .. })
}

test "a chain that no day could hold is blamed on its length" {
  expect blame(row_file("r" + "p".repeat(29)), 0) == (0, :too_long(435))
}

// The delay behind a postponement's cause, as in "0 uncertain 12:08".
fn delay_of(file: DayFile, sale: SaleId) -> Text {
  desk = runner.run(file)
  origin = desk.tracer.causes[sale]?.origin else panic("every sale is held until it's confirmed")
  delay = desk.tracer.delay_behind(desk.books, origin) else return "none"
  "{delay.sale} {if delay.trouble is :uncertain { "uncertain" } else { "other" }} {clock_text(delay.as_of)}"
}

// A script with these other offices, in which the first instruction is lost for so long.
fn lost_for(takes: Str, offices: Str) -> Text {
  `{"closing": [{"answer": "lost", "takes": "TAKES"}, {"from": "10:00", "answer": "yes", "takes": "5m"}], OFFICES}`
    .replace("TAKES", takes)
    .replace("OFFICES", offices)
}

const lapsing: Str = `"figures": [{"lasts": "2h"}, {"from": "10:00", "answer": "no"}]`

test "a renewal that's asked for during an uncertainty is traced to the minute that it was asked for" {
  file = scripted(scripted(row_file("rPp"), 0, `{"closing": [{"takes": "3h"}]}`), 1, "\{{lapsing}}")
  expect delay_of(file, 1) == "0 uncertain 10:46"
}

test "a dependent sale's renewal is traced to an uncertainty if only renewals have held it since" {
  // The first sale is renewed from 10:09 until 11:09, and the second's figures fall due at 10:31.
  slow = `"figures": [{"lasts": "1h"}, {"from": "10:00", "takes": "1h"}]`
  file = scripted(row_file("rPp"), 0, lost_for("1h", slow))
  expect delay_of(scripted(file, 1, "\{{lapsing}}"), 1) == "0 uncertain 10:08"

  unsigned = `"seller_signature": [{"answer": "not_yet"}, {"from": "SIGNED", "answer": "yes", "takes": "9m"}]`
  signing = "\{{lapsing}, {unsigned}}"
  expect delay_of(scripted(file, 1, signing.replace("SIGNED", "10:00")), 1) == "0 uncertain 10:08"
  expect not delay_of(scripted(file, 1, signing.replace("SIGNED", "10:10")), 1)
    .contains("uncertain")
}

test "an uncertain closing is blamed when its status comes too late to ask for a renewal" {
  expect delay_of(scripted(row_file("rp"), 0, lost_for("6h40m", lapsing)), 0) == "0 uncertain 15:44"
}

test "a delay is still blamed when one renewal's shortfall leads to another that's refused" {
  offices = `"figures": [{"lasts": "2h"}, {"from": "10:00", "buyer_fees": 1}],`
    + `"buyer_signature": [{"lasts": "4h"}, {"from": "10:00", "answer": "no"}]`
  file = scripted(row_file("rp"), 0, lost_for("3h", offices))
  expect blame(file, 0).1 is :refused(:buyer_signature, _)
  expect delay_of(file, 0) == "0 uncertain 12:08"
}

test "a shortfall isn't traced to a harmless change from before the delay" {
  // The second sale's figures change while it waits to be signed, and the first's leave it short.
  early = `{"figures": [{"lasts": "40m"}, {"from": "09:01", "lasts": "24h", "seller_fees": 1}],`
    + `"buyer_signature": [{"takes": "20m"}]}`
  late = `"figures": [{"lasts": "2h"}, {"from": "10:00", "payoff": 1}]`
  file = scripted(scripted(row_file("rpp"), 0, lost_for("3h", late)), 1, early)
  expect blame(file, 1) == (1, :buyer_short(1))
  expect delay_of(file, 1) == "0 uncertain 12:23"
}

test "every sale in a circle that a renewal made is traced to the delay behind it" {
  rising = `"figures": [{"lasts": "2h"}, {"from": "10:00", "buyer_fees": 1}]`
  file = scripted(row_file("rppp", is_ring: true), 0, lost_for("3h", rising))
  expect delay_of(file, each(0..4)) == "0 uncertain 12:08"
}

test "a lost instruction is blamed for the refusal of a renewal that was out when it was given" {
  offices = `"figures": [{"takes": "20m", "lasts": "40m"}, {"from": "09:01", "answer": "no"}],`
    + `"buyer_signature": [{"takes": "30m"}]`
  expect delay_of(scripted(row_file("rp"), 0, lost_for("1h", offices)), 0) == "0 uncertain 10:33"
}

test "a late signature is blamed for a renewal that falls due while its other renewals drag on" {
  // It's signed at 10:45, but a renewal holds the group until 11:31, and another is refused by
  // then.
  lapses = `"buyer_signature": [{"lasts": "160m"}, {"from": "10:00", "answer": "no"}]`
  slow = `"figures": [{"takes": "20m", "lasts": "2h"}, {"from": "10:00", "takes": "1h"}]`
  file = scripted(scripted(row_file("rpp"), 0, signs_at("10:40")), 1, "\{{lapses}, {slow}}")
  expect blame(file, 1).1 is :refused(:buyer_signature, _)
  expect delay_of(file, 1) == "0 other 10:44"
}

test "a confirmation that's too short-lived to use isn't blamed on its coming late" {
  file = scripted(row_file("rp"), 0, `{"figures": [{"takes": "90m", "lasts": "10m"}]}`)
  expect blame(file, 0) == (0, :expiring(:figures))
  expect delay_of(file, 0) == "none"
}

test "of two waits during which a renewal was asked for, a late one is blamed if it lasted longer" {
  // The second sale's figures are renewed at 09:16, while its own buyer takes until 09:40 to sign.
  second = `{"buyer_signature": [{"takes": "40m"}], "figures": [{"lasts": "40m"}, {"from": "09:01", "answer": "no", "takes": "30m"}]}`
  file = scripted(row_file("rPp"), 1, second)
  expect delay_of(scripted(file, 0, signs_at("12:00")), 1) == "0 other 09:16"
  expect delay_of(scripted(file, 0, signs_at("09:20")), 1) == "1 other 09:16"
}

test "a slow office is blamed for what its wait led to before patience ran out" {
  // The figures are renewed at 09:11 and leave the buyer short, and its signature falls due at
  // 09:46.
  offices = `{"seller_signature": [{"takes": "3h"}],`
    + `"figures": [{"lasts": "25m"}, {"from": "09:01", "lasts": "24h", "buyer_fees": 1}],`
    + `"buyer_signature": [{"lasts": "1h"}, {"from": "09:01", "answer": "no"}]}`
  file = scripted(row_file("rp"), 0, offices)
  expect blame(file, 0).1 is :refused(:buyer_signature, _)
  expect delay_of(file, 0) == "0 other 09:11"
}

test "chasing a renewal after an uncertainty doesn't make it a new one" {
  // It's asked for at 10:46 and chased at 11:51, during the uncertainty, and then hourly.
  silent = `{"figures": [{"lasts": "2h"}, {"from": "10:00", "answer": "lost"}]}`
  file = scripted(scripted(row_file("rPp"), 0, `{"closing": [{"takes": "3h"}]}`), 1, silent)
  expect delay_of(file, 1) == "0 uncertain 11:51"
}

test "a lost instruction doesn't take the blame for a renewal that another delay led to" {
  // The figures are renewed at 10:46, for want of the signature. It comes at 10:55, the instruction
  // is lost, and the renewal is refused at 11:06.
  offices = `{"seller_signature": [{"answer": "not_yet"}, {"from": "10:50", "answer": "yes"}],`
    + `"figures": [{"takes": "20m", "lasts": "2h"}, {"from": "10:00", "answer": "no"}],`
    + `"closing": [{"answer": "lost", "takes": "1h"}]}`
  file = scripted(row_file("rp"), 0, offices)
  expect runner.run(file).log.any(entry => entry.event == :settled(0, :never_arrived))
  expect blame(file, 0).1 is :refused(:figures, _)
  expect delay_of(file, 0) == "0 other 10:46"
}

test "a closing that becomes uncertain is blamed for a renewal that it led to before it was due" {
  // The first sale is instructed at 09:05. If it hasn't closed by 09:10, the second has to renew.
  file = scripted(
    row_file("rPp"),
    1,
    `{"figures": [{"lasts": "20m"}, {"from": "09:01", "answer": "no"}]}`,
  )
  expect runner.run(file).books.stages is [:closed(_), :closed(_)]
  expect delay_of(scripted(file, 0, `{"closing": [{"takes": "3h"}]}`), 1) == "0 uncertain 09:20"

  // A closing that comes within its time is no delay.
  expect not delay_of(scripted(file, 0, `{"closing": [{"takes": "15m"}]}`), 1).contains("uncertain")
}

test "an uncertain closing isn't blamed for a renewal that didn't wait to see how long it took" {
  // This is renewed at 09:05, in the minute of the instruction.
  file = scripted(
    row_file("rPp"),
    1,
    `{"figures": [{"lasts": "25m"}, {"from": "09:01", "answer": "no"}]}`,
  )
  expect runner.run(file).books.stages is [:closed(_), :open]
  expect not delay_of(scripted(file, 0, `{"closing": [{"takes": "3h"}]}`), 1).contains("uncertain")
}

test "a chain that would just fit the day isn't blamed on its length" {
  // It needs all seven hours, so it could start only if it were confirmed as the day opens.
  expect blame(row_file("r" + "p".repeat(28)), 0) == (0, :missing(:buyer_signature))
}

test "a delay is blamed for a lapse that there's no time left to renew" {
  // The signature comes at the last start, 15:45, and the figures are then a minute short.
  offices =
    `{"seller_signature": [{"takes": "6h45m"}], "figures": [{"takes": "6h", "lasts": "59m"}]}`
  file = scripted(row_file("rp"), 0, offices)
  expect blame(file, 0) == (0, :expiring(:figures))
  expect delay_of(file, 0) == "0 other 15:44"
}

test "an uncertain closing isn't blamed once something else has held the sale" {
  // It's uncertain until 09:27. The signature comes at 09:45, and is too short-lived to use.
  useless =
    `{"buyer_signature": [{"takes": "45m", "lasts": "10m"}, {"from": "09:01", "answer": "no"}]}`
  file = scripted(scripted(row_file("rPp"), 0, `{"closing": [{"takes": "20m"}]}`), 1, useless)
  expect blame(file, 1).1 is :refused(:buyer_signature, _)
  expect delay_of(file, 1) == "none"
}

test "during an uncertainty, a renewal is traced to the sale's own wait if it has one" {
  (lasts, renewed) = each(("1h", "09:46"), ("3h", "11:46"))
  unsigned = `{"seller_signature": [{"answer": "lost"}],`
    + `"figures": [{"lasts": "LASTS"}, {"from": "09:01", "answer": "no"}]}`.replace("LASTS", lasts)
  file = scripted(scripted(row_file("rPp"), 0, `{"closing": [{"takes": "5h"}]}`), 1, unsigned)
  expect delay_of(file, 1) == "1 other {renewed}"
}

test "a late confirmation outlasts a wait that ends just as patience runs out" {
  first = `{"seller_signature": [{"takes": "1h"}], "figures": [{"lasts": "40m"}, {"from": "09:01", "answer": "no"}]}`
  file = scripted(scripted(row_file("rpp"), 0, first), 1, `{"figures": [{"takes": "5h"}]}`)
  expect delay_of(file, 0) == "1 other 09:26"
}

test "a late confirmation that has come is still blamed for what its shortfall leads to" {
  // The figures are renewed for want of the signature, and leave the buyer short from then on.
  offices =
    `{"buyer_signature": [{"takes": "90m", "lasts": "1h"}, {"from": "10:31", "answer": "no"}],`
      + `"figures": [{"lasts": "40m"}, {"from": "09:01", "buyer_fees": 1}]}`
  file = scripted(row_file("rp"), 0, offices)
  expect blame(file, 0).1 is :refused(:buyer_signature, _)
  expect delay_of(file, 0) == "0 other 09:26"
}

test "a circle that was there from the start isn't traced to a renewal" {
  rising = `{"figures": [{"lasts": "6h"}, {"from": "11:00", "buyer_fees": 1}]}`
  file = scripted(row_file("ppp", is_ring: true), 1, rising)
  expect delay_of(file, each(0..3)) == "none"
}

// Eight sales that close one after another, from the last to the first. Each is allowed an hour, so
// the plan runs past the cutoff, but each takes five minutes.
fn quick_row() -> DayFile {
  file = row_file("r".repeat(9))
  DayFile { ..file, day: Day { ..file.day, closing_time: 60 } }
}

test "a stall is blamed all down a chain that quick closings would have finished" {
  expect runner.run(quick_row()).books.stages.all(stage => stage is :closed(_))
  expect blame(scripted(quick_row(), 7, signs_at("17:00")), each(0..8))
    == (7, :missing(:seller_signature))
}

test "a closing is blamed for a last chance that passed before it was due" {
  // It's instructed at 09:05 and due at 10:05, and the second sale has to start by 10:00.
  pair = row_file("rPp")
  file = DayFile { ..pair, day: Day { ..pair.day, cutoff: 11 * 60, closing_time: 60 } }
  expect runner.run(file).books.stages is [:closed(_), :closed(_)]
  expect blame(scripted(file, 0, `{"closing": [{"takes": "3h"}]}`), 1) == (0, :uncertain)
}

test "a chain is blamed on its length by the time that its closings took" {
  // Six take an hour each, which leaves the seventh its hour, and the last not a minute more.
  var file = quick_row()
  for sale in 0..8 {
    file = scripted(file, sale, `{"closing": [{"takes": "1h"}]}`)
  }

  expect blame(file, 0) == (0, :too_long(421))
  expect blame(file, 1).1 is :missing(_)
}

test "a sale that follows a chain that no day could hold is blamed on that length too" {
  expect blame(row_file("r" + "p".repeat(28) + "Pp"), 29) == (29, :too_long(435))
}

test "an office that has answered isn't blamed for a renewal that's asked for afterwards" {
  // Everything comes at 09:05. The last figures are renewed only because the plan starts at 09:20.
  file = scripted(
    row_file("rPpp"),
    2,
    `{"figures": [{"lasts": "40m"}, {"from": "09:01", "answer": "no"}]}`,
  )
  expect blame(file, 2).1 is :refused(:figures, _)
  expect delay_of(file, 2) == "none"
}

test "a shortfall isn't traced to a renewal that only approved more than was applied for" {
  // The buyer's fee leaves it short from 09:50. The approval was renewed while that was awaited.
  offices = `{"figures": [{"takes": "50m", "buyer_fees": 51}],`
    + `"approval": [{"lasts": "30m"}, {"from": "09:01", "lasts": "9h", "loan": 50.01}]}`
  file = scripted(with_loan(row_file("rp"), 0, 50), 0, offices)
  expect delay_of(file, 0) == "none"
  expect blame(file, 0) == (0, :buyer_short(1))
}

// From 09:00 to 10:00, with forty minutes allowed for each closing. Two in one group don't fit.
fn tight(letters: Str, is_ring: Bool = false) -> DayFile {
  file = row_file(letters, is_ring)
  DayFile { ..file, day: Day { ..file.day, cutoff: 10 * 60, closing_time: 40 } }
}

const owing: Str = `{"figures": [{"payoff": 101}]}`
const slow_bank: Str = `[{"takes": "25m"}]`

test "a chain that a top-up would have shortened is blamed on the shortfall, at its last chance" {
  bank = each(slow_bank, `[{"takes": "9h"}]`, `[{"answer": "lost"}]`)
  file = with_reserve(scripted(tight("rpp"), 0, owing), 1, 101, bank)
  expect cause_of(file, 0).origin == Origin { sale: 0, trouble: :seller_short(1), as_of: 559 }
  expect cause_of(file, 1).origin == Origin { sale: 1, trouble: :buyer_short(101), as_of: 560 }
}

test "figures that would have led to that top-up are blamed if they're late, or never come" {
  late = `{"figures": [{"payoff": 101, "takes": "TIME"}]}`.replace("TIME", each("25m", "9h"))
  file = with_reserve(scripted(tight("rpp"), 0, late), 1, 101)
  expect cause_of(file, 1).origin == Origin { sale: 0, trouble: :missing(:figures), as_of: 560 }
}

test "a chain isn't lengthened by a closing that its purchase followed only for want of a top-up" {
  first = `{"figures": [{"payoff": 100}], "closing": [{"takes": "30m"}]}`
  file = with_reserve(scripted(tight("rPp"), 0, first), 1, 100, `[{"takes": "9h"}]`)
  expect blame(file, 1) == (1, :buyer_short(100))
}

test "a delay is blamed for a renewal whose fees made the chain too long" {
  second = `{"seller_signature": [{"takes": "30m"}],`
    + `"figures": [{"lasts": "45m"}, {"from": "09:01", "lasts": "9h", "buyer_fees": 1}]}`
  expect blame(scripted(tight("rrp"), 1, second), each(0, 1)) == (1, :missing(:seller_signature))
}

test "a chain is blamed on its length if no top-up would have made it fit" {
  file = scripted(tight("rpp"), 0, owing)
  expect blame(with_reserve(file, 1, 100.99, slow_bank), 0) == (0, :too_long(80))
  expect blame(with_reserve(file, 1, 101, `[{"answer": "no"}]`), 0) == (0, :too_long(80))

  // A reserve doesn't stand in for proceeds.
  expect blame(with_reserve(tight("rpp"), 1, 500), 0) == (0, :too_long(80))

  longer = with_reserve(scripted(tight("rppp"), 0, owing), 1, 101, `[{"takes": "9h"}]`)
  expect blame(longer, 1) == (1, :too_long(80))
}

test "a circle that's too long once it's started is blamed on its length" {
  expect blame(with_reserve(tight("pp", is_ring: true), 0, 100, slow_bank), 0) == (0, :too_long(80))
}

// Household 2 is asked to start it, and its bank refuses. By then household 0 has had a top-up, and
// lacks no more than household 3, so it's asked next. Its sale can go alone.
fn circle_with_a_refusal(takes: Str) -> DayFile {
  var file = scripted(tight("pPPp", is_ring: true), 3, `{"figures": [{"payoff": 50}]}`)
  file = with_loan(with_loan(file, 2, 50), 3, 50)
  file = with_reserve(with_reserve(file, 0, 100), 3, 100)
  with_reserve(file, 2, 100, `[{"answer": "no", "takes": "TIME"}]`.replace("TIME", takes))
}

test "a circle isn't blamed on its length when a bank's late refusal held it" {
  expect runner.run(circle_with_a_refusal("5m")).books.stages[0] is :closed(_)
  expect blame(circle_with_a_refusal("25m"), 0).1 is :circle(_)
}

test "a circle isn't blamed on its length when late figures changed which banks were asked" {
  // Household 1 has its own top-up by the time that the figures come, and then lacks least.
  var file = scripted(circle_with_a_refusal("5m"), 0, `{"figures": [{"payoff": 50}]}`)
  file = with_reserve(with_loan(file, 1, 49), 1, 100)
  expect runner.run(file).books.stages[0] is :closed(_)

  late = scripted(file, 3, `{"figures": [{"payoff": 50, "takes": "15m"}]}`)
  expect blame(late, 0) == (0, :buyer_short(50))
}

test "a chain's length isn't blamed for what its renewals do to a sale that would have fitted" {
  // Sales 0 to 2 are too long. Household 3 buys on its own if its bank is prompt.
  first = `{"figures": [{"payoff": 101, "lasts": "45m"}, {"from": "09:01", "payoff": 0}]}`
  file = scripted(scripted(tight("rpPPp"), 2, first), 3, `{"figures": [{"buyer_fees": 1}]}`)
  expect runner.run(with_reserve(file, 3, 200)).books.stages[3] is :closed(_)

  late = with_reserve(file, 3, 200, slow_bank)
  expect blame(late, 3) == (3, :buyer_short(1))
  expect delay_of(late, 3) == "none"
}
