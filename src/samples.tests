// Days that are written by hand, for the tests of several modules, and what the desk sends on them.
import json
import ./day { Amount, Day, Household, clock_text }
import ./day_file { DayFile }
import ./ledger { Ledger }
import ./papers { Confirmation, Figures, Terms }
import ./runner
import ./script { BankScript, Script }

// A row of households, in which each buys the next one's home for 100. A letter says whether it has
// the cash (rich) or needs its proceeds (poor), and a capital means that it agrees to a gap.
pub fn row_file(letters: Str, is_ring: Bool = false) -> DayFile {
  var households = List<Text>(), sales = List<Text>()
  for id, letter in letters.bytes {
    cash = if letter.lower_ascii() == 'r' { 100 } else { 0 }
    households.push("\{\"name\":\"{id}\",\"cash\":{cash},\"agrees_to_gap\":{letter < 'a'}}")
    next = (id + 1) % letters.size
    if next > 0 or is_ring {
      sales.push("\{\"home\":\"{id}\",\"buyer\":\"{id}\",\"seller\":\"{next}\",\"price\":100}")
    }
  }

  day_file.parse("\{\"households\":[{households.join(",")}],\"sales\":[{sales.join(",")}]}")
}

pub fn row(letters: Str, is_ring: Bool = false) -> Ledger {
  Ledger.new(row_file(letters, is_ring).day)
}

// A script in which the seller doesn't sign until then.
pub fn signs_at(time: Str) -> Text {
  `{"seller_signature": [{"answer": "not_yet"}, {"from": "TIME", "answer": "yes"}]}`.replace(
    "TIME",
    time,
  )
}

pub fn scripted(take file: DayFile, sale: Int, offices: Str) -> DayFile {
  file.scripts[sale] = json.decode_strict<Script>(offices)
  file
}

pub fn with_reserve(
  take file: DayFile,
  household: Int,
  reserve: Amount,
  bank: Str = "[]",
) -> DayFile {
  var households = copy file.day.households
  households[household].reserve = reserve
  file.day = Day { ..file.day, households }
  file.banks[household] = json.decode_strict<BankScript>(bank)
  file
}

pub fn with_loan(take file: DayFile, sale: Int, loan: Amount) -> DayFile {
  var sales = copy file.day.sales
  sales[sale].loan = loan
  file.day = Day { ..file.day, sales }
  file
}

// Every household asks to be paid out.
pub fn paying_out(take file: DayFile) -> DayFile {
  households = file.day.households.map(household => Household { ..household, pay_out: true })
  file.day = Day { ..file.day, households }
  file
}

// Gives every sale its signatures and its figures, with no fees, for the whole day.
pub fn confirm_all(take books: Ledger) -> Ledger {
  for sale in 0..books.stages.size {
    for terms in [Terms.buyer_signature, :seller_signature, :figures(Figures {})] {
      books.confirm(sale, Confirmation { terms, expires: 2000 })
    }
  }

  books
}

// Runs the day, and lists each call, instruction and payout, as in "09:05 0 calls 0.01, 09:10 0
// goes, 09:15 1 gets 100.00". A sale goes, and a household calls or gets.
pub fn sent(file: DayFile) -> Text {
  runner.run(file).log
    .filter_map(entry => match entry.event {
      :calling(call) => "{clock_text(entry.at)} {call.household} calls {call.amount}"
      :instructed(given) => "{clock_text(entry.at)} {given.sale} goes"
      :paid_out(household, amount) => "{clock_text(entry.at)} {household} gets {amount}"
      else => none
    })
    .join(", ")
}
