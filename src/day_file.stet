// Reads a day from JSON, and refuses one that doesn't make sense.
import json { Json }
import ./day { Amount, Day, Household, HouseholdId, Sale }
import ./file_values { ClockTime, Label, Length }
import ./script { BankScript, Script }

// The day, a script for each of its sales, and one for each bank that has any.
pub data DayFile { day: Day, scripts: List<Script>, banks: Map<HouseholdId, BankScript> = Map() }

pub data BadDay { message: Text }

data DayEntry is Json {
  opens: ClockTime = ClockTime { minute: 9 * 60 },
  cutoff: ClockTime = ClockTime { minute: 16 * 60 },
  closing_time: Length = Length { minutes: 15 },
  patience: Length = Length { minutes: 60 },
  households: List<HouseholdEntry>,
  sales: List<SaleEntry>,
}

data HouseholdEntry is Json {
  name: Label,
  cash: Amount = 0,
  agrees_to_gap: Bool = false,
  reserve: Amount = 0,
  bank: BankScript = [],
  pay_out: Bool = false,
}

data SaleEntry is Json {
  home: Label,
  seller: Label,
  buyer: Label,
  price: Amount,
  loan: Amount = 0,
  offices: Script = Script {},
}

fn refuse(message: Str) -> never { fail BadDay { message } }

pub fn parse(text: [u8]) -> DayFile {
  // A misspelled field would otherwise be skipped, and its default used without a word.
  entry = json.decode_strict<DayEntry>(text) catch e { refuse("{e}") }
  if entry.cutoff.minute <= entry.opens.minute { refuse("the cutoff must be after the opening") }

  (households, sales) = link(entry.households, entry.sales)
  today = Day {
    opens: entry.opens.minute,
    cutoff: entry.cutoff.minute,
    closing_time: entry.closing_time.minutes,
    patience: entry.patience.minutes,
    households,
    sales,
  }

  var banks = Map<HouseholdId, BankScript>()
  for id, household in entry.households {
    if not household.bank.is_empty() { banks[id] = household.bank }
  }

  DayFile { day: today, scripts: entry.sales.map(sale => sale.offices), banks }
}

// Replaces names with ids, and tells each household which sale and purchase are its own.
fn link(listed: [HouseholdEntry], entries: [SaleEntry]) -> (List<Household>, List<Sale>) {
  var ids = Map<Text, HouseholdId>(), households = List<Household>()
  for id, entry in listed {
    if ids.has(entry.name) { refuse("the household {entry.name} is listed twice") }
    ids[entry.name] = id
    households.push(Household {
      name: entry.name,
      cash: entry.cash,
      agrees_to_gap: entry.agrees_to_gap,
      reserve: entry.reserve,
      pay_out: entry.pay_out,
    })
  }

  var homes = Set<Text>(), sales = List<Sale>()
  for id, entry in entries {
    home = entry.home
    if not homes.add(home) { refuse("{home} is sold twice") }
    seller = ids.get(entry.seller) else refuse("{home}: no household is named {entry.seller}")
    buyer = ids.get(entry.buyer) else refuse("{home}: no household is named {entry.buyer}")
    if seller == buyer {
      refuse("{home}: {entry.buyer} is both the buyer and the seller")
    }

    if households[seller].sale is not none { refuse("{home}: {entry.seller} already has a sale") }
    if households[buyer].purchase is not none {
      refuse("{home}: {entry.buyer} already has a purchase")
    }

    households[seller].sale = id
    households[buyer].purchase = id
    sales.push(Sale { home, seller, buyer, price: entry.price, loan: entry.loan })
  }

  (households, sales)
}
