// Says what a generated day's report has to print, with its own arithmetic and formatting. The
// tests that run the command are in main.tests.
import json
import ./causes { Origin }
import ./day { Day, HouseholdId, Minute, SaleId }
import ./day_file { DayFile }
import ./desk { Entry }
import ./papers { Kind }
import ./reserves { Call }
import ./watch { Watched, scripted_bank_answer, scripted_outcome, scripted_reply }

fn clock(minute: Minute) -> Text { "{(minute / 60).zero_pad(2)}:{(minute % 60).zero_pad(2)}" }

fn money(cents: Int) -> Text { "${(cents / 100).with_commas()}.{(cents % 100).zero_pad(2)}" }

pub fn to_json(file: DayFile) -> Text {
  day = file.day
  households = List.filled_by(day.households.size, id => {
    household = day.households[id]
    "\{\"name\": \"{household.name}\", \"cash\": {household.cash}, "
      + "\"reserve\": {household.reserve}, \"bank\": {json.encode(file.banks.get(id) else [])}, "
      + "\"agrees_to_gap\": {household.agrees_to_gap}, \"pay_out\": {household.pay_out}}"
  })

  sales = List.filled_by(day.sales.size, id => {
    sale = day.sales[id]
    "\{\"home\": \"{sale.home}\", \"price\": {sale.price}, \"loan\": {sale.loan}, "
      + "\"buyer\": \"{day.households[sale.buyer].name}\", "
      + "\"seller\": \"{day.households[sale.seller].name}\", "
      + "\"offices\": {json.encode(file.scripts[id])}}"
  })

  "\{\"opens\": \"{clock(day.opens)}\", \"cutoff\": \"{clock(day.cutoff)}\", "
    + "\"closing_time\": \"{day.closing_time}m\", \"patience\": \"{day.patience}m\", "
    + "\"households\": [{households.join(", ")}], \"sales\": [{sales.join(", ")}]}"
}

// The lines under a heading, without their first indent.
fn section(report: Str, title: Str) -> List<Text> {
  lines = report.lines()
  at = lines.find(title) else return []
  rest = lines[at + 1..]
  rest[..rest.find("") else rest.size].map(line => "{line[2..]}")
}

// The day's lines that have an amount. The auditor checks the log that they're worked out from.
fn lines_with_amounts(run: Watched) -> List<Text> {
  day = run.file.day
  run.desk.log.filter_map(entry => {
    (sale, words) = match entry.event {
      :heard(sale, _, :confirmed(confirmation)) => {
        paper = match confirmation.terms {
          :buyer_signature | :seller_signature => return none
          :approval(loan) => "the lender's approval for {money(loan.units)}"
          :figures(figures) => "the statement of final figures "
            + "(buyer's fees {money(figures.buyer_fees.units)}, "
            + "seller's fees {money(figures.seller_fees.units)}, "
            + "payoff {money(figures.payoff.units)})"
        }

        lapses = confirmation.expires < day.cutoff
        (
          sale,
          "got {paper}{if lapses { ", good until {clock(confirmation.expires)}" } else { "" }}",
        )
      }
      :instructed(given) => {
        buyer = day.households[day.sales[given.sale].buyer].name
        loan = given.money.from_loan.units
        (
          given.sale,
          "INSTRUCTED, with {money(given.money.from_cash.units)} from {buyer}"
            + if loan > 0 { " and a loan of {money(loan)}" } else { "" },
        )
      }
      :calling(call) | :bank_answered(call, _) => return call_line(day, entry, call)
      else => return none
    }

    "{clock(entry.at)} {day.sales[sale].home}: {words}"
  })
}

fn call_line(day: Day, entry: Entry, call: Call) -> Text {
  amount = money(call.amount.units)
  "{clock(entry.at)} {day.households[call.household].name}: " + match entry.event {
    :bank_answered(_, :arrived) => "the top-up of {amount} ARRIVED"
    :bank_answered(_, :refused(reason)) => "the top-up of {amount} was refused ({reason})"
    :bank_answered(_, :never_reached) => "the call for {amount} never reached the bank"
    else => "calling for a top-up of {amount}"
  }
}

// By the script of the bank that the household's calls reached. The auditor checks the balance.
fn top_up_lines(run: Watched, id: HouseholdId) -> List<Text> {
  name = run.file.day.households[id].name
  var arrived = 0, lines = List<Text>()
  for (sent, call) in run.sent.calls {
    if call.household != id { continue }
    amount = money(call.amount.units)
    (answer, at) = scripted_bank_answer(run.file, id, sent)
    if at > run.file.day.cutoff + 60 {
      lines.push(
        "{name}: {amount} was called for at {clock(sent)}, and may still arrive. Don't call for it again."
      )
    } else if answer is :refused(reason) {
      lines.push("{name}: its bank refused {amount} ({reason}).")
    } else if answer is :arrived {
      arrived += call.amount.units
    }
  }

  back = min(arrived, run.desk.books.cash[id].units)
  if arrived > 0 {
    lines.insert(0, "{name}: {money(arrived)} arrived, and {money(back)} goes back.")
  }

  lines
}

// When the call that a cause has to mention was made, by the calls that reached the banks.
fn awaited_call(run: Watched, origin: Origin) -> Minute? {
  sale = run.file.day.sales[origin.sale]
  household = match origin.trouble {
    :buyer_short(_) | :circle(_) => sale.buyer
    :seller_short(_) => sale.seller
    else => return none
  }

  run.sent.calls.first_where(((sent, call)) => {
    call.household == household
      and sent <= origin.as_of < scripted_bank_answer(run.file, household, sent).1
  })?.0
}

// Each cause mentions the top-up that its household was waiting for, and no other line does.
fn audit_awaited_calls(run: Watched, report: Str) {
  desk = run.desk
  var origins = List<Origin>()
  for sale, stage in desk.books.stages {
    if stage is :closed(_) | :instructed(_) { continue }
    origin = desk.tracer.causes[sale]?.origin else panic("a postponement has no cause")
    origins.push(origin)
    if desk.tracer.delay_behind(desk.books, origin) is some(delay) { origins.push(delay) }
  }

  words = ", and was waiting for a top-up called for at "
  due = origins.map(origin => awaited_call(run, origin).map(sent => "{clock(sent)}."))
  lines = section(report, "Postponed")
    .filter(line => line.starts_with("  Cause") or line.starts_with("  Original cause"))
  expect lines.map(line => line.cut_text(words).1.map(time => "{time}")) == due
  expect report.count(words) == due.count(time => time is not none)
}

type Ending = completed(proceeds: Int) | postponed | unresolved(sent: Minute)

// How a sale ended, by the script of the office that its last instruction reached.
fn ending(run: Watched, sale: SaleId) -> Ending {
  (sent, given) =
    run.sent.instructions.last_where(((_, one)) => one.sale == sale) else return :postponed
  last_word = run.desk.log.last_where(entry => entry.event is :settled(about, _) and about == sale)
  if (last_word?.at else sent) <= sent { return :unresolved(sent) }
  (outcome, _) = scripted_outcome(run.file, sale, sent)
  if outcome is :closed { :completed(given.money.proceeds.units) } else { :postponed }
}

fn between_homes(day: Day, endings: [Ending], sale: SaleId) -> Text? {
  if endings[sale] is :postponed { return none }
  seller = day.households[day.sales[sale].seller]
  purchase = try day.sales.find_where(other => other.buyer == day.sales[sale].seller)
  if endings[purchase] is :completed(_) { return none }

  sold = if endings[sale] is :completed(_) { "has sold" } else { "may have sold" }
  bought = if endings[purchase] is :postponed { "hasn't bought" } else { "may not have bought" }
  "{seller.name} {sold} {day.sales[sale].home}, and {bought} {day.sales[purchase].home}. It "
    + if seller.agrees_to_gap { "agreed to a gap." } else { "did NOT agree to a gap." }
}

pub fn audit_report(run: Watched, report: Str, exit_code: Int) {
  day = run.file.day
  expect section(report, "The day").filter(line => line.has('$')) == lines_with_amounts(run)

  endings = List.filled_by(day.sales.size, sale => ending(run, sale))
  var completed = List<Text>(), postponed = List<Text>(), unresolved = List<Text>()
  for id, sale in day.sales {
    match endings[id] {
      :completed(proceeds) => completed.push(
        "{sale.home}: {day.households[sale.buyer].name} bought it for {money(sale.price.units)}, "
          + "and {day.households[sale.seller].name} "
          + "{if proceeds < 0 { "paid in" } else { "received" }} {money(proceeds.abs())}."
      )
      :postponed => postponed.push(sale.home)
      :unresolved(sent) => unresolved.push(
        "{sale.home}: instructed at {clock(sent)}, and may have closed. Don't instruct it again."
      )
    }
  }

  expect section(report, "Completed") == completed
  expect section(report, "Unresolved") == unresolved
  expect section(report, "Postponed").filter(line => not line.starts_with(" ")) == postponed
  expect report.count("Original cause") == postponed.size
  audit_awaited_calls(run, report)
  expect section(report, "Between homes")
    == List
      .filled_by(day.sales.size, sale => sale)
      .filter_map(sale => between_homes(day, endings, sale))
  expect section(report, "Top-ups")
    == List.filled_by(day.households.size, id => id).flat_map(id => top_up_lines(run, id))
  expect report.ends_with(
    "{completed.size} completed, {postponed.size} postponed, {unresolved.size} unresolved\n"
  )

  expect exit_code == if unresolved.size > 0 { 4 } else if postponed.size > 0 { 1 } else { 0 }
}

// The cash that the buyer has to bring, and the seller's proceeds, as the day opens.
fn first_amounts(file: DayFile, sale: SaleId) -> (Int, Int) {
  deal = file.day.sales[sale]
  var cost = deal.price.units, proceeds = cost
  for kind in [Kind.approval, :figures] {
    (:confirmed(confirmation), _) = scripted_reply(file, sale, kind, file.day.opens) else continue
    if confirmation.terms is :approval(loan) { cost -= min(loan.units, deal.loan.units) }
    if confirmation.terms is :figures(figures) {
      cost += figures.buyer_fees.units
      proceeds -= figures.seller_fees.units + figures.payoff.units
    }
  }

  (max(cost, 0), proceeds)
}

// For a day whose offices never change: every shortfall is reported, and no other amount is.
pub fn audit_shortfalls(file: DayFile, report: Str) {
  var shortfalls = List<Text>(), circles = List<Text>()
  for household in file.day.households {
    cash = household.cash.units
    proceeds = if household.sale is some(sale) { first_amounts(file, sale).1 } else { 0 }
    if cash + proceeds < 0 {
      owed = money(-proceeds - cash)
      shortfalls.push("{household.name} was {owed} short of the payoff and the fees.")
    }

    (cost, _) = first_amounts(file, household.purchase else continue)
    if cost > cash + proceeds {
      shortfalls.push("{household.name} was {money(cost - cash - proceeds)} short.")
    }

    if cost > cash {
      circles.push("{household.name} lacked {money(cost - cash - min(proceeds, 0))} to start it.")
    }
  }

  lines = section(report, "Postponed").filter(line => line.has('$'))
  for words in shortfalls { expect lines.any(line => line.ends_with(words)) }
  for line in lines {
    expect (shortfalls + circles).any(words => line.ends_with(words))
  }

  // With time for every closing in turn, only money can hold a sale up.
  day = file.day
  if day.opens + 5 + day.sales.size * day.closing_time <= day.cutoff {
    expect report.lines().all(line => not line.contains("Original cause") or line.has('$'))
  }
}

// The report is `plain`, the one for the same day with no payouts, plus just these.
pub fn audit_payouts(day: Day, due: [Entry], report: Str, plain: Str) {
  var lines = List<Text>(), cents = List.filled(day.households.size, 0)
  for entry in due {
    :paid_out(id, amount) = entry.event else panic("only payouts are due")
    lines.push("{clock(entry.at)} {day.households[id].name}: PAID OUT {money(amount.units)}")
    cents[id] += amount.units
  }

  expect section(report, "The day").filter(line => line.contains("PAID OUT")) == lines

  var totals = ""
  for id, paid in cents {
    if paid > 0 {
      totals.add("  {day.households[id].name}: {money(paid)} in all.\n")
    }
  }

  last = plain.lines().pop() else panic("a report ends with its totals")
  ending = if totals.is_empty() { "" } else { "Paid out\n{totals}\n" }
  expect report.lines().filter(line => not line.contains("PAID OUT")).join("\n")
    == "{plain.trim_suffix("{last}\n")}{ending}{last}"
}
