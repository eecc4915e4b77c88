// Says how each sale ended, and why.
import ./causes { Origin }
import ./day { Day, HouseholdId, Minute, SaleId, clock_text, dollars }
import ./desk { Desk }
import ./ledger { Instruction, Ledger }
import ./plan { Link }
import ./troubles { Trouble, is_about_renewal }

pub data Summary {
  completed: List<Text> = [],
  postponed: List<Text> = [],
  unresolved: List<Text> = [],
  between_homes: List<Text> = [],
  top_ups: List<Text> = [],
  paid_out: List<Text> = [],
}

pub fn Summary.new(desk: Desk) -> Summary {
  day = desk.books.day
  troubles = desk.troubles_at_cutoff()
  calls = calls_by_household(desk)
  var summary = Summary {}
  for sale, stage in desk.books.stages {
    home = day.sales[sale].home
    match stage {
      :closed(given) => summary.completed.push("{home}: {completion(day, given)}")
      :open | :rejected(_) =>
        summary.postponed.push(postponement(desk, calls, sale, troubles[sale]))
      :instructed(given) => summary.unresolved.push(
        "{home}: instructed at {clock_text(given.sent)}, and may have closed. Don't instruct it again."
      )
    }

    if between_homes(desk.books, sale) is some(warning) { summary.between_homes.push(warning) }
  }

  for household in 0..day.households.size { summary.top_ups.append(top_ups(desk.books, household)) }
  for household, paid in desk.books.paid_out {
    if paid > 0 {
      summary.paid_out.push("{day.households[household].name}: {dollars(paid)} in all.")
    }
  }

  summary
}

fn completion(day: Day, given: Instruction) -> Text {
  proceeds = given.money.proceeds
  result = if proceeds < 0 {
    "paid in {dollars(-proceeds)}"
  } else {
    "received {dollars(proceeds)}"
  }

  "{day.buyer(given.sale).name} bought it for {dollars(day.sales[given.sale].price)}, "
    + "and {day.seller(given.sale).name} {result}."
}

data CallTimes { sent: Minute, answered: Minute? = none }

fn calls_by_household(desk: Desk) -> List<List<CallTimes>> {
  var calls = List.filled(desk.books.day.households.size, List<CallTimes>())
  for entry in desk.log {
    if entry.event is :calling(call) { calls[call.household].push(CallTimes { sent: entry.at }) }
    if entry.event is :bank_answered(call, _) {
      edit own = calls[call.household]
      own[own.size - 1].answered = entry.at
    }
  }

  calls
}

fn postponement(
  desk: Desk,
  calls: [List<CallTimes>],
  sale: SaleId,
  own_troubles: [Trouble],
) -> Text {
  day = desk.books.day
  cause = desk.tracer.causes[sale] else panic("a sale that didn't close was held by something")
  var lines: List<Text> = [day.sales[sale].home]
  if cause.via is some(link) { lines.push("Why: {describe_link(day, sale, link)}.") }

  if desk.tracer.delay_behind(desk.books, cause.origin) is some(delay) {
    lines.push("Cause: {describe_origin(day, calls, cause.origin)}.")
    lines.push("Original cause, which led to that renewal: {describe_origin(day, calls, delay)}.")
  } else {
    lines.push("Original cause: {describe_origin(day, calls, cause.origin)}.")
  }

  // Mending the cause wouldn't be enough while these stand.
  for trouble in own_troubles {
    is_the_cause = cause.via is none and trouble == cause.origin.trouble
    if not is_the_cause and not is_about_renewal(trouble) {
      lines.push("Also: {describe_trouble(day, Origin { sale, trouble, as_of: day.cutoff })}.")
    }
  }

  lines.join("\n    ")
}

fn describe_link(day: Day, sale: SaleId, link: Link) -> Text {
  other = day.sales[link.sale].home
  match link.need {
    :proceeds => "{day.buyer(sale).name} needed the proceeds of {other}"
    :home => "{day.seller(sale).name} is buying {other}, and hasn't agreed to a gap"
  }
}

fn describe_origin(day: Day, calls: [List<CallTimes>], origin: Origin) -> Text {
  words = "at {day.sales[origin.sale].home}, {describe_trouble(day, origin)}"
  sent = awaited_call(day, calls, origin) else return words
  "{words}, and was waiting for a top-up called for at {clock_text(sent)}"
}

// If a household lacked money, and had a call out at the end of that minute, returns its time.
fn awaited_call(day: Day, calls: [List<CallTimes>], origin: Origin) -> Minute? {
  household = match origin.trouble {
    :buyer_short(_) | :circle(_) => day.sales[origin.sale].buyer
    :seller_short(_) => day.sales[origin.sale].seller
    :missing(_) | :expiring(_) | :renewing(_) | :refused(_, _) => return none
    :uncertain | :rejected(_) | :too_long(_) => return none
  }

  call = try calls[household].last_where(one => one.sent <= origin.as_of)
  if call.answered is some(at) and at <= origin.as_of { none } else { call.sent }
}

fn describe_trouble(day: Day, origin: Origin) -> Text {
  time = clock_text(origin.as_of)
  buyer = day.buyer(origin.sale).name
  match origin.trouble {
    :missing(kind) => "{kind.title} hadn't come by {time}"
    :expiring(kind) => "{kind.title} wouldn't have lasted through the closing, as of {time}"
    :renewing(kind) => "{kind.title} was still being renewed at {time}"
    :refused(kind, reason) => "{kind.title} was refused ({reason})"
    :buyer_short(amount) => "{buyer} was {dollars(amount)} short"
    :seller_short(amount) =>
      "{day.seller(origin.sale).name} was {dollars(amount)} short of the payoff and the fees"
    :circle(amount) => "every buyer in a circle needed its proceeds first, and {buyer} lacked {dollars(amount)} to start it"
    :uncertain => "the closing was still uncertain at {time}"
    :rejected(reason) => "the closing was rejected ({reason})"
    :too_long(minutes) =>
      "the chain needed {minutes} minutes, and the day has {day.cutoff - day.opens}"
  }
}

// Warns of a seller whose home is sold, or may be, while its purchase isn't known to have closed.
fn between_homes(books: Ledger, sale: SaleId) -> Text? {
  sold = match books.stages[sale] {
    :closed(_) => "has sold"
    :instructed(_) => "may have sold"
    :open | :rejected(_) => return none
  }

  seller = books.day.seller(sale)
  purchase = try seller.purchase
  bought = match books.stages[purchase] {
    :closed(_) => return none
    :instructed(_) => "may not have bought"
    :open | :rejected(_) => "hasn't bought"
  }

  gap = if seller.agrees_to_gap { "It agreed to a gap" } else { "It did NOT agree to a gap" }
  "{seller.name} {sold} {books.day.sales[sale].home}, and {bought} {books.day.sales[purchase].home}. {gap}."
}

fn top_ups(books: Ledger, household: HouseholdId) -> List<Text> {
  name = books.day.households[household].name
  reserve = books.reserves[household]
  var lines = List<Text>()
  if reserve.arrived > 0 {
    lines.push(
      "{name}: {dollars(reserve.arrived)} arrived, and {dollars(books.goes_back(household))} goes back."
    )
  }

  match reserve.standing {
    :idle => {}
    :refused(call, reason) =>
      lines.push("{name}: its bank refused {dollars(call.amount)} ({reason}).")
    :out(call) => lines.push(
      "{name}: {dollars(call.amount)} was called for at {clock_text(call.sent)}, and may still arrive. Don't call for it again."
    )
  }

  lines
}
