// Puts the plan and the day's events into words.
import ./day { Day, SaleId, clock_text, dollars }
import ./desk { Entry, Event }
import ./ledger { Instruction, Ledger, Outcome }
import ./offices { Reply }
import ./papers { Confirmation, Kind }
import ./plan { Group, Plan }
import ./reserves { BankAnswer, Call }

pub fn opening_plan(day: Day) -> List<Text> {
  Plan.new(Ledger.new(day), day.opens).groups.map(group => describe_group(day, group))
}

fn describe_group(day: Day, group: Group) -> Text {
  how = if group.is_circle {
    "In a circle"
  } else if group.turns.size > 1 {
    "Together"
  } else {
    "Alone"
  }

  after = if group.follows.is_empty() { "" } else { " (after {homes(day, group.follows)})" }
  "{how}: {homes(day, group.turns.keys())}{after}"
}

fn homes(day: Day, sales: [SaleId]) -> Text { sales.map(sale => day.sales[sale].home).join("; ") }

pub fn describe_entry(day: Day, entry: Entry) -> Text {
  "{clock_text(entry.at)} {describe_event(day, entry.event)}"
}

fn describe_event(day: Day, event: Event) -> Text {
  (sale, words) = match event {
    :started([sale]) => (sale, "goes ahead alone")
    :started(sales) => return "Closing together: {homes(day, sales)}"
    :heard(sale, kind, reply) => (sale, describe_reply(day, kind, reply))
    :renewing(sale, kind, expires) =>
      (sale, "renewing {kind.title}, which is good only until {clock_text(expires)}")
    :instructed(given) => (given.sale, describe_instruction(day, given))
    :uncertain(sale) => (sale, "UNCERTAIN, so whatever depends on it waits")
    :settled(sale, outcome) => (sale, describe_outcome(outcome))
    :calling(call) => return describe_call(day, call, none)
    :bank_answered(call, answer) => return describe_call(day, call, answer)
    :paid_out(household, amount) =>
      return "{day.households[household].name}: PAID OUT {dollars(amount)}"
  }

  "{day.sales[sale].home}: {words}"
}

fn describe_reply(day: Day, kind: Kind, reply: Reply) -> Text {
  match reply {
    :confirmed(confirmation) => "got {kind.title}{details(day, confirmation)}"
    :refused(reason) => "{kind.title} was refused ({reason})"
    :not_yet => "{kind.title} isn't ready yet"
    :no_answer => "no answer about {kind.title}"
  }
}

fn details(day: Day, confirmation: Confirmation) -> Text {
  amounts = match confirmation.terms {
    :buyer_signature | :seller_signature => ""
    :approval(loan) => " for {dollars(loan)}"
    :figures(figures) =>
      " (buyer's fees {dollars(figures.buyer_fees)}, seller's fees {dollars(figures.seller_fees)}, "
        + "payoff {dollars(figures.payoff)})"
  }

  if confirmation.expires >= day.cutoff { return amounts }
  "{amounts}, good until {clock_text(confirmation.expires)}"
}

fn describe_instruction(day: Day, given: Instruction) -> Text {
  buyer = day.households[given.buyer].name
  loan = if given.money.from_loan > 0 {
    " and a loan of {dollars(given.money.from_loan)}"
  } else {
    ""
  }

  "INSTRUCTED, with {dollars(given.money.from_cash)} from {buyer}{loan}"
}

fn describe_outcome(outcome: Outcome) -> Text {
  match outcome {
    :closed => "CLOSED"
    :rejected(reason) => "REJECTED ({reason})"
    :never_arrived => "the instruction never arrived, so it can be given again"
  }
}

fn describe_call(day: Day, call: Call, answer: BankAnswer?) -> Text {
  amount = dollars(call.amount)
  words = match answer {
    none => "calling for a top-up of {amount}"
    some(:arrived) => "the top-up of {amount} ARRIVED"
    some(:refused(reason)) => "the top-up of {amount} was refused ({reason})"
    some(:never_reached) => "the call for {amount} never reached the bank"
  }

  "{day.households[call.household].name}: {words}"
}
