// How the simulated offices and banks behave as the day goes on. The brokerage never sees this.
import json { Json }
import ./day { Amount, Minute, Minutes }
import ./file_values { ClockTime, Label, Length }
import ./papers { Figures, Kind }

// From its time on, a change replaces the fields that it names, and leaves the rest as they were.
pub data Change is Json {
  from: ClockTime = ClockTime { minute: 0 },
  answer: Answer? = none,
  takes: Length? = none,
  lasts: Length? = none,
  reason: Label? = none,
  loan: Amount? = none,
  buyer_fees: Amount? = none,
  seller_fees: Amount? = none,
  payoff: Amount? = none,
}

pub type Answer = yes | no | not_yet | lost

pub data Script is Json {
  buyer_signature: Changes = [],
  seller_signature: Changes = [],
  approval: Changes = [],
  figures: Changes = [],
  closing: Changes = [],
}
  where (buyer_signature + seller_signature + figures + closing).all(change => change.loan is none),
    "only an approval can have a loan",
    (buyer_signature + seller_signature + approval + closing).all(
      change => not has_figures(change)
    ), "only figures can have fees or a payoff",
    closing.all(change => change.lasts is none and change.answer != :not_yet),
    "a closing can't have lasts, or answer not_yet"

pub type Changes = List<Change> where is_in_order(it), "each change must be from a later time"

pub type BankScript = Changes
  where it.all(change => suits_a_bank(change)),
    "a bank can't have lasts or amounts, or answer not_yet"

fn suits_a_bank(change: Change) -> Bool {
  change.lasts is none
    and change.loan is none
    and not has_figures(change)
    and change.answer != :not_yet
}

fn is_in_order(changes: [Change]) -> Bool {
  every i in 1..changes.size { changes[i - 1].from.minute < changes[i].from.minute }
}

fn has_figures(change: Change) -> Bool {
  change.buyer_fees is not none or change.seller_fees is not none or change.payoff is not none
}

// What an office does with a request.
pub data Behavior {
  answer: Answer = :yes,
  takes: Minutes = 5,
  lasts: Minutes = 24 * 60,
  reason: Text = "no reason given",
  loan: Amount? = none,  // none approves what was applied for
  figures: Figures = Figures {},
}

pub fn Script.confirming(self, kind: Kind, now: Minute) -> Behavior {
  match kind {
    :buyer_signature => behavior_at(@buyer_signature, now)
    :seller_signature => behavior_at(@seller_signature, now)
    :approval => behavior_at(@approval, now)
    :figures => behavior_at(@figures, now)
  }
}

pub fn behavior_at(changes: [Change], now: Minute) -> Behavior {
  var behavior = Behavior {}
  for change in changes {
    if change.from.minute > now { break }
    behavior = Behavior {
      answer: change.answer else behavior.answer,
      takes: change.takes?.minutes else behavior.takes,
      lasts: change.lasts?.minutes else behavior.lasts,
      reason: change.reason else behavior.reason,
      loan: change.loan else behavior.loan,
      figures: Figures {
        buyer_fees: change.buyer_fees else behavior.figures.buyer_fees,
        seller_fees: change.seller_fees else behavior.figures.seller_fees,
        payoff: change.payoff else behavior.figures.payoff,
      },
    }
  }

  behavior
}

test "a change keeps what it doesn't name" {
  script = json.decode_strict<Script>(
    `{"figures": [{"payoff": 7, "takes": "1h"}, {"from": "10:00", "buyer_fees": 2}]}`
  )
  expect script.confirming(:figures, 599) == Behavior { takes: 60, figures: Figures { payoff: 7 } }
  expect script.confirming(:figures, 600).figures == Figures { payoff: 7, buyer_fees: 2 }
  expect script.confirming(:approval, 600) == Behavior {}
}

test "a script that can't mean anything is refused" {
  text = each(
    `{"figures": [{"from": "10:00"}, {"from": "10:00"}]}`,
    `{"figures": [{"loan": 1}]}`,
    `{"approval": [{"payoff": 1}]}`,
    `{"closing": [{"answer": "not_yet"}]}`,
    `{"closing": [{"lasts": "1h"}]}`,
  )
  expect json.decode_strict<Script>(text) fails json.Error { .. }
}
