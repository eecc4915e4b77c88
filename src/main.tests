// These tests run the real main on a simulated machine.
import random
import server/scenarios { CommandResult, run_command }
import ./audit { audit }
import ./calls { day_with_reserves }
import ./paying { pair_of_days, payouts_due }
import ./reports { audit_payouts, audit_report, audit_shortfalls, to_json }
import ./varied { fickle_day, steady_day }
import ./watch { watch }

const one_sale: Str = `
  {
    "households": [{"name": "Ames", "cash": 100}, {"name": "Bell"}],
    "sales": [{"home": "Alder", "seller": "Bell", "buyer": "Ames", "price": 100}]
  }
  `

const one_sale_report: Str = `
  Plan, before final figures
    Alone: Alder

  The day
    09:05 Alder: got the buyer's signature
    09:05 Alder: got the seller's signature
    09:05 Alder: got the statement of final figures (buyer's fees $0.00, seller's fees $0.00, payoff $0.00)
    09:05 Alder: goes ahead alone
    09:05 Alder: INSTRUCTED, with $100.00 from Ames
    09:10 Alder: CLOSED

  Completed
    Alder: Ames bought it for $100.00, and Bell received $100.00.

  1 completed, 0 postponed, 0 unresolved

  `

fn with_tool(scene: fn()) {
  scenarios.run(main, autostart: false, files: [("day.json", one_sale)], scene)
}

test "a day is read from a file or from standard input" with scenarios {
  with_tool(() => {
    expect run_command("day.json") == CommandResult { stdout: one_sale_report }
    expect run_command("-", input: one_sale) == run_command("day.json")
  })
}

test "bad input exits with 2" with scenarios {
  with_tool(() => {
    expect run_command("x")
      == CommandResult { exit_code: 2, stderr: "close-chain: \"x\": no such file or folder\n" }
    expect run_command("-", input: one_sale.replace(`"name": "Bell"`, `"name": "Ames"`))
      == CommandResult { exit_code: 2, stderr: "close-chain: the household Ames is listed twice\n" }
    expect run_command("").exit_code == 2
  })
}

const friday: [u8] = embed "../examples/friday.json"
const friday_report: [u8] = embed "../examples/friday.txt"

test "the example prints its report, and exits with 1 for its postponements" with scenarios {
  with_tool(() => {
    expect run_command("-", input: friday.utf8_lossy())
      == CommandResult { exit_code: 1, stdout: friday_report.utf8_lossy() }
  })
}

test "an unresolved closing exits with 4" with scenarios {
  silent = one_sale.replace(`"price"`, `"offices": {"closing": [{"takes": "9h"}]}, "price"`)
  with_tool(() => { expect run_command("-", input: silent).exit_code == 4 })
}

test "a day with no sales has nothing to report" with scenarios {
  with_tool(() => {
    expect run_command("-", input: `{"households": [], "sales": []}`)
      == CommandResult { stdout: "0 completed, 0 postponed, 0 unresolved\n" }
  })
}

test "a generated day's report has the right amounts, endings and exit code" (seed: u64)
    with scenarios {
  var rng = random.new(seed)
  runs = List.filled_by(5, _ => watch(fickle_day(edit rng, closings_go_well: false)))
  with_tool(
    () => for run in runs {
      audit(run)
      result = run_command("-", input: to_json(run.file))
      audit_report(run, result.stdout, result.exit_code)
    }
  )
}

test "a generated day's report accounts for every top-up" (seed: u64) with scenarios {
  var rng = random.new(seed)
  runs = List.filled_by(5, _ => watch(day_with_reserves(edit rng, closings_go_well: false)))
  with_tool(
    () => for run in runs {
      audit(run)
      result = run_command("-", input: to_json(run.file))
      audit_report(run, result.stdout, result.exit_code)
    }
  )
}

test "a generated day's report gives each shortfall to the cent" (seed: u64) with scenarios {
  var rng = random.new(seed)
  runs = List.filled_by(5, _ => watch(steady_day(edit rng)))
  with_tool(
    () => for run in runs {
      audit(run)
      result = run_command("-", input: to_json(run.file))
      audit_report(run, result.stdout, result.exit_code)
      audit_shortfalls(run.file, result.stdout)
    }
  )
}

test "a generated day's payouts add their own lines to its report, and nothing else" (seed: u64)
    with scenarios {
  var rng = random.new(seed)
  days = List.filled_by(5, _ => {
    (file, paying) = pair_of_days(edit rng)
    (file, paying, payouts_due(watch(file), paying.day.households))
  })

  with_tool(
    () => for (file, paying, due) in days {
      plain = run_command("-", input: to_json(file))
      result = run_command("-", input: to_json(paying))
      audit_payouts(file.day, due, result.stdout, plain.stdout)
      expect result.exit_code == plain.exit_code
    }
  )
}

fn expect_report(file: Str, exit_code: u8, report: Str) {
  with_tool(() => {
    expect run_command("-", input: file) == CommandResult { exit_code, stdout: report }
  })
}

test "an approval that comes after patience has run out still counts" with scenarios {
  file = `
    {
      "households": [{"name": "Ames", "cash": 20000}, {"name": "Bell"}],
      "sales": [
        {"home": "Alder", "buyer": "Ames", "seller": "Bell", "price": 100000, "loan": 80000, "offices": {
          "approval": [{"takes": "90m"}]
        }}
      ]
    }
    `
  report = `
    Plan, before final figures
      Alone: Alder

    The day
      09:05 Alder: got the buyer's signature
      09:05 Alder: got the seller's signature
      09:05 Alder: got the statement of final figures (buyer's fees $0.00, seller's fees $0.00, payoff $0.00)
      10:00 Alder: no answer about the lender's approval
      10:30 Alder: got the lender's approval for $80,000.00
      10:30 Alder: goes ahead alone
      10:30 Alder: INSTRUCTED, with $20,000.00 from Ames and a loan of $80,000.00
      10:35 Alder: CLOSED

    Completed
      Alder: Ames bought it for $100,000.00, and Bell received $100,000.00.

    1 completed, 0 postponed, 0 unresolved

    `
  expect_report(file, 0, report)
}

test "so does a refusal that comes that late" with scenarios {
  file = `
    {
      "households": [{"name": "Ames", "cash": 20000}, {"name": "Bell"}],
      "sales": [
        {"home": "Alder", "buyer": "Ames", "seller": "Bell", "price": 100000, "loan": 80000, "offices": {
          "approval": [{"takes": "90m", "answer": "no", "reason": "the appraisal was low"}]
        }}
      ]
    }
    `
  report = `
    Plan, before final figures
      Alone: Alder

    The day
      09:05 Alder: got the buyer's signature
      09:05 Alder: got the seller's signature
      09:05 Alder: got the statement of final figures (buyer's fees $0.00, seller's fees $0.00, payoff $0.00)
      10:00 Alder: no answer about the lender's approval
      10:30 Alder: the lender's approval was refused (the appraisal was low)

    Postponed
      Alder
        Original cause: at Alder, the lender's approval was refused (the appraisal was low).

    0 completed, 1 postponed, 0 unresolved

    `
  expect_report(file, 1, report)
}

test "a late 'not yet' isn't logged, and doesn't hide a later request's yes" with scenarios {
  file = `
    {
      "households": [{"name": "Ames", "cash": 20000}, {"name": "Bell"}],
      "sales": [
        {"home": "Alder", "buyer": "Ames", "seller": "Bell", "price": 100000, "loan": 80000, "offices": {
          "approval": [
            {"takes": "90m", "answer": "not_yet", "lasts": "2h"},
            {"from": "10:00", "answer": "yes"}
          ]
        }}
      ]
    }
    `
  report = `
    Plan, before final figures
      Alone: Alder

    The day
      09:05 Alder: got the buyer's signature
      09:05 Alder: got the seller's signature
      09:05 Alder: got the statement of final figures (buyer's fees $0.00, seller's fees $0.00, payoff $0.00)
      10:00 Alder: no answer about the lender's approval
      11:35 Alder: got the lender's approval for $80,000.00, good until 13:35
      11:35 Alder: goes ahead alone
      11:35 Alder: INSTRUCTED, with $20,000.00 from Ames and a loan of $80,000.00
      11:40 Alder: CLOSED

    Completed
      Alder: Ames bought it for $100,000.00, and Bell received $100,000.00.

    1 completed, 0 postponed, 0 unresolved

    `
  expect_report(file, 0, report)
}

test "an older request's figures don't replace a newer one's" with scenarios {
  file = `
    {
      "households": [{"name": "Ames", "cash": 100500}, {"name": "Bell"}],
      "sales": [
        {"home": "Alder", "buyer": "Ames", "seller": "Bell", "price": 100000, "offices": {
          "figures": [
            {"takes": "3h", "buyer_fees": 500},
            {"from": "10:00", "takes": "5m", "buyer_fees": 0}
          ],
          "seller_signature": [{"answer": "not_yet"}, {"from": "13:00", "answer": "yes"}]
        }}
      ]
    }
    `
  report = `
    Plan, before final figures
      Alone: Alder

    The day
      09:05 Alder: got the buyer's signature
      09:05 Alder: the seller's signature isn't ready yet
      10:00 Alder: no answer about the statement of final figures
      10:10 Alder: got the statement of final figures (buyer's fees $0.00, seller's fees $0.00, payoff $0.00)
      13:05 Alder: got the seller's signature
      13:05 Alder: goes ahead alone
      13:05 Alder: INSTRUCTED, with $100,000.00 from Ames
      13:10 Alder: CLOSED

    Completed
      Alder: Ames bought it for $100,000.00, and Bell received $100,000.00.

    1 completed, 0 postponed, 0 unresolved

    `
  expect_report(file, 0, report)
}

test "of two answers in one minute, the later request's counts" with scenarios {
  file = `
    {
      "households": [{"name": "Ames", "cash": 100500}, {"name": "Bell"}],
      "sales": [
        {"home": "Alder", "buyer": "Ames", "seller": "Bell", "price": 100000, "offices": {
          "figures": [
            {"takes": "70m", "buyer_fees": 500},
            {"from": "10:00", "takes": "5m", "buyer_fees": 200}
          ]
        }}
      ]
    }
    `
  report = `
    Plan, before final figures
      Alone: Alder

    The day
      09:05 Alder: got the buyer's signature
      09:05 Alder: got the seller's signature
      10:00 Alder: no answer about the statement of final figures
      10:10 Alder: got the statement of final figures (buyer's fees $200.00, seller's fees $0.00, payoff $0.00)
      10:10 Alder: goes ahead alone
      10:10 Alder: INSTRUCTED, with $100,200.00 from Ames
      10:15 Alder: CLOSED

    Completed
      Alder: Ames bought it for $100,000.00, and Bell received $100,000.00.

    1 completed, 0 postponed, 0 unresolved

    `
  expect_report(file, 0, report)
}

test "a refused renewal is traced to the lost instruction that made it necessary" with scenarios {
  file = `
    {
      "households": [{"name": "Ames", "cash": 20000}, {"name": "Bell"}],
      "sales": [
        {"home": "Alder", "buyer": "Ames", "seller": "Bell", "price": 100000, "loan": 80000, "offices": {
          "approval": [
            {"lasts": "2h"},
            {"from": "11:00", "answer": "no", "reason": "the rate lock has ended"}
          ],
          "closing": [
            {"answer": "lost", "takes": "3h"},
            {"from": "10:00", "answer": "yes", "takes": "5m"}
          ]
        }}
      ]
    }
    `
  report = `
    Plan, before final figures
      Alone: Alder

    The day
      09:05 Alder: got the buyer's signature
      09:05 Alder: got the seller's signature
      09:05 Alder: got the lender's approval for $80,000.00, good until 11:05
      09:05 Alder: got the statement of final figures (buyer's fees $0.00, seller's fees $0.00, payoff $0.00)
      09:05 Alder: goes ahead alone
      09:05 Alder: INSTRUCTED, with $20,000.00 from Ames and a loan of $80,000.00
      09:20 Alder: UNCERTAIN, so whatever depends on it waits
      12:09 Alder: the instruction never arrived, so it can be given again
      12:09 Alder: renewing the lender's approval, which is good only until 11:05
      12:14 Alder: the lender's approval was refused (the rate lock has ended)

    Postponed
      Alder
        Cause: at Alder, the lender's approval was refused (the rate lock has ended).
        Original cause, which led to that renewal: at Alder, the closing was still uncertain at 12:08.

    0 completed, 1 postponed, 0 unresolved

    `
  expect_report(file, 1, report)
}

test "so is a renewal that comes back too late" with scenarios {
  file = `
    {
      "households": [{"name": "Ames", "cash": 100000}, {"name": "Bell"}],
      "sales": [
        {"home": "Alder", "buyer": "Ames", "seller": "Bell", "price": 100000, "offices": {
          "figures": [{"lasts": "2h", "takes": "45m"}],
          "closing": [
            {"answer": "lost", "takes": "5h30m"},
            {"from": "10:00", "answer": "yes", "takes": "5m"}
          ]
        }}
      ]
    }
    `
  report = `
    Plan, before final figures
      Alone: Alder

    The day
      09:05 Alder: got the buyer's signature
      09:05 Alder: got the seller's signature
      09:45 Alder: got the statement of final figures (buyer's fees $0.00, seller's fees $0.00, payoff $0.00), good until 11:45
      09:45 Alder: goes ahead alone
      09:45 Alder: INSTRUCTED, with $100,000.00 from Ames
      10:00 Alder: UNCERTAIN, so whatever depends on it waits
      15:19 Alder: the instruction never arrived, so it can be given again
      15:19 Alder: renewing the statement of final figures, which is good only until 11:45
      16:00 Alder: no answer about the statement of final figures

    Postponed
      Alder
        Cause: at Alder, the statement of final figures wouldn't have lasted through the closing, as of 15:45.
        Original cause, which led to that renewal: at Alder, the closing was still uncertain at 15:18.

    0 completed, 1 postponed, 0 unresolved

    `
  expect_report(file, 1, report)
}

test "so are renewed figures that leave a buyer short, for the whole chain" with scenarios {
  file = `
    {
      "households": [{"name": "Ames", "cash": 100000}, {"name": "Bell"}, {"name": "Cruz"}],
      "sales": [
        {"home": "Alder", "buyer": "Ames", "seller": "Bell", "price": 100000, "offices": {
          "figures": [{"lasts": "2h"}, {"from": "11:00", "buyer_fees": 25}],
          "closing": [
            {"answer": "lost", "takes": "3h"},
            {"from": "10:00", "answer": "yes", "takes": "5m"}
          ]
        }},
        {"home": "Birch", "buyer": "Bell", "seller": "Cruz", "price": 100000}
      ]
    }
    `
  report = `
    Plan, before final figures
      Together: Alder; Birch

    The day
      09:05 Alder: got the buyer's signature
      09:05 Alder: got the seller's signature
      09:05 Alder: got the statement of final figures (buyer's fees $0.00, seller's fees $0.00, payoff $0.00), good until 11:05
      09:05 Birch: got the buyer's signature
      09:05 Birch: got the seller's signature
      09:05 Birch: got the statement of final figures (buyer's fees $0.00, seller's fees $0.00, payoff $0.00)
      09:05 Closing together: Alder; Birch
      09:05 Alder: INSTRUCTED, with $100,000.00 from Ames
      09:20 Alder: UNCERTAIN, so whatever depends on it waits
      12:09 Alder: the instruction never arrived, so it can be given again
      12:09 Alder: renewing the statement of final figures, which is good only until 11:05
      12:14 Alder: got the statement of final figures (buyer's fees $25.00, seller's fees $0.00, payoff $0.00), good until 14:14
      13:55 Alder: renewing the statement of final figures, which is good only until 14:14
      14:00 Alder: got the statement of final figures (buyer's fees $25.00, seller's fees $0.00, payoff $0.00)

    Postponed
      Alder
        Cause: at Alder, Ames was $25.00 short.
        Original cause, which led to that renewal: at Alder, the closing was still uncertain at 12:08.
      Birch
        Why: Bell needed the proceeds of Alder.
        Cause: at Alder, Ames was $25.00 short.
        Original cause, which led to that renewal: at Alder, the closing was still uncertain at 12:08.

    0 completed, 2 postponed, 0 unresolved

    `
  expect_report(file, 1, report)
}

test "a buyer calls once its own sale's amounts are confirmed, and the chain closes"
    with scenarios {
  file = `
    {
      "households": [
        {"name": "Ames", "cash": 20000},
        {"name": "Bell", "reserve": 11.4},
        {"name": "Cruz"}
      ],
      "sales": [
        {"home": "Alder", "buyer": "Ames", "seller": "Bell", "price": 100000, "loan": 80000, "offices": {
          "figures": [{"payoff": 40011.4}],
          "approval": [{"takes": "20m"}]
        }},
        {"home": "Birch", "buyer": "Bell", "seller": "Cruz", "price": 150000, "loan": 90000}
      ]
    }
    `
  report = `
    Plan, before final figures
      Together: Alder; Birch

    The day
      09:05 Alder: got the buyer's signature
      09:05 Alder: got the seller's signature
      09:05 Alder: got the statement of final figures (buyer's fees $0.00, seller's fees $0.00, payoff $40,011.40)
      09:05 Birch: got the buyer's signature
      09:05 Birch: got the seller's signature
      09:05 Birch: got the lender's approval for $90,000.00
      09:05 Birch: got the statement of final figures (buyer's fees $0.00, seller's fees $0.00, payoff $0.00)
      09:20 Alder: got the lender's approval for $80,000.00
      09:20 Bell: calling for a top-up of $11.40
      09:25 Bell: the top-up of $11.40 ARRIVED
      09:25 Closing together: Alder; Birch
      09:25 Alder: INSTRUCTED, with $20,000.00 from Ames and a loan of $80,000.00
      09:30 Alder: CLOSED
      09:30 Birch: INSTRUCTED, with $60,000.00 from Bell and a loan of $90,000.00
      09:35 Birch: CLOSED

    Completed
      Alder: Ames bought it for $100,000.00, and Bell received $59,988.60.
      Birch: Bell bought it for $150,000.00, and Cruz received $150,000.00.

    Top-ups
      Bell: $11.40 arrived, and $0.00 goes back.

    2 completed, 0 postponed, 0 unresolved

    `
  expect_report(file, 0, report)
}

test "a reserve that's a cent too small isn't called, and a seller's lost call is made again"
    with scenarios {
  file = `
    {
      "households": [
        {"name": "Ames", "cash": 100000, "reserve": 500},
        {"name": "Bell"},
        {"name": "Cruz", "cash": 100000},
        {"name": "Dunn", "cash": 100, "reserve": 1000, "bank": [{"answer": "lost", "takes": "30m"}, {"from": "09:30", "answer": "yes", "takes": "3h"}]}
      ],
      "sales": [
        {"home": "Alder", "buyer": "Ames", "seller": "Bell", "price": 100000, "offices": {
          "figures": [{"buyer_fees": 500.01}]
        }},
        {"home": "Birch", "buyer": "Cruz", "seller": "Dunn", "price": 100000, "offices": {
          "figures": [{"payoff": 100500}]
        }}
      ]
    }
    `
  report = `
    Plan, before final figures
      Alone: Alder
      Alone: Birch

    The day
      09:05 Alder: got the buyer's signature
      09:05 Alder: got the seller's signature
      09:05 Alder: got the statement of final figures (buyer's fees $500.01, seller's fees $0.00, payoff $0.00)
      09:05 Birch: got the buyer's signature
      09:05 Birch: got the seller's signature
      09:05 Birch: got the statement of final figures (buyer's fees $0.00, seller's fees $0.00, payoff $100,500.00)
      09:05 Dunn: calling for a top-up of $400.00
      09:35 Dunn: the call for $400.00 never reached the bank
      09:35 Dunn: calling for a top-up of $400.00
      12:35 Dunn: the top-up of $400.00 ARRIVED
      12:35 Birch: goes ahead alone
      12:35 Birch: INSTRUCTED, with $100,000.00 from Cruz
      12:40 Birch: CLOSED

    Completed
      Birch: Cruz bought it for $100,000.00, and Dunn paid in $500.00.

    Postponed
      Alder
        Original cause: at Alder, Ames was $500.01 short.

    Top-ups
      Dunn: $400.00 arrived, and $0.00 goes back.

    1 completed, 1 postponed, 0 unresolved

    `
  expect_report(file, 1, report)
}

test "a household that's still short after a top-up calls for the rest" with scenarios {
  file = `
    {
      "households": [
        {"name": "Ames", "cash": 100000, "reserve": 700, "bank": [{"takes": "2h30m"}, {"from": "11:00", "takes": "10m"}]},
        {"name": "Bell"}
      ],
      "sales": [
        {"home": "Alder", "buyer": "Ames", "seller": "Bell", "price": 100000, "offices": {
          "figures": [{"buyer_fees": 500, "lasts": "2h"}, {"from": "10:00", "buyer_fees": 650, "lasts": "24h"}]
        }}
      ]
    }
    `
  report = `
    Plan, before final figures
      Alone: Alder

    The day
      09:05 Alder: got the buyer's signature
      09:05 Alder: got the seller's signature
      09:05 Alder: got the statement of final figures (buyer's fees $500.00, seller's fees $0.00, payoff $0.00), good until 11:05
      09:05 Ames: calling for a top-up of $500.00
      10:46 Alder: renewing the statement of final figures, which is good only until 11:05
      10:51 Alder: got the statement of final figures (buyer's fees $650.00, seller's fees $0.00, payoff $0.00)
      11:35 Ames: the top-up of $500.00 ARRIVED
      11:35 Ames: calling for a top-up of $150.00
      11:45 Ames: the top-up of $150.00 ARRIVED
      11:45 Alder: goes ahead alone
      11:45 Alder: INSTRUCTED, with $100,650.00 from Ames
      11:50 Alder: CLOSED

    Completed
      Alder: Ames bought it for $100,000.00, and Bell received $100,000.00.

    Top-ups
      Ames: $650.00 arrived, and $0.00 goes back.

    1 completed, 0 postponed, 0 unresolved

    `
  expect_report(file, 0, report)
}

test "what's left of a top-up goes back" with scenarios {
  file = `
    {
      "households": [
        {"name": "Ames", "cash": 100000, "reserve": 700, "bank": [{"takes": "2h30m"}, {"from": "11:00", "takes": "10m"}]},
        {"name": "Bell"}
      ],
      "sales": [
        {"home": "Alder", "buyer": "Ames", "seller": "Bell", "price": 100000, "offices": {
          "figures": [{"buyer_fees": 500, "lasts": "2h"}, {"from": "10:00", "buyer_fees": 300, "lasts": "24h"}]
        }}
      ]
    }
    `
  report = `
    Plan, before final figures
      Alone: Alder

    The day
      09:05 Alder: got the buyer's signature
      09:05 Alder: got the seller's signature
      09:05 Alder: got the statement of final figures (buyer's fees $500.00, seller's fees $0.00, payoff $0.00), good until 11:05
      09:05 Ames: calling for a top-up of $500.00
      10:46 Alder: renewing the statement of final figures, which is good only until 11:05
      10:51 Alder: got the statement of final figures (buyer's fees $300.00, seller's fees $0.00, payoff $0.00)
      11:35 Ames: the top-up of $500.00 ARRIVED
      11:35 Alder: goes ahead alone
      11:35 Alder: INSTRUCTED, with $100,300.00 from Ames
      11:40 Alder: CLOSED

    Completed
      Alder: Ames bought it for $100,000.00, and Bell received $100,000.00.

    Top-ups
      Ames: $500.00 arrived, and $200.00 goes back.

    1 completed, 0 postponed, 0 unresolved

    `
  expect_report(file, 0, report)
}

test "a top-up for a sale that's then refused goes back, and no more is called for" with scenarios {
  file = `
    {
      "households": [
        {"name": "Ames", "cash": 100000, "reserve": 1000},
        {"name": "Bell", "reserve": 200000},
        {"name": "Cruz"}
      ],
      "sales": [
        {"home": "Alder", "buyer": "Ames", "seller": "Bell", "price": 100000, "offices": {
          "figures": [{"buyer_fees": 250}],
          "seller_signature": [{"answer": "no", "takes": "20m", "reason": "a lien was found"}]
        }},
        {"home": "Birch", "buyer": "Bell", "seller": "Cruz", "price": 100000, "offices": {
          "figures": [{"buyer_fees": 75, "takes": "30m"}]
        }}
      ]
    }
    `
  report = `
    Plan, before final figures
      Together: Alder; Birch

    The day
      09:05 Alder: got the buyer's signature
      09:05 Alder: got the statement of final figures (buyer's fees $250.00, seller's fees $0.00, payoff $0.00)
      09:05 Birch: got the buyer's signature
      09:05 Birch: got the seller's signature
      09:05 Ames: calling for a top-up of $250.00
      09:10 Ames: the top-up of $250.00 ARRIVED
      09:20 Alder: the seller's signature was refused (a lien was found)
      09:30 Birch: got the statement of final figures (buyer's fees $75.00, seller's fees $0.00, payoff $0.00)

    Postponed
      Alder
        Original cause: at Alder, the seller's signature was refused (a lien was found).
      Birch
        Why: Bell needed the proceeds of Alder.
        Original cause: at Alder, the seller's signature was refused (a lien was found).

    Top-ups
      Ames: $250.00 arrived, and $250.00 goes back.

    0 completed, 2 postponed, 0 unresolved

    `
  expect_report(file, 1, report)
}

test "a bank is heard for an hour after the cutoff, and then its money may still arrive"
    with scenarios {
  file = `
    {
      "households": [
        {"name": "Ames", "cash": 100000, "reserve": 500, "bank": [{"takes": "7h55m"}]},
        {"name": "Bell"},
        {"name": "Cruz", "cash": 100000, "reserve": 500, "bank": [{"takes": "7h56m"}]},
        {"name": "Dunn"}
      ],
      "sales": [
        {"home": "Alder", "buyer": "Ames", "seller": "Bell", "price": 100000, "offices": {
          "figures": [{"buyer_fees": 40}]
        }},
        {"home": "Birch", "buyer": "Cruz", "seller": "Dunn", "price": 100000, "offices": {
          "figures": [{"buyer_fees": 60}]
        }}
      ]
    }
    `
  report = `
    Plan, before final figures
      Alone: Alder
      Alone: Birch

    The day
      09:05 Alder: got the buyer's signature
      09:05 Alder: got the seller's signature
      09:05 Alder: got the statement of final figures (buyer's fees $40.00, seller's fees $0.00, payoff $0.00)
      09:05 Birch: got the buyer's signature
      09:05 Birch: got the seller's signature
      09:05 Birch: got the statement of final figures (buyer's fees $60.00, seller's fees $0.00, payoff $0.00)
      09:05 Ames: calling for a top-up of $40.00
      09:05 Cruz: calling for a top-up of $60.00
      17:00 Ames: the top-up of $40.00 ARRIVED

    Postponed
      Alder
        Original cause: at Alder, Ames was $40.00 short, and was waiting for a top-up called for at 09:05.
      Birch
        Original cause: at Birch, Cruz was $60.00 short, and was waiting for a top-up called for at 09:05.

    Top-ups
      Ames: $40.00 arrived, and $40.00 goes back.
      Cruz: $60.00 was called for at 09:05, and may still arrive. Don't call for it again.

    0 completed, 2 postponed, 0 unresolved

    `
  expect_report(file, 1, report)
}

test "a household that's short on its sale and its purchase makes one call for both"
    with scenarios {
  file = `
    {
      "households": [
        {"name": "Ames", "cash": 100000},
        {"name": "Bell", "cash": 100, "reserve": 2000},
        {"name": "Cruz"}
      ],
      "sales": [
        {"home": "Alder", "buyer": "Ames", "seller": "Bell", "price": 100000, "offices": {
          "figures": [{"payoff": 100500}]
        }},
        {"home": "Birch", "buyer": "Bell", "seller": "Cruz", "price": 90000, "loan": 89000}
      ]
    }
    `
  report = `
    Plan, before final figures
      Together: Alder; Birch

    The day
      09:05 Alder: got the buyer's signature
      09:05 Alder: got the seller's signature
      09:05 Alder: got the statement of final figures (buyer's fees $0.00, seller's fees $0.00, payoff $100,500.00)
      09:05 Birch: got the buyer's signature
      09:05 Birch: got the seller's signature
      09:05 Birch: got the lender's approval for $89,000.00
      09:05 Birch: got the statement of final figures (buyer's fees $0.00, seller's fees $0.00, payoff $0.00)
      09:05 Bell: calling for a top-up of $1,400.00
      09:10 Bell: the top-up of $1,400.00 ARRIVED
      09:10 Birch: goes ahead alone
      09:10 Birch: INSTRUCTED, with $1,000.00 from Bell and a loan of $89,000.00
      09:15 Birch: CLOSED
      09:15 Alder: goes ahead alone
      09:15 Alder: INSTRUCTED, with $100,000.00 from Ames
      09:20 Alder: CLOSED

    Completed
      Alder: Ames bought it for $100,000.00, and Bell paid in $500.00.
      Birch: Bell bought it for $90,000.00, and Cruz received $90,000.00.

    Top-ups
      Bell: $1,400.00 arrived, and $0.00 goes back.

    2 completed, 0 postponed, 0 unresolved

    `
  expect_report(file, 0, report)
}

test "a circle is started by the buyer that lacks least, of those that can call" with scenarios {
  file = `
    {
      "households": [
        {"name": "Ames", "reserve": 50000},
        {"name": "Bell", "reserve": 50000, "bank": [{"answer": "no", "reason": "account frozen"}]},
        {"name": "Cruz", "reserve": 9999.99}
      ],
      "sales": [
        {"home": "Alder", "buyer": "Ames", "seller": "Bell", "price": 100000, "loan": 70000},
        {"home": "Birch", "buyer": "Bell", "seller": "Cruz", "price": 100000, "loan": 80000},
        {"home": "Cedar", "buyer": "Cruz", "seller": "Ames", "price": 100000, "loan": 90000}
      ]
    }
    `
  report = `
    Plan, before final figures
      In a circle: Alder; Birch; Cedar

    The day
      09:05 Alder: got the buyer's signature
      09:05 Alder: got the seller's signature
      09:05 Alder: got the lender's approval for $70,000.00
      09:05 Alder: got the statement of final figures (buyer's fees $0.00, seller's fees $0.00, payoff $0.00)
      09:05 Birch: got the buyer's signature
      09:05 Birch: got the seller's signature
      09:05 Birch: got the lender's approval for $80,000.00
      09:05 Birch: got the statement of final figures (buyer's fees $0.00, seller's fees $0.00, payoff $0.00)
      09:05 Cedar: got the buyer's signature
      09:05 Cedar: got the seller's signature
      09:05 Cedar: got the lender's approval for $90,000.00
      09:05 Cedar: got the statement of final figures (buyer's fees $0.00, seller's fees $0.00, payoff $0.00)
      09:05 Bell: calling for a top-up of $20,000.00
      09:10 Bell: the top-up of $20,000.00 was refused (account frozen)
      09:10 Ames: calling for a top-up of $30,000.00
      09:15 Ames: the top-up of $30,000.00 ARRIVED
      09:15 Closing together: Alder; Birch; Cedar
      09:15 Alder: INSTRUCTED, with $30,000.00 from Ames and a loan of $70,000.00
      09:20 Alder: CLOSED
      09:20 Birch: INSTRUCTED, with $20,000.00 from Bell and a loan of $80,000.00
      09:25 Birch: CLOSED
      09:25 Cedar: INSTRUCTED, with $10,000.00 from Cruz and a loan of $90,000.00
      09:30 Cedar: CLOSED

    Completed
      Alder: Ames bought it for $100,000.00, and Bell received $100,000.00.
      Birch: Bell bought it for $100,000.00, and Cruz received $100,000.00.
      Cedar: Cruz bought it for $100,000.00, and Ames received $100,000.00.

    Top-ups
      Ames: $30,000.00 arrived, and $30,000.00 goes back.
      Bell: its bank refused $20,000.00 (account frozen).

    3 completed, 0 postponed, 0 unresolved

    `
  expect_report(file, 0, report)
}

test "a seller is paid its proceeds and its cash, and a buyer with no sale is paid nothing"
    with scenarios {
  file = `
    {
      "households": [
        {"name": "Ames", "cash": 25000, "pay_out": true},
        {"name": "Bell", "cash": 250.5, "pay_out": true}
      ],
      "sales": [
        {"home": "Alder", "buyer": "Ames", "seller": "Bell", "price": 100000, "loan": 80000, "offices": {
          "figures": [{"buyer_fees": 1200, "seller_fees": 5000.25, "payoff": 40000}]
        }}
      ]
    }
    `
  report = `
    Plan, before final figures
      Alone: Alder

    The day
      09:05 Alder: got the buyer's signature
      09:05 Alder: got the seller's signature
      09:05 Alder: got the lender's approval for $80,000.00
      09:05 Alder: got the statement of final figures (buyer's fees $1,200.00, seller's fees $5,000.25, payoff $40,000.00)
      09:05 Alder: goes ahead alone
      09:05 Alder: INSTRUCTED, with $21,200.00 from Ames and a loan of $80,000.00
      09:10 Alder: CLOSED
      09:10 Bell: PAID OUT $55,250.25

    Completed
      Alder: Ames bought it for $100,000.00, and Bell received $54,999.75.

    Paid out
      Bell: $55,250.25 in all.

    1 completed, 0 postponed, 0 unresolved

    `
  expect_report(file, 0, report)
}

test "a seller that bought first is paid what's left of its cash, and its proceeds" with scenarios {
  file = `
    {
      "households": [
        {"name": "Ames", "cash": 100000},
        {"name": "Bell", "cash": 95000, "pay_out": true},
        {"name": "Cruz", "pay_out": false},
        {"name": "Dunn", "cash": 50000}
      ],
      "sales": [
        {"home": "Alder", "buyer": "Ames", "seller": "Bell", "price": 100000},
        {"home": "Birch", "buyer": "Bell", "seller": "Cruz", "price": 90000},
        {"home": "Cedar", "buyer": "Dunn", "seller": "Ames", "price": 50000}
      ]
    }
    `
  report = `
    Plan, before final figures
      Alone: Birch
      Alone: Alder (after Birch)
      Alone: Cedar (after Alder)

    The day
      09:05 Alder: got the buyer's signature
      09:05 Alder: got the seller's signature
      09:05 Alder: got the statement of final figures (buyer's fees $0.00, seller's fees $0.00, payoff $0.00)
      09:05 Birch: got the buyer's signature
      09:05 Birch: got the seller's signature
      09:05 Birch: got the statement of final figures (buyer's fees $0.00, seller's fees $0.00, payoff $0.00)
      09:05 Cedar: got the buyer's signature
      09:05 Cedar: got the seller's signature
      09:05 Cedar: got the statement of final figures (buyer's fees $0.00, seller's fees $0.00, payoff $0.00)
      09:05 Birch: goes ahead alone
      09:05 Birch: INSTRUCTED, with $90,000.00 from Bell
      09:10 Birch: CLOSED
      09:10 Alder: goes ahead alone
      09:10 Alder: INSTRUCTED, with $100,000.00 from Ames
      09:15 Alder: CLOSED
      09:15 Bell: PAID OUT $105,000.00
      09:15 Cedar: goes ahead alone
      09:15 Cedar: INSTRUCTED, with $50,000.00 from Dunn
      09:20 Cedar: CLOSED

    Completed
      Alder: Ames bought it for $100,000.00, and Bell received $100,000.00.
      Birch: Bell bought it for $90,000.00, and Cruz received $90,000.00.
      Cedar: Dunn bought it for $50,000.00, and Ames received $50,000.00.

    Paid out
      Bell: $105,000.00 in all.

    3 completed, 0 postponed, 0 unresolved

    `
  expect_report(file, 0, report)
}

test "payouts come between the banks' answers and what the desk sends, by household"
    with scenarios {
  file = `
    {
      "households": [
        {"name": "Dunn", "pay_out": true},
        {"name": "Ames", "cash": 100000},
        {"name": "Bell", "pay_out": true},
        {"name": "Cruz", "cash": 70000},
        {"name": "Eze", "cash": 59000, "reserve": 1000},
        {"name": "Fox", "pay_out": true}
      ],
      "sales": [
        {"home": "Alder", "buyer": "Ames", "seller": "Bell", "price": 100000},
        {"home": "Cedar", "buyer": "Cruz", "seller": "Dunn", "price": 70000},
        {"home": "Elm", "buyer": "Eze", "seller": "Fox", "price": 60000}
      ]
    }
    `
  report = `
    Plan, before final figures
      Alone: Alder
      Alone: Cedar
      Alone: Elm

    The day
      09:05 Alder: got the buyer's signature
      09:05 Alder: got the seller's signature
      09:05 Alder: got the statement of final figures (buyer's fees $0.00, seller's fees $0.00, payoff $0.00)
      09:05 Cedar: got the buyer's signature
      09:05 Cedar: got the seller's signature
      09:05 Cedar: got the statement of final figures (buyer's fees $0.00, seller's fees $0.00, payoff $0.00)
      09:05 Elm: got the buyer's signature
      09:05 Elm: got the seller's signature
      09:05 Elm: got the statement of final figures (buyer's fees $0.00, seller's fees $0.00, payoff $0.00)
      09:05 Alder: goes ahead alone
      09:05 Alder: INSTRUCTED, with $100,000.00 from Ames
      09:05 Cedar: goes ahead alone
      09:05 Cedar: INSTRUCTED, with $70,000.00 from Cruz
      09:05 Eze: calling for a top-up of $1,000.00
      09:10 Alder: CLOSED
      09:10 Cedar: CLOSED
      09:10 Eze: the top-up of $1,000.00 ARRIVED
      09:10 Dunn: PAID OUT $70,000.00
      09:10 Bell: PAID OUT $100,000.00
      09:10 Elm: goes ahead alone
      09:10 Elm: INSTRUCTED, with $60,000.00 from Eze
      09:15 Elm: CLOSED
      09:15 Fox: PAID OUT $60,000.00

    Completed
      Alder: Ames bought it for $100,000.00, and Bell received $100,000.00.
      Cedar: Cruz bought it for $70,000.00, and Dunn received $70,000.00.
      Elm: Eze bought it for $60,000.00, and Fox received $60,000.00.

    Top-ups
      Eze: $1,000.00 arrived, and $0.00 goes back.

    Paid out
      Dunn: $70,000.00 in all.
      Bell: $100,000.00 in all.
      Fox: $60,000.00 in all.

    3 completed, 0 postponed, 0 unresolved

    `
  expect_report(file, 0, report)
}

test "a sale that closes after the cutoff is paid out, and an unresolved one isn't" with scenarios {
  file = `
    {
      "households": [
        {"name": "Ames", "cash": 100000},
        {"name": "Bell", "pay_out": true},
        {"name": "Cruz", "cash": 70000},
        {"name": "Dunn", "cash": 500, "pay_out": true}
      ],
      "sales": [
        {"home": "Alder", "buyer": "Ames", "seller": "Bell", "price": 100000, "offices": {
          "closing": [{"takes": "7h10m"}]
        }},
        {"home": "Cedar", "buyer": "Cruz", "seller": "Dunn", "price": 70000, "offices": {
          "closing": [{"takes": "9h"}]
        }}
      ]
    }
    `
  report = `
    Plan, before final figures
      Alone: Alder
      Alone: Cedar

    The day
      09:05 Alder: got the buyer's signature
      09:05 Alder: got the seller's signature
      09:05 Alder: got the statement of final figures (buyer's fees $0.00, seller's fees $0.00, payoff $0.00)
      09:05 Cedar: got the buyer's signature
      09:05 Cedar: got the seller's signature
      09:05 Cedar: got the statement of final figures (buyer's fees $0.00, seller's fees $0.00, payoff $0.00)
      09:05 Alder: goes ahead alone
      09:05 Alder: INSTRUCTED, with $100,000.00 from Ames
      09:05 Cedar: goes ahead alone
      09:05 Cedar: INSTRUCTED, with $70,000.00 from Cruz
      09:20 Alder: UNCERTAIN, so whatever depends on it waits
      09:20 Cedar: UNCERTAIN, so whatever depends on it waits
      16:15 Alder: CLOSED
      16:15 Bell: PAID OUT $100,000.00

    Completed
      Alder: Ames bought it for $100,000.00, and Bell received $100,000.00.

    Unresolved
      Cedar: instructed at 09:05, and may have closed. Don't instruct it again.

    Paid out
      Bell: $100,000.00 in all.

    1 completed, 0 postponed, 1 unresolved

    `
  expect_report(file, 4, report)
}

test "a cent is paid out, but not nothing, and not the cash of a seller whose sale was rejected"
    with scenarios {
  file = `
    {
      "households": [
        {"name": "Ames", "cash": 100000},
        {"name": "Bell", "cash": 500.01, "pay_out": true},
        {"name": "Cruz", "cash": 70000},
        {"name": "Dunn", "cash": 500, "pay_out": true},
        {"name": "Eze", "cash": 60000},
        {"name": "Fox", "cash": 900, "pay_out": true}
      ],
      "sales": [
        {"home": "Alder", "buyer": "Ames", "seller": "Bell", "price": 100000, "offices": {
          "figures": [{"payoff": 100500}]
        }},
        {"home": "Cedar", "buyer": "Cruz", "seller": "Dunn", "price": 70000, "offices": {
          "figures": [{"payoff": 70500}]
        }},
        {"home": "Elm", "buyer": "Eze", "seller": "Fox", "price": 60000, "offices": {
          "closing": [{"answer": "no", "reason": "a lien was found"}]
        }}
      ]
    }
    `
  report = `
    Plan, before final figures
      Alone: Alder
      Alone: Cedar
      Alone: Elm

    The day
      09:05 Alder: got the buyer's signature
      09:05 Alder: got the seller's signature
      09:05 Alder: got the statement of final figures (buyer's fees $0.00, seller's fees $0.00, payoff $100,500.00)
      09:05 Cedar: got the buyer's signature
      09:05 Cedar: got the seller's signature
      09:05 Cedar: got the statement of final figures (buyer's fees $0.00, seller's fees $0.00, payoff $70,500.00)
      09:05 Elm: got the buyer's signature
      09:05 Elm: got the seller's signature
      09:05 Elm: got the statement of final figures (buyer's fees $0.00, seller's fees $0.00, payoff $0.00)
      09:05 Alder: goes ahead alone
      09:05 Alder: INSTRUCTED, with $100,000.00 from Ames
      09:05 Cedar: goes ahead alone
      09:05 Cedar: INSTRUCTED, with $70,000.00 from Cruz
      09:05 Elm: goes ahead alone
      09:05 Elm: INSTRUCTED, with $60,000.00 from Eze
      09:10 Alder: CLOSED
      09:10 Cedar: CLOSED
      09:10 Elm: REJECTED (a lien was found)
      09:10 Bell: PAID OUT $0.01

    Completed
      Alder: Ames bought it for $100,000.00, and Bell paid in $500.00.
      Cedar: Cruz bought it for $70,000.00, and Dunn paid in $500.00.

    Postponed
      Elm
        Original cause: at Elm, the closing was rejected (a lien was found).

    Paid out
      Bell: $0.01 in all.

    2 completed, 1 postponed, 0 unresolved

    `
  expect_report(file, 1, report)
}

test "a top-up that's to go back isn't paid out" with scenarios {
  file = `
    {
      "households": [
        {"name": "Ames", "reserve": 20000, "pay_out": true},
        {"name": "Bell"}
      ],
      "sales": [
        {"home": "Alder", "buyer": "Bell", "seller": "Ames", "price": 100000},
        {"home": "Birch", "buyer": "Ames", "seller": "Bell", "price": 120000, "loan": 100000}
      ]
    }
    `
  report = `
    Plan, before final figures
      In a circle: Alder; Birch

    The day
      09:05 Alder: got the buyer's signature
      09:05 Alder: got the seller's signature
      09:05 Alder: got the statement of final figures (buyer's fees $0.00, seller's fees $0.00, payoff $0.00)
      09:05 Birch: got the buyer's signature
      09:05 Birch: got the seller's signature
      09:05 Birch: got the lender's approval for $100,000.00
      09:05 Birch: got the statement of final figures (buyer's fees $0.00, seller's fees $0.00, payoff $0.00)
      09:05 Ames: calling for a top-up of $20,000.00
      09:10 Ames: the top-up of $20,000.00 ARRIVED
      09:10 Closing together: Birch; Alder
      09:10 Birch: INSTRUCTED, with $20,000.00 from Ames and a loan of $100,000.00
      09:15 Birch: CLOSED
      09:15 Alder: INSTRUCTED, with $100,000.00 from Bell
      09:20 Alder: CLOSED
      09:20 Ames: PAID OUT $80,000.00

    Completed
      Alder: Bell bought it for $100,000.00, and Ames received $100,000.00.
      Birch: Ames bought it for $120,000.00, and Bell received $120,000.00.

    Top-ups
      Ames: $20,000.00 arrived, and $20,000.00 goes back.

    Paid out
      Ames: $80,000.00 in all.

    2 completed, 0 postponed, 0 unresolved

    `
  expect_report(file, 0, report)
}

test "a pay_out that isn't true or false is bad input" with scenarios {
  with_tool(() => {
    result =
      run_command("-", input: one_sale.replace(`"name": "Bell"`, `"name": "Bell", "pay_out": 5000`))
    expect result.exit_code == 2 and result.stdout == "" and result.stderr.contains("pay_out")
  })
}

test "a seller's debt keeps its cash back before its buyer's lender has answered" with scenarios {
  file = `
    {
      "households": [
        {"name": "Ames", "cash": 20000},
        {"name": "Bell", "cash": 60000, "agrees_to_gap": true},
        {"name": "Cruz"}
      ],
      "sales": [
        {"home": "Alder", "buyer": "Ames", "seller": "Bell", "price": 100000, "loan": 80000, "offices": {
          "figures": [{"payoff": 101000}],
          "approval": [{"takes": "20m"}]
        }},
        {"home": "Birch", "buyer": "Bell", "seller": "Cruz", "price": 60000}
      ]
    }
    `
  report = `
    Plan, before final figures
      Alone: Alder
      Alone: Birch

    The day
      09:05 Alder: got the buyer's signature
      09:05 Alder: got the seller's signature
      09:05 Alder: got the statement of final figures (buyer's fees $0.00, seller's fees $0.00, payoff $101,000.00)
      09:05 Birch: got the buyer's signature
      09:05 Birch: got the seller's signature
      09:05 Birch: got the statement of final figures (buyer's fees $0.00, seller's fees $0.00, payoff $0.00)
      09:20 Alder: got the lender's approval for $80,000.00
      09:20 Alder: goes ahead alone
      09:20 Alder: INSTRUCTED, with $20,000.00 from Ames and a loan of $80,000.00
      09:25 Alder: CLOSED

    Completed
      Alder: Ames bought it for $100,000.00, and Bell paid in $1,000.00.

    Postponed
      Birch
        Original cause: at Birch, Bell was $1,000.00 short.

    Between homes
      Bell has sold Alder, and hasn't bought Birch. It agreed to a gap.

    1 completed, 1 postponed, 0 unresolved

    `
  expect_report(file, 1, report)
}

test "a shortfall that the debt leaves is called for without waiting for that lender"
    with scenarios {
  file = `
    {
      "households": [
        {"name": "Ames", "cash": 20000},
        {"name": "Bell", "cash": 60000, "reserve": 1000},
        {"name": "Cruz"}
      ],
      "sales": [
        {"home": "Alder", "buyer": "Ames", "seller": "Bell", "price": 100000, "loan": 80000, "offices": {
          "figures": [{"payoff": 101000}],
          "approval": [{"takes": "20m"}]
        }},
        {"home": "Birch", "buyer": "Bell", "seller": "Cruz", "price": 60000}
      ]
    }
    `
  report = `
    Plan, before final figures
      Alone: Birch
      Alone: Alder (after Birch)

    The day
      09:05 Alder: got the buyer's signature
      09:05 Alder: got the seller's signature
      09:05 Alder: got the statement of final figures (buyer's fees $0.00, seller's fees $0.00, payoff $101,000.00)
      09:05 Birch: got the buyer's signature
      09:05 Birch: got the seller's signature
      09:05 Birch: got the statement of final figures (buyer's fees $0.00, seller's fees $0.00, payoff $0.00)
      09:05 Bell: calling for a top-up of $1,000.00
      09:10 Bell: the top-up of $1,000.00 ARRIVED
      09:10 Birch: goes ahead alone
      09:10 Birch: INSTRUCTED, with $60,000.00 from Bell
      09:15 Birch: CLOSED
      09:20 Alder: got the lender's approval for $80,000.00
      09:20 Alder: goes ahead alone
      09:20 Alder: INSTRUCTED, with $20,000.00 from Ames and a loan of $80,000.00
      09:25 Alder: CLOSED

    Completed
      Alder: Ames bought it for $100,000.00, and Bell paid in $1,000.00.
      Birch: Bell bought it for $60,000.00, and Cruz received $60,000.00.

    Top-ups
      Bell: $1,000.00 arrived, and $0.00 goes back.

    2 completed, 0 postponed, 0 unresolved

    `
  expect_report(file, 0, report)
}

test "that lender's refusal frees the cash" with scenarios {
  file = `
    {
      "households": [
        {"name": "Ames", "cash": 20000},
        {"name": "Bell", "cash": 60000},
        {"name": "Cruz"}
      ],
      "sales": [
        {"home": "Alder", "buyer": "Ames", "seller": "Bell", "price": 100000, "loan": 80000, "offices": {
          "figures": [{"payoff": 101000}],
          "approval": [{"takes": "20m", "answer": "no", "reason": "the appraisal was low"}]
        }},
        {"home": "Birch", "buyer": "Bell", "seller": "Cruz", "price": 60000}
      ]
    }
    `
  report = `
    Plan, before final figures
      Alone: Birch
      Alone: Alder (after Birch)

    The day
      09:05 Alder: got the buyer's signature
      09:05 Alder: got the seller's signature
      09:05 Alder: got the statement of final figures (buyer's fees $0.00, seller's fees $0.00, payoff $101,000.00)
      09:05 Birch: got the buyer's signature
      09:05 Birch: got the seller's signature
      09:05 Birch: got the statement of final figures (buyer's fees $0.00, seller's fees $0.00, payoff $0.00)
      09:20 Alder: the lender's approval was refused (the appraisal was low)
      09:20 Birch: goes ahead alone
      09:20 Birch: INSTRUCTED, with $60,000.00 from Bell
      09:25 Birch: CLOSED

    Completed
      Birch: Bell bought it for $60,000.00, and Cruz received $60,000.00.

    Postponed
      Alder
        Original cause: at Alder, the lender's approval was refused (the appraisal was low).

    1 completed, 1 postponed, 0 unresolved

    `
  expect_report(file, 1, report)
}

test "a buyer borrows no more than it applied for, even if it's then short" with scenarios {
  file = `
    {
      "households": [
        {"name": "Ames", "cash": 20000},
        {"name": "Bell"},
        {"name": "Cruz", "cash": 19999.99},
        {"name": "Dunn"},
        {"name": "Eze", "cash": 30000},
        {"name": "Fox"}
      ],
      "sales": [
        {"home": "Alder", "buyer": "Ames", "seller": "Bell", "price": 100000, "loan": 80000, "offices": {
          "approval": [{"loan": 120000}]
        }},
        {"home": "Cedar", "buyer": "Cruz", "seller": "Dunn", "price": 100000, "loan": 80000, "offices": {
          "approval": [{"loan": 90000}]
        }},
        {"home": "Elm", "buyer": "Eze", "seller": "Fox", "price": 100000, "loan": 80000, "offices": {
          "approval": [{"loan": 70000}]
        }}
      ]
    }
    `
  report = `
    Plan, before final figures
      Alone: Alder
      Alone: Cedar
      Alone: Elm

    The day
      09:05 Alder: got the buyer's signature
      09:05 Alder: got the seller's signature
      09:05 Alder: got the lender's approval for $120,000.00
      09:05 Alder: got the statement of final figures (buyer's fees $0.00, seller's fees $0.00, payoff $0.00)
      09:05 Cedar: got the buyer's signature
      09:05 Cedar: got the seller's signature
      09:05 Cedar: got the lender's approval for $90,000.00
      09:05 Cedar: got the statement of final figures (buyer's fees $0.00, seller's fees $0.00, payoff $0.00)
      09:05 Elm: got the buyer's signature
      09:05 Elm: got the seller's signature
      09:05 Elm: got the lender's approval for $70,000.00
      09:05 Elm: got the statement of final figures (buyer's fees $0.00, seller's fees $0.00, payoff $0.00)
      09:05 Alder: goes ahead alone
      09:05 Alder: INSTRUCTED, with $20,000.00 from Ames and a loan of $80,000.00
      09:05 Elm: goes ahead alone
      09:05 Elm: INSTRUCTED, with $30,000.00 from Eze and a loan of $70,000.00
      09:10 Alder: CLOSED
      09:10 Elm: CLOSED

    Completed
      Alder: Ames bought it for $100,000.00, and Bell received $100,000.00.
      Elm: Eze bought it for $100,000.00, and Fox received $100,000.00.

    Postponed
      Cedar
        Original cause: at Cedar, Cruz was $0.01 short.

    2 completed, 1 postponed, 0 unresolved

    `
  expect_report(file, 1, report)
}

test "a larger approval doesn't free a buyer from needing its proceeds" with scenarios {
  file = `
    {
      "households": [
        {"name": "Ames", "cash": 100000},
        {"name": "Bell", "cash": 10000},
        {"name": "Cruz"}
      ],
      "sales": [
        {"home": "Alder", "buyer": "Ames", "seller": "Bell", "price": 100000},
        {"home": "Birch", "buyer": "Bell", "seller": "Cruz", "price": 60000, "loan": 40000, "offices": {
          "approval": [{"loan": 50000}]
        }}
      ]
    }
    `
  report = `
    Plan, before final figures
      Together: Alder; Birch

    The day
      09:05 Alder: got the buyer's signature
      09:05 Alder: got the seller's signature
      09:05 Alder: got the statement of final figures (buyer's fees $0.00, seller's fees $0.00, payoff $0.00)
      09:05 Birch: got the buyer's signature
      09:05 Birch: got the seller's signature
      09:05 Birch: got the lender's approval for $50,000.00
      09:05 Birch: got the statement of final figures (buyer's fees $0.00, seller's fees $0.00, payoff $0.00)
      09:05 Closing together: Alder; Birch
      09:05 Alder: INSTRUCTED, with $100,000.00 from Ames
      09:10 Alder: CLOSED
      09:10 Birch: INSTRUCTED, with $20,000.00 from Bell and a loan of $40,000.00
      09:15 Birch: CLOSED

    Completed
      Alder: Ames bought it for $100,000.00, and Bell received $100,000.00.
      Birch: Bell bought it for $60,000.00, and Cruz received $60,000.00.

    2 completed, 0 postponed, 0 unresolved

    `
  expect_report(file, 0, report)
}

test "a cause says that a top-up was on its way, but not one that was refused" with scenarios {
  file = `
    {
      "households": [
        {"name": "Ames", "cash": 99000, "reserve": 1000, "bank": [{"takes": "71m"}]},
        {"name": "Bell"},
        {"name": "Cruz", "cash": 99000, "reserve": 1000, "bank": [{"takes": "70m"}]},
        {"name": "Dunn"},
        {"name": "Eze", "cash": 99000, "reserve": 1000, "bank": [{"answer": "no", "reason": "account frozen"}]},
        {"name": "Fox"}
      ],
      "sales": [
        {"home": "Alder", "buyer": "Ames", "seller": "Bell", "price": 100000, "offices": {
          "figures": [{"answer": "not_yet"}, {"from": "14:30", "answer": "yes"}]
        }},
        {"home": "Cedar", "buyer": "Cruz", "seller": "Dunn", "price": 100000, "offices": {
          "figures": [{"answer": "not_yet"}, {"from": "14:30", "answer": "yes"}]
        }},
        {"home": "Elm", "buyer": "Eze", "seller": "Fox", "price": 100000, "offices": {
          "figures": [{"answer": "not_yet"}, {"from": "14:30", "answer": "yes"}]
        }}
      ]
    }
    `
  report = `
    Plan, before final figures
      Alone: Alder
      Alone: Cedar
      Alone: Elm

    The day
      09:05 Alder: got the buyer's signature
      09:05 Alder: got the seller's signature
      09:05 Alder: the statement of final figures isn't ready yet
      09:05 Cedar: got the buyer's signature
      09:05 Cedar: got the seller's signature
      09:05 Cedar: the statement of final figures isn't ready yet
      09:05 Elm: got the buyer's signature
      09:05 Elm: got the seller's signature
      09:05 Elm: the statement of final figures isn't ready yet
      14:35 Alder: got the statement of final figures (buyer's fees $0.00, seller's fees $0.00, payoff $0.00)
      14:35 Cedar: got the statement of final figures (buyer's fees $0.00, seller's fees $0.00, payoff $0.00)
      14:35 Elm: got the statement of final figures (buyer's fees $0.00, seller's fees $0.00, payoff $0.00)
      14:35 Ames: calling for a top-up of $1,000.00
      14:35 Cruz: calling for a top-up of $1,000.00
      14:35 Eze: calling for a top-up of $1,000.00
      14:40 Eze: the top-up of $1,000.00 was refused (account frozen)
      15:45 Cruz: the top-up of $1,000.00 ARRIVED
      15:45 Cedar: goes ahead alone
      15:45 Cedar: INSTRUCTED, with $100,000.00 from Cruz
      15:46 Ames: the top-up of $1,000.00 ARRIVED
      15:50 Cedar: CLOSED

    Completed
      Cedar: Cruz bought it for $100,000.00, and Dunn received $100,000.00.

    Postponed
      Alder
        Original cause: at Alder, Ames was $1,000.00 short, and was waiting for a top-up called for at 14:35.
      Elm
        Original cause: at Elm, Eze was $1,000.00 short.

    Top-ups
      Ames: $1,000.00 arrived, and $1,000.00 goes back.
      Cruz: $1,000.00 arrived, and $0.00 goes back.
      Eze: its bank refused $1,000.00 (account frozen).

    1 completed, 2 postponed, 0 unresolved

    `
  expect_report(file, 1, report)
}

test "a chain that only a late top-up stopped isn't blamed on its length" with scenarios {
  file = `
    {
      "opens": "15:00",
      "closing_time": "40m",
      "households": [
        {"name": "Ames", "cash": 100000},
        {"name": "Bell", "reserve": 61000, "bank": [{"takes": "25m"}]},
        {"name": "Cruz"}
      ],
      "sales": [
        {"home": "Alder", "buyer": "Ames", "seller": "Bell", "price": 100000, "offices": {
          "figures": [{"payoff": 101000}]
        }},
        {"home": "Birch", "buyer": "Bell", "seller": "Cruz", "price": 60000}
      ]
    }
    `
  report = `
    Plan, before final figures
      Together: Alder; Birch

    The day
      15:05 Alder: got the buyer's signature
      15:05 Alder: got the seller's signature
      15:05 Alder: got the statement of final figures (buyer's fees $0.00, seller's fees $0.00, payoff $101,000.00)
      15:05 Birch: got the buyer's signature
      15:05 Birch: got the seller's signature
      15:05 Birch: got the statement of final figures (buyer's fees $0.00, seller's fees $0.00, payoff $0.00)
      15:05 Bell: calling for a top-up of $61,000.00
      15:30 Bell: the top-up of $61,000.00 ARRIVED

    Postponed
      Alder
        Original cause: at Alder, Bell was $1,000.00 short of the payoff and the fees, and was waiting for a top-up called for at 15:05.
      Birch
        Original cause: at Birch, Bell was $61,000.00 short, and was waiting for a top-up called for at 15:05.

    Top-ups
      Bell: $61,000.00 arrived, and $61,000.00 goes back.

    0 completed, 2 postponed, 0 unresolved

    `
  expect_report(file, 1, report)
}

test "what a buyer lacks to start a circle includes the cash that's kept back for its sale"
    with scenarios {
  file = `
    {
      "households": [{"name": "Ames", "cash": 10000, "reserve": 10000}, {"name": "Bell"}],
      "sales": [
        {"home": "Alder", "buyer": "Bell", "seller": "Ames", "price": 100000, "offices": {
          "figures": [{"payoff": 105000}]
        }},
        {"home": "Birch", "buyer": "Ames", "seller": "Bell", "price": 120000, "loan": 100000}
      ]
    }
    `
  report = `
    Plan, before final figures
      In a circle: Alder; Birch

    The day
      09:05 Alder: got the buyer's signature
      09:05 Alder: got the seller's signature
      09:05 Alder: got the statement of final figures (buyer's fees $0.00, seller's fees $0.00, payoff $105,000.00)
      09:05 Birch: got the buyer's signature
      09:05 Birch: got the seller's signature
      09:05 Birch: got the lender's approval for $100,000.00
      09:05 Birch: got the statement of final figures (buyer's fees $0.00, seller's fees $0.00, payoff $0.00)

    Postponed
      Alder
        Original cause: at Alder, every buyer in a circle needed its proceeds first, and Bell lacked $100,000.00 to start it.
      Birch
        Original cause: at Birch, Ames was $15,000.00 short.
        Also: every buyer in a circle needed its proceeds first, and Ames lacked $15,000.00 to start it.

    0 completed, 2 postponed, 0 unresolved

    `
  expect_report(file, 1, report)
}
