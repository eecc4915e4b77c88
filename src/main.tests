// These tests run the real main on a simulated machine. cases.tests has more whole reports.
import random
import server/scenarios { CommandResult, run_command }
import ./auditor { audit }
import ./generators { day_with_reserves, pair_of_days, steady_day, varied_day }
import ./payout_model { payouts_due }
import ./report_model { audit_payouts, audit_report, audit_shortfalls, to_json }
import ./watch { Watched, watch }

const one_sale: Str = `
  {
    "households": [{"name": "Ames", "cash": 100}, {"name": "Bell"}],
    "sales": [{"home": "Alder", "seller": "Bell", "buyer": "Ames", "price": 100}]
  }
  `

const one_sale_report: Str = `
  Plan, before final figures
    Alone: Alder

  The day
    09:05 Alder: got the buyer's signature
    09:05 Alder: got the seller's signature
    09:05 Alder: got the statement of final figures (buyer's fees $0.00, seller's fees $0.00, payoff $0.00)
    09:05 Alder: goes ahead alone
    09:05 Alder: INSTRUCTED, with $100.00 from Ames
    09:10 Alder: CLOSED

  Completed
    Alder: Ames bought it for $100.00, and Bell received $100.00.

  1 completed, 0 postponed, 0 unresolved

  `

pub fn with_tool(scene: fn()) {
  scenarios.run(main, autostart: false, files: [("day.json", one_sale)], scene)
}

test "a day is read from a file or from standard input" with scenarios {
  with_tool(() => {
    expect run_command("day.json") == CommandResult { stdout: one_sale_report }
    expect run_command("-", input: one_sale) == run_command("day.json")
  })
}

test "bad input exits with 2" with scenarios {
  with_tool(() => {
    expect run_command("x")
      == CommandResult { exit_code: 2, stderr: "close-chain: \"x\": no such file or folder\n" }
    expect run_command("-", input: one_sale.replace(`"name": "Bell"`, `"name": "Ames"`))
      == CommandResult { exit_code: 2, stderr: "close-chain: the household Ames is listed twice\n" }
    expect run_command("").exit_code == 2
  })
}

test "a pay_out that isn't true or false is bad input" with scenarios {
  with_tool(() => {
    result =
      run_command("-", input: one_sale.replace(`"name": "Bell"`, `"name": "Bell", "pay_out": 5000`))
    expect result.exit_code == 2 and result.stdout == "" and result.stderr.contains("pay_out")
  })
}

test "a household with a second purchase is bad input" with scenarios {
  file = `
    {
      "households": [{"name": "Ames", "cash": 200000}, {"name": "Bell"}, {"name": "Cruz"}],
      "sales": [
        {"home": "Alder", "buyer": "Ames", "seller": "Bell", "price": 100000},
        {"home": "Birch", "buyer": "Ames", "seller": "Cruz", "price": 100000}
      ]
    }
    `
  complaint = "close-chain: Birch: Ames already has a purchase\n"
  with_tool(() => {
    expect run_command("-", input: file) == CommandResult { exit_code: 2, stderr: complaint }
  })
}

const friday: [u8] = embed "../examples/friday.json"
const friday_report: [u8] = embed "../examples/friday.txt"

test "the example prints its report, and exits with 1 for its postponements" with scenarios {
  with_tool(() => {
    expect run_command("-", input: friday.utf8_lossy())
      == CommandResult { exit_code: 1, stdout: friday_report.utf8_lossy() }
  })
}

const readme: [u8] = embed "../README.md"

// The README's indented block between those words, without its indent.
fn readme_block(after: Str, before: Str) -> Text {
  text = readme.utf8_lossy()
  rest = text.cut_text(after).1 else panic("the README has no such words")
  rest.cut_text(before).0.replace("\n    ", "\n").trim() + "\n"
}

test "the README's example prints what the README shows" with scenarios {
  with_tool(() => {
    expect run_command("-", input: readme_block("<<'END'", "END"))
      == CommandResult { stdout: readme_block("and the outcome:", "Time is simulated") }
  })
}

test "an unresolved closing exits with 4" with scenarios {
  silent = one_sale.replace(`"price"`, `"offices": {"closing": [{"takes": "9h"}]}, "price"`)
  with_tool(() => { expect run_command("-", input: silent).exit_code == 4 })
}

test "a day with no sales has nothing to report" with scenarios {
  with_tool(() => {
    expect run_command("-", input: `{"households": [], "sales": []}`)
      == CommandResult { stdout: "0 completed, 0 postponed, 0 unresolved\n" }
  })
}

// Audits the day, and then what the command prints for it. Returns the report.
fn audited_report(run: Watched) -> Text {
  audit(run)
  result = run_command("-", input: to_json(run.file))
  audit_report(run, result.stdout, result.exit_code)
  result.stdout
}

test "a generated day's report has the right amounts, top-ups, endings and exit code" (seed: u64)
    with scenarios {
  var rng = random.new(seed)
  files = List.filled_by(5, _ => varied_day(edit rng, closings_go_well: false))
    + List.filled_by(5, _ => day_with_reserves(edit rng, closings_go_well: false))
  runs = files.map(file => watch(file))
  with_tool(() => for run in runs { _ = audited_report(run) })
}

test "a generated day's report gives each shortfall to the cent" (seed: u64) with scenarios {
  var rng = random.new(seed)
  runs = List.filled_by(5, _ => watch(steady_day(edit rng)))
  with_tool(() => for run in runs { audit_shortfalls(run.file, audited_report(run)) })
}

test "a generated day's payouts add their own lines to its report, and nothing else" (seed: u64)
    with scenarios {
  var rng = random.new(seed)
  days = List.filled_by(5, _ => {
    (file, paying) = pair_of_days(edit rng)
    (file, paying, payouts_due(watch(file), paying.day.households))
  })

  with_tool(
    () => for (file, paying, due) in days {
      plain = run_command("-", input: to_json(file))
      result = run_command("-", input: to_json(paying))
      audit_payouts(file.day, due, result.stdout, plain.stdout)
      expect result.exit_code == plain.exit_code
    }
  )
}
