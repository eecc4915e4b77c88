// These tests run the real main on a simulated machine.
import server/scenarios { CommandResult, run_command }

const one_sale: Str = `
  {
    "households": [{"name": "Ames", "cash": 100}, {"name": "Bell"}],
    "sales": [{"home": "Alder", "seller": "Bell", "buyer": "Ames", "price": 100}]
  }
  `

const one_sale_report: Str = `
  Plan, before final figures
    Alone: Alder

  The day
    09:05 Alder: got the buyer's signature
    09:05 Alder: got the seller's signature
    09:05 Alder: got the statement of final figures (buyer's fees $0.00, seller's fees $0.00, payoff $0.00)
    09:05 Alder: goes ahead alone
    09:05 Alder: INSTRUCTED, with $100.00 from Ames
    09:10 Alder: CLOSED

  `

fn with_tool(scene: fn()) {
  scenarios.run(main, autostart: false, files: [("day.json", one_sale)], scene)
}

test "a day is read from a file or from standard input" with scenarios {
  with_tool(() => {
    expect run_command("day.json") == CommandResult { stdout: one_sale_report }
    expect run_command("-", input: one_sale) == run_command("day.json")
  })
}

test "bad input exits with 2" with scenarios {
  with_tool(() => {
    expect run_command("x")
      == CommandResult { exit_code: 2, stderr: "close-chain: \"x\": no such file or folder\n" }
    expect run_command("-", input: one_sale.replace(`"name": "Bell"`, `"name": "Ames"`))
      == CommandResult { exit_code: 2, stderr: "close-chain: the household Ames is listed twice\n" }
    expect run_command("").exit_code == 2
  })
}
