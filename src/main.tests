// These tests run the real main on a simulated machine.
import server/scenarios { CommandResult, run_command }

const one_sale: Str = `
  {
    "households": [{"name": "Ames", "cash": 100}, {"name": "Bell"}],
    "sales": [{"home": "Alder", "seller": "Bell", "buyer": "Ames", "price": 100}]
  }
  `

fn with_tool(scene: fn()) {
  scenarios.run(main, autostart: false, files: [("day.json", one_sale)], scene)
}

test "a day is read from a file or from standard input" with scenarios {
  with_tool(() => {
    expect run_command("day.json") == CommandResult { stdout: "Alder: $100.00\n" }
    expect run_command("-", input: one_sale) == run_command("day.json")
  })
}

test "bad input exits with 2" with scenarios {
  with_tool(() => {
    expect run_command("x")
      == CommandResult { exit_code: 2, stderr: "close-chain: \"x\": no such file or folder\n" }
    expect run_command("-", input: one_sale.replace(`"name": "Bell"`, `"name": "Ames"`))
      == CommandResult { exit_code: 2, stderr: "close-chain: the household Ames is listed twice\n" }
    expect run_command("").exit_code == 2
  })
}
