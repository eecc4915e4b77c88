import ./day_file { DayFile }
import ./runner
import ./samples { row_file, scripted, with_reserve }

fn summary_of(file: DayFile) -> Summary { Summary.new(runner.run(file)) }

test "a postponement names the next link, the original cause and any trouble of its own" {
  refused = scripted(row_file("rpp"), 1, `{"figures": [{"answer": "no", "reason": "lien"}]}`)
  expect summary_of(scripted(refused, 0, `{"figures": [{"buyer_fees": 0.01}]}`)).postponed == [
    "0\n    Why: 1 is buying 1, and hasn't agreed to a gap.\n"
      + "    Original cause: at 1, the statement of final figures was refused (lien).\n"
      + "    Also: 0 was $0.01 short.",
    "1\n    Original cause: at 1, the statement of final figures was refused (lien).",
  ]
}

test "a closing that stays uncertain is neither completed nor postponed" {
  expect summary_of(scripted(row_file("rpp"), 0, `{"closing": [{"takes": "9h"}]}`)) == Summary {
    postponed: [
      "1\n    Why: 1 needed the proceeds of 0.\n"
        + "    Original cause: at 0, the closing was still uncertain at 15:45.",
    ],
    unresolved: ["0: instructed at 09:05, and may have closed. Don't instruct it again."],
    between_homes: ["1 may have sold 0, and hasn't bought 1. It did NOT agree to a gap."],
  }
}

test "a rejection halfway up a group names the household that it strands" {
  summary = summary_of(scripted(row_file("rppp"), 1, `{"closing": [{"answer": "no"}]}`))
  expect summary.completed == ["0: 0 bought it for $100.00, and 1 received $100.00."]
  expect summary.postponed.size == 2
  expect summary.postponed.all(text => text.contains("at 1, the closing was rejected"))
  expect summary.between_homes == ["1 has sold 0, and hasn't bought 1. It did NOT agree to a gap."]
}

test "a circle says what would start it" {
  expect summary_of(row_file("pp", is_ring: true)).postponed[0]
    .ends_with("0 lacked $100.00 to start it.")
}

test "a second trouble of the sale's own is named too" {
  silent = `{"buyer_signature": [{"answer": "lost"}], "figures": [{"answer": "lost"}]}`
  expect summary_of(scripted(row_file("rp"), 0, silent)).postponed == [
    "0\n    Original cause: at 0, the buyer's signature hadn't come by 15:45.\n"
      + "    Also: the statement of final figures hadn't come by 16:00.",
  ]
}

test "an office that nobody asked again after a refusal isn't named" {
  refused =
    `{"buyer_signature": [{"answer": "lost"}], "figures": [{"answer": "no", "reason": "lien"}]}`
  expect summary_of(scripted(row_file("rp"), 0, refused)).postponed
    == ["0\n    Original cause: at 0, the statement of final figures was refused (lien)."]
}

test "a household's arrivals come before its last call, if that was refused or is still out" {
  rising = `{"figures": [{"buyer_fees": 5, "lasts": "1h"}, {"from": "09:01", "buyer_fees": 7}]}`
  file = scripted(row_file("rp"), 0, rising)
  bank = `[{"takes": "1h"}, {"from": "10:00", SECOND}]`
  arrived = "0: $5.00 arrived, and $5.00 goes back."
  expect summary_of(with_reserve(file, 0, 7, bank.replace("SECOND", `"answer": "no"`))).top_ups
    == [arrived, "0: its bank refused $2.00 (no reason given)."]
  expect summary_of(with_reserve(file, 0, 7, bank.replace("SECOND", `"takes": "9h"`))).top_ups
    == [arrived, "0: $2.00 was called for at 10:05, and may still arrive. Don't call for it again."]
}

test "a top-up doesn't go back while an uncertain closing may have spent it" {
  file =
    scripted(row_file("rp"), 0, `{"figures": [{"buyer_fees": 5}], "closing": [{"takes": "9h"}]}`)
  expect summary_of(with_reserve(file, 0, 5)).top_ups == ["0: $5.00 arrived, and $0.00 goes back."]
}

test "calls that never reached the bank leave nothing to report" {
  file = scripted(row_file("rp"), 0, `{"figures": [{"buyer_fees": 5}]}`)
  expect summary_of(with_reserve(file, 0, 5, `[{"answer": "lost"}]`)).top_ups.is_empty()
}

test "a cause names the call that was out at the end of its minute" {
  // The last chance is 15:45. A lost call is made again in the minute that the bank says so.
  (bank, ending) = each(
    (`"answer": "no", "takes": "6h40m"`, "short."),
    (
      `"answer": "no", "takes": "6h41m"`,
      "short, and was waiting for a top-up called for at 09:05.",
    ),
    (
      `"answer": "lost", "takes": "6h40m"`,
      "short, and was waiting for a top-up called for at 15:45.",
    ),
    (
      `"answer": "lost", "takes": "6h41m"`,
      "short, and was waiting for a top-up called for at 09:05.",
    ),
  )
  file = scripted(row_file("rp"), 0, `{"figures": [{"buyer_fees": 5}]}`)
  expect summary_of(with_reserve(file, 0, 5, "[\{{bank}}]")).postponed
    == ["0\n    Original cause: at 0, 0 was $5.00 {ending}"]
}

test "a circle's cause names only the call to its own household's bank" {
  file = with_reserve(row_file("pp", is_ring: true), 0, 100, `[{"takes": "9h"}]`)
  postponed = summary_of(file).postponed
  expect postponed[0].ends_with("to start it, and was waiting for a top-up called for at 09:05.")
  expect postponed[1].ends_with("1 lacked $100.00 to start it.")
}

test "the shortfall behind a renewal names its call, and an Also line doesn't" {
  offices = `{"figures": [{"buyer_fees": 5}]}`
  refusing = `{"figures": [{"lasts": "2h"}, {"from": "10:00", "answer": "no"}]}`
  file = scripted(scripted(row_file("rpp"), 0, offices), 1, refusing)
  expect summary_of(with_reserve(file, 0, 5, `[{"takes": "9h"}]`)).postponed[0].lines()[3..] == [
    "    Original cause, which led to that renewal: at 0, 0 was $5.00 short, and was waiting for a top-up called for at 09:05.",
    "    Also: 0 was $5.00 short.",
  ]
}
