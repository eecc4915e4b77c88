import ./day_file { DayFile }
import ./runner
import ./samples { row_file, scripted, signs_at }

const refusing: Str = `{"figures": [{"answer": "no", "reason": "lien"}]}`

fn cause_of(file: DayFile, sale: SaleId) -> Cause {
  runner.run(file).tracer.causes[sale] else panic("every sale is held until it's confirmed")
}

fn blame(file: DayFile, sale: SaleId) -> (SaleId, Trouble) {
  origin = cause_of(file, sale).origin
  (origin.sale, origin.trouble)
}

test "a refusal is traced both up and down the chain" {
  file = scripted(row_file("rppppp"), 2, refusing)
  expect blame(file, each(0..5)) == (2, :refused(:figures, "lien"))
  expect cause_of(file, 0).via == Link { need: :home, sale: 1 }
  expect cause_of(file, 2).via is none
  expect cause_of(file, 4).via == Link { need: :proceeds, sale: 3 }
}

test "a signature that came too late is blamed, and not the cutoff" {
  file = scripted(row_file("rpp"), 1, signs_at("15:35"))
  expect cause_of(file, 0).origin
    == Origin { sale: 1, trouble: :missing(:seller_signature), as_of: 15 * 60 + 30 }
}

test "an uncertain closing is blamed, even though it closed in the end" {
  file = scripted(row_file("rpp"), 0, `{"closing": [{"takes": "6h50m"}]}`)
  expect runner.run(file).books.stages[0] is :closed(_)
  expect blame(file, 1) == (0, :uncertain)
}

test "a refusal is blamed before a wait, or a confirmation that lapsed because of it" {
  other = each(signs_at("15:50"), `{"figures": [{"lasts": "1h"}]}`)
  expect blame(scripted(scripted(row_file("rpp"), 0, other), 1, refusing), 0).0 == 1
}

test "a renewal that goes wrong is traced to the delay that made it necessary" {
  change = each(`"answer": "no"`, `"answer": "lost"`, `"buyer_fees": 1`)
  fickle = `{"figures": [{"lasts": "1h"}, {"from": "09:10", CHANGE}]}`.replace("CHANGE", change)
  file = scripted(scripted(row_file("rpp"), 0, signs_at("12:00")), 1, fickle)
  desk = runner.run(file)
  origin = cause_of(file, 0).origin
  expect origin.sale == 1
  expect desk.tracer.delay_behind(desk.books, origin)
    is some(Origin { sale: 0, trouble: :missing(:seller_signature), .. })
}

test "a chain that no day could hold is blamed on its length" {
  expect blame(row_file("r" + "p".repeat(29)), 0) == (0, :too_long(435))
}
