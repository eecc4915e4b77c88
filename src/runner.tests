import ./day { clock_text }
import ./samples { row_file, scripted }

// When each sale was instructed, as in "0@09:05".
fn instructions(file: DayFile) -> Text {
  run(file).log
    .filter_map(entry => {
      if entry.event is :instructed(given) { "{given.sale}@{clock_text(entry.at)}" } else { none }
    })
    .join(" ")
}

test "all the offices are asked at once, and each closing follows the one that funds it" {
  expect instructions(row_file("rppp")) == "0@09:05 1@09:10 2@09:15"
}

test "independent sales close side by side" {
  expect instructions(row_file("rRRp")) == "0@09:05 1@09:05 2@09:05"
}

test "a late signature holds the group, but not the sale below a gap" {
  late = `{"seller_signature": [{"answer": "not_yet"}, {"from": "11:00", "answer": "yes"}]}`
  expect instructions(scripted(row_file("rPpp"), 2, late)) == "0@09:05 1@11:05 2@11:10"
}

test "a request that's lost is sent again" {
  lost = `{"figures": [{"answer": "lost"}, {"from": "09:01", "answer": "yes"}]}`
  expect instructions(scripted(row_file("rp"), 0, lost)) == "0@10:10"
}

test "a refusal at the top stops the whole group before anything is instructed" {
  expect instructions(scripted(row_file("rppp"), 2, `{"figures": [{"answer": "no"}]}`)) == ""
}

test "final figures can tie a purchase to a sale that it didn't seem to need" {
  file = scripted(row_file("rrp"), 1, `{"figures": [{"buyer_fees": 0.01}]}`)
  expect instructions(row_file("rrp")) == "1@09:05 0@09:10"
  expect instructions(file) == "0@09:05 1@09:10"
}

test "a group isn't started unless all of it can finish by the cutoff" {
  late = `{"figures": [{"answer": "not_yet"}, {"from": "15:20", "answer": "yes", "takes": "10m"}]}`
  expect instructions(scripted(row_file("rpp"), 1, late)) == "0@15:30 1@15:35"
  expect instructions(scripted(row_file("rpp"), 1, late.replace("10m", "11m"))) == ""
}

test "the day is the same in whatever order the tasks run" {
  file = row_file("rpRp")
  expect simulate(only: [], () => run(file).log) == run(file).log
}

test "after an uncertain closing, the sale that it funds waits to learn that it closed" {
  file = scripted(row_file("rppRp"), 0, `{"closing": [{"takes": "2h"}]}`)
  expect instructions(file) == "0@09:05 3@09:05 1@11:09 2@11:14"
}

test "a sale waits while its seller's purchase is uncertain, and stays put if that was rejected" {
  file = scripted(row_file("rrp"), 1, `{"closing": [{"answer": "no", "takes": "2h"}]}`)
  expect instructions(file) == "1@09:05"
  expect run(file).books.stages[1] is :rejected(_)
}

test "a lost instruction is given again only once the office says that it never arrived" {
  lost = `{"closing": [{"answer": "lost", "takes": "1h"}, {"from": "09:06", "answer": "yes", "takes": "5m"}]}`
  expect instructions(scripted(row_file("rpp"), 0, lost)) == "0@09:05 0@10:09 1@10:14"
}

test "the desk asks for an hour past the cutoff, and then leaves the closing unresolved" {
  expect run(scripted(row_file("rpp"), 0, `{"closing": [{"takes": "7h45m"}]}`)).books.stages
    is [:closed(_), :open]
  expect run(scripted(row_file("rpp"), 0, `{"closing": [{"takes": "8h"}]}`)).books.stages
    is [:instructed(_), :open]
}
