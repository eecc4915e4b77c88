import ./day { clock_text }
import ./samples { row_file, scripted, sent, signs_at }

test "all the offices are asked at once, and each closing follows the one that funds it" {
  expect sent(row_file("rppp")) == "09:05 0 goes, 09:10 1 goes, 09:15 2 goes"
}

test "independent sales close side by side" {
  expect sent(row_file("rRRp")) == "09:05 0 goes, 09:05 1 goes, 09:05 2 goes"
}

test "a late signature holds the group, but not the sale below a gap" {
  expect sent(scripted(row_file("rPpp"), 2, signs_at("11:00")))
    == "09:05 0 goes, 11:05 1 goes, 11:10 2 goes"
}

test "a request that's lost is sent again" {
  lost = `{"figures": [{"answer": "lost"}, {"from": "09:01", "answer": "yes"}]}`
  expect sent(scripted(row_file("rp"), 0, lost)) == "10:10 0 goes"
}

test "a refusal at the top stops the whole group before anything is instructed" {
  expect sent(scripted(row_file("rppp"), 2, `{"figures": [{"answer": "no"}]}`)) == ""
}

test "final figures can tie a purchase to a sale that it didn't seem to need" {
  file = scripted(row_file("rrp"), 1, `{"figures": [{"buyer_fees": 0.01}]}`)
  expect sent(row_file("rrp")) == "09:05 1 goes, 09:10 0 goes"
  expect sent(file) == "09:05 0 goes, 09:10 1 goes"
}

test "a group isn't started unless all of it can finish by the cutoff" {
  late = `{"figures": [{"answer": "not_yet"}, {"from": "15:20", "answer": "yes", "takes": "10m"}]}`
  expect sent(scripted(row_file("rpp"), 1, late)) == "15:30 0 goes, 15:35 1 goes"
  expect sent(scripted(row_file("rpp"), 1, late.replace("10m", "11m"))) == ""
}

test "the day is the same in whatever order the tasks run" {
  file = row_file("rpRp")
  expect simulate(only: [], () => run(file).log) == run(file).log
}

test "after an uncertain closing, the sale that it funds waits to learn that it closed" {
  file = scripted(row_file("rppRp"), 0, `{"closing": [{"takes": "2h"}]}`)
  expect sent(file) == "09:05 0 goes, 09:05 3 goes, 11:09 1 goes, 11:14 2 goes"
}

test "a sale waits while its seller's purchase is uncertain, and stays put if that was rejected" {
  file = scripted(row_file("rrp"), 1, `{"closing": [{"answer": "no", "takes": "2h"}]}`)
  expect sent(file) == "09:05 1 goes"
  expect run(file).books.stages[1] is :rejected(_)
}

test "a lost instruction is given again only once the office says that it never arrived" {
  lost = `{"closing": [{"answer": "lost", "takes": "1h"}, {"from": "09:06", "answer": "yes", "takes": "5m"}]}`
  expect sent(scripted(row_file("rpp"), 0, lost)) == "09:05 0 goes, 10:09 0 goes, 10:14 1 goes"
}

test "the desk asks for an hour past the cutoff, and then leaves the closing unresolved" {
  expect run(scripted(row_file("rpp"), 0, `{"closing": [{"takes": "7h45m"}]}`)).books.stages
    is [:closed(_), :open]
  expect run(scripted(row_file("rpp"), 0, `{"closing": [{"takes": "8h"}]}`)).books.stages
    is [:instructed(_), :open]
}

fn renewals(file: DayFile) -> List<Text> {
  run(file).log.filter_map(entry => {
    if entry.event is :renewing(_, _, _) { clock_text(entry.at) } else { none }
  })
}

// Two sales that close together, of which the first isn't signed until `signed`.
fn stalled_pair(signed: Str, second: Str) -> DayFile {
  scripted(scripted(row_file("rpp"), 0, signs_at(signed)), 1, second)
}

test "a confirmation that lasts long enough isn't renewed" {
  expect renewals(scripted(row_file("rpp"), 1, `{"figures": [{"lasts": "30m"}]}`)).is_empty()
}

test "a held group renews ahead, so that it can start as soon as it's freed" {
  file = stalled_pair("11:30", `{"figures": [{"takes": "20m", "lasts": "2h"}]}`)
  expect renewals(file) == ["10:31"]
  expect sent(file) == "11:35 0 goes, 11:40 1 goes"
}

test "a group isn't held for a renewal that would be back too late" {
  // The figures of 15:20 are good for a start until 15:25, and the last start is at 15:30.
  file = stalled_pair("15:20", `{"figures": [{"takes": "20m", "lasts": "35m"}]}`)
  expect renewals(file).last() == "15:00"
  expect sent(file) == "15:25 0 goes, 15:30 1 goes"
}

test "a group waits for a renewal that's out, so that a refusal strands nobody" {
  refusing = `{"figures": [{"takes": "20m", "lasts": "2h"}, {"from": "10:00", "answer": "no"}]}`
  expect sent(stalled_pair("10:20", refusing)) == "10:25 0 goes, 10:30 1 goes"
  expect sent(stalled_pair("10:30", refusing)) == ""
}

test "renewed figures replace the old ones" {
  rising = `{"figures": [{"lasts": "1h"}, {"from": "09:30", "buyer_fees": 0.01}]}`
  expect sent(stalled_pair("12:00", rising)) == ""
}

test "a slow renewal and a short-lived one are timed to meet" {
  awkward = `{"figures": [{"takes": "50m", "lasts": "35m"}], "buyer_signature": [{"lasts": "40m"}]}`
  expect sent(stalled_pair("12:00", awkward)) == "12:20 0 goes, 12:25 1 goes"
}

test "a confirmation that can never last through its turn is renewed only as it lapses" {
  file = scripted(row_file("rpp"), 1, `{"figures": [{"lasts": "29m"}]}`)
  expect sent(file) == ""
  expect renewals(file)[..2] == ["09:35", "10:10"]
}

test "nothing is renewed for a group that has been refused" {
  file = scripted(row_file("rpp"), 0, `{"figures": [{"answer": "no"}]}`)
  expect renewals(scripted(file, 1, `{"figures": [{"lasts": "1h"}]}`)).is_empty()
}

test "an overdue request is answered although the office told a later one 'not yet'" {
  slow = `{"figures": [{"takes": "90m"}, {"from": "10:00", "answer": "not_yet", "takes": "5m"}]}`
  expect sent(scripted(row_file("rp"), 0, slow)) == "10:30 0 goes"
}

test "how long an office took is measured from the request that it answered" {
  // The figures take 90 minutes, and not the 25 since they were chased. They expire at 13:30.
  file = stalled_pair("14:00", `{"figures": [{"takes": "90m", "lasts": "3h"}]}`)
  expect renewals(file)[0] == "11:31"
}

test "an overdue renewal doesn't hold its group, and is dropped when the group starts" {
  // The renewal of 11:31 is overdue at 12:31, and its refusal would come between the two closings.
  refusing = `{"figures": [{"takes": "90m", "lasts": "3h"}, {"from": "11:00", "answer": "no", "takes": "62m"}]}`
  expect sent(stalled_pair("11:40", refusing)) == "12:31 0 goes, 12:36 1 goes"
}

test "an answer counts in the last minute that leaves time to close, and none after the cutoff" {
  taking = `{"figures": [{"takes": "TIME"}]}`
  expect sent(scripted(row_file("rp"), 0, taking.replace("TIME", "6h45m"))) == "15:45 0 goes"
  expect run(scripted(row_file("rp"), 0, taking.replace("TIME", "7h"))).log.last()?.at == 16 * 60
  expect run(scripted(row_file("rp"), 0, taking.replace("TIME", "7h1m"))).log.last()?.at == 10 * 60
}

test "two slow, short-lived confirmations don't take turns expiring all day" {
  // Each is good for a start within five minutes of its coming.
  first = scripted(row_file("rpp"), 0, `{"figures": [{"takes": "45m", "lasts": "20m"}]}`)
  file = scripted(first, 1, `{"figures": [{"takes": "50m", "lasts": "35m"}]}`)
  expect run(file).books.stages is [:closed(_), :closed(_)]
}

test "no answer counts after the cutoff, though an uncertain closing keeps the desk open" {
  first = scripted(row_file("rRp"), 0, `{"closing": [{"takes": "9h"}]}`)
  file = scripted(first, 1, `{"figures": [{"takes": "7h1m"}]}`)
  expect run(file).log.last()?.at == 10 * 60
}

test "the last inquiry can be made exactly an hour after the cutoff" {
  // It's instructed at 09:09, and asked about every six minutes from 09:24.
  slow = `{"figures": [{"takes": "9m"}], "closing": [{"takes": "TIME"}]}`
  expect run(scripted(row_file("rp"), 0, slow.replace("TIME", "7h52m"))).books.stages
    is [:closed(_)]
  expect run(scripted(row_file("rp"), 0, slow.replace("TIME", "7h53m"))).books.stages
    is [:instructed(_)]
}

test "renewals are timed to meet a slow office's answer, and not its latest chase" {
  // The seller's signature is good for a start only in the minute that it comes.
  offices = `{"buyer_signature": [{"takes": "2h"}], "figures": [{"lasts": "30m"}],`
    + `"seller_signature": [{"takes": "90m", "lasts": "15m"}]}`
  expect sent(scripted(row_file("rp"), 0, offices)) == "12:00 0 goes"
}

test "a group that has all it needs isn't held again by another renewal" {
  // Everything is in hand at 11:00, and good for a start until 12:00. The renewal of 10:46 is lost,
  // and holds the group only until it's overdue.
  lost = `{"figures": [{"takes": "90m", "lasts": "2h"}, {"from": "09:01", "answer": "lost"}]}`
  slow = `{"figures": [{"takes": "2h", "lasts": "90m"}]}`
  expect sent(scripted(scripted(row_file("rpp"), 0, lost), 1, slow)) == "11:46 0 goes, 11:51 1 goes"
}
