import ./day_file

// A row of households, in which each buys the next one's home for 100. A letter says whether it has
// the cash (rich) or needs its proceeds (poor), and a capital means that it agrees to a gap.
fn row(letters: Str, is_ring: Bool = false) -> Ledger {
  var households = List<Text>(), sales = List<Text>()
  for id, letter in letters.bytes {
    cash = if letter.lower_ascii() == 'r' { 100 } else { 0 }
    households.push("\{\"name\":\"{id}\",\"cash\":{cash},\"agrees_to_gap\":{letter < 'a'}}")
    next = (id + 1) % letters.size
    if next > 0 or is_ring {
      sales.push("\{\"home\":\"{id}\",\"buyer\":\"{id}\",\"seller\":\"{next}\",\"price\":100}")
    }
  }

  Ledger.new(
    day_file.parse("\{\"households\":[{households.join(",")}],\"sales\":[{sales.join(",")}]}").day
  )
}

// Each group's sales, with the minute at which each could be instructed.
fn schedule(books: Ledger) -> Text {
  groups = Plan.new(books, 0).groups.map(group => {
    group.turns.map((sale, turn) => "{sale}@{group.start + turn * 15}").join(" ")
  })

  groups.join(" | ")
}

test "buyers who need their proceeds close together, from the bottom up" {
  expect schedule(row("rppp")) == "0@0 1@15 2@30"
}

test "a gap splits the chain, and the part above waits for the proceeds" {
  expect schedule(row("rpPpp")) == "0@0 1@15 | 2@30 3@45"
}

test "a buyer with the cash splits the chain, and buys before it sells" {
  expect schedule(row("rprp")) == "2@0 | 0@15 1@30"
}

test "with both the cash and a gap, neither part waits" {
  expect schedule(row("rRp")) == "0@0 | 1@0"
}

test "a ring starts at each buyer who has the cash" {
  expect schedule(row("rr", is_ring: true)) == "0@0 1@0"
  expect schedule(row("prpr", is_ring: true)) == "1@0 3@0 0@15 2@15"
}

test "a ring in which nobody has the cash is a circle" {
  groups = Plan.new(row(each("ppp", "PPP", "pPp"), is_ring: true), 0).groups
  expect groups.size == 1 and groups[0].is_circle
}
