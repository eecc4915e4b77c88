import ./samples { row }

// Each group's sales, with the minute at which each could be instructed.
fn schedule(books: Ledger) -> Text {
  groups = Plan.new(books, 0).groups.map(group => {
    group.turns.map((sale, turn) => "{sale}@{group.start + turn * 15}").join(" ")
  })

  groups.join(" | ")
}

test "buyers who need their proceeds close together, from the bottom up" {
  expect schedule(row("rppp")) == "0@0 1@15 2@30"
}

test "a gap splits the chain, and the part above waits for the proceeds" {
  expect schedule(row("rpPpp")) == "0@0 1@15 | 2@30 3@45"
}

test "a buyer with the cash splits the chain, and buys before it sells" {
  expect schedule(row("rprp")) == "2@0 | 0@15 1@30"
}

test "with both the cash and a gap, neither part waits" {
  expect schedule(row("rRp")) == "0@0 | 1@0"
}

test "a ring starts at each buyer who has the cash" {
  expect schedule(row("rr", is_ring: true)) == "0@0 1@0"
  expect schedule(row("prpr", is_ring: true)) == "1@0 3@0 0@15 2@15"
}

test "a ring in which nobody has the cash is a circle" {
  groups = Plan.new(row(each("ppp", "PPP", "pPp"), is_ring: true), 0).groups
  expect groups.size == 1 and groups[0].is_circle
}

test "a sale that needs another in both ways follows it once" {
  expect Plan.new(row("Pr", is_ring: true), 0).groups.map(group => group.follows) == [[], [1]]
}

test "a sale that follows two others waits for the later of them" {
  // The last sale needs the second's proceeds, and its seller's purchase is the first.
  expect schedule(row("rpP", is_ring: true)) == "0@0 1@15 | 2@30"
}
