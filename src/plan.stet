// Works out which sales depend on which, which must close together, and how soon each could. It's
// worked out afresh whenever it's needed, since new figures or a closing can change it.
import graph { Graph }
import ./day { Minute, SaleId }
import ./ledger { Ledger, Turns }
import ./shortfalls { needs_own_sale }

pub type Need =
  | proceeds  // the buyer can't pay until its own sale has closed
  | home      // the seller hasn't agreed to a gap, so it needs its own purchase

pub data Link { need: Need, sale: SaleId }

// Open sales that all depend on each other, or one sale that can go ahead alone.
pub data Group {
  turns: Turns,           // in the order of closing
  is_circle: Bool,        // every buyer needs proceeds, so none can go first
  follows: List<SaleId>,  // sales outside the group that have to close before it starts
  start: Minute,          // the earliest that those should have closed
  length: Int,            // the minutes that it needs from there
}

pub data Plan {
  links: List<List<Link>>,  // what each sale still depends on
  groups: List<Group>,      // each comes after those that it follows
}

pub fn Group.first_sale(self) -> SaleId { @turns.keys()[0] }

pub fn Group.finish(self) -> Minute { @start + @length }

fn links_of(books: Ledger, sale: SaleId, keeps_its_turn: Bool = false) -> List<Link> {
  var links = List<Link>()
  if books.stages[sale] is not :open { return links }

  if books.day.buyer(sale).sale is some(own)
      and (keeps_its_turn or needs_own_sale(books, sale, own)) {
    links.push(Link { need: :proceeds, sale: own })
  }

  seller = books.day.seller(sale)
  if seller.purchase is some(purchase) and not seller.agrees_to_gap {
    links.push(Link { need: :home, sale: purchase })
  }

  links.retain(link => books.stages[link.sale] is not :closed(_))
  links
}

// The sales that still depend on this one directly.
pub fn dependents(books: Ledger, sale: SaleId) -> List<SaleId> {
  [books.day.buyer(sale).sale, books.day.seller(sale).purchase]
    .filter_map(other => other)
    .filter(other => links_of(books, other).any(link => link.sale == sale))
}

// The purchases that are `queued` wait for their proceeds even if they no longer need them.
pub fn Plan.new(books: Ledger, now: Minute, queued: Set<SaleId> = Set()) -> Plan {
  links = List.filled_by(books.stages.size, sale => links_of(books, sale, queued.has(sale)))
  components = Graph
    .of(links, (edges, own) => {
      for link in own { edges.add(link.sale) }
    })
    .strongly_connected_components()

  // When each sale should have closed, if nothing holds it up.
  var finishes = books.stages.map(stage => {
    if stage is :instructed(given) { max(now, given.due) } else { now }
  })

  var groups = List<Group>()
  for component in 0..components.count {
    if books.stages[Int(components.members(component)[0])] is not :open { continue }

    members = components.members(component).map(sale => SaleId(sale)).sorted()
    var follows = members
      .flat_map(sale => links[sale].map(link => link.sale))
      .filter(other => Int(components.labels[other]) != component)
    follows.dedup()  // In a swap, both of a sale's links lead to the same one.
    start = follows.map(other => finishes[other]).max() else now
    ordered = order_by_funding(members, links)
    is_circle = ordered.is_empty()
    turns = if is_circle { Map.of(members, sale => (sale, Size(0))) } else { ordered }

    var length = 0
    for sale, turn in turns {
      length = (turn + 1) * books.day.closing_time
      finishes[sale] = start + length
    }

    groups.push(Group { turns, is_circle, follows, start, length })
  }

  Plan { links, groups }
}

// Gives each sale the turn after the one that funds it. Returns no turns for a circle.
fn order_by_funding(members: [SaleId], links: [List<Link>]) -> Turns {
  inside = Set.of(members)
  var pays_for = Map<SaleId, SaleId>(), current = List<SaleId>()
  for sale in members {
    match links[sale].first_where(link => link.need is :proceeds and inside.has(link.sale)) {
      some(link) => pays_for[link.sale] = sale
      none => current.push(sale)
    }
  }

  var turns: Turns = Map(), turn: Size = 0
  while not current.is_empty() {
    for sale in current { turns[sale] = turn }
    current = current.filter_map(sale => pays_for.get(sale)).sorted()
    turn += 1
  }

  turns
}
