// Chooses where each unit goes. The solver picks among each one's prospects, and the ledger has the
// last word.
import ./ledger { Ledger, Limits }
import ./outlook { Need, Outlook, Prospect, Resource }
import ./packing { Choice, Item, Use }
import ./spares { Borrowing, Spares }
import ./unit { Unit }

pub data Stock {
  undecided: List<Unit>,
  at_bench: List<Unit> = [],  // These stay where they are, but will want shelf slots.
  scrapped: List<Unit> = [],  // These may lend accessories.
}

pub data Plan {
  scrapped: List<Unit>,  // The stock's scrapped units, in the same order, less what they've lent.
  routed: List<Unit>,    // Its undecided units, in the same order.
  borrowings: List<Borrowing>,
}

// These hold whatever the solver picks, because the units that it returns are the ledger's.
pub fn plan(limits: Limits, stock: Stock) -> Plan {
  claim limits.returns_fit(result.scrapped + result.routed)
  claim limits.repairs_fit(result.scrapped + result.routed)
  claim limits.restocks_fit(result.scrapped + result.routed)
  claim result.routed.size == stock.undecided.size
  claim ledger.are_same_goods(stock.scrapped + stock.undecided, result.scrapped + result.routed)

  // Every unit gets a routing, and one that came in unsafe doesn't go out for sale.
  claim every routed in result.routed { routed.destination is not none }
  claim every at in 0..stock.undecided.size {
    if stock.undecided[at].condition.is_unsafe {
      result.routed[at].destination is some(:vendor | :scrap)
    }
  }

  // Those that were scrapped earlier come first, so that they lend first.
  var book = Ledger(limits, stock.scrapped + stock.undecided)
  outlook = Outlook(limits)
  var pool = Spares(outlook, book.units, spares.wanted(stock.undecided))
  chosen = choose(outlook, stock, pool)

  // A unit has to be scrapped before it can lend.
  order = List
    .filled_by(chosen.size, at => at)
    .sorted_by(at => chosen[at].routing.destination is not :scrap)
  var borrowings = List<Borrowing>()
  for done, at in order {
    invariant every earlier in order[..done] {
      book.units[stock.scrapped.size + earlier].destination is not none
    }

    position = stock.scrapped.size + at
    if chosen[at].is_for_shelf { borrowings.append(pool.complete(edit book, position)) }
    if not book.route(position, chosen[at].routing) {
      panic("the ledger refused a routing that the solver chose")
    }
  }

  Plan {
    scrapped: copy book.units[..stock.scrapped.size],
    routed: copy book.units[stock.scrapped.size..],
    borrowings,
  }
}

// Returns the solver's pick for each undecided unit.
fn choose(outlook: Outlook, stock: Stock, pool: Spares) -> List<Prospect> {
  var supplies = outlook.supplies()
  pool.add_supplies(edit supplies)

  menus = stock.undecided.map(returned => outlook.prospects(returned, pool.can_complete(returned)))
  var problem = Problem {}
  for at, returned in stock.undecided {
    problem.add(menus[at], pool.kept_by(outlook, returned), pool.borrowed_by(returned))
  }

  for returned in stock.at_bench {
    problem.add(outlook.prospects_after_repair(returned), [], [])
  }

  picks = problem.solve(supplies)
  List.filled_by(menus.size, at => copy menus[at][picks[at]])
}

// The units' prospects in the solver's terms. It only hears of the resources that something needs.
type Problem { items: List<Item> = [], numbers: Map<Resource, Size> = Map() }

// Adds a unit, which also needs `kept` unless it's scrapped, and `borrowed` to reach the shelf.
fn Problem.add(edit self, prospects: [Prospect], kept: [Need], borrowed: [Need]) {
  (keeping, borrowing) = (@uses(kept), @uses(borrowed))
  var choices = List<Choice>()
  for prospect in prospects {
    var uses = @uses(prospect.needs)
    if prospect.is_for_shelf { uses.extend(borrowing) }
    if prospect.routing.destination is not :scrap { uses.extend(keeping) }
    choices.push(Choice { value: score(prospect, uses.size), uses })
  }

  @items.push(Item { choices })
}

fn Problem.uses(edit self, needs: [Need]) -> List<Use> {
  var uses = List<Use>()
  for (resource, amount) in needs {
    next = @numbers.size
    uses.push(Use { resource: @numbers.get_or_insert(resource, next), amount })
  }

  uses
}

// Returns the position of each unit's chosen prospect.
fn Problem.solve(self, supplies: Map<Resource, Int>) -> List<Size> {
  capacities =
    @numbers.map((resource, _) => supplies.get(resource) else panic("each need has a supply"))
  packing.solve(@items, capacities)
}

// A prospect's worth in hundredths of a cent. The fraction only breaks ties, and puts scrap last.
fn score(prospect: Prospect, resource_count: Size) -> Int {
  if prospect.routing.destination is :scrap { return 0 }
  100 * prospect.routing.expected.units + max(99 - prospect.reluctance - resource_count, 1)
}
