// Chooses where each unit goes. The solver picks among each one's prospects, and the ledger has the
// last word.
import ./ledger { Credit, Ledger, Limits }
import ./outlook { Outlook, Prospect, Resource }
import ./packing { Choice, Item, Use }
import ./spares { Borrowing, Spares }
import ./unit { Unit }

pub data Stock {
  undecided: List<Unit>,
  at_bench: List<Unit> = [],  // These stay where they are, but will want shelf slots.
  scrapped: List<Unit> = [],  // These may lend accessories.
}

pub data Plan {
  scrapped: List<Unit>,  // The stock's scrapped units, in the same order, less what they've lent.
  routed: List<Unit>,    // Its undecided units, in the same order.
  borrowings: List<Borrowing>,
}

pub fn plan(outlook: Outlook, stock: Stock) -> Plan {
  // Those that were scrapped earlier come first, so that they lend first.
  var units = stock.scrapped + stock.undecided
  var pool = Spares(outlook, units, spares.wanted(stock.undecided))
  var supplies = outlook.supplies()
  pool.add_supplies(edit supplies)

  menus = stock.undecided.map(returned => pool.prospects(outlook, returned))
    + stock.at_bench.map(returned => outlook.prospects_after_repair(returned))
  picks = choose(menus, supplies)

  // A unit has to be scrapped before it can lend.
  order = List
    .filled_by(stock.undecided.size, at => at)
    .sorted_by(at => menus[at][picks[at]].routing.destination is not :scrap)
  var book = Ledger(limits(outlook)), borrowings = List<Borrowing>()
  for at in order {
    chosen = menus[at][picks[at]]
    position = stock.scrapped.size + at
    if chosen.is_for_shelf { borrowings.append(pool.complete(edit units, position)) }
    if not book.route(edit units[position], chosen.routing) {
      panic("the ledger refused a routing that the solver chose")
    }
  }

  routed = units.split_off(stock.scrapped.size)
  Plan { scrapped: units, routed, borrowings }
}

// Returns the position of each unit's chosen prospect.
fn choose(menus: [List<Prospect>], supplies: Map<Resource, Int>) -> List<Size> {
  // The solver only hears of the resources that something needs.
  var numbers = Map<Resource, Size>(), items = List<Item>()
  for menu in menus {
    var choices = List<Choice>()
    for prospect in menu {
      var uses = List<Use>()
      for (resource, amount) in prospect.needs {
        next = numbers.size
        uses.push(Use { resource: numbers.get_or_insert(resource, next), amount })
      }

      choices.push(Choice { value: score(prospect), uses })
    }

    items.push(Item { choices })
  }

  capacities =
    numbers.map((resource, _) => supplies.get(resource) else panic("each need has a supply"))
  packing.solve(items, capacities)
}

// A prospect's worth in hundredths of a cent. The fraction only breaks ties, and puts scrap last.
fn score(prospect: Prospect) -> Int {
  if prospect.routing.destination is :scrap { return 0 }
  100 * prospect.routing.expected.units + max(99 - prospect.reluctance - prospect.needs.size, 1)
}

fn limits(outlook: Outlook) -> Limits {
  var limits = Limits {
    today: outlook.today,
    bench_hours: outlook.hours_in(0),
    credits: Map(),
    shelf_room: Map(),
  }

  for id, goods in outlook.goods {
    limits.shelf_room[id] = goods.openings[0]
    for allowance in goods.allowances {
      limits.credits[allowance.id] = Credit { left: allowance.left(), deadline: allowance.deadline }
    }
  }

  limits
}
