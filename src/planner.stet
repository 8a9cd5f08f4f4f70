// Chooses where each unit goes. The solver picks among each one's prospects, and the ledger has the
// last word.
import ./ledger { Credit, Ledger, Limits }
import ./outlook { Outlook, Prospect, Resource }
import ./packing { Choice, Item, Use }
import ./unit { Unit }

pub data Stock {
  undecided: List<Unit>,
  at_bench: List<Unit> = [],  // These stay where they are, but will want shelf slots.
}

pub data Plan {
  routed: List<Unit>,  // Each undecided unit, in the same order.
}

pub fn plan(outlook: Outlook, stock: Stock) -> Plan {
  menus = stock.undecided.map(returned => outlook.prospects(returned))
    + stock.at_bench.map(returned => outlook.prospects_after_repair(returned))
  picks = choose(menus, outlook.supplies())

  var book = Ledger(limits(outlook)), units = copy stock.undecided
  for at, edit returned in units {
    if not book.route(edit returned, menus[at][picks[at]].routing) {
      panic("the ledger refused a routing that the solver chose")
    }
  }

  Plan { routed: book.routed }
}

// Returns the position of each unit's chosen prospect.
fn choose(menus: [List<Prospect>], supplies: Map<Resource, Int>) -> List<Size> {
  // The solver only hears of the resources that something needs.
  var numbers = Map<Resource, Size>(), items = List<Item>()
  for menu in menus {
    var choices = List<Choice>()
    for prospect in menu {
      var uses = List<Use>()
      for (resource, amount) in prospect.needs {
        next = numbers.size
        uses.push(Use { resource: numbers.get_or_insert(resource, next), amount })
      }

      choices.push(Choice { value: score(prospect), uses })
    }

    items.push(Item { choices })
  }

  capacities =
    numbers.map((resource, _) => supplies.get(resource) else panic("each need has a supply"))
  packing.solve(items, capacities)
}

// A prospect's worth in hundredths of a cent. The fraction only breaks ties, and puts scrap last.
fn score(prospect: Prospect) -> Int {
  if prospect.routing.destination is :scrap { return 0 }
  100 * prospect.routing.expected.units + max(99 - prospect.reluctance - prospect.needs.size, 1)
}

fn limits(outlook: Outlook) -> Limits {
  var limits = Limits {
    today: outlook.today,
    bench_hours: outlook.hours_in(0),
    credits: Map(),
    shelf_room: Map(),
  }

  for id, goods in outlook.goods {
    limits.shelf_room[id] = goods.openings[0]
    for allowance in goods.allowances {
      limits.credits[allowance.id] = Credit { left: allowance.left(), deadline: allowance.deadline }
    }
  }

  limits
}
