// Chooses where each unit goes. The solver picks among each one's prospects, and the ledger has the
// last word.
import ./ledger { Ledger, Limits }
import ./outlook { Outlook, Prospect }
import ./problem { Problem }
import ./scoring
import ./spares { Borrowing, Spares }
import ./unit { Unit }

pub data Stock {
  undecided: List<Unit>,
  at_bench: List<Unit> = [],  // These stay where they are, but will want shelf slots.
  scrapped: List<Unit> = [],  // These may lend accessories.
}

pub data Plan {
  scrapped: List<Unit>,    // The stock's scrapped units, in the same order, less what they've lent.
  routed: List<Unit>,      // Its undecided units, in the same order.
  chosen: List<Prospect>,  // What each of those is routed for.
  borrowings: List<Borrowing>,
}

// These hold whatever the solver picks, because a plan's units are the ledger's.
pub spec fn Plan.keeps_rules(self, limits: Limits, stock: Stock) -> Bool {
  limits.returns_fit(@scrapped + @routed)
    and limits.repairs_fit(@scrapped + @routed)
    and limits.restocks_fit(@scrapped + @routed)
    and @routed.size == stock.undecided.size
    and ledger.are_same_goods(stock.scrapped + stock.undecided, @scrapped + @routed)
    and (every at in 0..@scrapped.size {
      @scrapped[at].destination == stock.scrapped[at].destination
    })
    // Every unit gets a routing, and one that came in unsafe doesn't go out for sale.
    and (every routed in @routed { routed.destination is not none })
    and every at in 0..stock.undecided.size {
      if stock.undecided[at].condition.is_unsafe {
        @routed[at].destination is some(:vendor | :scrap)
      }
    }
}

pub fn plan(limits: Limits, stock: Stock) -> Plan {
  claim result.keeps_rules(limits, stock)

  outlook = Outlook(limits)
  follow(limits, outlook, stock, choose(outlook, stock))
}

// Routes each undecided unit by the prospect that was chosen for it, and moves the accessories that
// those need.
pub fn follow(limits: Limits, outlook: Outlook, stock: Stock, take chosen: List<Prospect>) -> Plan {
  require chosen.size == stock.undecided.size
  claim result.keeps_rules(limits, stock)

  // Those that were scrapped earlier come first, so that they lend first.
  var book = Ledger(limits, stock.scrapped + stock.undecided)
  var pool = Spares(outlook, book.units, spares.wanted(stock.undecided))

  // A unit has to be scrapped before it can lend.
  order = List
    .filled_by(chosen.size, at => at)
    .sorted_by(at => chosen[at].routing.destination is not :scrap)
  var borrowings = List<Borrowing>()
  for done, at in order {
    invariant every earlier in order[..done] {
      book.units[stock.scrapped.size + earlier].destination is not none
    }

    invariant every donor in 0..stock.scrapped.size {
      book.units[donor].destination == stock.scrapped[donor].destination
    }

    position = stock.scrapped.size + at
    if chosen[at].is_for_shelf { borrowings.append(pool.complete(edit book, position)) }
    if not book.route(position, chosen[at].routing) {
      panic("the ledger refused a routing that the solver chose")
    }
  }

  scrapped = copy book.units[..stock.scrapped.size]
  routed = copy book.units[stock.scrapped.size..]
  prove scrapped + routed == book.units
  prove ledger.are_same_goods(stock.scrapped + stock.undecided, scrapped + routed)
  prove every each in routed { each.destination is not none }
  Plan { scrapped, routed, chosen, borrowings }
}

// Returns the solver's pick for each undecided unit.
fn choose(outlook: Outlook, stock: Stock) -> List<Prospect> {
  var problem = Problem(outlook, stock.scrapped, stock.undecided, scoring.plan_points_per_cent)

  // Adding each menu as it's made scatters the solver's memory, and slows a large plan by a tenth.
  menus = stock.undecided.map(returned => problem.prospects(returned))
  for at, menu in take menus { problem.add(stock.undecided[at], menu) }
  for returned in stock.at_bench {
    problem.add_at_bench(outlook.prospects_after_repair(returned))
  }

  problem.solve()
}
