// Looks for a way to beat a plain plan by moving open routings. The solver weighs keeping each one
// against all that its unit could do if it were waiting. Those that it moves are withdrawn, and go
// through the ledger with the plan's own units.
import server/row_ids { Id }
import ./access { Units }
import ./fields { Amount, Money, Time }
import ./ledger { Limits }
import ./outlook { Need, Outlook, Prospect }
import ./planner { Plan, Stock }
import ./problem { Problem }
import ./scoring
import ./unit { Unit }

pub data Replan {
  moved: List<Unit>,  // As they were before they moved.
  stock: Stock,       // The plan's. Those that moved are the last of its undecided units.
  plan: Plan,
  gain: Amount,
}

// `plain` is the plain plan for the stock's undecided units. The stock has none of the `open` ones,
// but the limits count what they've reserved. Returns none if the plain plan should stand.
pub fn replan(limits: Limits, stock: Stock, open: [Unit], plain: Plan, min_gain: Money) -> Replan? {
  require open.all(each => each.is_open())

  // It moves only open routings, so no started work, no goods on sale and no scrap that had lent.
  claim if result is some(better) {
    every moved in better.moved { open.has(moved) and is_free_to_move(moved) }
  }

  // Its plan routes just the plain plan's units and those, in what's left once they're withdrawn.
  claim if result is some(better) {
    better.stock.undecided.map(each => each.id)
        == (stock.undecided + better.moved).map(each => each.id)
      and better.plan.keeps_rules(limits.without(better.moved), better.stock)
  }

  // Those units expect more than they would have, by over min_gain for each move.
  claim if result is some(better) {
    cents(better.plan.routed) == cents(plain.routed) + cents(better.moved) + better.gain.units
      and better.gain.units > min_gain.units * better.moved.size
  }

  // It puts off no repair that this week's free hours could still take.
  claim if result is some(better) {
    every at in 0..better.moved.size {
      if better.moved[at].destination == :repair
          and better.plan.routed[stock.undecided.size + at].destination == :hold_for_bench {
        not limits.without(better.moved).has_hours_for(better.moved[at], better.plan.routed)
      }
    }
  }

  outlook = Outlook(limits.without(open))
  var chosen = choose(outlook, stock, open, plain, min_gain)
  var moved = List<Unit>(), taken = copy stock
  for at, prospect in chosen.split_off(stock.undecided.size) {
    if not prospect.routing.is_same_place(open[at].current_routing()) {
      moved.push(open[at])
      taken.undecided.push(open[at].withdrawn())
      chosen.push(prospect)
    } else if open[at].destination == :scrap {
      taken.scrapped.push(open[at])
    }
  }

  freed = limits.without(moved)
  plan = planner.follow(freed, outlook, taken, chosen)
  check_put_off(moved, plan.routed[stock.undecided.size..], freed.hours_left(plan.routed))
  gain = total_expected(plan.routed) - total_expected(plain.routed) - total_expected(moved)
  if gain.units <= min_gain.units * moved.size { return none }
  Replan { moved, stock: taken, plan, gain }
}

fn check_put_off(moved: [Unit], rerouted: [Unit], free_hours: Time) {
  require moved.size == rerouted.size
  claim every at in 0..moved.size {
    if moved[at].destination == :repair
        and rerouted[at].destination == :hold_for_bench
        and moved[at].condition.repair_hours is some(hours) {
      free_hours < hours
    }
  }

  for at, each in moved {
    if each.destination != :repair or rerouted[at].destination != :hold_for_bench { continue }
    if each.condition.repair_hours is some(hours) and hours <= free_hours {
      panic("the solver put off a repair that this week has the hours for")
    }
  }
}

spec fn is_free_to_move(routed: Unit) -> Bool {
  routed.stage is :routed
    and routed.started_on is none
    and routed.destination is not some(:restock | :clearance)
    and not (routed.destination == :scrap and routed.lent.size > 0)
}

spec fn cents(units: [Unit]) -> Int { units.sum(each => each.expected?.units else 0) }

fn total_expected(units: [Unit]) -> Amount {
  claim result.units == cents(units)

  units.sum(each => each.current_routing().expected)
}

// Returns the solver's pick for each undecided unit, and then for each open one.
fn choose(
  outlook: Outlook,
  stock: Stock,
  open: [Unit],
  plain: Plan,
  min_gain: Money,
) -> List<Prospect> {
  var problem =
    Problem(outlook, stock.scrapped, stock.undecided + open, scoring.replan_points_per_cent)
  sales =
    sales_after(plain, outlook, stock.at_bench + open.filter(each => each.destination == :repair))

  // The search starts from the plain plan.
  var start = List<Size>()
  for at, returned in stock.undecided {
    menu = problem.prospects(returned)
    start.push(position(menu, plain.chosen[at]))
    problem.add(returned, menu)
  }

  for routed in open {
    staying = ways_to_stay(outlook, routed, sales, reserved_by(routed))
    problem.add(routed, staying + moves(routed, problem.prospects(routed), min_gain))
  }

  // These are started or left out, so their hours aren't among the supplies.
  for routed in stock.at_bench {
    problem.add_at_bench(ways_to_stay(outlook, routed, sales, needs: []))
  }

  // Each of those routings starts out kept, in the first of its ways to stay.
  start.grow_by(open.size + stock.at_bench.size, 0)
  problem.improve(start)
}

// A prospect's reluctance may differ from the plain plan's, since more allowances now have room.
fn position(menu: [Prospect], wanted: Prospect) -> Size {
  menu.find_where(each => each.routing == wanted.routing and each.needs == wanted.needs)
    else panic("a replan has all that its plain plan had")
}

fn moves(routed: Unit, take prospects: List<Prospect>, min_gain: Money) -> List<Prospect> {
  routing = routed.current_routing()
  prospects.retain(prospect => not prospect.routing.is_same_place(routing))
  for edit prospect in prospects {
    prospect.must_gain_over = min_gain
    if routing.destination is :repair and prospect.routing.destination is :hold_for_bench {
      prospect.puts_off = routed.condition.repair_hours
    }
  }

  prospects
}

// ## Staying

// How each unit at the bench would be sold, once it's repaired.
type Sales = Map<Id<Units>, Prospect>

// Shares out the shelf room that the plain plan leaves. Those that expect most get the best of it.
fn sales_after(plain: Plan, outlook: Outlook, at_bench: [Unit]) -> Sales {
  var room = outlook.supplies(), sales = Sales()
  for prospect in plain.chosen {
    for (resource, amount) in prospect.needs { room[resource] -= amount }
  }

  for returned in at_bench.sorted_by(each => -each.current_routing().expected.units) {
    possible = outlook.prospects_after_repair(returned)
      .filter(sale => sale.needs.all(((resource, amount)) => amount <= room[resource]))
    best = possible.max_by(sale => sale.routing.expected) else panic("clearance needs nothing")
    for (resource, amount) in best.needs { room[resource] -= amount }
    sales[returned.id] = best
  }

  sales
}

// Returns the ways for a unit to keep its routing, with the plain plan's first. A repair has one
// for each later sale. It expects the same by any of them, so a sale that's worse than the plain
// plan left it has to make up for the loss, or its place on the shelf would look free to take.
fn ways_to_stay(outlook: Outlook, routed: Unit, sales: Sales, needs: [Need]) -> List<Prospect> {
  routing = routed.current_routing()
  planned = sales.get(routed.id) else return [Prospect { routing, needs }]
  outlook.prospects_after_repair(routed).sorted_by(sale => sale != planned).map(sale => {
    loss = planned.routing.expected - sale.routing.expected
    Prospect {
      routing,
      needs: needs + sale.needs,
      must_gain_over: if loss > 0 { loss } else { none },
    }
  })
}

fn reserved_by(open: Unit) -> List<Need> {
  if open.allowance_id is some(id) {
    return [(:credit(id), open.current_routing().expected.units)]
  }

  if open.destination == :repair and open.condition.repair_hours is some(hours) {
    return [(:bench(0), hours.units)]
  }

  []
}
