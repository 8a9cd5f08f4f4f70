// Unless a test says otherwise, a camera restocks at 100 like new and 80 used, clears at 40, 30 or
// 10 if it's faulty, and loses 10% a week. The vendor pays 50. The shelf holds 2 and sells 1 a
// week.
import random
import ./fields { Accessories, Amount, Time }
import ./prices { Prices }
import ./sample { Center, Listing, faulty, graded, unsafe }
import ./unit { Condition, Grade }

fn numbered(conditions: [Condition], first: Int = 1) -> List<Unit> {
  List.filled_by(conditions.size, at => sample.received(conditions[at], first + at))
}

fn describe(routed: Unit) -> Text {
  destination = routed.destination else panic("it has no routing")
  "{destination.name} {routed.expected else panic("it has no routing")}"
}

fn outcomes(center: Center, conditions: [Condition]) -> List<Text> {
  plan(center.limits(), Stock { undecided: numbered(conditions) }).routed.map(describe)
}

const one_slot = Listing { shelf_slots: 1, weekly_sales: 0 }
const wide_shelf = Listing { shelf_slots: 50 }

test "with nothing scarce, each unit goes where it earns most" {
  center = Center { listing: wide_shelf, free_hours: [8] }
  conditions = [
    graded(:like_new),
    graded(:used, ["cable"]),
    faulty(1),
    graded(:broken, ["cable"]),
    unsafe(:like_new),
  ]
  expect outcomes(center, conditions)
    == ["restock 100.00", "clearance 30.00", "repair 72.00", "scrap 0.00", "scrap 0.00"]
  expect outcomes(center, []).is_empty()
}

test "a full shelf holds units back, until waiting costs more than clearance" {
  prices = Prices { ..sample.usual_prices, weekly_drop_percent: 30 }
  center = Center { listing: Listing { prices }, on_shelf: 2 }
  expect outcomes(center, List.filled(3, graded(:like_new))).sorted()
    == ["clearance 40.00", "hold_for_shelf 49.00", "hold_for_shelf 70.00"]
}

test "the last slot goes to the unit that gains most by it" {
  expect outcomes(Center { listing: one_slot }, [graded(:used), graded(:like_new)])
    == ["clearance 30.00", "restock 100.00"]
}

test "an allowance is spent on the units that have nothing better" {
  center = Center { listing: Listing { shelf_slots: 0 }, allowances: [(149.99, 0)] }
  expect outcomes(center, [graded(:like_new), faulty(1), unsafe(:used)])
    == ["clearance 40.00", "vendor 50.00", "vendor 50.00"]
}

test "the allowance that ends first is used first" {
  center = Center { allowances: [(500, 30), (500, 3), (500, -1)] }
  routed = plan(center.limits(), Stock { undecided: numbered([graded(:broken)]) }).routed
  expect routed[0].allowance_id?.value == some(2)
}

test "two short repairs beat one long one, which waits if a later week has the hours" {
  conditions = [faulty(4), faulty(2), faulty(2)]
  expect outcomes(Center { listing: wide_shelf, free_hours: [4] }, conditions)
    == ["clearance 10.00", "repair 72.00", "repair 72.00"]
  expect outcomes(Center { listing: wide_shelf, free_hours: [4, 0, 4] }, conditions)
    == ["hold_for_bench 58.32", "repair 72.00", "repair 72.00"]
}

test "nothing is repaired for a slot that a unit at the bench will need" {
  prices = Prices { ..sample.usual_prices, clearance_used: 5 }
  center = Center { listing: Listing { ..one_slot, prices }, free_hours: [8] }
  stock = Stock { undecided: numbered([faulty(1)]), at_bench: numbered([faulty(1)], 2) }
  expect plan(center.limits(), stock).routed.map(describe) == ["clearance 10.00"]
  expect outcomes(center, [faulty(1)]) == ["repair 72.00"]
}

test "repaired units go on sale no faster than the shelf can take them" {
  listing = Listing { shelf_slots: 1, vendor_credit: 60 }
  center = Center { listing, free_hours: [8], allowances: [(500, 0)] }

  // A third repair would have to wait until it sold for 58.32.
  expect outcomes(center, List.filled(4, faulty(1))).sorted()
    == ["repair 64.80", "repair 72.00", "vendor 60.00", "vendor 60.00"]
}

test "a few units get the best plan, even if they could be repaired in many weeks" {
  center = Center {
    listing: Listing { shelf_slots: 3, weekly_sales: 2, vendor_credit: 89 },
    on_shelf: 1,
    free_hours: [2, 1, 3, 2, 1, 0, 2, 2],
    allowances: [(137, 1), (97, 9)],
  }

  few = [
    faulty(1),
    faulty(3, ["cable", "charger"]),
    faulty(1, ["cable"]),
    faulty(1),
    graded(:broken),
  ]
  expect outcomes(center, few).sorted()
    == ["hold_for_bench 24.30", "repair 72.00", "repair 72.00", "vendor 89.00", "vendor 89.00"]
}

test "on a tie, a unit doesn't wait, isn't repaired and isn't scrapped" {
  steady = Listing { prices: Prices { ..sample.usual_prices, weekly_drop_percent: 0 } }
  expect outcomes(Center { listing: steady, free_hours: [1, 1] }, [graded(:used), faulty(1)])
    == ["restock 80.00", "repair 80.00"]

  worthless = Listing { vendor_credit: 0, prices: sample.usual_prices.after(500) }
  center = Center { listing: worthless, free_hours: [8], allowances: [(10, 1)] }
  expect outcomes(center, [graded(:used), faulty(1)]) == ["clearance 0.00", "clearance 0.00"]
}

fn loans(made: Plan) -> List<Text> {
  made.borrowings.map(
    each => "{each.accessory} from {each.donor_id.value} to {each.recipient_id.value}"
  )
}

test "a broken unit's accessories complete the units that gain most by them" {
  conditions = [
    graded(:used, ["cable"]),
    graded(:like_new, ["cable"]),
    graded(:used, ["charger"]),
    graded(:broken),
    unsafe(:broken),
  ]
  made = plan(Center { listing: wide_shelf }.limits(), Stock { undecided: numbered(conditions) })
  expect made.routed.map(describe)
    == ["clearance 30.00", "restock 100.00", "restock 80.00", "scrap 0.00", "scrap 0.00"]
  expect loans(made) == ["cable from 4 to 2", "charger from 4 to 3"]
  expect made.routed[3].condition.missing == ["cable", "charger"]
}

test "a unit that's worth something is scrapped only if its accessories are worth more" {
  lacking = [graded(:used, ["cable"]), faulty(1)]
  expect outcomes(Center {}, lacking) == ["restock 80.00", "scrap 0.00"]
  expect outcomes(Center { free_hours: [1] }, lacking) == ["clearance 30.00", "repair 72.00"]
  expect outcomes(Center { listing: Listing { shelf_slots: 0 } }, lacking)
    == ["clearance 30.00", "clearance 10.00"]

  // It takes two sales to outweigh the repair.
  expect outcomes(Center { free_hours: [1] }, lacking + [graded(:used, ["charger"])])
    == ["restock 80.00", "scrap 0.00", "restock 80.00"]
}

test "nothing is borrowed for a unit that would still be incomplete" {
  conditions = [graded(:like_new, ["cable", "charger"]), graded(:broken, ["charger"])]
  made = plan(Center {}.limits(), Stock { undecided: numbered(conditions) })
  expect describe(made.routed[0]) == "clearance 40.00" and made.borrowings.is_empty()
}

test "units that were scrapped earlier lend before another is scrapped" {
  limits = Center { free_hours: [1] }.limits()
  scrapped = plan(limits, Stock { undecided: numbered([graded(:broken)], 9) }).routed
  made = plan(limits, Stock { undecided: numbered([faulty(2), faulty(1, ["cable"])]), scrapped })
  expect made.routed.map(describe) == ["clearance 10.00", "repair 72.00"]
  expect loans(made) == ["cable from 9 to 2"]
  expect made.scrapped[0].lent == ["cable"]
}

test "any backlog gets a plan, and a unit that could be sold is only scrapped for its accessories" (
  seed: u32,
) {
  var rng = random.new(seed)
  center = Center {
    listing: Listing {
      shelf_slots: rng.below(4),
      weekly_sales: rng.below(3),
      vendor_credit: Amount(rng.below(90)),
    },
    on_shelf: rng.below(5),
    free_hours: [Time(rng.below(4)), Time(rng.below(4)), Time(rng.below(4))],
    allowances: [(Amount(rng.below(150)), rng.below(3) - 1), (Amount(rng.below(150)), 9)],
  }

  names: Accessories = ["cable", "charger"]
  conditions = List.filled_by(rng.below(14), _ => {
    Condition {
      ..graded(Grade.all[rng.below(4)], names.filter(_ => rng.chance(0.4))),
      is_unsafe: rng.chance(0.1),
    }
  })

  made = plan(center.limits(), Stock { undecided: numbered(conditions) })
  expect made.routed.map(routed => routed.id) == numbered(conditions).map(fresh => fresh.id)
  for routed in made.routed {
    expect routed.stage is :routed
    if routed.destination == :scrap and routed.lent.is_empty() {
      expect routed.condition.is_unsafe or routed.condition.grade is :broken
    }
  }
}

// Returns the week whose shelf price a unit is expected to earn, if it's bound for the shelf. A
// grade's usual prices are all different, in any weeks.
fn week_on_sale(routed: Unit) -> Int? {
  if routed.destination == :clearance { return none }
  List.filled_by(20, week => sample.usual_prices.after(week)).find_where(prices => {
    is_like_new = routed.condition.grade is :like_new
    routed.expected == if is_like_new { prices.restock_like_new } else { prices.restock_used }
  })
}

test "if a shelf sells as expected, it has room for each unit in the week that its plan expects" {
  listing = Listing { shelf_slots: each(1..=3), weekly_sales: each(0..=2) }
  center = Center { listing, on_shelf: each(0, 1, 4), free_hours: each([4], [1, 0, 0, 3]) }
  undecided = numbered(List.filled(each(0, 1), graded(:like_new)) + List.filled(4, faulty(1)))
  weeks = plan(center.limits(), Stock { undecided }).routed.filter_map(week_on_sale)

  var on_shelf = center.on_shelf
  for week in 0..20 {
    joining = weeks.count(each => each == week)
    on_shelf += joining
    expect joining == 0 or on_shelf <= listing.shelf_slots
    on_shelf = max(on_shelf - listing.weekly_sales, 0)
  }
}
