import ./access { Units, Vendors }
import ./fields { Hours }
import ./sample { Center, Listing, faulty, graded }

const monday = sample.today
const wednesday = Date { year: 2027, month: 3, day: 3 }

// Earlier plans have left 100 of the first allowance, 3 bench hours and 2 slots. The second
// allowance is another vendor's.
fn limits_on(today: Date) -> Limits {
  center = Center {
    listing: Listing { shelf_slots: 7 },
    on_shelf: 5,
    free_hours: [8, 8],
    allowances: [(130, 2), (500, 2)],
  }

  var limits = Limits { ..center.limits(), today }
  limits.allowances[Id<Allowances>(1)].used = 30
  limits.allowances[Id<Allowances>(2)].vendor_id = Id<Vendors>(2)
  limits.bench[monday].used = 5
  limits
}

// Three units that work, one of an unknown product, and then faulty ones that need these hours.
fn ledger_of(take limits: Limits, repair_hours: List<Hours> = []) -> Ledger {
  var units = List.filled_by(3, at => sample.received(graded(:used), at + 1))
  units.push(Unit(Id<Units>(4), Id<Products>(2), :other, monday, graded(:used)))
  for hours in repair_hours { units.push(sample.received(faulty(hours), units.size + 1)) }
  Ledger(limits, units)
}

const unknown_product = 3
const first_faulty = 4

fn to_vendor(expected: Money, id: Int = 1) -> Routing {
  Routing { destination: :vendor, expected, allowance_id: Id<Allowances>(id) }
}

test "an allowance can be used to its last cent and on its last day, and no further" {
  var ledger = ledger_of(limits_on(wednesday))
  for at in 0..2 { expect ledger.route(at, to_vendor(50)) }
  expect not ledger.route(2, to_vendor(50))

  var limits = limits_on(wednesday)
  limits.allowances[Id<Allowances>(1)].used = 30.01
  var short = ledger_of(limits)
  expect short.route(0, to_vendor(50))
  expect not short.route(1, to_vendor(50))

  var late = ledger_of(limits_on(Date { year: 2027, month: 3, day: 4 }))
  expect not late.route(0, to_vendor(50))
}

test "a return is for its product's credit, on an allowance of its own vendor's" {
  var ledger = ledger_of(limits_on(monday))
  expect not ledger.route(0, to_vendor(each(0, 49.99, 50.01)))
  expect not ledger.route(0, to_vendor(50, id: each(2, 3)))
  expect not ledger.route(unknown_product, to_vendor(50))
}

test "this week's bench can be filled, and no more" {
  var ledger = ledger_of(limits_on(wednesday), [2, 1.01, 1])
  repair = Routing { destination: :repair, expected: 70, week: monday }
  expect not ledger.route(first_faulty, Routing { ..repair, week: sample.in_days(7) })
  expect ledger.route(first_faulty, repair)
  expect not ledger.route(first_faulty + 1, repair)
  expect ledger.route(first_faulty + 2, repair)

  unstaffed = sample.in_days(14)
  var later = ledger_of(limits_on(unstaffed), [0.01])
  expect not later.route(first_faulty, Routing { ..repair, week: unstaffed })
}

test "a shelf can be filled, and no more" {
  var ledger = ledger_of(limits_on(monday), [1])
  restock = Routing { destination: :restock, expected: 80 }
  expect not ledger.route(first_faulty, restock)
  expect not ledger.route(unknown_product, restock)
  for at in 0..2 { expect ledger.route(at, restock) }
  expect not ledger.route(2, restock)
}
