import ./access { Units, Vendors }
import ./fields { Hours }
import ./sample { Center, Listing }
import ./unit { Condition }

const monday = Date { year: 2027, month: 3, day: 1 }
const wednesday = Date { year: 2027, month: 3, day: 3 }

// Earlier plans have left 100 of the first allowance, 3 bench hours and 2 slots. The second
// allowance is another vendor's.
fn limits_on(today: Date) -> Limits {
  center = Center {
    listing: Listing { shelf_slots: 7 },
    on_shelf: 5,
    free_hours: [8, 8],
    allowances: [(130, 2), (500, 2)],
  }

  var limits = Limits { ..center.limits(), today }
  limits.allowances[Id<Allowances>(1)].used = 30
  limits.allowances[Id<Allowances>(2)].vendor_id = Id<Vendors>(2)
  limits.bench[monday].used = 5
  limits
}

fn ledger_on(today: Date) -> Ledger { Ledger(limits_on(today)) }

// Routes a new unit, which is faulty if it has repair hours.
fn Ledger.accepts(
  edit self,
  routing: Routing,
  repair_hours: Hours? = none,
  product_id: Int = 1,
) -> Bool {
  grade = if repair_hours is none { unit.Grade.used } else { :faulty }
  condition = Condition { grade, is_unsafe: false, missing: [], repair_hours }
  var fresh = Unit(Id<Units>(@routed.size), Id<Products>(product_id), :other, monday, condition)
  @route(edit fresh, routing)
}

fn to_vendor(expected: Money, id: Int = 1) -> Routing {
  Routing { destination: :vendor, expected, allowance_id: Id<Allowances>(id) }
}

test "an allowance can be used to its last cent and on its last day, and no further" {
  var ledger = ledger_on(wednesday)
  for _ in 0..2 { expect ledger.accepts(to_vendor(50)) }
  expect not ledger.accepts(to_vendor(50))

  var limits = limits_on(wednesday)
  limits.allowances[Id<Allowances>(1)].used = 30.01
  var short = Ledger(limits)
  expect short.accepts(to_vendor(50))
  expect not short.accepts(to_vendor(50))

  var late = ledger_on(Date { year: 2027, month: 3, day: 4 })
  expect not late.accepts(to_vendor(50))
}

test "a return is for its product's credit, on an allowance of its own vendor's" {
  var ledger = ledger_on(monday)
  expect not ledger.accepts(to_vendor(each(0, 49.99, 50.01)))
  expect not ledger.accepts(to_vendor(50, id: each(2, 3)))
  expect not ledger.accepts(to_vendor(50), product_id: 2)
}

test "this week's bench can be filled, and no more" {
  var ledger = ledger_on(wednesday)
  repair = Routing { destination: :repair, expected: 70, week: monday }
  expect not ledger.accepts(Routing { ..repair, week: Date { year: 2027, month: 3, day: 8 } }, 1)
  expect ledger.accepts(repair, 2)
  expect not ledger.accepts(repair, 1.01)
  expect ledger.accepts(repair, 1)

  unstaffed = sample.in_days(14)
  var later = ledger_on(unstaffed)
  expect not later.accepts(Routing { ..repair, week: unstaffed }, 0.01)
}

test "a shelf can be filled, and no more" {
  var ledger = ledger_on(monday)
  restock = Routing { destination: :restock, expected: 80 }
  expect not ledger.accepts(restock, repair_hours: 1)
  expect not ledger.accepts(restock, product_id: 2)
  for _ in 0..2 { expect ledger.accepts(restock) }
  expect not ledger.accepts(restock)
}
