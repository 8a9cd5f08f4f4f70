import ./access { Units }
import ./fields { Money }
import ./unit { Condition }

const monday = Date { year: 2027, month: 3, day: 1 }
const wednesday = Date { year: 2027, month: 3, day: 3 }

fn ledger_on(today: Date) -> Ledger {
  Ledger(Limits {
    today,
    bench_hours: 3,
    credits: Map.of_pairs([(Id<Allowances>(1), Credit { left: 100, deadline: wednesday })]),
    shelf_room: Map.of_pairs([(Id<Products>(1), 2)]),
  })
}

// Routes a new unit, which is faulty if it has repair hours.
fn Ledger.accepts(
  edit self,
  routing: Routing,
  repair_hours: Hours? = none,
  product_id: Int = 1,
) -> Bool {
  grade = if repair_hours is none { unit.Grade.used } else { :faulty }
  condition = Condition { grade, is_unsafe: false, missing: [], repair_hours }
  var fresh = Unit(Id<Units>(@routed.size), Id<Products>(product_id), :other, monday, condition)
  @route(edit fresh, routing)
}

fn to_vendor(expected: Money, id: Int = 1) -> Routing {
  Routing { destination: :vendor, expected, allowance_id: Id<Allowances>(id) }
}

test "an allowance can be used to its last cent and on its last day, and no further" {
  var ledger = ledger_on(wednesday)
  expect ledger.accepts(to_vendor(60))
  expect not ledger.accepts(to_vendor(40.01))
  expect not ledger.accepts(to_vendor(1, id: 2))
  expect ledger.accepts(to_vendor(40))

  var late = ledger_on(Date { year: 2027, month: 3, day: 4 })
  expect not late.accepts(to_vendor(1))
}

test "this week's bench can be filled, and no more" {
  var ledger = ledger_on(wednesday)
  repair = Routing { destination: :repair, expected: 70, week: monday }
  expect not ledger.accepts(Routing { ..repair, week: Date { year: 2027, month: 3, day: 8 } }, 1)
  expect ledger.accepts(repair, 2)
  expect not ledger.accepts(repair, 1.01)
  expect ledger.accepts(repair, 1)
}

test "a shelf can be filled, and no more" {
  var ledger = ledger_on(monday)
  restock = Routing { destination: :restock, expected: 80 }
  expect not ledger.accepts(restock, repair_hours: 1)
  expect not ledger.accepts(restock, product_id: 2)
  for _ in 0..2 { expect ledger.accepts(restock) }
  expect not ledger.accepts(restock)
}
