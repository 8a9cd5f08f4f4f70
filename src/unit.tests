import ./sample

const monday = Date { year: 2027, month: 3, day: 1 }

fn condition(grade: Grade, is_unsafe: Bool = false, missing: Accessories = []) -> Condition {
  Condition { grade, is_unsafe, missing, repair_hours: if grade is :faulty { 1 } else { none } }
}

fn received(take found: Condition) -> Unit {
  Unit(Id<Units>(1), Id<Products>(1), :defective, monday, found)
}

fn to(destination: Destination, expected: Money = 10) -> Routing {
  Routing {
    destination,
    expected,
    allowance_id: if destination is :vendor { Id<Allowances>(1) } else { none },
    week: if destination is :repair | :hold_for_shelf | :hold_for_bench { monday } else { none },
  }
}

fn open_to(found: Condition) -> List<Destination> {
  Destination.all.filter(destination => {
    var fresh = received(found)
    fresh.route(to(destination), monday)
  })
}

test "each condition has its own destinations" {
  expect open_to(condition(each(:like_new, :used)))
    == [:restock, :vendor, :clearance, :hold_for_shelf]
  expect open_to(condition(:like_new, missing: ["cable"])) == [:vendor, :clearance]
  expect open_to(condition(:faulty)) == [:repair, :vendor, :clearance, :scrap, :hold_for_bench]
  expect open_to(condition(:broken)) == [:vendor, :scrap]
  expect open_to(condition(each(Grade.all), is_unsafe: true)) == [:vendor, :scrap]
}

test "a unit keeps its routing until an inspection finds a change" {
  var camera = received(condition(:used))
  expect camera.route(to(:restock, 80), monday)
  expect not camera.route(to(:clearance), monday)
  camera.inspect(condition(:used))
  expect camera.destination == :restock

  camera.inspect(condition(:used, is_unsafe: true))
  expect camera.stage is :waiting and camera.expected is none
  expect camera.route(to(:vendor, 50), monday)
  expect camera.expected == some(50) and camera.first_expected == some(80)
}

test "an inspection ends a repair, even if the unit is no better" {
  var camera = received(condition(:faulty))
  expect camera.route(to(:repair), monday)
  camera.inspect(condition(:faulty))
  expect camera.stage is :waiting
}

fn scrapped(take found: Condition) -> Unit {
  var donor = received(found)
  expect donor.route(to(:scrap), monday)
  donor
}

test "an accessory leaves its donor, and completes just one other unit" {
  var donor = scrapped(condition(:broken))
  var first = received(condition(:used, missing: ["cable"]))
  var second = received(condition(:used, missing: ["cable"]))
  expect not donor.lend("charger", edit first)
  expect donor.lend("cable", edit first)
  expect donor.condition.missing == ["cable"] and first.condition.missing.is_empty()
  expect not donor.lend("cable", edit second)

  // An inspector who overlooks that it's gone doesn't bring it back.
  donor.inspect(condition(:broken))
  expect donor.condition.missing == ["cable"] and donor.destination == :scrap

  // Nor can it move on, when the unit that borrowed it is scrapped in turn.
  first.inspect(condition(:broken))
  expect first.route(to(:scrap), monday)
  expect not first.lend("cable", edit second)
}

test "once a donor has borrowed what it lent, an inspector can correct a note that it's missing" {
  var camera = scrapped(condition(:broken)), other = scrapped(condition(:broken))
  var first = received(condition(:used, missing: ["cable"]))
  expect camera.lend("cable", edit first)
  camera.inspect(condition(:used))
  expect other.lend("cable", edit camera)

  camera.inspect(condition(:used, missing: ["cable"]))
  camera.inspect(condition(:used))
  expect camera.condition.missing.is_empty()
}

test "only a safe unit that's scrapped and still here lends, and only to its own product" {
  var lacking = received(condition(:used, missing: ["cable"]))
  var disposed = scrapped(condition(:broken))
  disposed.settle(0)
  var donor =
    each(received(condition(:broken)), scrapped(condition(:broken, is_unsafe: true)), disposed)
  expect not donor.lend("cable", edit lacking)

  var drill = Unit(Id<Units>(2), Id<Products>(2), :other, monday, lacking.condition)
  var camera = scrapped(condition(:broken))
  expect not camera.lend("cable", edit drill)
}

test "the order of the missing accessories isn't a change" {
  var camera = received(condition(:used, missing: ["charger", "cable"]))
  expect camera.route(to(:clearance), monday)
  camera.inspect(condition(:used, missing: each(["cable", "charger"], ["charger", "cable"])))
  expect camera.destination == :clearance
}

fn held_until(days: Int) -> Routing {
  Routing { ..to(:hold_for_shelf), week: sample.in_days(days) }
}

test "a unit refuses a hold that ends after its limit, even as its first" {
  var camera = received(condition(:used))
  expect not camera.route(held_until(63), sample.in_days(6)) and camera.hold_limit is none
  expect camera.route(held_until(7), sample.in_days(6))
  camera.inspect(condition(:like_new))
  expect not camera.route(held_until(63), sample.in_days(49))
  expect camera.route(held_until(56), sample.in_days(49))
  expect camera.hold_limit == sample.in_days(56)
}
