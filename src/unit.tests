import ./sample { graded, received, today, unsafe }

fn to(destination: Destination, expected: Money = 10) -> Routing {
  Routing {
    destination,
    expected,
    allowance_id: if destination is :vendor { Id<Allowances>(1) } else { none },
    week: if destination is :repair | :hold_for_shelf | :hold_for_bench { today } else { none },
  }
}

fn open_to(found: Condition) -> List<Destination> {
  Destination.all.filter(destination => {
    var fresh = received(found)
    fresh.route(to(destination), today)
  })
}

test "each condition has its own destinations" {
  expect open_to(graded(each(:like_new, :used))) == [:restock, :vendor, :clearance, :hold_for_shelf]
  expect open_to(graded(:like_new, ["cable"])) == [:vendor, :clearance]
  expect open_to(graded(:faulty)) == [:repair, :vendor, :clearance, :scrap, :hold_for_bench]
  expect open_to(graded(:broken)) == [:vendor, :scrap]
  expect open_to(unsafe(each(Grade.all))) == [:vendor, :scrap]
}

test "a unit keeps its routing until an inspection finds a change" {
  var camera = received(graded(:used))
  expect camera.route(to(:restock, 80), today)
  expect not camera.route(to(:clearance), today)
  camera.inspect(graded(:used))
  expect camera.destination == :restock

  camera.inspect(unsafe(:used))
  expect camera.stage is :waiting and camera.expected is none
  expect camera.route(to(:vendor, 50), today)
  expect camera.expected == some(50) and camera.first_expected == some(80)
}

test "an inspection ends a repair, even if the unit is no better" {
  var camera = received(graded(:faulty))
  expect camera.route(to(:repair), today)
  camera.inspect(graded(:faulty))
  expect camera.stage is :waiting
}

fn scrapped(take found: Condition) -> Unit {
  var donor = received(found)
  expect donor.route(to(:scrap), today)
  donor
}

test "an accessory leaves its donor, and completes just one other unit" {
  var donor = scrapped(graded(:broken))
  var first = received(graded(:used, ["cable"]))
  var second = received(graded(:used, ["cable"]))
  expect not donor.lend("charger", edit first)
  expect donor.lend("cable", edit first)
  expect donor.condition.missing == ["cable"] and first.condition.missing.is_empty()
  expect not donor.lend("cable", edit second)

  // An inspector who overlooks that it's gone doesn't bring it back.
  donor.inspect(graded(:broken))
  expect donor.condition.missing == ["cable"] and donor.destination == :scrap

  // Nor can it move on, when the unit that borrowed it is scrapped in turn.
  first.inspect(graded(:broken))
  expect first.route(to(:scrap), today)
  expect not first.lend("cable", edit second)
}

test "once a donor has borrowed what it lent, an inspector can correct a note that it's missing" {
  var camera = scrapped(graded(:broken)), other = scrapped(graded(:broken))
  var first = received(graded(:used, ["cable"]))
  expect camera.lend("cable", edit first)
  camera.inspect(graded(:used))
  expect other.lend("cable", edit camera)

  camera.inspect(graded(:used, ["cable"]))
  camera.inspect(graded(:used))
  expect camera.condition.missing.is_empty()
}

test "only a safe unit that's scrapped and still here lends, and only to its own product" {
  var lacking = received(graded(:used, ["cable"]))
  var disposed = scrapped(graded(:broken))
  disposed.settle(0)
  var donor = each(received(graded(:broken)), scrapped(unsafe(:broken)), disposed)
  expect not donor.lend("cable", edit lacking)

  var drill = Unit(Id<Units>(2), Id<Products>(2), :other, today, lacking.condition)
  var camera = scrapped(graded(:broken))
  expect not camera.lend("cable", edit drill)
}

test "the order of the missing accessories isn't a change" {
  var camera = received(graded(:used, ["charger", "cable"]))
  expect camera.route(to(:clearance), today)
  camera.inspect(graded(:used, each(["cable", "charger"], ["charger", "cable"])))
  expect camera.destination == :clearance
}

fn held_until(days: Int) -> Routing {
  Routing { ..to(:hold_for_shelf), week: sample.in_days(days) }
}

test "a unit refuses a hold that ends after its limit, even as its first" {
  var camera = received(graded(:used))
  expect not camera.route(held_until(63), sample.in_days(6)) and camera.hold_limit is none
  expect camera.route(held_until(7), sample.in_days(6))
  camera.inspect(graded(:like_new))
  expect not camera.route(held_until(63), sample.in_days(49))
  expect camera.route(held_until(56), sample.in_days(49))
  expect camera.hold_limit == sample.in_days(56)
}
