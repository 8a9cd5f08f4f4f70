const monday = Date { year: 2027, month: 3, day: 1 }

fn condition(grade: Grade, is_unsafe: Bool = false, missing: Accessories = []) -> Condition {
  Condition { grade, is_unsafe, missing, repair_hours: if grade is :faulty { 1 } else { none } }
}

fn received(take found: Condition) -> Unit {
  Unit(Id<Units>(1), Id<Products>(1), :defective, monday, found)
}

fn to(destination: Destination, expected: Money = 10) -> Routing {
  Routing {
    destination,
    expected,
    allowance_id: if destination is :vendor { Id<Allowances>(1) } else { none },
    week: if destination is :repair | :hold_for_shelf | :hold_for_bench { monday } else { none },
  }
}

fn open_to(found: Condition) -> List<Destination> {
  Destination.all.filter(destination => {
    var fresh = received(found)
    fresh.route(to(destination))
  })
}

test "each condition has its own destinations" {
  expect open_to(condition(each(:like_new, :used)))
    == [:restock, :vendor, :clearance, :hold_for_shelf]
  expect open_to(condition(:like_new, missing: ["cable"])) == [:vendor, :clearance]
  expect open_to(condition(:faulty)) == [:repair, :vendor, :clearance, :scrap, :hold_for_bench]
  expect open_to(condition(:broken)) == [:vendor, :scrap]
  expect open_to(condition(each(Grade.all), is_unsafe: true)) == [:vendor, :scrap]
}

test "a unit keeps its routing until an inspection finds a change" {
  var camera = received(condition(:used))
  expect camera.route(to(:restock, 80))
  expect not camera.route(to(:clearance))
  camera.inspect(condition(:used))
  expect camera.destination == :restock

  camera.inspect(condition(:used, is_unsafe: true))
  expect camera.stage is :waiting and camera.expected is none
  expect camera.route(to(:vendor, 50))
  expect camera.expected == some(50) and camera.first_expected == some(80)
}

test "an inspection ends a repair, even if the unit is no better" {
  var camera = received(condition(:faulty))
  expect camera.route(to(:repair))
  camera.inspect(condition(:faulty))
  expect camera.stage is :waiting
}
