// Works a center at random for some weeks, in five mixes of steps, and checks its rules as it goes.
// The steps are in tallies.tests and planning.tests, and the checks between them in checks.tests.
import keys
import random
import server/scenarios { day }
import ../fields { Accessories, Amount, Time }
import ../prices { Prices }
import ../sample { Listing }
import ../scene { new_unit, new_vendor, skip, with_server }
import ../unit { Condition, Grade, Reason }
import ./checks { Check, check_period }
import ./planning { plan, replan }
import ./tallies { Seen, Tallies, all_units, days_after, today }

with scenarios
with Keys, keys.KeyChecks = scene.fake_keys()

const acme = 1
const bolt = 2

// The center has those two vendors, and nothing else.
fn with_tallies(steps: fn(edit Tallies)) {
  with_server(() => {
    expect new_vendor("Acme") == acme and new_vendor("Bolt") == bolt
    var tallies = Tallies {}
    steps(edit tallies)
  })
}

// Runs the `frequent` checks before each step, and all of them after the last.
fn Tallies.work(edit self, step_count: Int, frequent: [Check], step: fn(edit Tallies, [Seen])) {
  var units = List<Seen>()
  for _ in 0..step_count {
    for check in frequent { check.run(self, units) }
    step(edit self, units)
    units = all_units()
  }

  for check in Check.all { check.run(self, units) }
}

// ## Draws that the mixes share

fn random_condition(edit rng: random.Rng) -> Condition {
  grade = Grade.all[rng.below(4)]
  names: Accessories = ["cable", "charger"]
  Condition {
    grade,
    is_unsafe: rng.chance(0.15),
    missing: names.filter(_ => rng.chance(0.3)),
    repair_hours: if grade is :faulty { Time(1 + rng.below(2)) } else { none },
  }
}

// Picks a unit that the step is meant for, or now and then any unit.
fn pick(edit rng: random.Rng, units: [Seen], suits: fn(Seen) -> Bool) -> Seen? {
  if rng.chance(0.3) { rng.choice(units) } else { rng.choice(units.filter(suits)) }
}

fn Tallies.receive_one(edit self, edit rng: random.Rng) {
  found = random_condition(edit rng)
  @receive(rng.between(1, @goods.size), found, Reason.all[rng.below(3)])
}

fn Tallies.start_one(edit self, edit rng: random.Rng, units: [Seen]) {
  place = if rng.chance(0.5) { "repair" } else { "vendor" }
  @start(pick(edit rng, units, each => each.destination == place) else return, place)
}

// ## The usual mix

fn Tallies.usual_step(edit self, edit rng: random.Rng, units: [Seen]) {
  match rng.below(35) {
    0..=4 => plan(edit self, units)
    5..=8 => {
      seen = pick(
        edit rng,
        units,
        each => each.destination == "repair"
          or each.stage == "recalled"
          or not each.lent.is_empty(),
      ) else return
      @inspect(seen, random_condition(edit rng), units)
    }
    9..=10 => @ship(pick(edit rng, units, each => each.destination == "vendor") else return)
    11..=12 => {
      seen = pick(edit rng, units, each => each.is_on_shelf() or each.has_left()) else return
      @settle(seen, Amount.units(rng.below(10_000)))
    }
    13 => @withdraw(rng.choice(units) else return)
    14 => skip(day * rng.between(1, 7))
    15..=21 => @change_terms(edit rng, units)
    22..=23 => @start_one(edit rng, units)
    24..=26 => replan(edit self, units, Amount(5 * rng.below(3)))
    else => @receive_one(edit rng)
  }
}

test "the rules hold through weeks of random work" {
  set_time_limit(120s)
  var rng = random.new(each(0..12))
  with_tallies(tallies => {
    for (sku, vendor_id) in [("cam", acme), ("drill", acme), ("lamp", bolt)] {
      _ = tallies.add_product(vendor_id, Listing { sku })
    }

    tallies.set_hours(today(), 3, [])
    tallies.work(160, [:units, :limits, :reports], (now, units) => now.usual_step(edit rng, units))
    check_period(tallies, all_units())
  })
}

// ## Recalls

// The usual mix of steps seldom recalls a unit, and hardly ever twice.
fn Tallies.lending_step(edit self, edit rng: random.Rng, units: [Seen]) {
  found = random_condition(edit rng)
  match rng.below(16) {
    0..=3 => plan(edit self, units)
    4..=6 => {
      seen = rng.choice(units.filter(each => @has_borrowed(each))) else return
      @inspect(seen, found, units)
    }
    7..=8 => {
      seen = rng.choice(units.filter(each => not each.lent.is_empty())) else return
      @inspect(seen, Condition { ..found, is_unsafe: rng.chance(0.7) }, units)
    }
    9 => @settle(rng.choice(units) else return, Amount.units(rng.below(10_000)))
    10 => @set_hours(today().monday(), Time(rng.below(9)), units)
    11..=12 => _ = new_unit(1, sample.graded(:broken))
    else => {
      gaps: List<Accessories> = [["cable"], ["charger"], ["cable", "charger"]]
      _ = new_unit(1, Condition { ..found, is_unsafe: false, missing: gaps[rng.below(3)] })
    }
  }
}

test "the rules hold while units borrow from donors that turn out to be unsafe" {
  set_time_limit(120s)
  var rng = random.new(each(0..8))
  with_tallies(tallies => {
    _ = tallies.add_product(acme, Listing { shelf_slots: 9 })
    tallies.work(100, [:units, :recalls], (now, units) => now.lending_step(edit rng, units))
  })
}

// ## Long holds

// The usual mix of steps seldom lasts eight weeks. Here the shelf hardly sells, and the bench's
// hours keep being put off.
fn Tallies.waiting_step(edit self, edit rng: random.Rng, units: [Seen]) {
  found = Condition { ..random_condition(edit rng), is_unsafe: false, missing: [] }
  match rng.below(20) {
    0..=5 => plan(edit self, units)
    6..=9 => scenarios.move_clock(day * rng.between(1, 14))
    10..=12 => {
      week = days_after(today().monday(), 7 * rng.below(8))
      @set_hours(week, Time(rng.below(3)), units)
    }
    13..=14 => {
      seen =
        pick(edit rng, units, each => each.is_held() or each.destination == "repair") else return
      @inspect(seen, found, units)
    }
    15 => @withdraw(rng.choice(units) else return)
    16 => @settle(rng.choice(units) else return, Amount.units(rng.below(10_000)))
    else => _ = new_unit(1, found)
  }
}

test "the rules hold while units wait for months" {
  set_time_limit(120s)
  var rng = random.new(each(0..8))
  with_tallies(tallies => {
    prices = Prices { ..sample.usual_prices, weekly_drop_percent: 3 }
    _ = tallies.add_product(acme, Listing { shelf_slots: 1, prices })
    tallies.work(100, [:units], (now, units) => now.waiting_step(edit rng, units))
  })
}

// ## Starts and replans

// The usual mix of steps seldom has several units that want the same hours, credit or accessory.
fn Tallies.replanning_step(edit self, edit rng: random.Rng, units: [Seen]) {
  match rng.below(24) {
    0..=1 => plan(edit self, units)
    2..=6 => replan(edit self, units, Amount(5 * rng.below(3)))
    7..=9 => @start_one(edit rng, units)
    10 => @add_allowance(edit rng)
    11..=12 => @set_hours(today().monday(), Time(rng.between(2, 6)), units)
    13..=14 => @change_terms(edit rng, units)
    15 => scenarios.move_clock(day * rng.between(1, 5))
    16 => @withdraw(pick(edit rng, units, each => @started.has(each.id)) else return)
    17 => {
      seen =
        pick(edit rng, units, each => @started.has(each.id) or not each.lent.is_empty()) else return
      @inspect(seen, random_condition(edit rng), units)
    }
    18..=19 => _ = new_unit(1, sample.faulty(Time(rng.between(1, 3))))
    else => @receive_one(edit rng)
  }
}

test "the rules hold while work is started and replanned" {
  set_time_limit(120s)
  var rng = random.new(each(0..8))
  with_tallies(tallies => {
    _ = tallies.add_product(acme, Listing {})
    tallies.work(120, [:units, :limits], (now, units) => now.replanning_step(edit rng, units))
    expect tallies.moves > 0
  })
}

// ## Corrections

fn Tallies.condition_of(self, edit rng: random.Rng, product_id: Int) -> Condition {
  missing = @goods[product_id].accessories.filter(_ => rng.chance(0.4))
  Condition { ..random_condition(edit rng), missing }
}

// It dwells on the units that have lent, borrowed or been started.
fn Tallies.correcting_step(edit self, edit rng: random.Rng, units: [Seen]) {
  product_id = rng.between(1, @goods.size)
  found = @condition_of(edit rng, product_id)
  match rng.below(32) {
    0..=5 => plan(edit self, units)
    6 => replan(edit self, units, 0)
    7..=13 => {
      seen = pick(
        edit rng,
        units,
        each => @has_borrowed(each) or not each.lent.is_empty() or @started.has(each.id),
      ) else return
      @correct(seen, product_id, if rng.chance(0.1) { ["cable"] } else { found.missing }, units)
    }
    14..=17 => {
      seen = pick(edit rng, units, each => each.stage == "recalled" or not each.lent.is_empty())
        else return
      is_unsafe = not seen.lent.is_empty() and rng.chance(0.6)
      @inspect(seen, Condition { ..@condition_of(edit rng, seen.product_id), is_unsafe }, units)
    }
    18..=19 => @start_one(edit rng, units)
    20 => @ship(pick(edit rng, units, each => each.destination == "vendor") else return)
    21 => @settle(rng.choice(units) else return, Amount.units(rng.below(10_000)))
    22..=23 => @change_terms(edit rng, units)
    24 => scenarios.move_clock(day * rng.between(1, 5))
    25..=27 => _ = new_unit(product_id, sample.graded(:broken))
    else => _ = new_unit(product_id, Condition { ..found, is_unsafe: false })
  }
}

test "the rules hold while units are corrected, between products that share some accessories" {
  set_time_limit(120s)
  var rng = random.new(each(0..8))
  with_tallies(tallies => {
    kinds: List<(Text, Int, Accessories)> = [
      ("cam", acme, ["cable", "charger"]),
      ("drill", acme, ["bit", "charger"]),
      ("radio", bolt, ["antenna"]),
    ]
    for (sku, vendor_id, accessories) in kinds {
      id = tallies.add_product(vendor_id, Listing { sku, accessories })
      tallies.enter_prices(id, Prices { ..sample.usual_prices, restock_used: Amount(60 + 10 * id) })
    }

    tallies.set_hours(today(), 6, [])
    tallies.add_allowance(edit rng)
    tallies.work(140, Check.all, (now, units) => now.correcting_step(edit rng, units))
    expect tallies.loans.any(
      loan => tallies.corrected_to.has(loan.donor_id) or tallies.corrected_to.has(loan.recipient_id)
    )
  })
}
