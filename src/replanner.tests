// The camera is sample.tests's: it restocks at 100 like new and 80 used, clears at 40, 30 or 10 if
// it's faulty, and loses 10% a week. The vendor pays 50.
import random
import ./access { Products }
import ./fields { Accessories, Time }
import ./sample { Center, Listing, faulty, graded }
import ./unit { Condition, Grade }

// A center's units. It stands in for the database.
type Floor { center: Center, units: List<Unit> = [] }

fn Floor.receive(edit self, conditions: [Condition]) {
  for found in conditions { @units.push(sample.received(found, @units.size + 1)) }
}

fn Floor.limits(self) -> Limits {
  var limits = @center.limits()
  for each in @units {
    if each.allowance_id is some(id) {
      limits.allowances[id].used += each.current_routing().expected
    }

    if each.destination == :restock { limits.products[Id<Products>(1)].on_shelf += 1 }
    if each.destination == :repair {
      limits.bench[sample.today].used += each.condition.repair_hours else panic("it's faulty")
    }
  }

  limits
}

fn stock_of(units: [Unit]) -> Stock {
  Stock {
    undecided: units.filter(each => each.is_undecided()),
    at_bench: units.filter(each => each.destination == :repair),
    scrapped: units.filter(each => each.destination == :scrap),
  }
}

fn Floor.save(edit self, made: Plan) {
  for each in made.scrapped + made.routed {
    at = @units.find_where(stored => stored.id == each.id) else panic("it was received")
    @units[at] = each
  }
}

fn Floor.plan(edit self, arriving: [Condition]) {
  @receive(arriving)
  @save(planner.plan(@limits(), stock_of(@units)))
}

// Returns the gain, and how many units moved. It weighs the first `max_open` open routings.
fn Floor.replan(
  edit self,
  arriving: [Condition],
  min_gain: Money = 0,
  max_open: Size = 5_000,
) -> (Amount, Int) {
  @receive(arriving)
  plain = planner.plan(@limits(), stock_of(@units))
  all_open = @units.filter(each => each.is_open())
  open = all_open.first_items(max_open)
  others = @units.filter(each => not open.has(each))
  better = replan(@limits(), stock_of(others), open, plain, min_gain) else {
    @save(plain)
    return (0, 0)
  }

  @save(better.plan)
  (better.gain, better.moved.size)
}

fn Floor.routings(self) -> List<Text> {
  @units.map(each => "{each.current_routing().destination.name} {each.current_routing().expected}")
}

const no_shelf = Listing { shelf_slots: 0 }
const one_slot = Listing { shelf_slots: 1, weekly_sales: 0 }

test "a return isn't moved to an allowance that ends sooner, but is for more credit" {
  var floor = Floor { center: Center { allowances: [(60, 9)] } }
  floor.plan([graded(:broken), graded(:broken)])
  floor.center.allowances.push((200, 1))
  expect floor.replan([]) == (50, 1)

  // The other return would gain too, if it could have the first one's place.
  floor.center.listing.vendor_credit = 61
  expect floor.replan([]) == (11, 1)
  expect floor.routings().sorted() == ["vendor 50.00", "vendor 61.00"]
}

test "a repair is weighed at what it expects, though prices have since fallen" {
  var floor = Floor { center: Center { free_hours: [1] } }
  floor.plan([faulty(1), graded(:broken)])
  floor.center.listing.prices = sample.usual_prices.after(9)
  floor.center.allowances.push((100, 1))
  expect floor.replan([]) == (50, 1)
  expect floor.routings() == ["repair 72.00", "vendor 50.00"]
}

test "a repair's place on the shelf only goes to a unit that gains more by it" {
  is_like_new = each(false, true)
  var floor = Floor { center: Center { listing: no_shelf, free_hours: [1], allowances: [(50, 1)] } }
  floor.plan([graded(if is_like_new { :like_new } else { :used })])
  floor.center.listing = Listing { ..one_slot, vendor_credit: 0 }
  floor.plan([faulty(1)])
  if each(false, true) { floor.units[1].start(:repair, sample.today, none) }

  // The repair would lose 45 in clearance.
  expect floor.replan([]) == if is_like_new { (50, 1) } else { (0, 0) }
  expect floor.routings()[1] == "repair 72.00"
}

test "a repair isn't put back a week just so that one like it can expect more" {
  var floor = Floor { center: Center { listing: Listing { shelf_slots: 1 }, free_hours: [2] } }
  floor.plan([faulty(1)])
  expect floor.replan([faulty(1)]) == (0, 0)
}

test "a repair that was booked for clearance has no place on the shelf to give up" {
  var floor = Floor { center: Center { listing: one_slot, free_hours: [2, 2] } }
  floor.plan([faulty(1), faulty(1)])
  expect floor.routings().sorted() == ["repair 27.00", "repair 72.00"]
  if each(false, true) { floor.units.reverse() }
  expect floor.replan([]) == (0, 0)
}

test "scrap that's kept can lend, and scrap that moves can't" {
  var floor = Floor { center: Center {} }
  floor.plan([graded(:broken), graded(:broken)])
  floor.center.allowances.push((100, 1))
  expect floor.replan([graded(:like_new, ["cable"]), graded(:like_new, ["charger"])]) == (50, 1)
  for each in floor.units[..2] {
    expect each.lent.size == if each.destination == :scrap { 2 } else { 0 }
  }
}

test "a unit that moves can borrow, or be scrapped to lend" {
  var floor = Floor {
    center: Center {
      listing: Listing { ..no_shelf, vendor_credit: 41 },
      free_hours: [1],
      allowances: [(41, 1)],
    },
  }

  floor.plan([graded(:like_new, ["cable"])])
  floor.plan([faulty(1)])
  expect floor.routings() == ["vendor 41.00", "repair 27.00"]
  floor.center.listing.shelf_slots = 1
  expect floor.replan([]) == (32, 2)
  expect floor.routings() == ["restock 100.00", "scrap 0.00"] and floor.units[1].lent == ["cable"]
}

test "a cent is worth any number of moves, and nothing moves for less" {
  var floor = Floor { center: Center { allowances: [(1_500.01, 1)] } }
  floor.plan(List.filled(30, graded(:broken)))
  floor.center.listing.vendor_credit = 1_500
  expect floor.replan([graded(:broken)]) == (0, 0)
  floor.center.listing.vendor_credit = 1_500.01
  expect floor.replan([]) == (0.01, 31)
}

test "the largest amounts are weighed to the cent" {
  var floor = Floor { center: Center { listing: Listing { vendor_credit: 1_000_000 } } }
  floor.plan(List.filled(30, graded(:broken)))
  floor.center.allowances.push((20_000_000, 1))
  expect floor.replan([], 1_000_000) == (0, 0)
  expect floor.replan([], 999_999.99) == (20_000_000, 20)
  floor.center.listing.vendor_credit = 999_999.99
  expect floor.replan(List.filled(30, graded(:broken)), each(0, 1_000_000)) == (0, 0)
}

// ## A slow model of a replan, in a center with no shelf

// It takes `amount` of a limit. Those are two allowances and then two bench weeks.
data Way { cents: Int, limit: Size = 0, amount: Int = 0, is_move: Bool, is_put_off: Bool = false }

fn ways(returned: Unit, listing: Listing) -> List<Way> {
  (credit, used) = (listing.vendor_credit, listing.prices.clearance_used.units)
  is_move = not returned.is_undecided()
  (grade, hours) = (returned.condition.grade, returned.condition.repair_hours?.units)
  var found = List<Way>()
  if is_move {
    cents = returned.current_routing().expected.units
    found.push(
      if returned.allowance_id is some(id) {
        Way { cents, limit: id.value - 1, amount: cents, is_move: false }
      } else if returned.destination == :repair and hours is some(amount) {
        Way { cents, limit: 2, amount, is_move: false }
      } else {
        Way { cents, is_move: false }
      }
    )

    if returned.destination == :clearance or returned.started_on is not none { return found }
  }

  found.push(Way { cents: [4_000, used, 1_000, 0][Int(grade)], is_move })
  for limit in 0..2 {
    if returned.allowance_id?.value == some(limit + 1) { continue }
    found.push(Way { cents: credit.units, limit, amount: credit.units, is_move })
  }

  if hours is some(amount) {
    is_booked = returned.destination == :repair
    if not is_booked {
      found.push(Way { cents: used * 90 / 100, limit: 2, amount, is_move })
    }

    found.push(Way { cents: used * 81 / 100, limit: 3, amount, is_move, is_put_off: is_booked })
  }

  found
}

// Returns the most cents after `min_gain`, and the fewest moves that reach it, as a negative
// number. `put_off` has the hours of the repairs that have been put off so far.
fn best(units: [List<Way>], room: [Int], min_gain: Money, put_off: [Int] = []) -> (Int, Int) {
  dead_end = (-1_000_000_000, 0)
  first = units.first() else {
    return if put_off.all(hours => room[2] < hours) { (0, 0) } else { dead_end }
  }

  outcomes = first.filter(way => way.amount <= room[way.limit]).map(way => {
    var left = copy room
    left[way.limit] -= way.amount
    hours: List<Int> = if way.is_put_off { [way.amount] } else { [] }
    (cents, moves) = best(units[1..], left, min_gain, put_off + hours)
    if way.is_move {
      (cents + way.cents - min_gain.units, moves - 1)
    } else {
      (cents + way.cents, moves)
    }
  })

  outcomes.max() else dead_end  // Started work has no other way.
}

fn random_conditions(edit rng: random.Rng, count: Size) -> List<Condition> {
  List.filled_by(count, _ => if rng.chance(0.4) {
    faulty(Time(rng.between(1, 3)))
  } else {
    graded(Grade.all[rng.below(4)])
  })
}

fn Floor.start_some(edit self, edit rng: random.Rng) {
  for edit each in @units {
    if each.destination is some(place) and place is :repair | :vendor and rng.chance(0.2) {
      each.start(place, sample.today, none)
    }
  }
}

test "a few units get the most gain after min_gain, by the fewest moves" {
  // At the last two, putting off a repair looks like a gain.
  clearance_used: Money = each(30, 35, 60)
  var rng = random.new(0)
  for _ in 0..300 {
    center = Center {
      listing: no_shelf,
      free_hours: [Time(rng.below(5)), Time(rng.below(3))],
      allowances: [(Amount(10 * rng.below(12)), 3), (0, rng.below(6))],
    }

    var floor = Floor { center }
    floor.plan(random_conditions(edit rng, 4))
    floor.start_some(edit rng)

    (credit, min_gain) = (Amount(10 * rng.between(2, 6)), Amount(10 * rng.below(3)))
    floor.center.listing.vendor_credit = credit
    floor.center.listing.prices.clearance_used = clearance_used
    floor.center.allowances[1].0 = Amount(10 * rng.below(8))
    floor.receive(random_conditions(edit rng, rng.below(4)))
    room =
      floor.center.allowances.map(each => each.0.units) + center.free_hours.map(each => each.units)
    wanted = best(floor.units.map(each => ways(each, floor.center.listing)), room, min_gain)
    (_, moves) = floor.replan([], min_gain)
    expect (total_expected(floor.units).units - moves * min_gain.units, -moves) == wanted
  }
}

// ## Centers with a shelf and accessories

fn random_arrivals(edit rng: random.Rng, count: Size) -> List<Condition> {
  names: Accessories = ["cable", "charger"]
  random_conditions(edit rng, count)
    .map(found => Condition { ..copy found, missing: names.filter(_ => rng.chance(0.2)) })
}

// It has had one plan. Since then some work was started, its terms changed and more units arrived.
fn random_floor(edit rng: random.Rng, planned: Size) -> Floor {
  center = Center {
    on_shelf: rng.below(5),
    free_hours: [Time(rng.below(2 * planned))],
    allowances: [(Amount(50 * rng.below(3)), 3)],
  }

  var floor = Floor { center }
  floor.plan(random_arrivals(edit rng, planned))
  floor.start_some(edit rng)

  floor.center.on_shelf = rng.below(3)
  floor.center.free_hours.push(Time(rng.below(planned)))
  floor.center.allowances.push((Amount(50 * rng.below(3)), 5))
  floor.center.listing.vendor_credit = Amount(10 * rng.between(3, 8))
  if rng.chance(0.5) {
    floor.center.listing.prices.restock_used = Amount(rng.between(40, 120))
  }

  if rng.chance(0.5) {
    floor.center.listing.prices.clearance_used = Amount(rng.between(15, 45))
  }

  floor.receive(random_arrivals(edit rng, rng.below(planned)))
  floor
}

test "wherever its limit falls, a replan routes its own units and keeps the routings left out" {
  set_time_limit(120s)
  var rng = random.new(1)
  for _ in 0..30 {
    before = random_floor(edit rng, 10)
    open = before.units.filter(each => each.is_open())
    for max_open in 0..=open.size {
      var floor = copy before
      _ = floor.replan([], max_open: max_open)
      expect floor.units.all(each => each.stage is :routed)
      for kept in open[max_open..] {
        expect floor.units[kept.id.value - 1].routing() == kept.routing()
      }
    }
  }
}

test "after a replan, no unit waits for the bench while this week has the hours for it" {
  set_time_limit(120s)
  var rng = random.new(2), put_off = 0
  for _ in 0..100 {
    var floor = random_floor(edit rng, rng.between(2, 40))
    booked = floor.units.filter(each => each.destination == :repair).map(each => each.id)
    _ = floor.replan([], Amount(rng.below(3)))

    week = floor.limits().bench[sample.today]
    for held in floor.units.filter(each => each.destination == :hold_for_bench) {
      expect held.condition.repair_hours is some(hours) and week.used + hours > week.hours
      if booked.has(held.id) { put_off += 1 }
    }
  }

  expect put_off > 0
}
