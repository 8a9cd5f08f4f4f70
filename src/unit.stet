// One returned unit, and each way that it can change. No other module can set its fields, so the
// claims on the type hold for every unit that's saved.
import json { Json }
import sql { Row }
import time { Date }
import server/row_ids { Id }
import ./access { Allowances, Products, Units }
import ./fields { Accessories, Accessory, Hours, Money }

// Why the customer sent it back.
pub type Reason =
  | changed_mind
  | wrong_item
  | not_as_described
  | damaged_in_transit
  | defective
  | other

pub Reason is Json
pub Reason is Row

// A faulty unit can be repaired, and a broken one can't.
pub type Grade = like_new | used | faulty | broken
pub Grade is Json
pub Grade is Row

// What an inspector found. None of the first three has a default, since leaving one out could put
// an unfit unit on sale.
pub data Condition is Json, Row {
  grade: Grade,
  is_unsafe: Bool,
  missing: Accessories,
  repair_hours: Hours? = none,
}
  where (@grade is :faulty) == (@repair_hours is not none) and @repair_hours != some(0),
    "must have repair_hours above 0 if it's faulty, and none otherwise"

// Whether it's fit to use, though it may lack accessories.
pub fn Condition.works(self) -> Bool { not @is_unsafe and @grade is :like_new | :used }

// A unit keeps the list in order, so that listing the same names in another order isn't a change.
fn Condition.set_missing(edit self, names: [Accessory]) {
  // allow(slow-guard): these are some of one product's accessories, so there are at most 20.
  @missing = names.sorted()
}

fn Condition.add_missing(edit self, names: [Accessory]) {
  @set_missing(@missing.filter(name => not names.has(name)) + names)
}

// A hold reserves nothing, and the next plan decides afresh.
pub type Destination =
  | restock
  | repair
  | vendor
  | clearance
  | scrap
  | hold_for_shelf
  | hold_for_bench

pub Destination is Json
pub Destination is Row

pub fn Destination.is_hold(self) -> Bool { self is :hold_for_shelf | :hold_for_bench }

// Where the floor has work that it can start.
pub type Work = Destination where it is :repair | :vendor, "must be repair or vendor"

pub fn Condition.may_go_to(self, destination: Destination) -> Bool {
  match destination {
    :restock | :hold_for_shelf => @works() and @missing.is_empty()
    :repair | :hold_for_bench => not @is_unsafe and @grade is :faulty
    :clearance => not @is_unsafe and @grade is not :broken
    :vendor => true
    :scrap => not @works()
  }
}

// A plan's decision about one unit.
pub data Routing is Json {
  destination: Destination,
  expected: Money,
  allowance_id: Id<Allowances>? = none,
  week: Date? = none,  // The Monday of the week of its repair, or in which its hold should end.
}
  where (@destination is :vendor) == (@allowance_id is not none),
    (@destination is :repair | :hold_for_shelf | :hold_for_bench) == (@week is not none)

pub fn Routing.holds_past(self, limit: Date) -> Bool {
  @destination.is_hold() and @week is some(week) and week > limit
}

// Whether a unit could go from the one to the other without moving.
pub fn Routing.is_same_place(self, other: Routing) -> Bool {
  @destination == other.destination and @allowance_id == other.allowance_id
}

// A plan passes over a recalled unit. Only a vendor's return is shipped, and a unit is settled once
// its money is known.
pub type Stage = waiting | recalled | routed | shipped | settled
pub Stage is Json
pub Stage is Row

pub type Refusal =
  | has_left
  | not_routed
  | not_for_vendor
  | past_deadline
  | not_ready
  | wrong_destination
  | too_late
  | same_product

pub type Unit {
  pub readonly id: Id<Units>,
  pub readonly product_id: Id<Products>,
  pub readonly reason: Reason,
  pub readonly received_on: Date,
  pub readonly condition: Condition,

  // "Accessories", below, says how these four fit together with `condition.missing`.
  pub readonly lent: List<Accessory> = [],
  pub readonly borrowed: List<Accessory> = [],
  pub readonly to_replace: List<Accessory> = [],
  pub readonly foreign_to_product: List<Accessory> = [],

  pub readonly stage: Stage = :waiting,

  // These four are its Routing, while it has one.
  pub readonly destination: Destination? = none,
  pub readonly expected: Money? = none,
  pub readonly allowance_id: Id<Allowances>? = none,
  pub readonly week: Date? = none,

  pub readonly started_on: Date? = none,
  pub readonly hold_limit: Date? = none,
  pub readonly first_expected: Money? = none,
  pub readonly shipped_on: Date? = none,
  pub readonly recovered: Money? = none,
}
  claim if @destination is some(destination) { @condition.may_go_to(destination) }
  claim (@stage is :waiting | :recalled) == (@destination is none)
  claim (@destination == :vendor) == (@allowance_id is not none)
  claim (@stage is :settled) == (@recovered is not none)

  // It leaves only by a sale, by disposal or by a shipment to its vendor.
  claim if @stage is :shipped { @destination == :vendor }
  claim if @stage is :settled {
    @destination is some(:restock | :clearance | :scrap | :vendor)
  }
  claim (@shipped_on is not none) == (@destination == :vendor and @stage is :shipped | :settled)

  // An unsafe unit only ever goes to the vendor or to scrap.
  claim if @condition.is_unsafe { @destination is none | some(:vendor | :scrap) }

  // A buyer of restocked goods gets a whole unit that works.
  claim if @destination == :restock {
    @condition.missing.size == 0 and @condition.grade is :like_new | :used
  }

  // Nothing that works is thrown away.
  claim if @destination == :scrap {
    @condition.is_unsafe or @condition.grade is :faulty | :broken
  }

  // No hold ends after its limit. One from before there were limits has none.
  claim if @destination is some(:hold_for_shelf | :hold_for_bench) and @hold_limit is some(limit) {
    @week is some(week) and week <= limit
  }

  // Only a hold sets the limit, and only coming back from the bench removes it.
  claim every method except [route, inspect] { @hold_limit == old @hold_limit }

  // What was taken for another unit is gone from it, whatever an inspection says.
  // allow(slow-guard): each list has at most 20 accessories for each product that it has been.
  claim every name in @lent {
    @condition.missing.has(name) or @borrowed.has(name) or @foreign_to_product.has(name)
  }

  // What it had from an unsafe donor doesn't complete it, whatever an inspection says.
  // allow(slow-guard): each list has at most 20 accessories for each product that it has been.
  claim every name in @to_replace {
    @condition.missing.has(name) or @foreign_to_product.has(name)
  }

  // Only a recall adds to those, and only borrowing another takes one off, as `lend` claims.
  claim every method except [recall] { @to_replace == old @to_replace }

  // It can do without a lent or recalled accessory only as a product that doesn't come with it.
  claim every method except [correct] { @foreign_to_product == old @foreign_to_product }

  claim every method {
    if old @condition.is_unsafe { @condition.is_unsafe }
  }

  // Only a correction changes its product, or what was first expected of it.
  claim every method except [correct] { @product_id == old @product_id }
  claim every method except [correct] {
    if old @first_expected is not none { @first_expected == old @first_expected }
  }

  // A recalled unit has no routing, so it's off sale, and only an inspection ends that.
  // `clear_routing` is private, and the methods that call it are covered.
  claim every method except [inspect, clear_routing] {
    if old @stage is :recalled { @stage is :recalled and @destination is none }
  }

  // Only `route` gives it a routing, or changes what that reserves. The others can only end one.
  claim every method except [route] { @destination is none or @keeps_routing_of(old self) }

  // Only a repair or a return is started, and it stays so for just as long as it has that routing.
  claim if @started_on is not none { @destination is some(:repair | :vendor) }
  claim every method except [start] {
    @started_on == if @destination is none { none } else { old @started_on }
  }

  // What it lacks changes only by an inspection, a correction, a loan, its voiding or a recall.
  claim every method except [inspect, correct, lend, void_loan, recall] {
    @condition == old @condition
  }

  // Only a loan changes what it has lent or borrowed.
  claim every method except [lend] { @lent == old @lent and @borrowed == old @borrowed }

  // It never forgets that an accessory has changed hands, so none can be lent twice.
  claim every method {
    every name: Accessory {
      if (old self).has_traded(name) { @has_traded(name) }
    }
  }

  // Once it has left, where it went and what that used up are final.
  claim every method {
    if (old self).has_left() {
      @has_left()
        and @destination == old @destination
        and @expected == old @expected
        and @allowance_id == old @allowance_id
        and @shipped_on == old @shipped_on
    }
  }

pub spec fn Unit.keeps_routing_of(self, earlier: Unit) -> Bool {
  @destination == earlier.destination
    and @expected == earlier.expected
    and @allowance_id == earlier.allowance_id
    and @week == earlier.week
    and @product_id == earlier.product_id
    and @condition.repair_hours == earlier.condition.repair_hours
}

// A reply shows what's to be replaced only as missing.
pub Unit is Json {
  skip to_replace
  skip foreign_to_product
}

pub Unit is row_ids.Searchable
pub Unit is Row { foreign_to_product as "unlisted" }

// A condition's only text is its accessories' names, which belong to the unit around it.
pub Condition is row_ids.Searchable { skip missing }

pub fn Unit.new(
  id: Id<Units>,
  product_id: Id<Products>,
  reason: Reason,
  received_on: Date,
  condition: Condition,
) -> Unit {
  // It waits for a plan, in just the condition that it was received in.
  claim result.stage is :waiting and result.id == id and result.product_id == product_id
  claim result.condition.grade == condition.grade
    and result.condition.is_unsafe == condition.is_unsafe
    and result.condition.repair_hours == condition.repair_hours
  claim every name: Accessory {
    result.condition.missing.has(name) == condition.missing.has(name)
  }

  var found = copy condition
  found.set_missing(condition.missing)
  Unit { id, product_id, reason, received_on, condition: found }
}

pub fn Unit.has_left(self) -> Bool { @stage is :shipped | :settled }

// A unit loses its routing if anything about it has changed, or if it's back from the bench. One
// that was disposed of or shipped can still be marked unsafe, since it may have lent accessories.
//
// A recall ends once all that's in `to_replace` is found gone. The oldest builds didn't fill that
// in, so for one of their recalls, the caller passes what they left out as `legacy_recall`.
pub fn Unit.inspect(edit self, found: Condition, legacy_recall: [Accessory] = []) {
  spec was_here = not (old self).has_left()

  // Only a sale makes it too late to mark a unit unsafe.
  claim succeeds == (was_here or (found.is_unsafe and old @destination is some(:scrap | :vendor)))
  claim if fails { self == old self }
  claim if succeeds {
    @condition.is_unsafe == (found.is_unsafe or old @condition.is_unsafe)
  }

  // If it has left, nothing else changes, including its money and its claim on an allowance.
  claim if succeeds and not was_here {
    self == Unit { ..old self, condition: Condition { ..old @condition, is_unsafe: true } }
  }

  claim if was_here {
    @condition.grade == found.grade and @condition.repair_hours == found.repair_hours
  }

  // It lacks all that was found missing, and otherwise only what was lent or recalled, and hasn't
  // been replaced, of what its product comes with.
  claim if was_here {
    every name: Accessory {
      @condition.missing.has(name)
        == (found.missing.has(name)
          or (not @foreign_to_product.has(name) and (@has_given_up(name) or @to_replace.has(name))))
    }
  }

  // A unit that's found to lack anything isn't left on the shelf.
  claim if succeeds and not found.missing.is_empty() { @destination != :restock }

  claim if was_here and @condition != old @condition { @destination is none }

  // It ends a recall unless it finds one of the recalled accessories in the box.
  claim (@stage is :recalled)
    == (old @stage is :recalled and any name in @to_replace + legacy_recall {
      not found.missing.has(name) and not @foreign_to_product.has(name)
    })

  // It ends a repair, whatever it finds.
  claim if old @destination == :repair { @stage is :waiting }
  claim @hold_limit == if old @destination == :repair { none } else { old @hold_limit }

  if @has_left() {
    if not found.is_unsafe or @destination is some(:restock | :clearance) { fail Refusal.has_left }
    @condition.is_unsafe = true
    return
  }

  var condition = Condition { ..copy found, is_unsafe: found.is_unsafe or @condition.is_unsafe }
  condition.add_missing(
    @condition.missing.filter(name => @stays_missing(name) and not @foreign_to_product.has(name))
  )

  is_back_from_bench = @destination == :repair
  if @stage is :recalled {
    if @is_found_without(@to_replace, found) and @is_found_without(legacy_recall, found) {
      @stage = :waiting
    }
  } else if condition != @condition or is_back_from_bench {
    @clear_routing()
  }

  if is_back_from_bench { @hold_limit = none }
  @condition = condition
}

// Makes it the product that it really is. That's no inspection, so it doesn't end a recall.
// `accessories` are those that the product comes with.
pub fn Unit.correct(
  edit self,
  product_id: Id<Products>,
  accessories: Accessories,
  missing: Accessories,
) {
  require missing.all(name => accessories.has(name))
  claim succeeds == (not (old self).has_left() and product_id != old @product_id)
  claim if fails { self == old self }

  // Nothing that was planned for the old product is left to reserve anything, or to be reported.
  claim if succeeds {
    @product_id == product_id
      and @stage == (if old @stage is :recalled { Stage.recalled } else { :waiting })
      and @destination is none
      and @allowance_id is none
      and @started_on is none
      and @first_expected is none
  }

  claim if succeeds and old @stage is :routed { @expected is none and @week is none }

  claim @id == old @id and @reason == old @reason and @received_on == old @received_on
  claim @condition.grade == old @condition.grade
    and @condition.is_unsafe == old @condition.is_unsafe
    and @condition.repair_hours == old @condition.repair_hours

  // It lacks what's listed, and otherwise only those of the product's accessories that were lent or
  // recalled, and haven't been replaced.
  claim if succeeds {
    every name: Accessory {
      @condition.missing.has(name)
        == (missing.has(name)
          or (accessories.has(name) and (@has_given_up(name) or @to_replace.has(name))))
    }
  }

  // So no later inspection or recall leaves it complete without one of the product's accessories,
  // or has it lack one that it traded as another product.
  claim if succeeds {
    every name: Accessory {
      @foreign_to_product.has(name)
        == (not accessories.has(name) and (@has_traded(name) or @to_replace.has(name)))
    }
  }

  if @has_left() { fail Refusal.has_left }
  if product_id == @product_id { fail Refusal.same_product }

  lacking = accessories.filter(name => missing.has(name) or @stays_missing(name))
  foreign_to_product = (@lent + @borrowed + @to_replace).filter(name => not accessories.has(name))
  if @stage is :routed { @clear_routing() }
  (@product_id, @first_expected, @foreign_to_product) = (product_id, none, foreign_to_product)
  @condition.set_missing(lacking)
}

// Whether a plan may give it a new routing.
pub fn Unit.is_undecided(self) -> Bool {
  @stage is :waiting
    or (@stage is :routed and @destination is some(:hold_for_shelf | :hold_for_bench))
}

// Whether a replan may move it, if its routing hasn't lapsed.
pub fn Unit.is_open(self) -> Bool {
  @stage is :routed and match @destination {
    some(:repair | :vendor) => @started_on is none
    some(:scrap) => @lent.is_empty()
    else => false
  }
}

// Returns its hold limit, or else the one that a hold would give it today.
pub fn Unit.hold_limit_on(self, today: Date) -> Date {
  claim if @hold_limit is some(limit) {
    result == limit
  } else {
    time.days_between(today.monday(), result) == 8 * 7
  }

  if @hold_limit is some(limit) { return limit }
  today.monday().plus_days(56) else panic("the calendar doesn't end for centuries")
}

// Returns false, and changes nothing, if the unit can't go there, or can't be held for that long.
pub fn Unit.route(edit self, routing: Routing, today: Date) -> Bool {
  claim result
    == ((old self).is_undecided()
      and @condition.may_go_to(routing.destination)
      and not routing.holds_past((old self).hold_limit_on(today)))
  claim @hold_limit
    == if result and routing.destination is :hold_for_shelf | :hold_for_bench {
      some((old self).hold_limit_on(today))
    } else {
      old @hold_limit
    }

  claim if result {
    @stage is :routed
      and @destination == routing.destination
      and @expected == routing.expected
      and @allowance_id == routing.allowance_id
      and @week == routing.week
      and @first_expected == (old @first_expected else routing.expected)
  } else {
    self == old self
  }

  if not @is_undecided() or not @condition.may_go_to(routing.destination) { return false }
  limit = @hold_limit_on(today)
  if routing.holds_past(limit) { return false }
  if routing.destination.is_hold() { @hold_limit = limit }
  (@stage, @destination, @expected) = (:routed, routing.destination, routing.expected)
  (@allowance_id, @week) = (routing.allowance_id, routing.week)
  if @first_expected is none { @first_expected = routing.expected }
  true
}

pub fn Unit.routing(self) -> Routing? {
  Routing {
    destination: try @destination,
    expected: try @expected,
    allowance_id: @allowance_id,
    week: @week,
  }
}

pub fn Unit.current_routing(self) -> Routing { @routing() else panic("the unit has a routing") }

// Sends it back to wait for a plan, which frees what it had reserved.
pub fn Unit.withdraw(edit self) {
  claim succeeds == (old @stage is :routed)
  claim if succeeds { @stage is :waiting }

  if @has_left() { fail Refusal.has_left }
  if @stage is not :routed { fail Refusal.not_routed }
  @clear_routing()
}

// Returns a routed unit as it would be if it were waiting.
pub fn Unit.withdrawn(self) -> Unit {
  var waiting = copy self
  waiting.withdraw() catch _ { panic("the unit is routed") }
  waiting
}

fn Unit.clear_routing(edit self) {
  proved require not @has_left()

  (@stage, @destination, @expected, @allowance_id, @week) = (:waiting, none, none, none, none)
  @started_on = none
}

// Records that the floor has begun its repair or its return. `deadline` is that of its allowance,
// if it has one.
pub fn Unit.start(edit self, work: Work, today: Date, deadline: Date?) {
  spec is_in_time = not (old @week is some(week) and week < today.monday())
    and not (deadline is some(last_day) and last_day < today)
  claim succeeds
    == (old @stage is :routed
      and @destination == work
      and (old @started_on is not none or is_in_time))
  claim if succeeds {
    self == Unit { ..old self, started_on: old @started_on else today }
  } else {
    self == old self
  }

  if @has_left() { fail Refusal.has_left }
  if @destination != work { fail Refusal.wrong_destination }
  if @started_on is not none { return }
  if @week is some(week) and week < today.monday() { fail Refusal.too_late }
  if deadline is some(last_day) and last_day < today { fail Refusal.too_late }
  @started_on = today
}

// `deadline` is that of its allowance.
pub fn Unit.ship(edit self, today: Date, deadline: Date) {
  claim succeeds == (old @stage is :routed and @destination == :vendor and today <= deadline)
  claim if succeeds { @stage is :shipped and @shipped_on == today }

  if @has_left() { fail Refusal.has_left }
  if @destination != :vendor { fail Refusal.not_for_vendor }
  if today > deadline { fail Refusal.past_deadline }
  (@stage, @shipped_on) = (:shipped, today)
}

// Records all the money that it brought in. Doing that again corrects the amount.
pub fn Unit.settle(edit self, amount: Money) {
  claim if succeeds { @recovered == amount }

  // A vendor's return has to be shipped first, so settling is no way round the deadline.
  claim succeeds
    == (old @stage is :shipped | :settled
      or old @destination is some(:restock | :clearance | :scrap))

  if not (@has_left() or @destination is some(:restock | :clearance | :scrap)) {
    fail Refusal.not_ready
  }

  (@stage, @recovered) = (:settled, amount)
}

// ## Accessories
//
// `condition.missing` is what the unit counts as lacking, and says whether it's complete. It has
// what the last inspection or correction listed, as loans and recalls have changed that since. The
// other four lists remember what an inspector can't see:
// - `lent` and `borrowed` are all that plans have ever taken from it or given to it. They only
//   grow, even if a loan is voided or recalled, so that no accessory is lent twice.
// - `to_replace` is what it borrowed from a donor that was then marked unsafe. A name stays there
//   after the recall has ended, until the unit borrows another.
// - `foreign_to_product` is the names from those three that its product doesn't come with. Only a
//   corrected unit has any, such as a radio that lent a charger while it was taken for a camera.
//
// What's in `to_replace`, or is `lent` and not `borrowed`, stays missing whatever an inspector
// says. The exception is what's foreign to its product, which a unit can't lack.

fn Unit.has_traded(self, name: Accessory) -> Bool { @lent.has(name) or @borrowed.has(name) }

// Whether it lacks that accessory whatever an inspector says, if its product comes with one.
fn Unit.stays_missing(self, name: Accessory) -> Bool {
  (@lent.has(name) and not @borrowed.has(name)) or @to_replace.has(name)
}

// The claims say it in their own words, so that a slip in `stays_missing` can't change them too.
spec fn Unit.has_given_up(self, name: Accessory) -> Bool {
  @lent.has(name) and not @borrowed.has(name)
}

// Whether it could lend one of its product's accessories, if it were scrapped. An unsafe unit
// can't, since the accessory may be what made it unsafe.
pub fn Unit.can_spare(self, name: Accessory) -> Bool {
  not @condition.is_unsafe
    and not @condition.works()
    and not @condition.missing.has(name)
    and not @has_traded(name)
}

pub spec fn Unit.can_lend(self, name: Accessory, to: Unit) -> Bool {
  @stage is :routed
    and @destination == :scrap
    and not @condition.is_unsafe
    and not (@condition.missing.has(name) or @lent.has(name) or @borrowed.has(name))
    and to.product_id == @product_id
    and to.condition.missing.has(name)
    and (to.stage is :waiting
      or (to.stage is :routed and to.destination is some(:hold_for_shelf | :hold_for_bench)))
}

// Moves an accessory from a scrapped unit to one that lacks it. Returns false if it can't.
pub fn Unit.lend(edit self, name: Accessory, edit to: Unit) -> Bool {
  claim result == ((old self).can_lend(name, old to))
  claim if result {
    // The donor was scrapped, and had it to give.
    @destination == :scrap
      and not @condition.is_unsafe
      and @product_id == to.product_id
      and not (old self).condition.missing.has(name)
      and not (old self).has_traded(name)
  } else {
    self == old self and to == old to
  }

  // That accessory leaves the one and joins the other, and nothing else moves.
  claim if result {
    every other: Accessory {
      @condition.missing.has(other) == (other == name or (old self).condition.missing.has(other))
        and to.condition.missing.has(other)
          == (other != name and (old to).condition.missing.has(other))
    }
  }

  // Each records its own side of the loan, and nothing else.
  claim @borrowed == old @borrowed and to.lent == (old to).lent
  claim if result {
    every other: Accessory {
      @lent.has(other) == (other == name or (old self).lent.has(other))
        and to.borrowed.has(other) == (other == name or (old to).borrowed.has(other))
    }
  }

  // It replaces one that was recalled, and no other.
  claim if result {
    every other: Accessory {
      to.to_replace.has(other) == (other != name and (old to).to_replace.has(other))
    }
  }

  // Neither can ever lend it again, and neither is rerouted.
  claim if result { @has_traded(name) and to.has_traded(name) }
  claim every other: Accessory {
    if (old to).has_traded(other) { to.has_traded(other) }
  }

  // The claims on every method only cover the donor, so these say as much of the recipient.
  claim to.keeps_routing_of(old to) and to.stage == (old to).stage and to.id == (old to).id
  claim to.hold_limit == (old to).hold_limit and to.started_on == (old to).started_on
  claim to.foreign_to_product == (old to).foreign_to_product
  claim to.condition.is_unsafe == (old to).condition.is_unsafe
    and to.condition.grade == (old to).condition.grade

  if @stage is not :routed or @destination != :scrap or not @can_spare(name) { return false }
  if to.product_id != @product_id or not to.is_undecided() { return false }
  if not to.condition.missing.has(name) { return false }

  @condition.add_missing([name])
  @lent.push(name)

  // allow(slow-guard): there are at most 20.
  to.condition.missing = to.condition.missing.filter(other => other != name)
  to.borrowed.push_unique(name)
  to.to_replace = to.to_replace.filter(other => other != name)
  true
}

// Whether it's still here, and would be incomplete without an accessory that it borrowed.
pub fn Unit.counts_on(self, name: Accessory) -> Bool {
  not @has_left()
    and @borrowed.has(name)
    and not @condition.missing.has(name)
    and not @foreign_to_product.has(name)
}

// Takes back an accessory that its donor turns out not to come with. That's no recall, so an
// inspection may find it there.
pub fn Unit.void_loan(edit self, name: Accessory) {
  require @counts_on(name)
  claim @destination is none
    and @stage == if old @stage is :recalled { Stage.recalled } else { :waiting }

  // It lacks that too, and is otherwise as it was.
  claim every other: Accessory {
    @condition.missing.has(other) == (other == name or (old self).condition.missing.has(other))
  }

  claim @condition.grade == old @condition.grade
    and @condition.is_unsafe == old @condition.is_unsafe
    and @condition.repair_hours == old @condition.repair_hours

  if @stage is :routed { @clear_routing() }
  @condition.add_missing([name])
}

// Sends it back to an inspector, without the accessories that it got from an unsafe donor.
pub fn Unit.recall(edit self, names: [Accessory]) {
  claim fails == (old @stage is :shipped | :settled)
  claim if fails { self == old self }
  claim if succeeds { @stage is :recalled and @destination is none }

  // It lacks those that its product comes with until they're replaced, and is otherwise as it was.
  claim if succeeds {
    every name: Accessory {
      @condition.missing.has(name)
          == ((names.has(name) and not @foreign_to_product.has(name))
            or (old self).condition.missing.has(name))
        and @to_replace.has(name) == (names.has(name) or (old self).to_replace.has(name))
    }
  }

  claim @condition.grade == old @condition.grade
    and @condition.is_unsafe == old @condition.is_unsafe
    and @condition.repair_hours == old @condition.repair_hours

  if @has_left() { fail Refusal.has_left }
  @clear_routing()
  @stage = :recalled
  @condition.add_missing(names.filter(name => not @foreign_to_product.has(name)))
  @to_replace = @to_replace.filter(name => not names.has(name)) + names
}

// Whether an inspection found none of these in the box. It can't list one that's foreign to the
// unit's product, so it needn't.
fn Unit.is_found_without(self, names: [Accessory], found: Condition) -> Bool {
  names.all(name => found.missing.has(name) or @foreign_to_product.has(name))
}
