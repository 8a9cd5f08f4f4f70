// The steps that plan and replan. Each checks what was decided, and then adds it to the tallies.
// `before` is every unit, as it was before the step.
import format
import json { Json }
import time { Date }
import ../fields { Amount }
import ../prices { Prices }
import ../scene { manager, run_plan }
import ./tallies { Loan, Seen, Tallies, all_units, claimed, days_after, on_shelf, today }

data Place is Json { destination: Text?, expected: Amount?, allowance_id: Int?, week: Date? }
data Decision is Json { unit_id: Int, routing: format.Flat<Place>, was: Place? }
data Made is Json { expected: Amount, decisions: List<Decision>, borrowings: List<Loan> }

pub fn plan(edit tallies: Tallies, before: [Seen]) {
  made = json.decode<Made>(run_plan().body)
  expect made.decisions.all(each => each.was is none)
  tallies.check_plan(before, made)
}

pub fn replan(edit tallies: Tallies, before: [Seen], min_gain: Amount) {
  plain = json.decode<Made>(manager().get("/plans/preview").body)
  replaced = before.filter(each => tallies.is_to_decide(each)).sum(each => each.expected else 0)
  after_plain = open_expected() - replaced + plain.expected

  reply = manager().post("/replans?min_gain={min_gain}", "")
  (made, gain) = (json.decode<Made>(reply.body), json.decode<Amount>(reply.json_at("gain")))
  moves = made.decisions.filter(each => each.was is not none)
  expect gain == open_expected() - after_plain
  expect gain.units > min_gain.units * moves.size or made == plain
  for move in moves {
    (seen, now) = (before[move.unit_id - 1], move.routing.value)
    expect tallies.is_open(seen) and move.was == seen.routing()
    expect now.destination != seen.destination or now.allowance_id != seen.allowance_id
    expect scene.event_types(seen.id).join(" ").contains("replanned routed")
  }

  // No unit waits for the bench while this week has the hours for it.
  (after, monday) = (all_units(), today().monday())
  for held in after.filter(each => each.destination == "hold_for_bench") {
    expect held.condition.repair_hours is some(hours)
      and tallies.booked(after, monday) + hours > (tallies.hours.get(monday) else 0)
  }

  tallies.moves += moves.size
  tallies.check_plan(before, made)
}

fn Tallies.is_to_decide(self, seen: Seen) -> Bool {
  if seen.stage != "routed" { return seen.stage == "waiting" }
  if seen.allowance_id is some(id) { return @grants[id].deadline < today() }
  if seen.destination == "repair" {
    return seen.week != today().monday() and not @started.has(seen.id)
  }

  seen.is_held()
}

fn Seen.routing(self) -> Place {
  Place { destination: @destination, expected: @expected, allowance_id: @allowance_id, week: @week }
}

fn Tallies.is_open(self, seen: Seen) -> Bool {
  if seen.stage != "routed" or @is_to_decide(seen) or @started.has(seen.id) { return false }
  seen.destination is some("repair" | "vendor")
    or (seen.destination == "scrap" and seen.lent.is_empty())
}

fn open_expected() -> Amount {
  json.decode<Amount>(manager().get("/reports/recovery").json_at("total.open_expected"))
}

fn Tallies.check_plan(edit self, before: [Seen], made: Made) {
  (loans, after) = (made.borrowings, all_units())
  expect made.expected
    == made.decisions.sum(each => after[each.unit_id - 1].expected else panic("it's routed"))
  for loan in loans {
    (donor, recipient) = (after[loan.donor_id - 1], after[loan.recipient_id - 1])
    expect donor.destination == "scrap" and donor.product_id == recipient.product_id
    expect not @ever_unsafe.has(donor.id) and not @traded.has((donor.id, loan.accessory))
    expect not before[donor.id - 1].condition.missing.has(loan.accessory)
    expect donor.condition.missing.has(loan.accessory) and recipient.condition.missing.is_empty()
    @traded.extend([(donor.id, copy loan.accessory), (recipient.id, copy loan.accessory)])
    _ = @to_replace.swap_remove((recipient.id, loan.accessory))
  }

  @loans.extend(loans)
  expect after.sum(each => each.condition.missing.size)
    == before.sum(each => each.condition.missing.size)
  for at, each in after {
    expect each.stage != "waiting"
    decided = made.decisions.first_where(decision => decision.unit_id == each.id)
    expect @is_to_decide(before[at]) == (decided is some(own) and own.was is none)
    if decided is some(decision) {
      expect decision.routing.value == each.routing()
      _ = @started.swap_remove(each.id)
      @check_routing(each, after)
      @check_expected(each)
      if decision.was is none { @check_nothing_better(each, after) }
      _ = @first_expected.get_or_insert(each.id, each.expected else panic("it's routed"))
      if each.is_held() {
        _ = @hold_limits.get_or_insert(each.id, days_after(today().monday(), 56))
      }
    } else {
      expect each == Seen { ..copy before[at], condition: each.condition, lent: each.lent }
    }
  }
}

// Checks a routing that a plan has just made.
fn Tallies.check_routing(self, seen: Seen, units: [Seen]) {
  goods = @goods[seen.product_id]
  if seen.allowance_id is some(id) {
    expect @grants[id].vendor_id == goods.vendor_id and today() <= @grants[id].deadline
  }

  if seen.destination == "repair" { expect seen.week == today().monday() }
  if seen.is_on_shelf() { expect on_shelf(units, seen.product_id) <= goods.slots }
}

fn Tallies.check_expected(self, seen: Seen) {
  goods = @goods[seen.product_id]
  wait = time.days_between(today().monday(), seen.week else today().monday()) / 7
  amounts: List<Amount> = match seen.destination else panic("it's routed") {
    "vendor" => [goods.credit]
    "scrap" => [0]
    "clearance" => [goods.price(clearance_price(goods.prices, seen))]
    "restock" | "hold_for_shelf" => [goods.price(restock_price(goods.prices, seen), wait)]

    // It's cleared in the week after its repair, or restocked then or later.
    else => List.filled_by(
      8 - wait,
      more => goods.price(goods.prices.restock_used, wait + 1 + more),
    ) + [goods.price(goods.prices.clearance_used, wait + 1)]
  }

  expect seen.expected is some(expected) and amounts.has(expected)
  expect (wait > 0) == seen.is_held()
}

fn clearance_price(prices: Prices, seen: Seen) -> Amount {
  match seen.condition.grade {
    "like_new" => prices.clearance_like_new
    "used" => prices.clearance_used
    else => prices.clearance_faulty
  }
}

fn restock_price(prices: Prices, seen: Seen) -> Amount {
  if seen.condition.grade == "like_new" { prices.restock_like_new } else { prices.restock_used }
}

// A plan that thought less was left of a limit would keep every rule, but pass over better places.
fn Tallies.check_nothing_better(self, seen: Seen, units: [Seen]) {
  if not seen.lent.is_empty() { return }  // It may earn less so that another earns more.
  goods = @goods[seen.product_id]
  expected = seen.expected else panic("it's routed")
  for id, grant in @grants {
    is_open = grant.vendor_id == goods.vendor_id and today() <= grant.deadline
    if is_open and claimed(units, id) + goods.credit <= grant.amount {
      expect expected >= goods.credit
    }
  }

  if @ever_unsafe.has(seen.id) { return }
  monday = today().monday()
  if seen.condition.repair_hours is some(hours)
      and @booked(units, monday) + hours <= (@hours.get(monday) else 0) {
    expect expected >= goods.price(goods.prices.clearance_used, 1)
  }

  // A free slot may be kept for a unit that's being repaired.
  is_kept = units.any(
    each => each.product_id == seen.product_id
      and each.destination is some("repair" | "hold_for_bench")
  )
  is_fit = seen.condition.grade is "like_new" | "used" and seen.condition.missing.is_empty()
  if is_fit and not is_kept and on_shelf(units, seen.product_id) < goods.slots {
    expect expected >= goods.price(restock_price(goods.prices, seen))
  }
}
