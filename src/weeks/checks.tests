// What has to be true after any step. `units` is every unit, as the server now shows it.
import format
import json { Json }
import ../fields { Amount }
import ../scene { manager }
import ./tallies { Loan, Seen, Tallies, claimed }

pub type Check = units | limits | recalls | reports

pub fn Check.run(self, tallies: Tallies, units: [Seen]) {
  match self {
    :units => tallies.check_units(units)
    :limits => tallies.check_limits(units)
    :recalls => tallies.check_recalls(units)
    :reports => tallies.check_reports(units)
  }
}

// Checks the reports on the days in which the middle third of the units arrived.
pub fn check_period(tallies: Tallies, units: [Seen]) {
  (from, to) = (units[units.size / 3].received_on, units[2 * units.size / 3].received_on)
  tallies.check_reports(
    units.filter(each => from <= each.received_on <= to),
    "?from={from}&to={to}",
  )
}

fn Tallies.check_units(self, units: [Seen]) {
  for each in units {
    works = each.condition.grade is "like_new" | "used" and not @ever_unsafe.has(each.id)
    if @ever_unsafe.has(each.id) { expect each.destination is none | some("vendor" | "scrap") }
    if each.destination == "restock" { expect works and each.condition.missing.is_empty() }
    if each.destination == "scrap" { expect not works }
    if each.destination == "repair" { expect each.week is some(week) and @hours.has(week) }
    if each.shipped_on is some(shipped) {
      expect each.allowance_id is some(id) and shipped <= @grants[id].deadline
    }

    if each.is_held() {
      expect each.week is some(week) and week <= @hold_limits[each.id]
    }

    // It lacks only what its product comes with, and nothing that's gone completes it.
    accessories = @goods[each.product_id].accessories
    expect each.condition.missing.all(name => accessories.has(name))
    expect accessories.all(name => each.condition.missing.has(name) or not @is_gone(each.id, name))

    if @corrected_to.get(each.id) is some(product_id) { expect each.product_id == product_id }
    expect each.started_on == @started.get(each.id)
    expect each.hold_limit == @hold_limits.get(each.id)
    expect (each.stage == "recalled") == @recalled.has(each.id)
    if @recalled.has(each.id) { expect each.destination is none }
  }

  // No unit is completed by an unsafe donor's accessory.
  for (id, name) in @to_replace {
    seen = units[id - 1]
    expect seen.condition.missing.has(name) == @goods[seen.product_id].accessories.has(name)
  }
}

data Recall is Json { loan: format.Flat<Loan>, recipient_stage: Text, recipient_destination: Text? }

fn Tallies.check_recalls(self, units: [Seen]) {
  unsafe_loans = @loans.reversed().filter(loan => @ever_unsafe.has(loan.donor_id))
  expect json.decode<List<Recall>>(manager().get("/recalls?limit=200").json_at("items"))
    == unsafe_loans.map(loan => Recall {
      loan: format.Flat(loan),
      recipient_stage: units[loan.recipient_id - 1].stage,
      recipient_destination: units[loan.recipient_id - 1].destination,
    })
}

// What the server shows as used is also what it gives the next plan.
fn Tallies.check_limits(self, units: [Seen]) {
  allowances = manager().get("/allowances?limit=200")
  for id, grant in @grants {
    expect claimed(units, id) <= grant.amount
    expect allowances.json_at("items.{id - 1}.used") == "{claimed(units, id)}"
  }

  weeks = manager().get("/bench?from=2027-03-01")
  for at, week in @hours.keys().sorted() {
    expect @booked(units, week) <= @hours[week]
    expect weeks.json_at("items.{at}.used") == "{@booked(units, week)}"
  }
}

// ## The report

data Figures is Json {
  settled_units: Int = 0,
  first_expected: Amount = 0,
  expected: Amount = 0,
  recovered: Amount = 0,
  difference: Amount = 0,
  open_units: Int = 0,
  open_expected: Amount = 0,
}

data ReasonLine is Json { reason: Text, figures: format.Flat<Figures> }
data Report is Json { product_id: Int? = none, total: Figures, by_reason: List<ReasonLine> }

fn Tallies.figures(self, units: [Seen]) -> Figures {
  var sums = Figures {}
  for each in units {
    expected = each.expected else 0
    if @recovered.get(each.id) is some(recovered) {
      sums.settled_units += 1
      sums.first_expected += @first_expected[each.id]
      sums.expected += expected
      sums.recovered += recovered
    } else {
      sums.open_units += 1
      sums.open_expected += expected
    }
  }

  Figures { ..sums, difference: sums.recovered - sums.expected }
}

fn Tallies.report(self, units: [Seen], product_id: Int? = none) -> Report {
  reasons = Set.of(units.map(each => copy each.reason)).keys().sorted()
  by_reason = reasons.map(reason => ReasonLine {
    reason,
    figures: format.Flat(@figures(units.filter(each => each.reason == reason))),
  })

  Report { product_id, total: @figures(units), by_reason }
}

// `units` are those that the query's period covers.
fn Tallies.check_reports(self, units: [Seen], query: Str = "") {
  expect json.decode<Report>(manager().get("/reports/recovery{query}").body) == @report(units)

  ids = Set.of(units.map(each => each.product_id)).keys().sorted()
  expect json.decode<List<Report>>(
    manager().get("/reports/recovery/products{query}").json_at("items")
  ) == ids.map(id => @report(units.filter(each => each.product_id == id), id))
}
