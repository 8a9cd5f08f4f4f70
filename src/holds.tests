// How long a unit may be held, with README.md's camera.
import keys
import server/scenarios
import ./cameras { with_readme_camera }
import ./sample { faulty, graded }
import ./scene { manager, new_unit, recover, regrade, routing, run_plan, set_bench, set_date, show }

with scenarios
with Keys, keys.KeyChecks = scene.fake_keys()

fn hold_limit(id: Int) -> Text {
  shown = show(id)
  if shown.contains("hold_limit") { shown.text_at("hold_limit") } else { "none" }
}

fn plan_on(dates: [Str]) {
  for date in dates {
    set_date(date)
    _ = run_plan()
  }
}

// Unit 1 takes the shelf's one slot on 2027-01-04. Unit 2 is held, and planned each week of
// January.
fn with_hold_through_january(steps: fn()) {
  with_readme_camera(1, () => {
    _ = (new_unit(1, graded(:like_new)), new_unit(1, graded(:used)))
    plan_on(["2027-01-04", "2027-01-11", "2027-01-18", "2027-01-25"])
    steps()
  })
}

test "a unit behind a shelf that doesn't sell is cleared after eight weeks" {
  with_hold_through_january(() => {
    plan_on(["2027-02-01", "2027-02-08", "2027-02-15", "2027-02-22"])
    expect routing(2) == "hold_for_shelf 62.67" and show(2).text_at("week") == "2027-03-01"
    plan_on(["2027-03-01"])
    expect routing(2) == "clearance 23.48"
    expect hold_limit(2) == "2027-03-01" and hold_limit(1) == "none"
  })
}

test "a hold limit outlasts a withdrawal, and the unit can still be restocked on that day" {
  with_hold_through_january(() => {
    plan_on(["2027-02-01"])
    expect hold_limit(2) == "2027-03-01"
    set_date("2027-02-03")
    expect manager().delete("/units/2/routing").text_at("hold_limit") == "2027-03-01"
    plan_on(["2027-02-08", "2027-02-15", "2027-02-22"])
    set_date("2027-02-26")
    expect recover(1, 80).status() == 200 and hold_limit(2) == "2027-03-01"
    plan_on(["2027-03-01"])
    expect routing(2) == "restock 62.67" and hold_limit(2) == "2027-03-01"
  })
}

test "a preview sets no hold limit, and a plan counts it from its week's Monday" {
  with_readme_camera(1, () => {
    _ = (new_unit(1, graded(:like_new)), new_unit(1, graded(:used)))
    expect manager().get("/plans/preview").text_at("decisions.1.destination") == "hold_for_shelf"
    expect hold_limit(2) == "none"
    plan_on(["2027-01-17"])
    expect hold_limit(2) == "2027-03-08"
  })
}

// Unit 1 is held on 2027-01-04, for the next week's bench.
fn with_hold_for_bench(steps: fn()) {
  with_readme_camera(2, () => {
    _ = (set_bench("2027-01-11", 2), new_unit(1, faulty(2)), run_plan())
    expect scene.destination(1) == "hold_for_bench" and show(1).text_at("week") == "2027-01-11"
    steps()
  })
}

test "a hold limit ends when the unit is back from the bench, and a later hold sets another" {
  with_hold_for_bench(() => {
    expect hold_limit(1) == "2027-03-01"
    plan_on(["2027-01-11"])
    expect scene.destination(1) == "repair" and hold_limit(1) == "2027-03-01"
    _ = regrade(1, graded(:used))
    expect hold_limit(1) == "none"

    for _ in 0..2 { _ = new_unit(1, graded(:like_new)) }
    plan_on(["2027-01-18"])
    expect scene.destination(1) == "hold_for_shelf" and hold_limit(1) == "2027-03-15"
  })
}

test "a unit isn't held for bench hours that come after its limit" {
  with_hold_for_bench(() => {
    _ = (set_bench("2027-01-11", 0), set_bench("2027-03-08", 2))
    plan_on(["2027-01-18"])
    expect routing(1) == "clearance 9.40"
  })
}

test "a unit can be held for the week of its limit, and repaired then for a later sale" {
  with_hold_for_bench(() => {
    _ = set_bench("2027-03-01", 2)
    plan_on(["2027-01-11", "2027-01-18"])  // Its repair lapses.
    expect routing(1) == "hold_for_bench 60.78" and show(1).text_at("week") == "2027-03-01"
    plan_on(["2027-03-01"])
    expect routing(1) == "repair 60.78" and hold_limit(1) == "2027-03-01"
  })
}

test "a recall from the bench keeps the limit, and so does the inspection that ends the recall" {
  with_readme_camera(2, () => {
    _ = (set_bench("2027-01-11", 2), new_unit(1, faulty(2, ["charger"])))
    donor = new_unit(1, graded(:broken))
    plan_on(["2027-01-04", "2027-01-11"])
    expect scene.destination(1) == "repair"
    _ = regrade(donor, sample.unsafe(:broken))
    expect show(1).text_at("stage") == "recalled"
    expect regrade(1, graded(:used)).text_at("hold_limit") == "2027-03-01"
  })
}
