// Scenes that several files of tests share. Each starts on Monday 2027-01-04, with README.md's
// camera. That's sample.tests's, except that its one accessory is a charger and it loses 3% a week.
import ./fields { Count }
import ./prices { Prices }
import ./sample { Listing, faulty, graded }
import ./scene {
  manager, missing, new_allowance, new_product, new_unit, new_vendor, routing, run_plan, set_bench,
  set_date, show, with_server,
}

// The products' ids.
pub const camera = 1
pub const radio = 2

// The center has just Acme's camera.
pub fn with_readme_camera(shelf_slots: Count, steps: fn()) {
  with_server(() => {
    set_date("2027-01-04")
    prices = Prices { ..sample.usual_prices, weekly_drop_percent: 3 }
    expect new_product(new_vendor(), Listing { accessories: ["charger"], shelf_slots, prices })
      == camera
    steps()
  })
}

// The center has Bolt's radio too.
pub fn with_camera_and_radio(steps: fn()) {
  with_readme_camera(2, () => {
    prices = Prices {
      restock_like_new: 60,
      restock_used: 50,
      clearance_like_new: 24,
      clearance_used: 18,
      clearance_faulty: 6,
      weekly_drop_percent: 3,
    }

    listing = Listing {
      sku: "radio",
      accessories: ["antenna"],
      vendor_credit: 20,
      shelf_slots: 1,
      prices,
    }

    expect new_product(new_vendor("Bolt"), listing) == radio
    steps()
  })
}

// Unit 1 is like new, and has been restocked with the charger of unit 2, which is broken.
pub fn with_lent_charger(steps: fn()) {
  with_camera_and_radio(() => {
    _ = (new_unit(camera, graded(:like_new, ["charger"])), new_unit(camera, graded(:broken)))
    expect run_plan().int_at("borrowings.0.donor_id") == 2
    expect routing(1) == "restock 100.00" and missing(show(2)) == `["charger"]`
    steps()
  })
}

// That week has 2 bench hours. Unit 1 needs them both, and a plan has given it the charger of unit
// 2, which is broken.
pub fn with_charger_lent_for_repair(week: Str, steps: fn()) {
  with_camera_and_radio(() => {
    _ = (new_unit(camera, faulty(2, ["charger"])), new_unit(camera, graded(:broken)))
    _ = (set_bench(week, 2), run_plan())
    expect missing(show(1)) == "[]" and missing(show(2)) == `["charger"]`
    steps()
  })
}

// Unit 1 takes all of allowance 1, which ends on 2027-01-08. Unit 2 then arrives, and has no other
// use.
pub fn with_contested_allowance(steps: fn()) {
  with_readme_camera(2, () => {
    _ = (
      new_allowance(1, 50, "2027-01-08"),
      new_unit(camera, graded(:used, ["charger"])),
      run_plan(),
    )
    expect routing(1) == "vendor 50.00" and new_unit(camera, graded(:broken, ["charger"])) == 2
    steps()
  })
}

// Unit 1 takes both of this week's bench hours. Units 2 and 3 then need one each.
pub fn with_contested_bench(steps: fn()) {
  with_readme_camera(2, () => {
    _ = (set_bench("2027-01-04", 2), new_unit(camera, faulty(2)), run_plan())
    expect routing(1) == "repair 77.60"
    for _ in 0..2 { _ = new_unit(camera, faulty(1)) }
    steps()
  })
}

// Of the week in which these scenes start.
pub fn hours_used() -> Text {
  manager().get("/bench?from=2027-01-04").json_at("items.0.used")
}

pub fn credit_used() -> Text { manager().get("/allowances/1").json_at("used") }
