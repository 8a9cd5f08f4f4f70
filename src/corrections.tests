// Correcting a unit that was received as README.md's camera.
import keys
import server/scenarios
import ./prices { Prices }
import ./sample { Listing, faulty, graded, unsafe }
import ./scene {
  correct, event_types, hours_used, is_conflict, manager, new_allowance, new_inspector, new_product,
  new_unit, new_vendor, recover, routing, run_plan, set_bench, set_date, show, start_work,
}
import ./unit { Condition }

with scenarios
with Keys, keys.KeyChecks = scene.fake_keys()

const camera = 1
const radio = 2

fn with_camera_and_radio(steps: fn()) {
  scene.with_readme_camera(2, () => {
    prices = Prices {
      restock_like_new: 60,
      restock_used: 50,
      clearance_like_new: 24,
      clearance_used: 18,
      clearance_faulty: 6,
      weekly_drop_percent: 3,
    }

    listing = Listing {
      sku: "radio",
      accessories: ["antenna"],
      vendor_credit: 20,
      shelf_slots: 1,
      prices,
    }

    expect new_product(new_vendor("Bolt"), listing) == radio
    steps()
  })
}

test "a corrected unit is priced, routed and reported only as its new product" {
  with_camera_and_radio(() => {
    _ = (new_unit(camera, graded(:like_new)), run_plan())
    expect routing(1) == "restock 100.00"

    reply = correct(1, radio, client: new_inspector("ann"))
    expect reply.body == show(1).body and reply.text_at("stage") == "waiting"
    expect not reply.body.contains("destination") and not reply.body.contains("expected")
    expect event_types(1) == ["received", "routed", "corrected"]
    entries = manager().get("/units/1/history")
    expect entries.int_at("items.2.account_id") == 2
    expect entries.json_at("items.2.event")
      == `{"type":"corrected","from_product_id":1,"to_product_id":2,"missing":[]}`
    expect manager().get("/units?product_id=1").json_at("items") == "[]"
    expect manager().get("/units?product_id=2").json_at("items") == "[{reply.body}]"

    _ = run_plan()
    expect routing(1) == "restock 60.00" and recover(1, 55).status() == 200
    report = manager().get("/reports/recovery/products")
    expect report.int_at("items.size") == 1 and report.text_at("items.0.sku") == "radio"
    expect report.json_at("items.0.total.first_expected") == "60.00"
    expect report.json_at("items.0.total.expected") == "60.00"
    expect report.json_at("items.0.total.difference") == "-5.00"
  })
}

// Units 1 and 2 fill the camera's shelf, and unit 3 is held for it.
fn with_full_shelf(steps: fn()) {
  with_camera_and_radio(() => {
    for _ in 0..2 { _ = new_unit(camera, graded(:like_new)) }
    _ = (run_plan(), new_unit(camera, graded(:like_new)), run_plan())
    expect [1, 2, 3].map(routing) == ["restock 100.00", "restock 100.00", "hold_for_shelf 97.00"]
    steps()
  })
}

test "a correction frees the unit's slot for another" {
  with_full_shelf(() => {
    _ = (correct(1, radio), run_plan())
    expect routing(1) == "restock 60.00" and routing(3) == "restock 100.00"
    expect show(3).json_at("first_expected") == "97.00"
  })
}

test "a corrected unit loses its hold, and keeps its hold limit" {
  with_full_shelf(() => {
    reply = correct(3, radio, ["antenna"])
    expect reply.text_at("stage") == "waiting" and reply.text_at("hold_limit") == "2027-03-01"
    _ = run_plan()
    expect routing(3) == "clearance 24.00"
  })
}

test "a corrected return frees its credit, even if it was started, and stays unsafe" {
  with_camera_and_radio(() => {
    _ = new_allowance(1, 50, "2027-01-08")
    _ = (new_unit(camera, Condition { ..unsafe(:broken), missing: ["charger"] }), run_plan())
    expect routing(1) == "vendor 50.00" and start_work(1, "vendor").status() == 200

    reply = correct(1, radio, ["antenna"])
    expect manager().get("/allowances/1").json_at("used") == "0.00"
    expect reply.json_at("condition") == `{"grade":"broken","is_unsafe":true,"missing":["antenna"]}`
    expect not reply.contains("started_on")
    _ = run_plan()
    expect routing(1) == "scrap 0.00"
  })
}

// Unit 1 takes both of this week's bench hours.
fn with_repair(steps: fn()) {
  with_camera_and_radio(() => {
    _ = (set_bench("2027-01-04", 2), new_unit(camera, faulty(2)), run_plan())
    expect routing(1) == "repair 77.60"
    steps()
  })
}

test "a corrected repair frees its hours, and still needs them" {
  with_repair(() => {
    expect correct(1, radio).json_at("condition.repair_hours") == "2.00" and hours_used() == "0.00"
    _ = run_plan()
    expect routing(1) == "repair 48.50"
  })
}

test "a started repair's hours are spent once if it's corrected, and not if that's refused" {
  with_repair(() => {
    expect start_work(1, "repair").status() == 200
    set_date(each("2027-01-04", "2027-01-11"))
    expect is_conflict(correct(1, camera), "same_product") and hours_used() == "2.00"

    for product in [radio, camera, radio] {
      reply = correct(1, product)
      expect reply.text_at("stage") == "waiting" and not reply.contains("started_on")
      expect hours_used() == "2.00"
    }

    expect run_plan().text_at("decisions.0.destination") == "clearance"
  })
}

test "a unit that's corrected off the bench keeps its hold limit, its reason and its day" {
  with_camera_and_radio(() => {
    _ = (set_bench("2027-01-11", 2), new_unit(camera, faulty(2), :wrong_item), run_plan())
    set_date("2027-01-11")
    expect run_plan().text_at("decisions.0.destination") == "repair"

    reply = correct(1, radio)
    expect reply.text_at("hold_limit") == "2027-03-01"
    expect reply.text_at("reason") == "wrong_item" and reply.text_at("received_on") == "2027-01-04"
  })
}

test "a correction that can't be made changes nothing, and says why" {
  with_camera_and_radio(() => {
    _ = (new_unit(camera, graded(:used)), run_plan())
    before = show(1)
    unknown = correct(1, 99)
    expect unknown.status() == 400 and unknown.text_at("field") == "product_id"
    bodies = [
      `{"product_id":2}`,
      `{"missing":[]}`,
      `{"product_id":2,"missing":null}`,
      `{"product_id":2,"missing":["antenna","antenna"]}`,
    ]
    for body in bodies {
      expect manager().post("/units/1/correction", body).status() == 400
    }

    for reply in [correct(1, radio, ["charger"]), correct(1, camera, ["antenna"])] {
      expect reply.status() == 400 and reply.text_at("code") == "unknown_accessory"
    }

    expect is_conflict(correct(1, camera), "same_product")
    expect correct(99, radio).status() == 404 and correct(99, 99).status() == 404
    expect routing(1) == "restock 80.00" and show(1).body == before.body
    expect event_types(1) == ["received", "routed"]

    expect recover(1, 80).status() == 200
    for product in [radio, camera] { expect is_conflict(correct(1, product), "has_left") }
    expect correct(1, 99).status() == 400 and correct(1, radio, ["charger"]).status() == 400
  })
}
