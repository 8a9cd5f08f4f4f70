// Correcting a unit that was received as README.md's camera.
import keys
import tasks
import server/scenarios
import ./cameras {
  camera, credit_used, hours_used, radio, with_camera_and_radio, with_charger_lent_for_repair,
  with_lent_charger,
}
import ./sample { Listing, faulty, graded, unsafe }
import ./scene {
  correct, event_types, is_conflict, lacks_charger, manager, missing, new_allowance, new_inspector,
  new_product, new_unit, new_vendor, recover, regrade, routing, run_plan, set_bench, set_date, show,
  start_work,
}
import ./unit { Condition }

with scenarios
with Keys, keys.KeyChecks = scene.fake_keys()

test "a corrected unit is priced, routed and reported only as its new product" {
  with_camera_and_radio(() => {
    _ = (new_unit(camera, graded(:like_new)), run_plan())
    expect routing(1) == "restock 100.00"

    reply = correct(1, radio, client: new_inspector("ann"))
    expect reply.body == show(1).body and reply.text_at("stage") == "waiting"
    expect not reply.body.contains("destination") and not reply.body.contains("expected")
    expect event_types(1) == ["received", "routed", "corrected"]
    entries = manager().get("/units/1/history")
    expect entries.int_at("items.2.account_id") == 2
    expect entries.json_at("items.2.event")
      == `{"type":"corrected","from_product_id":1,"to_product_id":2,"missing":[]}`
    expect manager().get("/units?product_id=1").json_at("items") == "[]"
    expect manager().get("/units?product_id=2").json_at("items") == "[{reply.body}]"

    _ = run_plan()
    expect routing(1) == "restock 60.00" and recover(1, 55).status() == 200
    report = manager().get("/reports/recovery/products")
    expect report.int_at("items.size") == 1 and report.text_at("items.0.sku") == "radio"
    expect report.json_at("items.0.total.first_expected") == "60.00"
    expect report.json_at("items.0.total.expected") == "60.00"
    expect report.json_at("items.0.total.difference") == "-5.00"
  })
}

// Units 1 and 2 fill the camera's shelf, and unit 3 is held for it.
fn with_third_camera_held(steps: fn()) {
  with_camera_and_radio(() => {
    for _ in 0..2 { _ = new_unit(camera, graded(:like_new)) }
    _ = (run_plan(), new_unit(camera, graded(:like_new)), run_plan())
    expect [1, 2, 3].map(routing) == ["restock 100.00", "restock 100.00", "hold_for_shelf 97.00"]
    steps()
  })
}

test "a correction frees the unit's slot for another" {
  with_third_camera_held(() => {
    _ = (correct(1, radio), run_plan())
    expect routing(1) == "restock 60.00" and routing(3) == "restock 100.00"
    expect show(3).json_at("first_expected") == "97.00"
  })
}

test "a corrected unit loses its hold, and keeps its hold limit" {
  with_third_camera_held(() => {
    reply = correct(3, radio, ["antenna"])
    expect reply.text_at("stage") == "waiting" and reply.text_at("hold_limit") == "2027-03-01"
    _ = run_plan()
    expect routing(3) == "clearance 24.00"
  })
}

test "a corrected return frees its credit, even if it was started, and stays unsafe" {
  with_camera_and_radio(() => {
    _ = new_allowance(1, 50, "2027-01-08")
    _ = (new_unit(camera, Condition { ..unsafe(:broken), missing: ["charger"] }), run_plan())
    expect routing(1) == "vendor 50.00" and start_work(1, "vendor").status() == 200

    reply = correct(1, radio, ["antenna"])
    expect credit_used() == "0.00"
    expect reply.json_at("condition") == `{"grade":"broken","is_unsafe":true,"missing":["antenna"]}`
    expect not reply.contains("started_on")
    _ = run_plan()
    expect routing(1) == "scrap 0.00"
  })
}

// Unit 1 takes both of this week's bench hours.
fn with_repair(steps: fn()) {
  with_camera_and_radio(() => {
    _ = (set_bench("2027-01-04", 2), new_unit(camera, faulty(2)), run_plan())
    expect routing(1) == "repair 77.60"
    steps()
  })
}

test "a corrected repair frees its hours, and still needs them" {
  with_repair(() => {
    expect correct(1, radio).json_at("condition.repair_hours") == "2.00" and hours_used() == "0.00"
    _ = run_plan()
    expect routing(1) == "repair 48.50"
  })
}

test "a started repair's hours are spent once if it's corrected, and not if that's refused" {
  with_repair(() => {
    expect start_work(1, "repair").status() == 200
    set_date(each("2027-01-04", "2027-01-11"))
    expect is_conflict(correct(1, camera), "same_product") and hours_used() == "2.00"

    for product in [radio, camera, radio] {
      reply = correct(1, product)
      expect reply.text_at("stage") == "waiting" and not reply.contains("started_on")
      expect hours_used() == "2.00"
    }

    expect run_plan().text_at("decisions.0.destination") == "clearance"
  })
}

test "a unit that's corrected off the bench keeps its hold limit, its reason and its day" {
  with_camera_and_radio(() => {
    _ = (set_bench("2027-01-11", 2), new_unit(camera, faulty(2), :wrong_item), run_plan())
    set_date("2027-01-11")
    expect run_plan().text_at("decisions.0.destination") == "repair"

    reply = correct(1, radio)
    expect reply.text_at("hold_limit") == "2027-03-01"
    expect reply.text_at("reason") == "wrong_item" and reply.text_at("received_on") == "2027-01-04"
  })
}

test "a correction that can't be made changes nothing, and says why" {
  with_camera_and_radio(() => {
    _ = (new_unit(camera, graded(:used)), run_plan())
    before = show(1)
    unknown = correct(1, 99)
    expect unknown.status() == 400 and unknown.text_at("field") == "product_id"
    bodies = [
      `{"product_id":2}`,
      `{"missing":[]}`,
      `{"product_id":2,"missing":null}`,
      `{"product_id":2,"missing":["antenna","antenna"]}`,
    ]
    for body in bodies {
      expect manager().post("/units/1/correction", body).status() == 400
    }

    for reply in [correct(1, radio, ["charger"]), correct(1, camera, ["antenna"])] {
      expect reply.status() == 400 and reply.text_at("code") == "unknown_accessory"
    }

    expect is_conflict(correct(1, camera), "same_product")
    expect correct(99, radio).status() == 404 and correct(99, 99).status() == 404
    expect routing(1) == "restock 80.00" and show(1).body == before.body
    expect event_types(1) == ["received", "routed"]

    expect recover(1, 80).status() == 200
    for product in [radio, camera] { expect is_conflict(correct(1, product), "has_left") }
    expect correct(1, 99).status() == 400 and correct(1, radio, ["charger"]).status() == 400
  })
}

// ## Units that have lent or borrowed

// Returns the id of another product that comes with a charger.
fn new_drill() -> Int {
  new_product(1, Listing { sku: "drill", accessories: ["bit", "charger"] })
}

test "a donor that's corrected to a radio lacks no charger, and its loan stays listed" {
  with_lent_charger(() => {
    loans = manager().get("/borrowings")
    reply = correct(2, radio)
    expect missing(reply) == "[]" and reply.json_at("lent") == `["charger"]`
    expect not reply.contains("unlisted") and not reply.contains("foreign_to_product")
    expect manager().get("/borrowings").body == loans.body

    expect missing(regrade(2, graded(:used))) == "[]"
    _ = run_plan()
    expect routing(2) == "restock 50.00"
  })
}

test "no correction brings back a lent charger, or lets it be lent again" {
  with_lent_charger(() => {
    drill = new_drill()
    if each(false, true) { expect missing(correct(2, radio)) == "[]" }
    expect missing(correct(2, drill, ["bit"])) == `["bit","charger"]`
    expect manager()
      .get("/units/2/history").body
      .contains(`"to_product_id":3,"missing":["bit","charger"]`)
    expect missing(regrade(2, graded(:broken))) == `["charger"]`

    _ = new_unit(drill, graded(:like_new, ["charger"]))
    expect run_plan().json_at("borrowings") == "[]"
    expect missing(correct(2, camera)) == `["charger"]`
  })
}

test "a corrected unit lends and borrows as its new product" {
  with_lent_charger(() => {
    _ = (correct(1, radio, ["antenna"]), correct(2, radio))
    expect run_plan().json_at("borrowings")
      == `[{"accessory":"antenna","donor_id":2,"recipient_id":1}]`
    expect routing(1) == "restock 60.00" and missing(show(2)) == `["antenna"]`
  })
}

test "a corrected donor that turns out to be unsafe still recalls what it lent" {
  with_lent_charger(() => {
    _ = (correct(2, radio), regrade(2, unsafe(:broken)))
    expect show(1).text_at("stage") == "recalled" and missing(show(1)) == `["charger"]`
  })
}

test "a radio with an unsafe donor's charger is recalled, and is complete without it" {
  with_lent_charger(() => {
    _ = (correct(1, radio), run_plan())
    expect routing(1) == "restock 60.00" and regrade(2, unsafe(:broken)).status() == 200
    expect show(1).text_at("stage") == "recalled" and missing(show(1)) == "[]"
    expect manager().get("/recalls").int_at("items.0.recipient_id") == 1

    _ = (regrade(1, graded(:like_new)), run_plan())
    expect routing(1) == "restock 60.00"
    expect missing(correct(1, camera)) == `["charger"]`
  })
}

test "no correction ends a recall, or lets a recalled charger complete a unit" {
  with_lent_charger(() => {
    drill = new_drill()
    _ = regrade(2, unsafe(:broken))
    if each(false, true) { expect missing(correct(1, radio)) == "[]" }
    expect missing(correct(1, drill)) == `["charger"]`
    _ = run_plan()
    expect show(1).text_at("stage") == "recalled"

    expect regrade(1, graded(:like_new)).text_at("stage") == "recalled"
    _ = (regrade(1, graded(:like_new, ["charger"])), regrade(1, graded(:like_new)), run_plan())
    expect routing(1) == "clearance 40.00"
    _ = (new_unit(drill, graded(:broken)), manager().delete("/units/1/routing"), run_plan())
    expect routing(1) == "restock 100.00" and missing(correct(1, camera)) == "[]"
  })
}

// ## Voided loans

fn last_event(id: Int) -> Text {
  manager().get("/units/{id}/history").json_at("items.{event_types(id).size - 1}.event")
}

fn voided_count(id: Int) -> Int { event_types(id).count(type => type == "loan_voided") }

test "a camera whose donor was really a radio lacks its charger, and isn't recalled" {
  with_lent_charger(() => {
    _ = correct(2, radio)
    expect lacks_charger(1, "waiting") and show(1).json_at("first_expected") == "100.00"
    expect event_types(1) == ["received", "routed", "borrowed", "loan_voided"]
    expect last_event(1) == `{"type":"loan_voided","accessory":"charger","donor_id":2}`
    expect manager().get("/borrowings").int_at("items.size") == 1
    expect manager().get("/recalls").json_at("items") == "[]"
    _ = run_plan()
    expect routing(1) == "clearance 40.00"

    _ = (regrade(1, graded(:like_new)), run_plan())
    expect routing(1) == "restock 100.00"
    _ = regrade(2, unsafe(:broken))
    expect lacks_charger(1, "recalled")
  })
}

test "a loan stands if the donor's new product has a charger, or if the camera was sold" {
  with_lent_charger(() => {
    phone = new_product(2, Listing { sku: "phone", accessories: ["charger"] })
    events = event_types(1)
    expect correct(2, phone).status() == 200
    expect routing(1) == "restock 100.00" and event_types(1) == events

    sold = recover(1, 95)
    expect sold.json_at("recovered") == "95.00" and missing(sold) == "[]"
    expect correct(2, radio).status() == 200
    expect show(1).body == sold.body and voided_count(1) == 0
  })
}

test "only the latest loan of an accessory is voided" {
  with_lent_charger(() => {
    _ = (regrade(1, graded(:like_new, ["charger"])), new_unit(camera, graded(:broken)))
    expect run_plan().int_at("borrowings.0.donor_id") == 3
    expect correct(2, radio).status() == 200
    expect routing(1) == "restock 100.00" and missing(show(1)) == "[]"

    _ = correct(3, radio)
    expect lacks_charger(1, "waiting") and voided_count(1) == 1
    expect last_event(1) == `{"type":"loan_voided","accessory":"charger","donor_id":3}`
  })
}

test "a borrower is left alone if it already lacks the charger, or is now a radio" {
  with_lent_charger(() => {
    _ = if each(true, false) { regrade(1, graded(:used, ["charger"])) } else { correct(1, radio) }
    _ = run_plan()
    before = show(1)
    expect before.text_at("stage") == "routed" and correct(2, radio).status() == 200
    expect show(1).body == before.body and voided_count(1) == 0
  })
}

test "a correction between two products that have no charger voids nothing" {
  with_lent_charger(() => {
    lamp = new_product(2, Listing { sku: "lamp", accessories: [] })
    _ = (correct(2, radio), regrade(1, graded(:like_new)), run_plan())
    expect correct(2, lamp).status() == 200
    expect routing(1) == "restock 100.00" and voided_count(1) == 1
  })
}

test "a loan is voided again if its donor is corrected back, and then to a radio once more" {
  with_lent_charger(() => {
    _ = (correct(2, radio), correct(2, camera))
    expect lacks_charger(1, "waiting") and lacks_charger(2, "waiting")
    _ = (regrade(1, graded(:like_new)), run_plan())
    expect routing(1) == "restock 100.00"

    _ = correct(2, radio)
    expect lacks_charger(1, "waiting") and voided_count(1) == 2
  })
}

test "a started return whose loan is voided frees its credit, and is no longer started" {
  with_lent_charger(() => {
    _ = (regrade(1, graded(:broken)), new_allowance(1, 50, "2027-01-08"), run_plan())
    expect routing(1) == "vendor 50.00" and start_work(1, "vendor").status() == 200

    _ = correct(2, radio)
    expect lacks_charger(1, "waiting") and not show(1).contains("started_on")
    expect credit_used() == "0.00"
  })
}

test "a held unit whose loan is voided keeps its hold limit, and what was first expected" {
  with_charger_lent_for_repair("2027-01-11", () => {
    expect routing(1) == "hold_for_bench 75.27"
    _ = correct(2, radio)
    expect lacks_charger(1, "waiting") and show(1).text_at("hold_limit") == "2027-03-01"
    _ = run_plan()
    expect routing(1) == "hold_for_bench 28.22" and show(1).json_at("first_expected") == "75.27"
  })
}

test "a repair that isn't started can have its hours again, once its loan is voided" {
  with_charger_lent_for_repair("2027-01-04", () => {
    expect routing(1) == "repair 77.60"
    _ = correct(2, radio)
    expect hours_used() == "0.00"
    _ = run_plan()
    expect routing(1) == "repair 29.10" and lacks_charger(1, "routed")
  })
}

test "a repair that loses two accessories at once frees its hours, or spends them once if started" {
  with_camera_and_radio(() => {
    kit = new_product(1, Listing { sku: "kit" })
    _ = (new_unit(kit, faulty(2, ["cable", "charger"])), new_unit(kit, graded(:broken)))
    _ = (set_bench("2027-01-04", 9), run_plan())
    is_started = each(false, true)
    if is_started { expect start_work(1, "repair").status() == 200 }

    _ = correct(2, radio)
    expect show(1).text_at("stage") == "waiting" and missing(show(1)) == `["cable","charger"]`
    expect voided_count(1) == 2 and hours_used() == if is_started { "2.00" } else { "0.00" }
  })
}

test "a voided loan doesn't end a recall, or add to it" {
  with_camera_and_radio(() => {
    kit = new_product(1, Listing { sku: "kit" })
    _ = new_unit(kit, graded(:used, ["cable", "charger"]))
    for name in ["charger", "cable"] { _ = new_unit(kit, graded(:broken, [name])) }
    _ = (run_plan(), regrade(2, unsafe(:broken)), correct(3, radio))
    expect show(1).text_at("stage") == "recalled" and missing(show(1)) == `["cable","charger"]`

    reply = regrade(1, graded(:used, ["cable"]))
    expect reply.text_at("stage") == "waiting" and missing(reply) == `["cable"]`
  })
}

// ## Races and failures

test "of two corrections and a plan that arrive at once, none leaves a radio routed as a camera" {
  with_camera_and_radio(() => {
    _ = new_unit(camera, graded(:like_new))
    statuses = simulate(only: [], () => tasks.map_index(3, at => match at {
      0 => manager().post("/plans", "").status()
      else => correct(1, radio).status()
    }))

    expect statuses[0] == 200 and statuses[1..].sorted() == [200, 409]
    if event_types(1) == ["received", "corrected", "routed"] {
      expect routing(1) == "restock 60.00"
    } else {
      expect event_types(1) == ["received", "routed", "corrected"]
      expect show(1).text_at("stage") == "waiting" and not show(1).body.contains("expected")
    }
  })
}

test "of a correction and a shipment that arrive at once, just one is saved" {
  with_camera_and_radio(() => {
    _ = (new_allowance(1, 50, "2027-01-08"), new_unit(camera, graded(:broken)), run_plan())
    statuses = simulate(only: [], () => tasks.map_index(2, at => match at {
      0 => correct(1, radio).status()
      else => manager().post("/units/1/shipment", "").status()
    }))

    saved = (show(1).int_at("product_id"), credit_used())
    if statuses[0] == 200 {
      expect statuses[1] == 409 and saved == (radio, "0.00")
    } else {
      expect statuses == [409, 200] and saved == (camera, "50.00")
    }
  })
}

test "a plan and a donor's correction that arrive at once leave no camera with a radio's charger" {
  with_camera_and_radio(() => {
    _ = (new_unit(camera, graded(:like_new, ["charger"])), new_unit(camera, graded(:broken)))
    statuses = simulate(only: [], () => tasks.map_index(2, at => match at {
      0 => manager().post("/plans", "").status()
      else => correct(2, radio).status()
    }))

    expect statuses == [200, 200]
    expect missing(show(1)) == `["charger"]` and scene.destination(1) != "restock"
  })
}

test "whatever fails, a correction is saved whole or not at all, and a retry doesn't add to it" {
  set_time_limit(120s)
  with_repair(() => {
    _ = set_bench("2027-01-04", 9)  // So that hours which were counted twice would fit.
    started = start_work(1, "repair")
    client = manager().with_header("idempotency-key", "k")
    _ = simulate(() => correct(1, radio, ["antenna"], client))
    (shown, events) = (show(1), event_types(1))
    expect hours_used() == "2.00"

    reply = correct(1, radio, ["antenna"], client)
    expect reply.int_at("product_id") == radio and missing(reply) == `["antenna"]`
    expect shown.body == if events.has("corrected") { reply.body } else { started.body }
    expect event_types(1) == ["received", "routed", "started", "corrected"]
    expect hours_used() == "2.00"
  })
}
