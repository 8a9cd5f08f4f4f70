import keys
import tasks
import server/scenarios { Reply }
import ./cameras { hours_used, with_charger_lent_for_repair, with_lent_charger, with_readme_camera }
import ./sample { Listing, faulty, graded, unsafe }
import ./scene {
  destination, event_types, is_conflict, lacks_charger, manager, missing, new_product, new_unit,
  new_vendor, recover, regrade, routing, run_plan, show, with_server,
}
import ./unit { Condition }

with scenarios
with Keys, keys.KeyChecks = scene.fake_keys()

test "a scrapped unit lends each accessory once, across plans, until it's disposed of" {
  with_server(() => {
    camera = new_product(new_vendor(), Listing { shelf_slots: 9 })
    donor = new_unit(camera, graded(:broken))
    _ = run_plan()

    first = new_unit(camera, graded(:used, ["cable"]))
    expect run_plan().json_at("borrowings")
      == `[{"accessory":"cable","donor_id":1,"recipient_id":2}]`
    expect missing(show(donor)) == `["cable"]` and missing(show(first)) == "[]"
    expect destination(first) == "restock"
    expect event_types(donor) == ["received", "routed", "lent"]
    expect event_types(first) == ["received", "routed", "borrowed"]
    expect manager().get("/borrowings").int_at("items.0.recipient_id") == first

    _ = regrade(donor, graded(:broken))
    second = new_unit(camera, graded(:like_new, ["cable"]))
    _ = run_plan()
    expect destination(second) == "clearance"

    _ = recover(donor, 0)
    third = new_unit(camera, graded(:like_new, ["charger"]))
    _ = run_plan()
    expect destination(third) == "clearance"
  })
}

test "older scrap that lacks an accessory doesn't hide a unit that has it" {
  with_server(() => {
    vendor_id = new_vendor()
    (camera, drill) = (new_product(vendor_id), new_product(vendor_id, Listing { sku: "drill" }))
    _ = (new_unit(drill, graded(:broken)), new_unit(camera, graded(:broken, ["cable"])))
    donor = new_unit(camera, graded(:broken))
    _ = run_plan()
    _ = new_unit(camera, graded(:used, ["cable"]))
    expect run_plan().int_at("borrowings.0.donor_id") == donor
  })
}

test "two plans at once don't both take one accessory" {
  with_server(() => {
    camera = new_product(new_vendor())
    _ = new_unit(camera, graded(:broken))
    _ = run_plan()
    statuses = simulate(only: [], () => tasks.map_index(2, _ => {
      _ = new_unit(camera, graded(:used, ["cable"]))
      manager().post("/plans", "").status()
    }))

    expect statuses == [200, 200]
    expect manager().get("/borrowings").int_at("items.size") == 1
    expect [destination(2), destination(3)].sorted() == ["clearance", "restock"]
  })
}

test "if a donor turns out to be unsafe, what it completed is off sale until it's inspected" {
  with_server(() => {
    camera = new_product(new_vendor())
    donor = new_unit(camera, graded(:broken))
    (unsold, sold) =
      (new_unit(camera, graded(:used, ["cable"])), new_unit(camera, graded(:used, ["charger"])))
    _ = run_plan()
    _ = recover(sold, 80)

    expect regrade(donor, unsafe(:broken)).status() == 200
    _ = run_plan()
    expect manager().get("/units?stage=recalled").int_at("items.0.id") == unsold
    expect destination(unsold) == "none" and destination(sold) == "restock"

    _ = regrade(unsold, graded(:used, ["cable"]))
    _ = run_plan()
    expect destination(unsold) == "clearance"
    expect missing(show(unsold)) == `["cable"]` and missing(show(sold)) == "[]"
  })
}

fn end_recall() -> Reply { regrade(1, graded(:like_new, ["charger"])) }

fn recalled_donors() -> List<Int> {
  listed = manager().get("/recalls")
  List.filled_by(listed.int_at("items.size"), at => listed.int_at("items.{at}.donor_id"))
}

test "an unsafe donor's charger counts as missing, whatever an inspection says" {
  with_lent_charger(() => {
    _ = regrade(2, unsafe(:broken))
    expect lacks_charger(1, "recalled")
    _ = (end_recall(), regrade(1, graded(:like_new)))
    expect lacks_charger(1, "waiting")
    _ = run_plan()
    expect routing(1) == "clearance 40.00" and show(1).json_at("first_expected") == "100.00"
  })
}

test "a recall lasts until an inspection finds the charger gone" {
  with_lent_charger(() => {
    _ = regrade(2, unsafe(:broken))
    reply = regrade(1, graded(:used))
    expect reply.status() == 200 and reply.text_at("condition.grade") == "used"
    expect lacks_charger(1, "recalled") and event_types(1).last() == "inspected"
    expect run_plan().json_at("decisions")
      == `[{"unit_id":2,"product_id":1,"destination":"scrap","expected":0.00}]`

    _ = regrade(1, graded(:used, ["charger"]))
    expect lacks_charger(1, "waiting")
    _ = run_plan()
    expect routing(1) == "clearance 30.00"
  })
}

test "a charger that's found in the box after its recall has ended doesn't recall the unit again" {
  with_lent_charger(() => {
    _ = (regrade(2, unsafe(:broken)), end_recall(), run_plan())
    expect routing(1) == "clearance 40.00"

    expect regrade(1, graded(:like_new)).status() == 200
    expect routing(1) == "clearance 40.00" and lacks_charger(1, "routed")
    expect event_types(1).last() == "inspected"
    expect manager().get("/recalls").json_at("items")
      == "[{borrowing_with(`"recipient_stage":"routed","recipient_destination":"clearance"`)}]"
  })
}

test "a recall spends a repair's hours, even if it wasn't started" {
  with_charger_lent_for_repair("2027-01-04", () => {
    expect routing(1) == "repair 77.60"
    _ = regrade(2, unsafe(:broken))
    expect show(1).text_at("stage") == "recalled"

    _ = regrade(1, faulty(2, ["charger"]))
    expect hours_used() == "2.00"
    _ = run_plan()
    expect routing(1) == "clearance 10.00"
  })
}

test "one inspection has to list every recalled accessory, apart from any that was replaced" {
  with_server(() => {
    camera = new_product(new_vendor())
    _ = new_unit(camera, graded(:used, ["cable", "charger"]))
    for name in ["charger", "cable"] { _ = new_unit(camera, graded(:broken, [name])) }
    _ = (run_plan(), regrade(2, unsafe(:broken)))
    expect regrade(1, graded(:used, ["cable"])).text_at("stage") == "waiting"

    is_replaced = each(false, true)
    if is_replaced { _ = (new_unit(camera, graded(:broken)), run_plan()) }
    _ = regrade(3, unsafe(:broken))
    expect regrade(1, graded(:used, ["cable"])).text_at("stage") == "recalled"
    expect regrade(1, graded(:used, ["charger"])).text_at("stage")
      == if is_replaced { "waiting" } else { "recalled" }
    expect regrade(1, graded(:used, ["charger", "cable"])).text_at("stage") == "waiting"
  })
}

test "a recalled charger can be replaced, and only its donor's first mark recalls it" {
  with_lent_charger(() => {
    _ = (regrade(2, unsafe(:broken)), end_recall(), new_unit(1, graded(:broken)))
    expect run_plan().json_at("borrowings")
      == `[{"accessory":"charger","donor_id":3,"recipient_id":1}]`
    expect routing(3) == "scrap 0.00" and routing(1) == "restock 100.00"

    expect regrade(1, graded(:like_new)).status() == 200
    expect regrade(2, unsafe(:broken)).status() == 200
    expect routing(1) == "restock 100.00" and missing(show(1)) == "[]"

    expect recalled_donors() == [2]
    _ = regrade(3, unsafe(:broken))
    expect lacks_charger(1, "recalled") and recalled_donors() == [3, 2]
  })
}

test "a recall reaches an accessory even if the unit has borrowed another since" {
  with_lent_charger(() => {
    _ = (regrade(1, graded(:like_new, ["charger"])), new_unit(1, graded(:broken)), run_plan())
    expect routing(1) == "restock 100.00"
    _ = (regrade(2, unsafe(:broken)), regrade(1, graded(:like_new)))
    expect lacks_charger(1, "recalled")
    _ = end_recall()
    expect lacks_charger(1, "waiting")
  })
}

test "a plan and an unsafe mark that arrive at once leave no unit with that donor's accessory" {
  with_server(() => {
    camera = new_product(new_vendor())
    donor = new_unit(camera, graded(:broken))
    _ = run_plan()
    lacking = new_unit(camera, graded(:used, ["cable"]))
    statuses = simulate(only: [], () => tasks.map_index(2, at => match at {
      0 => manager().post("/plans", "").status()
      else => regrade(donor, unsafe(:broken)).status()
    }))

    expect statuses == [200, 200]
    expect missing(show(lacking)) == `["cable"]` and destination(lacking) != "restock"
  })
}

test "a donor that was disposed of can be marked unsafe, which recalls its charger" {
  with_lent_charger(() => {
    disposed = recover(2, 0)
    expect is_conflict(regrade(2, graded(:broken)), "has_left")
    expect regrade(2, Condition { ..unsafe(:used), missing: ["strap"] }).status() == 400
    expect show(2).body == disposed.body and routing(1) == "restock 100.00"

    expect regrade(2, unsafe(:used)).status() == 200
    expect show(2).body == disposed.body.replace(`"is_unsafe":false`, `"is_unsafe":true`)
    expect lacks_charger(2, "settled") and routing(2) == "scrap 0.00"
    expect event_types(2) == ["received", "routed", "lent", "settled", "inspected"]
    expect manager().get("/units/2/history").json_at("items.4.event")
      == `{"type":"inspected","grade":"broken","is_unsafe":true,"missing":["charger"]}`
    expect lacks_charger(1, "recalled")
  })
}

test "so can one that was shipped to its vendor, and its money and its allowance stay as they were" {
  with_lent_charger(() => {
    path = "/allowances/{scene.new_allowance(1, 50, "2027-01-04")}"
    _ = (manager().delete("/units/2/routing"), run_plan())
    expect manager().post("/units/2/shipment", "").status() == 200
    if each(false, true) { expect recover(2, 45).status() == 200 }
    shipped = show(2)
    scene.set_date("2027-01-05")
    expect manager().patch("/products/1", `{"vendor_credit":70}`).status() == 200

    expect regrade(2, unsafe(:faulty)).body
      == shipped.body.replace(`"is_unsafe":false`, `"is_unsafe":true`)
    expect manager().get(path).json_at("used") == "50.00"
    expect lacks_charger(1, "recalled")

    // Another mark is accepted too, but recalls nothing.
    _ = end_recall()
    expect regrade(2, unsafe(:broken)).status() == 200
    expect is_conflict(regrade(2, graded(:broken)), "has_left")
    expect lacks_charger(1, "waiting")
  })
}

test "a donor that was sold can't be marked unsafe, and nothing is recalled" {
  with_lent_charger(() => {
    _ = (regrade(2, graded(:used)), run_plan())
    expect routing(2) == "clearance 30.00" and recover(2, 30).status() == 200
    expect is_conflict(regrade(2, unsafe(:used)), "has_left")
    expect routing(1) == "restock 100.00"
  })
}

// The first borrowing as GET /borrowings has it, with more fields.
fn borrowing_with(fields: Str) -> Text {
  manager().get("/borrowings").json_at("items.0").replace("}", ",{fields}}")
}

test "a unit that was sold with an unsafe donor's charger is listed, and isn't changed" {
  with_lent_charger(() => {
    sold = recover(1, 95)
    expect recalled_donors().is_empty()

    _ = regrade(2, unsafe(:broken))
    expect show(1).body == sold.body and event_types(1).last() == "settled"
    recall = borrowing_with(`"recipient_stage":"settled","recipient_destination":"restock"`)
    expect recall.contains(`"accessory":"charger","donor_id":2,"recipient_id":1`)
    expect scene.new_inspector("ann").get("/recalls").json_at("items") == "[{recall}]"
    expect is_conflict(regrade(1, unsafe(:like_new)), "has_left")
  })
}

test "the list of recalls shows where each recipient is today" {
  with_lent_charger(() => {
    _ = regrade(2, unsafe(:broken))
    expect manager().get("/recalls").json_at("items.0")
      == borrowing_with(`"recipient_stage":"recalled"`)
    _ = (end_recall(), run_plan())
    expect manager().get("/recalls").json_at("items.0")
      == borrowing_with(`"recipient_stage":"routed","recipient_destination":"clearance"`)
  })
}

test "the list of recalls comes in pages, which pass over safe donors" {
  with_readme_camera(3, () => {
    for _ in 0..3 {
      _ = (new_unit(1, graded(:used, ["charger"])), new_unit(1, graded(:broken)), run_plan())
    }

    for donor in [6, 2] { _ = regrade(donor, unsafe(:broken)) }
    first = manager().get("/recalls?limit=1")
    second = manager().get("/recalls?limit=1&after={first.text_at("next")}")
    expect first.int_at("items.0.donor_id") == 6 and second.int_at("items.0.donor_id") == 2
    expect recalled_donors() == [6, 2]
  })
}
