import keys
import tasks
import server/scenarios { day }
import ./sample { Listing, faulty, graded, unsafe }
import ./scene {
  destination, is_conflict, manager, new_allowance, new_inspector, new_product, new_unit,
  new_vendor, recover, regrade, run_plan, set_bench, skip, with_server,
}

with scenarios
with Keys, keys.KeyChecks = scene.fake_keys()

test "a unit's history has each of its grades, and who gave it" {
  with_server(() => {
    (ann, id) = (new_inspector("ann"), new_unit(new_product(new_vendor()), graded(:like_new)))
    inspected = ann.post("/units/{id}/inspections", json.encode(faulty(1.5, ["cable"])))
    expect inspected.json_at("condition")
      == `{"grade":"faulty","is_unsafe":false,"missing":["cable"],"repair_hours":1.50}`

    entries = ann.get("/units/{id}/history")
    expect scene.event_types(id) == ["received", "inspected"]
    expect entries.text_at("items.0.event.grade") == "like_new"
    expect entries.text_at("items.1.event.grade") == "faulty"
    expect entries.int_at("items.0.account_id") == 1 and entries.int_at("items.1.account_id") == 2
    expect ann.get("/units/99/history").status() == 404
  })
}

test "a later inspection can't lift an unsafe mark" {
  with_server(() => {
    id = new_unit(new_product(new_vendor()), unsafe(:used))
    expect regrade(id, graded(:like_new)).json_at("condition") == json.encode(unsafe(:like_new))
  })
}

test "an inspection that's incomplete or makes no sense is refused" {
  with_server(() => {
    id = new_unit(new_product(new_vendor()), graded(:used))
    bodies = [
      `{"grade":"used","missing":[]}`,
      `{"grade":"used","is_unsafe":false}`,
      `{"grade":"used","is_unsafe":false,"missing":["strap"]}`,
      `{"grade":"used","is_unsafe":false,"missing":["cable","cable"]}`,
      `{"grade":"used","is_unsafe":false,"missing":[],"repair_hours":1}`,
      `{"grade":"faulty","is_unsafe":false,"missing":[]}`,
      `{"grade":"faulty","is_unsafe":false,"missing":[],"repair_hours":0}`,
    ]
    for body in bodies {
      expect manager().post("/units/{id}/inspections", body).status() == 400
    }

    expect scene.event_types(id) == ["received"]
    expect manager().post("/units", scene.unit_json(99, graded(:used))).text_at("field")
      == "product_id"
  })
}

test "a retry doesn't receive a unit twice, even if a reply is lost" {
  with_server(() => {
    body = scene.unit_json(new_product(new_vendor()), graded(:used))
    ann = new_inspector("ann").with_header("idempotency-key", "k")
    _ = simulate(only: [:lost_reply], () => ann.post("/units", body))
    expect ann.post("/units", body).status() == 201
    expect ann.get("/units").int_at("items.size") == 1
  })
}

test "a return ships until the last second of its deadline, and then is final" {
  with_server(() => {
    (ann, acme) = (new_inspector("ann"), new_vendor())
    path = "/allowances/{new_allowance(acme, 100, "2027-03-02")}"
    camera = new_product(acme)
    (prompt, late) = (new_unit(camera, graded(:broken)), new_unit(camera, graded(:broken)))
    expect is_conflict(ann.post("/units/{prompt}/shipment", ""), "not_for_vendor")
    _ = run_plan()
    expect is_conflict(recover(prompt, 50), "not_ready")

    skip(sample.in_days(2).start_of_day() - 1s - Clock.now())
    expect ann.post("/units/{prompt}/shipment", "").text_at("shipped_on") == "2027-03-02"
    scenarios.wait(1s)
    expect is_conflict(ann.post("/units/{late}/shipment", ""), "past_deadline")

    expect is_conflict(ann.post("/units/{prompt}/shipment", ""), "has_left")
    expect is_conflict(regrade(prompt, graded(:used)), "has_left")
    expect is_conflict(manager().delete("/units/{prompt}/routing"), "has_left")
    expect is_conflict(manager().patch(path, `{"deadline":"2027-03-01"}`), "already_shipped")
    expect manager().patch(path, `{"deadline":"2027-03-02"}`).status() == 200

    // What the vendor pays doesn't change what was claimed.
    expect recover(prompt, 45).text_at("stage") == "settled"
    expect run_plan().int_at("decisions.size") == 1
    expect manager().get(path).json_at("used") == "50.00"
  })
}

test "of a shipment and an earlier deadline that arrive at once, just one is saved" {
  with_server(() => {
    acme = new_vendor()
    path = "/allowances/{new_allowance(acme, 50, "2027-03-05")}"
    id = new_unit(new_product(acme), graded(:broken))
    _ = run_plan()
    statuses = simulate(only: [], () => tasks.map_index(2, at => match at {
      0 => manager().post("/units/{id}/shipment", "").status()
      else => manager().patch(path, `{"deadline":"2027-02-28"}`).status()
    }))

    expect statuses.sorted() == [200, 409]
  })
}

test "a sale frees its slot for a held unit, at the price that's left by then" {
  with_server(() => {
    camera = new_product(new_vendor(), Listing { shelf_slots: 1 })
    (sold, held) = (new_unit(camera, graded(:like_new)), new_unit(camera, graded(:used)))
    _ = run_plan()
    expect is_conflict(recover(held, 80), "not_ready")
    expect new_inspector("ann").put("/units/{sold}/recovery", `{"amount":1}`).status() == 403

    skip(day * 14)
    expect recover(sold, 950).json_at("recovered") == "950.00"
    expect recover(sold, 95).json_at("recovered") == "95.00"
    expect run_plan().json_at("decisions.0.expected") == "64.80"
    expect destination(held) == "restock"
    expect scene.event_types(sold) == ["received", "routed", "settled", "settled"]
  })
}

test "withdrawing a repair frees its hours" {
  with_server(() => {
    id = new_unit(new_product(new_vendor()), faulty(2))
    _ = set_bench("2027-03-01", 2)
    expect is_conflict(manager().delete("/units/{id}/routing"), "not_routed")
    _ = run_plan()
    expect manager().delete("/units/{id}/routing").text_at("stage") == "waiting"
    expect set_bench("2027-03-01", 0).status() == 200
  })
}
