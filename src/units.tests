import keys
import server/scenarios
import ./sample { faulty, graded, unsafe }
import ./scene { manager, new_inspector, new_product, new_unit, new_vendor, regrade, with_server }

with scenarios
with Keys, keys.KeyChecks = scene.fake_keys()

test "a unit's history has each of its grades, and who gave it" {
  with_server(() => {
    (ann, id) = (new_inspector("ann"), new_unit(new_product(new_vendor()), graded(:like_new)))
    inspected = ann.post("/units/{id}/inspections", json.encode(faulty(1.5, ["cable"])))
    expect inspected.json_at("condition")
      == `{"grade":"faulty","is_unsafe":false,"missing":["cable"],"repair_hours":1.50}`

    entries = ann.get("/units/{id}/history")
    expect scene.event_types(id) == ["received", "inspected"]
    expect entries.text_at("items.0.event.grade") == "like_new"
    expect entries.text_at("items.1.event.grade") == "faulty"
    expect entries.int_at("items.0.account_id") == 1 and entries.int_at("items.1.account_id") == 2
    expect ann.get("/units/99/history").status() == 404
  })
}

test "a later inspection can't lift an unsafe mark" {
  with_server(() => {
    id = new_unit(new_product(new_vendor()), unsafe(:used))
    expect regrade(id, graded(:like_new)).json_at("condition") == json.encode(unsafe(:like_new))
  })
}

test "an inspection that's incomplete or makes no sense is refused" {
  with_server(() => {
    id = new_unit(new_product(new_vendor()), graded(:used))
    bodies = [
      `{"grade":"used","missing":[]}`,
      `{"grade":"used","is_unsafe":false}`,
      `{"grade":"used","is_unsafe":false,"missing":["strap"]}`,
      `{"grade":"used","is_unsafe":false,"missing":["cable","cable"]}`,
      `{"grade":"used","is_unsafe":false,"missing":[],"repair_hours":1}`,
      `{"grade":"faulty","is_unsafe":false,"missing":[]}`,
      `{"grade":"faulty","is_unsafe":false,"missing":[],"repair_hours":0}`,
    ]
    for body in bodies {
      expect manager().post("/units/{id}/inspections", body).status() == 400
    }

    expect scene.event_types(id) == ["received"]
    expect manager().post("/units", scene.unit_json(99, graded(:used))).text_at("field")
      == "product_id"
  })
}

test "a retry doesn't receive a unit twice, even if a reply is lost" {
  with_server(() => {
    body = scene.unit_json(new_product(new_vendor()), graded(:used))
    ann = new_inspector("ann").with_header("idempotency-key", "k")
    _ = simulate(only: [:lost_reply], () => ann.post("/units", body))
    expect ann.post("/units", body).status() == 201
    expect ann.get("/units").int_at("items.size") == 1
  })
}
