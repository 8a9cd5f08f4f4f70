import keys
import tasks
import server/db { Db }
import server/scenarios { day }
import server/test_db
import ./sample { Listing, faulty, graded, unsafe }
import ./scene {
  destination, event_types, is_conflict, manager, new_allowance, new_inspector, new_product,
  new_unit, new_vendor, regrade, run_plan, set_bench, skip, with_server,
}

with scenarios
with Keys, keys.KeyChecks = scene.fake_keys()

test "a preview saves nothing, and a plan then does just what it showed" {
  with_server(() => {
    camera = new_product(new_vendor(), Listing { shelf_slots: 1 })
    (first, second) = (new_unit(camera, graded(:like_new)), new_unit(camera, graded(:used)))
    shown = manager().get("/plans/preview")
    expect shown.json_at("expected") == "172.00"
    expect shown.json_at("decisions.1")
      == `{"unit_id":2,"product_id":1,"destination":"hold_for_shelf","expected":72.00,"week":"2027-03-08"}`
    expect destination(first) == "none"

    expect new_inspector("ann").post("/plans", "").status() == 403
    expect run_plan().body == shown.body
    expect destination(first) == "restock" and destination(second) == "hold_for_shelf"
    expect manager().get("/units?stage=routed&destination=restock").int_at("items.size") == 1

    // Only the held unit is planned again, and nothing has changed for it.
    expect run_plan().int_at("decisions.size") == 1
    expect event_types(second) == ["received", "routed"]
  })
}

test "a unit that's marked unsafe leaves the shelf at once, and frees its slot" {
  with_server(() => {
    camera = new_product(new_vendor(), Listing { shelf_slots: 1 })
    (first, second) = (new_unit(camera, graded(:like_new)), new_unit(camera, graded(:used)))
    _ = run_plan()
    expect regrade(first, unsafe(:like_new)).text_at("stage") == "waiting"
    expect destination(first) == "none"
    _ = run_plan()
    expect destination(first) == "scrap" and destination(second) == "restock"
  })
}

test "an allowance covers its own vendor's goods, across plans, and can't be cut below its use" {
  with_server(() => {
    (acme, bolt) = (new_vendor("Acme"), new_vendor("Bolt"))
    (camera, drill) = (new_product(acme), new_product(bolt, Listing { sku: "drill" }))
    path = "/allowances/{new_allowance(acme, 120, "2027-03-05")}"
    rounds = [(drill, "scrap"), (camera, "vendor"), (camera, "vendor"), (camera, "scrap")]
    for (product_id, wanted) in rounds {
      id = new_unit(product_id, graded(:broken))
      _ = run_plan()
      expect destination(id) == wanted
    }

    expect manager().get(path).json_at("used") == "100.00"
    expect is_conflict(manager().patch(path, `{"amount":99.99}`), "already_used")
    expect manager().patch(path, `{"amount":100}`).status() == 200
  })
}

test "a vendor return that wasn't shipped by its deadline is planned again" {
  with_server(() => {
    acme = new_vendor()
    path = "/allowances/{new_allowance(acme, 50, "2027-03-02")}"
    id = new_unit(new_product(acme), faulty(1))
    _ = run_plan()
    skip(day)
    expect run_plan().int_at("decisions.size") == 0
    skip(day)
    _ = run_plan()
    expect destination(id) == "clearance"
    expect event_types(id) == ["received", "routed", "lapsed", "routed"]
    expect manager().get(path).json_at("used") == "0.00"
  })
}

test "a finished repair still counts against its week, and its unit is planned by its new grade" {
  with_server(() => {
    camera = new_product(new_vendor())
    _ = set_bench("2027-03-01", 3)
    first = new_unit(camera, faulty(2))
    _ = run_plan()
    expect destination(first) == "repair"
    expect is_conflict(set_bench("2027-03-01", 1.99), "already_used")

    _ = regrade(first, graded(:used))
    second = new_unit(camera, faulty(2))
    _ = run_plan()
    expect destination(first) == "restock" and destination(second) == "clearance"
    expect manager().get("/bench").json_at("items.0.used") == "2.00"
    expect event_types(first) == ["received", "routed", "back_from_bench", "routed"]
  })
}

test "a repair that wasn't done in its week has to find hours in another" {
  with_server(() => {
    id = new_unit(new_product(new_vendor()), faulty(2))
    for week in ["2027-03-01", "2027-03-15"] { _ = set_bench(week, 2) }
    _ = run_plan()
    skip(day * 7)
    expect run_plan().text_at("decisions.0.week") == "2027-03-15"
    expect destination(id) == "hold_for_bench"
    skip(day * 7)
    _ = run_plan()
    expect destination(id) == "repair"
  })
}

fn first_ids(count: Int) -> List<Int> {
  with db.Pool = db.new_pool(), Db = test_db.of_scene() {
    db.snapshot(tx => first_to_decide(edit tx, sample.today, count)).map(each => each.id.value)
  }
}

test "a plan that can't take every unit takes new ones, and then the holds that end soonest" {
  with_server(() => {
    camera = new_product(new_vendor(), Listing { shelf_slots: 1 })
    _ = (new_unit(camera, graded(:used)), run_plan())
    (later, sooner) = (new_unit(camera, graded(:used)), new_unit(camera, graded(:like_new)))
    _ = run_plan()
    fresh = new_unit(camera, graded(:used))
    expect first_ids(2) == [fresh, sooner] and first_ids(9) == [fresh, sooner, later]
  })
}

fn count(place: Str) -> Int {
  manager().get("/units?destination={place}").int_at("items.size")
}

test "plans, cuts and an unsafe mark that arrive at once keep every limit" {
  with_server(() => {
    acme = new_vendor()
    (camera, allowance_id) = (new_product(acme), new_allowance(acme, 100, "2027-03-05"))
    _ = set_bench("2027-03-01", 2)
    marked = new_unit(camera, graded(:like_new))
    for _ in 0..3 {
      _ = (new_unit(camera, graded(:broken)), new_unit(camera, faulty(1)))
    }

    statuses = simulate(only: [], () => tasks.map_index(5, i => match i {
      0 => manager().patch("/allowances/{allowance_id}", `{"amount":50}`).status()
      1 => set_bench("2027-03-01", 1).status()
      2 => regrade(marked, unsafe(:like_new)).status()
      else => manager().post("/plans", "").status()
    }))

    expect statuses[..2].all(status => status is 200 | 409) and statuses[2..] == [200, 200, 200]

    _ = run_plan()
    expect count("vendor") == if statuses[0] == 200 { 1 } else { 2 }
    expect count("repair") == if statuses[1] == 200 { 1 } else { 2 }
    expect destination(marked) is "scrap" | "vendor"
  })
}
