// Tests of the server as a whole. Each module of routes has its own beside it.
import keys
import sql
import server/access_test { Customer }
import server/request_search
import server/scenarios { anonymous }
import server/test_db
import ./sample { Listing, faulty, graded, unsafe }
import ./scene {
  manager, new_allowance, new_inspector, new_product, new_unit, new_vendor, recover, run_plan,
  set_bench, with_server,
}

with scenarios
with Keys, KeyChecks = scene.fake_keys()

test "only managers hand out tokens, and a new token ends the last one" {
  with_server(() => {
    ann = new_inspector("ann")
    expect ann.get("/vendors").status() == 200 and anonymous().get("/vendors").status() == 401
    expect manager().get("/accounts").json_at("items.1")
      == `{"id":2,"name":"ann","role":"inspector"}`
    expect ann.get("/accounts").status() == 403
    expect ann.post("/accounts/2/token", "").status() == 403
    expect manager().post("/accounts/2/token", "").status() == 201
    expect ann.get("/vendors").status() == 401
  })
}

// Gives each limit just one unit's worth, and returns the ids of the units. A plan sends them to
// the vendor, the bench, scrap and the shelf, in that order. The third lends its cable to the
// fourth.
fn stock_center(name: Str) -> List<Int> {
  vendor_id = new_vendor(name)
  camera = new_product(vendor_id, Listing { sku: name })
  _ = (new_allowance(vendor_id, 50, "2027-03-05"), set_bench("2027-03-01", 1))
  [unsafe(:used), faulty(1), graded(:broken), graded(:like_new, ["cable"])].map(
    found => new_unit(camera, found)
  )
}

test "whatever fails, a plan is saved whole or not at all, and a retry doesn't add to it" {
  set_time_limit(120s)
  with_server(() => {
    ids = stock_center("cam")
    client = manager().with_header("idempotency-key", "k")
    _ = simulate(() => client.post("/plans", ""))
    routed = manager().get("/units?stage=routed").int_at("items.size")
    expect (routed, manager().get("/borrowings").int_at("items.size")) is (0, 0) | (4, 1)

    expect client.post("/plans", "").int_at("decisions.size") == 4
    expect ids.map(scene.destination) == ["vendor", "repair", "scrap", "restock"]
    expect scene.event_types(ids[3]) == ["received", "routed", "borrowed"]
  })
}

test "a connection that goes silent while it has the lock doesn't make the next write fail" {
  with_server(() => {
    _ = stock_center("cam")
    _ = simulate(only: [:silence], () => manager().post("/plans", ""))
    expect manager().post("/vendors", `{"name":"Bolt"}`).status() == 201
  })
}

// Returns the failure's words, which name the rule.
fn refusal_of(statement: sql.Statement) -> Text {
  with db.Pool = db.new_pool(), Db = test_db.of_scene() {
    db.transaction(tx => tx.execute(statement)) catch e { return e.operator_message() }
  }

  "it was saved"
}

test "the database itself refuses a write that breaks a rule" {
  with_server(() => {
    expect stock_center("cam") == [1, 2, 3, 4]
    _ = (run_plan(), manager().post("/units/1/shipment", ""))

    expect refusal_of("update unit set is_unsafe = true where id = 4")
      .contains("unsafe_is_not_for_sale")
    expect refusal_of("update unit set is_unsafe = false where id = 1")
      .contains("unsafe_stays_unsafe")
    expect refusal_of("update unit set expected = 50.01 where id = 1")
      .contains("returns_fit_allowance")
    expect refusal_of("update allowance set amount = 49.99").contains("returns_fit_allowance")
    expect refusal_of("update unit set shipped_on = '2027-03-06' where id = 1")
      .contains("returns_ship_in_time")
    expect refusal_of("update unit set repair_hours = 1.01 where id = 2")
      .contains("repairs_fit_bench")
    expect refusal_of("update bench_week set spent_hours = 0.01").contains("repairs_fit_bench")
    expect refusal_of("""
      insert into borrowing (accessory, donor_id, recipient_id, at) values ('cable', 3, 2, now())
      """)
      .contains("lent_once")
    expect refusal_of("""
      insert into borrowing (accessory, donor_id, recipient_id, at) values ('charger', 3, 2, now())
      """)
      .contains("lent_accessory_is_removed")
  })
}

fn set_up_workers(name: Str) -> Customer {
  (inspector, ids) = (new_inspector(name), stock_center(name))
  _ = (run_plan(), manager().post("/units/{ids[0]}/shipment", ""), recover(ids[0], 50))
  Customer {
    people: [manager(), inspector],
    refused: [
      (
        inspector,
        "POST PUT PATCH DELETE /* except /units /units/:id/inspections /units/:id/shipment",
      ),
      (inspector, "/plans/*"),
      (inspector, "/reports/*"),
    ],
  }
}

// These two find each route by themselves, including any that's added later.
test "an inspector can only receive, inspect and ship" {
  set_time_limit(5m)
  access_test.run(with_server, set_up_workers, [:shared("/*")])
}

test "no request breaks a rule or gets a 500" (seed: request_search.Seed) {
  set_time_limit(5m)
  request_search.run(with_server, seed, set_up_workers)
}
