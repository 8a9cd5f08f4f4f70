// Helpers for the tests that run the real server beside an empty database. A scene's clock starts
// on Monday 2027-03-01.
import json
import keys { FakeKeys }
import time { Date }
import server/db { Schema }
import server/scenarios { Reply, TestClient, as_user, kill, move_clock, start, wait }
import server/test_db
import ./database
import ./fields { Accessories, Budget, Count, Hours, Money }
import ./main
import ./prices { Prices }
import ./sample { Listing, faulty, graded, unsafe }
import ./unit { Condition, Reason }

const admin_token: Str = "the admin's token for tests"

// The test database accepts any client, so its password is empty.
pub fn fake_keys() -> FakeKeys {
  FakeKeys.with_keys([("DATABASE_URL", "".bytes), ("ADMIN_TOKEN", admin_token.bytes)])
}

pub fn with_server(scene: fn()) { test_db.run(main.main, database.Migrations.steps, scene) }

pub fn with_token(name: Str, token: Str) -> TestClient {
  as_user(name).with_header("authorization", "Bearer {token}")
}

pub fn manager() -> TestClient { with_token("admin", admin_token) }

pub fn new_inspector(name: Str) -> TestClient {
  body = json.object().put("name", name).put("role", "inspector").finish()
  id = manager().post("/accounts", body).int_at("id")
  with_token(name, manager().post("/accounts/{id}/token", "").text_at("token"))
}

pub fn new_vendor(name: Str = "Acme") -> Int {
  manager().post("/vendors", json.object().put("name", name).finish()).int_at("id")
}

pub fn product_json(vendor_id: Int, listing: Listing) -> Text {
  json.object()
    .put("sku", listing.sku)
    .put("name", "Camera")
    .put("accessories", listing.accessories)
    .put("vendor_id", vendor_id)
    .put("vendor_credit", listing.vendor_credit)
    .put("shelf_slots", listing.shelf_slots)
    .put("weekly_sales", listing.weekly_sales)
    .put("prices", listing.prices)
    .finish()
}

pub fn new_product(vendor_id: Int, listing: Listing = Listing {}) -> Int {
  manager().post("/products", product_json(vendor_id, listing)).int_at("id")
}

// Starts on Monday 2027-01-04, with README.md's camera as product 1.
pub fn with_readme_camera(shelf_slots: Count, scene: fn()) {
  with_server(() => {
    set_date("2027-01-04")
    prices = Prices { ..sample.usual_prices, weekly_drop_percent: 3 }
    expect new_product(new_vendor(), Listing { accessories: ["charger"], shelf_slots, prices }) == 1
    scene()
  })
}

// Likewise, with Bolt's radio as product 2.
pub fn with_camera_and_radio(steps: fn()) {
  with_readme_camera(2, () => {
    prices = Prices {
      restock_like_new: 60,
      restock_used: 50,
      clearance_like_new: 24,
      clearance_used: 18,
      clearance_faulty: 6,
      weekly_drop_percent: 3,
    }

    listing = Listing {
      sku: "radio",
      accessories: ["antenna"],
      vendor_credit: 20,
      shelf_slots: 1,
      prices,
    }

    expect new_product(new_vendor("Bolt"), listing) == 2
    steps()
  })
}

pub fn set_date(text: Str) {
  date = Date.parse(text) else panic("that's a date")
  move_clock(date.start_of_day() - time.date(Clock.now()).start_of_day())
}

pub fn new_allowance(vendor_id: Int, amount: Budget, deadline: Str) -> Int {
  body = json.object().put("vendor_id", vendor_id).put("amount", amount).put("deadline", deadline)
  manager().post("/allowances", body.finish()).int_at("id")
}

pub fn set_bench(week: Str, hours: Hours) -> Reply {
  manager().put("/bench/{week}", json.object().put("hours", hours).finish())
}

pub fn unit_json(product_id: Int, condition: Condition, reason: Reason = :defective) -> Text {
  json.object()
    .put("product_id", product_id)
    .put("reason", reason)
    .put("condition", condition)
    .finish()
}

pub fn new_unit(product_id: Int, condition: Condition, reason: Reason = :defective) -> Int {
  manager().post("/units", unit_json(product_id, condition, reason)).int_at("id")
}

// Gives each limit just one unit's worth, and returns the ids of the units. A plan sends them to
// the vendor, the bench, scrap and the shelf, in that order. The third lends its cable to the
// fourth.
pub fn stock_center(name: Str) -> List<Int> {
  vendor_id = new_vendor(name)
  camera = new_product(vendor_id, Listing { sku: name })
  _ = (new_allowance(vendor_id, 50, "2027-03-05"), set_bench("2027-03-01", 1))
  [unsafe(:used), faulty(1), graded(:broken), graded(:like_new, ["cable"])].map(
    found => new_unit(camera, found)
  )
}

pub fn regrade(id: Int, condition: Condition) -> Reply {
  manager().post("/units/{id}/inspections", json.encode(condition))
}

pub fn correct(
  id: Int,
  product_id: Int,
  missing: Accessories = [],
  client: TestClient = manager(),
) -> Reply {
  body = json.object().put("product_id", product_id).put("missing", missing)
  client.post("/units/{id}/correction", body.finish())
}

pub fn event_types(id: Int) -> List<Text> {
  entries = manager().get("/units/{id}/history")
  List.filled_by(entries.int_at("items.size"), i => entries.text_at("items.{i}.event.type"))
}

// Time passes quickest while the server is off.
pub fn skip(time: Duration) {
  kill()
  wait(time)
  start([])
}

pub fn is_conflict(reply: Reply, code: Str) -> Bool {
  reply.status() == 409 and reply.text_at("code") == code
}

pub fn run_plan() -> Reply {
  reply = manager().post("/plans", "")
  expect reply.status() == 200
  reply
}

pub fn show(id: Int) -> Reply { manager().get("/units/{id}") }

pub fn destination(id: Int) -> Text {
  shown = show(id)
  if shown.text_at("stage") is "waiting" | "recalled" {
    "none"
  } else {
    shown.text_at("destination")
  }
}

pub fn routing(id: Int) -> Text { "{destination(id)} {show(id).json_at("expected")}" }

pub fn recover(id: Int, amount: Money) -> Reply {
  manager().put("/units/{id}/recovery", json.object().put("amount", amount).finish())
}

pub fn start_work(id: Int, place: Str, client: TestClient = manager()) -> Reply {
  client.post("/units/{id}/start", json.object().put("destination", place).finish())
}

// With README.md's camera, unit 1 takes all of allowance 1, which ends on 2027-01-08. Unit 2 then
// arrives, and has no other use.
pub fn with_contested_allowance(steps: fn()) {
  with_readme_camera(2, () => {
    _ = (new_allowance(1, 50, "2027-01-08"), new_unit(1, graded(:used, ["charger"])), run_plan())
    expect routing(1) == "vendor 50.00" and new_unit(1, graded(:broken, ["charger"])) == 2
    steps()
  })
}

// Likewise, unit 1 takes both of this week's bench hours. Units 2 and 3 then need one each.
pub fn with_contested_bench(steps: fn()) {
  with_readme_camera(2, () => {
    _ = (set_bench("2027-01-04", 2), new_unit(1, faulty(2)), run_plan())
    expect routing(1) == "repair 77.60"
    for _ in 0..2 { _ = new_unit(1, faulty(1)) }
    steps()
  })
}

// Of that week.
pub fn hours_used() -> Text {
  manager().get("/bench?from=2027-01-04").json_at("items.0.used")
}
