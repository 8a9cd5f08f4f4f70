// Helpers for the tests that run the real server beside an empty database. `with_server` starts its
// clock on Monday 2027-03-01, and a product is sample.tests's camera unless a test says otherwise.
// The scenes in cameras.tests start on 2027-01-04 instead, with README.md's camera.
import json
import keys { FakeKeys }
import time { Date }
import server/db { Schema }
import server/scenarios { Reply, TestClient, as_user, kill, move_clock, start, wait }
import server/test_db
import ./database
import ./fields { Accessories, Budget, Hours, Money }
import ./main
import ./sample { Listing, faulty, graded, unsafe }
import ./unit { Condition, Reason }

const admin_token: Str = "the admin's token for tests"

// The test database accepts any client, so its password is empty.
pub fn fake_keys() -> FakeKeys {
  FakeKeys.with_keys([("DATABASE_URL", "".bytes), ("ADMIN_TOKEN", admin_token.bytes)])
}

pub fn with_server(scene: fn()) { test_db.run(main.main, database.Migrations.steps, scene) }

pub fn with_token(name: Str, token: Str) -> TestClient {
  as_user(name).with_header("authorization", "Bearer {token}")
}

pub fn manager() -> TestClient { with_token("admin", admin_token) }

pub fn new_inspector(name: Str) -> TestClient {
  body = json.object().put("name", name).put("role", "inspector").finish()
  id = manager().post("/accounts", body).int_at("id")
  with_token(name, manager().post("/accounts/{id}/token", "").text_at("token"))
}

pub fn new_vendor(name: Str = "Acme") -> Int {
  manager().post("/vendors", json.object().put("name", name).finish()).int_at("id")
}

pub fn product_json(vendor_id: Int, listing: Listing) -> Text {
  json.object()
    .put("sku", listing.sku)
    .put("name", "Camera")
    .put("accessories", listing.accessories)
    .put("vendor_id", vendor_id)
    .put("vendor_credit", listing.vendor_credit)
    .put("shelf_slots", listing.shelf_slots)
    .put("weekly_sales", listing.weekly_sales)
    .put("prices", listing.prices)
    .finish()
}

pub fn new_product(vendor_id: Int, listing: Listing = Listing {}) -> Int {
  manager().post("/products", product_json(vendor_id, listing)).int_at("id")
}

pub fn set_date(text: Str) {
  date = Date.parse(text) else panic("that's a date")
  move_clock(date.start_of_day() - time.date(Clock.now()).start_of_day())
}

pub fn new_allowance(vendor_id: Int, amount: Budget, deadline: Str) -> Int {
  body = json.object().put("vendor_id", vendor_id).put("amount", amount).put("deadline", deadline)
  manager().post("/allowances", body.finish()).int_at("id")
}

pub fn set_bench(week: Str, hours: Hours) -> Reply {
  manager().put("/bench/{week}", json.object().put("hours", hours).finish())
}

pub fn unit_json(product_id: Int, condition: Condition, reason: Reason = :defective) -> Text {
  json.object()
    .put("product_id", product_id)
    .put("reason", reason)
    .put("condition", condition)
    .finish()
}

pub fn new_unit(product_id: Int, condition: Condition, reason: Reason = :defective) -> Int {
  manager().post("/units", unit_json(product_id, condition, reason)).int_at("id")
}

// Gives each limit just one unit's worth, and returns the ids of the units. A plan sends them to
// the vendor, the bench, scrap and the shelf, in that order. The third lends its cable to the
// fourth.
pub fn stock_center(name: Str) -> List<Int> {
  vendor_id = new_vendor(name)
  camera = new_product(vendor_id, Listing { sku: name })
  _ = (new_allowance(vendor_id, 50, "2027-03-05"), set_bench("2027-03-01", 1))
  [unsafe(:used), faulty(1), graded(:broken), graded(:like_new, ["cable"])].map(
    found => new_unit(camera, found)
  )
}

pub fn regrade(id: Int, condition: Condition) -> Reply {
  manager().post("/units/{id}/inspections", json.encode(condition))
}

pub fn correct(
  id: Int,
  product_id: Int,
  missing: Accessories = [],
  client: TestClient = manager(),
) -> Reply {
  body = json.object().put("product_id", product_id).put("missing", missing)
  client.post("/units/{id}/correction", body.finish())
}

pub fn event_types(id: Int) -> List<Text> {
  entries = manager().get("/units/{id}/history")
  List.filled_by(entries.int_at("items.size"), i => entries.text_at("items.{i}.event.type"))
}

// Time passes quickest while the server is off.
pub fn skip(time: Duration) {
  kill()
  wait(time)
  start([])
}

pub fn is_conflict(reply: Reply, code: Str) -> Bool {
  reply.status() == 409 and reply.text_at("code") == code
}

pub fn run_plan() -> Reply {
  reply = manager().post("/plans", "")
  expect reply.status() == 200
  reply
}

pub fn show(id: Int) -> Reply { manager().get("/units/{id}") }

pub fn destination(id: Int) -> Text {
  shown = show(id)
  if shown.text_at("stage") is "waiting" | "recalled" {
    "none"
  } else {
    shown.text_at("destination")
  }
}

pub fn routing(id: Int) -> Text { "{destination(id)} {show(id).json_at("expected")}" }

pub fn missing(unit: Reply) -> Text { unit.json_at("condition.missing") }

pub fn lacks_charger(id: Int, stage: Str) -> Bool {
  shown = show(id)
  shown.text_at("stage") == stage and missing(shown) == `["charger"]`
}

pub fn recover(id: Int, amount: Money) -> Reply {
  manager().put("/units/{id}/recovery", json.object().put("amount", amount).finish())
}

pub fn start_work(id: Int, place: Str, client: TestClient = manager()) -> Reply {
  client.post("/units/{id}/start", json.object().put("destination", place).finish())
}
