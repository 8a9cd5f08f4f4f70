// Helpers for the tests that run the real server beside an empty database. A scene's clock starts
// on Monday 2027-03-01.
import json
import keys { FakeKeys }
import server/db { Schema }
import server/scenarios { Reply, TestClient, as_user, kill, start, wait }
import server/test_db
import ./database
import ./fields { Money }
import ./main
import ./prices { Prices }

const admin_token: Str = "the admin's token for tests"

// The test database accepts any client, so its password is empty.
pub fn fake_keys() -> FakeKeys {
  FakeKeys.with_keys([("DATABASE_URL", "".bytes), ("ADMIN_TOKEN", admin_token.bytes)])
}

pub fn with_server(scene: fn()) { test_db.run(main.main, database.Migrations.steps, scene) }

fn with_token(name: Str, token: Str) -> TestClient {
  as_user(name).with_header("authorization", "Bearer {token}")
}

pub fn manager() -> TestClient { with_token("admin", admin_token) }

pub fn new_inspector(name: Str) -> TestClient {
  body = json.object().put("name", name).put("role", "inspector").finish()
  id = manager().post("/accounts", body).int_at("id")
  with_token(name, manager().post("/accounts/{id}/token", "").text_at("token"))
}

pub fn new_vendor(name: Str = "Acme") -> Int {
  manager().post("/vendors", json.object().put("name", name).finish()).int_at("id")
}

pub const usual_prices = Prices {
  restock_like_new: 100,
  restock_used: 80,
  clearance_like_new: 40,
  clearance_used: 30,
  clearance_faulty: 10,
  weekly_drop_percent: 10,
}

// A product, which comes with a charger and a cable.
pub data Goods {
  sku: Text = "cam",
  vendor_credit: Money = 50,
  shelf_slots: Int = 2,
  weekly_sales: Int = 1,
  prices: Prices = usual_prices,
}

pub fn product_json(vendor_id: Int, goods: Goods) -> Text {
  json.object()
    .put("sku", goods.sku)
    .put("name", "Camera")
    .put("accessories", ["charger", "cable"])
    .put("vendor_id", vendor_id)
    .put("vendor_credit", goods.vendor_credit)
    .put("shelf_slots", goods.shelf_slots)
    .put("weekly_sales", goods.weekly_sales)
    .put("prices", goods.prices)
    .finish()
}

pub fn new_product(vendor_id: Int, goods: Goods = Goods {}) -> Int {
  manager().post("/products", product_json(vendor_id, goods)).int_at("id")
}

// Time passes quickest while the server is off.
pub fn skip(time: Duration) {
  kill()
  wait(time)
  start([])
}

pub fn is_conflict(reply: Reply, code: Str) -> Bool {
  reply.status() == 409 and reply.text_at("code") == code
}
