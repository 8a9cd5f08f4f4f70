import keys
import server/scenarios { day }
import ./sample { Listing }
import ./scene { is_conflict, manager, new_inspector, new_product, new_vendor, skip, with_server }

with scenarios
with Keys, keys.KeyChecks = scene.fake_keys()

test "prices fall for each full week, and start again when they're entered" {
  with_server(() => {
    path = "/products/{new_product(new_vendor())}"
    skip(day * 6)
    expect manager().get(path).json_at("prices_today.restock_like_new") == "100.00"
    skip(day)
    expect manager().get(path).json_at("prices_today.restock_like_new") == "90.00"
    skip(day * 7)
    expect manager().get(path).json_at("prices_today") == json.encode(Prices {
      restock_like_new: 81,
      restock_used: 64.80,
      clearance_like_new: 32.40,
      clearance_used: 24.30,
      clearance_faulty: 8.10,
      weekly_drop_percent: 10,
    })

    entered = json.encode(Prices { ..sample.usual_prices, restock_like_new: 95 })
    expect manager().put("{path}/prices", entered).text_at("priced_on") == "2027-03-15"
    expect manager().get(path).json_at("prices_today") == entered
  })
}

test "a product needs a vendor, a sku of its own and well-named accessories" {
  with_server(() => {
    vendor_id = new_vendor()
    good = scene.product_json(vendor_id, Listing {})
    expect new_inspector("ann").post("/products", good).status() == 403
    expect manager().post("/products", scene.product_json(99, Listing {})).text_at("field")
      == "vendor_id"
    for (from, to) in [
      ("cable", "charger"),
      ("cable", "Cable"),
      ("100.00", "-1"),
      ("100.00", "1.005"),
    ] {
      expect manager().post("/products", good.replace(from, to)).status() == 400
    }

    expect manager().post("/products", good).status() == 201
    expect is_conflict(manager().post("/products", good), "sku_taken")
    expect manager().get("/products?sku=cam").int_at("items.size") == 1
    expect manager().get("/products?sku=other").int_at("items.size") == 0
  })
}

test "a patch changes only the terms that it names" {
  with_server(() => {
    path = "/products/{new_product(new_vendor())}"
    changed = manager().patch(path, `{"shelf_slots":7}`)
    expect changed.int_at("shelf_slots") == 7 and changed.int_at("weekly_sales") == 1
    expect manager().patch(path, `{"accessories":[]}`).status() == 400
    expect manager().patch("/products/99", `{"shelf_slots":7}`).status() == 404
  })
}
