// The catalog: what each product comes with, what it sells for and how much shelf it has.
import error
import format
import json { Json }
import sql { Row }
import time { Date }
import server/db { Page, Tx }
import server/http { Created }
import server/row
import server/row_ids { Id }
import server/verbs { Verbs }
import ./access { Manager, Products, Vendors, Worker }
import ./fields { Accessories, Count, Money, Name, Paging }
import ./prices { Prices }
import ./requests { Inputs }
import ./vendors

pub fn add_routes(edit router: http.Router<Text>) {
  router.read("GET /products", list_products)
  router.query("GET /products/:id", show_product)
  router.change("POST /products", add_product)
  router.change("PATCH /products/:id", change_product)
  router.change("PUT /products/:id/prices", set_prices)
}

pub const inputs: List<Inputs> = [
  Inputs { route: "GET /products", query: "limit after sku" },
  Inputs { route: "POST /products", has_body: true },
  Inputs { route: "PATCH /products/:id", has_body: true },
  Inputs { route: "PUT /products/:id/prices", has_body: true },
]

pub data Product is Json, Row {
  id: Id<Products>,
  sku: Text,
  name: Text,
  accessories: Accessories,
  vendor_id: Id<Vendors>,
  vendor_credit: Money,  // What the vendor pays for one unit, in any state.
  shelf_slots: Count,
  weekly_sales: Count,  // How many restocked units the manager expects to sell in a week.
  prices: Prices,       // As they were on `priced_on`.
  priced_on: Date,
}

pub fn Product.prices_on(self, day: Date) -> Prices {
  @prices.after(prices.weeks_since(@priced_on, day))
}

pub data Shelved is Row { product: Product, on_shelf: Size }

pub fn find_shelved(edit tx: Tx, ids: [Id<Products>]) -> List<Shelved> {
  tx.all<Shelved>("""
    select *, (
      select count(*) from {access.units()}
      where unit.product_id = product.id and stage = 'routed' and destination = 'restock'
    ) as on_shelf
    from {access.products()} where id = any({ids}) order by id
    """)
}

data Filter is http.Query { sku: Text? = none }

fn list_products(_: Worker, filter: Filter, paging: Paging) -> Page<Product> {
  var rows = access.products()
  if filter.sku is some(sku) { rows = rows.where("sku = {sku}") }
  db.page<Product>(rows, "id", paging.page())
}

data ProductToday is Json { product: format.Flat<Product>, prices_today: Prices }

fn show_product(_: Worker, edit tx: Tx, id: Id<Products>) -> ProductToday {
  product = error.found(tx.find<Product>(access.products(), id))
  prices_today = product.prices_on(time.date(Clock.now()))
  ProductToday { product: format.Flat(product), prices_today }
}

data NewProduct is Json, Row {
  sku: Name,
  name: Name,
  accessories: Accessories = [],
  vendor_id: Id<Vendors>,
  vendor_credit: Money,
  shelf_slots: Count,
  weekly_sales: Count,
  prices: Prices,
}

data FirstPriced is Row { product: NewProduct, priced_on: Date }

fn add_product(manager: Manager, edit tx: Tx, new: NewProduct) -> Created<Product> {
  turn = access.take_turn(edit tx, manager.id)
  vendors.check_exists(edit tx, new.vendor_id)
  if find_by_sku(edit tx, new.sku) is not none {
    fail error.conflict("another product has that sku", code: "sku_taken")
  }

  tx.insert(turn.products(), FirstPriced { product: new, priced_on: turn.today() })
  Created(row.required(find_by_sku(edit tx, new.sku)))
}

fn find_by_sku(edit tx: Tx, sku: Str) -> Product? {
  tx.one<Product>("select * from {access.products()} where sku = {sku}")
}

data Terms is Json, Row {
  name: Name,
  vendor_credit: Money,
  shelf_slots: Count,
  weekly_sales: Count,
}

data TermsRow is Row { id: Id<Products>, terms: Terms }

fn change_product(
  manager: Manager,
  edit tx: Tx,
  id: Id<Products>,
  patch: http.Patch<Terms>,
) -> Product {
  turn = access.take_turn(edit tx, manager.id)
  before = error.found(tx.find<TermsRow>(access.products(), id))
  tx.save(turn.products(), before, TermsRow { id, terms: patch.applied_to(before.terms) })
  row.required(tx.find<Product>(access.products(), id))
}

// These are today's prices, so the weekly drop starts again from here.
fn set_prices(manager: Manager, edit tx: Tx, id: Id<Products>, new: Prices) -> Product {
  turn = access.take_turn(edit tx, manager.id)
  before = error.found(tx.find<Product>(access.products(), id))
  after = Product { ..copy before, prices: new, priced_on: turn.today() }
  tx.save(turn.products(), before, after)
  after
}
