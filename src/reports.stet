// The money that was recovered, against what the plans expected.
import format
import json { Json }
import sql { Row, Rows }
import time { Date }
import server/db { Page, Tx }
import server/http
import server/row
import server/row_ids { Id }
import server/verbs { Verbs }
import ./access { Manager, Products, Units }
import ./fields { Amount, Paging }
import ./requests { Inputs }
import ./unit { Reason }

pub fn add_routes(edit router: http.Router<Text>) {
  router.query("GET /reports/recovery", report_center)
  router.query("GET /reports/recovery/products", report_products)
}

pub const inputs: List<Inputs> = [
  Inputs { route: "GET /reports/recovery", query: "from to" },
  Inputs { route: "GET /reports/recovery/products", query: "limit after from to" },
]

// Only settled units are compared, so goods that are still on sale don't look like a shortfall.
data Figures is Json, Row {
  settled_units: Int,
  first_expected: Amount,  // By the first plan that routed each, before any regrading or delay.
  expected: Amount,        // By the last.
  recovered: Amount,
  difference: Amount,  // Recovered, less expected.
  open_units: Int,
  open_expected: Amount,  // Of the open units that have a routing.
}

const figures: Sql = """
  count(recovered) as settled_units,
  coalesce(sum(first_expected) filter (where recovered is not null), 0) as first_expected,
  coalesce(sum(expected) filter (where recovered is not null), 0) as expected,
  coalesce(sum(recovered), 0) as recovered,
  coalesce(sum(recovered - expected), 0) as difference,
  count(*) filter (where recovered is null) as open_units,
  coalesce(sum(expected) filter (where recovered is null), 0) as open_expected
  """

data ReasonLine is Json, Row { reason: Reason, figures: format.Flat<Figures> }

// Picks units by the day that they were received, including both ends.
data Period is http.Query { from: Date? = none, to: Date? = none }

fn Period.units(self) -> Rows<Units> {
  var rows = access.units()
  if @from is some(from) { rows = rows.where("received_on >= {from}") }
  if @to is some(to) { rows = rows.where("received_on <= {to}") }
  rows
}

data CenterReport is Json { total: Figures, by_reason: List<ReasonLine> }

fn report_center(_: Manager, edit tx: Tx, period: Period) -> CenterReport {
  CenterReport {
    total: row.required(tx.one<Figures>("select {figures} from {period.units()}")),
    by_reason: tx.all<ReasonLine>(
      "select reason, {figures} from {period.units()} group by reason order by reason"
    ),
  }
}

data Label is Row { id: Id<Products>, sku: Text }
data ProductTotal is Row { product_id: Id<Products>, total: Figures }
data ProductLine is Row { product_id: Id<Products>, line: ReasonLine }

data ProductReport is Json {
  product_id: Id<Products>,
  sku: Text,
  total: Figures,
  by_reason: List<ReasonLine>,
}

// Lists the products that had a return in the period.
fn report_products(_: Manager, edit tx: Tx, period: Period, paging: Paging) -> Page<ProductReport> {
  returned = access.products()
    .where("exists (select 1 from {period.units()} where unit.product_id = product.id)")
  labels = tx.page<Label>(returned, "id", paging.page())
  ids = labels.items.map(label => label.id)
  units = period.units().where("product_id = any({ids})")
  totals = tx.all<ProductTotal>("select product_id, {figures} from {units} group by product_id")
  lines = tx.all<ProductLine>("""
    select product_id, reason, {figures} from {units} group by product_id, reason order by reason
    """)

  items = labels.items.map(label => ProductReport {
    product_id: label.id,
    sku: label.sku,
    total: (totals.first_where(each => each.product_id == label.id)
      else panic("it had a return")).total,
    by_reason: lines.filter(each => each.product_id == label.id).map(each => each.line),
  })

  Page { items, next: labels.next }
}
