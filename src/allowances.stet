// How much each vendor will credit for goods that are sent back, and until when.
import error
import json { Json }
import sql { Row, Rows }
import time { Date }
import server/db { Page, Tx }
import server/http { Created }
import server/row
import server/row_ids { Id }
import server/verbs { Verbs }
import ./access { Allowances, Manager, Vendors, Worker }
import ./fields { Budget, Paging }
import ./requests { Inputs }
import ./vendors

pub fn add_routes(edit router: http.Router<Text>) {
  router.read("GET /allowances", list_allowances)
  router.query("GET /allowances/:id", show_allowance)
  router.change("POST /allowances", add_allowance)
  router.change("PATCH /allowances/:id", change_allowance)
}

pub const inputs: List<Inputs> = [
  Inputs { route: "GET /allowances", query: "limit after vendor_id" },
  Inputs { route: "POST /allowances", has_body: true },
  Inputs { route: "PATCH /allowances/:id", has_body: true },
]

pub data Allowance is Json, Row {
  id: Id<Allowances>,
  vendor_id: Id<Vendors>,
  amount: Budget,
  deadline: Date,  // The last day to ship.
  used: Budget,  // The credit for the units that are routed to it, whether or not they've shipped.
}

pub fn Allowance.left(self) -> Budget { @amount - @used }

fn all() -> Rows<Allowance> {
  """
    select *, (
      select coalesce(sum(expected), 0) from {access.units()} where unit.allowance_id = allowance.id
    ) as used
    from {access.allowances()}
    """
}

pub fn find(edit tx: Tx, id: Id<Allowances>) -> Allowance? { tx.find<Allowance>(all(), id) }

pub fn open_on(edit tx: Tx, today: Date) -> List<Allowance> {
  tx.all<Allowance>("select * from {all()} allowance where deadline >= {today} order by id")
}

// Returns the most open allowances that any one vendor has.
pub fn most_open_on(edit tx: Tx, today: Date) -> Int {
  tx.one<Int>("""
    select count(*) from {access.allowances()} where deadline >= {today}
    group by vendor_id order by 1 desc limit 1
    """)
    else 0
}

data Filter is http.Query { vendor_id: Id<Vendors>? = none }

fn list_allowances(_: Worker, filter: Filter, paging: Paging) -> Page<Allowance> {
  var rows = all()
  if filter.vendor_id is some(id) { rows = rows.where("vendor_id = {id}") }
  db.page<Allowance>(rows, "id", paging.page())
}

fn show_allowance(_: Worker, edit tx: Tx, id: Id<Allowances>) -> Allowance {
  error.found(find(edit tx, id))
}

data NewAllowance is Json { vendor_id: Id<Vendors>, amount: Budget, deadline: Date }

fn add_allowance(manager: Manager, edit tx: Tx, new: NewAllowance) -> Created<Allowance> {
  turn = access.take_turn(edit tx, manager.id)
  vendors.check_exists(edit tx, new.vendor_id)
  error.check(new.deadline >= turn.today(), "that deadline has passed", code: "past_deadline")

  id = row.required(tx.execute_one<Id<Allowances>>("""
    insert into {turn.allowances()} (vendor_id, amount, deadline)
    values ({new.vendor_id}, {new.amount}, {new.deadline}) returning id
    """))
  Created(row.required(find(edit tx, id)))
}

data Terms is Json { amount: Budget, deadline: Date }

// The new deadline may be in the past, which is how to close an allowance early.
fn change_allowance(
  manager: Manager,
  edit tx: Tx,
  id: Id<Allowances>,
  patch: http.Patch<Terms>,
) -> Allowance {
  turn = access.take_turn(edit tx, manager.id)
  before = error.found(find(edit tx, id))
  Terms { amount, deadline } =
    patch.applied_to(Terms { amount: before.amount, deadline: before.deadline })
  if amount < before.used {
    fail error.conflict("more than that is already routed to the vendor", code: "already_used")
  }

  later = access.units().where("allowance_id = {id} and shipped_on > {deadline}")
  if tx.one<Int>("select id from {later} limit 1") is not none {
    fail error.conflict("a unit was shipped after that day", code: "already_shipped")
  }

  tx.must_change(
    "update {turn.allowances()} set amount = {amount}, deadline = {deadline} where id = {id}"
  )
  Allowance { ..before, amount, deadline }
}
