// What has happened to each unit, and who did it. Entries are only ever added.
import error
import json { Json }
import sql { Row }
import server/db { Page, Tx }
import server/http
import server/row_ids { Id }
import server/verbs { Verbs }
import ./access { Products, Turn, Units, Worker }
import ./fields { Accessories, Accessory, Money, Paging }
import ./requests { Inputs }
import ./spares { Borrowing }
import ./unit { Condition, Routing, Unit }

pub fn add_routes(edit router: http.Router<Text>) {
  router.query("GET /units/:id/history", list_history)
}

pub const inputs: List<Inputs> = [Inputs { route: "GET /units/:id/history", query: "limit after" }]

pub data Recovery is Json { amount: Money }

pub data Correction is Json {
  from_product_id: Id<Products>,
  to_product_id: Id<Products>,
  missing: Accessories,
}

pub data VoidedLoan is Json { accessory: Accessory, donor_id: Id<Units> }

pub type Event =
  | received(Condition)
  | inspected(Condition)
  | back_from_bench(Condition)
  | corrected(Correction)
  | routed(Routing)
  | lent(Borrowing)
  | borrowed(Borrowing)
  | loan_voided(VoidedLoan)
  | started
  | lapsed
  | replanned
  | withdrawn
  | recalled
  | shipped
  | settled(Recovery)

pub Event is Json {
  tag = :member("type")
  is_saved = true
}

data NewEntry is Row { unit_id: Id<Units>, at: Moment, account_id: Int, event: json.AsText<Event> }

pub fn record(edit tx: Tx, turn: Turn, events: [(Id<Units>, Event)]) {
  entries = events.map(((unit_id, event)) => NewEntry {
    unit_id,
    at: turn.now,
    account_id: turn.account_id,
    event: json.AsText(event),
  })

  _ = tx.insert_all(turn.unit_events(), entries)
}

data Entry is Json, Row { id: Int, at: Moment, account_id: Int, event: json.AsText<Event> }

fn list_history(_: Worker, edit tx: Tx, id: Id<Units>, paging: Paging) -> Page<Entry> {
  _ = error.found(tx.find<Unit>(access.units(), id))
  tx.page<Entry>(access.unit_events().where("unit_id = {id}"), "id", paging.page())
}
