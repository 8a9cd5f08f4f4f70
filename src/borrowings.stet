// The accessories that plans have moved, which is also the floor's list of what to move, and of
// what to take out again.
import format
import json { Json }
import sql { Row, Rows }
import server/db { Page, Tx }
import server/http
import server/verbs { Verbs }
import ./access { Turn, Units, Worker }
import ./fields { Accessory, Paging }
import ./history
import ./requests { Inputs }
import ./spares { Borrowing, Kind }
import ./unit { Destination, Stage, Unit }

pub fn add_routes(edit router: http.Router<Text>) {
  router.read("GET /borrowings", list_borrowings)
  router.read("GET /recalls", list_recalls)
}

pub const inputs: List<Inputs> = [
  Inputs { route: "GET /borrowings", query: "limit after" },
  Inputs { route: "GET /recalls", query: "limit after" },
]

data Entry is Json, Row { id: Int, borrowing: format.Flat<Borrowing>, at: Moment }

fn list_borrowings(_: Worker, paging: Paging) -> Page<Entry> {
  db.page<Entry>(access.borrowings(), "id desc", paging.page())
}

data Recall is Json, Row {
  id: Int,
  borrowing: format.Flat<Borrowing>,
  at: Moment,
  recipient_stage: Stage,
  recipient_destination: Destination?,
}

fn list_recalls(_: Worker, paging: Paging) -> Page<Recall> {
  recalls: Rows<Recall> = """
    select borrowing.*, unit.stage as recipient_stage, unit.destination as recipient_destination
    from {access.borrowings()} join {access.units()} on unit.id = borrowing.recipient_id
    where borrowing.donor_id in (select id from {access.units()} where is_unsafe)
    """
  db.page<Recall>(recalls, "id desc", paging.page())
}

// Returns enough of the oldest scrapped units to supply what's wanted, as far as they can.
pub fn find_donors(edit tx: Tx, among: Rows<Units>, wanted: Map<Kind, Int>) -> List<Unit> {
  product_ids = wanted.map(((product_id, _), _) => product_id)
  names = wanted.map(((_, name), _) => copy name)
  counts = wanted.values()
  tx.all<Unit>("""
    select * from {access.units()} where id in (
      select donor.id
      from unnest({product_ids}::bigint[], {names}::text[], {counts}::bigint[])
        as wanted (product_id, name, count),
      lateral (
        select unit.id from {among}
        where unit.product_id = wanted.product_id
          and stage = 'routed' and destination = 'scrap' and not is_unsafe
          and wanted.name <> all (missing || lent || borrowed)
        order by unit.id limit wanted.count) donor)
    order by id
    """)
}

pub fn lent_by(edit tx: Tx, donor: Unit) -> List<Borrowing> {
  tx.all<Borrowing>(
    "select * from {access.borrowings()} where donor_id = {donor.id} order by recipient_id"
  )
}

// Those whose recipient hasn't borrowed another of that name since.
fn latest() -> Rows<Borrowing> {
  """
    select * from {access.borrowings()} where not exists (
      select 1 from (select * from {access.borrowings()}) later
      where later.recipient_id = borrowing.recipient_id and later.accessory = borrowing.accessory
        and later.id > borrowing.id)
    """
}

pub fn latest_from(edit tx: Tx, donor: Unit) -> List<Borrowing> {
  tx.all<Borrowing>("select * from {latest()} loan where donor_id = {donor.id} order by accessory")
}

// The oldest builds recalled a unit without filling in its `to_replace`. Returns what they left out
// for a unit that's still recalled, which is what it last borrowed from an unsafe donor.
pub fn legacy_recall(edit tx: Tx, recipient: Unit) -> List<Accessory> {
  if recipient.stage is not :recalled { return [] }
  from_unsafe = tx.all<Accessory>("""
    select accessory from {latest()} loan join {access.units()} on unit.id = loan.donor_id
    where recipient_id = {recipient.id} and is_unsafe
    """)
  from_unsafe.filter(name => not recipient.to_replace.has(name))
}

data NewEntry is Row { borrowing: Borrowing, at: Moment }

pub fn record(edit tx: Tx, turn: Turn, moved: [Borrowing]) {
  _ = tx.insert_all(turn.borrowings(), moved.map(borrowing => NewEntry { borrowing, at: turn.now }))
  history.record(edit tx, turn, moved.map(each => (each.donor_id, history.Event.lent(each))))
  history.record(
    edit tx,
    turn,
    moved.map(each => (each.recipient_id, history.Event.borrowed(each))),
  )
}
