// The routes that follow a unit through the center. unit.stet has the rules for each step.
import error
import json { Json }
import sql
import server/db { Page, Tx }
import server/http { Created }
import server/row
import server/row_ids { Id }
import server/verbs { Verbs }
import ./access { Manager, Products, Turn, Units, Worker }
import ./allowances
import ./bench
import ./borrowings
import ./fields { Accessories, Accessory, Paging }
import ./history { Correction, Event, Recovery, VoidedLoan }
import ./products { Product }
import ./requests { Inputs }
import ./unit { Condition, Destination, Reason, Refusal, Stage, Unit, Work }

pub fn add_routes(edit router: http.Router<Text>) {
  // Every change to a unit goes through `update`, which counts a repair's hours.
  claim never uses Tx.save except [update]

  router.read("GET /units", list_units)
  router.query("GET /units/:id", show_unit)
  router.change("POST /units", receive)
  router.change("POST /units/:id/inspections", inspect)
  router.change("POST /units/:id/correction", correct)
  router.change("DELETE /units/:id/routing", withdraw)
  router.change("POST /units/:id/start", start)
  router.change("POST /units/:id/shipment", ship)
  router.change("PUT /units/:id/recovery", settle)
}

pub const inputs: List<Inputs> = [
  Inputs { route: "GET /units", query: "limit after product_id stage destination started" },
  Inputs { route: "POST /units", has_body: true },
  Inputs { route: "POST /units/:id/inspections", has_body: true },
  Inputs { route: "POST /units/:id/correction", has_body: true },
  Inputs { route: "POST /units/:id/start", has_body: true },
  Inputs { route: "PUT /units/:id/recovery", has_body: true },
]

data Filter is http.Query {
  product_id: Id<Products>? = none,
  stage: Stage? = none,
  destination: Destination? = none,
  started: Bool? = none,
}

fn list_units(_: Worker, filter: Filter, paging: Paging) -> Page<Unit> {
  var rows = access.units()
  if filter.product_id is some(id) { rows = rows.where("product_id = {id}") }
  if filter.stage is some(stage) { rows = rows.where("stage = {stage}") }
  if filter.destination is some(destination) { rows = rows.where("destination = {destination}") }
  if filter.started is some(started) { rows = rows.where("(started_on is not null) = {started}") }
  db.page<Unit>(rows, "id", paging.page())
}

fn show_unit(_: Worker, edit tx: Tx, id: Id<Units>) -> Unit { find(edit tx, id) }

fn find(edit tx: Tx, id: Id<Units>) -> Unit { error.found(tx.find<Unit>(access.units(), id)) }

// Makes one change to a unit, and adds any event that it returns to the unit's history.
fn update(
  edit tx: Tx,
  turn: Turn,
  before: Unit,
  change: fn(edit Unit) -> Event? fails Refusal,
) -> Unit {
  // However a started repair leaves the bench, its hours are spent.
  claim before Tx.save<Units, sql.Everyone, Unit>(_, _, _, saved) {
    if before.destination == :repair and before.started_on is not none {
      saved.destination == :repair or bench.spend_hours_of(_, _, before) returned _
    }
  }

  var after = copy before
  event = change(edit after) catch refusal { fail explain(refusal) }
  leaves_bench = before.destination == :repair and after.destination != :repair
  if leaves_bench and are_hours_spent(before, event) { bench.spend_hours_of(edit tx, turn, before) }

  tx.save(turn.units(), before, after)
  if event is some(happened) { history.record(edit tx, turn, [(after.id, happened)]) }
  after
}

// Whether a repair's hours stay used when this event takes it off the bench. There are two rules.
fn are_hours_spent(leaving: Unit, event: Event?) -> Bool {
  match event {
    // A repair needs no start, so its work may have been done. An inspection is how one is
    // finished, and a recall comes at any point, without anyone having looked at the unit.
    some(:back_from_bench(_) | :recalled) => true

    // A withdrawal, a correction or a voided loan calls the repair off, so it frees the hours
    // unless the floor has said that it began.
    else => leaving.started_on is not none
  }
}

fn explain(refusal: Refusal) -> error.Error {
  match refusal {
    :has_left => error.conflict("the unit has left the center", code: "has_left")
    :not_routed => error.conflict("the unit has no routing", code: "not_routed")
    :not_for_vendor => error.conflict("the unit isn't routed to its vendor", code: "not_for_vendor")
    :past_deadline => error.conflict("the allowance's deadline has passed", code: "past_deadline")
    :not_ready => error.conflict("the unit isn't on sale, shipped or scrapped", code: "not_ready")
    :wrong_destination => error.conflict("the unit isn't routed there", code: "wrong_destination")
    :too_late => error.conflict("the unit's bench week or deadline is over", code: "too_late")
    :same_product => error.conflict("the unit is already that product", code: "same_product")
  }
}

data NewUnit is Json { product_id: Id<Products>, reason: Reason, condition: Condition }

fn receive(worker: Worker, edit tx: Tx, new: NewUnit) -> Created<Unit> {
  turn = access.take_turn(edit tx, worker.id)
  check_accessories(named_product(edit tx, new.product_id), new.condition.missing)

  id = row.required(tx.one<Id<Units>>("select coalesce(max(id), 0) + 1 from {access.units()}"))
  received = Unit(id, new.product_id, new.reason, turn.today(), new.condition)
  tx.insert(turn.units(), received)
  history.record(edit tx, turn, [(id, :received(new.condition))])
  Created(received)
}

// Returns the product that a request's `product_id` names.
fn named_product(edit tx: Tx, id: Id<Products>) -> Product {
  error.check_field("product_id", tx.find<Product>(access.products(), id), "isn't a product's id")
}

fn check_accessories(product: Product, missing: [Accessory]) {
  error.check(
    missing.all(name => product.accessories.has(name)),
    "the product doesn't come with one of those accessories",
    code: "unknown_accessory",
  )
}

fn inspect(worker: Worker, edit tx: Tx, id: Id<Units>, found: Condition) -> Unit {
  turn = access.take_turn(edit tx, worker.id)
  before = find(edit tx, id)
  product = row.required(tx.find<Product>(access.products(), before.product_id))
  check_accessories(product, found.missing)
  if found.is_unsafe and not before.condition.is_unsafe { recall_recipients(edit tx, turn, before) }

  legacy_recall = borrowings.legacy_recall(edit tx, before)
  update(edit tx, turn, before, after => {
    after.inspect(found, legacy_recall)
    if before.destination == :repair {
      :back_from_bench(after.condition)
    } else {
      :inspected(after.condition)
    }
  })
}

// What made a unit unsafe may be an accessory that it has already lent.
fn recall_recipients(edit tx: Tx, turn: Turn, donor: Unit) {
  by_recipient = borrowings.lent_by(edit tx, donor).group_by(loan => loan.recipient_id)
  for recipient_id, loans in by_recipient {
    recipient = find(edit tx, recipient_id)
    if recipient.has_left() { continue }
    _ = update(edit tx, turn, recipient, after => {
      after.recall(loans.map(loan => loan.accessory))
      :recalled
    })
  }
}

data RightProduct is Json { product_id: Id<Products>, missing: Accessories }

fn correct(worker: Worker, edit tx: Tx, id: Id<Units>, right: RightProduct) -> Unit {
  // The unit becomes the product that was asked for, with that product's accessories.
  claim before Unit.correct(_, product_id, accessories, missing) {
    missing == right.missing
      and last named_product(_, right.product_id) returned named
      and product_id == named.id
      and accessories == named.accessories
  }

  turn = access.take_turn(edit tx, worker.id)
  before = find(edit tx, id)
  product = named_product(edit tx, right.product_id)
  check_accessories(product, right.missing)

  corrected = update(edit tx, turn, before, after => {
    after.correct(product.id, product.accessories, right.missing)
    :corrected(Correction {
      from_product_id: before.product_id,
      to_product_id: after.product_id,
      missing: after.condition.missing,
    })
  })

  never_had = before.lent.filter(name => {
    corrected.foreign_to_product.has(name) and not before.foreign_to_product.has(name)
  })

  if not never_had.is_empty() { void_loans(edit tx, turn, corrected, never_had) }
  corrected
}

// Each borrower loses its routing as on a withdrawal.
fn void_loans(edit tx: Tx, turn: Turn, donor: Unit, names: [Accessory]) {
  for loan in borrowings.latest_from(edit tx, donor) {
    if not names.has(loan.accessory) { continue }
    recipient = find(edit tx, loan.recipient_id)
    if not recipient.counts_on(loan.accessory) { continue }
    _ = update(edit tx, turn, recipient, after => {
      after.void_loan(loan.accessory)
      :loan_voided(VoidedLoan { accessory: loan.accessory, donor_id: donor.id })
    })
  }
}

fn withdraw(manager: Manager, edit tx: Tx, id: Id<Units>) -> Unit {
  turn = access.take_turn(edit tx, manager.id)
  before = find(edit tx, id)
  update(edit tx, turn, before, after => {
    after.withdraw()
    :withdrawn
  })
}

data Start is Json { destination: Work }

fn start(worker: Worker, edit tx: Tx, id: Id<Units>, asked: Start) -> Unit {
  turn = access.take_turn(edit tx, worker.id)
  before = find(edit tx, id)
  allowance = before.allowance_id.map(its_id => row.required(allowances.find(edit tx, its_id)))
  update(edit tx, turn, before, after => {
    after.start(asked.destination, turn.today(), allowance?.deadline)
    if before.started_on is none { :started } else { none }
  })
}

fn ship(worker: Worker, edit tx: Tx, id: Id<Units>) -> Unit {
  turn = access.take_turn(edit tx, worker.id)
  before = find(edit tx, id)
  allowance_id = before.allowance_id else fail explain(:not_for_vendor)
  deadline = row.required(allowances.find(edit tx, allowance_id)).deadline
  update(edit tx, turn, before, after => {
    after.ship(turn.today(), deadline)
    :shipped
  })
}

fn settle(manager: Manager, edit tx: Tx, id: Id<Units>, recovery: Recovery) -> Unit {
  turn = access.take_turn(edit tx, manager.id)
  before = find(edit tx, id)
  update(edit tx, turn, before, after => {
    after.settle(recovery.amount)
    :settled(recovery)
  })
}
