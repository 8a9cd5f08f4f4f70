// The routes that make a plan. They load what the planner needs, and save what it decides.
import format
import json { Json }
import sql { Rows }
import time { Date }
import server/db { Tx }
import server/http
import server/row
import server/row_ids { Id }
import server/verbs { Verbs }
import ./access { Manager, Products, Turn, Units }
import ./allowances
import ./bench
import ./borrowings
import ./fields { Amount }
import ./history { Event }
import ./ledger { Limits }
import ./outlook
import ./planner { Plan, Stock }
import ./products
import ./spares { Borrowing }
import ./unit { Routing, Unit }

pub fn add_routes(edit router: http.Router<Text>) {
  router.with(request_limits(), group => {
    group.query("GET /plans/preview", preview)
    group.change("POST /plans", carry_out)
  })
}

pub fn request_limits() -> http.Options { http.Options { cpu: 30s, memory: 1 << 30 } }

// Other writes wait for a plan, so a larger backlog takes several.
const max_units_per_plan = 5_000

// A plan weighs each unit against each of its vendor's open allowances. For the hardest backlogs,
// it runs out of memory at a little over twice this many.
const max_pairs_per_plan = 250_000

fn units_per_plan(allowances_per_vendor: Int) -> Int {
  (max_pairs_per_plan / max(allowances_per_vendor, 1)).clamp(1, max_units_per_plan)
}

pub data Decision is Json {
  unit_id: Id<Units>,
  product_id: Id<Products>,
  routing: format.Flat<Routing>,
  was: Routing?,  // Where to fetch it from, if a replan moved it.
}

pub data Summary is Json {
  expected: Amount,
  decisions: List<Decision>,
  borrowings: List<Borrowing>,
  units_left_out: Int,
}

fn preview(_: Manager, edit tx: Tx) -> Summary { draft(edit tx, time.date(Clock.now())).summary() }

fn carry_out(manager: Manager, edit tx: Tx) -> Summary {
  // It makes one plan, from limits that it read after taking its turn, and for that turn's day.
  claim planner.plan.calls.size <= 1
  claim before load_limits(_, today, _) {
    last access.take_turn returned held and today == held.today()
  }

  claim before planner.plan(limits, _) {
    last load_limits returned loaded and identical(limits, loaded)
  }

  // It saves no unit but that plan's.
  claim before save_units(_, _, changed) {
    last planner.plan returned made
      and every saved in changed { made.routed.has(saved) or made.scrapped.has(saved) }
  }

  turn = access.take_turn(edit tx, manager.id)
  drafted = draft(edit tx, turn.today())
  drafted.save(edit tx, turn)
  drafted.summary()
}

// ## Loading

// A plan, with the units that it covers as they're stored, each list in the plan's order.
pub data Draft {
  own: List<Unit>,         // Those that any plan would take.
  moved: List<Unit> = [],  // Those that a replan moves.
  donors: List<Unit>,
  plan: Plan,
  unit_limit: Int,
  units_left_out: Int,
}

// What a plan does to one unit.
data Rerouting { before: read Unit, after: read Unit, is_move: Bool }

// A replan routes the units that it moves after its own.
fn Draft.rerouting(self, at: Size) -> Rerouting {
  after = @plan.routed[at]
  if at < @own.size { return Rerouting { before: @own[at], after, is_move: false } }
  Rerouting { before: @moved[at - @own.size], after, is_move: true }
}

pub fn draft(edit tx: Tx, today: Date) -> Draft {
  unit_limit = units_per_plan(allowances.most_open_on(edit tx, today))
  own = first_to_decide(edit tx, today, unit_limit)
  count = row.required(tx.one<Int>("select count(*) from {to_decide(today)}"))

  stock = load_stock(edit tx, today, own, open: [])
  plan = planner.plan(load_limits(edit tx, today, products_of(own)), stock)
  Draft { unit_limit, units_left_out: count - own.size, own, donors: stock.scrapped, plan }
}

pub fn products_of(units: [Unit]) -> List<Id<Products>> {
  Set.of(units.map(returned => returned.product_id)).keys()
}

// Returns the plan's `own` units, with those that stay where they are but bear on it. A replan's
// `open` units may move, so they aren't among those.
pub fn load_stock(edit tx: Tx, today: Date, own: [Unit], open: [Unit]) -> Stock {
  undecided = own.map(each => if each.is_undecided() { copy each } else { each.withdrawn() })
  open_ids = open.map(each => each.id)
  staying = access.units().where("unit.id not in (select unnest({open_ids}::bigint[]))")
  at_bench = tx.all<Unit>("""
    select * from {staying}
    where destination = 'repair' and (week = {today.monday()} or started_on is not null)
      and stage = 'routed' and product_id = any({products_of(own + open)})
    order by id
    """)
  scrapped = borrowings.find_donors(edit tx, staying, spares.wanted(undecided + open))
  Stock { undecided, at_bench, scrapped }
}

// Held units come last, so that however many there are, new ones get their turn. The holds that end
// soonest come first among them, or the same ones would be left out of every plan.
fn first_to_decide(edit tx: Tx, today: Date, count: Int) -> List<Unit> {
  tx.all<Unit>("""
    select * from {to_decide(today)}
    order by case when destination in ('hold_for_shelf', 'hold_for_bench') then week end nulls first, id
    limit {count}
    """)
}

// The units that are waiting or held, or whose routing has lapsed because its time ran out. A
// started repair doesn't lapse.
fn to_decide(today: Date) -> Rows<Units> {
  expired = access.allowances().where("deadline < {today}")
  access.units().where_any([
    "stage = 'waiting'",
    "stage = 'routed' and destination in ('hold_for_shelf', 'hold_for_bench')",
    "stage = 'routed' and destination = 'repair' and week < {today.monday()} and started_on is null",
    "stage = 'routed' and destination = 'vendor' and unit.allowance_id in (select allowance.id from {expired})",
  ])
}

pub fn load_limits(edit tx: Tx, today: Date, product_ids: [Id<Products>]) -> Limits {
  claim if succeeds { result.today == today }

  shelved = products.find_shelved(edit tx, product_ids)
  open = allowances.open_on(edit tx, today)
  weeks = bench.weeks_from(edit tx, today.monday(), outlook.weeks_ahead)
  Limits {
    today,
    products: Map.of(shelved, each => (each.product.id, copy each)),
    allowances: Map.of(open, each => (each.id, each)),
    bench: Map.of(weeks, each => (each.week, each)),
  }
}

// ## Saving

pub fn Draft.save(self, edit tx: Tx, turn: Turn) {
  var changed = List<Unit>(), events = List<(Id<Units>, Event)>()
  for at in 0..@plan.routed.size {
    Rerouting { before, after, is_move } = @rerouting(at)
    if after != before { changed.push(after) }
    if after.routing() == before.routing() { continue }  // It's still on the same hold.

    if not before.is_undecided() {
      events.push((after.id, if is_move { :replanned } else { :lapsed }))
    }

    events.push((after.id, :routed(after.current_routing())))
  }

  for at, after in @plan.scrapped {
    if after != @donors[at] { changed.push(after) }
  }

  save_units(edit tx, turn, changed)
  history.record(edit tx, turn, events)
  borrowings.record(edit tx, turn, @plan.borrowings)
}

// Postgres prepares the table's checks again for each statement, which would take seconds if each
// unit had its own. These units were read in this turn, so each has a row that hasn't changed.
fn save_units(edit tx: Tx, turn: Turn, changed: [Unit]) {
  _ = tx.insert_all(turn.units(), changed, on_conflict: """
    (id) do update set
      stage = excluded.stage, destination = excluded.destination, expected = excluded.expected,
      allowance_id = excluded.allowance_id, week = excluded.week, started_on = excluded.started_on,
      hold_limit = excluded.hold_limit, first_expected = excluded.first_expected,
      missing = excluded.missing, lent = excluded.lent, borrowed = excluded.borrowed,
      to_replace = excluded.to_replace
    """)
}

pub fn Draft.summary(self) -> Summary {
  decisions = List.filled_by(@plan.routed.size, at => {
    Rerouting { before, after, is_move } = @rerouting(at)
    Decision {
      unit_id: after.id,
      product_id: after.product_id,
      routing: format.Flat(after.current_routing()),
      was: if is_move { before.current_routing() } else { none },
    }
  })

  expected = decisions.sum(decision => decision.routing.value.expected)
  Summary { expected, decisions, borrowings: @plan.borrowings, units_left_out: @units_left_out }
}
