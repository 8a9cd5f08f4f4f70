// The routes that replan. They draft a plain plan, and then try to beat it.
import format
import json { Json }
import sql { Rows }
import time { Date }
import server/db { Tx }
import server/http
import server/row
import server/verbs { Verbs }
import ./access { Manager, Units }
import ./fields { Amount, Money }
import ./plans { Draft }
import ./replanner
import ./requests { Inputs }
import ./unit { Unit }

pub fn add_routes(edit router: http.Router<Text>) {
  router.with(plans.request_limits(), group => {
    group.query("GET /replans/preview", preview)
    group.change("POST /replans", carry_out)
  })
}

pub const inputs: List<Inputs> = [
  Inputs { route: "GET /replans/preview", query: "min_gain" },
  Inputs { route: "POST /replans", query: "min_gain" },
]

data Terms is http.Query { min_gain: Money = 0 }

data Summary is Json { plan: format.Flat<plans.Summary>, gain: Amount, routings_left_out: Int }

fn preview(_: Manager, edit tx: Tx, terms: Terms) -> Summary {
  redraft(edit tx, time.date(Clock.now()), terms.min_gain).summary()
}

fn carry_out(manager: Manager, edit tx: Tx, terms: Terms) -> Summary {
  // It works from limits that it read after taking its turn, and from the min_gain that was sent.
  claim before plans.load_limits(_, today, _) {
    last access.take_turn returned held and today == held.today()
  }

  claim before replanner.replan(limits, _, _, plain, min_gain) {
    min_gain == terms.min_gain
      and last plans.load_limits returned loaded
      and identical(limits, loaded)
      and last plans.draft returned drafted
      and identical(plain, drafted.plan)
  }

  // It saves once, and either just what a plain plan would, or the replan that beat that.
  claim Draft.save.calls.size <= 1
  claim before Draft.save(saved, _, _) {
    (last plans.draft returned plain and identical(saved, plain))
      or (last replanner.replan returned some(better)
        and identical(saved.plan, better.plan)
        and identical(saved.moved, better.moved))
  }

  turn = access.take_turn(edit tx, manager.id)
  redrafted = redraft(edit tx, turn.today(), terms.min_gain)
  redrafted.draft.save(edit tx, turn)
  redrafted.summary()
}

type Redraft { draft: Draft, gain: Amount = 0, routings_left_out: Int }

fn redraft(edit tx: Tx, today: Date, min_gain: Money) -> Redraft {
  // The rest is loaded after this, so that the transaction is idle for only one search at a time.
  plain = plans.draft(edit tx, today)

  open = first_open(edit tx, today, plain.unit_limit - plain.own.size)
  count = row.required(tx.one<Int>("select count(*) from {open_routings(today)}"))
  routings_left_out = count - open.size
  if open.is_empty() { return Redraft { draft: plain, routings_left_out } }

  stock = plans.load_stock(edit tx, today, plain.own, open)
  limits = plans.load_limits(edit tx, today, plans.products_of(plain.own + open))
  better = replanner.replan(limits, stock, open, plain.plan, min_gain)
    else return Redraft { draft: plain, routings_left_out }

  draft = Draft { ..plain, moved: better.moved, donors: better.stock.scrapped, plan: better.plan }
  Redraft { draft, gain: better.gain, routings_left_out }
}

fn first_open(edit tx: Tx, today: Date, count: Int) -> List<Unit> {
  tx.all<Unit>("""
    select * from {open_routings(today)}
    order by case destination when 'repair' then 1 when 'vendor' then 2 else 3 end, id
    limit {count}
    """)
}

// A routing that has lapsed isn't open, since its unit is one of the plan's own.
fn open_routings(today: Date) -> Rows<Units> {
  current = access.allowances().where("deadline >= {today}")
  access.units().where("stage = 'routed' and started_on is null").where_any([
    "destination = 'repair' and week = {today.monday()}",
    "destination = 'vendor' and unit.allowance_id in (select allowance.id from {current})",
    "destination = 'scrap' and cardinality(lent) = 0",
  ])
}

fn Redraft.summary(self) -> Summary {
  Summary {
    plan: format.Flat(@draft.summary()),
    gain: @gain,
    routings_left_out: @routings_left_out,
  }
}
