// The hours that the repair bench has in each week. A week is named by its Monday.
import error
import json { Json }
import sql { Row, Rows }
import time { Date }
import server/db { Page, Tx }
import server/http
import server/row
import server/verbs { Verbs }
import ./access { Manager, Turn, Worker }
import ./fields { Hours, Paging }
import ./requests { Inputs }
import ./unit { Unit }

pub fn add_routes(edit router: http.Router<Text>) {
  router.read("GET /bench", list_weeks)
  router.change("PUT /bench/:week", set_hours)
}

pub const inputs: List<Inputs> = [
  Inputs { route: "GET /bench", query: "limit after from" },
  Inputs { route: "PUT /bench/:week", has_body: true },
]

pub data BenchWeek is Json, Row {
  week: Date,
  hours: Hours,

  // By the repairs that are booked, and those whose hours were spent as they left the bench. That's
  // any that was inspected or recalled, and a started one that was withdrawn, corrected or had a
  // loan voided.
  used: Hours,
}

fn all() -> Rows<BenchWeek> {
  """
    select week, hours, spent_hours + (
      select coalesce(sum(repair_hours), 0) from {access.units()}
      where unit.week = bench_week.week and destination = 'repair'
    ) as used
    from {access.bench_weeks()}
    """
}

// Returns the first few weeks that have hours entered, from `first` on.
pub fn weeks_from(edit tx: Tx, first: Date, count: Int) -> List<BenchWeek> {
  tx.all<BenchWeek>("select * from {all()} bench where week >= {first} order by week limit {count}")
}

// Keeps a repair's hours counted against its week, so that they can't be booked again once the unit
// has left the bench.
pub fn spend_hours_of(edit tx: Tx, turn: Turn, leaving: Unit) {
  require leaving.destination == :repair

  tx.must_change("""
    update {turn.bench_weeks()} set spent_hours = spent_hours + {leaving.condition.repair_hours}
    where week = {leaving.week}
    """)
}

fn find(edit tx: Tx, week: Date) -> BenchWeek? {
  tx.one<BenchWeek>("select * from {all()} bench where week = {week}")
}

data Filter is http.Query { from: Date? = none }

fn list_weeks(_: Worker, filter: Filter, paging: Paging) -> Page<BenchWeek> {
  from = filter.from else time.date(Clock.now()).monday()
  db.page<BenchWeek>(all().where("week >= {from}"), "week", paging.page())
}

data NewHours is Json { hours: Hours }

fn set_hours(manager: Manager, edit tx: Tx, week: Date, new: NewHours) -> BenchWeek {
  error.check(week.weekday() == 1, "a week is named by its Monday", code: "not_a_monday")
  turn = access.take_turn(edit tx, manager.id)
  error.check(week >= turn.today().monday(), "that week is over", code: "past_week")
  if find(edit tx, week) is some(before) and new.hours < before.used {
    fail error.conflict("more hours than that are already booked", code: "already_used")
  }

  tx.execute("""
    insert into {turn.bench_weeks()} (week, hours) values ({week}, {new.hours})
    on conflict (week) do update set hours = excluded.hours
    """)
  row.required(find(edit tx, week))
}
