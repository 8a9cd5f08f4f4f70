// The hours that the repair bench has in each week. A week is named by its Monday.
import error
import json { Json }
import sql { Row, Rows }
import time { Date }
import server/db { Page, Tx }
import server/http
import server/row
import server/verbs { Verbs }
import ./access { Manager, Worker }
import ./fields { Hours, Paging }

pub fn add_routes(edit router: http.Router<Text>) {
  router.read("GET /bench", list_weeks)
  router.change("PUT /bench/:week", set_hours)
}

pub data BenchWeek is Json, Row { week: Date, hours: Hours }

fn all() -> Rows<BenchWeek> { "select week, hours from {access.bench_weeks()}" }

fn find(edit tx: Tx, week: Date) -> BenchWeek? {
  tx.one<BenchWeek>("select * from {all()} bench where week = {week}")
}

data Filter is http.Query { from: Date? = none }

fn list_weeks(_: Worker, filter: Filter, paging: Paging) -> Page<BenchWeek> {
  from = filter.from else time.date(Clock.now()).monday()
  db.page<BenchWeek>(all().where("week >= {from}"), "week", paging.page())
}

data NewHours is Json { hours: Hours }

fn set_hours(manager: Manager, edit tx: Tx, week: Date, new: NewHours) -> BenchWeek {
  error.check(week.weekday() == 1, "a week is named by its Monday", code: "not_a_monday")
  turn = access.take_turn(edit tx, manager.id)
  error.check(week >= turn.today().monday(), "that week is over", code: "past_week")

  tx.execute("""
    insert into {turn.bench_weeks()} (week, hours) values ({week}, {new.hours})
    on conflict (week) do update set hours = excluded.hours
    """)
  row.required(find(edit tx, week))
}
