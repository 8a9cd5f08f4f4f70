// Replanning, with README.md's camera.
import json
import keys
import tasks
import server/db { Db }
import server/scenarios { Reply }
import server/test_db
import ./cameras {
  credit_used, hours_used, with_camera_and_radio, with_contested_allowance, with_contested_bench,
  with_readme_camera,
}
import ./prices { Prices }
import ./sample { faulty, graded }
import ./scene {
  event_types, is_conflict, manager, new_allowance, new_inspector, new_unit, routing, run_plan,
  set_bench, set_date, show, start_work,
}

with scenarios
with Keys, keys.KeyChecks = scene.fake_keys()

// Also checks that a preview changes nothing, and shows just what the replan then does.
fn run_replan(query: Str = "") -> Reply {
  before = manager().get("/units")
  shown = manager().get("/replans/preview{query}")
  expect manager().get("/units").body == before.body
  reply = manager().post("/replans{query}", "")
  expect reply.status() == 200 and reply.body == shown.body
  reply
}

fn decisions(reply: Reply) -> List<Text> {
  List.filled_by(reply.int_at("decisions.size"), at => {
    id = reply.int_at("decisions.{at}.unit_id")
    "{id} {reply.text_at("decisions.{at}.destination")} {reply.json_at("decisions.{at}.expected")}"
  })
}

fn gain(reply: Reply) -> Text { reply.json_at("gain") }

test "a replan gives an allowance to a later unit that gains more by it" {
  with_contested_allowance(() => {
    expect decisions(manager().get("/plans/preview")) == ["2 scrap 0.00"]
    reply = run_replan()
    expect reply.json_at("decisions.0")
      == `{"unit_id":2,"product_id":1,"destination":"vendor","expected":50.00,"allowance_id":1}`
    expect decisions(reply) == ["2 vendor 50.00", "1 clearance 30.00"]
    expect reply.json_at("decisions.1.was")
      == `{"destination":"vendor","expected":50.00,"allowance_id":1}`
    expect reply.json_at("expected") == "80.00" and gain(reply) == "30.00"
    expect credit_used() == "50.00" and reply.int_at("routings_left_out") == 0
    expect show(1).json_at("first_expected") == "50.00"
    expect event_types(1) == ["received", "routed", "replanned", "routed"]

    again = run_replan()
    expect decisions(again).is_empty() and gain(again) == "0.00"
  })
}

test "a replan has to gain more than min_gain for each move" {
  with_contested_allowance(() => {
    first = run_replan("?min_gain=30")
    expect decisions(first) == ["2 scrap 0.00"] and gain(first) == "0.00"
    for amount in ["1000000", "15"] {
      expect decisions(run_replan("?min_gain={amount}")).is_empty()
    }

    last = run_replan("?min_gain=14.99")
    expect decisions(last) == ["1 clearance 30.00", "2 vendor 50.00"] and gain(last) == "30.00"
    expect last.json_at("decisions.1.was") == `{"destination":"scrap","expected":0.00}`

    for bad in ["-1", "1000000.01", "0.001", "much", ""] {
      expect manager().post("/replans?min_gain={bad}", "").status() == 400
      expect manager().get("/replans/preview?min_gain={bad}").status() == 400
    }

    expect new_inspector("ann").post("/replans", "").status() == 403
  })
}

test "a started return isn't moved, but it lapses" {
  with_contested_allowance(() => {
    _ = start_work(1, "vendor")
    reply = run_replan()
    expect decisions(reply) == ["2 scrap 0.00"] and gain(reply) == "0.00"

    set_date("2027-01-09")
    late = if each(true, false) { run_plan() } else { run_replan() }
    expect decisions(late) == ["1 clearance 30.00"] and not late.contains("was")
    expect not show(1).contains("started_on")
  })
}

test "a return that's kept expects what it did, though the credit has changed" {
  with_contested_allowance(() => {
    _ = manager().patch("/products/1", `{"vendor_credit":15}`)
    first = run_replan()
    expect decisions(first) == ["2 scrap 0.00"] and gain(first) == "0.00"
    expect routing(1) == "vendor 50.00"

    _ = manager().patch("/products/1", `{"vendor_credit":40}`)
    second = run_replan()
    expect decisions(second) == ["1 clearance 30.00", "2 vendor 40.00"]
    expect gain(second) == "20.00" and credit_used() == "40.00"
  })
}

test "two short repairs take the hours of a long one that isn't started" {
  with_contested_bench(() => {
    reply = run_replan()
    expect decisions(reply) == ["2 repair 77.60", "3 repair 77.60", "1 clearance 10.00"]
    expect reply.json_at("decisions.2.was")
      == `{"destination":"repair","expected":77.60,"week":"2027-01-04"}`
    expect reply.json_at("expected") == "165.20" and gain(reply) == "67.60"
    expect hours_used() == "2.00"
    expect is_conflict(start_work(1, "repair"), "wrong_destination")
    set_date("2027-01-11")
    expect is_conflict(start_work(2, "repair"), "too_late")
  })
}

test "a repair can be moved to a hold, which gives it a limit" {
  with_contested_bench(() => {
    _ = set_bench("2027-01-11", 2)
    expect decisions(manager().get("/plans/preview"))
      == ["2 hold_for_bench 75.27", "3 hold_for_bench 75.27"]
    reply = run_replan()
    expect decisions(reply) == ["2 repair 77.60", "3 repair 77.60", "1 hold_for_bench 75.27"]
    expect show(1).text_at("week") == "2027-01-11" and show(1).text_at("hold_limit") == "2027-03-01"
    expect gain(reply) == "2.33"
  })
}

test "a repair isn't put off for a place on the shelf, while the bench stands idle" {
  with_readme_camera(2, () => {
    _ = set_bench("2027-01-04", 2)
    for _ in 0..2 {
      _ = (new_unit(1, graded(:like_new)), new_unit(1, graded(:like_new)), run_plan())
    }

    _ = (new_unit(1, faulty(2)), run_plan())
    expect routing(5) == "repair 73.01"
    _ = (set_bench("2027-01-11", 2), scene.recover(1, 100), scene.recover(2, 100))

    reply = run_replan()
    expect decisions(reply).sorted() == ["3 restock 100.00", "4 restock 100.00"]
      and gain(reply) == "0.00"
    expect routing(5) == "repair 73.01" and hours_used() == "2.00"
  })
}

test "nor for a higher price, and the replan still makes its other moves" {
  with_contested_allowance(() => {
    _ = (set_bench("2027-01-04", 2), new_unit(1, faulty(2, ["charger"])), run_plan())
    expect routing(3) == "repair 29.10"
    prices = Prices { ..sample.usual_prices, clearance_used: 35, weekly_drop_percent: 3 }
    _ = (set_bench("2027-01-11", 2), manager().put("/products/1/prices", json.encode(prices)))

    reply = run_replan()
    expect decisions(reply) == ["1 clearance 35.00", "2 vendor 50.00"] and gain(reply) == "35.00"
    expect routing(3) == "repair 29.10"
  })
}

test "a repair is put off for one that takes its hours" {
  with_camera_and_radio(() => {
    _ = (set_bench("2027-01-04", 2), set_bench("2027-01-11", 2), new_unit(2, faulty(2)), run_plan())
    expect routing(1) == "repair 48.50" and new_unit(1, faulty(2)) == 2
    reply = run_replan()
    expect decisions(reply) == ["2 repair 77.60", "1 hold_for_bench 47.04"]
      and gain(reply) == "0.87"
  })
}

test "a started repair isn't moved, even after its week" {
  with_contested_bench(() => {
    _ = start_work(1, "repair")
    reply = run_replan()
    expect decisions(reply) == ["2 clearance 10.00", "3 clearance 10.00"] and gain(reply) == "0.00"

    set_date("2027-01-11")
    expect decisions(run_plan()).is_empty() and decisions(run_replan()).is_empty()
    expect routing(1) == "repair 77.60" and show(1).text_at("week") == "2027-01-04"
    withdrawn = manager().delete("/units/1/routing")
    expect withdrawn.text_at("stage") == "waiting" and not withdrawn.contains("started_on")
    expect hours_used() == "2.00"
  })
}

test "a new allowance reopens scrap, unless it has lent" {
  with_readme_camera(2, () => {
    for found in [graded(:like_new, ["charger"]), graded(:broken), graded(:broken)] {
      _ = new_unit(1, found)
    }

    expect run_plan().int_at("borrowings.0.donor_id") == 2
    _ = new_allowance(1, 100, "2027-01-08")
    expect decisions(run_plan()).is_empty()
    reply = run_replan()
    expect decisions(reply) == ["3 vendor 50.00"] and gain(reply) == "50.00"
    expect routing(2) == "scrap 0.00"
  })
}

test "a moved unit keeps its hold limit, and what it borrowed" {
  with_readme_camera(2, () => {
    _ = (
      set_bench("2027-01-11", 2),
      new_unit(1, faulty(2, ["charger"])),
      new_unit(1, graded(:broken)),
      run_plan(),
    )
    set_date("2027-01-11")
    _ = (run_plan(), new_unit(1, faulty(1)), new_unit(1, faulty(1)), run_replan())
    expect routing(1) == "clearance 9.70" and show(1).json_at("borrowed") == `["charger"]`
    expect show(1).text_at("hold_limit") == "2027-03-01"
      and show(1).json_at("first_expected") == "75.27"
  })
}

test "scrap that can't move lends in place of older scrap that can" {
  scene.with_server(() => {
    camera = scene.new_product(scene.new_vendor())
    for found in [graded(:broken, ["cable"]), graded(:broken), graded(:used, ["cable"])] {
      _ = new_unit(camera, found)
    }

    _ = (
      run_plan(),
      new_allowance(1, 50, "2027-03-05"),
      new_unit(camera, graded(:like_new, ["charger"])),
    )
    expect manager().get("/plans/preview").int_at("borrowings.0.donor_id") == 1
    reply = run_replan()
    expect decisions(reply) == ["4 restock 100.00", "1 vendor 50.00"]
    expect reply.int_at("borrowings.0.donor_id") == 2
  })
}

fn first_ids(count: Int) -> List<Int> {
  with db.Pool = db.new_pool(), Db = test_db.of_scene() {
    db.snapshot(tx => first_open(edit tx, sample.today, count)).map(each => each.id.value)
  }
}

test "a replan that can't take every open routing takes repairs, then returns, then scrap" {
  scene.with_server(() => {
    _ = scene.stock_center("cam")
    _ = run_plan()
    for _ in 0..2 { _ = new_unit(1, graded(:broken)) }
    _ = (set_bench("2027-03-01", 2), new_unit(1, faulty(1)), run_plan())
    expect first_ids(9) == [2, 7, 1, 5, 6] and first_ids(3) == [2, 7, 1]
  })
}

test "a replan with room for just one of two open repairs keeps the other" {
  set_time_limit(120s)
  with_readme_camera(2, () => {
    _ = (set_bench("2027-01-04", 2), new_unit(1, faulty(1)), new_unit(1, faulty(1)), run_plan())
    kept = show(2)
    expect [1, 2].map(scene.destination) == ["repair", "repair"]
    with db.Pool = db.new_pool(), Db = test_db.of_scene() {
      db.transaction(tx => tx.execute("""
        insert into unit (id, product_id, reason, received_on, grade, is_unsafe, missing)
        select id, 1, 'other', '2027-01-04', 'used', false, array[]::text[] from generate_series(3, 5001) id
        """))
    }

    for reply in [manager().get("/replans/preview"), manager().post("/replans", "")] {
      expect reply.status() == 200
      expect reply.int_at("units_left_out") == 0 and reply.int_at("routings_left_out") == 1
    }

    expect manager().get("/units?stage=waiting").json_at("items") == "[]"
    expect show(2).body == kept.body
  })
}

test "of a start and two replans that arrive at once, either the start or one move is saved" {
  with_contested_bench(() => {
    replies = simulate(only: [], () => tasks.map_index(3, at => match at {
      0 => start_work(1, "repair")
      else => manager().post("/replans", "")
    }))

    gains = replies[1..].map(gain).sorted()
    if replies[0].status() == 200 {
      expect gains == ["0.00", "0.00"] and routing(1) == "repair 77.60"
    } else {
      expect is_conflict(replies[0], "wrong_destination")
      expect gains == ["0.00", "67.60"] and routing(1) == "clearance 10.00"
    }

    expect hours_used() == "2.00"
  })
}

test "whatever fails, a replan is saved whole or not at all, and a retry gets its reply" {
  set_time_limit(120s)
  with_contested_allowance(() => {
    shown = manager().get("/replans/preview")
    client = manager().with_header("idempotency-key", "k")
    _ = simulate(() => client.post("/replans", ""))
    saved = "{scene.destination(1)} {scene.destination(2)} {event_types(1).size}"
    expect saved is "vendor none 2" | "clearance vendor 4"

    expect client.post("/replans", "").body == shown.body
    expect event_types(1) == ["received", "routed", "replanned", "routed"]
  })
}
