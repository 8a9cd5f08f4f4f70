// Replanning, with README.md's camera.
import keys
import server/scenarios { Reply }
import ./sample { graded }
import ./scene {
  event_types, hours_used, is_conflict, manager, new_allowance, new_inspector, new_unit, routing,
  run_plan, set_bench, set_date, show, start_work, with_contested_allowance, with_contested_bench,
  with_readme_camera,
}

with scenarios
with Keys, keys.KeyChecks = scene.fake_keys()

// Also checks that a preview changes nothing, and shows just what the replan then does.
fn run_replan(query: Str = "") -> Reply {
  before = manager().get("/units")
  shown = manager().get("/replans/preview{query}")
  expect manager().get("/units").body == before.body
  reply = manager().post("/replans{query}", "")
  expect reply.status() == 200 and reply.body == shown.body
  reply
}

fn decisions(reply: Reply) -> List<Text> {
  List.filled_by(reply.int_at("decisions.size"), at => {
    id = reply.int_at("decisions.{at}.unit_id")
    "{id} {reply.text_at("decisions.{at}.destination")} {reply.json_at("decisions.{at}.expected")}"
  })
}

fn gain(reply: Reply) -> Text { reply.json_at("gain") }
fn credit_used() -> Text { manager().get("/allowances/1").json_at("used") }

test "a replan gives an allowance to a later unit that gains more by it" {
  with_contested_allowance(() => {
    expect decisions(manager().get("/plans/preview")) == ["2 scrap 0.00"]
    reply = run_replan()
    expect reply.json_at("decisions.0")
      == `{"unit_id":2,"product_id":1,"destination":"vendor","expected":50.00,"allowance_id":1}`
    expect decisions(reply) == ["2 vendor 50.00", "1 clearance 30.00"]
    expect reply.json_at("decisions.1.was")
      == `{"destination":"vendor","expected":50.00,"allowance_id":1}`
    expect reply.json_at("expected") == "80.00" and gain(reply) == "30.00"
    expect credit_used() == "50.00" and reply.int_at("routings_left_out") == 0
    expect show(1).json_at("first_expected") == "50.00"
    expect event_types(1) == ["received", "routed", "replanned", "routed"]

    again = run_replan()
    expect decisions(again).is_empty() and gain(again) == "0.00"
  })
}

test "a replan has to gain more than min_gain for each move" {
  with_contested_allowance(() => {
    first = run_replan("?min_gain=30")
    expect decisions(first) == ["2 scrap 0.00"] and gain(first) == "0.00"
    for amount in ["1000000", "15"] {
      expect decisions(run_replan("?min_gain={amount}")).is_empty()
    }

    last = run_replan("?min_gain=14.99")
    expect decisions(last) == ["1 clearance 30.00", "2 vendor 50.00"] and gain(last) == "30.00"
    expect last.json_at("decisions.1.was") == `{"destination":"scrap","expected":0.00}`

    for bad in ["-1", "1000000.01", "0.001", "much", ""] {
      expect manager().post("/replans?min_gain={bad}", "").status() == 400
      expect manager().get("/replans/preview?min_gain={bad}").status() == 400
    }

    expect new_inspector("ann").post("/replans", "").status() == 403
  })
}

test "a started return isn't moved, but it lapses" {
  with_contested_allowance(() => {
    _ = start_work(1, "vendor")
    reply = run_replan()
    expect decisions(reply) == ["2 scrap 0.00"] and gain(reply) == "0.00"

    set_date("2027-01-09")
    late = if each(true, false) { run_plan() } else { run_replan() }
    expect decisions(late) == ["1 clearance 30.00"] and not late.contains("was")
    expect not show(1).contains("started_on")
  })
}

test "a return that's kept expects what it did, though the credit has changed" {
  with_contested_allowance(() => {
    _ = manager().patch("/products/1", `{"vendor_credit":15}`)
    first = run_replan()
    expect decisions(first) == ["2 scrap 0.00"] and gain(first) == "0.00"
    expect routing(1) == "vendor 50.00"

    _ = manager().patch("/products/1", `{"vendor_credit":40}`)
    second = run_replan()
    expect decisions(second) == ["1 clearance 30.00", "2 vendor 40.00"]
    expect gain(second) == "20.00" and credit_used() == "40.00"
  })
}

test "two short repairs take the hours of a long one that isn't started" {
  with_contested_bench(() => {
    reply = run_replan()
    expect decisions(reply) == ["2 repair 77.60", "3 repair 77.60", "1 clearance 10.00"]
    expect reply.json_at("decisions.2.was")
      == `{"destination":"repair","expected":77.60,"week":"2027-01-04"}`
    expect reply.json_at("expected") == "165.20" and gain(reply) == "67.60"
    expect hours_used() == "2.00"
    expect is_conflict(start_work(1, "repair"), "wrong_destination")
    set_date("2027-01-11")
    expect is_conflict(start_work(2, "repair"), "too_late")
  })
}

test "a repair can be moved to a hold, which gives it a limit" {
  with_contested_bench(() => {
    _ = set_bench("2027-01-11", 2)
    expect decisions(manager().get("/plans/preview"))
      == ["2 hold_for_bench 75.27", "3 hold_for_bench 75.27"]
    reply = run_replan()
    expect decisions(reply) == ["2 repair 77.60", "3 repair 77.60", "1 hold_for_bench 75.27"]
    expect show(1).text_at("week") == "2027-01-11" and show(1).text_at("hold_limit") == "2027-03-01"
    expect gain(reply) == "2.33"
  })
}

test "a started repair isn't moved, even after its week" {
  with_contested_bench(() => {
    _ = start_work(1, "repair")
    reply = run_replan()
    expect decisions(reply) == ["2 clearance 10.00", "3 clearance 10.00"] and gain(reply) == "0.00"

    set_date("2027-01-11")
    expect decisions(run_plan()).is_empty() and decisions(run_replan()).is_empty()
    expect routing(1) == "repair 77.60" and show(1).text_at("week") == "2027-01-04"
    withdrawn = manager().delete("/units/1/routing")
    expect withdrawn.text_at("stage") == "waiting" and not withdrawn.contains("started_on")
    expect hours_used() == "2.00"
  })
}

test "a new allowance reopens scrap, unless it has lent" {
  with_readme_camera(2, () => {
    for found in [graded(:like_new, ["charger"]), graded(:broken), graded(:broken)] {
      _ = new_unit(1, found)
    }

    expect run_plan().int_at("borrowings.0.donor_id") == 2
    _ = new_allowance(1, 100, "2027-01-08")
    expect decisions(run_plan()).is_empty()
    reply = run_replan()
    expect decisions(reply) == ["3 vendor 50.00"] and gain(reply) == "50.00"
    expect routing(2) == "scrap 0.00"
  })
}
