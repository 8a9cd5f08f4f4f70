// Starting a repair or a return, with README.md's camera.
import json { Json }
import keys
import server/scenarios
import ./cameras {
  credit_used, hours_used, with_contested_allowance, with_contested_bench, with_readme_camera,
}
import ./sample { faulty, graded }
import ./scene {
  event_types, is_conflict, manager, new_allowance, new_inspector, new_unit, recover, regrade,
  routing, run_plan, set_bench, set_date, show, start_work,
}

with scenarios
with Keys, keys.KeyChecks = scene.fake_keys()

data Listed is Json { id: Int }

fn listed(query: Str) -> List<Int> {
  json.decode<List<Listed>>(manager().get("/units?{query}").json_at("items")).map(each => each.id)
}

test "an inspector starts a unit where it's routed, and a second start changes nothing" {
  with_contested_allowance(() => {
    expect start_work(1, "scrap").status() == 400 and start_work(9, "vendor").status() == 404
    expect manager().post("/units/1/start", `{}`).status() == 400
    expect is_conflict(start_work(1, "repair"), "wrong_destination")
    expect is_conflict(start_work(2, "vendor"), "wrong_destination")

    ann = new_inspector("ann")
    for _ in 0..2 {
      expect start_work(1, "vendor", ann).text_at("started_on") == "2027-01-04"
    }

    set_date("2027-01-09")
    expect start_work(1, "vendor").text_at("started_on") == "2027-01-04"
    expect is_conflict(start_work(1, "repair"), "wrong_destination")
    expect event_types(1) == ["received", "routed", "started"]
    expect listed("started=true") == [1] and listed("started=false") == [2]
    expect manager().get("/units?started=maybe").status() == 400
  })
}

test "a return can be started until its deadline" {
  with_contested_allowance(() => {
    set_date("2027-01-09")
    expect is_conflict(start_work(1, "vendor"), "too_late")
    _ = manager().patch("/allowances/1", `{"deadline":"2027-01-09"}`)
    expect start_work(1, "vendor").text_at("started_on") == "2027-01-09"
  })
}

test "a repair can be started until the end of its week" {
  with_contested_bench(() => {
    if each(true, false) {
      set_date("2027-01-10")
      expect start_work(1, "repair").text_at("started_on") == "2027-01-10"
    } else {
      set_date("2027-01-11")
      expect is_conflict(start_work(1, "repair"), "too_late")
    }
  })
}

test "a unit stays started while it keeps its routing, even once it has left" {
  with_contested_allowance(() => {
    _ = (start_work(1, "vendor"), regrade(1, graded(:used, ["charger"])), run_plan())
    expect manager().post("/units/1/shipment", "").text_at("started_on") == "2027-01-04"
    for place in ["vendor", "repair"] { expect is_conflict(start_work(1, place), "has_left") }
    expect recover(1, 50).text_at("started_on") == "2027-01-04"
  })
}

test "a started return that's withdrawn or regraded frees its credit, and is no longer started" {
  with_contested_allowance(() => {
    _ = start_work(1, "vendor")
    reply = if each(true, false) {
      manager().delete("/units/1/routing")
    } else {
      regrade(1, faulty(1))
    }

    expect reply.text_at("stage") == "waiting" and listed("started=true").is_empty()
    expect credit_used() == "0.00"
  })
}

test "a started return lapses, and isn't started on its next allowance" {
  with_contested_allowance(() => {
    _ = (start_work(1, "vendor"), new_allowance(1, 100, "2027-01-15"))
    set_date("2027-01-09")
    _ = run_plan()
    expect show(1).int_at("allowance_id") == 2 and not show(1).contains("started_on")
    expect event_types(1) == ["received", "routed", "started", "lapsed", "routed"]
  })
}

test "a started repair doesn't lapse, and its hours are spent once, however it leaves the bench" {
  with_contested_bench(() => {
    started = start_work(1, "repair")
    set_date(each("2027-01-04", "2027-01-11"))
    expect run_plan().int_at("decisions.size") == 2
    expect show(1).body == started.body and hours_used() == "2.00"

    reply = if each(true, false) {
      manager().delete("/units/1/routing")
    } else {
      regrade(1, faulty(2))
    }

    expect reply.text_at("stage") == "waiting" and not reply.contains("started_on")
    expect run_plan().text_at("decisions.0.destination") == "clearance" and hours_used() == "2.00"
  })
}

test "a repair that was started in an earlier week still has shelf room left for it" {
  with_readme_camera(1, () => {
    _ = manager().patch("/products/1", `{"weekly_sales":0}`)
    _ = (set_bench("2027-01-04", 1), new_unit(1, faulty(1)), run_plan(), start_work(1, "repair"))
    set_date("2027-01-11")
    _ = (new_allowance(1, 50, "2027-01-15"), new_unit(1, graded(:used)), run_plan())
    expect routing(2) == "vendor 50.00"
  })
}
