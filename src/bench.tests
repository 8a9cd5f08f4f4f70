import keys
import server/scenarios
import ./cameras { with_camera_and_radio }
import ./scene { manager, new_inspector, set_bench, set_date, with_server }

with scenarios
with Keys, keys.KeyChecks = scene.fake_keys()

test "managers set the hours of this week and later ones" {
  with_server(() => {
    ann = new_inspector("ann")
    expect ann.put("/bench/2027-03-01", `{"hours":8}`).status() == 403
    expect set_bench("2027-03-02", 8).text_at("code") == "not_a_monday"
    expect set_bench("2027-02-22", 8).text_at("code") == "past_week"
    expect manager().put("/bench/2027-03-01", `{"hours":-1}`).status() == 400

    for week in ["2027-03-08", "2027-03-01"] { expect set_bench(week, 8).status() == 200 }
    expect set_bench("2027-03-01", 37.5).status() == 200
    expect ann.get("/bench").json_at("items.0.hours") == "37.50"
    expect ann.get("/bench?from=2027-03-08").int_at("items.size") == 1
  })
}

test "the list of weeks begins with this one, unless it's asked for an earlier one" {
  with_camera_and_radio(() => {
    _ = (set_bench("2027-01-11", 3), set_bench("2027-01-04", 2))
    set_date("2027-01-11")
    earlier = `{"week":"2027-01-04","hours":2.00,"used":0.00}`
    current = `{"week":"2027-01-11","hours":3.00,"used":0.00}`
    expect manager().get("/bench").json_at("items") == "[{current}]"
    expect manager().get("/bench?from=2027-01-04").json_at("items") == "[{earlier},{current}]"
  })
}
