import keys
import tasks
import server/scenarios
import ./scene { new_inspector, new_vendor, is_conflict, manager, with_server }

with scenarios
with Keys, keys.KeyChecks = scene.fake_keys()

test "managers add vendors, each with a name of its own" {
  with_server(() => {
    (ann, id) = (new_inspector("ann"), new_vendor("Acme"))
    expect is_conflict(manager().post("/vendors", `{"name":"Acme"}`), "name_taken")
    expect manager().post("/vendors", `{"name":" "}`).status() == 400
    expect ann.post("/vendors", `{"name":"Bolt"}`).status() == 403
    expect ann.get("/vendors").json_at("items") == `[{"id":` + "{id}" + `,"name":"Acme"}]`
  })
}

test "when two requests add one name at once, only one gets it" {
  with_server(() => {
    statuses = tasks.map_index(2, _ => manager().post("/vendors", `{"name":"Acme"}`).status())
    expect statuses.has(201) and statuses.has(409)
  })
}
