// Tests of the server as a whole. Each module of routes has its own beside it.
import server/scenarios { anonymous }
import ./scene { new_inspector, manager, with_server }

with scenarios
with Keys, KeyChecks = scene.fake_keys()

test "only managers hand out tokens, and a new token ends the last one" {
  with_server(() => {
    ann = new_inspector("ann")
    expect ann.get("/vendors").status() == 200 and anonymous().get("/vendors").status() == 401
    expect ann.post("/accounts/2/token", "").status() == 403
    expect manager().post("/accounts/2/token", "").status() == 201
    expect ann.get("/vendors").status() == 401
  })
}
