// Tests of the server as a whole. Each module of routes has its own beside it.
import keys
import server/access_test { Customer }
import server/request_search
import server/scenarios { TestClient, anonymous }
import ./scene { manager, new_inspector, recover, run_plan, stock_center, with_server }

with scenarios
with Keys, KeyChecks = scene.fake_keys()

test "only managers hand out tokens, and a new token ends the last one" {
  with_server(() => {
    ann = new_inspector("ann")
    expect ann.get("/vendors").status() == 200 and anonymous().get("/vendors").status() == 401
    expect manager().get("/accounts").json_at("items.1")
      == `{"id":2,"name":"ann","role":"inspector"}`
    expect ann.get("/accounts").status() == 403
    expect ann.post("/accounts/2/token", "").status() == 403
    expect manager().post("/accounts/2/token", "").status() == 201
    expect ann.get("/vendors").status() == 401
  })
}

test "whoever issues tokens, and to whom, each account has just one that works" {
  with_server(() => {
    _ = manager().post("/accounts", `{"name":"bob","role":"manager"}`)
    _ = manager().post("/accounts", `{"name":"ann","role":"inspector"}`)
    var holders: List<(Int, TestClient)> = [(1, manager())]
    for id in [2, 1, 3, 1, 2, 3] {
      for issuer in [1, 2] {
        (_, client) = holders.last_where(holder => holder.0 == issuer) else panic("it has one")
        reply = client.post("/accounts/{id}/token", "")
        if reply.status() == 201 {
          holders.push((id, scene.with_token("holder {holders.size}", reply.text_at("token"))))
        }

        working = holders.filter(holder => holder.1.get("/vendors").status() == 200)
        expect working.map(holder => holder.0).sorted()
          == Set.of(holders.map(holder => holder.0)).keys().sorted()
      }
    }

    expect holders.count(holder => holder.0 != 1) == 8
  })
}

test "the first manager isn't issued a token, since that wouldn't end ADMIN_TOKEN" {
  with_server(() => {
    expect scene.is_conflict(manager().post("/accounts/1/token", ""), "token_is_a_setting")
    expect manager().get("/accounts").status() == 200
  })
}

test "whatever fails, a plan is saved whole or not at all, and a retry doesn't add to it" {
  set_time_limit(120s)
  with_server(() => {
    ids = stock_center("cam")
    client = manager().with_header("idempotency-key", "k")
    _ = simulate(() => client.post("/plans", ""))
    routed = manager().get("/units?stage=routed").int_at("items.size")
    expect (routed, manager().get("/borrowings").int_at("items.size")) is (0, 0) | (4, 1)

    expect client.post("/plans", "").int_at("decisions.size") == 4
    expect ids.map(scene.destination) == ["vendor", "repair", "scrap", "restock"]
    expect scene.event_types(ids[3]) == ["received", "routed", "borrowed"]
  })
}

test "a connection that goes silent while it has the lock doesn't make the next write fail" {
  with_server(() => {
    _ = stock_center("cam")
    _ = simulate(only: [:silence], () => manager().post("/plans", ""))
    expect manager().post("/vendors", `{"name":"Bolt"}`).status() == 201
  })
}

fn set_up_workers(name: Str) -> Customer {
  (inspector, ids) = (new_inspector(name), stock_center(name))
  _ = (run_plan(), manager().post("/units/{ids[0]}/shipment", ""), recover(ids[0], 50))
  Customer {
    people: [manager(), inspector],
    refused: [
      (
        inspector,
        "POST PUT PATCH DELETE /* except /units /units/:id/inspections /units/:id/correction /units/:id/start /units/:id/shipment",
      ),
      (inspector, "/plans/*"),
      (inspector, "/replans/*"),
      (inspector, "/reports/*"),
    ],
  }
}

// These two find each route by themselves, including any that's added later.
test "an inspector can only receive, inspect, correct, start and ship" {
  set_time_limit(5m)
  access_test.run(with_server, set_up_workers, [:shared("/*")])
}

test "no request breaks a rule or gets a 500" (seed: request_search.Seed) {
  set_time_limit(5m)
  request_search.run(with_server, seed, set_up_workers)
}
