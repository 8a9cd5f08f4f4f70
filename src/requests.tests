import keys
import server/scenarios { Reply }
import ./scene { manager, new_inspector, routing, show, with_contested_allowance }

with scenarios
with Keys, keys.KeyChecks = scene.fake_keys()

fn is_unknown(reply: Reply, name: Str) -> Bool {
  reply.status() == 400
    and reply.contains(`"code":"unknown_name"`)
    and reply.text_at("field") == name
}

test "a misplaced min_gain or filter is refused, and changes nothing" {
  with_contested_allowance(() => {
    expect is_unknown(manager().post("/replans?mingain=1000", ""), "mingain")
    expect is_unknown(manager().get("/replans/preview?mingain=1000"), "mingain")
    expect is_unknown(manager().post("/plans?min_gain=5", ""), "min_gain")
    expect is_unknown(manager().get("/units?reason=defective"), "reason")
    expect scene.with_token("eve", "a token that nobody issued")
        .get("/units?reason=defective")
        .status()
      == 401
    expect new_inspector("ann").post("/replans?mingain=1000", `{"min_gain": 1000}`).status() == 403
    expect manager().post("/replans", `{"min_gain": 1000}`).status() == 400
    expect manager().post("/units/1/shipment", `{"shipped_on": "2027-01-01"}`).status() == 400
    expect routing(1) == "vendor 50.00" and show(1).text_at("stage") == "routed"
    expect show(2).text_at("stage") == "waiting"

    expect manager().get("/units?stage=waiting&limit=1").status() == 200
    reply = manager().post("/replans?min_gain=1000", `{}`)
    expect reply.status() == 200 and reply.json_at("gain") == "0.00" and routing(2) == "scrap 0.00"
  })
}
