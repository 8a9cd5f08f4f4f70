import keys
import server/scenarios { Reply, anonymous }
import ./cameras { with_camera_and_radio, with_contested_allowance }
import ./sample
import ./scene { manager, new_inspector, routing, show }

with scenarios
with Keys, keys.KeyChecks = scene.fake_keys()

fn is_unknown(reply: Reply, name: Str) -> Bool {
  reply.status() == 400
    and reply.contains(`"code":"unknown_name"`)
    and reply.text_at("field") == name
}

test "a misplaced min_gain or filter is refused, and changes nothing" {
  with_contested_allowance(() => {
    expect is_unknown(manager().post("/replans?mingain=1000", ""), "mingain")
    expect is_unknown(manager().get("/replans/preview?mingain=1000"), "mingain")
    expect is_unknown(manager().post("/plans?min_gain=5", ""), "min_gain")
    expect is_unknown(manager().get("/units?reason=defective"), "reason")
    expect scene.with_token("eve", "a token that nobody issued")
        .get("/units?reason=defective")
        .status()
      == 401
    expect new_inspector("ann").post("/replans?mingain=1000", `{"min_gain": 1000}`).status() == 403
    expect manager().post("/replans", `{"min_gain": 1000}`).status() == 400
    expect manager().post("/units/1/shipment", `{"shipped_on": "2027-01-01"}`).status() == 400
    expect routing(1) == "vendor 50.00" and show(1).text_at("stage") == "routed"
    expect show(2).text_at("stage") == "waiting"

    expect manager().get("/units?stage=waiting&limit=1").status() == 200
    reply = manager().post("/replans?min_gain=1000", `{}`)
    expect reply.status() == 200 and reply.json_at("gain") == "0.00" and routing(2) == "scrap 0.00"
  })
}

test "the first unknown name is refused, the query's before the body's, before anything is found" {
  with_camera_and_radio(() => {
    _ = scene.new_unit(1, sample.graded(:used))
    listed = manager().post("/plans", "[]")
    expect listed.status() == 400 and listed.text_at("code") == "unexpected_body"
    expect is_unknown(manager().post("/plans", `{"a": 1}`), "a")
    expect is_unknown(manager().post("/plans?b=1&c=1", `{"a": 1}`), "b")
    expect is_unknown(manager().get("/units/99?b=1"), "b")
    expect show(1).text_at("stage") == "waiting"
  })
}

// ## Every route, including any that's added later

// Gives each route's name, its method and a path that exists.
fn with_each_route(steps: fn(Str, Str, Str)) {
  with_contested_allowance(() => {
    _ = new_inspector("ann")
    before = everything()
    for (method, pattern) in scenarios.served_routes() {
      if pattern == "/healthz" { continue }
      id = if pattern.starts_with("/accounts") { "2" } else { "1" }
      steps("{method} {pattern}", method, pattern.replace(":id", id).replace(":week", "2027-01-04"))
    }

    expect everything() == before
  })
}

fn everything() -> List<Text> {
  lists = ["accounts", "vendors", "products", "allowances", "bench", "units", "units/1/history"]
  lists.map(list => manager().get("/{list}").body)
}

// From README.md.
table listed_names(route: Str) -> Str {
  "GET /accounts" or "GET /vendors" or "GET /borrowings" => "limit after"
  "GET /recalls" or "GET /units/:id/history" => "limit after"
  "GET /products"                            => "limit after sku"
  "GET /allowances"                          => "limit after vendor_id"
  "GET /bench"                               => "limit after from"
  "GET /units"                               => "limit after product_id stage destination started"
  "GET /replans/preview" or "POST /replans"  => "min_gain"
  "GET /reports/recovery"                    => "from to"
  "GET /reports/recovery/products"           => "limit after from to"
  else                                       => ""
}

test "each route either reads a query's name or refuses it" {
  known = "limit after sku vendor_id from to product_id stage destination started min_gain"
  with_each_route((route, method, path) => {
    names = "{known} id week reason Limit"
    for name in names.words() {
      expect anonymous().call(method, "{path}?{name}=1", "").status() == 401
      if listed_names(route).words().has(name) {
        // A name that's sent twice is only refused if it's read.
        reply = manager().call(method, "{path}?{name}=1&{name}=1", "")
        expect reply.status() == 400 and not is_unknown(reply, name)
      } else {
        for query in ["{name}=1", "{name}=", "&{name}"] {
          expect is_unknown(manager().call(method, "{path}?{query}", ""), name)
        }
      }
    }
  })
}

fn valid_body(route: Str) -> Text? {
  match route {
    "POST /accounts" => `{"name":"bob","role":"manager"}`
    "POST /vendors" | "PATCH /products/:id" => `{"name":"Bolt"}`
    "POST /products" => scene.product_json(1, sample.Listing { sku: "drill" })
    "PUT /products/:id/prices" => json.encode(sample.usual_prices)
    "POST /allowances" => `{"vendor_id":1,"amount":60,"deadline":"2027-01-08"}`
    "PATCH /allowances/:id" | "PUT /units/:id/recovery" => `{"amount":60}`
    "PUT /bench/:week" => `{"hours":2}`
    "POST /units" => scene.unit_json(1, sample.graded(:used))
    "POST /units/:id/inspections" => json.encode(sample.graded(:used))
    "POST /units/:id/correction" => `{"product_id":1,"missing":[]}`
    "POST /units/:id/start" => `{"destination":"vendor"}`
    else => none
  }
}

test "each route refuses a name in a body that it doesn't read, however deep" {
  with_each_route((route, method, path) => {
    if valid_body(route) is some(body) {
      for at, byte in body.bytes {
        if byte != '{' { continue }
        for name in ["min_gain", "stet_version"] {
          reply = manager().call(method, path, "{body[..=at]}\"{name}\":1,{body[at + 1..]}")
          expect reply.status() == 400 and reply.contains(name)
        }
      }
    } else {
      for body in [`{"min_gain":1}`, `{"a":null}`, "min_gain=1", "[]", "null", " ", `{}{}`, `{`] {
        expect manager().call(method, path, body).status() == 400
        expect anonymous().call(method, path, body).status() == 401
      }
    }
  })
}

test "a body that's too large or too deep, or a name that isn't text, is refused" {
  with_contested_allowance(() => {
    for path in ["/plans", "/vendors"] {
      expect manager().post(path, " ".repeat(65_537)).status() == 413
      expect manager().post(path, `{"a":`.repeat(10_000) + "1" + `}`.repeat(10_000)).status() == 400
      for query in ["=1", "%00", "%ff=1", "%"] {
        expect manager().post("{path}?{query}", "").status() == 400
      }
    }
  })
}

test "an empty query or object has no name, a name may be escaped, and /healthz takes any" {
  with_contested_allowance(() => {
    expect anonymous().get("/healthz?probe=1").status() == 200
    expect manager().get("/units?").status() == 200
    expect manager().call("HEAD", "/units?stage=waiting&", "").status() == 200
    expect manager().post("/replans?min%5Fgain=1000", " \{ \}\n").json_at("gain") == "0.00"
    expect manager().get("/nowhere?a=1").status() == 404
      and manager().get("/plans?a=1").status() == 405
  })
}
