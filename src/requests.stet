// Refuses a request that has a name which its route wouldn't read. The library does that for a body
// that a handler takes, but ignores any other body, and a query's unknown names.
import error
import format
import json
import url
import server/http

pub const max_body = 65_536

// What a route takes besides its path. Each module lists these below its `add_routes`, and a route
// that isn't listed takes nothing.
pub data Inputs {
  route: Text,
  query: Text = "",  // The names, with spaces between.
  has_body: Bool = false,
}

// Every request but a health check comes here. Its names are checked once its caller has been.
pub data KnownNamesOnly { routes: List<Inputs> }

pub KnownNamesOnly is http.Order<Text> {
  fn answer(self, edit arrived: http.Arrived<Text>, steps: http.OrderSteps<Text>) -> http.Response {
    arrived.require_path()
    found = arrived.require_route()
    arrived.require_caller()

    method = if found.method == "HEAD" { "GET" } else { "{found.method}" }
    route = "{method} {arrived.pattern(found)}"
    inputs = @routes.first_where(each => each.route == route)
    check_query(inputs?.query else "", arrived.request().target())
    if arrived.request().has_body() {
      arrived.read_body(steps, max_body)
      if inputs?.has_body else false {
        check_no_version(arrived.body())
      } else {
        check_empty(arrived.body())
      }
    }

    arrived.run(steps, found)
  }
}

// As the library words it for a body.
fn unknown_name(name: Str) -> error.Error {
  error.with_field(error.bad_request("isn't a known field", code: "unknown_name"), name)
}

fn check_query(names: Str, target: Str) {
  for sent in url.parse_query(target.cut('?').1 else return) {
    if not names.words().has(sent.name) { fail unknown_name(sent.name) }
  }
}

fn check_empty(body: [u8]) {
  if body.is_empty() { return }
  refusal = error.bad_request("this route takes no body", code: "unexpected_body")
  doc = json.parse(body) catch _ { fail refusal }
  members = doc.root().as_object() else fail refusal
  if members.first() is some(member) { fail unknown_name(member.name) }
}

// The library passes over this one name in any record, since saved data may have it.
fn check_no_version(body: [u8]) {
  doc = json.parse(body) catch _ { return }  // The route says what's wrong with it.
  if find_version(doc.root()) is some(path) { fail unknown_name(path) }
}

// No route takes a list of records, so it only looks in objects.
fn find_version(node: json.Node) -> Text? {
  for member in try node.as_object() {
    if member.name == format.version_member { return "{member.name}" }

    // allow(may-not-terminate): a Doc is parsed to a depth of 100.
    if find_version(member.value) is some(path) { return "{member.name}.{path}" }
  }

  none
}
