import keys
import server/scenarios
import ./scene { manager, new_allowance, new_inspector, new_vendor, with_server }

with scenarios
with Keys, keys.KeyChecks = scene.fake_keys()

test "managers enter and change a vendor's allowances" {
  with_server(() => {
    (ann, acme, bolt) = (new_inspector("ann"), new_vendor("Acme"), new_vendor("Bolt"))
    path = "/allowances/{new_allowance(acme, 500, "2027-03-01")}"
    expect ann.get("/allowances?vendor_id={acme}").int_at("items.size") == 1
    expect ann.get("/allowances?vendor_id={bolt}").int_at("items.size") == 0

    expect ann.patch(path, `{"amount":900}`).status() == 403
    expect manager().patch(path, `{"deadline":"9999-12-31"}`).status() == 200
    expect ann.get(path).json_at("amount") == "500.00"
    expect ann.get(path).text_at("deadline") == "9999-12-31"
  })
}

test "a new allowance needs a vendor, and a deadline that hasn't passed" {
  with_server(() => {
    _ = new_vendor()
    late = manager().post("/allowances", `{"vendor_id":1,"amount":5,"deadline":"2027-02-28"}`)
    expect late.text_at("code") == "past_deadline"
    unknown = manager().post("/allowances", `{"vendor_id":9,"amount":5,"deadline":"2027-03-01"}`)
    expect unknown.text_at("field") == "vendor_id"
  })
}
