import keys
import server/scenarios { day }
import ./sample { Listing, graded }
import ./scene {
  manager, new_inspector, new_product, new_unit, new_vendor, recover, regrade, run_plan, skip,
  with_server,
}

with scenarios
with Keys, keys.KeyChecks = scene.fake_keys()

const nothing = Figures {
  settled_units: 0,
  first_expected: 0,
  expected: 0,
  recovered: 0,
  difference: 0,
  open_units: 0,
  open_expected: 0,
}

fn figures_at(path: Str, place: Str) -> Figures {
  json.decode<Figures>(manager().get(path).json_at(place))
}

test "the report sets recovered money against the first and last plans, by product and reason" {
  with_server(() => {
    expect figures_at("/reports/recovery", "total") == nothing
    vendor_id = new_vendor()
    camera = new_product(vendor_id, Listing { shelf_slots: 9 })
    _ = new_product(vendor_id, Listing { sku: "never-returned" })
    drill = new_product(vendor_id, Listing { sku: "drill" })
    regraded = new_unit(camera, graded(:like_new), :changed_mind)
    corrected = new_unit(camera, graded(:used), :defective)
    _ = new_unit(camera, graded(:used), :defective)
    _ = run_plan()

    skip(day)
    _ = regrade(regraded, graded(:used))
    salvaged = new_unit(drill, graded(:broken), :defective)
    _ = run_plan()
    _ = new_unit(drill, graded(:used), :other)
    _ = (
      recover(regraded, 75),
      recover(corrected, 8),
      recover(corrected, 81.5),
      recover(salvaged, 2),
    )

    expect figures_at("/reports/recovery", "total") == Figures {
      settled_units: 3,
      first_expected: 180,
      expected: 160,
      recovered: 158.50,
      difference: -1.50,
      open_units: 2,
      open_expected: 80,
    }

    expect manager().get("/reports/recovery").text_at("by_reason.1.reason") == "defective"
    expect figures_at("/reports/recovery", "by_reason.1").recovered == 83.50

    path = "/reports/recovery/products"
    expect manager().get(path).int_at("items.size") == 2
    expect figures_at(path, "items.0.total").recovered == 156.50
    expect figures_at(path, "items.0.by_reason.0") == Figures {
      ..nothing,
      settled_units: 1,
      first_expected: 100,
      expected: 80,
      recovered: 75,
      difference: -5,
    }

    expect figures_at(path, "items.1.by_reason.1") == Figures { ..nothing, open_units: 1 }

    next = manager().get("{path}?limit=1").text_at("next")
    expect manager().get("{path}?after={next}").text_at("items.0.sku") == "drill"
    expect manager().get("{path}?from=2027-03-02").text_at("items.0.sku") == "drill"
    expect figures_at("/reports/recovery?from=2027-03-01&to=2027-03-01", "total").recovered
      == 156.50
    expect new_inspector("ann").get(path).status() == 403
  })
}
