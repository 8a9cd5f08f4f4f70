// Writes straight to the database, as a faulty route or another program might.
import keys
import sql
import tasks
import server/db { Db }
import server/scenarios
import server/test_db
import ./main
import ./sample { Listing, graded }
import ./scene {
  manager, new_allowance, new_product, new_unit, new_vendor, recover, regrade, run_plan, set_bench,
  stock_center, with_server,
}

with scenarios
with Keys, keys.KeyChecks = scene.fake_keys()

// Returns the failure's words, which name the rule.
fn refusal_of(statement: sql.Statement) -> Text {
  with db.Pool = db.new_pool(), Db = test_db.of_scene() {
    db.transaction(tx => tx.execute(statement)) catch e { return e.operator_message() }
  }

  "it was saved"
}

fn breaks(rule: Str, statement: sql.Statement) -> Bool { refusal_of(statement).contains(rule) }
fn is_saved(statement: sql.Statement) -> Bool { refusal_of(statement) == "it was saved" }

// Units 1 to 4 are routed to the vendor, the bench, scrap and the shelf. Unit 5 works, and waits.
fn with_planned_center(steps: fn()) {
  with_server(() => {
    expect stock_center("cam") == [1, 2, 3, 4]
    _ = (run_plan(), new_unit(1, graded(:used)))
    steps()
  })
}

test "the database itself refuses a write that breaks a rule" {
  with_planned_center(() => {
    _ = manager().post("/units/1/shipment", "")

    expect breaks("unsafe_is_not_for_sale", "update unit set is_unsafe = true where id = 4")
    expect breaks("unsafe_stays_unsafe", "update unit set is_unsafe = false where id = 1")
    expect breaks("returns_fit_allowance", "update unit set expected = 50.01 where id = 1")
    expect breaks("returns_fit_allowance", "update allowance set amount = 49.99")
    expect breaks("returns_ship_in_time", "update unit set shipped_on = '2027-03-06' where id = 1")
    expect breaks("repairs_fit_bench", "update unit set repair_hours = 1.01 where id = 2")
    expect breaks("repairs_fit_bench", "update bench_week set spent_hours = 0.01")
    expect breaks(
      "lent_once",
      """
        insert into borrowing (accessory, donor_id, recipient_id, at) values ('cable', 3, 2, now())
        """,
    )
    expect breaks(
      "lent_accessory_is_removed",
      """
        insert into borrowing (accessory, donor_id, recipient_id, at) values ('charger', 3, 2, now())
        """,
    )
  })
}

test "the database counts every return, against its own vendor and at its product's credit" {
  with_planned_center(() => {
    expect new_allowance(new_vendor("Bolt"), 500, "2027-03-05") == 2
    expect new_allowance(1, 500, "2027-03-05") == 3

    expect breaks("return_has_allowance", "update unit set allowance_id = null where id = 1")
    expect breaks("return_has_allowance", "update unit set allowance_id = 3 where id = 4")
    expect breaks("routing_has_amount", "update unit set expected = null where id = 1")
    expect breaks("routing_has_amount", "update unit set expected = -1 where id = 1")
    expect breaks("return_is_on_its_terms", "update unit set allowance_id = 2 where id = 1")
    expect breaks("return_is_on_its_terms", "update unit set expected = 49.99 where id = 1")
    expect breaks("allowance_keeps_vendor", "update allowance set vendor_id = 2 where id = 1")
    expect breaks("product_keeps_vendor", "update product set vendor_id = 2")
    expect is_saved("update unit set allowance_id = 3 where id = 1")

    // It ships for what was claimed, though the credit has since changed.
    expect manager().patch("/products/1", `{"vendor_credit":70}`).status() == 200
    expect breaks("stage_fits_routing", "update unit set stage = 'shipped' where id = 1")
    expect manager().post("/units/1/shipment", "").json_at("expected") == "50.00"
    expect breaks(
      "departure_is_final",
      "update unit set stage = 'routed', shipped_on = null where id = 1",
    )
    expect breaks("departure_is_final", "update unit set shipped_on = '2027-03-02' where id = 1")
  })
}

test "the database counts every repair, against a week that has hours" {
  with_planned_center(() => {
    expect breaks("repair_has_bench_week", "update unit set week = '2027-03-08' where id = 2")
    expect breaks("repair_has_bench_week", "update unit set week = null where id = 2")
    expect breaks("repair_has_bench_week", "delete from bench_week")
    expect breaks("destination_suits_unit", "update unit set repair_hours = null where id = 2")
    expect breaks("destination_suits_unit", "update unit set repair_hours = -1 where id = 2")

    _ = set_bench("2027-03-08", 1)
    expect is_saved("update unit set week = '2027-03-08' where id = 2")
    _ = regrade(2, graded(:used))
    expect breaks("spent_hours_stay_spent", "update bench_week set spent_hours = 0")
    expect breaks("worked_week_is_kept", "delete from bench_week where week = '2027-03-08'")
  })
}

test "the database keeps a started repair at the bench, until its hours are spent" {
  with_planned_center(() => {
    _ = (scene.start_work(2, "repair"), set_bench("2027-03-08", 1))
    expect breaks("only_work_is_started", "update unit set started_on = '2027-03-01' where id = 4")
    expect breaks("only_work_is_started", "update unit set started_on = '2027-03-01' where id = 5")

    rule = "started_repair_keeps_hours"
    expect breaks(rule, "update unit set started_on = null where id = 2")
    expect breaks(rule, "update unit set week = '2027-03-08' where id = 2")
    expect breaks(rule, "update unit set repair_hours = 0.5 where id = 2")
    expect breaks(rule, """
      update unit set stage = 'waiting', destination = null, expected = null, week = null, started_on = null
      where id = 2
      """)
  })
}

test "the database refuses a routing that doesn't suit its unit" {
  with_planned_center(() => {
    expect new_product(1, Listing { sku: "drill" }) == 2
    expect breaks("destination_suits_unit", "update unit set grade = 'broken' where id = 4")
    expect breaks(
      "destination_suits_unit",
      "update unit set missing = array['charger'] where id = 4",
    )
    expect breaks("destination_suits_unit", "update unit set destination = 'scrap' where id = 4")
    expect breaks(
      "destination_suits_unit",
      "update unit set destination = 'clearance' where id = 3",
    )
    expect breaks("stage_fits_routing", "update unit set stage = 'recalled' where id = 4")
    expect breaks("stage_fits_routing", "update unit set recovered = 5 where id = 5")
    expect breaks("new_product_starts_afresh", "update unit set product_id = 2 where id = 1")
    expect breaks(
      "unit_arrives_waiting",
      """
        insert into unit (id, product_id, reason, received_on, grade, is_unsafe, missing, stage, destination, expected)
        values (6, 1, 'other', '2027-03-01', 'used', false, array[]::text[], 'routed', 'clearance', 30)
        """,
    )
    expect is_saved("update unit set destination = 'clearance' where id = 4")
  })
}

fn unrouting_as_product_2(id: Int, first_expected: Int? = none) -> sql.Statement {
  """
    update unit set product_id = 2, first_expected = {first_expected}::bigint,
      stage = 'waiting', destination = null, expected = null, allowance_id = null, shipped_on = null
    where id = {id}
    """
}

test "the database lets a unit change product only if it's here, and keeps nothing of its plan" {
  with_planned_center(() => {
    expect new_product(1, Listing { sku: "drill" }) == 2
    rule = "new_product_starts_afresh"
    expect breaks(rule, "update unit set product_id = 2, first_expected = null where id = 4")
    expect breaks(rule, unrouting_as_product_2(4, first_expected: 100))
    expect is_saved(unrouting_as_product_2(4))

    expect manager().post("/units/1/shipment", "").status() == 200
    expect breaks("departure_is_final", unrouting_as_product_2(1))
  })
}

test "the database keeps a hold within its limit, until the unit is back from the bench" {
  with_planned_center(() => {
    expect is_saved("""
      update unit set stage = 'routed', destination = 'hold_for_shelf', expected = 72,
        week = '2027-04-26', hold_limit = '2027-04-26'
      where id = 5
      """)
    expect breaks("hold_ends_by_limit", "update unit set week = '2027-05-03' where id = 5")
    expect breaks("hold_ends_by_limit", "update unit set week = null where id = 5")
    expect breaks("hold_limit_is_kept", "update unit set hold_limit = '2027-05-03' where id = 5")
    expect breaks("hold_limit_is_kept", "update unit set hold_limit = null where id = 5")

    expect is_saved("update unit set hold_limit = '2027-04-26' where id = 2")
    expect breaks("hold_limit_is_kept", "update unit set hold_limit = null where id = 2")
    expect not regrade(2, graded(:used)).contains("hold_limit")
  })
}

test "the database keeps a lent accessory off its donor" {
  with_planned_center(() => {
    expect breaks("lent_stays_missing", "update unit set missing = array[]::text[] where id = 3")
    expect breaks(
      "trades_match_borrowings",
      "update unit set missing = array[]::text[], lent = array[]::text[] where id = 3",
    )
    expect breaks(
      "trades_match_borrowings",
      "update unit set missing = array[]::text[], borrowed = lent where id = 3",
    )
    expect breaks(
      "trades_match_borrowings",
      "update unit set borrowed = array[]::text[] where id = 4",
    )
    expect breaks(
      "trades_match_borrowings",
      "update unit set missing = array['cable'], lent = array['cable'] where id = 5",
    )
    expect breaks("borrowing_is_final", "update borrowing set at = at + interval '1 day'")
    expect breaks(
      "borrowing_is_kept",
      """
        with gone as (delete from borrowing)
        update unit set missing = array[]::text[], lent = array[]::text[], borrowed = array[]::text[]
        """,
    )
    expect breaks("unsafe_donor_recalls", "update unit set is_unsafe = true where id = 3")
  })
}

test "the database keeps an unsafe donor's accessory out of the unit that borrowed it" {
  with_planned_center(() => {
    expect breaks(
      "recall_reaches_accessory",
      """
        with recipient as (
          update unit set stage = 'recalled', destination = null, expected = null where id = 4
        )
        update unit set is_unsafe = true where id = 3
        """,
    )

    expect regrade(3, sample.unsafe(:broken)).status() == 200
    expect breaks(
      "recalled_stays_missing",
      "update unit set missing = array[]::text[] where id = 4",
    )
  })
}

test "the database lets a unit do without an accessory only if its product doesn't come with it" {
  with_planned_center(() => {
    expect new_product(1, Listing { sku: "lamp", accessories: [] }) == 2
    expect regrade(3, sample.unsafe(:broken)).status() == 200

    // Unit 3 has lent its cable, and unit 4's is recalled.
    (id, rule) = (each(3, 4), "product_lacks_unlisted")
    expect breaks(
      rule,
      "update unit set missing = array[]::text[], unlisted = array['cable'] where id = {id}",
    )

    expect scene.correct(id, 2).json_at("condition.missing") == "[]"
    expect breaks(rule, "update unit set product_id = 1 where id = {id}")
    expect breaks(rule, "update product set accessories = array['cable'] where id = 2")
    expect breaks(
      if id == 3 { "lent_stays_missing" } else { "recalled_stays_missing" },
      "update unit set product_id = 1, unlisted = array[]::text[] where id = {id}",
    )
  })
}

test "the database lets no unit keep an accessory that its donor turns out not to come with" {
  with_planned_center(() => {
    expect new_product(1, Listing { sku: "lamp", accessories: [] }) == 2
    expect breaks(
      "correction_voids_loan",
      """
        update unit set product_id = 2, missing = array[]::text[], unlisted = array['cable'],
          stage = 'waiting', destination = null, expected = null, first_expected = null
        where id = 3
        """,
    )
  })
}

test "a donor that's found to work after all can borrow what it lent" {
  with_planned_center(() => {
    expect manager().patch("/products/1", `{"shelf_slots":9}`).status() == 200
    _ = (regrade(3, graded(:like_new)), new_unit(1, graded(:broken)))
    expect run_plan().json_at("borrowings")
      == `[{"accessory":"cable","donor_id":6,"recipient_id":3}]`
    expect scene.destination(3) == "restock"
  })
}

// Has unit 3 lend its charger, and records that on both units.
fn charger_loan(to: Int, is_unsafe: Bool = false, is_fitted: Bool = true) -> sql.Statement {
  """
    with donor as (
      update unit set missing = array['cable', 'charger'], lent = array['cable', 'charger'], is_unsafe = {is_unsafe}
      where id = 3
    ), recipient as (
      update unit set borrowed = array['charger'], missing = case when {is_fitted} then array[]::text[] else missing end
      where id = {to}
    )
    insert into borrowing (accessory, donor_id, recipient_id, at) values ('charger', 3, {to}, now())
    """
}

test "the database lets only a safe unit lend, and only to its own product" {
  with_planned_center(() => {
    drill = new_unit(new_product(1, Listing { sku: "drill" }), graded(:used, ["charger"]))
    camera = new_unit(1, graded(:used, ["charger"]))
    expect breaks("loan_is_safe_and_fits", charger_loan(to: drill))
    expect breaks("loan_is_safe_and_fits", charger_loan(to: camera, is_unsafe: true))
    expect breaks("loan_is_safe_and_fits", charger_loan(to: camera, is_fitted: false))
    expect is_saved(charger_loan(to: camera))
  })
}

fn restocking(ids: [Int]) -> sql.Statement {
  "update unit set stage = 'routed', destination = 'restock', expected = 80 where id = any({ids})"
}

test "the database lets a unit join a shelf only if there's room, even after the shelf is cut" {
  with_planned_center(() => {
    expect new_unit(1, graded(:used)) == 6
    expect breaks("restocks_fit_shelf", restocking([5, 6]))
    expect is_saved(restocking([5]))
    expect breaks("restocks_fit_shelf", restocking([6]))

    // What's already there may stay, but the first sale makes no room.
    expect manager().patch("/products/1", `{"shelf_slots":1}`).status() == 200
    expect is_saved(restocking([5]))
    expect recover(4, 100).status() == 200
    expect breaks("restocks_fit_shelf", restocking([6]))
    expect recover(5, 80).status() == 200
    expect is_saved(restocking([6]))
  })
}

test "two writers that don't take the center's lock can't both have the last slot" {
  with_planned_center(() => {
    expect new_unit(1, graded(:used)) == 6
    saved = simulate(only: [], () => tasks.map_index(2, at => is_saved(restocking([5 + at]))))
    expect saved.count(each => each) == 1
    expect manager().get("/units?destination=restock").int_at("items.size") == 2
  })
}

// ## Data that older builds wrote

test "the database keeps no token for the first manager, even one that an older build issued" {
  older = Migrations.steps[..3]  // These end with the accounts' table.
  issued: Sql = "update account set token_hash = sha256('old') where id = 1"
  test_db.run(main.main, older, inserts: [issued], () => {
    expect scene.with_token("bob", "old").get("/accounts").status() == 401
    expect breaks("admin_has_no_stored_token", "update account set token_hash = sha256('new')")
  })
}

// Starts on what was saved before recalls reached accessories, and before holds had limits.
fn with_older_data(inserts: [Sql], steps: fn()) {
  test_db.run(main.main, Migrations.steps[..40], inserts: inserts, steps)
}

const older_camera: Sql = """
  insert into vendor (name) values ('Acme');
  insert into product values
    (1, 'cam', 'Camera', array['charger'], 1, 50, 1, 1, 100, 80, 40, 30, 10, 10, '2027-03-01');
  insert into unit (id, product_id, reason, received_on, grade, is_unsafe, missing) values
    (1, 1, 'other', '2027-01-04', 'used', false, array[]::text[]),
    (2, 1, 'other', '2027-01-04', 'like_new', false, array[]::text[])
  """

// Unit 2 lends its charger to unit 1, and is then marked unsafe.
const older_recall: Sql = """
  with recipient as (update unit set borrowed = array['charger'] where id = 1), donor as (
    update unit set grade = 'broken', missing = array['charger'], lent = array['charger'],
      stage = 'routed', destination = 'scrap', expected = 0
    where id = 2)
  insert into borrowing (accessory, donor_id, recipient_id, at) values ('charger', 2, 1, now());
  with recipient as (update unit set stage = 'recalled' where id = 1)
  update unit set is_unsafe = true where id = 2
  """

test "an older build's recall is listed, and its unit is left as it is" {
  with_older_data([older_camera, older_recall], () => {
    expect manager().get("/recalls").int_at("items.0.recipient_id") == 1
    expect regrade(2, sample.unsafe(:broken)).status() == 200
    expect scene.show(1).text_at("stage") == "recalled"
    expect regrade(1, graded(:used)).json_at("condition.missing") == "[]"
  })
}

test "an older build's recall also lasts until an inspection finds the charger gone" {
  with_older_data([older_camera, older_recall], () => {
    expect regrade(1, graded(:used)).text_at("stage") == "recalled"
    expect regrade(1, graded(:used, ["charger"])).text_at("stage") == "waiting"
  })
}

test "an older build's recall outlasts a correction, and so does its loan" {
  drill: Sql = """
    insert into product values
      (2, 'drill', 'Drill', array['charger'], 1, 50, 1, 1, 100, 80, 40, 30, 10, 10, '2027-03-01')
    """
  with_older_data([older_camera, drill, older_recall], () => {
    expect scene.correct(1, 2).text_at("stage") == "recalled"
    expect scene.correct(2, 2).json_at("condition.missing") == `["charger"]`
  })
}

// Unit 2 fills the shelf, and unit 1 has been held behind it since January.
const older_hold: Sql = """
  update unit set stage = 'routed', destination = 'restock', expected = 100, first_expected = 100
  where id = 2;
  update unit set stage = 'routed', destination = 'hold_for_shelf', expected = 72,
    first_expected = 80, week = '2027-03-08'
  where id = 1
  """

test "an older build's hold has no limit until the next plan, even if that only keeps it" {
  with_older_data([older_camera, older_hold], () => {
    expect not scene.show(1).contains("hold_limit")
    expect run_plan().text_at("decisions.0.week") == "2027-03-08"
    expect scene.show(1).text_at("hold_limit") == "2027-04-26"
    expect scene.event_types(1).is_empty()
  })
}

const older_return: Sql = """
  insert into allowance (vendor_id, amount, deadline) values (1, 50, '2027-03-05');
  update unit set stage = 'routed', destination = 'vendor', allowance_id = 1, expected = 50,
    first_expected = 50
  where id = 2
  """

test "an older build's return isn't started, so a replan can move it" {
  with_older_data([older_camera, older_return], () => {
    expect manager().get("/units?started=false").int_at("items.size") == 2
    expect manager().post("/replans", "").text_at("decisions.1.was.destination") == "vendor"
  })
}
