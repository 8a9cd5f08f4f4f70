// The tables. `stet test` checks every statement in the program against them.
import server/db
import server/db_rules
import server/idempotency_sql

pub type Migrations {}

// At startup the server runs any of these that it hasn't run before. To change a table, add a step
// at the end, and never edit one that has run. For a rule that spans rows, such as a total, add a
// step from server/db_rules (`stet doc SQL-RULES.checked`).
pub Migrations is db.Schema {
  steps = [
    // Another app has another id, so neither starts on the other's database. Only change it if you
    // copy this project to begin a new app.
    db.app_id("f56cb454bf57abf5"),
    idempotency_sql.create_table,
    db.step(
      "create_account",
      """
        create table account (
          id bigserial primary key,
          name text not null,
          role text not null,
          token_hash bytea unique);
        insert into account (name, role) values ('admin', 'manager')
        """,
    ),
    db.step(
      "create_vendor",
      "create table vendor (id bigserial primary key, name text not null unique)",
    ),
    db.step(
      "create_center",
      """
        create table center (id bigint primary key check (id = 1));
        insert into center values (1)
        """,
    ),
    db.step(
      "create_product",
      """
        create table product (
          id bigserial primary key,
          sku text not null unique,
          name text not null,
          accessories text[] not null,
          vendor_id bigint not null references vendor,
          vendor_credit numeric(14, 2) not null,
          shelf_slots bigint not null,
          weekly_sales bigint not null,
          restock_like_new numeric(14, 2) not null,
          restock_used numeric(14, 2) not null,
          clearance_like_new numeric(14, 2) not null,
          clearance_used numeric(14, 2) not null,
          clearance_faulty numeric(14, 2) not null,
          weekly_drop_percent numeric(5, 2) not null,
          priced_on date not null)
        """,
    ),
    db.step(
      "create_unit",
      """
        create table unit (
          id bigint primary key,
          product_id bigint not null references product,
          reason text not null,
          received_on date not null,
          grade text not null,
          is_unsafe boolean not null,
          missing text[] not null,
          repair_hours numeric(8, 2));
        create index unit_by_product on unit (product_id, id);
        create table unit_event (
          id bigserial primary key,
          unit_id bigint not null references unit,
          at timestamptz not null,
          account_id bigint not null references account,
          event jsonb not null);
        create index unit_event_by_unit on unit_event (unit_id, id)
        """,
    ),
    db_rules.on_update("unsafe_stays_unsafe", "unit", "new.is_unsafe or not old.is_unsafe"),
    db.step(
      "create_allowance",
      """
        create table allowance (
          id bigserial primary key,
          vendor_id bigint not null references vendor,
          amount numeric(14, 2) not null,
          deadline date not null)
        """,
    ),
    db.step(
      "create_bench_week",
      "create table bench_week (week date primary key, hours numeric(8, 2) not null)",
    ),
    db.step(
      "add_routing",
      """
        alter table unit
          add column stage text not null default 'waiting',
          add column destination text,
          add column expected numeric(14, 2),
          add column allowance_id bigint references allowance,
          add column week date,
          add column first_expected numeric(14, 2),
          add constraint unsafe_is_not_for_sale
            check (not is_unsafe or destination is null or destination in ('vendor', 'scrap'));
        create index unit_by_stage on unit (stage, destination, id);
        create index unit_by_allowance on unit (allowance_id) where allowance_id is not null;
        create index unit_by_week on unit (week) where week is not null
        """,
    ),
    db.step(
      "add_spent_hours",
      """
        alter table bench_week add column spent_hours numeric(8, 2) not null default 0;
        create index unit_on_shelf on unit (product_id)
          where stage = 'routed' and destination = 'restock'
        """,
    ),
    db_rules.always(
      "returns_fit_allowance",
      "allowance",
      "amount >= (select coalesce(sum(expected), 0) from unit where unit.allowance_id = allowance.id)",
    ),
    db_rules.always(
      "repairs_fit_bench",
      "bench_week",
      """
        hours >= spent_hours + (
          select coalesce(sum(repair_hours), 0) from unit
          where unit.week = bench_week.week and unit.destination = 'repair')
        """,
    ),
    db.step(
      "add_recovery",
      "alter table unit add column shipped_on date, add column recovered numeric(14, 2)",
    ),
    db_rules.always(
      "returns_ship_in_time",
      "allowance",
      """
        not exists (
          select 1 from unit
          where unit.allowance_id = allowance.id and unit.shipped_on > allowance.deadline)
        """,
    ),
    db.step(
      "add_lending",
      """
        alter table unit
          add column lent text[] not null default array[]::text[],
          add column borrowed text[] not null default array[]::text[]
        """,
    ),
    db.step(
      "create_borrowing",
      """
        create table borrowing (
          id bigserial primary key,
          accessory text not null,
          donor_id bigint not null references unit,
          recipient_id bigint not null references unit,
          at timestamptz not null,
          constraint lent_once unique (donor_id, accessory));
        create index unit_in_scrap on unit (product_id, id)
          where stage = 'routed' and destination = 'scrap'
        """,
    ),
    db_rules.on_insert(
      "lent_accessory_is_removed",
      "borrowing",
      """
        exists (
          select 1 from unit
          where unit.id = new.donor_id and unit.destination = 'scrap'
            and new.accessory = any (unit.missing) and new.accessory <> all (unit.borrowed))
        """,
    ),

    // The totals above would miss a routing that left out its allowance, its amount or its hours.
    db.step(
      "add_routing_checks",
      """
        alter table unit
          add constraint return_has_allowance
            check ((destination is not distinct from 'vendor') = (allowance_id is not null)) not valid,
          add constraint routing_has_amount
            check ((destination is null) = (expected is null) and expected >= 0) not valid,
          add constraint destination_suits_unit check (case
            when destination is null or destination = 'vendor' then true
            when destination in ('restock', 'hold_for_shelf')
              then grade in ('like_new', 'used') and cardinality(missing) = 0
            when destination in ('repair', 'hold_for_bench')
              then grade = 'faulty' and coalesce(repair_hours, 0) > 0
            when destination = 'clearance' then grade <> 'broken'
            when destination = 'scrap' then is_unsafe or grade in ('faulty', 'broken')
            else false end) not valid,
          add constraint stage_fits_routing check (
            (stage in ('waiting', 'recalled')) = (destination is null)
            and (stage = 'settled') = (recovered is not null)
            and (stage <> 'shipped' or destination = 'vendor')
            and (stage <> 'settled' or destination in ('restock', 'clearance', 'scrap', 'vendor'))
            and (stage in ('shipped', 'settled') and destination = 'vendor') = (shipped_on is not null)
          ) not valid
        """,
    ),
    db.step(
      "validate_routing_checks",
      """
        alter table unit
          validate constraint return_has_allowance,
          validate constraint routing_has_amount,
          validate constraint destination_suits_unit,
          validate constraint stage_fits_routing
        """,
    ),

    // So the rules about updates see every routing.
    db_rules.on_insert("unit_arrives_waiting", "unit", "new.stage = 'waiting'"),
    db_rules.on_update("unit_keeps_product", "unit", "new.product_id = old.product_id"),
    db_rules.on_update("product_keeps_vendor", "product", "new.vendor_id = old.vendor_id"),
    db_rules.on_update("allowance_keeps_vendor", "allowance", "new.vendor_id = old.vendor_id"),

    // A return keeps its amount if the credit changes later, so this is about when it's routed.
    db_rules.on_update(
      "return_is_on_its_terms",
      "unit",
      """
        new.allowance_id is null
        or (new.allowance_id is not distinct from old.allowance_id and new.expected = old.expected)
        or exists (
          select 1 from allowance, product
          where allowance.id = new.allowance_id and product.id = new.product_id
            and allowance.vendor_id = product.vendor_id and new.expected = product.vendor_credit)
        """,
    ),
    db_rules.on_update(
      "departure_is_final",
      "unit",
      """
        old.stage not in ('shipped', 'settled') or (
          new.stage in (old.stage, 'settled')
          and new.destination = old.destination and new.expected = old.expected
          and new.allowance_id is not distinct from old.allowance_id
          and new.shipped_on is not distinct from old.shipped_on)
        """,
    ),
    db_rules.always(
      "repair_has_bench_week",
      "unit",
      """
        destination is distinct from 'repair'
        or exists (select 1 from bench_week where bench_week.week = unit.week)
        """,
    ),
    db_rules.on_update(
      "spent_hours_stay_spent",
      "bench_week",
      "new.week = old.week and new.spent_hours >= old.spent_hours",
    ),
    db_rules.on_delete("worked_week_is_kept", "bench_week", "old.spent_hours = 0"),

    // A lent accessory stays off its donor until that borrows another. The two lists that say so
    // have to match the borrowings, which are final.
    db.step(
      "add_lending_check",
      "alter table unit add constraint lent_stays_missing check (lent <@ (missing || borrowed)) not valid",
    ),
    db.step("validate_lending_check", "alter table unit validate constraint lent_stays_missing"),
    db.step(
      "index_borrowing_by_recipient",
      "create index concurrently if not exists borrowing_by_recipient on borrowing (recipient_id)",
    ),
    db_rules.always(
      "trades_match_borrowings",
      "unit",
      """
        lent <@ array(select accessory from borrowing where borrowing.donor_id = unit.id)
        and borrowed <@ array(select accessory from borrowing where borrowing.recipient_id = unit.id)
        and not exists (
          select 1 from borrowing
          where borrowing.donor_id = unit.id and borrowing.accessory <> all (unit.lent))
        and not exists (
          select 1 from borrowing
          where borrowing.recipient_id = unit.id and borrowing.accessory <> all (unit.borrowed))
        """,
    ),
    db_rules.on_update("borrowing_is_final", "borrowing", "false"),
    db_rules.on_delete("borrowing_is_kept", "borrowing", "false"),
    db_rules.on_insert(
      "loan_is_safe_and_fits",
      "borrowing",
      """
        exists (
          select 1 from unit donor, unit recipient
          where donor.id = new.donor_id and recipient.id = new.recipient_id
            and not donor.is_unsafe and donor.product_id = recipient.product_id
            and new.accessory <> all (recipient.missing))
        """,
    ),
    db_rules.on_update(
      "unsafe_donor_recalls",
      "unit",
      """
        old.is_unsafe or not new.is_unsafe or not exists (
          select 1 from borrowing, unit recipient
          where borrowing.donor_id = new.id and recipient.id = borrowing.recipient_id
            and recipient.stage in ('waiting', 'routed'))
        """,
    ),

    // A manager may cut a shelf below what it holds, so this is about each unit that joins it. It
    // doesn't read the unit's id, so a plan's units of one product share one count.
    db_rules.on_update(
      "restocks_fit_shelf",
      "unit",
      """
        new.stage <> 'routed' or new.destination <> 'restock'
        or (old.stage = 'routed' and old.destination = 'restock')
        or exists (
          select 1 from product
          where product.id = new.product_id and product.shelf_slots >= (
            select count(*) from unit
            where unit.product_id = new.product_id
              and unit.stage = 'routed' and unit.destination = 'restock'))
        """,
    ),

    // The first manager's one token is ADMIN_TOKEN, so changing that has to shut out everyone else.
    db.step(
      "admin_has_no_stored_token",
      """
        update account set token_hash = null where id = 1;
        alter table account
          add constraint admin_has_no_stored_token check (id <> 1 or token_hash is null)
        """,
    ),

    // A recalled accessory is missing until it's replaced. Earlier recalls are left as they were.
    db.step(
      "add_to_replace",
      """
        alter table unit
          add column to_replace text[] not null default array[]::text[],
          add constraint recalled_stays_missing check (to_replace <@ missing) not valid
        """,
    ),
    db.step("validate_to_replace", "alter table unit validate constraint recalled_stays_missing"),
    db_rules.on_update(
      "recall_reaches_accessory",
      "unit",
      """
        old.is_unsafe or not new.is_unsafe or not exists (
          select 1 from borrowing, unit recipient
          where borrowing.donor_id = new.id and recipient.id = borrowing.recipient_id
            and recipient.stage not in ('shipped', 'settled')
            and borrowing.accessory <> all (recipient.to_replace))
        """,
    ),

    // A unit that's already held has no limit until a plan holds it again.
    db.step(
      "add_hold_limit",
      """
        alter table unit
          add column hold_limit date,
          add constraint hold_ends_by_limit check (
            hold_limit is null or destination is null
            or destination not in ('hold_for_shelf', 'hold_for_bench')
            or (week is not null and week <= hold_limit)) not valid
        """,
    ),
    db.step("validate_hold_limit", "alter table unit validate constraint hold_ends_by_limit"),
    db_rules.on_update(
      "hold_limit_is_kept",
      "unit",
      """
        old.hold_limit is null or new.hold_limit is not distinct from old.hold_limit
        or (new.hold_limit is null and old.destination = 'repair' and new.stage = 'waiting')
        """,
    ),

    // No unit that's already routed counts as started.
    db.step(
      "add_started_on",
      """
        alter table unit
          add column started_on date,
          add constraint only_work_is_started check (
            started_on is null or coalesce(destination in ('repair', 'vendor'), false)) not valid
        """,
    ),
    db.step("validate_started_on", "alter table unit validate constraint only_work_is_started"),

    // A rule can't see how many hours were spent before, so it only checks that there are enough.
    db_rules.on_update(
      "started_repair_keeps_hours",
      "unit",
      """
        old.started_on is null or old.destination <> 'repair'
        or (new.started_on = old.started_on and new.destination = 'repair'
          and new.week = old.week and new.repair_hours = old.repair_hours)
        or (new.destination is null and exists (
          select 1 from bench_week
          where bench_week.week = old.week and bench_week.spent_hours >= old.repair_hours))
        """,
    ),

    // A unit's product can be corrected, if it's left with nothing that was planned for the old
    // one. So the rules about updates still see every routing.
    db_rules.on_update(
      "new_product_starts_afresh",
      "unit",
      "new.product_id = old.product_id or (new.destination is null and new.first_expected is null)",
    ),
    db_rules.drop("unit_keeps_product"),

    // A corrected unit can't lack what its product doesn't come with, even if it lent that or it
    // was recalled. `unlisted` has those names, and is a Unit's `foreign_to_product`.
    db.step(
      "add_unlisted",
      """
        alter table unit
          add column unlisted text[] not null default array[]::text[],
          drop constraint lent_stays_missing,
          add constraint lent_stays_missing
            check (lent <@ (missing || borrowed || unlisted)) not valid,
          drop constraint recalled_stays_missing,
          add constraint recalled_stays_missing check (to_replace <@ (missing || unlisted)) not valid
        """,
    ),
    db.step(
      "validate_unlisted",
      """
        alter table unit
          validate constraint lent_stays_missing, validate constraint recalled_stays_missing
        """,
    ),
    db_rules.always(
      "product_lacks_unlisted",
      "unit",
      """
        cardinality(unlisted) = 0 or not exists (
          select 1 from product
          where product.id = unit.product_id and product.accessories && unit.unlisted)
        """,
    ),

    // An inspection may find the accessory there after all, so this is about when it's corrected.
    db_rules.on_update(
      "correction_voids_loan",
      "unit",
      """
        new.product_id = old.product_id or not exists (
          select 1 from borrowing, unit recipient
          where borrowing.donor_id = new.id and recipient.id = borrowing.recipient_id
            and borrowing.accessory = any (new.unlisted) and borrowing.accessory <> all (old.unlisted)
            and recipient.stage not in ('shipped', 'settled')
            and borrowing.accessory <> all (recipient.missing || recipient.unlisted)
            and not exists (
              select 1 from borrowing later
              where later.recipient_id = recipient.id and later.accessory = borrowing.accessory
                and later.id > borrowing.id))
        """,
    ),
  ]
}
