#!/usr/bin/env python3
"""Runs two copies of the built server on one database, with a backlog that's larger than a plan.

It's made to be the planner's hardest case: nearly every unit is repairable in any week, most lack
accessories, and everything is scarce. Both copies plan at once while units are marked unsafe, and
the rules are then checked from the units that the server lists, and again after both copies replan.
Then every donor is marked unsafe. Last, the units that have lent or borrowed are corrected, during
a plan.
"""
import collections
import random

from center import (
    ACCESSORIES, PLAN_SIZE, add_allowance, add_product, add_vendor, faulty, graded, new_unit, receive, set_bench)
from harness import call, list_all, timed, with_servers

UNITS, MARKED, PRODUCTS = 5200, 10, 40
BENCH_HOURS, ALLOWANCE, SHELF_SLOTS = 300, 20000, 15


def set_up(rng, pool):
    set_bench(range(10), BENCH_HOURS)
    vendors = [add_vendor(f"vendor {n}") for n in range(3)]
    for vendor in vendors:
        add_allowance(ALLOWANCE, vendor)

    products = []
    for n in range(PRODUCTS):
        price = rng.randrange(50, 500)
        products.append(add_product(
            f"sku-{n}", vendor_id=rng.choice(vendors), vendor_credit=price // 3, shelf_slots=SHELF_SLOTS,
            prices={
                "restock_like_new": price, "restock_used": price * 4 // 5,
                "clearance_like_new": price // 3, "clearance_used": price // 4,
                "clearance_faulty": price // 20, "weekly_drop_percent": rng.randrange(4),
            },
        ))

    units = [new_unit(
        product_id=rng.choice(products),
        reason=rng.choice(["defective", "changed_mind"]),
        condition=faulty(rng.randrange(1, 17) / 4, rng.sample(ACCESSORIES, rng.randrange(6))),
    ) for _ in range(UNITS)]

    # These are to be marked unsafe. They can't lend or borrow, so that leaves their accessories alone.
    for unit in units[:MARKED]:
        unit["condition"] = graded("like_new")
    return receive(pool, units)


def check_rules(received, marked):
    units = {unit["id"]: unit for unit in list_all("/units")}
    assert len(units) == UNITS and all(unit["stage"] == "routed" for unit in units.values())
    assert all(units[id]["destination"] in ("vendor", "scrap") for id in marked)

    hours, credit = collections.Counter(), collections.Counter()
    for unit in units.values():
        if unit["destination"] == "repair":
            hours[unit["week"]] += unit["condition"]["repair_hours"]
        if unit["destination"] == "vendor":
            credit[unit["allowance_id"]] += unit["expected"]
    assert 0.9 * BENCH_HOURS < max(hours.values()) <= BENCH_HOURS, hours
    assert all(0.9 * ALLOWANCE < amount <= ALLOWANCE for amount in credit.values()), credit
    assert len(credit) == 3

    held = [unit for unit in units.values() if unit["destination"].startswith("hold_")]
    assert held and all(unit["week"] <= unit["hold_limit"] for unit in held)

    def count_missing(some):
        return collections.Counter(
            (unit["product_id"], name) for unit in some for name in unit["condition"]["missing"])

    assert count_missing(units.values()) == count_missing(received), "an accessory was made or lost"
    lent = [(each["donor_id"], each["accessory"]) for each in list_all("/borrowings")]
    assert lent and len(lent) == len(set(lent))
    assert all(name in units[id]["condition"]["missing"] for id, name in lent)

    report = timed("report", lambda: call("GET", "/reports/recovery/products"))
    assert sum(line["total"]["open_expected"] for line in report["items"]) == sum(
        unit["expected"] for unit in units.values())


def recall_everything(pool):
    """Half of the donors are disposed of first. Some had borrowed before a later plan scrapped them."""
    borrowings = list_all("/borrowings")
    assert list_all("/recalls") == []
    donors = sorted({each["donor_id"] for each in borrowings})
    disposed = set(donors[::2])
    list(pool.map(lambda id: call("PUT", f"/units/{id}/recovery", {"amount": 0}), disposed))

    unsafe = {**graded("broken"), "is_unsafe": True}
    timed(f"marking {len(donors)} donors", lambda: list(pool.map(
        lambda id: call("POST", f"/units/{id}/inspections", unsafe, id % 2), donors)))

    recalls = timed(f"listing {len(borrowings)} recalls", lambda: list_all("/recalls"))
    assert [each["id"] for each in recalls] == [each["id"] for each in borrowings]
    units = {unit["id"]: unit for unit in list_all("/units")}
    for each in recalls:
        recipient = units[each["recipient_id"]]
        assert each["recipient_stage"] == recipient["stage"]
        assert recipient["id"] in donors or recipient["stage"] == "recalled"
        assert recipient["id"] in disposed or each["accessory"] in recipient["condition"]["missing"]


def correct_traders(pool):
    """Their new product has half of the old accessories, and ten more with the longest names."""
    extras = [f"{n}".rjust(40, "x") for n in range(10)]
    accessories = ACCESSORIES[:10] + extras
    like = call("GET", "/products/1")
    terms = {key: like[key] for key in ("name", "vendor_id", "vendor_credit", "shelf_slots", "weekly_sales", "prices")}
    product = add_product("right", accessories=accessories, **terms)

    traders = [
        unit for unit in list_all("/units") if (unit["lent"] or unit["borrowed"]) and unit["stage"] != "settled"]

    def correct(unit):
        said = accessories if unit["id"] % 3 == 0 else []
        after = call(
            "POST", f"/units/{unit['id']}/correction", {"product_id": product, "missing": said}, unit["id"] % 2)

        # Every donor is unsafe, so all that it borrowed is recalled.
        gone = set(unit["lent"] + unit["borrowed"]) & set(accessories)
        assert after["condition"]["missing"] == sorted(gone | set(said)), (unit, after)
        assert after["stage"] == ("recalled" if unit["stage"] == "recalled" else "waiting")

    plan = pool.submit(call, "POST", "/plans")
    timed(f"correcting {len(traders)} units", lambda: list(pool.map(correct, traders)))
    plan.result()
    call("POST", "/plans")

    counts = {
        line["product_id"]: line["total"]["open_units"] + line["total"]["settled_units"]
        for line in list_all("/reports/recovery/products")}
    assert traders and counts[product] == len(traders) and sum(counts.values()) == UNITS


def run(pool):
    received = timed("receiving", lambda: set_up(random.Random(1), pool))

    preview = timed("preview", lambda: call("GET", "/plans/preview"))
    assert len(preview["decisions"]) == PLAN_SIZE and preview["units_left_out"] == UNITS - PLAN_SIZE
    print("expected:", preview["expected"])

    plans = [pool.submit(call, "POST", "/plans", None, copy) for copy in range(2)]
    marked = received[:MARKED]
    for unit in marked:
        call("POST", f"/units/{unit['id']}/inspections", {**unit["condition"], "is_unsafe": True}, 1)
    for plan in plans:
        plan.result()

    assert timed("last plan", lambda: call("POST", "/plans"))["units_left_out"] == 0
    check_rules(received, [unit["id"] for unit in marked])
    replans = [pool.submit(call, "POST", "/replans", None, copy) for copy in range(2)]
    print("gains:", timed("two replans", lambda: [replan.result()["gain"] for replan in replans]))
    check_rules(received, [unit["id"] for unit in marked])
    recall_everything(pool)
    correct_traders(pool)


with_servers(2, run)
