#!/usr/bin/env python3
"""Plans a full backlog while one vendor has more and more allowances, such as one for each invoice.

A plan weighs each unit against each of them. These units are the costliest to weigh, since they
can be repaired in any week and have many accessories to lend.
"""
import datetime
import random

from harness import call, list_all, timed, with_servers

UNITS, ALLOWANCE_COUNTS = 5000, [50, 120, 1200]
ACCESSORIES = [f"part-{n}" for n in range(20)]
TODAY = datetime.datetime.now(datetime.timezone.utc).date()


def receive(pool):
    call("POST", "/vendors", {"name": "Acme"})
    call("POST", "/products", {
        "sku": "cam", "name": "Camera", "accessories": ACCESSORIES,
        "vendor_id": 1, "vendor_credit": 50, "shelf_slots": 37, "weekly_sales": 5,
        "prices": {
            "restock_like_new": 100, "restock_used": 80, "clearance_like_new": 40,
            "clearance_used": 30, "clearance_faulty": 10, "weekly_drop_percent": 2,
        },
    })
    for week in range(1, 8):
        call("PUT", f"/bench/{TODAY + datetime.timedelta(days=7 * week - TODAY.weekday())}", {"hours": 10})

    rng = random.Random(1)
    units = [{
        "product_id": 1, "reason": "defective",
        "condition": {"grade": "faulty", "is_unsafe": False, "repair_hours": 1, "missing": [rng.choice(ACCESSORIES)]},
    } for _ in range(UNITS)]
    list(pool.map(lambda unit: call("POST", "/units", unit), units))


def add_allowances(pool, count):
    """Each has room for five units."""
    allowance = {"vendor_id": 1, "amount": 250, "deadline": str(TODAY + datetime.timedelta(days=30))}
    list(pool.map(lambda _: call("POST", "/allowances", allowance), range(count)))


def run(pool):
    timed("receiving", lambda: receive(pool))
    for before, count in zip([0] + ALLOWANCE_COUNTS, ALLOWANCE_COUNTS):
        add_allowances(pool, count - before)
        preview = timed(f"preview with {count}", lambda: call("GET", "/plans/preview"))
        assert preview["decisions"] and len(preview["decisions"]) + preview["units_left_out"] == UNITS

    plan = timed("plan", lambda: call("POST", "/plans"))
    assert plan == preview

    # The vendor has room for them all, so none should have had to take less.
    units = list_all("/units")
    assert sum(unit["stage"] == "waiting" for unit in units) == plan["units_left_out"]
    assert all(unit["stage"] == "waiting" or unit["expected"] >= 50 or unit["lent"] for unit in units)


with_servers(1, run)
