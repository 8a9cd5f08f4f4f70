#!/usr/bin/env python3
"""Replans a bench with thousands of open repairs, whose price has risen since they were routed.

So putting any of them off looks like a gain. At first nothing else wants their hours. Then more
units arrive than the bench has room for, and the replan's limit falls among the repairs.
"""
import datetime
import random

from harness import call, list_all, timed, with_servers

PLAN_SIZE, BOOKED, LATE, BENCH_HOURS = 5000, 3000, 2100, 4000
TODAY = datetime.datetime.now(datetime.timezone.utc).date()
PRICES = {
    "restock_like_new": 100, "restock_used": 80, "clearance_like_new": 40,
    "clearance_used": 30, "clearance_faulty": 10, "weekly_drop_percent": 2,
}


def receive(pool, rng, count):
    list(pool.map(lambda hours: call("POST", "/units", {
        "product_id": 1, "reason": "defective",
        "condition": {"grade": "faulty", "is_unsafe": False, "missing": [], "repair_hours": hours},
    }), [rng.randrange(25, 200) / 100 for _ in range(count)]))


def run(pool):
    rng = random.Random(1)
    call("POST", "/vendors", {"name": "Acme"})
    call("POST", "/products", {
        "sku": "cam", "name": "Camera", "vendor_id": 1, "vendor_credit": 50,
        "shelf_slots": 37, "weekly_sales": 5, "prices": PRICES,
    })
    for week in range(8):
        call("PUT", f"/bench/{TODAY + datetime.timedelta(days=7 * week - TODAY.weekday())}", {"hours": BENCH_HOURS})

    receive(pool, rng, BOOKED)
    assert all(each["destination"] == "repair" for each in call("POST", "/plans")["decisions"])
    call("PUT", "/products/1/prices", {**PRICES, "restock_used": 95, "clearance_used": 35})
    assert timed("replan with an idle bench", lambda: call("POST", "/replans"))["decisions"] == []

    receive(pool, rng, LATE)
    reply = timed("replan with a full bench", lambda: call("POST", "/replans"))
    assert reply["units_left_out"] == 0 and reply["routings_left_out"] == BOOKED + LATE - PLAN_SIZE

    week = call("GET", "/bench")["items"][0]
    held = [unit for unit in list_all("/units") if unit["destination"] == "hold_for_bench"]
    assert any(unit["id"] <= BOOKED for unit in held)
    assert all(unit["condition"]["repair_hours"] > week["hours"] - week["used"] for unit in held)


with_servers(1, run)
