#!/usr/bin/env python3
"""Replans as many units as a plan takes, against the most allowances that leave that limit whole.

These units are the costliest to weigh, as in allowances.py. The slowest replan is one whose units
are nearly all the plan's own, since it searches them twice.
"""
import datetime
import random

from harness import call, list_all, timed, with_servers

PLAN_SIZE, EARLY, LATE, ALLOWANCES, MIN_GAIN = 5000, 200, 2000, 50, 1
ACCESSORIES = [f"part-{n}" for n in range(20)]
TODAY = datetime.datetime.now(datetime.timezone.utc).date()


def set_up():
    call("POST", "/vendors", {"name": "Acme"})
    for price in [100, 170]:
        call("POST", "/products", {
            "sku": f"cam-{price}", "name": "Camera", "accessories": ACCESSORIES,
            "vendor_id": 1, "vendor_credit": price / 2, "shelf_slots": 37, "weekly_sales": 5,
            "prices": {
                "restock_like_new": price, "restock_used": price - 20, "clearance_like_new": 40,
                "clearance_used": 30, "clearance_faulty": 10, "weekly_drop_percent": 2,
            },
        })
    for week in range(9):
        call("PUT", f"/bench/{TODAY + datetime.timedelta(days=7 * week - TODAY.weekday())}", {"hours": 10})
    for _ in range(ALLOWANCES):
        call("POST", "/allowances", {"vendor_id": 1, "amount": 170, "deadline": str(TODAY + datetime.timedelta(days=30))})


def receive(pool, product_id, conditions):
    list(pool.map(lambda found: call("POST", "/units", {
        "product_id": product_id, "reason": "defective", "condition": {"is_unsafe": False, **found},
    }), conditions))


def faulty(rng, count):
    return [
        {"grade": "faulty", "repair_hours": rng.randrange(1, 9) / 4, "missing": [rng.choice(ACCESSORIES)]}
        for _ in range(count)
    ]


def open_ids(units):
    """In the order that a replan takes them."""
    return [
        unit["id"] for place in ["repair", "vendor", "scrap"] for unit in units
        if unit.get("destination") == place and "started_on" not in unit and not (place == "scrap" and unit["lent"])
    ]


def replan():
    before = list_all("/units")
    plain = timed("plain preview", lambda: call("GET", "/plans/preview"))
    reply = timed("replan", lambda: call("POST", f"/replans?min_gain={MIN_GAIN}"))
    own = {each["unit_id"] for each in plain["decisions"]}
    moved = {each["unit_id"] for each in reply["decisions"] if "was" in each}
    print(f"{len(own)} of its own, {len(moved)} moved, for a gain of {reply['gain']}")

    room = PLAN_SIZE - len(own)
    assert moved and moved <= set(open_ids(before)[:room])
    assert reply["routings_left_out"] == len(open_ids(before)[room:]) and reply["units_left_out"] == 0

    after_plain = plain["expected"] + sum(unit["expected"] for unit in before if unit["id"] not in own)
    assert call("GET", "/reports/recovery")["total"]["open_expected"] == after_plain + reply["gain"]
    assert reply["gain"] > MIN_GAIN * len(moved)
    return reply


def run(pool):
    rng = random.Random(1)
    set_up()
    receive(pool, 1, faulty(rng, EARLY))
    for each in call("POST", "/plans")["decisions"][::5]:
        if each["destination"] in ("repair", "vendor"):
            call("POST", f"/units/{each['unit_id']}/start", {"destination": each["destination"]})

    timed("receiving", lambda: receive(pool, 2, faulty(rng, PLAN_SIZE - EARLY)))
    assert replan()["routings_left_out"] == 0

    receive(pool, 2, [{"grade": "broken", "missing": []}] * (PLAN_SIZE - LATE))
    call("POST", "/plans")
    receive(pool, 2, faulty(rng, LATE))
    assert replan()["routings_left_out"] > 0


with_servers(1, run)
