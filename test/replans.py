#!/usr/bin/env python3
"""Replans as many units as a plan takes, against the most allowances that leave that limit whole.

These units are the costliest to weigh, as in allowances.py. The slowest replan is one whose units
are nearly all the plan's own, since it searches them twice.
"""
import random

from center import (
    ACCESSORIES, PLAN_SIZE, PRICES, add_allowance, add_product, add_vendor, faulty, graded, new_unit, receive,
    set_bench)
from harness import call, list_all, timed, with_servers

EARLY, LATE, ALLOWANCES, MIN_GAIN = 200, 2000, 50, 1


def set_up():
    add_vendor()
    for price in [100, 170]:
        prices = {**PRICES, "restock_like_new": price, "restock_used": price - 20}
        add_product(f"cam-{price}", vendor_credit=price / 2, prices=prices)
    set_bench(range(9), 10)
    for _ in range(ALLOWANCES):
        add_allowance(170)


def repairable(rng, product_id, count):
    return [new_unit(faulty(rng.randrange(1, 9) / 4, [rng.choice(ACCESSORIES)]), product_id) for _ in range(count)]


def open_ids(units):
    """In the order that a replan takes them."""
    return [
        unit["id"] for place in ["repair", "vendor", "scrap"] for unit in units
        if unit.get("destination") == place and "started_on" not in unit and not (place == "scrap" and unit["lent"])
    ]


def replan():
    before = list_all("/units")
    plain = timed("plain preview", lambda: call("GET", "/plans/preview"))
    reply = timed("replan", lambda: call("POST", f"/replans?min_gain={MIN_GAIN}"))
    own = {each["unit_id"] for each in plain["decisions"]}
    moved = {each["unit_id"] for each in reply["decisions"] if "was" in each}
    print(f"{len(own)} of its own, {len(moved)} moved, for a gain of {reply['gain']}")

    room = PLAN_SIZE - len(own)
    assert moved and moved <= set(open_ids(before)[:room])
    assert reply["routings_left_out"] == len(open_ids(before)[room:]) and reply["units_left_out"] == 0

    after_plain = plain["expected"] + sum(unit["expected"] for unit in before if unit["id"] not in own)
    assert call("GET", "/reports/recovery")["total"]["open_expected"] == after_plain + reply["gain"]
    assert reply["gain"] > MIN_GAIN * len(moved)
    return reply


def run(pool):
    rng = random.Random(1)
    set_up()
    receive(pool, repairable(rng, 1, EARLY))
    for each in call("POST", "/plans")["decisions"][::5]:
        if each["destination"] in ("repair", "vendor"):
            call("POST", f"/units/{each['unit_id']}/start", {"destination": each["destination"]})

    timed("receiving", lambda: receive(pool, repairable(rng, 2, PLAN_SIZE - EARLY)))
    assert replan()["routings_left_out"] == 0

    receive(pool, [new_unit(graded("broken"), 2)] * (PLAN_SIZE - LATE))
    call("POST", "/plans")
    receive(pool, repairable(rng, 2, LATE))
    assert replan()["routings_left_out"] > 0


with_servers(1, run)
