#!/usr/bin/env python3
"""Replans a bench with thousands of open repairs, whose price has risen since they were routed.

So putting any of them off looks like a gain. At first nothing else wants their hours. Then more
units arrive than the bench has room for, and the replan's limit falls among the repairs.
"""
import random

from center import PLAN_SIZE, PRICES, add_product, add_vendor, faulty, new_unit, receive, set_bench
from harness import call, list_all, timed, with_servers

BOOKED, LATE, BENCH_HOURS = 3000, 2100, 4000


def repairable(rng, count):
    return [new_unit(faulty(rng.randrange(25, 200) / 100)) for _ in range(count)]


def run(pool):
    rng = random.Random(1)
    add_vendor()
    add_product(accessories=[])
    set_bench(range(8), BENCH_HOURS)

    receive(pool, repairable(rng, BOOKED))
    assert all(each["destination"] == "repair" for each in call("POST", "/plans")["decisions"])
    call("PUT", "/products/1/prices", {**PRICES, "restock_used": 95, "clearance_used": 35})
    assert timed("replan with an idle bench", lambda: call("POST", "/replans"))["decisions"] == []

    receive(pool, repairable(rng, LATE))
    reply = timed("replan with a full bench", lambda: call("POST", "/replans"))
    assert reply["units_left_out"] == 0 and reply["routings_left_out"] == BOOKED + LATE - PLAN_SIZE

    week = call("GET", "/bench")["items"][0]
    held = [unit for unit in list_all("/units") if unit["destination"] == "hold_for_bench"]
    assert any(unit["id"] <= BOOKED for unit in held)
    assert all(unit["condition"]["repair_hours"] > week["hours"] - week["used"] for unit in held)


with_servers(1, run)
