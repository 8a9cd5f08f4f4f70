#!/usr/bin/env python3
"""Plans a full backlog while one vendor has more and more allowances, such as one for each invoice.

A plan weighs each unit against each of them. These units are the costliest to weigh, since they
can be repaired in any week and have many accessories to lend.
"""
import random

from center import (
    ACCESSORIES, PLAN_SIZE, add_allowance, add_product, add_vendor, faulty, new_unit, receive, set_bench)
from harness import call, list_all, timed, with_servers

ALLOWANCE_COUNTS = [50, 120, 1200]
ALLOWANCE = 250  # Room for five units.


def run(pool):
    add_vendor()
    add_product()
    set_bench(range(1, 8), 10)
    rng = random.Random(1)
    backlog = [new_unit(faulty(1, [rng.choice(ACCESSORIES)])) for _ in range(PLAN_SIZE)]
    timed("receiving", lambda: receive(pool, backlog))

    for before, count in zip([0] + ALLOWANCE_COUNTS, ALLOWANCE_COUNTS):
        list(pool.map(add_allowance, [ALLOWANCE] * (count - before)))
        preview = timed(f"preview with {count}", lambda: call("GET", "/plans/preview"))
        assert preview["decisions"] and len(preview["decisions"]) + preview["units_left_out"] == PLAN_SIZE

    plan = timed("plan", lambda: call("POST", "/plans"))
    assert plan == preview

    # The vendor has room for them all, so none should have had to take less.
    units = list_all("/units")
    assert sum(unit["stage"] == "waiting" for unit in units) == plan["units_left_out"]
    assert all(unit["stage"] == "waiting" or unit["expected"] >= 50 or unit["lent"] for unit in units)


with_servers(1, run)
