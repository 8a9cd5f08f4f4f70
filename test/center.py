"""Enters a center's products, limits and units, for the scripts beside it."""
import datetime

from harness import call

PLAN_SIZE = 5000  # The most units that one plan takes.
ACCESSORIES = [f"part-{n}" for n in range(20)]  # The most that a product can have.
PRICES = {
    "restock_like_new": 100, "restock_used": 80, "clearance_like_new": 40,
    "clearance_used": 30, "clearance_faulty": 10, "weekly_drop_percent": 2,
}
TODAY = datetime.datetime.now(datetime.timezone.utc).date()


def add_vendor(name="Acme"):
    return call("POST", "/vendors", {"name": name})["id"]


def add_product(sku="cam", **terms):
    """Adds a camera from the first vendor, apart from the terms that are given."""
    return call("POST", "/products", {
        "sku": sku, "name": "Camera", "accessories": ACCESSORIES, "vendor_id": 1, "vendor_credit": 50,
        "shelf_slots": 37, "weekly_sales": 5, "prices": PRICES, **terms,
    })["id"]


def add_allowance(amount, vendor_id=1):
    deadline = TODAY + datetime.timedelta(days=30)
    call("POST", "/allowances", {"vendor_id": vendor_id, "amount": amount, "deadline": str(deadline)})


def set_bench(weeks, hours):
    """Week 0 is this one."""
    for week in weeks:
        monday = TODAY + datetime.timedelta(days=7 * week - TODAY.weekday())
        call("PUT", f"/bench/{monday}", {"hours": hours})


def graded(grade, missing=()):
    return {"grade": grade, "is_unsafe": False, "missing": list(missing)}


def faulty(repair_hours, missing=()):
    return {**graded("faulty", missing), "repair_hours": repair_hours}


def new_unit(condition, product_id=1, reason="defective"):
    return {"product_id": product_id, "reason": reason, "condition": condition}


def receive(pool, units):
    """Returns the units as the server shows them, in the same order."""
    return list(pool.map(lambda unit: call("POST", "/units", unit), units))
