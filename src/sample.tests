// Plain values for tests, with or without a server.
import time { Date }
import server/row_ids { Id }
import ./access { Allowances, Products, Units, Vendors }
import ./allowances { Allowance }
import ./bench { BenchWeek }
import ./fields { Accessories, Budget, Count, Hours, Money }
import ./ledger { Limits }
import ./prices { Prices }
import ./products { Product, Shelved }
import ./unit { Condition, Grade, Unit }

pub const today = Date { year: 2027, month: 3, day: 1 }

pub fn in_days(days: Int) -> Date { today.plus_days(days) else panic("that's a date") }

pub const usual_prices = Prices {
  restock_like_new: 100,
  restock_used: 80,
  clearance_like_new: 40,
  clearance_used: 30,
  clearance_faulty: 10,
  weekly_drop_percent: 10,
}

pub data Listing {
  sku: Text = "cam",
  accessories: Accessories = ["charger", "cable"],
  vendor_credit: Money = 50,
  shelf_slots: Count = 2,
  weekly_sales: Count = 1,
  prices: Prices = usual_prices,
}

pub fn graded(grade: Grade, missing: Accessories = []) -> Condition {
  Condition {
    grade,
    is_unsafe: false,
    missing,
    repair_hours: if grade is :faulty { 1 } else { none },
  }
}

pub fn faulty(repair_hours: Hours, missing: Accessories = []) -> Condition {
  Condition { grade: :faulty, is_unsafe: false, missing, repair_hours }
}

pub fn unsafe(grade: Grade) -> Condition { Condition { ..graded(grade), is_unsafe: true } }

// A center with one product.
pub data Center {
  listing: Listing = Listing {},
  on_shelf: Size = 0,
  free_hours: List<Hours> = [],          // From this week on.
  allowances: List<(Budget, Int)> = [],  // What's left of each, and the days to its deadline.
}

pub fn Center.limits(self) -> Limits {
  vendor_id = Id<Vendors>(1)
  product = Product {
    id: Id<Products>(1),
    sku: @listing.sku,
    name: "Camera",
    accessories: @listing.accessories,
    vendor_id,
    vendor_credit: @listing.vendor_credit,
    shelf_slots: @listing.shelf_slots,
    weekly_sales: @listing.weekly_sales,
    prices: @listing.prices,
    priced_on: today,
  }

  allowances = List.filled_by(@allowances.size, at => {
    (amount, days) = @allowances[at]
    Allowance { id: Id<Allowances>(at + 1), vendor_id, amount, deadline: in_days(days), used: 0 }
  })

  weeks = List.filled_by(@free_hours.size, at => {
    BenchWeek { week: in_days(7 * at), hours: @free_hours[at], used: 0 }
  })

  Limits {
    today,
    products: Map.of_pairs([(product.id, Shelved { product, on_shelf: @on_shelf })]),
    allowances: Map.of(allowances, each => (each.id, each)),
    bench: Map.of(weeks, each => (each.week, each)),
  }
}

pub fn received(take condition: Condition, id: Int = 1) -> Unit {
  Unit(Id<Units>(id), Id<Products>(1), :defective, today, condition)
}
