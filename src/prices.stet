// What a product sells for, and how that falls as the weeks pass.
import json { Json }
import sql { Row }
import time { Date }
import ./fields { Amount, Money }

pub type Percent = Decimal(2) where 0 <= it <= 100

pub data Prices is Json, Row {
  restock_like_new: Money,
  restock_used: Money,
  clearance_like_new: Money,
  clearance_used: Money,
  clearance_faulty: Money,
  weekly_drop_percent: Percent,
}

// Returns the prices as they'll be after this many weeks. The drop compounds.
pub fn Prices.after(self, weeks: Int) -> Prices {
  var prices = self
  for _ in 0..weeks { prices = prices.next_week() }
  prices
}

pub fn Prices.next_week(self) -> Prices {
  drop = @weekly_drop_percent
  Prices {
    restock_like_new: dropped(@restock_like_new, drop),
    restock_used: dropped(@restock_used, drop),
    clearance_like_new: dropped(@clearance_like_new, drop),
    clearance_used: dropped(@clearance_used, drop),
    clearance_faulty: dropped(@clearance_faulty, drop),
    weekly_drop_percent: drop,
  }
}

// Rounds down to a cent.
fn dropped(price: Money, drop: Percent) -> Money {
  // Waiting never makes a unit worth more, and it always costs something if there's a drop.
  claim result <= price
  claim (result == price) == (drop == 0 or price == 0)

  Amount.units(price.units * (10_000 - drop.units) / 10_000)
}

// Returns the number of full weeks that prices have been falling for.
pub fn weeks_since(priced_on: Date, today: Date) -> Int {
  // Another copy of the server may have entered them by a clock that's ahead of this one's.
  if today < priced_on { return 0 }
  time.days_between(priced_on, today) / 7
}

test dropped {
  100, 10    => 90
  100, 0     => 100
  100, 100   => 0
  19.99, 2.5 => 19.49
  0.01, 0.01 => 0
}
