import ./sample { Center, Listing, faulty, graded, unsafe }
import ./unit { Condition }

fn freed(slots: Size, weekly_sales: Size, on_shelf: Size) -> List<Int> {
  found = openings(slots, weekly_sales, on_shelf)
  List.filled_by(
    weeks_ahead + 1,
    week => found.filter(each => each.first_week == week).sum(each => each.count),
  )
}

test "sales free a shelf's slots, week by week" {
  expect freed(5, 2, 4) == [1, 2, 2, 2, 2, 2, 2, 2, 2]
  expect freed(5, 0, 5) == [0, 0, 0, 0, 0, 0, 0, 0, 0]
  expect freed(2, 2, 7) == [0, 0, 0, 1, 2, 2, 2, 2, 2]  // It's 5 over its limit.
  expect freed(1, 9, 0) == [1, 1, 1, 1, 1, 1, 1, 1, 1]
  expect freed(0, 9, 0) == [0, 0, 0, 0, 0, 0, 0, 0, 0]
}

test "the openings in any run of weeks are just what the shelf could take, if it had no others" {
  (slots, weekly_sales, at_first) = (each(0..=5), each(0, 1, 2, 3, 9), each(0, 1, 4, 7))
  for from in 0..=weeks_ahead {
    var on_shelf = at_first, taken = 0
    for week in 0..=weeks_ahead {
      if week >= from {
        joining = max(slots - on_shelf, 0)
        (on_shelf, taken) = (on_shelf + joining, taken + joining)
        expect taken
          == openings(slots, weekly_sales, at_first)
            .filter(opening => opening.first_week <= week and from <= opening.last_week)
            .sum(opening => opening.count)
      }

      // No more sell in a week than the shelf has slots.
      on_shelf = max(on_shelf - min(weekly_sales, slots), 0)
    }
  }
}

fn offers(center: Center, condition: Condition) -> List<Text> {
  prospects = Outlook(center.limits()).prospects(sample.received(condition), is_complete: true)
  var found = prospects.map(each => "{each.routing.destination.name} {each.routing.expected}")
  found.dedup()  // Several of a shelf's openings can lead to the same sale.
  found
}

test "a working unit can wait for the shelf while that beats clearance" {
  prices = Prices { ..sample.usual_prices, weekly_drop_percent: 30 }
  center = Center { listing: Listing { prices } }
  expect offers(center, graded(:like_new))
    == ["clearance 40.00", "restock 100.00", "hold_for_shelf 70.00", "hold_for_shelf 49.00"]
  expect offers(Center { ..center, on_shelf: 2 }, graded(:used))
    == ["clearance 30.00", "hold_for_shelf 56.00", "hold_for_shelf 39.20"]
}

test "a faulty unit can be repaired in any week that has the hours" {
  center = Center { listing: Listing { weekly_sales: 0 }, free_hours: [2, 1, 2] }
  expect offers(center, faulty(2)) == [
    "clearance 10.00",
    "repair 27.00",
    "repair 72.00",
    "hold_for_bench 21.87",
    "hold_for_bench 58.32",
    "scrap 0.00",
  ]
}

test "an unsafe unit has only the vendor's open allowances, and scrap" {
  center = Center { free_hours: [8], allowances: [(50, 0), (49.99, 5), (500, -1)] }
  expect offers(center, unsafe(each(Grade.all))) == ["vendor 50.00", "scrap 0.00"]
}
