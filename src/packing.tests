import random

fn random_items(edit rng: random.Rng, count: Size, resource_count: Int) -> List<Item> {
  var items = List<Item>()
  for _ in 0..count {
    var choices: List<Choice> = [Choice { value: rng.below(30) }]
    for _ in 0..rng.below(4) {
      var uses = List<Use>()
      for resource in rng.sample(positions(resource_count), 1 + rng.below(2)) {
        uses.push(Use { resource, amount: 1 + rng.below(5) })
      }

      choices.push(Choice { value: rng.below(100), uses })
    }

    rng.shuffle(edit choices)
    items.push(Item { choices })
  }

  items
}

// Returns none if the picks don't fit, or leave too much of resource 0 idle.
fn worth(items: [Item], picks: [Size], capacities: [Int]) -> Int? {
  var total = 0, used = List.filled(capacities.size, 0)
  for i, item in items {
    total += item.choices[picks[i]].value
    for use in item.choices[picks[i]].uses { used[use.resource] += use.amount }
  }

  for at, capacity in capacities {
    if used[at] > capacity { return none }
  }

  for i, item in items {
    if capacities[0] - used[0] > item.choices[picks[i]].max_idle { return none }
  }

  total
}

// Tries every way to go on from these picks.
fn best_worth(items: [Item], picks: List<Size>, capacities: [Int]) -> Int {
  if picks.size == items.size { return worth(items, picks, capacities) else 0 }
  var best = 0
  for at in 0..items[picks.size].choices.size {
    best = max(best, best_worth(items, picks + [at], capacities))
  }

  best
}

test "a small problem gets the best answer there is" (seed: u32) {
  var rng = random.new(seed)
  items = random_items(edit rng, rng.below(6), 3)
  capacities = [rng.below(10), rng.below(10), rng.below(10)]
  expect worth(items, solve(items, capacities), capacities) == best_worth(items, [], capacities)
}

// A unit has many choices that are nearly as good as each other, such as a repair in a later week.
test "so does one whose choices are too many to try every combination" {
  var rng = random.new(3)
  for _ in 0..60 {
    items = random_items(edit rng, rng.between(4, 7), 2)
    capacities = [rng.between(3, 9), rng.between(3, 9)]
    padded = items.map(item => Item {
      choices: item.choices.flat_map(choice => List.filled(25, copy choice)),
    })

    expect worth(padded, solve(padded, capacities), capacities) == best_worth(items, [], capacities)
  }
}

test "problems that are larger than a group come within 0.5% of the best answers" {
  var rng = random.new(1), found = 0, best = 0
  for _ in 0..40 {
    items = random_items(edit rng, 11, 4)
    capacities = [rng.below(12), rng.below(12), rng.below(12), rng.below(12)]
    found += worth(items, solve(items, capacities), capacities) else panic("the answer doesn't fit")
    best += best_worth(items, [], capacities)
  }

  expect found * 1_000 >= best * 995
}

test "the answer fits, and no item could do better by itself" (seed: u32) {
  var rng = random.new(seed)
  items = random_items(edit rng, rng.below(30), 4)
  capacities = [rng.below(20), rng.below(20), rng.below(20), 0]
  picks = solve(items, capacities)
  total = worth(items, picks, capacities) else panic("the answer doesn't fit")
  for i, item in items {
    for at in 0..item.choices.size {
      var changed = copy picks
      changed[i] = at
      if worth(items, changed, capacities) is some(other) { expect other <= total }
    }
  }
}

// Returns picks that fit, though they may be poor ones.
fn random_start(edit rng: random.Rng, items: [Item], capacities: [Int]) -> List<Size> {
  var room = copy capacities, start = List<Size>()
  for item in items {
    fitting = positions(item.choices.size).filter(at => item.choices[at].fits(room))
    pick = rng.choice(fitting) else panic("one choice uses nothing")
    occupy(edit room, item.choices[pick])
    start.push(pick)
  }

  start
}

test "an improved answer fits, is no worse than its start, and is the best if the problem is small" (
  seed: u32,
) {
  var rng = random.new(seed)
  items = random_items(edit rng, rng.below(each(6, 30)), 3)
  capacities = [rng.below(20), rng.below(20), rng.below(10)]
  start = random_start(edit rng, items, capacities)
  found =
    worth(items, improve(items, capacities, start), capacities) else panic("the answer doesn't fit")
  expect worth(items, start, capacities) is some(at_first) and found >= at_first
  if items.size < 6 { expect found == best_worth(items, [], capacities) }
}

test "the same goes for one that has to keep within its picks' max_idle" (seed: u32) {
  var rng = random.new(seed)
  var items = random_items(edit rng, rng.below(each(6, 30)), 3)
  capacities = [rng.below(20), rng.below(20), rng.below(10)]
  start = random_start(edit rng, items, capacities)
  for edit item in items {
    uses: List<Use> = [Use { resource: rng.below(3), amount: 1 + rng.below(5) }]
    item.choices.push(Choice { value: rng.below(150), uses, max_idle: rng.below(5) })
  }

  picks = improve(items, capacities, start, watched: 0)
  found = worth(items, picks, capacities) else panic("the answer isn't allowed")
  expect worth(items, start, capacities) is some(at_first) and found >= at_first
  if items.size < 6 { expect found == best_worth(items, [], capacities) }
}

// No answer can be worth more than the resources would cost, plus each item's best surplus. That
// holds for any prices that aren't negative, so it doesn't matter that these are the solver's.
fn is_near_ceiling(items: [Item], capacities: [Int]) -> Bool {
  menus = items.map(item => worth_trying(item, capacities).map(at => copy item.choices[at]))
  prices = estimate_prices(menus, capacities)
  expect prices.all(price => price >= 0.0)

  var ceiling = 0.0
  for at, capacity in capacities { ceiling += prices[at] * F64(capacity) }
  for menu in menus {
    var most = 0.0
    for choice in menu {
      cost = choice.uses.sum(use => prices[use.resource] * F64(use.amount))
      most = max(most, F64(choice.value) - cost)
    }

    ceiling += most
  }

  found = worth(items, solve(items, capacities), capacities) else panic("the answer doesn't fit")
  F64(found) >= 0.995 * ceiling
}

test "a large problem comes within 0.5% of what any answer could reach" {
  var rng = random.new(2)
  expect is_near_ceiling(random_items(edit rng, 1_000, 20), List.filled_by(20, at => 10 * at))
}

test "so does one whose items are alike, and whose resources stand in for each other" {
  items = List.filled_by(300, at => {
    slots = List.filled_by(9, week => Choice {
      value: (800 + 100 * (at % 3)) * (100 - week),
      uses: [Use { resource: week, amount: 1 }],
    })

    Item { choices: slots + [Choice { value: 30_000 }] }
  })

  expect is_near_ceiling(items, List.filled(9, 15))
}

// Its first choice uses resource 0, and its second uses nothing.
fn bidder(value: Int, amount: Int) -> Item {
  Item { choices: [Choice { value, uses: [Use { resource: 0, amount }] }, Choice { value: 0 }] }
}

test "one large use is traded for more small ones than a group has, and the reverse" {
  (large, has_it) = (each(199, 201), each(true, false))
  items = [bidder(large, 20)] + List.filled(19, bidder(9, 1)) + [bidder(29, 1)]
  start = List.filled_by(items.size, at => if (at == 0) == has_it { Size(0) } else { Size(1) })
  expect worth(items, improve(items, [20], start), [20]) == max(large, 200)
}

test "a large use gives way to many small ones, and one that nothing replaces stays" {
  later = Choice { value: 1_001, uses: [Use { resource: 1, amount: 1 }], max_idle: 19 }
  holder = Item { choices: bidder(1_000, 20).choices + [later] }
  items = List.filled(2, holder) + List.filled(20, bidder(9, 1))
  start = List.filled_by(items.size, at => if at < 2 { Size(0) } else { Size(1) })
  expect worth(items, improve(items, [40, 2], start, watched: 0), [40, 2]) == 2_181
}

test "no item is pushed into a resource that whoever took its place could have had" {
  // Each of 300 resources has room for one. A holder gains a little by staying where it is.
  items = List.filled_by(400, at => {
    slots = List.filled_by(300, resource => Choice {
      value: if resource == at { 10_001 } else { 10_000 },
      uses: [Use { resource, amount: 10 + at % 2 }],
    })

    Item { choices: slots + [Choice { value: if at < 300 { 10 * (at + 1) } else { 0 } }] }
  })

  picks = improve(items, List.filled(300, 11), List.filled_by(400, at => min(at, 300)))
  expect picks[..300] == positions(200) + List.filled(100, Size(300))
}
