// Picks one choice for each item, so that the choices fit in some shared resources and are worth as
// much as it can find. That's a multiple-choice knapsack, which is too hard to solve exactly at
// scale. So this estimates what each resource is worth, lets the items choose at those prices, and
// then searches small groups of rivals for a better trade. The same input gives the same answer.
import random

pub data Use { resource: Size, amount: Int } where @amount > 0

// A choice names a resource at most once. It can only be part of an answer that leaves at most
// `max_idle` of the resource that's watched.
pub data Choice { value: Int, uses: List<Use> = [], max_idle: Int = no_limit }

pub const no_limit = Int.max_value()

// One choice has to use nothing, so that there's always an answer. No such choice has a `max_idle`.
pub data Item { choices: List<Choice> } where @choices.any(choice => choice.uses.is_empty())

// Returns the position of each item's choice. No item is left with a better one that would fit.
pub fn solve(items: [Item], capacities: [Int]) -> List<Size> {
  pack(items, capacities, none, (packing, menus, _) => {
    // At the full price, the last items that a resource has room for would gain nothing by it.
    packing.choose_at_prices(menus, estimate_prices(menus, capacities).map(price => 0.95 * price))
    packing.trade(menus)
  })
}

// Like `solve`, but it begins with the choices at `start`, which have to fit and have no
// `max_idle`, and changes them only to gain by it.
pub fn improve(
  items: [Item],
  capacities: [Int],
  start: [Size],
  watched: Size? = none,
) -> List<Size> {
  pack(items, capacities, watched, (packing, menus, ranks) => {
    for item, menu in menus {
      // A choice that isn't on the menu is no better than the one that uses nothing.
      packing.repick(menu, item, ranks[item].find(start[item]) else continue)
    }

    first_picks = copy packing.picks
    packing.auction_each(menus)
    packing.trade(menus)
    packing.trade_back(menus, first_picks)
  })
}

// `search` starts with the picks that use nothing. It's given each item's menu, and the positions
// that the menu's choices have in the item.
fn pack(
  items: [Item],
  capacities: [Int],
  watched: Size?,
  search: fn(edit Packing, [Menu], [List<Size>]),
) -> List<Size> {
  ranks = items.map(item => worth_trying(item, capacities, watched))
  menus = List.filled_by(items.size, i => ranks[i].map(at => copy items[i].choices[at]))

  var packing = Packing {
    picks: menus.map(
      menu => menu.find_where(choice => choice.uses.is_empty()) else panic("an item has one")
    ),
    room: copy capacities,
    watch: Watch(watched, menus),
  }

  search(edit packing, menus, ranks)
  packing.use_up_room(menus)
  List.filled_by(items.size, i => ranks[i][packing.picks[i]])
}

// An item's choices that are worth trying, best first. One uses nothing, and only those that use
// the resource that's watched come after it, since they may bring another pick within its
// `max_idle`.
type Menu = List<Choice>

fn worth_trying(item: Item, capacities: [Int], watched: Size? = none) -> List<Size> {
  var kept = List<Size>(), has_free = false
  for at in positions(item.choices.size).sorted_by(at => -item.choices[at].value) {
    choice = item.choices[at]
    if has_free and choice.use_of(watched) == 0 { continue }
    if choice.fits(capacities) { kept.push(at) }
    if choice.uses.is_empty() { has_free = true }
  }

  kept
}

fn positions(count: Size) -> List<Size> { List.filled_by(count, at => at) }

fn Choice.fits(self, room: [Int]) -> Bool { @uses.all(use => use.amount <= room[use.resource]) }

// ## Prices
//
// Only `solve` goes by prices, and it watches no resource.

// Returns the position of the choice that uses nothing. That ends its menu only if no resource is
// watched, so `improve` can't use this, or anything that calls it.
fn unwatched_free_pick(menu: Menu) -> Size {
  require menu.last() is some(last) and last.uses.is_empty()

  menu.size - 1
}

// What's left of the value after paying for the resources.
fn Choice.surplus(self, prices: [F64]) -> F64 {
  var left = F64(@value)
  for use in @uses { left -= prices[use.resource] * F64(use.amount) }
  left
}

fn best_buy(menu: Menu, prices: [F64], room: [Int]) -> Size {
  var best = unwatched_free_pick(menu), most = F64(menu[best].value)
  for at, choice in menu {
    if F64(choice.value) <= most { break }
    surplus = choice.surplus(prices)
    if surplus > most and choice.fits(room) { (best, most) = (at, surplus) }
  }

  best
}

// Returns a price for each resource at which the demand for it is near its capacity. In each round
// a price is cut by a step, and then rises as items buy, so that it ends where it began if they buy
// just what there is. Raising it at once keeps identical items from all wanting the same thing.
fn estimate_prices(menus: [Menu], capacities: [Int]) -> List<F64> {
  scales = typical_gains(menus, capacities.size)
  var prices = List.filled(capacities.size, 0.0), step = 0.15
  for _ in 0..60 {
    for at, edit price in prices { price = max(price - step * scales[at], 0.0) }
    for menu in menus {
      for Use { resource, amount } in menu[best_buy(menu, prices, capacities)].uses {
        prices[resource] += step * scales[resource] * F64(amount) / F64(capacities[resource])
      }
    }

    step *= 0.94
  }

  prices
}

// Returns what one unit of each resource gains on average, for the choices that use it.
fn typical_gains(menus: [Menu], resource_count: Size) -> List<F64> {
  var gains = List.filled(resource_count, 0.0), amounts = List.filled(resource_count, 0)
  for menu in menus {
    free = menu[unwatched_free_pick(menu)]
    for choice in menu {
      for use in choice.uses {
        gains[use.resource] += F64(choice.value - free.value)
        amounts[use.resource] += use.amount
      }
    }
  }

  List.filled_by(resource_count, at => gains[at] / F64(max(amounts[at], 1)))
}

// ## Keeping a resource from standing idle

type Watch {
  resource: Size?,
  most_used: List<Int>,    // By any one of each item's choices.
  limits: List<Int> = [],  // The `max_idle` of each pick that has one, lowest first.
}

fn Watch.new(resource: Size?, menus: [Menu]) -> Watch {
  most_used = menus.map(
    menu => menu.map(choice => choice.use_of(resource)).max() else panic("a menu has a choice")
  )
  Watch { resource, most_used }
}

fn Choice.use_of(self, resource: Size?) -> Int {
  wanted = resource else return 0
  @uses.first_where(use => use.resource == wanted)?.amount else 0
}

fn Watch.idle(self, room: [Int]) -> Int { room[@resource else return 0] }
fn Watch.max_idle(self) -> Int { @limits.first() else no_limit }

fn Watch.add(edit self, choice: Choice) {
  if choice.max_idle == no_limit { return }
  @limits.insert(@limits.partition_point(limit => limit < choice.max_idle), choice.max_idle)
}

fn Watch.remove(edit self, choice: Choice) {
  if choice.max_idle == no_limit { return }
  _ = @limits.remove(@limits.partition_point(limit => limit < choice.max_idle))
}

// ## Choosing

// A position in each item's menu, and what those choices leave of each resource.
type Packing { picks: List<Size>, room: List<Int>, watch: Watch }

fn Packing.is_too_idle(self) -> Bool { @watch.idle(@room) > @watch.max_idle() }

fn occupy(edit room: List<Int>, choice: Choice) {
  for use in choice.uses { room[use.resource] -= use.amount }
}

fn vacate(edit room: List<Int>, choice: Choice) {
  for use in choice.uses { room[use.resource] += use.amount }
}

fn Packing.put_in(edit self, choice: Choice) {
  occupy(edit @room, choice)
  @watch.add(choice)
}

fn Packing.take_out(edit self, choice: Choice) {
  vacate(edit @room, choice)
  @watch.remove(choice)
}

fn Packing.repick(edit self, menu: Menu, item: Size, pick: Size) {
  @take_out(menu[@picks[item]])
  @put_in(menu[pick])
  @picks[item] = pick
}

// Returns the item's best choice that's allowed, and would fit in place of the one that it has.
fn Packing.best_fit(edit self, menu: Menu, item: Size, is_allowed: fn(Choice) -> Bool) -> Size {
  vacate(edit @room, menu[@picks[item]])
  best = menu.find_where(choice => choice.fits(@room) and is_allowed(choice))
  occupy(edit @room, menu[@picks[item]])
  best else panic("one choice uses nothing")
}

// Every item starts with the choice that uses nothing. Those with most to gain choose first.
fn Packing.choose_at_prices(edit self, menus: [Menu], prices: [F64]) {
  gains = menus.map(menu => {
    menu[best_buy(menu, prices, @room)].surplus(prices) - F64(menu[unwatched_free_pick(menu)].value)
  })

  for item in positions(menus.size).sorted_by(item => -gains[item]) {
    @picks[item] = best_buy(menus[item], prices, @room)
    @put_in(menus[item][@picks[item]])
  }
}

// Gives each item its best choice that fits, until none can do better by itself.
fn Packing.use_up_room(edit self, menus: [Menu]) {
  loop {
    var has_changed = false
    for item, menu in menus {
      @take_out(menu[@picks[item]])
      best = menu.find_where(choice => {
        idle = @watch.idle(@room) - choice.use_of(@watch.resource)
        choice.fits(@room) and idle <= min(choice.max_idle, @watch.max_idle())
      }) else panic("its own pick is still allowed")

      if best != @picks[item] { has_changed = true }
      @picks[item] = best
      @put_in(menu[best])
    }

    if not has_changed { return }
  }
}

// ## Auctions

// One of an item's choices, and how much it would use of the resource that's auctioned.
data Bid { item: Size, pick: Size, amount: Int }

// A group is too small to trade one large use of a resource for many small ones, or the reverse. So
// each resource is shared out afresh, and that's kept if it's better.
fn Packing.auction_each(edit self, menus: [Menu]) {
  for resource, bids in bids_by_resource(menus, @room.size) {
    var bidders = bids.map(bid => bid.item)
    bidders.dedup()
    for is_by_rate in [true, false] {
      (earlier, value) = (bidders.map(item => @picks[item]), @value_of(menus, bidders))
      @auction(menus, resource, bids, is_by_rate)
      if @end_idling(menus, @value_of(menus, bidders) - value) { continue }
      for at, item in bidders { @repick(menus[item], item, earlier[at]) }
    }
  }
}

// An auction may leave too much idle for some picks, so this gives those items their best choices
// that have no `max_idle`. Returns false, and changes nothing, unless some of the `gain` is left.
fn Packing.end_idling(edit self, menus: [Menu], gain: i128) -> Bool {
  var left = gain, earlier = List<(Size, Size)>()
  for item, menu in menus {
    if not @is_too_idle() { break }
    pick = @picks[item]
    if @watch.idle(@room) <= menu[pick].max_idle { continue }
    best = @best_fit(menu, item, choice => choice.max_idle == no_limit)
    @repick(menu, item, best)
    left += menu[best].value - menu[pick].value
    earlier.push((item, pick))
  }

  if left > 0 and not @is_too_idle() { return true }
  for (item, pick) in earlier { @repick(menus[item], item, pick) }
  false
}

// There are none for a resource whose uses are all the same size, since a group can swap those.
fn bids_by_resource(menus: [Menu], resource_count: Size) -> List<List<Bid>> {
  var sizes = List.filled(resource_count, 0), is_mixed = List.filled(resource_count, false)
  each_bid(menus, (resource, bid) => {
    if sizes[resource] != 0 and sizes[resource] != bid.amount { is_mixed[resource] = true }
    sizes[resource] = bid.amount
  })

  var lists = List.filled(resource_count, List<Bid>())
  each_bid(menus, (resource, bid) => if is_mixed[resource] { lists[resource].push(bid) })
  lists
}

fn each_bid(menus: [Menu], visit: fn(Size, Bid)) {
  for item, menu in menus {
    for pick, choice in menu {
      for use in choice.uses { visit(use.resource, Bid { item, pick, amount: use.amount }) }
    }
  }
}

fn Packing.value_of(self, menus: [Menu], bidders: [Size]) -> i128 {
  bidders.sum(item => i128(menus[item][@picks[item]].value))
}

// Takes a resource from all who have it, and then grants the bids that fit, in order of what they'd
// gain. That's either in all, or for each unit of the resource.
fn Packing.auction(edit self, menus: [Menu], resource: Size, bids: [Bid], is_by_rate: Bool) {
  for Bid { item, pick, .. } in bids {
    if pick != @picks[item] { continue }
    without =
      @best_fit(menus[item], item, choice => choice.uses.all(use => use.resource != resource))
    @repick(menus[item], item, without)
  }

  ranked = bids.filter(bid => bid.pick < @picks[bid.item]).sorted_by(bid => {
    gain = F64(menus[bid.item][bid.pick].value - menus[bid.item][@picks[bid.item]].value)
    if is_by_rate { -gain / F64(bid.amount) } else { -gain }
  })

  for Bid { item, pick, amount } in ranked {
    if pick >= @picks[item] or amount > @room[resource] { continue }
    @take_out(menus[item][@picks[item]])
    if menus[item][pick].fits(@room) { @picks[item] = pick }
    @put_in(menus[item][@picks[item]])
  }
}

// ## Trading

const group_size = 6

// How many choices a group's search may look at. A large problem has more groups to get through.
fn steps_per_group(item_count: Size) -> Int { (1_000_000 / max(item_count, 1)).clamp(500, 50_000) }

// About how many groups are tried. A small problem gets fewer, and a large one at least 3 an item.
const group_budget = 30_000

fn Packing.trade(edit self, menus: [Menu]) {
  // A small problem is one group. But with long menus, its search runs out of steps before it has
  // tried other choices for the first members, so it needs the rounds below too.
  if menus.size <= group_size { @rearrange(menus, positions(menus.size)) }
  if menus.is_empty() { return }

  var rng = random.new(0)
  wanted_by = users(menus, @room.size, (_, _) => true)
  for _ in 0..(group_budget / menus.size).clamp(3, 40) {
    held_by = users(menus, @room.size, (item, at) => @picks[item] == at)
    for item in 0..menus.size {
      if @picks[item] > 0 {
        @rearrange(menus, rivals(menus, item, held_by, wanted_by, edit rng))
      }
    }
  }
}

// A run of trades can push an item out of its first pick and into one just like it, which whoever
// took its place could have had. So each that's worse off is grouped with some of those.
fn Packing.trade_back(edit self, menus: [Menu], first_picks: [Size]) {
  var rng = random.new(0)
  for _ in 0..3 {
    taken_by =
      users(menus, @room.size, (item, at) => at == @picks[item] and at != first_picks[item])
    for item, first in first_picks {
      if @picks[item] <= first { continue }
      var group: List<Size> = [item]
      for use in menus[item][first].uses {
        others = taken_by[use.resource]
        for other in rng.sample(others, min(others.size, group_size - group.size)) {
          group.push_unique(other)
        }
      }

      @rearrange(menus, group)
    }
  }
}

// Returns the items that use each resource, in those of their choices that count.
fn users(menus: [Menu], resource_count: Size, counts: fn(Size, Size) -> Bool) -> List<List<Size>> {
  var lists = List.filled(resource_count, List<Size>())
  for item, menu in menus {
    for at, choice in menu {
      if not counts(item, at) { continue }
      for use in choice.uses {
        if lists[use.resource].last() != some(item) { lists[use.resource].push(item) }
      }
    }
  }

  lists
}

// Returns `first` and some random items that it competes with, directly or through each other.
fn rivals(
  menus: [Menu],
  first: Size,
  held_by: [List<Size>],
  wanted_by: [List<Size>],
  edit rng: random.Rng,
) -> List<Size> {
  var group: List<Size> = [first]
  for _ in 0..3 * group_size {
    menu = menus[group[rng.below(group.size)]]
    use = rng.choice(menu[rng.below(menu.size)].uses) else continue
    others = if rng.chance(0.7) { held_by[use.resource] } else { wanted_by[use.resource] }
    group.push_unique(rng.choice(others) else continue)
    if group.size == group_size { break }
  }

  group
}

// A branch-and-bound search of one group's choices.
type Search {
  group: [Size],
  watch: read Watch,
  ceilings: List<Int>,   // The most that the members from each position on could add.
  could_use: List<Int>,  // Likewise, the most that they could use of the resource that's watched.
  picks: List<Size>,
  best_picks: List<Size>,
  best_value: Int,
  steps_left: Int,
}

// Gives a group the best choices that the search finds, in the room that the other items leave.
fn Packing.rearrange(edit self, menus: [Menu], group: [Size]) {
  for item in group { @take_out(menus[item][@picks[item]]) }

  var ceilings = List.filled(group.size + 1, 0), could_use = List.filled(group.size + 1, 0)
  for at, item in reverse group {
    best =
      menus[item].first_where(choice => choice.fits(@room)) else panic("one choice uses nothing")
    ceilings[at] = ceilings[at + 1] + best.value
    could_use[at] = could_use[at + 1] + @watch.most_used[item]
  }

  best_value = group.sum(item => menus[item][@picks[item]].value)
  best_picks = group.map(item => @picks[item])
  var search = Search {
    group,
    watch: @watch,
    ceilings,
    could_use,
    picks: [],
    best_picks,
    best_value,
    steps_left: steps_per_group(menus.size),
  }

  search.descend(menus, edit @room, 0, @watch.max_idle())

  found = take search.best_picks
  for at, item in group {
    @picks[item] = found[at]
    @put_in(menus[item][@picks[item]])
  }
}

// Tries each way for the remaining members to choose, given the `value` of those who have, and the
// lowest `max_idle` so far.
fn Search.descend(edit self, menus: [Menu], edit room: List<Int>, value: Int, max_idle: Int) {
  depth = @picks.size
  if @watch.idle(room) - @could_use[depth] > max_idle { return }
  if depth == @group.size {
    if value > @best_value { (@best_value, @best_picks) = (value, copy @picks) }
    return
  }

  for at, choice in menus[@group[depth]] {
    if @steps_left == 0 or value + choice.value + @ceilings[depth + 1] <= @best_value { return }
    @steps_left -= 1
    if not choice.fits(room) { continue }

    occupy(edit room, choice)
    @picks.push(at)

    // allow(may-not-terminate): each level picks for one more member of a small group.
    @descend(menus, edit room, value + choice.value, min(max_idle, choice.max_idle))
    _ = @picks.pop()
    vacate(edit room, choice)
  }
}
