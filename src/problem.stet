// Puts the units' prospects in the solver's terms, and turns its picks back into prospects. Plans
// and replans both use it, and differ in the menus that they give each unit.
import ./outlook { Need, Outlook, Prospect, Resource }
import ./packing { Choice, Item, Use }
import ./scoring
import ./spares { Spares }
import ./unit { Unit }

pub type Problem {
  outlook: read Outlook,
  pool: Spares,
  points_per_cent: Int,
  menus: List<List<Prospect>> = [],  // For the units to route, which are the first items.
  items: List<Item> = [],
  numbers: Map<Resource, Size> = Map(),  // The solver only hears of resources that are needed.
}

// `weighed` are the units that it will choose for. They and the `scrapped` ones may lend.
pub fn Problem.new(
  outlook: Outlook,
  scrapped: [Unit],
  weighed: [Unit],
  points_per_cent: Int,
) -> Problem {
  pool = Spares(outlook, scrapped + weighed, spares.wanted(weighed))
  Problem { outlook, pool, points_per_cent }
}

// Returns all that could be done with a unit, if it could borrow any accessory that's spare.
pub fn Problem.prospects(self, returned: Unit) -> List<Prospect> {
  @outlook.prospects(returned, @pool.can_complete(returned))
}

// Adds a unit that's to get one of the prospects on this menu.
pub fn Problem.add(edit self, returned: Unit, take menu: List<Prospect>) {
  require @menus.size == @items.size

  @add_item(menu, @pool.kept_by(@outlook, returned), @pool.borrowed_by(returned))
  @menus.push(menu)
}

// Adds a unit that stays at the bench, and only competes for the shelf. These come after the rest.
pub fn Problem.add_at_bench(edit self, menu: [Prospect]) { @add_item(menu, [], []) }

// The unit also needs `kept` unless it's scrapped, and `borrowed` to reach the shelf.
fn Problem.add_item(edit self, menu: [Prospect], kept: [Need], borrowed: [Need]) {
  (keeping, borrowing) = (@uses(kept), @uses(borrowed))
  var choices = List<Choice>()
  for prospect in menu {
    var uses = @uses(prospect.needs)
    if prospect.is_for_shelf { uses.extend(borrowing) }
    if prospect.routing.destination is not :scrap { uses.extend(keeping) }
    value = scoring.score(prospect, uses.size, @points_per_cent)
    choices.push(Choice { value, uses, max_idle: max_idle_hours(prospect) })
  }

  @items.push(Item { choices })
}

// A repair may be put off only if this week is left with fewer hours than it needs. Hours are
// counted in hundredths, so the most that may be left is one of those less.
fn max_idle_hours(prospect: Prospect) -> Int {
  needed = prospect.puts_off else return packing.no_limit
  needed.units - 1
}

fn Problem.uses(edit self, needs: [Need]) -> List<Use> {
  var uses = List<Use>()
  for (resource, amount) in needs {
    next = @numbers.size
    uses.push(Use { resource: @numbers.get_or_insert(resource, next), amount })
  }

  uses
}

// Returns the prospect that the solver picks for each unit that was given to `add`.
pub fn Problem.solve(self) -> List<Prospect> { @chosen(packing.solve(@items, @capacities())) }

// Likewise, but does no worse than `start`, which has a position in each menu and has to fit. It
// puts off a repair only if this week is left with too few hours for it.
pub fn Problem.improve(self, start: [Size]) -> List<Prospect> {
  @chosen(packing.improve(@items, @capacities(), start, watched: @numbers.get(:bench(0))))
}

fn Problem.capacities(self) -> List<Int> {
  var supplies = @outlook.supplies()
  @pool.add_supplies(edit supplies)
  @numbers.map((resource, _) => supplies.get(resource) else panic("each need has a supply"))
}

fn Problem.chosen(self, picks: [Size]) -> List<Prospect> {
  List.filled_by(@menus.size, at => copy @menus[at][picks[at]])
}
