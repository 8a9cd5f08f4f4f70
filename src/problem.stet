// The units' prospects in the solver's terms. It only hears of the resources that something needs.
import ./outlook { Need, Prospect, Resource }
import ./packing { Choice, Item, Use }

pub data Problem {
  points_per_cent: Int = 100,
  items: List<Item> = [],
  numbers: Map<Resource, Size> = Map(),
}

// Adds a unit, which also needs `kept` unless it's scrapped, and `borrowed` to reach the shelf.
pub fn Problem.add(edit self, prospects: [Prospect], kept: [Need], borrowed: [Need]) {
  (keeping, borrowing) = (@uses(kept), @uses(borrowed))
  var choices = List<Choice>()
  for prospect in prospects {
    var uses = @uses(prospect.needs)
    if prospect.is_for_shelf { uses.extend(borrowing) }
    if prospect.routing.destination is not :scrap { uses.extend(keeping) }
    max_idle = prospect.puts_off.map(hours => hours.units - 1) else packing.no_limit
    choices.push(Choice { value: @score(prospect, uses.size) - prospect.penalty, uses, max_idle })
  }

  @items.push(Item { choices })
}

fn Problem.uses(edit self, needs: [Need]) -> List<Use> {
  var uses = List<Use>()
  for (resource, amount) in needs {
    next = @numbers.size
    uses.push(Use { resource: @numbers.get_or_insert(resource, next), amount })
  }

  uses
}

// Returns the position of each unit's chosen prospect.
pub fn Problem.solve(self, supplies: Map<Resource, Int>) -> List<Size> {
  packing.solve(@items, @capacities(supplies))
}

// Likewise, but does no worse than the prospects at `start`, which have to fit. It puts off a
// repair only if this week is left with too few hours for it.
pub fn Problem.improve(self, supplies: Map<Resource, Int>, start: [Size]) -> List<Size> {
  packing.improve(@items, @capacities(supplies), start, watched: @numbers.get(:bench(0)))
}

fn Problem.capacities(self, supplies: Map<Resource, Int>) -> List<Int> {
  @numbers.map((resource, _) => supplies.get(resource) else panic("each need has a supply"))
}

// A prospect's worth in points. The fraction of a cent only breaks ties, and puts scrap last.
fn Problem.score(self, prospect: Prospect, resource_count: Size) -> Int {
  if prospect.routing.destination is :scrap { return 0 }
  @points_per_cent * prospect.routing.expected.units
    + max(99 - prospect.reluctance - resource_count, 1)
}
