// The units' prospects in the solver's terms. It only hears of the resources that something needs.
import ./outlook { Need, Prospect, Resource }
import ./packing { Choice, Item, Use }
import ./scoring

pub data Problem {
  points_per_cent: Int,
  items: List<Item> = [],
  numbers: Map<Resource, Size> = Map(),
}

// Adds a unit, which also needs `kept` unless it's scrapped, and `borrowed` to reach the shelf.
pub fn Problem.add(edit self, prospects: [Prospect], kept: [Need], borrowed: [Need]) {
  (keeping, borrowing) = (@uses(kept), @uses(borrowed))
  var choices = List<Choice>()
  for prospect in prospects {
    var uses = @uses(prospect.needs)
    if prospect.is_for_shelf { uses.extend(borrowing) }
    if prospect.routing.destination is not :scrap { uses.extend(keeping) }
    value = scoring.score(prospect, uses.size, @points_per_cent)
    choices.push(Choice { value, uses, max_idle: max_idle_hours(prospect) })
  }

  @items.push(Item { choices })
}

// A repair may be put off only if this week is left with fewer hours than it needs. Hours are
// counted in hundredths, so the most that may be left is one of those less.
fn max_idle_hours(prospect: Prospect) -> Int {
  needed = prospect.puts_off else return packing.no_limit
  needed.units - 1
}

fn Problem.uses(edit self, needs: [Need]) -> List<Use> {
  var uses = List<Use>()
  for (resource, amount) in needs {
    next = @numbers.size
    uses.push(Use { resource: @numbers.get_or_insert(resource, next), amount })
  }

  uses
}

// Returns the position of each unit's chosen prospect.
pub fn Problem.solve(self, supplies: Map<Resource, Int>) -> List<Size> {
  packing.solve(@items, @capacities(supplies))
}

// Likewise, but does no worse than the prospects at `start`, which have to fit. It puts off a
// repair only if this week is left with too few hours for it.
pub fn Problem.improve(self, supplies: Map<Resource, Int>, start: [Size]) -> List<Size> {
  packing.improve(@items, @capacities(supplies), start, watched: @numbers.get(:bench(0)))
}

fn Problem.capacities(self, supplies: Map<Resource, Int>) -> List<Int> {
  @numbers.map((resource, _) => supplies.get(resource) else panic("each need has a supply"))
}
