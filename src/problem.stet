// The units' prospects in the solver's terms. It only hears of the resources that something needs.
import ./outlook { Need, Prospect, Resource }
import ./packing { Choice, Item, Use }

pub data Problem { items: List<Item> = [], numbers: Map<Resource, Size> = Map() }

// Adds a unit, which also needs `kept` unless it's scrapped, and `borrowed` to reach the shelf.
pub fn Problem.add(edit self, prospects: [Prospect], kept: [Need], borrowed: [Need]) {
  (keeping, borrowing) = (@uses(kept), @uses(borrowed))
  var choices = List<Choice>()
  for prospect in prospects {
    var uses = @uses(prospect.needs)
    if prospect.is_for_shelf { uses.extend(borrowing) }
    if prospect.routing.destination is not :scrap { uses.extend(keeping) }
    choices.push(Choice { value: score(prospect, uses.size), uses })
  }

  @items.push(Item { choices })
}

fn Problem.uses(edit self, needs: [Need]) -> List<Use> {
  var uses = List<Use>()
  for (resource, amount) in needs {
    next = @numbers.size
    uses.push(Use { resource: @numbers.get_or_insert(resource, next), amount })
  }

  uses
}

// Returns the position of each unit's chosen prospect.
pub fn Problem.solve(self, supplies: Map<Resource, Int>) -> List<Size> {
  capacities =
    @numbers.map((resource, _) => supplies.get(resource) else panic("each need has a supply"))
  packing.solve(@items, capacities)
}

// A prospect's worth in hundredths of a cent. The fraction only breaks ties, and puts scrap last.
fn score(prospect: Prospect, resource_count: Size) -> Int {
  if prospect.routing.destination is :scrap { return 0 }
  100 * prospect.routing.expected.units + max(99 - prospect.reluctance - resource_count, 1)
}
