// The accessories that a plan could borrow. Each kind is a resource like any other: the supply is
// all that could be spared, and a unit that isn't scrapped uses up its own. So the solver weighs
// scrapping one unit against completing others, without knowing what an accessory is.
import json { Json }
import sql { Row }
import server/row_ids { Id }
import ./access { Products, Units }
import ./fields { Accessory }
import ./ledger { Ledger }
import ./outlook { Need, Outlook, Resource }
import ./unit { Unit }

// Only the same product's accessory will do.
pub type Kind = (Id<Products>, Accessory)

// Returns how many of each kind would complete the units that could ever be restocked.
pub fn wanted(undecided: [Unit]) -> Map<Kind, Int> {
  var counts = Map<Kind, Int>()
  for returned in undecided {
    if returned.condition.is_unsafe or returned.condition.grade is :broken { continue }
    for name in returned.condition.missing { counts.increment((returned.product_id, name)) }
  }

  counts
}

// For each kind that's wanted, the positions of the units that could spare it, last first.
pub type Spares { donors: Map<Kind, List<Size>> }

pub fn Spares.new(outlook: Outlook, units: [Unit], kinds: Map<Kind, Int>) -> Spares {
  var donors = Map.of(kinds.keys(), kind => (copy kind, List<Size>()))
  for at, donor in reverse units {
    for name in outlook.goods_of(donor).product.accessories {
      if donor.can_spare(name) and edit donors.get((donor.product_id, name)) is some(list) {
        list.push(at)
      }
    }
  }

  Spares { donors }
}

pub fn Spares.add_supplies(self, edit supplies: Map<Resource, Int>) {
  for (product_id, name), list in @donors { supplies[:accessory(product_id, name)] = list.size }
}

pub fn Spares.can_complete(self, returned: Unit) -> Bool {
  returned.condition.missing.all(name => {
    @donors.get((returned.product_id, name)) is some(list) and not list.is_empty()
  })
}

// Returns what a unit takes out of the supply unless it's scrapped.
pub fn Spares.kept_by(self, outlook: Outlook, returned: Unit) -> List<Need> {
  own = outlook.goods_of(returned).product.accessories.filter(name => {
    returned.can_spare(name) and @donors.has((returned.product_id, name))
  })

  one_of_each(returned, own)
}

// Returns what else it takes, if it's bound for the shelf.
pub fn Spares.borrowed_by(self, returned: Unit) -> List<Need> {
  if @can_complete(returned) { one_of_each(returned, returned.condition.missing) } else { [] }
}

fn one_of_each(returned: Unit, names: [Accessory]) -> List<Need> {
  var needs = List<Need>()
  for name in names { needs.push((:accessory(returned.product_id, name), 1)) }
  needs
}

pub data Borrowing is Json, Row {
  accessory: Accessory,
  donor_id: Id<Units>,
  recipient_id: Id<Units>,
}

// The name belongs to the units' product, and neither is ever deleted.
pub Borrowing is row_ids.Searchable { skip accessory }

// Gives the unit at this position all that it lacks, from the first scrapped units that have it.
pub fn Spares.complete(edit self, edit book: Ledger, at: Size) -> List<Borrowing> {
  claim identical(book.limits, (old book).limits)
  claim ledger.are_same_goods((old book).units, book.units)
  claim every other in 0..book.units.size {
    book.units[other].destination == (old book).units[other].destination
  }

  var borrowings = List<Borrowing>()
  for accessory in copy book.units[at].condition.missing {
    edit list =
      @donors.get((book.units[at].product_id, accessory)) else panic("what it lacks is wanted")
    loop {
      from = list.pop() else panic("the solver left enough in scrapped units")
      if book.lend(accessory, from, at) {
        borrowings.push(Borrowing {
          accessory,
          donor_id: book.units[from].id,
          recipient_id: book.units[at].id,
        })

        break
      }
    }
  }

  borrowings
}
