// One returned unit, and each way that it can change. No other module can set its fields, so the
// claims on the type hold for every unit that's saved.
import json { Json }
import sql { Row }
import time { Date }
import server/row_ids { Id }
import ./access { Products, Units }
import ./fields { Accessories, Hours }

// Why the customer sent it back.
pub type Reason =
  | changed_mind
  | wrong_item
  | not_as_described
  | damaged_in_transit
  | defective
  | other

pub Reason is Json
pub Reason is Row

// A faulty unit can be repaired, and a broken one can't.
pub type Grade = like_new | used | faulty | broken
pub Grade is Json
pub Grade is Row

// What an inspector found. None of the first three has a default, since leaving one out could put
// an unfit unit on sale.
pub data Condition is Json, Row {
  grade: Grade,
  is_unsafe: Bool,
  missing: Accessories,
  repair_hours: Hours? = none,
}
  where (@grade is :faulty) == (@repair_hours is not none) and @repair_hours != some(0),
    "must have repair_hours above 0 if it's faulty, and none otherwise"

pub type Unit {
  pub readonly id: Id<Units>,
  pub readonly product_id: Id<Products>,
  pub readonly reason: Reason,
  pub readonly received_on: Date,
  pub readonly condition: Condition,
}

pub Unit is Json
pub Unit is Row

// A condition's only text is its accessories' names, which belong to the unit around it.
pub Condition is row_ids.Searchable { skip missing }

pub fn Unit.new(
  id: Id<Units>,
  product_id: Id<Products>,
  reason: Reason,
  received_on: Date,
  take condition: Condition,
) -> Unit {
  Unit { id, product_id, reason, received_on, condition }
}

pub fn Unit.inspect(edit self, found: Condition) {
  claim @condition.grade == found.grade
  claim @condition.is_unsafe == (found.is_unsafe or old @condition.is_unsafe)

  @condition = Condition { ..copy found, is_unsafe: found.is_unsafe or @condition.is_unsafe }
}
