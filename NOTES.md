# Notes

## Open questions about the spec

None.

## Rules that must always hold

1. A unit that was ever marked unsafe is never routed to resale, and comes off sale the moment it's marked. The mark is never lifted.
2. We never claim more from a vendor than the allowance, and never ship after its deadline. Each return is on an allowance from its product's vendor.
3. A week's repairs never take more than that week's bench hours.
4. An accessory that's taken from a unit is gone from it, and completes just one other unit.
5. Only a complete, working unit is restocked, and only where the shelf has room.
6. A working unit is never scrapped.
7. Each unit's money is counted once in the report.
8. Once a donor is marked unsafe, none of its accessories completes a unit that's still here. Units that were recalled before this rule came in are left as they were.
9. Marking a unit that has left changes neither its money nor what it used of an allowance.
10. No hold ends after its unit's hold limit.

## Other rules

- Days are in UTC, and a week starts on Monday.
- Clearance counts as resale. So an unsafe unit goes to the vendor or to scrap, and it lends no accessories.
- Value falls by the calendar, for each full week since a manager entered the price, so two like units are worth the same today.
- A price is rounded down to a cent after each week's drop. A vendor's credit doesn't fall.
- Any manager can issue any account's token, apart from the first manager's. A write that had begun before its token was ended can still be saved, for up to about 30 s.
- A product's sku, vendor and accessories are fixed once it's added.
- A week with no hours entered has none. A past week's hours can't be changed.
- A unit is expected to earn its price on the day that it goes on sale. A repaired one is expected to be `used`, and ready a week after its repair. Repairs cost only their hours.
- A plan expects a shelf to sell its `weekly_sales` each week, but never more than it holds. It puts no more on it in a later week than would then fit.
- A repair counts against the week that it was booked for, at the inspector's estimate, even if it's inspected in a later one. It stays on the work list until then, or until a plan in a later week. This week's free hours can be booked on any day of it.
- A hold limit outlasts regrading, withdrawal, lapses and recalls. Only the inspection of a unit that's routed to repair removes it, and a later hold then sets a new one. A preview sets none. A unit that was held before there were limits gets one from the next plan that holds it.
- The limit is on a hold's `week` alone, so a repair in that week may still count on a later sale.
- Of two choices that earn the same, a plan prefers the sooner, the one that uses less, and the allowance that ends first. It scraps last.
- An allowance is money, for all of its vendor's products, and its deadline is the last day to ship. Each unit takes its product's `vendor_credit`, whatever its grade and whatever it lacks.
- A new allowance doesn't reopen scrap or clearance. A manager has to withdraw each unit for the vendor to get it.
- An allowance is used up by the credit that was claimed, whatever the vendor then pays. Neither it nor a week's hours can be cut below what's used, so withdraw those routings first. A deadline can't be moved to before a shipment.
- An accessory that a unit has lent stays missing, whatever a later inspection says, until the unit borrows another. One that was borrowed is never lent on.
- A routed unit keeps its expected amount, and its claim on an allowance, if the product's prices or credit change.
- Only a faulty or broken unit lends, and only until it's settled. Accessories are borrowed only for a unit that's bound for the shelf, and move at once, even if it's held or repaired first.
- When a unit is first marked unsafe after it has lent, the units that borrowed from it and haven't left are `recalled`. They lose their routings until they're inspected, and a repair that was booked counts as spent.
- Each accessory that a recalled unit got from that donor counts as missing, even if it has borrowed another since. It stays missing, whatever an inspection says, until a later plan lends it another.
- A shelf can be cut below what it holds. Those units stay on sale, and no more join them until there's room.
- A restocked unit holds its slot until it's settled, withdrawn or regraded. A unit that's shipped or settled can't be rerouted, and one that comes back is a new unit.
- A unit that was disposed of or shipped to its vendor accepts a valid inspection whose `is_unsafe` is true, even if it's already marked. That sets the mark and recalls as usual. The rest is ignored, so the history shows the condition that it left in, with the mark. Any other inspection of a unit that has left is a 409 `has_left`.
- The report compares only settled units, and lists the others as open. It gives two expectations: the first that a plan made for each unit, and the last.
