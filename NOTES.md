# Notes

## Rules that must always hold

1. A unit that was ever marked unsafe is never routed to resale, and comes off sale the moment it's marked. The mark is never lifted.
2. We never claim more from a vendor than the allowance, and never ship after its deadline. Each return is on an allowance from its product's vendor.
3. A week's repairs never take more than that week's bench hours.
4. An accessory that's taken from a unit is gone from it, and completes just one other unit.
5. Only a complete, working unit is restocked, and only where the shelf has room.
6. A working unit is never scrapped.
7. Each unit's money is counted once in the report.
8. Once a donor is marked unsafe, none of its accessories completes a unit that's still here. Units that were recalled before this rule came in are left as they were.
9. Marking a unit that has left changes neither its money nor what it used of an allowance.
10. No hold ends after its unit's hold limit.
11. A replan moves only open routings, so never started work, goods on sale or scrap that had lent.
12. A replan either gains more than `min_gain` times its moves, or does just what a plain plan would.
13. A started repair's hours are never given back.
14. From its correction on, a unit is priced, routed and reported only as its new product.
15. A correction is saved whole or not at all.
16. No inspection that finds a recalled accessory in the box ends the recall. Nor does a correction end one.
17. A replan never puts off a repair that this week's free hours could still take.
18. No request is carried out with a name in it ignored, apart from a health check.

## Other rules

- Days are in UTC, and a week starts on Monday.
- Clearance counts as resale. So an unsafe unit goes to the vendor or to scrap, and it lends no accessories.
- Value falls by the calendar, for each full week since a manager entered the price, so two like units are worth the same today.
- A price is rounded down to a cent after each week's drop. A vendor's credit doesn't fall.
- Any manager can issue any account's token, apart from the first manager's. A write that had begun before its token was ended can still be saved, for up to about 30 s.
- A request's names are checked after its path, its method and its caller, and before anything is looked up. The query comes first, and `field` has the first unknown name. A route that takes no body answers one that has a name with `unknown_name` too, and one that isn't a JSON object with `unexpected_body`.
- A product's sku, vendor and accessories are fixed once it's added.
- A week with no hours entered has none. A past week's hours can't be changed.
- A unit is expected to earn its price on the day that it goes on sale. A repaired one is expected to be `used`, and ready a week after its repair. Repairs cost only their hours.
- A plan expects a shelf to sell its `weekly_sales` each week, but never more than it holds. It puts no more on it in a later week than would then fit.
- A repair counts against the week that it was booked for, at the inspector's estimate, even if it's inspected in a later one. It stays on the work list until then or, unless it's started, until a plan in a later week. This week's free hours can be booked on any day of it.
- A started repair's hours count as spent if it's withdrawn or corrected, or a loan to it is voided, and plans go on leaving shelf room for it after its week. A started return lapses or is withdrawn like any other.
- A unit loses `started_on` only with its routing, so a return still has it once it's shipped.
- A start is answered by the first of these that applies: 409 `has_left`, 409 `wrong_destination`, 200 with no change if it's already started, and 409 `too_late` if its bench week or its deadline is over.
- A hold limit outlasts regrading, correction, withdrawal, lapses and recalls. Only the inspection of a unit that's routed to repair removes it, and a later hold then sets a new one. A preview sets none. A unit that was held before there were limits gets one from the next plan that holds it.
- The limit is on a hold's `week` alone, so a repair in that week may still count on a later sale.
- Of two choices that earn the same, a plan prefers the sooner, the one that uses less, and the allowance that ends first. It scraps last.
- An allowance is money, for all of its vendor's products, and its deadline is the last day to ship. Each unit takes its product's `vendor_credit`, whatever its grade and whatever it lacks.
- A plain plan doesn't reopen scrap or clearance for a new allowance. A replan reopens scrap that has lent nothing, and a manager has to withdraw any other unit for the vendor to get it.
- Of two replans that gain the same after `min_gain`, the one with fewer moves is preferred. Deciding afresh for a held or lapsed unit isn't a move.
- A replan can't give a unit the same destination and allowance for a new amount. So a repair that's kept borrows nothing more, though scrap that's kept can lend.
- A replan weighs a repair's later place on the shelf as a plan does, and takes it only for a use that gains more than the repair would lose. `gain` is the report's figure, which leaves that loss out.
- A moved unit keeps its `first_expected`, any hold limit and what it borrowed. Its history gains `replanned` and then `routed`. A kept unit's shows no new routing.
- An allowance is used up by the credit that was claimed, whatever the vendor then pays. Neither it nor a week's hours can be cut below what's used, so withdraw those routings first. A deadline can't be moved to before a shipment.
- An accessory that a unit has lent stays missing, whatever a later inspection says, until the unit borrows another. One that was borrowed is never lent on.
- A routed unit keeps its expected amount, and its claim on an allowance, if the product's prices or credit change.
- Only a faulty or broken unit lends, and only until it's settled. Accessories are borrowed only for a unit that's bound for the shelf, and move at once, even if it's held or repaired first.
- When a unit is first marked unsafe after it has lent, the units that borrowed from it and haven't left are `recalled`. They lose their routings, and a repair that was booked counts as spent.
- The inspection that ends a recall also has to list any accessory from an earlier recall that hasn't been replaced. A recall from before rule 8 that's still open ends in the same way, though its accessory doesn't count as missing until then.
- Each accessory that a recalled unit got from that donor counts as missing, even if it has borrowed another since. It stays missing, whatever an inspection says, until a later plan lends it another.
- A shelf can be cut below what it holds. Those units stay on sale, and no more join them until there's room.
- A restocked unit holds its slot until it's settled, withdrawn or regraded. A unit that's shipped or settled can't be rerouted, and one that comes back is a new unit.
- A unit that was disposed of or shipped to its vendor accepts a valid inspection whose `is_unsafe` is true, even if it's already marked. That sets the mark and recalls as usual. The rest is ignored, so the history shows the condition that it left in, with the mark. Any other inspection of a unit that has left is a 409 `has_left`.
- A correction is answered by the first of these that applies: 400 if its body is malformed, 404, 400 for its product or an accessory, 409 `has_left`, and 409 `same_product`.
- A corrected unit keeps its `lent` and `borrowed`, so it never lends those, and it recalls or is recalled as before. An accessory that it lent, or that was recalled, counts as missing just while its product comes with one of that name, whatever the correction says. The `corrected` entry shows what it then lacks.
- A borrower gets a `loan_voided` for each accessory that's voided, and keeps its `borrowed`, its `first_expected` and any hold limit. If it's recalled it stays so, and the inspection that ends that needn't list what was voided. Corrections from before loans were voided are left as they were.
- The report compares only settled units, and lists the others as open. It gives two expectations: the first that a plan made for each unit since any correction, and the last.
