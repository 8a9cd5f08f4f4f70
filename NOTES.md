# Notes

There are no open questions about the spec.

## Rules that must always hold

1. A unit that was ever marked unsafe is never routed to resale, which includes clearance, and it lends no accessories. It comes off sale the moment it's marked, and the mark is never lifted.
2. We never claim more from a vendor than the allowance, and never ship after its deadline. Each return is on an allowance from its product's vendor.
3. A week's repairs never take more than that week's bench hours, and a started repair's hours are never given back.
4. An accessory that's taken from a unit is gone from it, and completes just one other unit.
5. Only a complete, working unit is restocked, and only where the shelf has room.
6. A working unit is never scrapped.
7. Each unit's money is counted once in the report. Marking a unit that has left changes neither its money nor what it used of an allowance.
8. Once a donor is marked unsafe, none of its accessories completes a unit that's still here, except under "Older data" below. No correction ends that recall, and nor does an inspection that finds the accessory in the box.
9. No hold ends after its unit's hold limit.
10. A replan moves only open routings, so never started work, goods on sale or scrap that had lent. It never puts off a repair that this week's free hours could still take.
11. A replan either gains more than `min_gain` times its moves, or does just what a plain plan would.
12. A correction is saved whole or not at all. From then on, the unit is priced, routed and reported only as its new product.
13. No request is carried out with a name in it ignored, apart from a health check.

## Other rules

These are the ones that neither SPEC.md nor README.md gives.

### Requests

- Days are in UTC, and a week starts on Monday.
- A write that had begun before its token was ended can still be saved, for up to about 30 s.
- A request's names are checked after its path, its method and its caller, and before anything is looked up. The query comes first, and `field` has the first unknown name. A route that takes no body answers one that has a name with `unknown_name` too, and one that isn't a JSON object with `unexpected_body`.
- A start is answered by the first of these that applies: 409 `has_left`, 409 `wrong_destination`, 200 with no change if it's already started, and 409 `too_late` if its bench week or its deadline is over.
- A correction is answered by the first of these that applies: 400 if its body is malformed, 404, 400 for its product or an accessory, 409 `has_left`, and 409 `same_product`.
- A unit that was disposed of or shipped accepts a valid inspection whose `is_unsafe` is true, even if it's already marked. The rest is ignored, so the history shows the condition that it left in, with the mark. Any other inspection of a unit that has left is a 409 `has_left`.

### Products, prices and limits

- A product's sku, vendor and accessories are fixed once it's added.
- Prices fall by the calendar, for each full week since a manager entered them, so two like units are worth the same today. Each week's drop is followed by rounding down to a cent. A vendor's credit doesn't fall.
- An allowance is for all of its vendor's products. Each unit takes its product's `vendor_credit`, whatever its grade and whatever it lacks.
- A week with no hours entered has none, and a past week's hours can't be changed. `GET /bench` begins with this week, unless `from` says otherwise.
- Neither an allowance nor a week's hours can be cut below what's used, so withdraw those routings first. A deadline can't be moved to before a shipment.
- A restocked unit holds its slot until it's settled or loses its routing. A shelf can be cut below what it holds, and those units then stay on sale.

### Plans and replans

- A unit is expected to earn its price on the day that it goes on sale. A repaired one is expected to be `used`, and ready a week after its repair, which costs only its hours. A routed unit keeps its expected amount, and its claim on an allowance, if the product's prices or credit change.
- A plan expects a shelf to sell its `weekly_sales` each week, but never more than it holds. It puts no more on it in a later week than would then fit.
- Of two choices that earn the same, a plan prefers the sooner, the one that uses less, and the allowance that ends first. It scraps last. Of two replans that gain the same after `min_gain`, the one with fewer moves is preferred.
- A repair counts against the week that it was booked for, at the inspector's estimate, even if it's inspected in a later one. This week's free hours can be booked on any day of it. A started repair stays on the work list after its week, and plans go on leaving shelf room for it. A started return still lapses at its deadline.
- A preview sets no hold limit. The limit is on a hold's `week` alone, so a repair in that week may still count on a later sale. Once a finished repair has removed it, a later hold sets a new one.
- A new allowance reopens neither clearance nor scrap that has lent, even in a replan. A manager has to withdraw such a unit for the vendor to get it.
- Deciding afresh for a held or lapsed unit isn't a move. A moved unit keeps its `first_expected` and what it borrowed, and its history gains `replanned` and then `routed`. A unit that's kept shows no new routing, and a kept repair borrows nothing more, though kept scrap can lend.
- A replan weighs a repair's later place on the shelf as a plan does, and takes it only for a use that gains more than the repair would lose. `gain` leaves that loss out.

### Accessories

- Only a faulty or broken unit lends, only until it's settled, and never an accessory that it borrowed. Accessories are borrowed only for a unit that's bound for the shelf, and move at once, even if it's held or repaired first.
- A recall covers each accessory that the unit got from that donor, even if it has borrowed another since. The inspection that ends it also has to list any accessory from an earlier recall that hasn't been replaced.
- A corrected unit keeps its `lent` and `borrowed`, so it never lends those, and it can still recall or be recalled. Its `corrected` entry shows all that it then lacks, and not just what was listed.
- A recipient gets a `loan_voided` for each accessory that's voided, and keeps its `borrowed` and its `first_expected`. If it's recalled, the inspection that ends that needn't list what was voided.

### Reports

- A unit that has left can't be rerouted, and one that comes back is a new unit.
- The report compares only settled units, and lists the others as open. It gives two expectations: the first that a plan made for each unit since any correction, and the last.

### Older data

- A recall that the oldest builds made ends like any other, but its accessory counts as missing only if the latest inspection or correction lists it.
- A unit that was held before there were hold limits gets one from the next plan that holds it.
