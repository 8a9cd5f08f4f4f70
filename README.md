# Best Use of a Return

An HTTP service for a returns center, with its data in Postgres. Inspectors grade units, and managers enter prices, vendor allowances and bench hours. A *plan* then sends each unit to restocking, repair, the vendor, clearance or scrap, or holds it back, so as to recover the most money. A *replan* also reconsiders work that the floor hasn't started. A report sets what was recovered against what was expected. NOTES.md has the rules.

## Running it

It needs Postgres 14 or later. DATABASE_URL names the database, which several copies can share, and HOST and PORT say where to listen. `kit/bin/with-database` starts a development database if DATABASE_URL isn't set.

    stet build
    export ADMIN_TOKEN=$(openssl rand -hex 16)
    kit/bin/with-database tmp/main &

ADMIN_TOKEN is the first manager's. Once the server is listening, this has a broken camera lend its charger to a good one, which is then restocked and sold:

    api() { curl -s -X "$1" "127.0.0.1:8080$2" -H "Authorization: Bearer $ADMIN_TOKEN" ${3:+--json "$3"}; echo; }

    api POST /vendors '{"name": "Acme"}'
    api POST /products '{"sku": "cam", "name": "Camera", "accessories": ["charger"],
      "vendor_id": 1, "vendor_credit": 50, "shelf_slots": 2, "weekly_sales": 1,
      "prices": {"restock_like_new": 100, "restock_used": 80, "clearance_like_new": 40,
        "clearance_used": 30, "clearance_faulty": 10, "weekly_drop_percent": 3}}'
    api POST /units '{"product_id": 1, "reason": "changed_mind",
      "condition": {"grade": "like_new", "is_unsafe": false, "missing": ["charger"]}}'
    api POST /units '{"product_id": 1, "reason": "damaged_in_transit",
      "condition": {"grade": "broken", "is_unsafe": false, "missing": []}}'
    api POST /plans
    api PUT /units/1/recovery '{"amount": 95}'
    api GET /reports/recovery/products

A day's work goes on from there. The morning's plan sends units 3 and 4 to the vendor, which uses up its allowance, and the floor starts on unit 3:

    api POST /allowances '{"vendor_id": 1, "amount": 100, "deadline": "'$(date -u +%F)'"}'
    receive() { api POST /units '{"product_id": 1, "reason": "defective",
      "condition": {"grade": "'$1'", "is_unsafe": false, "missing": ["charger"]}}'; }
    receive used; receive used
    api POST /plans
    api GET '/units?stage=routed&destination=vendor&started=false'
    api POST /units/3/start '{"destination": "vendor"}'

Then two broken cameras arrive, which a plan would scrap. A replan gives unit 4's credit to one of them and sends unit 4 to clearance, for a gain of 30.00. Unit 3 stays where it is:

    receive broken; receive broken
    api GET '/replans/preview?min_gain=5'
    api POST '/replans?min_gain=5'
    api POST /units/3/shipment

## Routes

Every route but `/healthz` needs a bearer token. Those marked M are for managers. Money and hours have up to two decimal places. A list is `{"items", "next"}`, and takes `limit` and `after`. A write that's repeated with the same `idempotency-key` header is done once, apart from issuing a token.

On every route but `/healthz`, a name in the query or the body that the route doesn't take is a 400 `unknown_name`, with that name in `field`. A route that takes no body, including a `GET`, accepts none or `{}`, and any other is a 400. Such a request changes nothing, and a 401 or 403 comes first.

| Route | | What it does |
|-|-|-|
| `GET`, `POST /accounts` | M | Lists accounts, or adds `{name, role}`. A role is `inspector` or `manager` |
| `POST /accounts/:id/token` | M | Issues a token, and ends the account's last one. For the first manager, change ADMIN_TOKEN instead |
| `POST /vendors` | M | Adds `{name}` |
| `POST /products` | M | Adds a product, as above. `weekly_sales` is how many its shelf is expected to sell |
| `PATCH /products/:id` | M | Changes `name`, `vendor_credit`, `shelf_slots` or `weekly_sales` |
| `PUT /products/:id/prices` | M | Enters today's prices |
| `POST /allowances` | M | Adds `{vendor_id, amount, deadline}` |
| `PATCH /allowances/:id` | M | Changes `amount` or `deadline` |
| `PUT /bench/:monday` | M | Sets a week's `{hours}` |
| `GET /vendors`, `/products?sku`, `/products/:id`, `/allowances?vendor_id`, `/allowances/:id`, `/bench?from` | | Shows those, with today's prices for one product, and how much of each limit is `used` |
| `POST /units` | | Receives `{product_id, reason, condition}` |
| `POST /units/:id/inspections` | | Records a new condition. Of a unit that was disposed of or shipped, it records only an unsafe mark |
| `POST /units/:id/correction` | | Makes a unit the `{product_id, missing}` that it really is, unless it has left. `missing` lists which of that product's accessories it lacks |
| `GET /units?product_id&stage&destination&started` | | Lists units. With `stage=routed` and a destination, it's a work list. `started` is `true` or `false` |
| `GET /units/:id`, `/units/:id/history` | | Shows a unit, or each of its grades, corrections, routings and borrowings |
| `GET /plans/preview`, `POST /plans` | M | Shows a plan, or carries it out |
| `GET /replans/preview?min_gain`, `POST /replans?min_gain` | M | Shows a replan, or carries it out |
| `POST /units/:id/start` | | Sets a unit's `started_on`, if it's routed to `{destination}`, which is `repair` or `vendor`. Shipping and finishing a repair need no start |
| `GET /borrowings` | | Lists the accessories that plans have moved, newest first |
| `GET /recalls` | | Lists those whose donor is marked unsafe, each with today's `recipient_stage` and any `recipient_destination`. It says which buyers to contact, and what to take out of which box |
| `DELETE /units/:id/routing` | M | Sends a unit back to wait, and frees what it had reserved, apart from a started repair's hours |
| `POST /units/:id/shipment` | | Ships a unit to its vendor |
| `PUT /units/:id/recovery` | M | Settles a unit for `{amount}`, or corrects that. For scrap, it records the disposal |
| `GET /reports/recovery?from&to` | M | Reports in total and by reason, on the units that were received in those days |
| `GET /reports/recovery/products?from&to` | M | The same for each product |

A *condition* is `{grade, is_unsafe, missing}`. A grade is `like_new`, `used`, `faulty` or `broken`. Only a faulty unit can be repaired, and its condition also has `repair_hours`. A *reason* is `changed_mind`, `wrong_item`, `not_as_described`, `damaged_in_transit`, `defective` or `other`.

## How a plan works

Run a plan as often as you like, such as each morning. It decides for the units that are waiting or held, and for those that missed their vendor's deadline or weren't started in their week at the bench. It weighs them all together, since they compete for shelf slots, bench hours, allowances and spare accessories, and it looks eight weeks ahead. If waiting still beats clearance, a unit gets `hold_for_shelf` or `hold_for_bench`. A faulty unit is scrapped if its accessories are worth more in others.

A unit's first hold gives it a `hold_limit`, which is the Monday eight weeks after that of the plan's week. No plan holds it for a later week, so from that Monday any plan that takes it restocks, repairs, returns, clears or scraps it.

An inspection that finds a change sends the unit back to wait for the next plan. So does any inspection of a unit that's routed to repair, which is how a repair is finished.

A recalled unit stays recalled, and no plan takes it, until one inspection lists each recalled accessory as missing. That needn't list one that a plan has since replaced, or that the unit's product doesn't come with.

A correction sends a unit back to wait too, unless it's recalled. It frees what the unit had reserved, apart from a started repair's hours, and the next plan that routes it sets `first_expected` afresh.

If a donor is corrected from a product that comes with an accessory that it lent to one that doesn't, that loan is *voided*. The borrower then lacks the accessory and loses its routing as on a withdrawal, and its history gains `loan_voided`, with `accessory` and `donor_id`. That's no recall, so a plan may take it at once, and an inspection may find the accessory there. It's left alone if it has left, already lacks the accessory, has borrowed another since, or is now a product that comes with none. The borrowing stays listed, and marking the donor unsafe still recalls. A corrected donor's other borrowers keep their routings.

A plan takes up to 5,000 units, and `units_left_out` counts the rest. If a vendor has over 50 open allowances, the limit is 250,000 divided by their number. Held units come last, in the order that their holds end.

Other writes wait for a plan. One of 5,000 units took about 3 s for a mixed backlog, and 8 s for the hardest that was tried. Each thousand accessories that it moves add about 0.2 s.

## How a replan works

A replan decides for the units that a plan would take, and weighs the *open* routings with them. Of those that a plan would leave alone, these are open:
- a repair, or an unshipped return, that isn't started
- scrap that isn't settled and has lent nothing.

Such a unit may go wherever a waiting one could, but a repair goes to `hold_for_bench` only if, once the replan is done, this week has fewer free hours than it needs. A unit *moves* if its destination or allowance changes, and otherwise it keeps its routing and its expected amount.

The *gain* is how much higher the report's total `open_expected` is than a plain plan would leave it. `min_gain` is what it's worth to leave one unit where it is, from 0 to 1,000,000, and is 0 if it's left out. A replan seeks the most gain less `min_gain` for each move. Unless it finds a way to bring that above 0, it does just what a plain plan would.

A routing that's kept counts at the amount that it was routed for, and one that moves at today's. So after a change of prices, or a change on the shelf, a gain can be only on paper.

The reply is a plan's, with `gain` and `routings_left_out`. Its `decisions` are for the plan's own units and then those that moved. Each of those has `was`, its old routing, which says where to fetch it from.

A plan's limit covers both kinds of unit, so a replan takes 5,000 in all, or 250,000 divided by a vendor's open allowances if that's fewer. The plan's own come first, and then open repairs, returns and scrap, each by lowest id. Open routings that don't fit are kept, and `routings_left_out` counts them. A replan makes the plain plan first, so it takes up to about twice as long, and other writes wait for it too.

## Limits

- The bench keeps within its hours only if each week's first plan is run before its work starts. Until then, last week's unstarted repairs are still on the work list, and count against last week.
- A started repair counts against the week that it was booked for, however long it takes. To allow for one that runs over, enter fewer hours for the next week.
- A sold unit can't be marked unsafe. So if it had lent an accessory, that can't be recalled.
- An inspection can't list an accessory that the unit's product doesn't come with. So if a camera with a recalled charger is corrected to a radio, any inspection ends its recall, even with the charger still in the box. `GET /recalls` says what to take out.
- An inspection that finds a recalled accessory in the box after the recall has ended doesn't recall the unit again. The accessory still counts as missing, but the unit can go to clearance.

## What's proved, checked and tested

**Proved** of every unit, whatever is done to it (src/unit.stet):
- An unsafe unit is only ever routed to the vendor or to scrap, and the mark is never lifted.
- A unit that's routed to restocking works and is complete. A safe one that works is never routed to scrap.
- An inspection of a unit that's still here records the grade, the repair hours, an unsafe mark and each accessory that it found missing. If that changes anything, the unit loses its routing.
- A unit that was disposed of or shipped can still be marked unsafe, and that changes nothing else about it. Any other inspection of a unit that has left is refused.
- A correction is refused if the unit has left or is already that product, and is otherwise accepted. It takes away the routing and `first_expected`, and keeps the id, reason, day of receipt, grade, repair hours, unsafe mark and hold limit. The unit then lacks just what's listed, and any lent or recalled accessory as below. Nothing else changes a unit's product.
- Lending moves just that accessory, from a safe, scrapped unit that has it to a unit of the same product. Neither can lend it again.
- Voiding a loan leaves its borrower without that accessory or a routing, and neither starts nor ends a recall.
- A recalled unit has no routing, so it's off sale. Only an inspection ends that, and just if it lists as missing each recalled accessory that hasn't been replaced and that the unit's product comes with.
- A lent or recalled accessory counts as missing until the unit borrows another, whatever an inspection or a correction says. That's for as long as the unit's product comes with one.
- No hold is set to end after its unit's hold limit. A hold sets the limit if there's none, eight weeks from that week's Monday, and only the inspection of a unit that's routed to repair removes it.
- Only a repair or an unshipped return can be started, and not after its week or its deadline. It stays started for just as long as it has that routing.
- A unit ships only on or before its deadline, and a return can't be settled until it has shipped.

Those rules rely on jobs that are only tested: passing on what was sent, looking up today's date, a deadline or a product's accessories, finding the units and accessories to recall and the loans to void, and saving the result. So is finding the accessories of a recall from before they counted as missing. Withdrawing or correcting a started repair, or voiding a loan to it, is proved to ask for its hours to be counted as spent, but the counting is only tested.

**Proved** of every plan or replan that's made (src/planner.stet, src/ledger.stet):
- Each return is on an open allowance of its product's vendor, for that product's credit.
- Added to what was already used, its returns fit their allowances, its repairs fit this week's hours, and its restocked units fit their shelves. A replan first frees just what its moved units had reserved.
- Each unit that it's given gets a routing, none is regraded, and no accessory is made or lost.

Those hold because they're checked on every plan. A *solver* picks the routings, and a *ledger*, which is proved to accept just what fits, checks each pick. If it refuses one, the request fails and nothing is saved. That a request for a plan or a replan succeeds at all is only tested.

Three more rules are checked on every replan, and it's proved that none gets past the checks (src/replanner.stet):
- Besides the plan's own units, it routes only the open ones that it's given, so no started work, goods on sale or scrap that had lent.
- Those units together expect more than the plain plan would leave them with, by over `min_gain` for each move. Otherwise there's no replan. That gain can be only on paper, as above.
- It moves no open repair to `hold_for_bench` that would fit in the hours that it leaves free this week. If the solver picked that, the request would fail.

`POST /replans` is proved to pass at most one result to be saved, which is either that replan or the plain plan (src/replans.stet). Finding the units and open routings to weigh, saving the result, and that the gain matches the report are only tested.

Only the ledger gives a unit a routing or moves an accessory, which the compiler checks (src/main.stet). `POST /plans` is proved to make at most one plan, from limits that it read after taking the center's lock, and to pass only that plan's units to be saved (src/plans.stet). No proof sees into SQL, so none covers the lock itself, the sums of what was already used, or what's written. Nor is the plan's list of borrowings proved to match what moved. For those, the database counts again from the rows.

**Checked by the database** at each commit, whoever writes (src/database.stet):
- An unsafe unit stays unsafe and off sale. When a donor is marked unsafe, the units that borrowed from it and haven't left are recalled, and what they borrowed is missing if their product comes with it.
- A routing suits its unit's condition, and is final once the unit has left.
- A unit changes product only if it's still here, and is left with no routing and no `first_expected`. Each borrower whose loan that voids then lacks the accessory.
- Each return has an allowance from its own vendor, is for the credit that its product had when it was routed, fits the allowance and has a shipping day no later than the deadline.
- Each repair is in a week that has hours entered, and fits them along with the hours that were spent.
- Only a repair or a return is started. A started repair keeps its week and its hours until it loses its routing, and its week must then have at least that many spent.
- A unit joins a shelf only if there's room.
- No hold ends after its unit's hold limit, and a limit stays as it is unless the unit comes off the bench.
- An accessory is lent once, by a safe, scrapped unit to one of the same product, and stays off its donor until that borrows another, while the donor's product comes with one. A borrowing can't be changed or deleted.

The database doesn't read the clock, and can't tell a finished repair from a withdrawn one. So it doesn't check that a shipping day is the real one, or that a finished or started repair's hours were added to those spent.

**Only tested:** those last two, that plans and replans are good, that they and corrections are saved whole, that none holds a unit from its limit's Monday on, the forecast of shelf room, the prices and expected amounts, the history, the list of recalls, the report, roles, refusing unknown names, and saving through crashes and races.
- src/weeks/mixes.tests works a center at random while its allowances, hours, shelves and prices change. It compares each limit's use, each expected amount and every figure of both reports with its own tallies. A repair's expected amount only has to be one that its sale could bring. Four more mixes of steps dwell on recalls, on long holds, on starts and replans, and on corrections.
- The solver is a heuristic. On trial backlogs it found the best plan for up to eight units, and for 150 or more it came within 2% of the most that any plan could expect. Nothing guarantees that, and those in between may fall further short.
- So is a replan's search, and a second replan of a large backlog may gain a little more. For up to seven units and no shelf, src/replanner.tests compares its gain and its moves with the best there are, including after prices have risen.
- test/backlog.py runs the largest plan on two real servers at once, replans, recalls all that was lent, and then corrects the donors and recipients. test/allowances.py runs it with up to 1,200 allowances, test/replans.py runs the largest replans, and test/repairs.py replans 3,000 open repairs.
