# Best Use of a Return

This is an HTTP service for a returns center, where goods come back from customers and lose value every week that they wait. It decides what to do with each one, so that the center recovers the most money. It keeps its data in Postgres.

Inspectors grade what arrives, and note any accessories that are missing. Managers enter resale prices, shelf sizes, the repair bench's hours and how much each vendor will take back. The service then sends each item to restocking, repair, the vendor, clearance or scrap, or holds it until there's room for it. As the money comes in, a report sets it against what was expected, by product and by the reason for the return.

## The words that it uses

- A *unit* is one returned item of a product. Its *grade* is `like_new`, `used`, `faulty` or `broken`, and only a faulty one can be repaired. An inspector can also mark a unit *unsafe*, which keeps it off sale for good.
- An *allowance* is an amount that a vendor will credit for units that are shipped back by a deadline.
- A *plan* decides for all the waiting units at once. It gives each a *routing*, which is a destination and the amount that the unit is expected to bring there. A *replan* also reconsiders work that the floor hasn't started.
- A *donor* is a scrapped unit whose accessory a plan gives to another unit, to make that one complete. The donor *lends* the accessory, and the *recipient* *borrows* it, though it isn't given back.
- A *recall* happens when a donor is later marked unsafe. Its recipients that are still here lose their routings, and wait until an inspector finds that the accessory has been taken out.
- To *settle* a unit is to record the money that it really brought, once it has been sold, credited by its vendor or disposed of. A unit has *left* the center once it's settled or shipped.

## Running it

You need Stet and Postgres 14 or later, and the example also uses bash, curl and openssl. From the top of the project, this builds the server, starts it and waits until it's listening:

```sh
stet build
export ADMIN_TOKEN=$(openssl rand -hex 16)
kit/bin/with-database tmp/main > server.log 2>&1 &
curl -s -o /dev/null --retry 30 --retry-connrefused --retry-delay 1 127.0.0.1:8080/healthz
```

ADMIN_TOKEN is the first manager's token. HOST and PORT say where to listen, and DATABASE_URL names the database, which several copies of the server can share. If that isn't set, `kit/bin/with-database` starts a development database, and finds it again on the next run. The example needs an empty one.

### A first plan

Enter a vendor and a camera. Then receive two cameras, of which one is like new but has no charger, and the other is broken. Here `api` prints the server's reply, and `send` doesn't.

```sh
api() { curl -s -X "$1" "127.0.0.1:8080$2" -H "Authorization: Bearer $ADMIN_TOKEN" ${3:+--json "$3"}; echo; }
send() { api "$@" > /dev/null; }

send POST /vendors '{"name": "Acme"}'
send POST /products '{"sku": "cam", "name": "Camera", "accessories": ["charger"],
  "vendor_id": 1, "vendor_credit": 50, "shelf_slots": 2, "weekly_sales": 1,
  "prices": {"restock_like_new": 100, "restock_used": 80, "clearance_like_new": 40,
    "clearance_used": 30, "clearance_faulty": 10, "weekly_drop_percent": 3}}'
send POST /units '{"product_id": 1, "reason": "changed_mind",
  "condition": {"grade": "like_new", "is_unsafe": false, "missing": ["charger"]}}'
send POST /units '{"product_id": 1, "reason": "damaged_in_transit",
  "condition": {"grade": "broken", "is_unsafe": false, "missing": []}}'
api POST /plans
```

Without a charger, unit 1 would bring 40.00 in clearance. So the plan scraps unit 2, takes its charger, and restocks unit 1 for 100.00. The server prints each reply on one line, and they're wrapped here.

```json
{"expected":100.00,
 "decisions":[
   {"unit_id":1,"product_id":1,"destination":"restock","expected":100.00},
   {"unit_id":2,"product_id":1,"destination":"scrap","expected":0.00}],
 "borrowings":[{"accessory":"charger","donor_id":2,"recipient_id":1}],
 "units_left_out":0}
```

The camera sells for 95.00, so settle it and ask for the report:

```sh
send PUT /units/1/recovery '{"amount": 95}'
api GET /reports/recovery
```

It brought 5.00 less than was expected. The scrapped camera counts in `open_units`, since nobody has settled it.

```json
{"total":{"settled_units":1,"first_expected":100.00,"expected":100.00,"recovered":95.00,
   "difference":-5.00,"open_units":1,"open_expected":0.00},
 "by_reason":[
   {"reason":"changed_mind","settled_units":1,"first_expected":100.00,"expected":100.00,
    "recovered":95.00,"difference":-5.00,"open_units":0,"open_expected":0.00},
   {"reason":"damaged_in_transit","settled_units":0,"first_expected":0.00,"expected":0.00,
    "recovered":0.00,"difference":0.00,"open_units":1,"open_expected":0.00}]}
```

### A replan

Acme now allows 100.00, which is the credit for two cameras. The morning's plan spends that on units 3 and 4, which are used, and the floor starts on unit 3. Then two broken cameras arrive, which a plan would scrap, so replan instead:

```sh
receive() { send POST /units '{"product_id": 1, "reason": "defective",
  "condition": {"grade": "'$1'", "is_unsafe": false, "missing": ["charger"]}}'; }

send POST /allowances '{"vendor_id": 1, "amount": 100, "deadline": "'$(date -u +%F)'"}'
receive used; receive used
send POST /plans
send POST /units/3/start '{"destination": "vendor"}'
receive broken; receive broken
api POST '/replans?min_gain=5'
```

The replan gives unit 4's credit to a broken camera and sends unit 4 to clearance, for a gain of 30.00. Unit 3 stays where it is, since it was started.

```json
{"expected":80.00,
 "decisions":[
   {"unit_id":5,"product_id":1,"destination":"vendor","expected":50.00,"allowance_id":1},
   {"unit_id":6,"product_id":1,"destination":"scrap","expected":0.00},
   {"unit_id":4,"product_id":1,"destination":"clearance","expected":30.00,
    "was":{"destination":"vendor","expected":50.00,"allowance_id":1}}],
 "borrowings":[],"units_left_out":0,"gain":30.00,"routings_left_out":0}
```

The floor's list of returns to pack is `GET /units?stage=routed&destination=vendor&started=false`, and `POST /units/3/shipment` records that one has gone. When you've finished, `kill $!` stops the server.

## Routes

Every route but `/healthz` needs a bearer token. Those marked M are for managers. Money and hours have up to two decimal places. A list is `{"items", "next"}`, and takes `limit` and `after`. A write that's repeated with the same `idempotency-key` header is done once, apart from issuing a token.

On every route but `/healthz`, a name in the query or the body that the route doesn't take is a 400 `unknown_name`, with that name in `field`. A route that takes no body, including a `GET`, accepts none or `{}`, and any other is a 400. Such a request changes nothing, and a 401 or 403 comes first.

| Route | | What it does |
|-|-|-|
| `GET`, `POST /accounts` | M | Lists accounts, or adds `{name, role}`. A role is `inspector` or `manager` |
| `POST /accounts/:id/token` | M | Issues a token, and ends the account's last one. For the first manager, change ADMIN_TOKEN instead |
| `POST /vendors` | M | Adds `{name}` |
| `POST /products` | M | Adds a product, as in the example. `weekly_sales` is how many its shelf is expected to sell |
| `PATCH /products/:id` | M | Changes `name`, `vendor_credit`, `shelf_slots` or `weekly_sales` |
| `PUT /products/:id/prices` | M | Enters today's prices |
| `POST /allowances` | M | Adds `{vendor_id, amount, deadline}` |
| `PATCH /allowances/:id` | M | Changes `amount` or `deadline` |
| `PUT /bench/:monday` | M | Sets a week's `{hours}` |
| `GET /vendors`, `/products?sku`, `/products/:id`, `/allowances?vendor_id`, `/allowances/:id`, `/bench?from` | | Shows those, with today's prices for one product, and how much of each limit is `used` |
| `POST /units` | | Receives `{product_id, reason, condition}` |
| `POST /units/:id/inspections` | | Records a new condition. Of a unit that was disposed of or shipped, it records only an unsafe mark |
| `POST /units/:id/correction` | | Makes a unit the `{product_id, missing}` that it really is, unless it has left. `missing` lists which of that product's accessories it lacks |
| `GET /units?product_id&stage&destination&started` | | Lists units. With `stage=routed` and a destination, it's a work list. `started` is `true` or `false` |
| `GET /units/:id`, `/units/:id/history` | | Shows a unit, or each of its grades, corrections, routings and borrowings |
| `GET /plans/preview`, `POST /plans` | M | Shows a plan, or carries it out |
| `GET /replans/preview?min_gain`, `POST /replans?min_gain` | M | Shows a replan, or carries it out |
| `POST /units/:id/start` | | Sets a unit's `started_on`, if it's routed to `{destination}`, which is `repair` or `vendor`. Shipping and finishing a repair need no start |
| `GET /borrowings` | | Lists the accessories that plans have moved, newest first |
| `GET /recalls` | | Lists those whose donor is marked unsafe, each with today's `recipient_stage` and any `recipient_destination`. It says which buyers to contact, and what to take out of which box |
| `DELETE /units/:id/routing` | M | *Withdraws* a unit's routing, which sends it back to wait and frees what it had reserved, apart from a started repair's hours |
| `POST /units/:id/shipment` | | Ships a unit to its vendor |
| `PUT /units/:id/recovery` | M | Settles a unit for `{amount}`, or corrects that. For scrap, it records the disposal |
| `GET /reports/recovery?from&to` | M | Reports in total and by reason, on the units that were received in those days |
| `GET /reports/recovery/products?from&to` | M | The same for each product |

A *condition* is `{grade, is_unsafe, missing}`, and a faulty unit's also has `repair_hours`. A *reason* is `changed_mind`, `wrong_item`, `not_as_described`, `damaged_in_transit`, `defective` or `other`. A unit's *stage* is `waiting`, `recalled`, `routed`, `shipped` or `settled`. NOTES.md has the finer rules, such as how prices are rounded and ties are broken.

## How a plan works

Run a plan as often as you like, such as each morning. It decides for the units that are waiting or held, and for those that missed their vendor's deadline or weren't started in their week at the bench. It weighs them all together, since they compete for shelf slots, bench hours, allowances and spare accessories, and it looks eight weeks ahead. A faulty unit is scrapped if its accessories are worth more in others. An inspection that finds a change sends the unit back to wait for the next plan.

If waiting still beats clearance, a unit gets `hold_for_shelf` or `hold_for_bench`. Its first hold gives it a `hold_limit`, which is the Monday eight weeks after that of the plan's week. No plan holds it for a later week, so from that Monday any plan that takes it restocks, repairs, returns, clears or scraps it.

A plan takes up to 5,000 units, and `units_left_out` counts the rest. If a vendor has over 50 open allowances, the limit is 250,000 divided by their number. Held units come last, in the order that their holds end.

Other writes wait for a plan. One of 5,000 units took about 3 s for a mixed backlog, and 8 s for the hardest that was tried. Each thousand accessories that it moves add about 0.2 s.

## How a replan works

A replan decides for the units that a plan would take, and weighs the *open* routings with them. Of those that a plan would leave alone, these are open:
- a repair, or an unshipped return, that isn't started
- scrap that isn't settled and has lent nothing.

Such a unit may go wherever a waiting one could, but a repair goes to `hold_for_bench` only if, once the replan is done, this week has fewer free hours than it needs. A unit *moves* if its destination or allowance changes, and otherwise it keeps its routing and its expected amount.

The *gain* is how much higher the report's total `open_expected` is than a plain plan would leave it. `min_gain` is what it's worth to leave one unit where it is, from 0 to 1,000,000, and is 0 if it's left out. A replan seeks the most gain less `min_gain` for each move. Unless it finds a way to bring that above 0, it does just what a plain plan would.

A routing that's kept counts at the amount that it was routed for, and one that moves at today's. So after a change of prices, or a change on the shelf, a gain can be only on paper.

The reply is a plan's, with `gain` and `routings_left_out`. Its `decisions` are for the plan's own units and then those that moved. Each of those has `was`, its old routing, which says where to fetch it from.

A plan's limit covers both kinds of unit, so a replan takes 5,000 in all, or 250,000 divided by a vendor's open allowances if that's fewer. The plan's own come first, and then open repairs, returns and scrap, each by lowest id. Open routings that don't fit are kept, and `routings_left_out` counts them. A replan makes the plain plan first, so it takes up to about twice as long, and other writes wait for it too.

## Repairs

A plan books a repair against this week's bench hours. To finish the repair, inspect the unit, which then waits for the next plan whatever the inspection finds.

When a unit leaves the bench, its hours are either freed or *spent*, which means that they can't be booked again. An inspection or a recall always spends them, since a repair needs no start and the work may have been done. A withdrawal, a correction or a voided loan spends them only if the repair was started.

## Recalls

What made a donor unsafe may be an accessory that it has lent. So when a donor is first marked unsafe, even after it was disposed of or shipped, each of its recipients that hasn't left becomes `recalled`. The recipient loses its routing, and the accessory counts as missing until a plan lends it another, whatever an inspection says. `GET /recalls` also lists the recipients that have left, so that you can contact their buyers.

A unit stays recalled, and no plan takes it, until one inspection lists each recalled accessory as missing. That needn't list one that a plan has since replaced, or that the unit's product doesn't come with.

## Corrections

If a unit was received as the wrong product, a *correction* makes it the right one. That sends it back to wait, unless it's recalled. It frees what the unit had reserved, apart from a started repair's hours, and the next plan that routes it sets `first_expected` afresh.

A donor may turn out to be a product that doesn't come with an accessory that it lent, as when a camera that lent a charger is corrected to a radio. That correction *voids* the loan. The recipient then lacks the accessory and loses its routing as on a withdrawal, and its history gains `loan_voided`, with `accessory` and `donor_id`. That's no recall, so a plan may take it at once, and an inspection may find the accessory there.

A recipient is left alone if it has left, already lacks the accessory, has borrowed another since, or is now a product that comes with none. The donor's other recipients keep their routings. A voided loan stays in the list of borrowings, and marking its donor unsafe still recalls.

## Limits

**Repairs**
- The bench keeps within its hours only if each week's first plan is run before its work starts. Until then, last week's unstarted repairs are still on the work list, and count against last week.
- A started repair counts against the week that it was booked for, however long it takes. To allow for one that runs over, enter fewer hours for the next week.
- Any inspection of a booked repair spends its hours, so withdraw it before lowering an estimate.

**Money**
- A repair keeps its expected amount. So `open_expected` can count one place on the shelf twice, and a replan can keep a repair that's now worth less than the vendor's credit.
- Settling can't be undone, apart from its amount.
- An allowance counts the credit that was claimed, even if the vendor pays more.

**Accessories**
- Inspecting a donor doesn't undo its loan.
- A sold unit can't be marked unsafe. So if it had lent an accessory, that can't be recalled.
- An inspection can't list an accessory that the unit's product doesn't come with. So if a camera with a recalled charger is corrected to a radio, any inspection ends its recall, even with the charger still in the box. `GET /recalls` says what to take out.
- An inspection that finds a recalled accessory in the box after the recall has ended doesn't recall the unit again. The accessory still counts as missing, but the unit can go to clearance.

**Large backlogs**
- A backlog of unsettled scrap can keep later scrap out of replans, since a replan takes the oldest first.
- A full plan can give away the places of the holds that it leaves out.

**Accounts**
- Any manager can issue another's token, apart from the first manager's.

## What's proved, and what's only tested

A rule that's *proved* holds for every input, and `stet prove` checks that. But no proof sees into SQL or checks the clock. So reading a request, looking up today's date, a product or a deadline, taking the center's lock and saving the result are only tested. To make up for that, *the database checks* the main rules again at each commit, whoever writes. `stet test --scripts` runs the tests.

The proofs about one unit are in src/unit.stet, and those about plans are in src/ledger.stet, src/planner.stet and src/replanner.stet. The database's rules are in src/database.stet.

### Unsafe and unfit goods stay off sale

It's proved that an unsafe unit is only ever routed to the vendor or to scrap, and that its mark is never lifted. A unit that's routed to restocking works and is complete, and a safe one that works is never scrapped.

It's also proved that inspecting a unit that's still here records its grade, its repair hours, an unsafe mark and each accessory that was found missing. If that changes anything, the unit loses its routing. A unit that was disposed of or shipped can still be marked unsafe, which changes nothing else about it, and any other inspection of a unit that has left is refused.

The database checks that an unsafe unit stays unsafe and off sale, and that a routing suits its unit's condition and is final once the unit has left.

### Plans keep within allowances, hours and shelves

A *solver* picks the routings, and a *ledger* checks each pick on every plan and replan. If it refuses one, the request fails and nothing is saved. The ledger is proved to accept just what fits, and the compiler checks that nothing else routes a unit or moves an accessory. So these are proved of every plan or replan that's made:
- Each return is on an open allowance of its product's vendor, for that product's credit.
- Added to what was already used, its returns fit their allowances, its repairs fit this week's hours, and its restocked units fit their shelves. A replan first frees just what its moved units had reserved.
- Each unit that it's given gets a routing, none is regraded, and no accessory is made or lost.

`POST /plans` is proved to make at most one plan, from limits that it read after asking for the center's lock, and to pass only that plan's units to be saved. Adding up what was already used is only tested, and so is that a request for a plan succeeds at all.

The database counts again from the rows. Each return has to be on an allowance from its own vendor, be for the credit that its product had when it was routed, and fit the allowance. Each repair has to be in a week that has hours entered, and fit them along with those that were spent. A unit joins a shelf only if there's room.

### Deadlines, holds and started work

It's proved that a unit ships only on or before its deadline, and that a return can't be settled until it has shipped. The database checks the shipping day against the deadline too, but can't tell whether it's the real day.

It's proved that no hold is set to end after its unit's hold limit. A hold sets the limit if there's none, eight weeks from that week's Monday, and only the inspection of a unit that's routed to repair removes it. The database also checks that no hold ends after its limit, and that a limit stays as it is unless the unit comes off the bench. That no plan holds a unit from its limit's Monday on is only tested.

It's proved that only a repair or an unshipped return can be started, and not after its week or its deadline. It stays started for just as long as it has that routing. When a withdrawal, an inspection, a recall, a correction or a voided loan takes a started repair off the bench, src/units.stet is proved to ask for its hours to be spent. The database checks that only a repair or a return is started, that a started repair keeps its week and its hours until it loses its routing, and that its week then has at least that many spent. Adding the hours to those spent is only tested, as is what happens to an unstarted repair's hours.

### An accessory completes only one unit

It's proved that lending moves just that accessory, from a safe, scrapped unit that has it to a unit of the same product, and that neither can lend it again. A lent or recalled accessory counts as missing until the unit borrows another, whatever an inspection or a correction says, for as long as the unit's product comes with one.

A plan's list of borrowings isn't proved to match what moved. The database checks that, and that each accessory is lent once, by a safe, scrapped unit to one of the same product. It also checks that the accessory stays off its donor as above, and that no borrowing is changed or deleted.

### Recalls and corrections

It's proved that a recalled unit has no routing, so it's off sale. Only an inspection ends that, and just if it lists as missing each recalled accessory that hasn't been replaced and that the unit's product comes with. Finding the units and accessories to recall is only tested, including those of a recall that an older build made. But when a donor is marked unsafe, the database checks that its recipients that haven't left are recalled, and that what they borrowed is missing if their product comes with it.

It's proved that a correction is refused if the unit has left or is already that product, and that nothing else changes a unit's product. Any other correction takes away the routing and `first_expected`, and keeps the id, reason, day of receipt, grade, repair hours, unsafe mark and hold limit. The unit then lacks just what's listed, and any lent or recalled accessory as above. Voiding a loan leaves its recipient without that accessory or a routing, and neither starts nor ends a recall. Finding the loans to void is only tested. But the database checks that each of those recipients lacks the accessory, and that a unit changes product only if it's still here, and is left with no routing and no `first_expected`.

### Replans

Three more rules are checked on every replan, and it's proved that none gets past the checks:
- Besides the plan's own units, it routes only the open ones that it's given, so no started work, goods on sale or scrap that had lent.
- Those units together expect more than the plain plan would leave them with, by over `min_gain` for each move. Otherwise there's no replan. That gain can be only on paper, as above.
- It moves no open repair to `hold_for_bench` that would fit in the hours that it leaves free this week. If the solver picked that, the request would fail.

`POST /replans` is proved to pass at most one result to be saved, which is either that replan or the plain plan. Finding the units and open routings to weigh, and that the gain matches the report, are only tested.

### What's only tested

That a plan is a good one is only tested, since the solver is a heuristic. On trial backlogs it found the best plan for up to eight units, and for 150 or more it came within 2% of the most that any plan could expect. Nothing guarantees that, and those in between may fall further short. A replan's search is a heuristic too, so a second replan of a large backlog may gain a little more. For up to seven units and no shelf, src/replanner.tests compares its gain and its moves with the best there are.

The prices, the expected amounts, the forecast of shelf room, the history, the list of recalls and the reports are only tested. So are roles, refusing unknown names, and that plans, replans and corrections are saved whole through crashes and races.

The tests in src/weeks/ work a center at random while its allowances, hours, shelves and prices change. They compare each limit's use, each expected amount and every figure of both reports with their own tallies, though a repair's expected amount only has to be one that its sale could bring. The scripts in test/ run the largest plans, replans, recalls and corrections through the built server, and one of them runs two servers at once.
