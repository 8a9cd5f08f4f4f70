# Reviews

## 2027-01-07, at abecbd6

One bug was found. The cases below use README.md's camera.

### Bug: a replan fails when only some of the open repairs fit its limit

**Input.** Give this week 2 bench hours. Receive two complete, faulty cameras that need 1 hour each, and run `POST /plans`, which routes both to repair. Start neither. Receive 4,999 complete, used cameras. Then call `POST /replans` or `GET /replans/preview`.

**Right answer.** A 200 that decides for the 4,999, weighs unit 1's repair, keeps unit 2's, and has a `routings_left_out` of 1. README.md says: "Open routings that don't fit are kept, and `routings_left_out` counts them."

**What it did.** Both calls answered 500 `{"error": "it failed"}`, and all 4,999 units stayed waiting. The log has a panic, `Where at src/problem.stet:22 (not a valid Item)`.

With 4,998 or 5,000 waiting, the preview is a 200. More repairs widen the range: with 100 open repairs, 4,950 waiting units and 200 shelf slots, `POST /replans` failed too. A plain plan still worked there, and so did a replan after it.

### For the owner to decide

These follow README.md and NOTES.md, so they aren't counted as bugs. Each was tried, and could hurt a user.

1. **A sold donor's accessory can't be recalled.** A faulty camera lent its charger, was withdrawn from scrap, and was sold in clearance. Marking it unsafe was a 409 `has_left`. The camera with its charger stayed on the shelf, and `GET /recalls` was empty.
2. **Nobody has to confirm that a recalled accessory was taken out.** A recalled camera was inspected with nothing missing, which suggests that the unsafe donor's charger was still in its box. It counted as lacking one, and the next plan sent it to clearance. Corrected to a radio, it was restocked.
3. **A corrected donor's accessory stays on sale** (an open question in NOTES.md). A donor was corrected to a radio, and the camera with its "charger" stayed restocked as complete.
4. **After a change of prices, a replan can choose the worse routing.** It compares a repair's old expected amount with other uses at today's prices. Both cases start with a 2-hour repair that's routed for 77.60:
   - `restock_used` rose to 100, and next week had 2 hours too. A replan put the repair off for a week, for 94.09 and a "gain" of 16.49, and left the bench idle. Repairing it now was worth 97.00, and a plain plan put it straight back.
   - `restock_used` fell to 15 and `clearance_used` to 6, and an allowance of 50 opened. A replan kept the repair, now worth 14.55, though the vendor would pay 50.00.
5. **A week can be given more repair work than its hours** (README.md's first two limits). With 2 hours in each week, last week's unstarted 2-hour repair was finished before this week's first plan, which then booked 2 more. A started repair that ran over did the same.
6. **Any inspection of a booked repair spends its hours, even if it wasn't started.** Lowering an estimate from 2 hours to 1 used up a 2-hour week, and the unit then went to clearance for 10.00.
7. **Settling the wrong unit can't be undone.** Only the amount can be changed. A restocked unit that was settled could be neither withdrawn nor marked unsafe.
8. **Ending a manager's token may not shut them out.** One manager issued another's token, and that still worked after their own was ended.

### What else was tried

All of this ran against the built server and Postgres, and found nothing. Weeks were passed by moving the stored dates back.

- **Random work:** 21,000 steps on 14 centers, with corrections, recalls, changing terms and passing weeks. None got a 500. After each of 1,900 replans, the gain matched the report, the saved units matched the reply, and allowances and hours held.
- **Callers:** no token, a wrong token and an inspector's token on ten routes. One idempotency key was repeated at once, by another account and with another request. Three writers raced a reader, whose reports always added up.
- **Crashes:** a second server was killed at four points in a plan of 5,000 units. None left a part of it saved, and the next plan was saved whole.
- **Odd input:** NUL and half a surrogate pair, years 0 and 9999, a repeated JSON key, bad cursors, an accessory named `null`, and prices and `min_gain` of 1,000,000.
- **Size:** 5,000 units for one shelf, bench or allowance, across 2,500 products, and against 50 allowances. The slowest plan moved 100,000 accessories, in 15 s.
- **Quality:** 120 plans that shared out one allowance, against the exact best. 111 matched it, and the worst was 2.2% short, for 21 units.

## 2027-01-07, a second review, at de5e5f2

No new bug was found. The code hasn't changed since the review above, so its bug is still open. The cases below use README.md's camera.

### For the owner to decide

These follow README.md and NOTES.md, so they aren't counted as bugs. Each was tried, and could hurt a user.

1. **The report can count one place on the shelf twice.** A repair keeps its expected amount when a later plan gives its place away. The ticket accepts that for a replan's `gain`, but plain plans do it too, even when nothing is gained:
   - Give each of eight weeks 2 bench hours. Receive complete cameras: 2 like new, 4 used, and 6 faulty that need 1 hour each. Four plans in a row left `open_expected` at 819.26, 840.78, 821.52 and 840.78, though no routing of these units can bring over 819.26. After the second, units 4 and 7 both expected 77.60 from next week's one place.
   - With one slot and no weekly sales, a repair was routed for 77.60, and the next plan gave the slot to a like-new camera. The repair could then only be cleared, for 29.10. But the report still expected 177.60, and a replan kept the repair when the vendor offered 50.00.
2. **A replan can leave the bench idle with no change of prices.** This widens gap 4 above, and README.md warns only of changed prices. In both cases the repair needed 2 hours, and a plain plan put it straight back, for 77.60:
   - A repair was routed for 73.01, behind two cameras on the shelf and two held. The two on the shelf sold. A replan put the repair off until next week's 2 hours, for 75.27.
   - A repair without its charger was routed for 29.10, and then a broken, complete camera arrived. The next bench hours were six weeks off. A replan lent the charger and held the unit until then, for 64.61.
3. **A vendor can be sent more than its allowance after its credit rises.** Two broken cameras were routed on an allowance of 100, and `vendor_credit` then rose to 80. Both shipped and were settled for 160 in all, with no warning. `used` stayed at 100.00.
4. **A misplaced `min_gain` is taken as 0.** `POST /replans` with the body `{"min_gain": 1000}` was a 200, and moved a return to clearance for a gain of 30.00. The preview ignored `?mingain=1000` likewise. Other writes take their values in the body, where an unknown name is a 400.
5. **An inspection doesn't undo a loan that never happened.** A plan restocked a camera with a broken one's charger. In two separate runs:
   - The donor was inspected as lacking its charger, as it would be if it never had one. The camera stayed on sale as complete.
   - The camera was inspected as used and lacking its charger, as it would be before the floor had moved that. The donor was inspected as complete. Both then counted as lacking one, and the next plan cleared the camera for 30.00.
6. **Old scrap can keep newer scrap out of every replan.** With 5,000 unsettled scrapped units from one vendor, a later one from Acme never got Acme's new allowance of 50. Each replan had a `routings_left_out` of 1 and no decisions.
7. **A full plan gives away the places of the holds that it leaves out.** With 8 like-new cameras held and 5,000 waiting, a plan left two holds on each week's one place. The next plan cleared 8 of the 16.
8. **Repeating a plan can lose a little,** since each searches afresh and may clear or scrap a unit that the last one held. On 25 backlogs of 60 units, 30 more plans lowered `open_expected` by about 2% in two, which each lost a held unit, and by at most 0.7% in the rest.

### What else was tried

All of this ran against the built server and Postgres, and found nothing.

- **Quality with accessories, shelves and the bench together:** 98 plans against the exact best, with one bench week and no weekly sales. All 40 of 8 units matched it. The worst of 20 units was 1.2% short, and of 160 or 4,000, 0.2%. One donor for up to 20 recipients, and the reverse, matched too. One long repair against 10 or 40 short ones fell up to 4.1% short, which README.md allows for.
- **An old center:** a million settled units, 200,000 of them on one open allowance, and separately 50,000 stripped units in scrap. Both were added by SQL. No plan, replan, report or list took much over 1 s.
- **Upgrades:** databases filled by the servers of 0474582 and 67dce20. Each unit, history, allowance, bench week and the center's report read the same afterward, and 1,200 more random steps on each got no 500.
- **Previews under load:** 2,200 on a second server while three writers worked, and three of the largest at once beside a replan.
- **The database:** connections cut at three points in a plan, and a server frozen while it held the lock. Nothing was half saved, and the other server's write went through after 15 s. Another time zone, date style and default isolation changed nothing.
- **Paging:** all ten lists, with over 200 entries each, by 1, 7 and 200.
- **Odd requests:** patches with nulls, fixed fields and exponents, and empty or repeated query values. Repeating the key of a plan with 50,000 borrowings was a 409 `already_done`, since a reply over 1 MB isn't kept.
