# Reviews

## 2027-01-07, at abecbd6

One bug was found. The cases below use README.md's camera.

### Bug: a replan fails when only some of the open repairs fit its limit

**Input.** Give this week 2 bench hours. Receive two complete, faulty cameras that need 1 hour each, and run `POST /plans`, which routes both to repair. Start neither. Receive 4,999 complete, used cameras. Then call `POST /replans` or `GET /replans/preview`.

**Right answer.** A 200 that decides for the 4,999, weighs unit 1's repair, keeps unit 2's, and has a `routings_left_out` of 1. README.md says: "Open routings that don't fit are kept, and `routings_left_out` counts them."

**What it did.** Both calls answered 500 `{"error": "it failed"}`, and all 4,999 units stayed waiting. The log has a panic, `Where at src/problem.stet:22 (not a valid Item)`.

With 4,998 or 5,000 waiting, the preview is a 200. More repairs widen the range: with 100 open repairs, 4,950 waiting units and 200 shelf slots, `POST /replans` failed too. A plain plan still worked there, and so did a replan after it.

### For the owner to decide

These follow README.md and NOTES.md, so they aren't counted as bugs. Each was tried, and could hurt a user.

1. **A sold donor's accessory can't be recalled.** A faulty camera lent its charger, was withdrawn from scrap, and was sold in clearance. Marking it unsafe was a 409 `has_left`. The camera with its charger stayed on the shelf, and `GET /recalls` was empty.
2. **Nobody has to confirm that a recalled accessory was taken out.** A recalled camera was inspected with nothing missing, which suggests that the unsafe donor's charger was still in its box. It counted as lacking one, and the next plan sent it to clearance. Corrected to a radio, it was restocked.
3. **A corrected donor's accessory stays on sale** (an open question in NOTES.md). A donor was corrected to a radio, and the camera with its "charger" stayed restocked as complete.
4. **After a change of prices, a replan can choose the worse routing.** It compares a repair's old expected amount with other uses at today's prices. Both cases start with a 2-hour repair that's routed for 77.60:
   - `restock_used` rose to 100, and next week had 2 hours too. A replan put the repair off for a week, for 94.09 and a "gain" of 16.49, and left the bench idle. Repairing it now was worth 97.00, and a plain plan put it straight back.
   - `restock_used` fell to 15 and `clearance_used` to 6, and an allowance of 50 opened. A replan kept the repair, now worth 14.55, though the vendor would pay 50.00.
5. **A week can be given more repair work than its hours** (README.md's first two limits). With 2 hours in each week, last week's unstarted 2-hour repair was finished before this week's first plan, which then booked 2 more. A started repair that ran over did the same.
6. **Any inspection of a booked repair spends its hours, even if it wasn't started.** Lowering an estimate from 2 hours to 1 used up a 2-hour week, and the unit then went to clearance for 10.00.
7. **Settling the wrong unit can't be undone.** Only the amount can be changed. A restocked unit that was settled could be neither withdrawn nor marked unsafe.
8. **Ending a manager's token may not shut them out.** One manager issued another's token, and that still worked after their own was ended.

### What else was tried

All of this ran against the built server and Postgres, and found nothing. Weeks were passed by moving the stored dates back.

- **Random work:** 21,000 steps on 14 centers, with corrections, recalls, changing terms and passing weeks. None got a 500. After each of 1,900 replans, the gain matched the report, the saved units matched the reply, and allowances and hours held.
- **Callers:** no token, a wrong token and an inspector's token on ten routes. One idempotency key was repeated at once, by another account and with another request. Three writers raced a reader, whose reports always added up.
- **Crashes:** a second server was killed at four points in a plan of 5,000 units. None left a part of it saved, and the next plan was saved whole.
- **Odd input:** NUL and half a surrogate pair, years 0 and 9999, a repeated JSON key, bad cursors, an accessory named `null`, and prices and `min_gain` of 1,000,000.
- **Size:** 5,000 units for one shelf, bench or allowance, across 2,500 products, and against 50 allowances. The slowest plan moved 100,000 accessories, in 15 s.
- **Quality:** 120 plans that shared out one allowance, against the exact best. 111 matched it, and the worst was 2.2% short, for 21 units.
