# Notes

## Open questions
None.

## What must always hold
1. The same final history of plans, users and prices costs the same total, whatever order the changes were entered, approved and billed in.
2. No invoice line is credited for more than it charged, and a credit cites the line that charged for those days.
3. Each day is charged for the users last asked for by that day, or for its term's minimum if that's more. So only the part of a reduction that's below the minimum waits until renewal. A cancellation asks for no users.
4. Nobody is charged twice: an invoice has only the difference from what's been invoiced, and never changes once it's issued.
5. Only a change that an account manager drafted and billing staff approved is billed. A preview changes nothing.
6. An approved change stays on finance's list until it's been billed.
7. A customer never sees another customer's contracts, changes or invoices, and never learns its agreed prices.
8. An account has one token at most, and one that's been replaced no longer works.
9. Asking for fewer users in a change, with all else the same, never costs more.
10. Each day is charged at its contract's price for that day's plan, and a credit is always at the price of the line that it cites.
11. Once a contract has been billed, its invoices come to nothing for each day from its `ends_on`.
12. A cancellation never hides a renewal that has something to charge.
13. A cancellation stands at the moment that it's approved, so the contract then has an `ends_on`.
14. A request with a field or parameter that its route doesn't take changes nothing.
15. Once a contract has been billed, finance's list shows each of its reductions that's still waiting.

## Other rules
- The minimum counts users, and not money. A switch to a cheaper plan takes effect at once, so one to a free plan can credit the whole year. So does a new price, which also covers the users who are held at the minimum.
- After a renewal, the minimum is the old one, or the number of users asked for on the renewal day if that's lower. It never rises.
- The days before the contract's start have no minimum. So an earlier start that was a mistake can be undone, by a change to 0 users on the same day.
- Undoing an earlier start leaves its plan. So another earlier start that's dated on or after it is on that plan, unless it names one.
- A change may be dated any distance in the past, in an earlier term or before the contract's start. The renewal date never moves. The part of a reduction that's below the minimum takes effect at the renewal after its date, which may have passed.
- Of two changes for the same day, the one drafted later stands, as a correction.
- An approved change is corrected, and never withdrawn. The correction is a change like any other, so after a mistaken 300 users in June is corrected back to 20, a rise to 25 from March lasts only until June. A change with a mistyped year stays on finance's list until that year.
- A change's plan holds until the next-dated change of plan, and its users until the next-dated change of users. So a backdated change doesn't undo a later one.
- If a change has both a plan and a reduction that waits, the plan still switches on the change's date.
- A reduction that's waiting is dropped if a correction, or a later-dated change up to the renewal day, leaves another number of users asked for. It then has no `waits_until`, and counts as billed with its own term. The days between it and a later-dated change are still at the minimum.
- An earlier start's plan and users hold until the contract's start, when the signed ones take over. Its days are priced as part of the year before that start.
- A cancellation doesn't free a customer from its minimum before the renewal. It takes effect on its date if that term has no minimum, or else at the next renewal. Until then it's a reduction that waits. One that's dated on a renewal day never waits.
- A later-dated change of users, even to 0, brings a cancelled customer back, and one for the same day that's drafted later undoes the cancellation. Such a change can be approved after the cancellation, with no warning. A change of plan or prices does neither, but applies if the customer comes back. The renewal date never moves.
- A cancellation corrects a change of users that was drafted earlier for the same day, which then brings nobody back. Of several cancellations that stand, the earliest counts.
- A cancellation isn't approved if the customer would come back after it, even if they'd then leave again.
- A customer who comes back after a renewal that had no users has no minimum.
- A cancellation leaves an earlier start's days as they are, even if it's dated on the contract's first day.
- A contract leaves the list of renewals once its `billed_until` is on or after its `ends_on`. So one that's never been billed stays there, even with nothing due. A change to 0 users isn't a cancellation, and doesn't take it off.
- A contract's price for a plan is the one last agreed by that day, or else the list price, which never rises. Agreeing a price never switches the plan, and a switch never ends an agreed price.
- An agreed price, with its rise, holds until the next-dated one for the same plan. So a correction replaces only the prices of the plans that it names, and the way back to the list price is to agree that, with no rise.
- An agreed price rises at each renewal after its date, even while its plan isn't in use. Rises compound. Each result is rounded to the nearest cent, with a half going up, and stops at 100,000,000.
- An earlier start's days have the signed prices, unless an earlier start gives others. Those hold until the contract's start, even if that earlier start's users are undone. Nothing rises before the first renewal.
- The list of a contract's prices shows the signed ones for a day before its start that no earlier start covers.
- When a billed day's price changes, all that's left of its lines is credited at the old price, and the day is charged again at the new one.
- If several lines charged for a day's users, a reduction is credited to the oldest first.
- A contract that starts on February 29 renews on February 28 in a year that has none.
- "Today" is the date in UTC.
- A change that takes effect in a later term, even in part, counts as unbilled until that term is billed. So a reduction that waits stays `approved` and on finance's list, even once its credit down to the minimum has been invoiced. A change's `invoice_id` is the invoice that finished billing it, or null if there was no difference.
- A `billed` reduction can come to wait, if a later change raises its term's minimum or undoes what had dropped it. It's then among its contract's `changes` in the reports, until that renewal is billed or it's dropped. It stays `billed`, keeps its `invoice_id`, and isn't among `billed_change_ids` again.
- A rise to come, or a price for a plan that isn't in use, doesn't keep a change on finance's list.
- A missing token or the wrong role is refused before a parameter or a body is, and a record that doesn't exist after. A GET's body is ignored.
- Accounts can't be listed or closed. To shut someone out, replace their token.
- Invoice ids rise, but may have gaps.
- Ids are counted across all customers, so the gaps between a customer's own show roughly how many records others have.
- A customer sees its own drafts and rejected changes, including a discount that was turned down.
- Every customer sees every plan, with its name and list price. So a discount is only private if it's an agreed price, and not a plan of its own.
- There's no rate limit, so a caller who floods the previews slows down everyone else.
- A very large invoice isn't split. README.md gives the limit.
