# Notes

## Open questions
None.

## What must always hold
1. The same final history of plans, users and prices costs the same total, whatever order the changes were entered, approved and billed in.
2. No invoice line is credited for more than it charged. A credit cites the line that charged for those days, and is at that line's price.
3. Each day is charged at its contract's price for that day's plan, for the users last asked for by that day, or for its term's minimum if that's more. A cancellation asks for no users.
4. Nobody is charged twice: an invoice has only the difference from what's been invoiced, and never changes once it's issued.
5. Only a change that an account manager drafted and billing staff approved is billed. A preview changes nothing.
6. An approved change stays on finance's list until it's been billed, and once a contract has been billed, the list shows each of its reductions that's still waiting.
7. A customer never sees another customer's contracts, changes or invoices, and never learns its agreed prices.
8. An account has one token at most, and one that's been replaced no longer works.
9. Asking for fewer users in a change, with all else the same, never costs more.
10. A cancellation stands at the moment that it's approved, so the contract then has an `ends_on`. Once the contract has been billed, its invoices come to nothing for each day from its `ends_on`. A cancellation never hides a renewal that has something to charge.
11. A request with a field or parameter that its route doesn't take changes nothing.

## Other rules
### Changes
- A change may be dated any distance in the past. No change moves the renewal date, and nor does a customer's coming back.
- A change's plan holds until the next-dated change of plan, and its users until the next-dated change of users. So a backdated change doesn't undo a later one.
- An approved change is never withdrawn. It's corrected by a later draft for the same day, which is a change like any other. So after a mistaken 300 users in June is corrected back to 20, a rise to 25 from March lasts only until June.
- An earlier start's days have no minimum, and are priced as part of the year before the contract's start. They have the signed prices, unless an earlier start gives others. The signed plan, users and prices take over at the start.
- An earlier start is undone by a change to 0 users on the same day, and never by a cancellation, even one on the contract's first day. Undoing it leaves its plan and prices, so another that's dated on or after it has those, unless it names its own.

### The minimum
- The minimum counts users, and not money. A new plan or price takes effect on its date, even beside a reduction that waits, and covers the users who are held at the minimum. So a switch to a free plan can credit the whole year.
- A reduction waits for the renewal after its date, which may have passed. One that's dated on a renewal day, even a cancellation, never waits.
- A renewal lowers the minimum to the users asked for on that day, if that's fewer. So a customer who comes back after a renewal that had no users has no minimum.
- A reduction that's waiting is dropped if a correction, or a later-dated change up to the renewal day, leaves another number of users asked for. It then has no `waits_until`. The days between it and a later-dated change are still at the minimum.

### Cancellations
- A change that undoes a cancellation or brings the customer back can be approved after it, with no warning. A change of plan or prices does neither, but applies if the customer comes back.
- A cancellation corrects a change of users that was drafted earlier for the same day, which then brings nobody back. It isn't approved if the customer would come back after it, even if they'd then leave again.
- Only a cancellation takes a contract off the list of renewals, and a change to 0 users doesn't. A contract that's never been billed stays there, even with nothing due.

### Prices
- Agreeing a price never switches the plan, and a switch never ends an agreed price. It holds, with its rise, until the next-dated one for the same plan. So a correction replaces only the prices of the plans that it names, and the way back to the list price is to agree that, with no rise.
- An agreed price rises at each renewal after its date, even while its plan isn't in use, and never before the first renewal. Rises compound, and half a cent is rounded up.
- When a billed day's price changes, all that's left of its lines is credited at the old price, and the day is charged again at the new one.
- The list of a contract's prices shows the signed ones for a day before its start that no earlier start covers.

### Finance's list
- A change that takes effect in a later term, even in part, stays `approved` until that term is billed. That goes for a reduction that waits, even once its credit down to the minimum has been invoiced, and for a change with a mistyped year. A rise to come, or a price for a plan that isn't in use, doesn't keep a change on the list.
- A change's `invoice_id` is the invoice that finished billing it, or null if there was no difference.
- A `billed` reduction can come to wait, if a later change raises its term's minimum or undoes what had dropped it. It's then among its contract's `changes` in both reports, until that renewal is billed or it's dropped. It stays `billed`, keeps its `invoice_id`, and isn't among `billed_change_ids` again.

### Dates, requests and accounts
- "Today" is the date in UTC. A contract that starts on February 29 renews on February 28 in a year that has none.
- A missing token or the wrong role is refused before a parameter or a body is, and a record that doesn't exist after. A GET's body is ignored.
- Accounts can't be listed or closed. To shut someone out, replace their token.
- Invoice ids rise, but may have gaps. All ids are counted across customers, so the gaps between a customer's own show roughly how many records others have.
- A customer sees its own drafts and rejected changes, including a discount that was turned down. It also sees every plan, with its name and list price, so a discount is only private if it's an agreed price.
- There's no rate limit, so a caller who floods the previews slows down everyone else.
