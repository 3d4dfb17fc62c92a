# Reviews

## 2027-01-07, at 4cdf0aa
**No bug found.**

### What I tried
All of it was on the built server and Postgres.
- 300 random contracts, with drafts, decisions, previews and bills in any order, against a day-by-day model of my own. They had cancellations, minimums, rising prices, earlier starts, February 29, and changes on and beside renewals. The totals, each day's users, the credits and `ends_on` all agreed.
- 500 more, with `billed_until` set to a past or coming renewal in the database. The renewals report agreed with each `ends_on`, and hid nothing that had a cost.
- No token, a replaced one, another customer's and the wrong role. Odd JSON, names, dates, ids and pages. Repeated and reused idempotency keys. Nothing leaked, and nothing got 500.
- 2 to 32 callers drafting, approving and billing at once. A server killed while it billed, and then six bills at once on two servers, which gave one invoice.
- Five years of daily changes on one contract, whose previews took under 0.2 s. A report page of 100 contracts with 914 changes each took under 3 s.

### For the owner to decide
These follow from the ticket, README.md or NOTES.md, but could cost someone money. Unless it says otherwise, a contract starts on 2027-01-01 with 20 users at 36500, and has been billed.
1. **A cancelled customer still pays its minimum until renewal.** With a minimum of 10, a cancellation from 2027-07-01 credits 184000, and `ends_on` is 2028-01-01. The ticket's "isn't charged" would credit 368000, but SPEC.md says that such a reduction waits. A cancellation a day after a renewal owes that year's whole minimum, and so does one for the first day of a contract that hasn't begun. This is the first open question in NOTES.md.
2. **A change that was approved before a cancellation can bring the customer back.** Approve 25 users from 2027-10-01, and then a cancellation from 2027-07-01. October to December stay charged, and the contract renews at 912500. The only warning is that `ends_on` is null. The way out is a second cancellation, on the day of that change. A later-dated change to 0 users also clears `ends_on`, which is the second open question.
3. **The minimum doesn't protect any revenue from a change of plan or price.** With a minimum of 20, a free plan or a price of 0 from the first day credits all 730000. And 0 users for the renewal day alone removes the minimum for good.
4. **A mistyped year is billed at once, and its invoice is final.** A contract that starts in 2072 is charged 730000 today. An earlier start in 2007 is charged 14238000.
5. **Customers see drafts and rejected changes,** including a discount that billing staff turned down.
6. **Rounding is for one user, so it grows with the users.** With 1,000,000 users at 101 cents a year, cancelling the last day credits 0, where its exact share is 276712. Cancelling the last two credits 1000000.
7. **A contract whose next invoice is too large can't be billed at all.** An invoice of about 134,000 lines took 28 s, and one of about 300,000 got 503 on both tries. That took three years of daily changes of users, and then a backdated switch of plan for every day.
