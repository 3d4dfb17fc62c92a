# Reviews

## 2027-01-07, at 4cdf0aa
**No bug found.**

### What I tried
All of it was on the built server and Postgres.
- 300 random contracts, with drafts, decisions, previews and bills in any order, against a day-by-day model of my own. They had cancellations, minimums, rising prices, earlier starts, February 29, and changes on and beside renewals. The totals, each day's users, the credits and `ends_on` all agreed.
- 500 more, with `billed_until` set to a past or coming renewal in the database. The renewals report agreed with each `ends_on`, and hid nothing that had a cost.
- No token, a replaced one, another customer's and the wrong role. Odd JSON, names, dates, ids and pages. Repeated and reused idempotency keys. Nothing leaked, and nothing got 500.
- 2 to 32 callers drafting, approving and billing at once. A server killed while it billed, and then six bills at once on two servers, which gave one invoice.
- Five years of daily changes on one contract, whose previews took under 0.2 s. A report page of 100 contracts with 914 changes each took under 3 s.

### For the owner to decide
These follow from the ticket, README.md or NOTES.md, but could cost someone money. Unless it says otherwise, a contract starts on 2027-01-01 with 20 users at 36500, and has been billed.
1. **A cancelled customer still pays its minimum until renewal.** With a minimum of 10, a cancellation from 2027-07-01 credits 184000, and `ends_on` is 2028-01-01. The ticket's "isn't charged" would credit 368000, but SPEC.md says that such a reduction waits. A cancellation a day after a renewal owes that year's whole minimum, and so does one for the first day of a contract that hasn't begun. This is the first open question in NOTES.md.
2. **A change that was approved before a cancellation can bring the customer back.** Approve 25 users from 2027-10-01, and then a cancellation from 2027-07-01. October to December stay charged, and the contract renews at 912500. The only warning is that `ends_on` is null. The way out is a second cancellation, on the day of that change. A later-dated change to 0 users also clears `ends_on`, which is the second open question.
3. **The minimum doesn't protect any revenue from a change of plan or price.** With a minimum of 20, a free plan or a price of 0 from the first day credits all 730000. And 0 users for the renewal day alone removes the minimum for good.
4. **A mistyped year is billed at once, and its invoice is final.** A contract that starts in 2072 is charged 730000 today. An earlier start in 2007 is charged 14238000.
5. **Customers see drafts and rejected changes,** including a discount that billing staff turned down.
6. **Rounding is for one user, so it grows with the users.** With 1,000,000 users at 101 cents a year, cancelling the last day credits 0, where its exact share is 276712. Cancelling the last two credits 1000000.
7. **A contract whose next invoice is too large can't be billed at all.** An invoice of about 134,000 lines took 28 s, and one of about 300,000 got 503 on both tries. That took three years of daily changes of users, and then a backdated switch of plan for every day.

## 2027-01-07, second review, at 77130a7
**No bug found.**

### What I tried
I looked where the first review didn't. It was on the built server and Postgres, except that to move the date I used a scratch build whose only change is where it reads today from.
- 200 random contracts through 15 dates from 2027 to 2032, on and beside renewals and February 29, twice with the date going back a day. Drafts were decided out of order. About 2,500 previews of drafts, 1,300 bills and both reports, in pages of 7, agreed with a model of my own.
- One database upgraded through four older builds (f150e0b, b2e49d2, 907dc18 and b134703), each of which added contracts, changes and invoices. This build then billed all 200 contracts to the model's totals. The builds from before prices and before cancellations refused to start again.
- 1,330 database connections cut at random, 360 of them at a commit, while 200 contracts were signed, billed, cancelled and credited, with retries by idempotency key. Each step happened once.
- A dump and restore, other time zones, a database with day-first dates, and one idempotency key used for two contracts and by two accounts.
- 1,600 different contracts billed by 2 to 32 callers, with no 503. With 100,000 ended contracts, the renewals took 0.5 s. With 168,000 lines on other contracts, a bill took 0.01 s.
- A report page of 100 contracts, each with ten years of daily changes, took 9 s. A contract whose next invoice is too large to bill didn't hold up the report. While a customer flooded the previews from 128 connections, a bill took about 0.1 s.

### For the owner to decide
These add to the first review's seven, and use the same contract. Each follows from README.md or NOTES.md, but could cost someone money.

8. **An upgrade can leave a customer owed money, with the contract on neither report.** README.md warns about each of these, but only the last warning says that finance may not see it. Billing the contract with this build gave the right credit every time, so billing every contract once after an upgrade settles all three.
   - An older copy that's still running marks a cancellation from 2027-07-01 as `billed`, and credits nothing. The customer is owed 368000. Since the contract has ended, it doesn't come back among the renewals either, so nothing ever prompts that credit.
   - An older copy charges 730000 for a new contract with Basic agreed at 29200. The customer is owed 146000.
   - With a minimum of 10, 5 users from 2027-07-01 and 20 from 2027-10-01 were billed when the whole reduction waited. The customer is owed 92000.
9. **A cancellation can be approved and `billed`, and cancel nothing.** Draft one from 2027-07-01. While it's waiting, draft and approve 25 users from the same day, and then approve the cancellation. The later draft stands, as the ticket says, so the customer pays 92000 more and the contract renews. The approval gives no warning, and the history's `ends_on` is null.
10. **An earlier start that's been undone still sets the plan.** Approve an earlier start on Pro from 2026-10-01, and undo it with 0 users, as NOTES.md says. A new one from 2026-12-01, with 20 users and no plan, is charged 124000 on Pro, where the signed Basic would cost 62000. The way out is to name the plan.
11. **A contract that was entered by mistake can't be withdrawn.** It needs no approval, and goes straight onto finance's list. With a minimum of 10, one that's cancelled from its first day, before any billing, is still listed with 365000 due.
12. **Billing ignores a body or a query that it doesn't know.** `POST /contracts/:id/bill` with `{"dry_run": true}` or `?dry_run=1` issues a final invoice, though a change with an unknown field gets 400. Lists ignore one too, so `/changes?contract=1` and `/reports/unbilled-terms?customer_id=9` give staff everyone's records.
