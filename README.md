# midterm

This is a billing service for annual subscriptions that change during the year. Business customers add users, switch plans, agree new prices, cancel or ask for an earlier start, and sometimes those changes are backdated. An account manager drafts each change, and billing staff approve it. The service then compares what the contract should have been charged with all that's been invoiced, and issues only the difference. Each credit cites the line that charged for those days.

It's an HTTP service, and keeps its data in Postgres. SPEC.md is the owner's brief, and NOTES.md has the rules that must always hold and the finer ones that this page leaves out.

## Running it
It needs Postgres 14 or later. `with-database` starts a development database, unless DATABASE_URL names one. The server listens on HOST and PORT, which default to 127.0.0.1 and 8080. Several copies can share a database.

    stet build
    export ADMIN_TOKEN=$(openssl rand -hex 16)
    kit/bin/with-database tmp/main &

Once it's ready, this signs a contract on the empty database, bills it, and then bills a reduction:

    post() { curl -s "127.0.0.1:8080$2" -H "Authorization: Bearer $1" --json "${3:-}"; echo; }
    post $ADMIN_TOKEN /plans '{"name": "Basic", "price_cents": 36500}'
    post $ADMIN_TOKEN /accounts '{"name": "Ann", "role": "account_manager"}'
    post $ADMIN_TOKEN /accounts '{"name": "Bo", "role": "billing"}'
    ANN=$(post $ADMIN_TOKEN /accounts/2/token | cut -d'"' -f4)
    BO=$(post $ADMIN_TOKEN /accounts/3/token | cut -d'"' -f4)

    post $ANN /customers '{"name": "Acme"}'
    post $ANN /contracts '{"customer_id": 1, "starts_on": "2027-01-01", "plan_id": 1, "users": 20, "minimum_users": 10}'
    post $BO /contracts/1/bill        # line 1 charges 730000 for the year

    post $ANN /contracts/1/preview '{"effective_on": "2027-12-01", "users": 15}'
    post $ANN /contracts/1/changes '{"effective_on": "2027-12-01", "users": 15}'
    post $BO /changes/1/approve
    post $BO /contracts/1/bill        # credits 15500 against line 1, for 5 users in December

The two invoices and the preview depend on today's date, because billing covers every year that has begun. They're as shown until the end of 2027. For each later year that has begun, the first invoice has another line of 730000, and the preview and the second invoice have another credit of 182500. The replies' timestamps vary too.

To check a change to the code, run `stet prove --thorough`, and then `stet test --thorough --scripts`.

### Upgrading
**Stop every older copy of the server, and then bill each contract once.** An older copy that's still running may ignore cancellations and agreed prices, and charge the wrong amounts. An older build may also have left a contract with a credit that's owed or a reduction that waits, and finance's list may not show those. Billing gives the credit and lists the reduction. Earlier invoices stand, and a change that's `billed` stays so. A build from before cancellations can't start again once the database has been migrated.

## How billing works
A *term* is one year of a contract, which renews on each anniversary of its start. Its *history* is the plan, price and users for each day, which follow from what was signed and the approved changes.

Amounts are cents, in one currency and without tax. A plan's price is for one user for a year. It's prorated by the day and rounded for one user, and that's multiplied by the users.

### Changes
A change has a date, `effective_on`, and at least one of `plan_id`, `users` and `prices`. `users` is the new total. A date before the contract's start makes it an *earlier start*, which needs `users` and `"earlier_start": true`.

A contract has a minimum number of users. A change to fewer than its term's minimum, even 0, brings the users down to that minimum from its date, and the rest of the reduction *waits* until the renewal. The change still shows the `users` that were asked for.

### Cancellations
A cancellation is a change with `effective_on` and `"cancel": true`, and nothing else. It shows null for `users` and `plan_id`. It asks for no users from its date, which can't be before the contract's start. **If its term has a minimum, that's still charged until the next renewal**, as with any reduction.

A cancellation *stands* unless an approved change of users, even to 0, undoes it or brings the customer back. A later draft for the same day undoes it, and a later-dated one brings the customer back. A contract's `ends_on` is the day on which its earliest standing cancellation takes effect. That's its own date, or the next renewal if the term has a minimum. It's null if no approved cancellation stands.

Approving a cancellation that wouldn't stand gets 409, with the code `would_not_cancel`, and it stays a draft. The message gives the id and date of the latest-dated change that's in its way. Approve a new cancellation from that day first, and then this one.

### Agreed prices
A plan is charged at its list price, unless the contract or one of its changes agrees another in `prices`, as in `[{"plan_id": 1, "price_cents": 29200, "rise_bp": 500}]`. `rise_bp` is the rise at each renewal, in hundredths of a percent from 0 to 10000, and defaults to 0. A list names each plan once at most, and an empty one counts as none. Contracts and changes show their own `prices`, in order of plan.

## Routes
Every route takes a bearer token, except for `GET /healthz`. "Anyone" is any account. Staff see every customer's records, and a customer sees only its own.

| Route | Who | What it does |
|-|-|-|
| `POST /accounts` | admin | Adds an account with a `name` and a `role`, which is `customer` (with a `customer_id`), `account_manager`, `billing`, `finance` or `admin` |
| `POST /accounts/:id/token` | admin | Makes a token, and ends the account's last one. Account 1 gets 409, since its only token is ADMIN_TOKEN |
| `POST /plans` | admin | Adds a plan with a `name` and a list price, `price_cents`, which never changes |
| `POST /customers` | account manager | Adds a customer with a `name` |
| `POST /contracts` | account manager | Signs a contract with `customer_id`, `starts_on`, `plan_id`, `users`, `minimum_users` and any `prices` |
| `POST /contracts/:id/changes` | account manager | Drafts a change |
| `POST /changes/:id/approve`, `/reject` | billing | Decides a draft. A second decision gets 409 |
| `POST /contracts/:id/bill` | billing | Invoices the difference, for the first term and every other that has begun. `invoice` is null if there's none. Nothing is billed until this is called |
| `POST /contracts/:id/preview` | anyone | Takes a change, and shows the invoice that billing would issue today with it, the change's own part of that (`change_cents`), any renewal that it `waits_until`, and the `ends_on` and the history that result. The history goes through the next renewal, and then has any later term that the change is dated in or waits for |
| `GET /changes/:id/preview` | anyone | Shows the same for a draft |
| `GET /contracts/:id/history` | anyone | Shows any `ends_on`, and each term's plans, prices, users, minimum and cost, including the term that the next renewal begins |
| `GET /contracts/:id/prices` | anyone | Lists every plan's `list_cents`, and its `price_cents` for this contract on the day `on`, which defaults to today. Only approved changes count |
| `GET /reports/unbilled-changes` | finance, billing | This is *finance's list*. It has each contract with an approved change that hasn't been billed or a reduction that waits, and says what's due today |
| `GET /reports/unbilled-terms` | finance, billing | Lists the new contracts and renewals that haven't been billed. It leaves out a contract whose `billed_until` is on or after its `ends_on` |
| `GET /plans`, `/customers`, `/contracts`, `/changes`, `/contracts/:id/invoices` | anyone | Lists those records. Filter contracts by `customer_id`, and changes by `contract_id` and `status` |
| `GET /contracts/:id`, `/changes/:id`, `/invoices/:id` | anyone | Shows one record. An invoice has its lines |

Lists and reports come in pages of up to 100. Set `limit` for fewer, and set `after` to the last page's `next` for the next one.

Every route but `/healthz` answers 400 to a query parameter that it doesn't take, and names it in `field`. A POST does the same for a field of its body. One that takes no body accepts only an empty one or `{}`.

A write that's repeated within a day with the same `Idempotency-Key` header gets the first reply, or 409 if that was over 1 MiB. The exception is a request for a token, which always makes a new one.

### Limits
- Dates are in the years 2000 to 2199, and a new contract starts at most 730 days after today.
- A price is at most 100,000,000 cents, users are at most 1,000,000, and a name has 1 to 100 characters.
- A request's body is at most 64 KiB, which has room for over 1,000 agreed prices.
- An invoice is never split, and has to be issued within 30 seconds, or billing gets 503 and bills nothing. In trials that allowed roughly 100,000 to 180,000 lines, depending on the machine. It takes years of daily plan switches, all billed at once, to get there.

## What's proved, and what isn't
### Proved
The compiler proves these for every input.

**What's due** (`lines_due` in src/billing.stet, and src/proration.stet). Over all of the terms that are billed:
- The earlier invoice lines and the new ones add up to the cost of the history, whatever was invoiced before. On each day they charge for that day's plan, price and users, and for nothing else.
- No line is credited for more than it charged. A new credit cites a line that charged for the same plan, at the same price, on all of the credit's days.
- A new line only charges for users who haven't been charged for on its days, or credits those who are no longer owed. So if the right users have been charged for, nothing is due.
- On each day from the contract's `ends_on`, the earlier lines and the new ones come to nothing.
- A new line's amount is the cost of its days. For each user that's less than a cent from the exact share of the year, and a whole year costs exactly the price.

**The history** (src/history.stet, src/theorems/history.stet, src/prices.stet and src/terms.stet):
- Terms run from one anniversary to the next, with no gap or overlap.
- A change holds from its date until another replaces it. An earlier start holds only until the contract begins.
- A day has the users that were last asked for, or its term's minimum if that's more. The minimum starts as the contracted one. A renewal never raises it, and only lowers it to the users that the new term begins with.
- A reduction below the minimum goes down to the minimum on its date, and the rest of the way at the next renewal, unless it's been replaced. It has a `waits_until` exactly when the next term begins with the users that it asked for. Asking a history which reductions wait in a term gives just those. That finance's list asks about the right term is only tested.
- A day's price is the one last agreed for its plan, with any agreed rise at each renewal since, or else the list price. A rise is rounded to the nearest cent, stops at 100,000,000 and never lowers a price.
- Each day's plan, price and users, and so the total, are the same whatever order the changes were entered in. The exception is two changes that set the same thing for the same day, where the later draft stands.
- Asking for fewer users in a change, with all else the same, never costs more, even counting later terms.
- `ends_on` is the date of the earliest cancellation that stands, or the next renewal if that term has a minimum. It's null if none stands.
- A change is found to be in a cancellation's way exactly when the cancellation doesn't stand. It's the latest-dated change of users that undoes it or brings the customer back, and that nothing has corrected.
- No day from `ends_on` has any users, and no term that begins on or after it costs anything.

**Billing** (src/main.stet, src/invoices.stet, src/contracts.stet, src/changes.stet and src/finance_list.stet):
- Billing invoices exactly the lines that are due, as worked out from that contract's changes and lines in the same transaction. If any are due, it doesn't succeed without an invoice. Nothing else writes an invoice, and a preview writes nothing.
- An invoice goes through today's term, the first term or the last one that's been billed, whichever is latest. That it's given the right date for today is only tested.
- A change is ready to be marked `billed` exactly when the term in which it takes effect is billed. For a reduction that's been dropped, that's the term of its date. That billing marks just those changes is only tested.
- A cancellation is only approved if it stands in the history that it's checked against. It's only tested that this history has the contract's approved changes, that a refusal gives the right change's id, and that it leaves a draft.

The proofs don't show that billing always finishes. It can run out of time, or stop at one of the checks below.

### Checked at run time
- The database refuses a credit beyond its line's amount or days or at another price, an invoice whose lines don't add up, a line that's added to an earlier invoice or dated after the billed terms, and any edit of an invoice, a plan's price or what a contract or a change says.
- It also refuses a change that doesn't begin as an account manager's draft, that anyone but billing staff decides, or that's marked as billed before the term of its date is.
- It refuses a cancellation that has a plan, users or prices, or is dated before the contract's start.
- It refuses a stored token for account 1.
- Whenever a difference is worked out, each stored line has to lie in one of the terms being billed, have the amount that its days cost, and if it's a credit, fit inside the charge that it cites. Otherwise the request gets 500, and nothing is billed.

### Only tested
The proofs cover the calculation, and what goes into it and comes out is only tested. That includes reading a request, loading a contract with its approved changes and its lines, saving an invoice, choosing the contracts in each report, and putting together every reply. The tests in src/scenes run the real server on Postgres.

Generated drafts, decisions, previews, bills and dates are sent through the routes, for contracts whose start dates, plans, users, minimums, agreed prices, rises and cancellations vary. The replies are compared with a plain day-by-day model (src/model.tests), which checks these things:
- Only approved changes are billed, and one stays on finance's list until it's billed and whenever it waits.
- A cancellation is refused just if it wouldn't stand, and the contract has an `ends_on` once it's approved.
- Previews, reports and histories show the right totals, days and users.
- The list of renewals leaves out just the contracts that are billed to their `ends_on`, and none with a renewal to charge.
- If several lines charged for a day, the oldest is credited first, and none for more users than it charged.

Other tests find every route by themselves, or generate their dates:
- Each route refuses a query parameter or a body that it doesn't take, and then changes nothing.
- Customers are kept apart. No reply or refusal depends on another customer's contracts, prices, changes or invoices, apart from the ids that they use up.
- A new contract starts within 730 days, whatever today is.

The rest is tested on examples. Those cover roles, replacing tokens, which names, `prices` and cancellations are refused, the list of a contract's prices, and rows that older builds stored. They check that a preview's lines match the invoice, and that a `billed` change stays so when its credit comes later. They also lose replies, and have several people bill at once, including on two real servers (test/busy_contract.py).
