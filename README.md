# midterm

A subscription billing service, on Postgres, for annual contracts that change midterm. An account manager drafts a change, and billing staff approve it. Billing then compares what the contract should have been charged with all that's been invoiced, and issues only the difference. Each credit cites the line that charged for those days. NOTES.md has the rules, and the choices made where SPEC.md is silent.

Amounts are cents, in one currency and without tax. A plan's price is for one user for a year. It's prorated by the day and rounded for one user, and that's multiplied by the users.

## Running it
It needs Postgres 14 or later. `with-database` starts a development database, unless DATABASE_URL names one. The server listens on HOST and PORT, which default to 127.0.0.1 and 8080. Several copies can share a database.

    stet build
    export ADMIN_TOKEN=$(openssl rand -hex 16)
    kit/bin/with-database tmp/main &

Once it's ready, on an empty database:

    post() { curl -s "127.0.0.1:8080$2" -H "Authorization: Bearer $1" --json "${3:-}"; echo; }
    post $ADMIN_TOKEN /plans '{"name": "Basic", "price_cents": 36500}'
    post $ADMIN_TOKEN /accounts '{"name": "Ann", "role": "account_manager"}'
    post $ADMIN_TOKEN /accounts '{"name": "Bo", "role": "billing"}'
    ANN=$(post $ADMIN_TOKEN /accounts/2/token | cut -d'"' -f4)
    BO=$(post $ADMIN_TOKEN /accounts/3/token | cut -d'"' -f4)

    post $ANN /customers '{"name": "Acme"}'
    post $ANN /contracts '{"customer_id": 1, "starts_on": "2027-01-01", "plan_id": 1, "users": 20, "minimum_users": 10}'
    post $BO /contracts/1/bill        # line 1 charges 730000 for the year

    post $ANN /contracts/1/preview '{"effective_on": "2027-12-01", "users": 15}'
    post $ANN /contracts/1/changes '{"effective_on": "2027-12-01", "users": 15}'
    post $BO /changes/1/approve
    post $BO /contracts/1/bill        # credits 15500 against line 1, for 5 users in December

## Routes
Each takes a bearer token. "Anyone" is any account: staff see every customer's records, and a customer only its own.

| Route | Who | What |
|-|-|-|
| `POST /accounts` | admin | `name` and `role`, which is `customer` (with a `customer_id`), `account_manager`, `billing`, `finance` or `admin` |
| `POST /accounts/:id/token` | admin | Makes a token, and ends the account's last one. Account 1 gets 409, since its only token is ADMIN_TOKEN |
| `POST /plans` | admin | `name` and `price_cents`, which never changes |
| `POST /customers` | account manager | `name` |
| `POST /contracts` | account manager | `customer_id`, `starts_on`, `plan_id`, `users`, `minimum_users` and any `prices`. It renews every year |
| `POST /contracts/:id/changes` | account manager | Drafts a change |
| `POST /changes/:id/approve`, `/reject` | billing | Decides a draft. A second decision gets 409, and so does approving a cancellation that wouldn't stand |
| `POST /contracts/:id/bill` | billing | Invoices the difference, for the first term and every other that has begun. `invoice` is null if there's none. Nothing is billed until this is called |
| `POST /contracts/:id/preview` | anyone | Takes a change, and shows the invoice that billing would issue today with it, the change's own part of that (`change_cents`), any renewal that it `waits_until`, and the `ends_on` and the history that result. The history goes through the next renewal, and then has any later term that the change is dated in or waits for |
| `GET /changes/:id/preview` | anyone | The same, for a draft |
| `GET /contracts/:id/history` | anyone | Any `ends_on`, and each term's plans, prices, users, minimum and cost, including the term that the next renewal begins |
| `GET /contracts/:id/prices` | anyone | A list of every plan's `list_cents`, and its `price_cents` for this contract on the day `on`, which defaults to today. Only approved changes count |
| `GET /reports/unbilled-changes` | finance, billing | Contracts with approved changes that haven't been billed, or with a `billed` reduction that now waits for the renewal, and what's due today |
| `GET /reports/unbilled-terms` | finance, billing | New contracts and renewals that haven't been billed, leaving out a contract whose `billed_until` is on or after its `ends_on` |
| `GET /plans`, `/customers`, `/contracts`, `/changes`, `/contracts/:id/invoices` | anyone | Lists. Filter contracts by `customer_id`, and changes by `contract_id` and `status` |
| `GET /contracts/:id`, `/changes/:id`, `/invoices/:id` | anyone | One record. An invoice has its lines |

A change has `effective_on`, and either `"cancel": true` or at least one of `plan_id`, `users` and `prices`. `users` is the new total. A number below its term's minimum, even 0, brings the users to that minimum from its date, and only the rest waits until renewal. The change still shows the `users` that were asked for. A date before the contract's start needs `users` and `"earlier_start": true`.

A cancellation leaves a contract no users from its date, which can't be before the start. It shows null for `users` and `plan_id`. **If its term has a minimum, that's still charged until the next renewal**, as with any reduction. `ends_on` is the day on which it takes effect: its own date, or else that renewal. It's null if no approved cancellation stands, as when a change of users for the same day has undone it, or a later-dated one brings the customer back. **Stop every copy of an older build before the first cancellation is drafted**, since one that's still running would ignore it, mark it as billed, and charge for those days.

Approving a cancellation gets 409, with the code `would_not_cancel`, if an approved change of users that nothing has corrected would undo it or bring the customer back. That includes a change to 0. It stays a draft, and the message gives the id and date of the latest-dated such change. Approve a new cancellation from that day first, and then this one.

`prices` are agreed for one contract, as in `[{"plan_id": 1, "price_cents": 29200, "rise_bp": 500}]`, and name each plan once at most. A request's 64 KiB has room for over 1,000. An empty list counts as none. `rise_bp` is the rise at each renewal, in hundredths of a percent from 0 to 10000, and defaults to 0. A plan with no agreed price is charged at its list price. Contracts and changes show their own `prices`, in order of plan. **Stop every copy of an older build before the first price is agreed**, since one that's still running would bill at list prices. It can't start again once the database is migrated.

A contract that was billed when the whole of such a reduction waited gets the difference at its next billing. Its invoices stand, and a change that's `billed` stays so. **Such a contract may not be on finance's list**, so to give every credit before renewal, bill each contract once. That also lists any `billed` reduction that came to wait under an older build.

A new contract starts at most 730 days after today, or gets 400. Dates are in the years 2000 to 2199, a price is at most 100,000,000 cents, and users are at most 1,000,000. Lists and reports have pages of up to 100, with `limit`, and `after` set to the last page's `next`. A write that's repeated within a day with the same `Idempotency-Key` header gets the first reply, or 409 if that was over 1 MiB. A request for a token always makes a new one. `GET /healthz` needs no token.

Every route but `/healthz` answers 400 to a query parameter that it doesn't take, and names it in `field`. So does a POST to a field that it doesn't take. One that takes no body accepts only an empty one or `{}`.

An invoice is never split, and has to be issued within 30 seconds. In trials, billing saved 4,000 to 6,000 lines a second, so the limit is roughly 100,000 to 180,000 lines, depending on the machine. Past it, billing gets 503 and bills nothing. It takes years of daily plan switches, all billed at once, to get there.

## What's proved, and what isn't
### Proved
A *term* is one year of a contract. Its *history* is the plan, price and users for each day, which follow from what was signed and the approved changes.

**What's due** (`lines_due` in src/billing.stet, and src/proration.stet). Over all of the terms that are billed:
- The earlier invoice lines and the new ones add up to the cost of the history, whatever was invoiced before. On each day they charge for that day's plan, price and users, and for nothing else.
- No line is credited for more than it charged. A new credit cites a line that charged for the same plan, at the same price, on all of the credit's days.
- A new line only charges for users who haven't been charged for on its days, or credits those who are no longer owed. So if the right users have been charged for, nothing is due.
- On each day from the contract's `ends_on`, the earlier lines and the new ones come to nothing.
- A new line's amount is the cost of its days. For each user that's less than a cent from the exact share of the year, and a whole year costs exactly the price.

**The history** (src/history.stet, src/prices.stet and src/terms.stet):
- Terms run from one anniversary to the next, with no gap or overlap.
- A change holds from its date until another replaces it. An earlier start holds only until the contract begins.
- A day has the users that were last asked for, or its term's minimum if that's more. The minimum starts as the contracted one. A renewal never raises it, and only lowers it to the users that the new term begins with.
- A reduction below the minimum goes down to the minimum on its date, and the rest of the way at the next renewal, unless it's been replaced. It has a `waits_until` exactly when the next term begins with the users that it asked for. The search for a term's waiting reductions finds just those.
- A day's price is the one last agreed for its plan, with any agreed rise at each renewal since, or else the list price. A rise is rounded to the nearest cent, stops at 100,000,000 and never lowers a price.
- Each day's plan, price and users, and so the total, are the same whatever order the changes were entered in. The exception is two changes that set the same thing for the same day, where the later draft stands.
- Asking for fewer users in a change, with all else the same, never costs more, even counting later terms.
- A cancellation stands unless a change of users has undone it or brings the customer back. `ends_on` is the date of the earliest that stands, or the next renewal if that term has a minimum. It's null if none stands.
- The search for a change that undoes a cancellation or brings the customer back finds none exactly when the cancellation stands. Otherwise it finds the latest-dated one that nothing has corrected.
- No day from `ends_on` has any users, and no term that begins on or after it costs anything.

**Billing** (src/main.stet, src/contracts.stet and src/changes.stet):
- Billing invoices exactly the lines that are due, as worked out from that contract's changes and lines in the same transaction. If any are due, it doesn't succeed without an invoice. Nothing else writes an invoice, and a preview writes nothing.
- An invoice goes through today's term, the first term or the last one that's been billed, whichever is latest. That it's given the right date for today is only tested.
- A change is ready to be marked `billed` exactly when the term in which it takes effect is billed. For a reduction that's been dropped, that's the term of its date. That billing marks just those changes is only tested.
- A cancellation is only approved if that search found nothing for its date. That the search is given the contract's approved changes, and that a refusal leaves a draft, is only tested.

**Where the proofs stop.** They cover the calculation. What goes into it and comes out is only tested:
- reading a request, and loading the signed contract, its approved changes in the order they were drafted, and all of its lines;
- saving the invoice, and putting together every reply, including previews and histories;
- which contracts are in each report, so also that a cancellation never hides a renewal with something to charge, and that each waiting reduction is on finance's list.

Nor do they show that billing always finishes. It can run out of time, or stop at one of the checks below.

### Checked at run time
- The database refuses a credit beyond its line's amount or days or at another price, an invoice whose lines don't add up, a line that's added to an earlier invoice or dated after the billed terms, and any edit of an invoice, a plan's price or what a contract or a change says.
- It also refuses a change that doesn't begin as an account manager's draft, that anyone but billing staff decides, or that's marked as billed before the term of its date is.
- It refuses a cancellation that has a plan, users or prices, or is dated before the contract's start.
- It refuses a stored token for account 1.
- Whenever a difference is worked out, each stored line has to lie in one of the terms being billed, have the amount that its days cost, and if it's a credit, fit inside the charge that it cites. Otherwise the request gets 500, and nothing is billed.

### Only tested
- That only approved changes are billed, that one stays on finance's list until it's billed and whenever it waits, that a cancellation is refused just if it wouldn't stand and has an `ends_on` once it's approved, the totals in previews and reports, and the history that's shown. Generated drafts, decisions, previews, bills and dates are sent through the routes for two contracts, and compared with a plain day-by-day model (src/model.tests). Their start dates, plans, users, minimums, agreed prices, rises and cancellations vary.
- That the list of renewals leaves out just the contracts that are billed to their `ends_on`, and none with a renewal to charge. A SQL condition decides that (src/reports.stet), and it's compared with the same model.
- That of several lines that charged for a day, the oldest is credited first, and none for more users than it charged. That's on generated histories, and through the routes.
- That every route refuses a query parameter or a body that it doesn't take, and then changes nothing. The test gets the routes from the server.
- That a new contract starts within 730 days, on generated days and starts.
- That customers are kept apart, on every route, and that no reply or refusal depends on another customer's contracts, prices, changes or invoices, apart from the ids that they use up.
- On examples: roles, which `prices` and cancellations are refused, the list of a contract's prices, rows stored before there were agreed prices or cancellations, replacing tokens, that a preview's lines match the invoice, that a `billed` change stays so when its credit comes later, lost replies, and several people billing at once, including on two real servers (test/busy_contract.py).
