#!/usr/bin/env python3
"""Runs two real copies of the server on one database, with the largest amounts and a busy contract."""
import json
import os
import random
import subprocess
import time
import urllib.error
import urllib.request
from concurrent.futures import ThreadPoolExecutor
from datetime import date, datetime, timedelta, timezone

ADMIN = "the-admin-token-for-this-script"
PORTS = [int(os.environ["PORT"]), int(os.environ["PORT"]) + 1]
MAX_PRICE, MAX_USERS = 100_000_000, 1_000_000
START = date(2024, 1, 1)  # The first term has 366 days, and every later one so far is billed too.


def call(token, method, path, body=None):
    request = urllib.request.Request(
        f"http://127.0.0.1:{random.choice(PORTS)}{path}",
        method=method,
        data=None if body is None else json.dumps(body, separators=(",", ":")).encode(),
        headers={"authorization": f"Bearer {token}", "content-type": "application/json"},
    )
    try:
        with urllib.request.urlopen(request, timeout=60) as reply:
            return json.load(reply)
    except urllib.error.HTTPError as error:
        raise AssertionError(f"{method} {path}: {error.code} {error.read()}") from None


def wait_until_up(port):
    for _ in range(300):
        try:
            return urllib.request.urlopen(f"http://127.0.0.1:{port}/healthz", timeout=5).close()
        except OSError:
            time.sleep(0.1)
    raise AssertionError("the server didn't start")


def add_account(role):
    account = call(ADMIN, "POST", "/accounts", {"name": role, "role": role})
    return call(ADMIN, "POST", f"/accounts/{account['id']}/token")["token"]


class Office:
    def __init__(self):
        self.manager, self.billing = add_account("account_manager"), add_account("billing")
        self.customer = call(self.manager, "POST", "/customers", {"name": "Acme"})["id"]
        self.plans = [
            call(ADMIN, "POST", "/plans", {"name": f"at {price}", "price_cents": price})["id"]
            for price in [MAX_PRICE, 9_999]
        ]

    def sign(self, starts_on, users, prices=()):
        signed = {"customer_id": self.customer, "starts_on": str(starts_on),
                  "plan_id": self.plans[0], "users": users, "minimum_users": 10, "prices": prices}
        return call(self.manager, "POST", "/contracts", signed)["id"]

    def approve(self, contract, change):
        draft = call(self.manager, "POST", f"/contracts/{contract}/changes", change)
        call(self.billing, "POST", f"/changes/{draft['id']}/approve")

    def bill(self, contract):
        return call(self.billing, "POST", f"/contracts/{contract}/bill")["invoice"]

    def apply(self, contract, change):
        self.approve(contract, change)
        self.bill(contract)

    def invoiced(self, contract):
        total, after = 0, ""
        while after is not None:
            page = call(self.billing, "GET", f"/contracts/{contract}/invoices?after={after}")
            total += sum(invoice["total_cents"] for invoice in page["items"])
            after = page.get("next")
        return total

    def cost(self, contract):
        terms = call(self.billing, "GET", f"/contracts/{contract}/history")["terms"]
        return sum(term["cost_cents"] for term in terms[:-1])  # The last hasn't begun.


def largest_amounts(office):
    contract = office.sign(date(2000, 1, 1), MAX_USERS)
    lines = office.bill(contract)["lines"]
    assert len(lines) > 25 and all(line["amount_cents"] == MAX_PRICE * MAX_USERS for line in lines)

    starts_on = datetime.now(timezone.utc).date() + timedelta(730)
    last = office.sign(starts_on, MAX_USERS)
    office.approve(last, {"effective_on": "2000-01-01", "users": MAX_USERS, "earlier_start": True})
    terms_before = starts_on.year - 2000 + ((starts_on.month, starts_on.day) != (1, 1))
    assert len(office.bill(last)["lines"]) == terms_before + 1
    assert office.invoiced(last) == office.cost(last)


def a_change_every_day(office):
    rng = random.Random(1)
    days = [str(START + timedelta(day)) for day in range(366)]
    changes = [{"effective_on": day, "users": rng.randint(5, MAX_USERS)} for day in days]
    changes += [{"effective_on": day, "plan_id": rng.choice(office.plans)} for day in days[::15]]
    for day in days[::10]:
        price = {"plan_id": rng.choice(office.plans), "price_cents": rng.randint(0, MAX_PRICE), "rise_bp": 500}
        changes.append({"effective_on": day, "prices": [price]})

    calm, busy = office.sign(START, 100), office.sign(START, 100)
    for change in changes:
        office.approve(calm, change)
    office.bill(calm)

    rng.shuffle(changes)
    with ThreadPoolExecutor(4) as pool:
        list(pool.map(lambda change: office.apply(busy, change), changes))
    assert office.invoiced(busy) == office.invoiced(calm) == office.cost(calm)
    assert office.bill(busy) is None

    # One switch that reaches back over all of those lines.
    switch = {"effective_on": days[0], "plan_id": call(ADMIN, "POST", "/plans", {"name": "new", "price_cents": 777})["id"]}
    preview = call(office.billing, "POST", f"/contracts/{busy}/preview", switch)
    office.approve(busy, switch)
    report = call(office.billing, "GET", "/reports/unbilled-changes")["items"]
    due = next(entry["due_cents"] for entry in report if entry["contract_id"] == busy)
    assert office.bill(busy)["total_cents"] == preview["total_cents"] == due


def many_cancellations(office):
    days = [str(START + timedelta(day)) for day in range(0, 400, 5)]
    changes = [{"effective_on": day, "cancel": True} for day in days]
    changes[6] = {"effective_on": days[6], "users": MAX_USERS}

    contract = office.sign(START, MAX_USERS)
    office.bill(contract)
    # Once the customer has come back, a cancellation that's dated before that is refused.
    for batch in [changes[:6], changes[6:]]:
        random.Random(2).shuffle(batch)
        with ThreadPoolExecutor(4) as pool:
            list(pool.map(lambda change: office.apply(contract, change), batch))

    # The first term has the minimum of 10, but for the five days that the customer came back.
    assert call(office.billing, "GET", f"/contracts/{contract}/history")["ends_on"] == "2025-01-01"
    those_days = round(MAX_PRICE * 35 / 366) - round(MAX_PRICE * 30 / 366)
    assert office.invoiced(contract) == 10 * MAX_PRICE + (MAX_USERS - 10) * those_days

    preview = call(office.billing, "POST", f"/contracts/{contract}/preview", {"effective_on": "2199-12-31", "users": 1})
    assert preview["ends_on"] is None and preview["total_cents"] == 0


def the_longest_lists_of_prices(office):
    # About as many as fit in a request's 64 KiB.
    plans = office.plans + [
        call(ADMIN, "POST", "/plans", {"name": f"extra {n}", "price_cents": n})["id"] for n in range(1_400)
    ]

    def all_at(cents):
        return [{"plan_id": plan, "price_cents": cents, "rise_bp": 1} for plan in plans]

    contract = office.sign(date(2000, 1, 1), MAX_USERS, all_at(1))
    office.approve(contract, {"effective_on": "2000-01-01", "plan_id": plans[-1]})
    for day in range(100):
        office.approve(contract, {"effective_on": str(date(2000, 1, 2) + timedelta(day)), "prices": all_at(day % 10)})

    assert len(call(office.billing, "GET", f"/changes?contract_id={contract}&limit=100")["items"]) == 100
    shown = call(office.billing, "GET", f"/contracts/{contract}/prices?on=2199-12-31&limit=100")["items"]
    assert [each["price_cents"] for each in shown if each["plan_id"] in plans] == [9] * 99
    preview = call(office.billing, "POST", f"/contracts/{contract}/preview", {"effective_on": "2199-12-31", "prices": all_at(5)})
    assert office.bill(contract)["total_cents"] == preview["total_cents"] == office.cost(contract)

    # Approving a cancellation reads all of those lists.
    office.approve(contract, {"effective_on": "2001-01-01", "cancel": True})
    assert call(office.billing, "GET", f"/contracts/{contract}/history")["ends_on"] == "2001-01-01"


def main():
    servers = [
        subprocess.Popen([os.environ["PROGRAM"]], env={**os.environ, "PORT": str(port), "ADMIN_TOKEN": ADMIN})
        for port in PORTS
    ]
    try:
        for port in PORTS:
            wait_until_up(port)
        office = Office()
        largest_amounts(office)
        a_change_every_day(office)
        many_cancellations(office)
        the_longest_lists_of_prices(office)
    finally:
        for server in servers:
            server.terminate()
            server.wait()


main()
