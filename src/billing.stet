// What a contract's next invoice has on it. This joins the history to the ledger, a term at a time,
// and converts between their days and the dates on invoice lines.
import json { Json }
import sql { Row }
import time { Date, epoch_day }
import ./history { History }
import ./ledger { Charge, balance, balance_of, users_left }
import ./proration { Plan, Price, Seats, Span, Users, share, span_cost, users_of }
import ./terms { Term, term_index, term_length, term_start }

part proofs/billing

// A credit cites the line that charged for its days, and its amount is negative.
pub data Line {
  cites_line_id: Int?,
  plan_id: Int,
  price_cents: Price,
  users: Users,
  first_day: Date,
  last_day: Date,
  amount_cents: Int,
}

pub Line is Json { writes_null = true }
pub Line is Row

pub data Issued is Row { id: Int, line: Line }

// Returns the lines that bill a history through the term `last`, given all that's been issued for
// it, oldest first. They're in order of date, with a day's credits before its charges.
pub fn lines_due(history: History, issued: [Issued], last: Term) -> List<Line> {
  // The old lines and the new ones add up to the cost of the history, whatever was invoiced before.
  claim issued.sum(each => each.line.amount_cents) + result.sum(line => line.amount_cents)
    == history.cost_owed_through(last.index)

  // On every day through `last` they charge for the history's plan and users, and for nothing else.
  claim every plan: Plan {
    every day: Date {
      issued.sum(each => each.line.users_billed(plan, epoch_day(day)))
          + result.sum(line => line.users_billed(plan, epoch_day(day)))
        == users_owed(history, last.index, plan, day)
    }
  }

  // No line is credited for more than it charged, counting the credits that it already has.
  claim every id: Int {
    issued.sum(each => each.cents_of_charge(id)) + result.sum(line => line.credit_to(id)) >= 0
  }

  // A credit cites a line that charged for its days, and each amount is the cost of its line's
  // days.
  claim every line in result {
    line.cites_line_id is none or any each in issued { line.is_against(each) }
  }

  claim every line in result { line.is_priced(history.starts_on) }

  // It's only the difference: a line charges for users who are missing on each of its days, or
  // credits those who are surplus. So if the right users have been charged for, there are no lines.
  claim every line in result {
    every day: Date {
      if line.first_day <= day <= line.last_day {
        line.makes_up(
          users_owed(history, last.index, line.plan(), day)
            - issued.sum(each => each.line.users_billed(line.plan(), epoch_day(day)))
        )
      }
    }
  }

  covered = history.terms_through(last)
  (from, until) = (covered[0].starts_on, covered[covered.size - 1].renews_on)
  if not issued.all(each => from <= each.line.first_day < until) {
    panic("each issued line is in one of the terms that are billed")
  }

  spec start = history.starts_on
  spec first = last.index + 1 - covered.size
  var lines = List<Line>()
  for at, term in covered {
    invariant cents_before(issued, term_start(start, first + at))
        + lines.sum(line => line.amount_cents)
      == history.cost_owed_through(first + at - 1)
    invariant every plan: Plan {
      every day: Date {
        users_billed_before(issued, term_start(start, first + at), plan, epoch_day(day))
            + lines.sum(line => line.users_billed(plan, epoch_day(day)))
          == users_owed(history, first + at - 1, plan, day)
      }
    }

    invariant every id: Int {
      cents_of_charge_before(issued, term_start(start, first + at), id)
          + lines.sum(line => line.credit_to(id))
        >= 0
    }

    invariant every line in lines {
      line.cites_line_id is none or any each in issued { line.is_against(each) }
    }

    invariant every line in lines {
      line.is_priced(start) and epoch_day(line.last_day) < term_start(start, first + at)
    }

    invariant every a in lines {
      every b in lines { not a.undoes(b) }
    }

    proof one_more_term(history, issued, term)
    lines.append(lines_due_in(term, history, issued))
  }

  lines.sort_by(line => (line.first_day, line.cites_line_id is none, line.cites_line_id else 0))
  prove every line in lines {
    every day: Date {
      if line.first_day <= day <= line.last_day {
        line.makes_up(lines.sum(each => each.users_billed(line.plan(), epoch_day(day))))
      }
    }
  } by {
    lines_pull_one_way(lines, line, epoch_day(day))
  }

  lines
}

pub fn total(lines: [Line]) -> Int { lines.sum(line => line.amount_cents) }

// Two contracts with the same final history are charged the same, however each was billed before.
pub proof fn the_same_history_has_the_same_total(
  a: History,
  a_issued: [Issued],
  b: History,
  b_issued: [Issued],
  last: Term,
) {
  require a.is_same_but_for_order(b)
  claim if lines_due(a, a_issued, last) returns a_due
      and lines_due(b, b_issued, last) returns b_due {
    a_issued.sum(each => each.line.amount_cents) + a_due.sum(line => line.amount_cents)
      == b_issued.sum(each => each.line.amount_cents) + b_due.sum(line => line.amount_cents)
  }

  history.the_cost_ignores_the_order(a, b, last.index)
}

// Once a contract has been billed, its lines cancel out on each day from its end, at every price.
pub proof fn nothing_stays_invoiced_from_the_end(
  history: History,
  issued: [Issued],
  last: Term,
  plan: Plan,
  day: Date,
) {
  claim if history.ends_on() is some(end)
      and end <= day
      and lines_due(history, issued, last) returns due {
    issued.sum(each => each.line.users_billed(plan, epoch_day(day)))
        + due.sum(line => line.users_billed(plan, epoch_day(day)))
      == 0
  }
}

fn lines_due_in(term: Term, history: History, issued: [Issued]) -> List<Line> {
  proved require term.is_of(history.starts_on)
  claim issued.sum(each => cents_in(term, each)) + result.sum(line => line.amount_cents)
    == history.cost_owed_in(term.index)
  claim every id: Int {
    issued.sum(each => cents_of_charge_in(term, id, each)) + result.sum(line => line.credit_to(id))
      >= 0
  }

  claim every plan: Plan {
    every day: Date {
      issued.sum(each => users_billed_in(term, each, plan, epoch_day(day)))
          + result.sum(line => line.users_billed(plan, epoch_day(day)))
        == if term.starts_on <= day < term.renews_on {
          users_of(history.seats_owed_on(day), plan)
        } else {
          0
        }
    }
  }

  claim every line in result {
    line.cites_line_id is none or any each in issued { line.is_against(each) }
  }

  claim every line in result {
    line.is_priced(history.starts_on) and begins_in(term, line) and line.last_day < term.renews_on
  }

  claim every a in result {
    every b in result { not a.undoes(b) }
  }

  charges = charges_in(term, issued)
  due = ledger.difference(charges, history.daily(term), term.length())
  lines = due.map(entry => Line.of(entry, term))
  spec length = length_of(term)
  prove length == term_length(history.starts_on, term.index)
  prove every at, line in lines {
    line.cites_line_id == due[at].cites
      and line.has_span(due[at].span, term)
      and line.amount_cents == ledger.amount(due[at], length)
  }

  prove every plan: Plan {
    every day: Date {
      issued.sum(each => users_billed_in(term, each, plan, epoch_day(day)))
          + lines.sum(line => line.users_billed(plan, epoch_day(day)))
        == if term.starts_on <= day < term.renews_on {
          users_of(history.seats_owed_on(day), plan)
        } else {
          0
        }
    }
  } by {
    spec offset = epoch_day(day) - epoch_day(term.starts_on)
    terms.a_day_has_one_term(history.starts_on, term.index, day)
    if 0 <= offset < length {
      prove lines.sum(line => line.users_billed(plan, epoch_day(day)))
        == due.sum(entry => ledger.users_added(entry, plan, offset))
    }
  }

  prove every line in lines { line.is_priced(history.starts_on) } by {
    terms.a_day_has_one_term(history.starts_on, term.index, line.first_day)
  }

  lines
}

fn charges_in(term: Term, issued: [Issued]) -> List<Charge> {
  spec length = length_of(term)
  claim result.sum(charge => balance(charge, length)) == issued.sum(each => cents_in(term, each))
  claim every id: Int {
    balance_of(id, result, length) == issued.sum(each => cents_of_charge_in(term, id, each))
  }

  claim every plan: Plan {
    every offset: Int {
      result.sum(charge => users_left(charge, plan, offset))
        == issued.sum(each => users_billed_in(term, each, plan, epoch_day(term.starts_on) + offset))
    }
  }

  claim every charge in result {
    any each in issued { is_charge(each, charge, term) }
  }

  claim every each in issued {
    not begins_in(term, each.line) or each.line.last_day < term.renews_on
  }

  var charges = Map<Int, Charge>()
  for at, Issued { id, line } in issued {
    invariant charges.values().sum(charge => balance(charge, length))
      == issued[..at].sum(each => cents_in(term, each))
    invariant every other: Int {
      balance_of(other, charges.values(), length)
        == issued[..at].sum(each => cents_of_charge_in(term, other, each))
    }

    invariant every plan: Plan {
      every offset: Int {
        charges.values().sum(charge => users_left(charge, plan, offset)) == issued[..at].sum(
          each => users_billed_in(term, each, plan, epoch_day(term.starts_on) + offset)
        )
      }
    }

    invariant every key, charge in charges {
      key == charge.line_id and any each in issued { is_charge(each, charge, term) }
    }

    invariant every each in issued[..at] {
      not begins_in(term, each.line) or each.line.last_day < term.renews_on
    }

    if not (term.starts_on <= line.first_day < term.renews_on) { continue }
    span = line.span_in(term)
    if line.cites_line_id is some(cited) {
      edit charge = charges.get(cited) else panic("a credit cites an earlier charge of its term")
      charge.credited.push(span)
    } else {
      if charges.has(id) { panic("each line has its own id") }
      charges[id] = Charge { line_id: id, span }
    }
  }

  charges.values()
}

fn Line.of(due: ledger.Entry, term: Term) -> Line {
  claim result.cites_line_id == due.cites and result.has_span(due.span, term)
  claim result.amount_cents == ledger.amount(due, length_of(term))

  Line {
    cites_line_id: due.cites,
    plan_id: due.span.seats.plan.id,
    price_cents: due.span.seats.plan.price,
    users: due.span.seats.users,
    first_day: term.date_at(due.span.from),
    last_day: term.date_at(due.span.until - 1),
    amount_cents: due.cents(term.length()),
  }
}

// The ledger works a line's amount out from its span, so it must be the one that was invoiced.
fn Line.span_in(self, term: Term) -> Span {
  require @last_day < term.renews_on
  claim @has_span(result, term)
  claim @amount_cents == @sign() * span_cost(result, length_of(term))

  span = Span {
    seats: Seats { plan: Plan { id: @plan_id, price: @price_cents }, users: @users },
    from: term.offset_of(@first_day),
    until: term.offset_of(@last_day) + 1,
  }

  if (ledger.Entry { span, cites: @cites_line_id }).cents(term.length()) != @amount_cents {
    panic("an issued line's amount is the cost of its days")
  }

  span
}

// ## What the claims mean

spec fn Line.sign(self) -> Int {
  if @cites_line_id is none { 1 } else { -1 }
}

spec fn Line.plan(self) -> Plan { Plan { id: @plan_id, price: @price_cents } }

// Whether this charges for no more users than are missing, or credits no more than are surplus.
spec fn Line.makes_up(self, missing: Int) -> Bool {
  if @cites_line_id is none { @users <= missing } else { @users <= -missing }
}

spec fn Line.users_billed(self, plan: Plan, day: Int) -> Int {
  if not (@plan() == plan and epoch_day(@first_day) <= day <= epoch_day(@last_day)) { return 0 }
  if @cites_line_id is none { @users } else { -@users }
}

// What this line adds to the balance of the charge with this id.
spec fn Issued.cents_of_charge(self, id: Int) -> Int {
  if (@line.cites_line_id else @id) == id { @line.amount_cents } else { 0 }
}

spec fn users_owed(history: History, last: Int, plan: Plan, day: Date) -> Int {
  if term_index(history.starts_on, day) <= last {
    users_of(history.seats_owed_on(day), plan)
  } else {
    0
  }
}

spec fn Line.credit_to(self, id: Int) -> Int {
  if @cites_line_id == some(id) { @amount_cents } else { 0 }
}

// Whether this is a credit that cites that charge, for its plan and price and some of its days.
spec fn Line.is_against(self, charge: Issued) -> Bool {
  @cites_line_id == some(charge.id)
    and charge.line.cites_line_id is none
    and @plan_id == charge.line.plan_id
    and @price_cents == charge.line.price_cents
    and charge.line.first_day <= @first_day
    and @last_day <= charge.line.last_day
}

// Whether a line is for some users and some days of one term, and its amount is what those cost.
spec fn Line.is_priced(self, contract_start: Date) -> Bool {
  index = term_index(contract_start, @first_day)
  length = term_length(contract_start, index)
  from = epoch_day(@first_day) - term_start(contract_start, index)
  until = epoch_day(@last_day) + 1 - term_start(contract_start, index)
  @users > 0
    and from < until <= length
    and @amount_cents
      == @sign()
        * (@users * (share(@price_cents, until, length) - share(@price_cents, from, length)))
}

// Whether this is a credit, and the other a charge for the same plan on one of its days.
spec fn Line.undoes(self, other: Line) -> Bool {
  @cites_line_id is not none
    and other.cites_line_id is none
    and @plan_id == other.plan_id
    and @price_cents == other.price_cents
    and @first_day <= other.last_day
    and other.first_day <= @last_day
}
