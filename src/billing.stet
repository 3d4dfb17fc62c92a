// What a contract's next invoice has on it. This joins the history to the ledger, a term at a time,
// and converts between their days and the dates on invoice lines.
import json { Json }
import sql { Row }
import time { Date }
import ./history { History }
import ./ledger { Charge }
import ./proration { Plan, Price, Seats, Span, Users }
import ./terms { Term }

// A credit cites the line that charged for its days, and its amount is negative.
pub data Line {
  cites_line_id: Int?,
  plan_id: Int,
  price_cents: Price,
  users: Users,
  first_day: Date,
  last_day: Date,
  amount_cents: Int,
}

pub Line is Json { writes_null = true }
pub Line is Row

pub data Issued is Row { id: Int, line: Line }

// Returns the lines that bill a history through the term `last`, given all that's been issued for
// it, oldest first. They're in order of date, with a day's credits before its charges.
pub fn lines_due(history: History, issued: [Issued], last: Term) -> List<Line> {
  history.terms_through(last)
    .flat_map(term => lines_due_in(term, history, issued))
    .sorted_by(line => (line.first_day, line.cites_line_id is none, line.cites_line_id else 0))
}

pub fn total(lines: [Line]) -> Int { lines.sum(line => line.amount_cents) }

fn lines_due_in(term: Term, history: History, issued: [Issued]) -> List<Line> {
  proved require term.is_of(history.starts_on)

  ledger.difference(charges_in(term, issued), history.daily(term), term.length())
    .map(line => Line.of(line, term))
}

fn charges_in(term: Term, issued: [Issued]) -> List<Charge> {
  var charges = Map<Int, Charge>()
  for Issued { id, line } in issued {
    if not (term.starts_on <= line.first_day < term.renews_on) { continue }
    span = line.span_in(term)
    if line.cites_line_id is some(cited) {
      edit charge = charges.get(cited) else panic("a credit cites an earlier charge of its term")
      charge.credited.push(span)
    } else {
      charges[id] = Charge { line_id: id, span }
    }
  }

  charges.values()
}

fn Line.of(due: ledger.Line, term: Term) -> Line {
  Line {
    cites_line_id: due.cites,
    plan_id: due.span.seats.plan.id,
    price_cents: due.span.seats.plan.price,
    users: due.span.seats.users,
    first_day: term.date_at(due.span.from),
    last_day: term.date_at(due.span.until - 1),
    amount_cents: due.cents(term.length()),
  }
}

// The ledger works a line's amount out from its span, so it must be the one that was invoiced.
fn Line.span_in(self, term: Term) -> Span {
  span = Span {
    seats: Seats { plan: Plan { id: @plan_id, price: @price_cents }, users: @users },
    from: term.offset_of(@first_day),
    until: term.offset_of(@last_day) + 1,
  }

  if span.cents(term.length()) != @amount_cents.abs() {
    panic("an issued line's amount is the cost of its days")
  }

  span
}
