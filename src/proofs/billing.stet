// Steps of the proofs in billing.stet.
part of billing

spec fn length_of(term: Term) -> proration.TermLength {
  max(365, min(epoch_day(term.renews_on) - epoch_day(term.starts_on), 366))
}

spec fn begins_in(term: Term, line: Line) -> Bool {
  term.starts_on <= line.first_day < term.renews_on
}

spec fn cents_in(term: Term, each: Issued) -> Int {
  if begins_in(term, each.line) { each.line.amount_cents } else { 0 }
}

spec fn cents_of_charge_in(term: Term, id: Int, each: Issued) -> Int {
  if begins_in(term, each.line) { each.cents_of_charge(id) } else { 0 }
}

spec fn users_billed_in(term: Term, each: Issued, plan: Plan, day: Int) -> Int {
  if begins_in(term, each.line) { each.line.users_billed(plan, day) } else { 0 }
}

spec fn Line.has_span(self, span: Span, term: Term) -> Bool {
  @plan_id == span.seats.plan.id
    and @price_cents == span.seats.plan.price
    and @users == span.seats.users
    and epoch_day(@first_day) == epoch_day(term.starts_on) + span.from
    and epoch_day(@last_day) == epoch_day(term.starts_on) + span.until - 1
}

spec fn is_charge(each: Issued, charge: Charge, term: Term) -> Bool {
  each.id == charge.line_id
    and each.line.cites_line_id is none
    and each.line.has_span(charge.span, term)
}

spec fn cents_before(issued: [Issued], until: Int) -> Int {
  issued.sum(each => if epoch_day(each.line.first_day) < until {
    each.line.amount_cents
  } else {
    0
  })
}

spec fn cents_of_charge_before(issued: [Issued], until: Int, id: Int) -> Int {
  issued.sum(each => if epoch_day(each.line.first_day) < until {
    each.cents_of_charge(id)
  } else {
    0
  })
}

spec fn users_billed_before(issued: [Issued], until: Int, plan: Plan, day: Int) -> Int {
  issued.sum(each => if epoch_day(each.line.first_day) < until {
    each.line.users_billed(plan, day)
  } else {
    0
  })
}

proof fn one_more_term(history: History, issued: [Issued], term: Term) {
  require term.is_of(history.starts_on)

  spec from = epoch_day(term.starts_on)
  spec until = epoch_day(term.renews_on)
  claim from < until
  claim cents_before(issued, until)
    == cents_before(issued, from) + issued.sum(each => cents_in(term, each))
  claim every id: Int {
    cents_of_charge_before(issued, until, id)
      == cents_of_charge_before(issued, from, id)
        + issued.sum(each => cents_of_charge_in(term, id, each))
  }

  claim every plan: Plan {
    every day: Date {
      users_billed_before(issued, until, plan, epoch_day(day))
        == users_billed_before(issued, from, plan, epoch_day(day))
          + issued.sum(each => users_billed_in(term, each, plan, epoch_day(day)))
    }
  }

  claim every day: Date {
    (term.starts_on <= day < term.renews_on) == (term_index(history.starts_on, day) == term.index)
  }
}

proof fn lines_pull_one_way(lines: [Line], line: Line, day: Int) {
  require lines.has(line), epoch_day(line.first_day) <= day <= epoch_day(line.last_day)
  require every other in lines { not line.undoes(other) and not other.undoes(line) }
  claim line.makes_up(lines.sum(each => each.users_billed(line.plan(), day)))

  // The other lines for its plan and day all have its sign, so they only add to it.
  if lines.find(line) is some(at) {
    spec others = lines.without(at).sum(each => each.users_billed(line.plan(), day))
    if line.cites_line_id is none { prove others >= 0 } else { prove others <= 0 }
  }
}
