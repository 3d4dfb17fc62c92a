// Finance's list of the changes that billing hasn't finished with. A change is on it:
// - from its approval until the term in which it takes effect has been billed, and
// - whenever it's a reduction that waits for the end of the last billed term. One that's `billed`
//   can come to do that, if a later change raises that term's minimum or undoes what dropped it.
import json { Json }
import sql
import time { Date }
import server/db { Tx }
import ./access { Biller, Contracts, Viewer }
import ./changes { Approved }
import ./contracts { Contract }
import ./history { Change, History }
import ./terms { Term }

pub data Pending { id: Int, effective_on: Date, waits_until: Date? }
pub Pending is Json { writes_null = true }

fn Pending.of(id: Int, change: Change, history: History) -> Pending {
  claim result.id == id

  // It can be marked as billed once the term in which it takes effect has been billed, and no
  // sooner.
  spec own_term = terms.term_index(history.starts_on, change.on)
  spec takes_effect = if history.is_waiting(change, own_term) { own_term + 1 } else { own_term }

  claim every last: Term {
    if last.is_of(history.starts_on) {
      result.is_billed_through(last) == (takes_effect <= last.index)
    }
  } by {
    terms.a_day_has_one_term(history.starts_on, last.index + 1, change.on)
  }

  Pending { id, effective_on: change.on, waits_until: history.waits_until(change) }
}

// A change that takes effect in a later term, even in part, is pending until that term is billed.
fn Pending.is_billed_through(self, last: Term) -> Bool {
  (@waits_until else @effective_on) < last.renews_on
}

// A contract's changes that are on the list, in order.
pub fn pending(contract: Contract, approved: Approved) -> List<Pending> {
  waiting = contract.last_billed_term().map(term => approved.history.waiting_in(term.index))
  approved.changes.filter_map(each => {
    is_waiting = waiting is some(reductions) and reductions.includes(each.change)
    if each.status != :approved and not is_waiting { return none }
    Pending.of(each.id, each.change, approved.history)
  })
}

// The contracts that have any such change. So that no history has to be loaded, billing records
// whether a reduction still waits. Only an approved change can alter that, and such a change keeps
// its contract on the list until the next billing.
pub fn listed_contracts(viewer: Viewer) -> sql.Rows<Contracts> {
  viewer.contracts().where("""
    id in (
      select change.contract_id from {viewer.changes()} change where change.status = 'approved'
      union all
      select waiting.id from {viewer.contracts()} waiting where waiting.has_waiting_reduction)
    """)
}

// Records that a contract has been billed through the term `last`, and returns the ids of the
// changes that this marks as billed.
pub fn record_billing(
  biller: Biller,
  edit tx: Tx,
  contract: Contract,
  approved: Approved,
  last: Term,
  invoice_id: Int?,
) -> List<Int> {
  billed_ids = approved.changes.filter_map(each => {
    is_finished = each.status == :approved
      and Pending.of(each.id, each.change, approved.history).is_billed_through(last)
    if is_finished { each.id } else { none }
  })

  tx.execute("""
    update {biller.changes()} set status = 'billed', invoice_id = {invoice_id}
    where id = any({billed_ids})
    """)

  waiting = approved.history.waiting_in(last.index)
  is_any_waiting = approved.changes.any(each => waiting.includes(each.change))
  tx.must_change("""
    update {biller.contracts()}
    set billed_until = {last.renews_on}, has_waiting_reduction = {is_any_waiting}
    where id = {contract.id}
    """)
  billed_ids
}
