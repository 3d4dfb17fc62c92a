// What's waiting to be billed.
import json { Json }
import sql
import time { Date }
import server/db { Page, Tx }
import server/http
import server/verbs { Verbs }
import ./access { Contracts, ReportReader, Viewer }
import ./billing
import ./books
import ./contracts { Contract }
import ./finance_list { Pending }
import ./inputs { Only, Paging }

pub fn add_routes(edit router: http.Router<Text>) {
  router.query("GET /reports/unbilled-changes", list_unbilled_changes)
  router.query("GET /reports/unbilled-terms", list_unbilled_terms)
}

// `due_cents` is the total of the invoice that billing would issue today.
data ReportItem {
  contract_id: Int,
  customer_id: Int,
  billed_until: Date?,
  due_cents: Int,
  changes: List<Pending>,
}

ReportItem is Json { writes_null = true }

fn list_unbilled_changes(
  reader: ReportReader,
  edit tx: Tx,
  paging: Paging,
  _: Only<Paging>,
) -> Page<ReportItem> {
  viewer = reader.viewer()
  report(viewer, edit tx, finance_list.listed_contracts(viewer), paging)
}

// New contracts, and renewals, which are due even if nothing has changed.
fn list_unbilled_terms(
  reader: ReportReader,
  edit tx: Tx,
  paging: Paging,
  _: Only<Paging>,
) -> Page<ReportItem> {
  viewer = reader.viewer()
  rows = viewer.contracts().where("billed_until is null or billed_until <= {contracts.today()}")
  report(viewer, edit tx, without_ended(viewer, rows), paging)
}

// Leaves out each contract whose `billed_until` is on or after its `ends_on`. Those pile up, so the
// database does it, and their histories aren't loaded. It needn't know the minimum, since
// `billed_until` is a renewal, and a cancellation that's dated by then has taken effect by then.
// A `word` is the change of users that stands for its day.
fn without_ended(viewer: Viewer, rows: sql.Rows<Contracts>) -> sql.Rows<Contracts> {
  rows.where("""
    (select max(word.effective_on) filter (
          where word.cancel and word.effective_on <= contract.billed_until)
        > coalesce(max(word.effective_on) filter (where not word.cancel), '-infinity')
      from (
        select distinct on (change.effective_on) change.effective_on, change.cancel
        from {viewer.changes()} change
        where change.contract_id = contract.id and change.status in ('approved', 'billed')
          and (change.cancel or change.users is not null)
        order by change.effective_on, change.id desc) word
    ) is not true
    """)
}

fn report(
  viewer: Viewer,
  edit tx: Tx,
  rows: sql.Rows<Contracts>,
  paging: Paging,
) -> Page<ReportItem> {
  page = tx.page<Contract>(rows, "id", paging.page())
  Page { items: page.items.map(contract => item_for(viewer, edit tx, contract)), next: page.next }
}

fn item_for(viewer: Viewer, edit tx: Tx, contract: Contract) -> ReportItem {
  current = books.load(viewer, edit tx, contract)
  ReportItem {
    contract_id: contract.id,
    customer_id: contract.customer_id,
    billed_until: contract.billed_until,
    due_cents: billing.total(current.due()),
    changes: finance_list.pending(contract, current.approved),
  }
}
