// Billing a contract, and reading its invoices. One whose total is negative is a credit note.
import error
import format { Flat }
import json { Json }
import sql { Row }
import server/db { Page, Tx }
import server/http
import server/row
import server/verbs { Verbs }
import ./access { Biller, Viewer }
import ./billing { Issued, Line }
import ./books
import ./contracts { Contract }
import ./finance_list
import ./inputs { NoBody, NoQuery, Only, Paging }

pub fn add_routes(edit router: http.Router<Text>) {
  router.change("POST /contracts/:id/bill", bill)
  router.query("GET /contracts/:id/invoices", list_invoices)
  router.query("GET /invoices/:id", show_invoice)
}

data Summary is Json, Row { id: Int, contract_id: Int, issued_at: Moment, total_cents: Int }
data NumberedLine is Json { id: Int, line: Flat<Line> }
data Invoice is Json { summary: Flat<Summary>, lines: List<NumberedLine> }

// There's no invoice if nothing was due.
data Billed { invoice: Invoice?, billed_change_ids: List<Int> }
Billed is Json { writes_null = true }

fn bill(biller: Biller, edit tx: Tx, id: Int, _: NoQuery, _: NoBody) -> Billed {
  claim issue.calls.size <= 1

  // Whatever is due is invoiced, even if it adds up to nothing.
  claim if succeeds {
    last billing.lines_due(_, _, _) returned due and (due.is_empty() or issue returned _)
  }

  contract = error.found(tx.find_for_update<Contract>(biller.contracts(), id))
  current = books.load(biller.viewer(), edit tx, contract)
  lines = current.due()
  invoice: Invoice? = if lines.is_empty() { none } else { issue(biller, edit tx, contract, lines) }
  invoice_id = invoice?.summary.value.id
  billed_change_ids = finance_list.record_billing(
    biller,
    edit tx,
    contract,
    current.approved,
    current.last,
    invoice_id,
  )
  Billed { invoice, billed_change_ids }
}

data NewLine is Row { contract_id: Int, invoice_id: Int, line: Line }

fn issue(biller: Biller, edit tx: Tx, contract: Contract, lines: [Line]) -> Invoice {
  invoice_id = row.required(tx.execute_one<Int>("""
    insert into {biller.invoices()} (contract_id, issued_by, total_cents)
    values ({contract.id}, {biller.id}, {billing.total(lines)}) returning id
    """))
  rows = lines.map(line => NewLine { contract_id: contract.id, invoice_id, line })
  _ = tx.insert_all(biller.lines(), rows)
  find(biller.viewer(), edit tx, invoice_id)
}

fn list_invoices(
  viewer: Viewer,
  edit tx: Tx,
  id: Int,
  paging: Paging,
  _: Only<Paging>,
) -> Page<Summary> {
  contract = contracts.find(viewer, edit tx, id)
  tx.page<Summary>(viewer.invoices().where("contract_id = {contract.id}"), "id", paging.page())
}

fn show_invoice(viewer: Viewer, edit tx: Tx, id: Int, _: NoQuery) -> Invoice {
  find(viewer, edit tx, id)
}

fn find(viewer: Viewer, edit tx: Tx, id: Int) -> Invoice {
  summary = error.found(tx.find<Summary>(viewer.invoices(), id))
  lines = tx.all<Issued>("select * from {viewer.lines()} where invoice_id = {id} order by id")
  Invoice {
    summary: Flat(summary),
    lines: lines.map(issued => NumberedLine { id: issued.id, line: Flat(issued.line) }),
  }
}
