// What's due on a contract today. Billing, previews and reports all ask here.
import server/db { Tx }
import ./access { Viewer }
import ./billing { Issued, Line }
import ./changes { Approved }
import ./contracts { Contract }
import ./history { History }
import ./terms { Term }

// `last` is the last term that an invoice would cover today.
pub data Books { approved: Approved, issued: List<Issued>, last: Term }

pub fn load(viewer: Viewer, edit tx: Tx, contract: Contract) -> Books {
  Books {
    approved: changes.approved(viewer, edit tx, contract),
    issued: issued_lines(viewer, edit tx, contract),
    last: contract.last_billable_term(contracts.today()),
  }
}

// The lines of the invoice that billing would issue today.
pub fn Books.due(self) -> List<Line> { @due_with(@approved.history) }

// The same, if the contract had this history.
pub fn Books.due_with(self, history: History) -> List<Line> {
  billing.lines_due(history, @issued, @last)
}

// Every line of a contract's invoices, oldest first.
fn issued_lines(viewer: Viewer, edit tx: Tx, contract: Contract) -> List<Issued> {
  tx.all<Issued>("select * from {viewer.lines()} where contract_id = {contract.id} order by id")
}
