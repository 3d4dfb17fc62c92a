// A subscription billing service on Postgres. Any number of copies can share the database.
// NOTES.md lists the rules that must always hold, and README.md says what checks each of them.

import cores
import keys
import settings
import system
import server/config
import server/db { Db, Tx }
import server/http
import ./access { Role }
import ./accounts
import ./billing
import ./books
import ./changes
import ./contracts
import ./customers
import ./database
import ./invoices
import ./plans
import ./previews
import ./reports

// An invoice has the lines that are due from the approved changes and issued lines of its own
// contract, both read in the same transaction, through that contract's last billable term.
claim before invoices.issue(_, _, contract, lines) inside db.change {
  last changes.approved(_, _, changed) returned approved
    and changed == contract
    and last books.issued_lines(_, _, billed) returned issued
    and billed == contract
    and last contracts.Contract.last_billable_term(dated, _) returned term
    and dated == contract
    and last billing.lines_due(history, earlier, through) returned due
    and history == approved.history
    and earlier == issued
    and through == term
    and lines == due
}

// There's no other way to write an invoice.
claim never uses invoices.issue except [invoices.bill]
claim never uses access.Biller.invoices except [invoices.issue]
claim never uses access.Biller.lines except [invoices.issue]

fn add_routes(edit router: http.Router<Text>) {
  accounts.add_routes(edit router)
  plans.add_routes(edit router)
  customers.add_routes(edit router)
  contracts.add_routes(edit router)
  changes.add_routes(edit router)

  // These go through all of a contract's changes or invoice lines. The usual limit ran out at
  // 100,000 lines.
  router.with(http.Options { cpu: 5s }, group => {
    changes.add_approval_route(edit group)
    invoices.add_routes(edit group)
    previews.add_routes(edit group)
    reports.add_routes(edit group)
  })

  router.health("/healthz", () => true)
}

// HOSTS lists the names that the server answers to, and DATABASE_URL names the database.
fn main() {
  system.private_file_modes()  // so that this machine's other users can't read what it saves
  host = settings.host("HOST") else "127.0.0.1"
  port = settings.port("PORT") else 8080
  admin_token = Keys.get("ADMIN_TOKEN") else fail config.invalid("ADMIN_TOKEN", "it isn't set")
  if not keys.has_min_size(admin_token, 16) {
    fail config.invalid("ADMIN_TOKEN", "it's under 16 bytes, so it could be guessed")
  }

  http_config = http.Config { max_body: 65_536, staff_role: Int(Role.admin) }

  // Check the settings first, since a migration can't be undone.
  http_config.validate(host)

  // Transactions behave as if they ran one at a time, across all copies of the server. So what a
  // handler has checked is still true when it commits.
  var opened = db.open_from_settings(db.all_serializable())
  opened.migrate<database.Migrations>()

  // Up to four cores serve requests. They share what's created above, and the database's
  // connections. Each has its own copy of anything that's created inside this call.
  cores.each(config.core_count(port), _ => {
    with Db = opened {
      http.serve(
        host,
        port,
        http_config,
        request => access.sign_in(request, admin_token),
        http.json_errors,
        add_routes,
      )
    }
  })
}
