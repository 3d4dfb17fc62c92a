// Who is calling, and which rows they may reach. A statement takes each table from one of these
// functions, so a handler can't forget whose rows they are.

import error
import json { Json }
import keys
import sql { Row }
import server/auth
import server/db { Tx }
import server/http { SignedIn, Staff }
import server/row_ids { Id }
import server/tables
import server/verbs

// ## Callers

// The library knows a role by its number, and takes the last one for its `Staff`.
pub type Role = customer | account_manager | billing | finance | admin
pub Role is Json
pub Role is Row

// The first migration adds this account, which is an admin.
pub const admin_id = 1

data TokenOwner is Row { id: Int, role: Role }

// The admin's token is a setting. Every other is stored, as its hash.
pub fn sign_in(request: http.SignInRequest, admin_token: keys.Key) -> auth.SignIn<Text> {
  proof = auth.verify_key("ADMIN_TOKEN", request.bearer(), admin_token) catch e {
    return auth.key_unavailable(e)
  }

  if proof is not none {
    return auth.by_proof_lookup(proof, _ => :found("{admin_id}", Int(Role.admin)))
  }

  auth.by_hash(request.bearer(), hash => {
    owner = Accounts.whole().find_by_token<TokenOwner>("token_hash", hash) else return :unknown
    :found("{owner.id}", Int(owner.role))
  })
}

data Account is Row { id: Int, role: Role, customer_id: Int? }

fn account_of(edit tx: Tx, caller: SignedIn<Text>, allowed: [Role]) -> Account {
  account =
    tx.one<Account>("select * from {Accounts.readable(caller.owner())}") else fail error.forbidden()
  if not allowed.has(account.role) { fail error.forbidden() }
  account
}

// The names of the other roles, so that a review notices when a route lets one more in.
fn refused(allowed: [Role]) -> List<Str> {
  Role.all.filter(role => not allowed.has(role)).map(role => role.name)
}

// Anyone who's signed in. Staff see every customer's records, and a customer only its own.
pub check Viewer { customer_id: Int? }

pub Viewer is verbs.Caller<Text> {
  checks = []
  fn admit(take by: SignedIn<Text>, _given: (), edit tx: Tx) -> Viewer {
    Viewer { customer_id: account_of(edit tx, by, Role.all).customer_id }
  }
}

pub check AccountManager { pub id: Int }

pub AccountManager is verbs.Caller<Text> {
  checks = refused([:account_manager])
  fn admit(take by: SignedIn<Text>, _given: (), edit tx: Tx) -> AccountManager {
    AccountManager { id: account_of(edit tx, by, [:account_manager]).id }
  }
}

pub fn AccountManager.viewer(self) -> Viewer { Viewer { customer_id: none } }

pub check Biller { pub id: Int }

pub Biller is verbs.Caller<Text> {
  checks = refused([:billing])
  fn admit(take by: SignedIn<Text>, _given: (), edit tx: Tx) -> Biller {
    Biller { id: account_of(edit tx, by, [:billing]).id }
  }
}

pub fn Biller.viewer(self) -> Viewer { Viewer { customer_id: none } }

pub check ReportReader {}

pub ReportReader is verbs.Caller<Text> {
  checks = refused([:finance, :billing])
  fn admit(take by: SignedIn<Text>, _given: (), edit tx: Tx) -> ReportReader {
    _ = account_of(edit tx, by, [:finance, :billing])
    ReportReader {}
  }
}

pub fn ReportReader.viewer(self) -> Viewer { Viewer { customer_id: none } }

// ## Tables

pub type Accounts {}

Accounts is tables.OfMember {
  name = "account"
  member_column = "id"
}

pub fn accounts_for_admin(admin: Staff<Text>) -> sql.Writable<Accounts, sql.Everyone> {
  Accounts.whole().for_staff(admin)
}

pub type Plans {}
Plans is tables.Shared { name = "plan" }

// This allows an `Id<Plans>`, which a change needs if it replies with a row's text.
pub Plans is row_ids.Table {
  Key = Int
  fn column() -> row_ids.Column { Plans.whole().ids_in("id") }
}

pub fn plans() -> sql.Rows<Plans> { Plans.rows().read_only() }
pub fn plans_for_admin(_: Staff<Text>) -> sql.Writable<Plans, sql.Everyone> { Plans.rows() }

pub type Customers {}
Customers is tables.Shared { name = "customer" }

pub Customers is row_ids.Table {
  Key = Int
  fn column() -> row_ids.Column { Customers.whole().ids_in("id") }
}

pub fn Viewer.customers(self) -> sql.Rows<Customers> {
  all = Customers.rows().read_only()
  if @customer_id is some(id) { all.where("id = {id}") } else { all }
}

pub fn AccountManager.customers(self) -> sql.Writable<Customers, sql.Everyone> { Customers.rows() }

pub fn customers_for_admin(_: Staff<Text>) -> sql.Rows<Customers> { Customers.rows().read_only() }

pub type Contracts {}
Contracts is tables.Shared { name = "contract" }

pub fn Viewer.contracts(self) -> sql.Rows<Contracts> {
  all = Contracts.rows().read_only()
  if @customer_id is some(id) { all.where("customer_id = {id}") } else { all }
}

pub fn AccountManager.contracts(self) -> sql.Writable<Contracts, sql.Everyone> { Contracts.rows() }
pub fn Biller.contracts(self) -> sql.Writable<Contracts, sql.Everyone> { Contracts.rows() }

pub type Invoices {}
Invoices is tables.Shared { name = "invoice" }

pub fn Viewer.invoices(self) -> sql.Rows<Invoices> {
  Invoices.rows().read_only().where("contract_id in (select contract.id from {@contracts()})")
}

pub fn Biller.invoices(self) -> sql.Writable<Invoices, sql.Everyone> { Invoices.rows() }

pub type Lines {}
Lines is tables.Shared { name = "invoice_line" }

pub fn Viewer.lines(self) -> sql.Rows<Lines> {
  Lines.rows().read_only().where("contract_id in (select contract.id from {@contracts()})")
}

pub fn Biller.lines(self) -> sql.Writable<Lines, sql.Everyone> { Lines.rows() }

pub type Changes {}
Changes is tables.Shared { name = "contract_change" }

pub fn Viewer.changes(self) -> sql.Rows<Changes> {
  Changes.rows().read_only().where("contract_id in (select contract.id from {@contracts()})")
}

pub fn AccountManager.drafts(self) -> sql.Writable<Changes, sql.Everyone> {
  Changes.rows().restrict_to("status = 'draft'")
}

pub fn Biller.changes(self) -> sql.Writable<Changes, sql.Everyone> { Changes.rows() }
