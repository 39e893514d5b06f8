// Who is calling, and which rows they may reach. A statement takes each table from one of these
// functions. Everyone who has an account reads everything, and a write needs the right role.

import error
import json { Json }
import keys
import sql { Row }
import server/auth
import server/db { Tx }
import server/http { SignedIn, Staff }
import server/row_ids { Id }
import server/tables
import server/verbs
import ./clearance { Clearance }

// ## Callers

// The library knows a role by its number, and takes the last for staff.
pub type Role = engineer | reviewer | admin
pub Role is Json
pub Role is Row

// The first migration adds this account. Only ADMIN_TOKEN signs in as it.
pub const admin_id = 1

data TokenOwner is Row { id: Int, role: Role }

// The admin's token is a setting. Every other is stored, as its hash.
pub fn sign_in(request: http.SignInRequest, admin_token: keys.Key) -> auth.SignIn<Text> {
  proof = auth.verify_key("ADMIN_TOKEN", request.bearer(), admin_token) catch e {
    return auth.key_unavailable(e)
  }

  if proof is not none {
    return auth.by_proof_lookup(proof, _ => :found("{admin_id}", Int(Role.admin)))
  }

  auth.by_hash(request.bearer(), hash => {
    owner = Accounts.whole().find_by_token<TokenOwner>("token_hash", hash) else return :unknown
    :found("{owner.id}", Int(owner.role))
  })
}

pub fn account_id(caller: SignedIn<Text>) -> Int {
  caller.id.to_int() else panic("sign_in gives an account's id")
}

fn account_in_role(edit tx: Tx, caller: SignedIn<Text>, role: Role) -> Account {
  account =
    tx.find<Account>(accounts(), account_id(caller)) else panic("accounts are never deleted")
  if account.role != role { fail error.forbidden() }
  account
}

pub check Engineer { pub readonly id: Int, pub readonly team_id: Int }

pub Engineer is verbs.Caller<Text> {
  checks = ["engineer"]

  fn admit(take by: SignedIn<Text>, _given: (), edit tx: Tx) -> Engineer {
    account = account_in_role(edit tx, by, :engineer)
    team_id = account.team_id else panic("a constraint gives each engineer a team")
    Engineer { id: account.id.value, team_id }
  }
}

// An account has one role for good, so nobody reviews logic that they drew.
pub check Reviewer { pub readonly id: Int }

pub Reviewer is verbs.Caller<Text> {
  checks = ["reviewer"]

  fn admit(take by: SignedIn<Text>, _given: (), edit tx: Tx) -> Reviewer {
    Reviewer { id: account_in_role(edit tx, by, :reviewer).id.value }
  }
}

// ## Accounts and teams

pub type Accounts {}
pub data Account is Json, Row { id: Id<Accounts>, name: Text, role: Role, team_id: Int? }

Accounts is tables.Unowned {
  name = "account"
  fixed = ["role"]
  Public = Account
}

pub Accounts is row_ids.Table {
  Key = Int
  fn column() -> row_ids.Column { Accounts.whole().ids_in("id") }
}

pub fn accounts() -> sql.Rows<Account> { Accounts.readable() }

pub fn accounts_for_admin(admin: Staff<Text>) -> sql.Writable<Accounts, sql.Everyone> {
  Accounts.whole().for_staff(admin)
}

pub type Teams {}
pub data Team is Json, Row { id: Id<Teams>, name: Text }

Teams is tables.Unowned {
  name = "team"
  Public = Team
}

pub Teams is row_ids.Table {
  Key = Int
  fn column() -> row_ids.Column { Teams.whole().ids_in("id") }
}

pub fn teams() -> sql.Rows<Team> { Teams.readable() }

pub fn teams_for_admin(admin: Staff<Text>) -> sql.Writable<Teams, sql.Everyone> {
  Teams.whole().for_staff(admin)
}

// ## Causes

pub type Causes {}

Causes is tables.Shared {
  name = "cause"
  fixed = ["code"]
}

pub Causes is row_ids.Table {
  fn column() -> row_ids.Column { Causes.whole().ids_in("code") }
}

pub type Revisions {}
Revisions is tables.Shared { name = "cause_revision" }

pub fn causes() -> sql.Rows<Causes> { Causes.rows().read_only() }

pub fn revisions() -> sql.Rows<Revisions> { Revisions.rows().read_only() }

pub fn own_causes(engineer: Engineer) -> sql.Writable<Causes, sql.Everyone> {
  Causes.rows().restrict_to("team_id = {engineer.team_id}")
}

pub fn own_revisions(engineer: Engineer) -> sql.Writable<Revisions, sql.Everyone> {
  Revisions.rows().restrict_to("code in (select cause.code from {own_causes(engineer)})")
}

pub fn causes_for_admin(_: Staff<Text>) -> sql.Writable<Causes, sql.Everyone> { Causes.rows() }

// ## Trees

pub type Trees {}
Trees is tables.Shared { name = "tree" }

pub fn trees() -> sql.Rows<Trees> { Trees.rows().read_only() }

pub fn trees_for_engineer(_: Engineer) -> sql.Writable<Trees, sql.Everyone> { Trees.rows() }

// ## Analyses

pub type Analyses {}
Analyses is tables.Shared { name = "analysis" }

pub Analyses is row_ids.Table {
  Key = Int
  fn column() -> row_ids.Column { Analyses.whole().ids_in("id") }
}

pub type Findings {}
Findings is tables.Shared { name = "finding" }

pub fn analyses() -> sql.Rows<Analyses> { Analyses.rows().read_only() }

pub fn findings() -> sql.Rows<Findings> { Findings.rows().read_only() }

// Anyone may run an analysis, since that decides nothing.
pub fn new_analyses(author: SignedIn<Text>) -> sql.Writable<Analyses, sql.Everyone> {
  Analyses.rows().restrict_to("author_id = {account_id(author)}")
}

pub fn new_findings(_: SignedIn<Text>) -> sql.Writable<Findings, sql.Everyone> { Findings.rows() }

// ## Reviews

pub type Safeguards {}
Safeguards is tables.Shared { name = "safeguard" }

pub Safeguards is row_ids.Table {
  Key = Int
  fn column() -> row_ids.Column { Safeguards.whole().ids_in("id") }
}

pub fn safeguards() -> sql.Rows<Safeguards> { Safeguards.rows().read_only() }

pub fn safeguards_for_reviewer(_: Reviewer) -> sql.Writable<Safeguards, sql.Everyone> {
  Safeguards.rows()
}

pub type Supports {}
Supports is tables.Shared { name = "support" }

pub fn supports() -> sql.Rows<Supports> { Supports.rows().read_only() }

pub fn supports_for_reviewer(_: Reviewer) -> sql.Writable<Supports, sql.Everyone> {
  Supports.rows()
}

pub type Signatures {}
Signatures is tables.Shared { name = "signature" }

pub fn signatures() -> sql.Rows<Signatures> { Signatures.rows().read_only() }

// This is the only way to write a signature.
pub fn add_signature(reviewer: Reviewer, cleared: Clearance, statement: Str) -> sql.Statement {
  """
    insert into {Signatures.rows()} (analysis_id, signer_id, statement)
    values ({cleared.review.analysis_id}, {reviewer.id}, {statement})
    """
}
