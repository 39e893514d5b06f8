// Who is calling, and which rows they may reach. A statement takes each table from one of these
// functions. Everyone who has an account reads everything, and a write needs the right role.

import json { Json }
import keys
import sql { Row }
import server/auth
import server/http { Staff }
import server/row_ids { Id }
import server/tables

// ## Callers

// The library knows a role by its number, and takes the last for staff.
pub type Role = engineer | reviewer | admin
pub Role is Json
pub Role is Row

// The first migration adds this account.
const admin_id: Str = "1"

data TokenOwner is Row { id: Int, role: Role }

// The admin's token is a setting. Every other is stored, as its hash.
pub fn sign_in(request: http.SignInRequest, admin_token: keys.Key) -> auth.SignIn<Text> {
  proof = auth.verify_key("ADMIN_TOKEN", request.bearer(), admin_token) catch e {
    return auth.key_unavailable(e)
  }

  if proof is not none {
    return auth.by_proof_lookup(proof, _ => :found(copy admin_id, Int(Role.admin)))
  }

  auth.by_hash(request.bearer(), hash => {
    owner = Accounts.whole().find_by_token<TokenOwner>("token_hash", hash) else return :unknown
    :found("{owner.id}", Int(owner.role))
  })
}

// ## Accounts and teams

pub type Accounts {}
pub data Account is Json, Row { id: Id<Accounts>, name: Text, role: Role, team_id: Int? }

Accounts is tables.Unowned {
  name = "account"
  fixed = ["role"]
  Public = Account
}

pub Accounts is row_ids.Table {
  Key = Int
  fn column() -> row_ids.Column { Accounts.whole().ids_in("id") }
}

pub fn accounts() -> sql.Rows<Account> { Accounts.readable() }

pub fn accounts_for_admin(admin: Staff<Text>) -> sql.Writable<Accounts, sql.Everyone> {
  Accounts.whole().for_staff(admin)
}

pub type Teams {}
pub data Team is Json, Row { id: Id<Teams>, name: Text }

Teams is tables.Unowned {
  name = "team"
  Public = Team
}

pub Teams is row_ids.Table {
  Key = Int
  fn column() -> row_ids.Column { Teams.whole().ids_in("id") }
}

pub fn teams() -> sql.Rows<Team> { Teams.readable() }

pub fn teams_for_admin(admin: Staff<Text>) -> sql.Writable<Teams, sql.Everyone> {
  Teams.whole().for_staff(admin)
}
