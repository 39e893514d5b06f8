// An admin adds teams and accounts, and hands out the accounts' tokens.
import error
import json { Json }
import server/auth
import server/db { Page, Tx }
import server/http { Created, SignedIn, Staff }
import server/owned
import server/row
import server/verbs { Verbs }
import ./access { Account, Role, Team }
import ./words { Name }

pub fn add_routes(edit router: http.Router<Text>) {
  router.read("GET /teams", list_teams)
  router.change("POST /teams", add_team)
  router.read("GET /accounts", list_accounts)
  router.change("POST /accounts", add_account)
  router.change("PUT /accounts/:id/team", move_engineer)

  // A token is never stored, so a retry can't be sent the same one. It gets a new one. Nor can
  // a revocation be answered with an earlier reply, as a token may have been issued since.
  router.change("POST /accounts/:id/token", replace_token, key: :ignored)
  router.change("DELETE /accounts/:id/token", revoke_token, key: :ignored)
}

fn list_teams(_: SignedIn<Text>, paging: owned.Wanted<100>) -> Page<Team> {
  db.page<Team>(access.teams(), "id", paging.page())
}

data NewTeam is Json { name: Name }

fn add_team(admin: Staff<Text>, edit tx: Tx, new: NewTeam) -> Created<Team> {
  added = tx.execute_one<Team>("""
    insert into {access.teams_for_admin(admin)} (name) values ({new.name})
    on conflict (name) do nothing returning *
    """)
  Created(added else fail error.conflict("another team has that name", code: "name_taken"))
}

pub fn check_team(edit tx: Tx, id: Int) {
  _ = error.check_field("team_id", tx.find<Team>(access.teams(), id), "isn't a team's id")
}

fn check_membership(edit tx: Tx, role: Role, team_id: Int?) {
  if role == :engineer {
    check_team(edit tx, error.check_field("team_id", team_id, "is needed for an engineer"))
  } else if team_id is not none {
    fail error.with_field(error.bad_request("is only for an engineer"), "team_id")
  }
}

fn list_accounts(_: SignedIn<Text>, paging: owned.Wanted<100>) -> Page<Account> {
  db.page<Account>(access.accounts(), "id", paging.page())
}

data NewAccount is Json { name: Name, role: Role, team_id: Int? = none }

fn add_account(admin: Staff<Text>, edit tx: Tx, new: NewAccount) -> Created<Account> {
  check_membership(edit tx, new.role, new.team_id)
  Created(row.required(tx.execute_one<Account>("""
    insert into {access.accounts_for_admin(admin)} (name, role, team_id)
    values ({new.name}, {new.role}, {new.team_id}) returning *
    """)))
}

pub data NewTeamId is Json { team_id: Int }

fn move_engineer(admin: Staff<Text>, edit tx: Tx, id: Int, new: NewTeamId) -> Account {
  account = error.found(tx.find<Account>(access.accounts(), id))
  check_membership(edit tx, account.role, new.team_id)
  row.required(tx.execute_one<Account>("""
    update {access.accounts_for_admin(admin)} set team_id = {new.team_id} where id = {id} returning *
    """))
}

fn check_token_is_stored(id: Int) {
  if id == access.admin_id {
    fail error.conflict(
      "this account's token is the setting ADMIN_TOKEN, so change that setting and restart the server",
      code: "set_by_admin_token",
    )
  }
}

// The account's last token stops working.
fn replace_token(admin: Staff<Text>, edit tx: Tx, id: Int) -> http.Response {
  check_token_is_stored(id)
  token = auth.new_token()
  tx.must_change(
    "update {access.accounts_for_admin(admin)} set token_hash = {token.hash} where id = {id}"
  )
  http.json_with_token(201, "token", token)
}

// The account stays, since edits and signatures name it.
fn revoke_token(admin: Staff<Text>, edit tx: Tx, id: Int) {
  check_token_is_stored(id)
  tx.must_change("update {access.accounts_for_admin(admin)} set token_hash = null where id = {id}")
}
