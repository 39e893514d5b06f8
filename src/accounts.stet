// An admin adds accounts.
import json { Json }
import server/db { Tx }
import server/http { Created, Staff }
import server/row
import server/verbs { Verbs }
import ./access { Account, Role }

pub fn add_routes(edit router: http.Router<Text>) { router.change("POST /accounts", add_account) }

type Name = Text where 1 <= it.char_count() <= 100 and not it.is_blank()

data NewAccount is Json { name: Name, role: Role }

fn add_account(admin: Staff<Text>, edit tx: Tx, new: NewAccount) -> Created<Account> {
  Created(row.required(tx.execute_one<Account>("""
    insert into {access.accounts_for_admin(admin)} (name, role) values ({new.name}, {new.role})
    returning *
    """)))
}
