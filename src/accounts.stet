// The people who sign in.
import json { Json }
import sql { Row }
import server/db { Tx }
import server/http { SignedIn }
import server/row
import server/verbs { Verbs }
import ./access { Role }

pub fn add_routes(edit router: http.Router<Text>) { router.query("GET /me", show_me) }

data Account is Json, Row { id: Int, name: Text, role: Role }

fn show_me(caller: SignedIn<Text>, edit tx: Tx) -> Account {
  row.required(tx.one<Account>("select * from {access.own_account(caller)}"))
}
