// The routes for utilities.
import json { Json }
import server/http { Created, Reply, Request, Response, SignedIn }
import server/private_rows { Private }
import server/verbs { Verbs }
import ./state { database, Name, Utility }

pub fn add_routes(edit router: http.Router<Text>) { router.write("POST /utilities", found) }

data NewUtility is Json { name: Name }
data UtilityView is Json { id: Text, name: Text }

fn found(caller: SignedIn<Text>, request: Request, new: NewUtility) -> Response {
  database.write(request, caller, (state, tx) => {
    id = tx.new_id()
    state.utilities.insert(id, Private(id, Utility { name: new.name, founder: tx.user_id }))
    Created(UtilityView { id, name: new.name }).respond()
  })
}
