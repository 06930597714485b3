// The routes for hosting a hunt and looking it up.
import json { Json }
import server/http { Created, Reply, Request, Response, SignedIn }
import server/verbs { Verbs }
import ./state { database, Hunt, Name }

pub fn add_routes(edit router: http.Router<Text>) { router.write("POST /hunts", create) }

data HuntView is Json { id: Text, title: Text }

data NewHunt is Json { title: Name }

fn create(caller: SignedIn<Text>, request: Request, new: NewHunt) -> Response {
  database.write(request, caller, (state, tx) => {
    id = tx.new_id()
    state.hunts.insert(id, Hunt { host: tx.user_id, title: new.title })
    Created(HuntView { id, title: new.title }).respond()
  })
}
