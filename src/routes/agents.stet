// The routes that manage agents.
import codec
import error
import json { Json }
import server/auth
import server/http { Request, Response }
import server/verbs { Verbs }
import ../access { Supervisor }
import ../agent { Agent }
import ../attention { Limit }
import ../names { Name }
import ../state { database }

pub fn add_routes(edit router: http.Router<Text>) { router.write("POST /agents", add) }

data NewAgent is Json { id: Name, limit: Limit = 100 }

fn add(caller: Supervisor, request: Request, new: NewAgent) -> Response {
  key = auth.new_token()
  database.write(request, caller.by, (state, _) => {
    if state.agents.has(new.id) {
      fail error.conflict("an agent has that id", code: "id_taken")
    }

    state.agents.insert(new.id, Agent { limit: new.limit, key_hash: codec.hex(key.hash) })
    http.json_of(201, new).with_token("key", key)
  })
}
