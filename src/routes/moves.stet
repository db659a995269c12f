// The feed from which the chat system learns who has each chat.
import json { Json }
import server/http { Request }
import server/verbs { Verbs }
import ../access { Overseer }
import ../chat { Stage }
import ../state { database }
import ./views { PageSize }

pub fn add_routes(edit router: http.Router<Text>) { router.read("GET /moves", list) }

data Wanted is http.Query { after: Text = "", limit: PageSize = 200 }
data MoveView { id: Text, at: Moment, chat: Text, status: Stage, agent: Text? }
data Moves is Json { items: List<MoveView> }

fn list(_: Overseer, request: Request, wanted: Wanted) -> Moves {
  database.read(request, state => {
    moves = state.moves.all().after(wanted.after).limit(wanted.limit).to_list()
    items = moves.map(((id, move)) => {
      MoveView { id, at: move.at, chat: move.chat, status: move.stage, agent: move.agent }
    })

    Moves { items }
  })
}
