// The routes that manage agents, and by which they ask for work.
import codec
import error
import json { Json }
import server/auth
import server/http { Request, Response }
import server/verbs { Verbs }
import ../access { Overseer, Supervisor, ThatAgent, ThatAgentOrOverseer }
import ../agent { Agent }
import ../attention { Limit }
import ../dispatch
import ../names { Name }
import ../state { State, database }
import ./views { ChatView, Page, Paging, RefusalView, view_chat, view_refusal }

pub fn add_routes(edit router: http.Router<Text>) {
  router.write("POST /agents", add)
  router.read("GET /agents", list)
  router.read("GET /agents/:id", show)
  router.write("POST /agents/:id/next", ask_for_next)
}

data NewAgent is Json { id: Name, limit: Limit = 100 }

fn add(caller: Supervisor, request: Request, new: NewAgent) -> Response {
  key = auth.new_token()
  database.write(request, caller.by, (state, _) => {
    if state.agents.has(new.id) {
      fail error.conflict("an agent has that id", code: "id_taken")
    }

    state.agents.insert(new.id, Agent { limit: new.limit, key_hash: codec.hex(key.hash) })
    http.json_of(201, new).with_token("key", key)
  })
}

data AgentView is Json { id: Text, limit: Int, load: Int, kept_room: Int, chats: List<ChatView> }

fn view_agent(state: State, id: Str) -> AgentView {
  agent = state.agent(id)
  chats = state.desk(id).map(((chat_id, chat)) => view_chat(chat_id, chat))
  AgentView { id, limit: agent.limit, load: state.load(id), kept_room: state.kept_room(id), chats }
}

fn list(_: Overseer, request: Request, paging: Paging) -> Page<AgentView> {
  database.read(request, state => {
    Page.of(state.agents.all().page(paging.cursor, paging.limit, (id, _) => view_agent(state, id)))
  })
}

fn show(_: ThatAgentOrOverseer, request: Request, id: Name) -> AgentView {
  database.read(request, state => view_agent(state, id))
}

type AnswerView = assigned(ChatView) | refused(RefusalView)
AnswerView is Json { tag = :member("outcome") }

fn ask_for_next(caller: ThatAgent, request: Request, id: Name) -> Response {
  database.write(request, caller.by, (state, _) => {
    answer: AnswerView = match dispatch.ask_for_next(edit state, id) {
      :assigned(chat_id) => :assigned(view_chat(chat_id, state.chat(chat_id)))
      :refused(refusal) => :refused(view_refusal(refusal))
    }

    http.json_of(200, answer)
  })
}
