// The routes that manage agents, and by which they ask for work.
import codec
import error
import json { Json }
import server/auth
import server/http { Request, Response }
import server/rate
import server/verbs { Verbs }
import ../access { Overseer, Supervisor, ThatAgent, ThatAgentOrOverseer }
import ../agent { Agent }
import ../attention { Limit }
import ../dispatch/asking
import ../dispatch/shifts
import ../names { Name }
import ../state { State, database }
import ./views { ChatView, Page, Paging, RefusalView, view_chat, view_refusal }

pub fn add_routes(edit router: http.Router<Text>) {
  router.write("POST /agents", add)
  router.read("GET /agents", list)
  router.read("GET /agents/:id", show)
  router.write("POST /agents/:id/next", ask_for_next)
  router.write("PUT /agents/:id/shift", set_shift)
  router.write("PUT /agents/:id/limit", set_limit)
  router.write("POST /agents/:id/key", replace_key)
  router.write("DELETE /agents/:id/key", revoke_key)
}

data NewAgent is Json { id: Name, limit: Limit = 100 }

fn add(caller: Supervisor, request: Request, new: NewAgent) -> Response {
  key = auth.new_token()
  database.write(request, caller.by, (state, _) => {
    if state.agents.has(new.id) {
      fail error.conflict("an agent has that id", code: "id_taken")
    }

    state.agents.insert(new.id, Agent {
      limit: new.limit,
      is_on_shift: true,
      key_hash: codec.hex(key.hash),
    })

    http.json_of(201, new).with_token("key", key)
  })
}

data AgentView is Json {
  id: Text,
  on_shift: Bool,
  limit: Int,
  load: Int,
  kept_room: Int,
  chats: List<ChatView>,
}

fn view_agent(state: State, id: Str) -> AgentView {
  agent = state.agent(id)
  chats = state.desk(id).map(((chat_id, chat)) => view_chat(chat_id, chat))
  AgentView {
    id,
    on_shift: agent.is_on_shift,
    limit: agent.limit,
    load: state.load(id),
    kept_room: state.kept_room(id),
    chats,
  }
}

fn list(_: Overseer, request: Request, paging: Paging) -> Page<AgentView> {
  database.read(request, state => {
    Page.of(state.agents.all().page(paging.cursor, paging.limit, (id, _) => view_agent(state, id)))
  })
}

fn show(_: ThatAgentOrOverseer, request: Request, id: Name) -> AgentView {
  database.read(request, state => view_agent(state, id))
}

type AnswerView = assigned(ChatView) | refused(RefusalView)
AnswerView is Json { tag = :member("outcome") }

// A refusal is a 200 too, since a 4xx would discard its entry in the log.
fn ask_for_next(caller: ThatAgent, request: Request, id: Name) -> Response {
  database.write(request, caller.by, (state, tx) => {
    answer: AnswerView = match asking.ask_for_next(edit state, edit tx, id) {
      :assigned(chat_id) => :assigned(view_chat(chat_id, state.chat(chat_id)))
      :refused(refusal) => :refused(view_refusal(refusal))
    }

    http.json_of(200, answer)
  })
}

data NewShift is Json { on_shift: Bool }

// A break can move a whole desk twice, and moves are kept for good, so an agent could fill the
// disk. Ending a shift has no limit, or customers could be left with someone who has gone.
const shift_starts = rate.Rate { name: "shift starts", n: 30, per: 1h, burst: 30 }

fn set_shift(caller: ThatAgentOrOverseer, request: Request, id: Name, new: NewShift) -> Response {
  if new.on_shift and caller.is_that_agent() { rate.enforce(shift_starts, id) }
  database.write(request, caller.by, (state, tx) => {
    if new.on_shift and state.agent(id).key_hash is none {
      fail error.conflict("the agent's key was revoked", code: "no_key")
    }

    shifts.set_shift(edit state, id, new.on_shift, tx.now)
    http.json_of(200, view_agent(state, id))
  })
}

data NewLimit is Json { limit: Limit }

fn set_limit(caller: Supervisor, request: Request, id: Name, new: NewLimit) -> Response {
  database.write(request, caller.by, (state, tx) => {
    shifts.set_limit(edit state, id, new.limit, tx.now)
    http.json_of(200, view_agent(state, id))
  })
}

fn replace_key(caller: Supervisor, request: Request, id: Name) -> Response {
  key = auth.new_token()
  database.write(request, caller.by, (state, tx) => {
    tx.allow_when_full()
    state.agents.put(id, Agent { ..state.agent(id), key_hash: codec.hex(key.hash) })
    http.json(201, json.object().put("id", id).finish()).with_token("key", key)
  })
}

// Someone who has left mustn't keep their chats or be handed more, so this ends their shift too.
fn revoke_key(caller: Supervisor, request: Request, id: Name) -> Response {
  database.write(request, caller.by, (state, tx) => {
    tx.allow_when_full()
    state.agents.put(id, Agent { ..state.agent(id), key_hash: none })
    shifts.set_shift(edit state, id, is_on_shift: false, now: tx.now)
    http.empty(204)
  })
}
