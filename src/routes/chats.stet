// The routes by which the chat system reports on chats and sees where they are, and by which a chat
// changes hands.
import error
import json { Json }
import server/http { Request, Response }
import server/rules
import server/verbs { Verbs }
import ../access { AgentOrSupervisor, ChatSystem, Overseer }
import ../dispatch/closing
import ../dispatch/messages { is_recorded }
import ../dispatch/transferring
import ../message { Message, Sender }
import ../names { Name }
import ../state { database }
import ./views { ChatView, Page, Paging, view_chat }

pub fn add_routes(edit router: http.Router<Text>) {
  router.write("POST /chats/:id/messages", post_message)
  router.write("POST /chats/:id/close", close)
  router.write("POST /chats/:id/transfer", transfer)
  router.read("GET /chats/:id", show)
  router.read("GET /line", show_line)
}

// The store limits how many idempotency keys one caller has in a day, and a busy center sends more
// messages than that. They need none, since a message or a close is safe to post twice.
fn without_key(caller: ChatSystem) -> rules.Actor<Text> {
  rules.caller(caller.by).ignore_idempotency_key()
}

// A time outside these is a mistake, which would jump the line or hide later messages.
const max_message_age = 168h
const max_clock_lead = 1m

// The topic can be any text, since refusing the message over it would lose the customer.
data PostedMessage is Json { from: Sender, at: Moment, topic: Text? }

fn post_message(caller: ChatSystem, request: Request, id: Name, posted: PostedMessage) -> Response {
  database.write(request, without_key(caller), (state, tx) => {
    claim if succeeds {
      is_recorded(
        Message { at: posted.at, from: posted.from },
        (old state).chats.row(id),
        state.chats.row(id),
      )
    }

    is_recent = tx.now - max_message_age <= posted.at <= tx.now + max_clock_lead
    error.check(is_recent, "`at` is over a week old, or over a minute ahead", code: "bad_time")

    message = Message { at: posted.at, from: posted.from }
    topic = if posted.topic is some(text) { Name.of(text) } else { none }
    messages.hear(edit state, id, message, topic, tx.now)
    http.json_of(200, view_chat(id, state.chat(id)))
  })
}

fn close(caller: ChatSystem, request: Request, id: Name) -> Response {
  database.write(request, without_key(caller), (state, tx) => {
    claim succeeds and state.closed.row(id) is not none

    closing.close(edit state, id, tx.now)
    http.empty(204)
  })
}

data Handover is Json { to: Name? }

fn transfer(
  caller: AgentOrSupervisor,
  request: Request,
  id: Name,
  body: http.Body,
  handover: http.Later<Handover>,
) -> Response {
  to = if body.bytes.is_empty() { none } else { handover.read().to }
  database.write(request, caller.by, (state, tx) => {
    cause = caller.permit_transfer(from: state.chat(id).active_agent())
    transferring.change_hands(edit state, edit tx, id, to, cause)
    http.json_of(200, view_chat(id, state.chat(id)))
  })
}

fn show(_: Overseer, request: Request, id: Name) -> ChatView {
  database.read(request, state => view_chat(id, state.chat(id)))
}

fn show_line(_: Overseer, request: Request, paging: Paging) -> Page<ChatView> {
  database.read(request, state => {
    line = state.chats.all_by(it => it.line)
    Page.of(line.page(paging.cursor, paging.limit, (id, chat) => view_chat(id, chat)))
  })
}
