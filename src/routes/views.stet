// The shapes that several routes send. They're apart from the stored rows, so that a field that's
// added to a row isn't sent by accident.
import json { Json }
import server/http
import server/store
import ../chat { Chat, Stage }
import ../refusal { Front, Reason, Refusal }

pub type PageSize = Int where 1 <= it <= 200
pub data Paging is http.Query { cursor: Text = "", limit: PageSize = 50 }

pub data Page<T: Owned> { items: List<T>, next: Text? }
pub Page<T: Json> is Json

pub fn Page.of(take page: store.Page<T>) -> Page<T> { Page { items: page.items, next: page.next } }

pub data ChatView is Json {
  id: Text,
  topic: Text,
  urgent: Bool,
  status: Stage,
  agent: Text?,
  demand: Int,
  awaiting_since: Moment?,
}

pub fn view_chat(id: Str, chat: Chat) -> ChatView {
  ChatView {
    id,
    topic: chat.topic.name,
    urgent: chat.settings.urgent,
    status: chat.stage(),
    agent: chat.agent(),
    demand: chat.demand(),
    awaiting_since: chat.rhythm.awaiting_since,
  }
}

pub data RefusalView is Json {
  reason: Reason,
  explanation: Text,
  load: Int,
  kept_room: Int,
  limit: Int,
  front: Front?,
}

pub fn view_refusal(refusal: Refusal) -> RefusalView {
  Refusal { reason, load, kept_room, limit, front } = refusal
  RefusalView { reason, explanation: reason.explanation, load, kept_room, limit, front }
}
