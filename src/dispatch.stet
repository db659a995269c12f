// What happens to the chats when a message arrives, an agent asks for work, or time passes.
import ./chat { Chat }
import ./names { Name }
import ./state { State }

const default_topic = "general"

pub data Message { at: Moment, topic: Name? = none }

// A customer's first message opens their chat.
pub fn hear_customer(edit state: State, id: Str, message: Message) {
  var chat = if state.chats.has(id) or state.closed.has(id) {
    state.chat(id)
  } else {
    Chat(default_topic, message.at)
  }

  follow_topic(edit chat, message)
  chat.hear_customer(message.at)
  state.chats.put(id, chat)
}

// A message that's posted late doesn't undo a later change of topic.
fn follow_topic(edit chat: Chat, message: Message) {
  if message.at >= chat.rhythm.latest_at() { chat.set_topic(message.topic else chat.topic) }
}

pub fn close(edit state: State, id: Str, now: Moment) {
  if state.closed.has(id) { return }
  _ = state.chat(id)
  state.chats.remove(id)
  state.closed.insert(id, now)
}
