// What happens to the chats when a message arrives, an agent asks for work, or time passes.
import error
import ./agent { Agent }
import ./chat { Chat }
import ./names { Name }
import ./refusal { Front, Reason, Refusal }
import ./state { State }

const default_topic = "general"

pub data Message { at: Moment, topic: Name? = none }

// A customer's first message opens their chat.
pub fn hear_customer(edit state: State, id: Str, message: Message) {
  var chat = if state.chats.has(id) or state.closed.has(id) {
    state.chat(id)
  } else {
    Chat(default_topic, message.at)
  }

  follow_topic(edit chat, message)
  chat.hear_customer(message.at)
  state.chats.put(id, chat)
}

pub fn hear_agent(edit state: State, id: Str, message: Message) {
  var chat = state.chat(id)
  if chat.is_in_line() {
    fail error.conflict("the chat has no agent", code: "not_assigned")
  }

  follow_topic(edit chat, message)
  _ = chat.hear_agent(message.at)
  state.chats.put(id, chat)
}

// A message that's posted late doesn't undo a later change of topic.
fn follow_topic(edit chat: Chat, message: Message) {
  if message.at >= chat.rhythm.latest_at() { chat.set_topic(message.topic else chat.topic) }
}

pub fn close(edit state: State, id: Str, now: Moment) {
  if state.closed.has(id) { return }
  _ = state.chat(id)
  state.chats.remove(id)
  state.closed.insert(id, now)
}

pub type Answer = assigned(chat: Text) | refused(Refusal)

// Only the front of the line is offered, so that nobody is passed over for being hard work.
pub fn ask_for_next(edit state: State, agent_id: Str) -> Answer {
  agent = state.agent(agent_id)
  front = front_of_line(state)
  if front is some(next) and assign_if_room(edit state, next.chat, agent_id) {
    return :assigned(next.chat)
  }

  reason: Reason = if front is none { :nobody_waiting } else { :over_limit }
  :refused(Refusal { reason, load: state.load(agent_id), limit: agent.limit, front })
}

fn front_of_line(state: State) -> Front? {
  first = state.chats.all_by(it => it.line).limit(1).to_list()
  (id, chat) = try first.first()
  Front { chat: id, demand: chat.demand() }
}

// This is the only place where a chat is given to an agent.
fn assign_if_room(edit state: State, id: Str, agent_id: Str) -> Bool {
  agent = state.agents.get(agent_id) else panic("an agent's record is never removed")
  var chat = state.chats.get(id) else panic("the chat was found in the line")
  if not agent.has_room(state.load(agent_id), chat.demand()) { return false }

  chat.assign(agent_id)
  state.chats.put(id, chat)
  true
}
