// What happens when the chat system posts a message.
import error
import ../chat { Chat }
import ../message { Message }
import ../names { Name }
import ../state { State, frees_only_its_agent }
import ../transcript { Transcript }
import ./assigning { hand_back, offer_kept_room }
import ./reporting { keeps_replies, record_delays }

const default_topic = "general"

// `topic` is the one that the message names, if any.
pub fn hear(edit state: State, id: Str, message: Message, topic: Name?, now: Moment) {
  claim if succeeds and (old state).is_settled() { state.is_settled() }
  claim succeeds == is_accepted(old state, id, message)
  claim if succeeds {
    is_recorded(message, (old state).chats.row(id), state.chats.row(id))
  }

  claim keeps_replies(old state, state)
  claim (old state).chats.row(id)?.stage() == :active or identical(state.delays, old state.delays)

  // A reply that's in order leaves the pause alone, and leaving a customer waiting never makes them
  // look slower.
  claim if succeeds
      and (old state).chats.row(id)?.rhythm is some(was)
      and message.at > was.latest_at() {
    state.chats.row(id) is some(chat) and match message.from {
      :agent => chat.rhythm.pause == was.pause
      :customer => not was.is_awaiting_reply() or chat.rhythm.pause <= was.pause
    }
  }

  // A reply to a chat in line parks it just if it answers everything.
  claim if succeeds
      and message.from == :agent
      and (old state).chats.row(id) is some(was)
      and was.stage() == :returning {
    is_answered = message.at > was.rhythm.customer_at
    state.chats.row(id) is some(chat)
      and chat.agent() == was.agent()
      and is_answered == (chat.stage() == :parked and not chat.has_hold())
  }

  earlier = chat_that_takes(state, id, message, now)
  var transcript = state.transcripts.get(id) else Transcript(state.chats.get(id)?.rhythm)
  record_delays(edit state, id, earlier, transcript, message)

  var chat = earlier
  follow_topic(state, edit chat, topic, message.at)
  match message.from {
    :customer => chat.hear_customer(message.at, now)
    :agent => chat.hear_agent(message.at, now)
  }

  if transcript.add(message) {
    correct_pause_if_late(edit chat, earlier, transcript, message)
    state.transcripts.put(id, transcript)
  }

  state.chats.put(id, chat)
  proof frees_only_its_agent(old state, state, id)

  agent_id = chat.agent() else return
  if earlier.has_hold() and chat.is_in_line() {
    state.learn(earlier.topic.name, has_returned: true)
    offer_kept_room(edit state, id, agent_id, now)
  }

  hand_back(edit state, agent_id, now)
}

spec fn is_accepted(state: State, id: Str, message: Message) -> Bool {
  chat = state.chats.row(id) else return message.from == :customer and state.closed.row(id) is none
  message.from == :customer
    or chat.stage() is :active | :parked
    or (chat.place.left_at is some(end) and message.at <= end)
}

// Whether the message counts toward its sender's latest time, and leaves the other side's alone.
pub spec fn is_recorded(message: Message, before: Chat?, after: Chat?) -> Bool {
  Message { at, from } = message
  (customer_at, agent_at) = (before?.rhythm.customer_at, before?.rhythm.agent_at)
  rhythm = after?.rhythm else return false
  match from {
    :customer => rhythm.customer_at == max(customer_at else at, at) and rhythm.agent_at == agent_at
    :agent => rhythm.agent_at == max(agent_at else at, at) and rhythm.customer_at == customer_at
  }
}

// A customer's first message opens their chat. This fails if the message is refused.
fn chat_that_takes(state: State, id: Str, message: Message, now: Moment) -> Chat {
  claim if succeeds {
    if state.chats.row(id) is some(chat) {
      identical(result, chat)
    } else {
      result.place.status == :new
    }
  }

  if message.from == :customer and not state.chats.has(id) and not state.closed.has(id) {
    return Chat(default_topic, state.topic(default_topic).settings, message.at, now)
  }

  chat = state.chat(id)
  if message.from == :agent and not chat.accepts_reply(message.at) {
    fail error.conflict("the chat has no agent", code: "not_assigned")
  }

  chat
}

fn follow_topic(state: State, edit chat: Chat, topic: Name?, at: Moment) {
  claim chat.settings.urgent == (state.topics.row(chat.topic.name)?.settings.urgent else false)
  claim chat.place == (old chat).place and identical(chat.rhythm, (old chat).rhythm)

  if topic is some(name) { chat.name_topic(name, at) }
  chat.take_up(state.topic(chat.topic.name).settings)
}

// A late message changes the gaps on both sides of it, which only the transcript knows.
fn correct_pause_if_late(edit chat: Chat, earlier: Chat, transcript: Transcript, message: Message) {
  claim chat.differs_only_in_pause(old chat)
  claim if message.at > earlier.rhythm.latest_at() { chat.rhythm.pause == (old chat).rhythm.pause }

  if message.at <= earlier.rhythm.latest_at() { chat.correct_pause(transcript.pause()) }
}
