// What happens when the chat system closes a chat.
import ../state { State, frees_only_its_agent }
import ./assigning { hand_back }

// A close may overtake the chat's first message, so an id that's never been seen is closed too.
pub fn close(edit state: State, id: Str, now: Moment) {
  claim if (old state).is_settled() { state.is_settled() }

  if state.closed.has(id) { return }
  state.closed.insert(id, now)

  chat = state.chats.get(id) else return
  if chat.has_hold() { state.learn(chat.topic.name, has_returned: false) }
  state.chats.remove(id)
  state.transcripts.remove(id)
  state.ledgers.remove(id)
  proof frees_only_its_agent(old state, state, id)
  if chat.agent() is some(agent_id) { hand_back(edit state, agent_id, now) }
}
