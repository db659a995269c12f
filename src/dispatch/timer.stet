// What happens when a chat falls due.
import server/saved_state { Tx }
import ../state { State, frees_only_its_agent }
import ./assigning { hand_back }
import ./transferring { has_changed_hands, record_transfer }

// Called for a chat whose `due_at` has come.
pub fn time_out(edit state: State, edit tx: Tx, id: Str, uptime: Duration) {
  claim if (old state).is_settled() { state.is_settled() }

  // A silent chat is parked, and an unanswered one passed on, just when the chat system has had its
  // time to retry.
  claim if (old state).chats.row(id) is some(was) and was.place.status is :active(agent, _) {
    has_had_time = uptime >= 60s or uptime >= was.settings.park_after()
    state.chats.row(id) is some(chat)
      and if not has_had_time {
        chat.place.status == was.place.status
      } else if was.rhythm.is_awaiting_reply() {
        chat.stage() == :returning
          and has_changed_hands(old state, state, id, none, :unanswered, tx.now)
      } else {
        chat.stage() == :parked and chat.agent() == agent
      }
  }

  earlier = state.chats.get(id) else panic("a chat that's due is open")
  agent_id = earlier.agent() else panic("a chat that's due has an agent")
  var chat = earlier
  if chat.has_hold() { state.learn(chat.topic.name, has_returned: false) }
  chat.time_out(state.topic(chat.topic.name).return_percent, uptime, tx.now)
  if chat.agent() is none {
    record_transfer(edit state, edit tx, id, to: none, cause: :unanswered)
  }

  state.chats.put(id, chat)
  proof frees_only_its_agent(old state, state, id)
  hand_back(edit state, agent_id, tx.now)
}
