// What happens when an agent's shift begins or ends, or their limit changes.
import ../agent { Agent }
import ../attention { Limit }
import ../state { State, frees_only_its_agent }
import ./assigning { hand_back }

pub fn set_shift(edit state: State, agent_id: Str, is_on_shift: Bool, now: Moment) {
  claim if succeeds and (old state).is_settled() { state.is_settled() }

  state.agents.put(agent_id, Agent { ..state.agent(agent_id), is_on_shift })
  if is_on_shift {
    hand_back(edit state, agent_id, now)
  } else {
    clear_desk(edit state, agent_id, now)
  }
}

fn clear_desk(edit state: State, agent_id: Str, now: Moment) {
  proved require state.agents.row(agent_id)?.is_on_shift == false
  claim is_released(old state, state, agent_id, now)
  claim if (old state).is_settled() { state.is_settled() }

  for (id, _) in state.desk(agent_id) {
    invariant is_released(old state, state, agent_id, now)
    invariant if (old state).is_settled() { state.is_settled() }

    spec before = state
    _ = state.chats.update(id, chat => chat.release(now))
    proof frees_only_its_agent(before, state, id)
  }
}

// Whether the only chats that have changed were this agent's, and still are, but aren't active.
spec fn is_released(before: State, after: State, agent_id: Str, now: Moment) -> Bool {
  after.chats.has_same_origin(before.chats) and every id: Text {
    (was, chat) = (before.chats.row(id), after.chats.row(id))
    identical(chat, was)
      or (was?.agent() == agent_id
        and chat?.agent() == agent_id
        and chat?.stage() != :active
        and identical(chat?.rhythm, was?.rhythm)
        and chat?.time_used(now) == was?.time_used(now))
  }
}

// Lowering a limit takes no chat away.
pub fn set_limit(edit state: State, agent_id: Str, limit: Limit, now: Moment) {
  claim if succeeds and (old state).is_settled() { state.is_settled() }

  state.agents.put(agent_id, Agent { ..state.agent(agent_id), limit })
  hand_back(edit state, agent_id, now)
}
