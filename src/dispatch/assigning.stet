// How a chat in line is given to an agent, which every other module here leaves to this one.
import ../carry { Carry }
import ../chat { Chat }
import ../state { State, goes_before }

// This is the only place where a chat in line is given to an agent.
internal fn assign_if_room(
  edit state: State,
  id: Str,
  agent_id: Str,
  load: Size,
  now: Moment,
) -> Bool {
  proved require load == state.true_load(agent_id)
  claim state.agents.row(agent_id) is some(taker)
    and (old state).chats.row(id) is some(waiting)
    and result == (taker.is_on_shift and load + waiting.demand() <= taker.limit)
  claim if result {
    is_assigned((old state).chats.row(id), state.chats.row(id), agent_id, now)
      and state.chats.differs_only_at(old state.chats, id)
      and state.is_within_limit(agent_id)
      and state.true_load(agent_id) >= (old state).true_load(agent_id)
      and keeps_other_loads(old state, state, agent_id)
  } else {
    identical(state, old state)
  }

  agent = state.agents.get(agent_id) else panic("an agent's record is never removed")
  var chat = state.chats.get(id) else panic("the chat was found in the line")
  if not agent.has_room(load, chat.demand()) { return false }

  chat.assign(agent_id, now)
  state.chats.put(id, chat)
  true
}

spec fn is_assigned(before: Chat?, after: Chat?, agent_id: Str, now: Moment) -> Bool {
  (some(was), some(chat)) = (before, after) else return false
  was.is_in_line()
    and chat.place.status == :active(agent_id, now)
    and chat.differs_only_in_place(was)
    and chat.place.carry == if was.agent() == agent_id { was.place.carry } else { Carry() }
}

// Room that was kept for a customer is offered to them before anyone else.
internal fn offer_kept_room(edit state: State, id: Str, agent_id: Str, now: Moment) {
  proved require state.chats.row(id)?.place.status == :returning(agent_id)
  claim is_handed_back(old state, state, agent_id, now)
  claim if (old state).is_settled_but_for(agent_id) { state.is_settled_but_for(agent_id) }

  _ = assign_if_room(edit state, id, agent_id, state.load(agent_id), now)
}

// Gives an agent each of their returning customers who fits, without being asked. It follows every
// change that can free some of their room.
internal fn hand_back(edit state: State, agent_id: Str, now: Moment) {
  claim is_handed_back(old state, state, agent_id, now)
  claim identical(state.chats, old state.chats) or state.is_within_limit(agent_id)
  claim if (old state).is_settled_but_for(agent_id) { state.is_settled() }
  claim keeps_other_loads(old state, state, agent_id)
  claim overtakes_only_heavier(old state, state, agent_id)

  returning = state.returning_to(agent_id)
  if returning.is_empty() { return }

  var load = state.load(agent_id)
  for done, id in returning {
    invariant load == state.true_load(agent_id)
    invariant keeps_other_loads(old state, state, agent_id)
    invariant is_handed_back(old state, state, agent_id, now)
    invariant overtakes_only_heavier(old state, state, agent_id)
    invariant identical(state.chats, old state.chats) or state.is_within_limit(agent_id)

    invariant if (old state).is_settled_but_for(agent_id) { state.is_settled_but_for(agent_id) }

    // The load only grows, so a customer who didn't fit still doesn't.
    invariant every offered in returning[..done] { not state.waits_despite_room(offered) }

    if assign_if_room(edit state, id, agent_id, load, now) { load = state.load(agent_id) }
  }
}

// Whether the only chats that have changed were returning to this agent, and are now with them.
spec fn is_handed_back(before: State, after: State, agent_id: Str, now: Moment) -> Bool {
  after.chats.has_same_origin(before.chats) and every id: Text {
    identical(after.chats.row(id), before.chats.row(id))
      or (before.chats.row(id)?.place.status == :returning(agent_id)
        and is_assigned(before.chats.row(id), after.chats.row(id), agent_id, now))
  }
}

// Whether each of the agent's customers who was handed back is lighter than any of theirs who was
// ahead in line and is still there.
spec fn overtakes_only_heavier(before: State, after: State, agent_id: Str) -> Bool {
  every served_id: Text, left_id: Text {
    if before.chats.row(served_id) is some(served)
        and before.chats.row(left_id) is some(left)
        and served.place.status == :returning(agent_id)
        and after.chats.row(served_id)?.stage() == :active
        and after.chats.row(left_id)?.place.status == :returning(agent_id)
        and goes_before(left, served) {
      served.demand() < left.demand()
    }
  }
}

spec fn keeps_other_loads(before: State, after: State, agent_id: Str) -> Bool {
  every other: Text {
    other == agent_id or after.true_load(other) == before.true_load(other)
  }
}
