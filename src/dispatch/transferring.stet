// How an active chat changes hands, and the record of that.
import error
import server/saved_state { Tx }
import ../attention { Demand }
import ../carry { Carry }
import ../chat { Status }
import ../state { State, frees_only_its_agent }
import ../transfer { Cause, Transfer }
import ./assigning { hand_back }

// With nobody to go to, the chat is passed on.
pub fn change_hands(edit state: State, edit tx: Tx, id: Str, to: Text?, cause: Cause) {
  claim if succeeds and (old state).is_settled() { state.is_settled() }
  claim succeeds == can_change_hands(old state, id, to)
  claim if fails { identical(state, old state) }
  claim if succeeds and to is some(taker) { state.is_within_limit(taker) }
  claim if succeeds { has_changed_hands(old state, state, id, to, cause, tx.now) }

  var chat = state.chat(id)
  from = chat.active_agent()
  if to == from {
    fail error.conflict("that agent already has the chat", code: "same_agent")
  }

  if to is some(agent_id) { check_room(state, agent_id, chat.demand()) }

  record_transfer(edit state, edit tx, id, to, cause)
  chat.transfer(to, tx.now)
  state.chats.put(id, chat)
  proof frees_only_its_agent(old state, state, id)
  hand_back(edit state, from, tx.now)
}

spec fn can_change_hands(state: State, id: Str, to: Text?) -> Bool {
  chat = state.chats.row(id) else return false
  :active(from, _) = chat.place.status else return false
  taker_id = to else return true
  taker = state.agents.row(taker_id) else return false
  taker_id != from
    and taker.is_on_shift
    and state.true_load(taker_id) + chat.demand() <= taker.limit
}

// Whether the chat has gone where it was sent and is otherwise as it was, no delay was added, and
// the record has the cause and the true load.
internal spec fn has_changed_hands(
  before: State,
  after: State,
  id: Str,
  to: Text?,
  cause: Cause,
  now: Moment,
) -> Bool {
  (some(was), some(chat)) = (before.chats.row(id), after.chats.row(id)) else return false
  :active(from, _) = was.place.status else return false
  status: Status = if to is some(taker) { :active(taker, now) } else { :passed_on(from, now) }
  chat.place.status == status
    and chat.differs_only_in_place(was)
    and chat.place.carry == Carry()
    and chat.place.left_at == (if chat.is_in_line() { some(now) } else { none })
    and identical(after.delays, before.delays)
    and any key: Text {
      before.transfers.row(key) is none
        and after.transfers.row(key) is some(added)
        and (added.at, added.chat, added.from, added.to, added.cause) == (now, id, from, to, cause)
        and added.load == before.true_load(from)
    }
}

// This comes just before the chat's row is changed.
internal fn record_transfer(edit state: State, edit tx: Tx, id: Str, to: Text?, cause: Cause) {
  chat = state.chats.get(id) else panic("a chat that changes hands is open")
  :active(from, _) = chat.place.status else panic("only an active chat changes hands")
  waited = chat.waited(until: tx.now)
  transfer = Transfer { at: tx.now, chat: id, from, to, cause, load: state.load(from), waited }
  state.transfers.insert(tx.new_id(), transfer)
}

// The caller may be another agent, so the failure has no load or limit in it.
fn check_room(state: State, agent_id: Str, demand: Demand) {
  (agent, load) = (state.agent(agent_id), state.load(agent_id))
  if agent.has_room(load, demand) { return }
  if not agent.is_on_shift {
    fail error.conflict("that agent is off shift", code: "off_shift")
  }

  if agent.fits_but_for_kept_room(load, state.kept_room(agent_id), demand) {
    fail error.conflict("the chat would only fit in room that's kept", code: "room_kept")
  }

  fail error.conflict("the chat would take that agent over their limit", code: "over_limit")
}
