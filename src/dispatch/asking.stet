// What an agent gets when they ask for work.
import server/saved_state { Tx }
import ../chat { Chat }
import ../refusal { Front, Refusal }
import ../state { State, goes_before }
import ./assigning { assign_if_room }
import ./refusal_log { is_logged, log_refusal }

pub type Answer = assigned(chat: Text) | refused(Refusal)

// Only the front of the line is offered, so that nobody is passed over for being hard work. The
// exception is a chat that has just left this agent.
pub fn ask_for_next(edit state: State, edit tx: Tx, agent_id: Str) -> Answer {
  claim if succeeds and (old state).is_settled() { state.is_settled() }
  claim succeeds == ((old state).agents.row(agent_id) is not none)
  claim if succeeds and result is :assigned(id) {
    is_offered(old state, id, agent_id, tx.now)
      and state.chats.row(id)?.place.status == :active(agent_id, tx.now)
  }

  claim if succeeds and result is :refused(refusal) and refusal.front is some(front) {
    front.is_returning == ((old state).chats.row(front.chat)?.stage() == :returning)
  }

  claim if succeeds and result is :refused(refusal) {
    is_justified(refusal, old state, agent_id, tx.now)
      and is_logged(refusal, state, agent_id, tx.now)
  }

  agent = state.agent(agent_id)
  next = front_for(state, agent_id, tx.now)
  is_withheld = next is some((_, chat)) and chat.is_withheld_from(agent_id, tx.now)
  load = state.load(agent_id)
  if next is some((id, _))
      and not is_withheld
      and assign_if_room(edit state, id, agent_id, load, tx.now) {
    return :assigned(id)
  }

  front = next.map(((id, chat)) => Front {
    chat: id,
    demand: chat.demand(),
    is_returning: chat.stage() == :returning,
  })

  refusal = Refusal(agent, load, state.kept_room(agent_id), front, is_withheld)
  log_refusal(edit state, edit tx, agent_id, refusal)
  :refused(refusal)
}

spec fn has_just_left(chat: Chat, agent_id: Str, now: Moment) -> Bool {
  chat.place.status is :passed_on(from, at) and from == agent_id and now < at + 120s
}

// Whether the chat is in line, this agent may have it, and nobody there has a better claim, but for
// those who have just left the agent and are skipped for a returning customer. It allows either
// side of a tie.
spec fn is_offered(state: State, id: Str, agent_id: Str, now: Moment) -> Bool {
  first = state.chats.row(id) else return false
  first.is_in_line() and not has_just_left(first, agent_id, now) and every other: Text {
    if state.chats.row(other) is some(chat) and chat.is_in_line() and goes_before(chat, first) {
      has_just_left(chat, agent_id, now) and first.stage() == :returning
    }
  }
}

// So `ask_for_next` never serves a new customer while a returning one waits.
pub proof fn new_customers_are_offered_last(state: State, id: Str, agent_id: Str, now: Moment) {
  require is_offered(state, id, agent_id, now) and state.chats.row(id)?.stage() == :new
  claim every other: Text { state.chats.row(other)?.stage() != :returning }
}

// Whether every returning customer has just left this agent, and this is the first of them.
spec fn holds_up_line(state: State, id: Str, agent_id: Str, now: Moment) -> Bool {
  first = state.chats.row(id) else return false
  first.stage() == :returning and every other: Text {
    if state.chats.row(other) is some(chat) and chat.stage() == :returning {
      has_just_left(chat, agent_id, now) and not goes_before(chat, first)
    }
  }
}

// Whether the refusal has the agent's real load and limit, and a cause that's true.
spec fn is_justified(refusal: Refusal, state: State, agent_id: Str, now: Moment) -> Bool {
  agent = state.agents.row(agent_id) else return false
  if refusal.load != state.true_load(agent_id) or refusal.limit != agent.limit { return false }

  match refusal.reason {
    :off_shift => not agent.is_on_shift
    :nobody_waiting => every id: Text { state.chats.row(id)?.is_in_line() != true }
    :over_limit | :room_kept => {
      front = refusal.front else return false
      chat = state.chats.row(front.chat) else return false
      is_offered(state, front.chat, agent_id, now) and refusal.load + chat.demand() > agent.limit
    }
    :passed_on => agent.is_on_shift
      and refusal.front is some(front)
      and holds_up_line(state, front.chat, agent_id, now)
  }
}

// The front of the line, unless that's withheld from this agent and another returning one isn't.
fn front_for(state: State, agent_id: Str, now: Moment) -> (Text, Chat)? {
  claim if result is some((id, chat)) {
    identical(state.chats.row(id), some(chat))
      and (is_offered(state, id, agent_id, now) or holds_up_line(state, id, agent_id, now))
  } else {
    every id: Text { state.chats.row(id)?.is_in_line() != true }
  }

  first = state.chats.all_by(it => it.line).limit(1).to_list()
  (id, chat) = try first.first()
  if not chat.is_withheld_from(agent_id, now) { return (id, chat) }
  first_returning_for(state, agent_id, now) else (id, chat)
}

fn first_returning_for(state: State, agent_id: Str, now: Moment) -> (Text, Chat)? {
  claim if result is some((id, chat)) {
    identical(state.chats.row(id), some(chat)) and is_offered(state, id, agent_id, now)
  } else {
    every id: Text {
      if state.chats.row(id) is some(chat) and chat.stage() == :returning {
        has_just_left(chat, agent_id, now)
      }
    }
  }

  // A proof knows the order of a list and not of a walk, so this reads ever longer lists.
  var count: Size = 2
  loop {
    returning = state.first_returning(count)
    found = returning.find_where(((_, chat)) => not chat.is_withheld_from(agent_id, now))
    if found is some(at) { return returning[at] }
    if returning.size < count { return none }
    count *= 2
  }
}
