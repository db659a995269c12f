// What happens to the chats when a message arrives, an agent asks for work, or time passes.
import error
import server/saved_state { Tx }
import ./agent { Agent }
import ./attention { Demand, Limit }
import ./carry { Carry }
import ./chat { Chat, Status }
import ./message { Message }
import ./names { Name }
import ./refusal { Front, LoggedRefusal, Refusal }
import ./reporting { keeps_replies, record_delays }
import ./state { State, frees_only_its_agent, goes_before }
import ./transcript { Transcript }
import ./transfer { Cause, Transfer }

const default_topic = "general"

// `topic` is the one that the message names, if any.
pub fn hear(edit state: State, id: Str, message: Message, topic: Name?, now: Moment) {
  claim if succeeds and (old state).is_settled() { state.is_settled() }
  claim succeeds == is_accepted(old state, id, message)
  claim if succeeds {
    is_recorded(message, (old state).chats.row(id), state.chats.row(id))
  }

  claim keeps_replies(old state, state)
  claim (old state).chats.row(id)?.stage() == :active or identical(state.delays, old state.delays)

  // A reply that's in order leaves the pause alone, and leaving a customer waiting never makes them
  // look slower.
  claim if succeeds
      and (old state).chats.row(id)?.rhythm is some(was)
      and message.at > was.latest_at() {
    state.chats.row(id) is some(chat) and match message.from {
      :agent => chat.rhythm.pause == was.pause
      :customer => not was.is_awaiting_reply() or chat.rhythm.pause <= was.pause
    }
  }

  // A reply to a chat in line parks it just if it answers everything.
  claim if succeeds
      and message.from == :agent
      and (old state).chats.row(id) is some(was)
      and was.stage() == :returning {
    is_answered = message.at > was.rhythm.customer_at
    state.chats.row(id) is some(chat)
      and chat.agent() == was.agent()
      and is_answered == (chat.stage() == :parked and not chat.has_hold())
  }

  earlier = chat_that_takes(state, id, message, now)
  var transcript = state.transcripts.get(id) else Transcript(state.chats.get(id)?.rhythm)
  record_delays(edit state, id, earlier, transcript, message)

  var chat = earlier
  follow_topic(state, edit chat, topic, message.at)
  match message.from {
    :customer => chat.hear_customer(message.at, now)
    :agent => chat.hear_agent(message.at, now)
  }

  if transcript.add(message) {
    correct_pause_if_late(edit chat, earlier, transcript, message)
    state.transcripts.put(id, transcript)
  }

  state.chats.put(id, chat)
  proof frees_only_its_agent(old state, state, id)

  agent_id = chat.agent() else return
  if earlier.has_hold() and chat.is_in_line() {
    learn(edit state, earlier.topic.name, has_returned: true)

    // The room was kept for this customer, so they're offered it before anyone else.
    _ = assign_if_room(edit state, id, agent_id, state.load(agent_id), now)
  }

  hand_back(edit state, agent_id, now)
}

spec fn is_accepted(state: State, id: Str, message: Message) -> Bool {
  chat = state.chats.row(id) else return message.from == :customer and state.closed.row(id) is none
  message.from == :customer
    or chat.stage() is :active | :parked
    or (chat.place.left_at is some(end) and message.at <= end)
}

// Whether the message counts toward its sender's latest time, and leaves the other side's alone.
pub spec fn is_recorded(message: Message, before: Chat?, after: Chat?) -> Bool {
  Message { at, from } = message
  (customer_at, agent_at) = (before?.rhythm.customer_at, before?.rhythm.agent_at)
  rhythm = after?.rhythm else return false
  match from {
    :customer => rhythm.customer_at == max(customer_at else at, at) and rhythm.agent_at == agent_at
    :agent => rhythm.agent_at == max(agent_at else at, at) and rhythm.customer_at == customer_at
  }
}

// A customer's first message opens their chat. This fails if the message is refused.
fn chat_that_takes(state: State, id: Str, message: Message, now: Moment) -> Chat {
  if message.from == :customer and not state.chats.has(id) and not state.closed.has(id) {
    return Chat(default_topic, state.topic(default_topic).settings, message.at, now)
  }

  chat = state.chat(id)
  if message.from == :agent and not chat.accepts_reply(message.at) {
    fail error.conflict("the chat has no agent", code: "not_assigned")
  }

  chat
}

// A late message changes the gaps on both sides of it, which only the transcript knows.
fn correct_pause_if_late(edit chat: Chat, earlier: Chat, transcript: Transcript, message: Message) {
  claim chat.differs_only_in_pause(old chat)
  claim if message.at > earlier.rhythm.latest_at() { chat.rhythm.pause == (old chat).rhythm.pause }

  if message.at <= earlier.rhythm.latest_at() { chat.correct_pause(transcript.pause()) }
}

fn follow_topic(state: State, edit chat: Chat, topic: Name?, at: Moment) {
  claim chat.settings.urgent == (state.topics.row(chat.topic.name)?.settings.urgent else false)
  claim chat.place == (old chat).place and identical(chat.rhythm, (old chat).rhythm)

  if topic is some(name) { chat.name_topic(name, at) }
  chat.take_up(state.topic(chat.topic.name).settings)
}

// A close may overtake the chat's first message, so an id that's never been seen is closed too.
pub fn close(edit state: State, id: Str, now: Moment) {
  claim if (old state).is_settled() { state.is_settled() }

  if state.closed.has(id) { return }
  state.closed.insert(id, now)

  chat = state.chats.get(id) else return
  if chat.has_hold() { learn(edit state, chat.topic.name, has_returned: false) }
  state.chats.remove(id)
  state.transcripts.remove(id)
  state.ledgers.remove(id)
  proof frees_only_its_agent(old state, state, id)
  if chat.agent() is some(agent_id) { hand_back(edit state, agent_id, now) }
}

// Called for a chat whose `due_at` has come.
pub fn time_out(edit state: State, edit tx: Tx, id: Str, uptime: Duration) {
  claim if (old state).is_settled() { state.is_settled() }

  // A silent chat is parked, and an unanswered one passed on, just when the chat system has had its
  // time to retry.
  claim if (old state).chats.row(id) is some(was) and was.place.status is :active(agent, _) {
    has_had_time = uptime >= 60s or uptime >= was.settings.park_after()
    state.chats.row(id) is some(chat)
      and if not has_had_time {
        chat.place.status == was.place.status
      } else if was.rhythm.is_awaiting_reply() {
        chat.stage() == :returning
          and has_changed_hands(old state, state, id, none, :unanswered, tx.now)
      } else {
        chat.stage() == :parked and chat.agent() == agent
      }
  }

  earlier = state.chats.get(id) else panic("a chat that's due is open")
  agent_id = earlier.agent() else panic("a chat that's due has an agent")
  var chat = earlier
  if chat.has_hold() { learn(edit state, chat.topic.name, has_returned: false) }
  chat.time_out(state.topic(chat.topic.name).return_percent, uptime, tx.now)
  if chat.agent() is none {
    record_transfer(edit state, edit tx, id, to: none, cause: :unanswered)
  }

  state.chats.put(id, chat)
  proof frees_only_its_agent(old state, state, id)
  hand_back(edit state, agent_id, tx.now)
}

// With nobody to go to, the chat is passed on.
pub fn change_hands(edit state: State, edit tx: Tx, id: Str, to: Text?, cause: Cause) {
  claim if succeeds and (old state).is_settled() { state.is_settled() }
  claim succeeds == can_change_hands(old state, id, to)
  claim if fails { identical(state, old state) }
  claim if succeeds and to is some(taker) { state.is_within_limit(taker) }
  claim if succeeds { has_changed_hands(old state, state, id, to, cause, tx.now) }

  var chat = state.chat(id)
  from = chat.active_agent()
  if to == from {
    fail error.conflict("that agent already has the chat", code: "same_agent")
  }

  if to is some(agent_id) { check_room(state, agent_id, chat.demand()) }

  record_transfer(edit state, edit tx, id, to, cause)
  chat.transfer(to, tx.now)
  state.chats.put(id, chat)
  proof frees_only_its_agent(old state, state, id)
  hand_back(edit state, from, tx.now)
}

spec fn can_change_hands(state: State, id: Str, to: Text?) -> Bool {
  chat = state.chats.row(id) else return false
  :active(from, _) = chat.place.status else return false
  taker_id = to else return true
  taker = state.agents.row(taker_id) else return false
  taker_id != from
    and taker.is_on_shift
    and state.true_load(taker_id) + chat.demand() <= taker.limit
}

// Whether the chat has gone where it was sent and is otherwise as it was, no delay was added, and
// the record has the cause and the true load.
spec fn has_changed_hands(
  before: State,
  after: State,
  id: Str,
  to: Text?,
  cause: Cause,
  now: Moment,
) -> Bool {
  (some(was), some(chat)) = (before.chats.row(id), after.chats.row(id)) else return false
  :active(from, _) = was.place.status else return false
  status: Status = if to is some(taker) { :active(taker, now) } else { :passed_on(from, now) }
  chat.place.status == status
    and chat.differs_only_in_place(was)
    and chat.place.carry == Carry()
    and chat.place.left_at == (if chat.is_in_line() { some(now) } else { none })
    and identical(after.delays, before.delays)
    and any key: Text {
      before.transfers.row(key) is none
        and after.transfers.row(key) is some(added)
        and (added.at, added.chat, added.from, added.to, added.cause) == (now, id, from, to, cause)
        and added.load == before.true_load(from)
    }
}

// This comes just before the chat's row is changed.
fn record_transfer(edit state: State, edit tx: Tx, id: Str, to: Text?, cause: Cause) {
  chat = state.chats.get(id) else panic("a chat that changes hands is open")
  :active(from, _) = chat.place.status else panic("only an active chat changes hands")
  waited = chat.waited(until: tx.now)
  transfer = Transfer { at: tx.now, chat: id, from, to, cause, load: state.load(from), waited }
  state.transfers.insert(tx.new_id(), transfer)
}

// The caller may be another agent, so the failure has no load or limit in it.
fn check_room(state: State, agent_id: Str, demand: Demand) {
  (agent, load) = (state.agent(agent_id), state.load(agent_id))
  if agent.has_room(load, demand) { return }
  if not agent.is_on_shift {
    fail error.conflict("that agent is off shift", code: "off_shift")
  }

  if agent.fits_but_for_kept_room(load, state.kept_room(agent_id), demand) {
    fail error.conflict("the chat would only fit in room that's kept", code: "room_kept")
  }

  fail error.conflict("the chat would take that agent over their limit", code: "over_limit")
}

fn learn(edit state: State, topic_id: Str, has_returned: Bool) {
  var topic = state.topic(topic_id)
  topic.learn(has_returned)
  state.topics.put(topic_id, topic)
}

pub fn set_shift(edit state: State, agent_id: Str, is_on_shift: Bool, now: Moment) {
  claim if succeeds and (old state).is_settled() { state.is_settled() }

  state.agents.put(agent_id, Agent { ..state.agent(agent_id), is_on_shift })
  if is_on_shift {
    hand_back(edit state, agent_id, now)
  } else {
    clear_desk(edit state, agent_id, now)
  }
}

fn clear_desk(edit state: State, agent_id: Str, now: Moment) {
  proved require state.agents.row(agent_id)?.is_on_shift == false
  claim is_released(old state, state, agent_id, now)
  claim if (old state).is_settled() { state.is_settled() }

  for (id, _) in state.desk(agent_id) {
    invariant is_released(old state, state, agent_id, now)
    invariant if (old state).is_settled() { state.is_settled() }

    spec before = state
    _ = state.chats.update(id, chat => chat.release(now))
    proof frees_only_its_agent(before, state, id)
  }
}

// Whether the only chats that have changed were this agent's, and still are, but aren't active.
spec fn is_released(before: State, after: State, agent_id: Str, now: Moment) -> Bool {
  after.chats.has_same_origin(before.chats) and every id: Text {
    (was, chat) = (before.chats.row(id), after.chats.row(id))
    identical(chat, was)
      or (was?.agent() == agent_id
        and chat?.agent() == agent_id
        and chat?.stage() != :active
        and identical(chat?.rhythm, was?.rhythm)
        and chat?.time_used(now) == was?.time_used(now))
  }
}

// Lowering a limit takes no chat away.
pub fn set_limit(edit state: State, agent_id: Str, limit: Limit, now: Moment) {
  claim if succeeds and (old state).is_settled() { state.is_settled() }

  state.agents.put(agent_id, Agent { ..state.agent(agent_id), limit })
  hand_back(edit state, agent_id, now)
}

pub type Answer = assigned(chat: Text) | refused(Refusal)

// Only the front of the line is offered, so that nobody is passed over for being hard work. The
// exception is a chat that has just left this agent.
pub fn ask_for_next(edit state: State, edit tx: Tx, agent_id: Str) -> Answer {
  claim if succeeds and (old state).is_settled() { state.is_settled() }
  claim if succeeds and result is :assigned(id) and (old state).chats.row(id)?.stage() == :new {
    every other: Text { (old state).chats.row(other)?.stage() != :returning }
  }

  claim succeeds == ((old state).agents.row(agent_id) is not none)
  claim if succeeds and result is :assigned(id) {
    is_offered(old state, id, agent_id, tx.now)
      and state.chats.row(id)?.place.status == :active(agent_id, tx.now)
  }

  claim if succeeds and result is :refused(refusal) and refusal.front is some(front) {
    front.is_returning == ((old state).chats.row(front.chat)?.stage() == :returning)
  }

  claim if succeeds and result is :refused(refusal) {
    is_justified(refusal, old state, agent_id, tx.now)
      and is_logged(refusal, state, agent_id, tx.now)
  }

  agent = state.agent(agent_id)
  next = front_for(state, agent_id, tx.now)
  is_withheld = next is some((_, chat)) and chat.is_withheld_from(agent_id, tx.now)
  load = state.load(agent_id)
  if next is some((id, _))
      and not is_withheld
      and assign_if_room(edit state, id, agent_id, load, tx.now) {
    return :assigned(id)
  }

  front = next.map(((id, chat)) => Front {
    chat: id,
    demand: chat.demand(),
    is_returning: chat.stage() == :returning,
  })

  refusal = Refusal(agent, load, state.kept_room(agent_id), front, is_withheld)
  log_refusal(edit state, edit tx, agent_id, refusal)
  :refused(refusal)
}

spec fn has_just_left(chat: Chat, agent_id: Str, now: Moment) -> Bool {
  chat.place.status is :passed_on(from, at) and from == agent_id and now < at + 120s
}

// Whether the chat is in line, this agent may have it, and nobody there has a better claim, but for
// those who have just left the agent and are skipped for a returning customer. It allows either
// side of a tie.
spec fn is_offered(state: State, id: Str, agent_id: Str, now: Moment) -> Bool {
  first = state.chats.row(id) else return false
  first.is_in_line() and not has_just_left(first, agent_id, now) and every other: Text {
    if state.chats.row(other) is some(chat) and chat.is_in_line() and goes_before(chat, first) {
      has_just_left(chat, agent_id, now) and first.stage() == :returning
    }
  }
}

// Whether every returning customer has just left this agent, and this is the first of them.
spec fn holds_up_line(state: State, id: Str, agent_id: Str, now: Moment) -> Bool {
  first = state.chats.row(id) else return false
  first.stage() == :returning and every other: Text {
    if state.chats.row(other) is some(chat) and chat.stage() == :returning {
      has_just_left(chat, agent_id, now) and not goes_before(chat, first)
    }
  }
}

// Whether the refusal has the agent's real load and limit, and a cause that's true.
spec fn is_justified(refusal: Refusal, state: State, agent_id: Str, now: Moment) -> Bool {
  agent = state.agents.row(agent_id) else return false
  if refusal.load != state.true_load(agent_id) or refusal.limit != agent.limit { return false }

  match refusal.reason {
    :off_shift => not agent.is_on_shift
    :nobody_waiting => every id: Text { state.chats.row(id)?.is_in_line() != true }
    :over_limit | :room_kept => {
      front = refusal.front else return false
      chat = state.chats.row(front.chat) else return false
      is_offered(state, front.chat, agent_id, now) and refusal.load + chat.demand() > agent.limit
    }
    :passed_on => agent.is_on_shift
      and refusal.front is some(front)
      and holds_up_line(state, front.chat, agent_id, now)
  }
}

// The entry has to be a recent one, or last week's would do for today's refusal.
spec fn is_logged(refusal: Refusal, state: State, agent_id: Str, now: Moment) -> Bool {
  any id: Text {
    state.refusals.row(id) is some(logged)
      and logged.agent == agent_id
      and logged.refusal == refusal
      and 0s <= now - logged.at < 1m
  }
}

fn log_refusal(edit state: State, edit tx: Tx, agent: Str, refusal: Refusal) {
  claim is_logged(refusal, state, agent, tx.now)

  latest = state.refusals.all_with_key(it => it.agent, agent).reversed().limit(1).to_list()
  if latest is [(id, logged)] and logged.covers(refusal, tx.now) {
    if logged.agent != agent { panic("the index lists only this agent's refusals") }
    state.refusals.put(id, LoggedRefusal { ..logged, requests: logged.requests + 1 })
  } else {
    state.refusals.insert(tx.new_id(), LoggedRefusal { agent, at: tx.now, requests: 1, refusal })
  }
}

// The front of the line, unless that's withheld from this agent and another returning one isn't.
fn front_for(state: State, agent_id: Str, now: Moment) -> (Text, Chat)? {
  claim if result is some((id, chat)) {
    identical(state.chats.row(id), some(chat))
      and (is_offered(state, id, agent_id, now) or holds_up_line(state, id, agent_id, now))
  } else {
    every id: Text { state.chats.row(id)?.is_in_line() != true }
  }

  first = state.chats.all_by(it => it.line).limit(1).to_list()
  (id, chat) = try first.first()
  if not chat.is_withheld_from(agent_id, now) { return (id, chat) }
  first_returning_for(state, agent_id, now) else (id, chat)
}

fn first_returning_for(state: State, agent_id: Str, now: Moment) -> (Text, Chat)? {
  claim if result is some((id, chat)) {
    identical(state.chats.row(id), some(chat)) and is_offered(state, id, agent_id, now)
  } else {
    every id: Text {
      if state.chats.row(id) is some(chat) and chat.stage() == :returning {
        has_just_left(chat, agent_id, now)
      }
    }
  }

  // A proof knows the order of a list and not of a walk, so this reads ever longer lists.
  var count: Size = 2
  loop {
    returning = first_returning(state, count)
    found = returning.find_where(((_, chat)) => not chat.is_withheld_from(agent_id, now))
    if found is some(at) { return returning[at] }
    if returning.size < count { return none }
    count *= 2
  }
}

// The first `count` returning customers, in the order of the line.
fn first_returning(state: State, count: Size) -> List<(Text, Chat)> {
  claim every row in result {
    identical(state.chats.row(row.0), some(row.1)) and row.1.stage() == :returning
  }

  claim every id: Text {
    if state.chats.row(id) is some(chat) and chat.stage() == :returning {
      (result.size >= count or any row in result { row.0 == id }) and every at in 0..result.size {
        if goes_before(chat, result[at].1) {
          any earlier in 0..at { result[earlier].0 == id }
        }
      }
    }
  }

  state.chats.all_by(it => it.line).under(0).limit(count).to_list()
}

// Gives an agent each of their returning customers who fits, without being asked. It follows every
// change that can free some of their room.
fn hand_back(edit state: State, agent_id: Str, now: Moment) {
  claim is_handed_back(old state, state, agent_id, now)
  claim identical(state.chats, old state.chats) or state.is_within_limit(agent_id)
  claim if (old state).is_settled_but_for(agent_id) { state.is_settled() }
  claim keeps_other_loads(old state, state, agent_id)
  claim overtakes_only_heavier(old state, state, agent_id)

  returning = state.returning_to(agent_id)
  if returning.is_empty() { return }

  var load = state.load(agent_id)
  for done, id in returning {
    invariant load == state.true_load(agent_id)
    invariant keeps_other_loads(old state, state, agent_id)
    invariant is_handed_back(old state, state, agent_id, now)
    invariant overtakes_only_heavier(old state, state, agent_id)
    invariant identical(state.chats, old state.chats) or state.is_within_limit(agent_id)

    invariant if (old state).is_settled_but_for(agent_id) { state.is_settled_but_for(agent_id) }

    // The load only grows, so a customer who didn't fit still doesn't.
    invariant every offered in returning[..done] { not state.waits_despite_room(offered) }

    if assign_if_room(edit state, id, agent_id, load, now) { load = state.load(agent_id) }
  }
}

// Whether each of the agent's customers who was handed back is lighter than any of theirs who was
// ahead in line and is still there.
spec fn overtakes_only_heavier(before: State, after: State, agent_id: Str) -> Bool {
  every served_id: Text, left_id: Text {
    if before.chats.row(served_id) is some(served)
        and before.chats.row(left_id) is some(left)
        and served.place.status == :returning(agent_id)
        and after.chats.row(served_id)?.stage() == :active
        and after.chats.row(left_id)?.place.status == :returning(agent_id)
        and goes_before(left, served) {
      served.demand() < left.demand()
    }
  }
}

spec fn keeps_other_loads(before: State, after: State, agent_id: Str) -> Bool {
  every other: Text {
    other == agent_id or after.true_load(other) == before.true_load(other)
  }
}

// Whether the only chats that have changed were returning to this agent, and are now with them.
spec fn is_handed_back(before: State, after: State, agent_id: Str, now: Moment) -> Bool {
  after.chats.has_same_origin(before.chats) and every id: Text {
    identical(after.chats.row(id), before.chats.row(id))
      or (before.chats.row(id)?.place.status == :returning(agent_id)
        and is_assigned(before.chats.row(id), after.chats.row(id), agent_id, now))
  }
}

spec fn is_assigned(before: Chat?, after: Chat?, agent_id: Str, now: Moment) -> Bool {
  (some(was), some(chat)) = (before, after) else return false
  was.is_in_line()
    and chat.place.status == :active(agent_id, now)
    and chat.differs_only_in_place(was)
    and chat.place.carry == if was.agent() == agent_id { was.place.carry } else { Carry() }
}

// This is the only place where a chat in line is given to an agent.
fn assign_if_room(edit state: State, id: Str, agent_id: Str, load: Size, now: Moment) -> Bool {
  proved require load == state.true_load(agent_id)
  claim state.agents.row(agent_id) is some(taker)
    and (old state).chats.row(id) is some(waiting)
    and result == (taker.is_on_shift and load + waiting.demand() <= taker.limit)
  claim if result {
    is_assigned((old state).chats.row(id), state.chats.row(id), agent_id, now)
      and state.chats.differs_only_at(old state.chats, id)
      and state.is_within_limit(agent_id)
      and state.true_load(agent_id) >= (old state).true_load(agent_id)
      and keeps_other_loads(old state, state, agent_id)
  } else {
    identical(state, old state)
  }

  agent = state.agents.get(agent_id) else panic("an agent's record is never removed")
  var chat = state.chats.get(id) else panic("the chat was found in the line")
  if not agent.has_room(load, chat.demand()) { return false }

  chat.assign(agent_id, now)
  state.chats.put(id, chat)
  true
}
