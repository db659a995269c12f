// The test of each rule in `State.rules`, which has their wording. Some look like copies of the
// code that they check. Keep them apart from it, so that one slip can't change both.
part of state

// Nothing is lost.

fn agents_stay(before: State, after: State) -> Bool {
  after.agents.all_changes(before.agents, (_, _, agent) => agent is not none)
}

fn chats_stay(before: State, after: State) -> Bool {
  after.chats.all_changes(before.chats, (id, _, chat) => chat is not none or after.closed.has(id))
}

fn closed_stays_closed(before: State, after: State) -> Bool {
  after.chats.all_changes(before.chats, (id, old_chat, _) => {
    old_chat is not none or not after.closed.has(id)
  })
}

fn closing_ends_chat(before: State, after: State) -> Bool {
  after.closed.all_changes(before.closed, (id, _, _) => not after.chats.has(id))
}

fn history_stays(before: State, after: State) -> Bool {
  after.closed.all_old_rows(before.closed, _ => false)
    and after.moves.all_old_rows(before.moves, _ => false)
    and after.transfers.all_old_rows(before.transfers, _ => false)
    and after.delays.all_changes(before.delays, (_, was, tally) => {
      tally is some(kept) and kept.replies >= (was?.replies else kept.replies)
    })
    and after.refusals.all_changes(before.refusals, (_, was, logged) => {
      was is none or (logged?.agent == was?.agent and logged?.refusal == was?.refusal)
    })
}

fn nobody_is_new_again(before: State, after: State) -> Bool {
  after.chats.all_changes(before.chats, (_, old_chat, chat) => {
    chat?.place.status != :new or old_chat is none or old_chat?.place.status == :new
  })
}

// Forgetting a message could leave a waiting customer parked, or further back in the line.
fn messages_stay(before: State, after: State) -> Bool {
  after.chats.all_changes(before.chats, (_, old_chat, new_chat) => {
    (some(was), some(chat)) = (old_chat, new_chat) else return true
    chat.rhythm.remembers_customer(was.rhythm)
  })
}

// Who may be given work.

fn shift_needs_key(before: State, after: State) -> Bool {
  after.agents.all_changes(before.agents, (_, was, agent) => {
    agent?.works_without_key() != true or was?.works_without_key() == true
  })
}

fn assigns_within_limit(before: State, after: State) -> Bool {
  after.chats.all_new_values(
    before.chats,
    chat => chat.place.status,
    status => {
      :active(id, _) = status else return true
      after.agents.get(id) is some(agent) and agent.is_on_shift and after.load(id) <= agent.limit
    },
  )
}

// How a chat leaves its agent.

fn changes_agents_openly(before: State, after: State, now: Moment) -> Bool {
  after.chats.all_changes(before.chats, (id, old_chat, new_chat) => {
    chat = new_chat else return true
    chat.agent() == old_chat?.agent()
      or (chat.stage() == :active and old_chat?.is_in_line() == true)
      or (old_chat?.place.status is some(:active(from, _))
        and adds_transfer(before, after, id, from, chat.agent(), now))
  })
}

// Whether the change adds a record that this chat has just left one agent, for `to` or for nobody.
fn adds_transfer(before: State, after: State, id: Str, from: Str, to: Text?, now: Moment) -> Bool {
  not after.transfers.all_changes(before.transfers, (_, _, row) => {
    added = row else return true
    not (added.chat == id and added.from == from and added.to == to and added.at == now)
  })
}

fn changes_hands_intact(before: State, after: State) -> Bool {
  after.chats.all_changes(before.chats, (_, old_chat, new_chat) => {
    (some(was), some(chat)) = (old_chat, new_chat) else return true
    if was.stage() != :active or chat.agent() == was.agent() { return true }
    chat.demand() == was.demand()
      and chat.rhythm.awaiting_since == was.rhythm.awaiting_since
      and chat.clocks.heard_at == was.clocks.heard_at
  })
}

// A chat that leaves its agent is judged by `changes_agents_openly` and `changes_hands_intact`.
fn stays_active(before: State, after: State, now: Moment) -> Bool {
  after.chats.all_changes(before.chats, (_, old_chat, new_chat) => {
    (some(was), some(chat)) = (old_chat, new_chat) else return true
    :active(id, _) = was.place.status else return true
    chat.place.status == was.place.status
      or chat.agent() != id
      or after.agents.get(id)?.is_on_shift == false
      or (chat.stage() == :parked
        and max(was.clocks.heard_at, chat.clocks.heard_at) + was.settings.park_after() <= now)
  })
}

// Until the chat has another agent, it remembers whom it left, and when.
fn is_not_given_back(before: State, after: State, now: Moment) -> Bool {
  after.chats.all_changes(before.chats, (_, old_chat, new_chat) => {
    (some(was), some(chat)) = (old_chat, new_chat) else return true
    match (was.place.status, chat.place.status) {
      (:active(agent, _), :passed_on(from, at)) => from == agent and at == now
      (:passed_on(from, at), :active(agent, _)) => agent != from or at + 120s <= now
      (:passed_on(_, _), _) | (_, :passed_on(_, _)) => chat.place.status == was.place.status
      else => true
    }
  })
}

fn unanswered_was_overdue(before: State, after: State, now: Moment) -> Bool {
  after.transfers.all_changes(before.transfers, (_, _, row) => {
    added = row else return true
    added.cause != :unanswered
      or (before.chats.get(added.chat) is some(chat) and is_overdue(chat, now))
  })
}

// Whether the customer has awaited a reply from this agent for as long as their topic allows.
fn is_overdue(chat: Chat, now: Moment) -> Bool {
  :active(_, assigned_at) = chat.place.status else return false
  since = chat.rhythm.awaiting_since else return false
  allowed = Duration.from_seconds(chat.settings.answer_within_seconds else return false)
  left = allowed - chat.place.carry.on_timer
  assigned_at + left <= now and (chat.clocks.wait_heard_at else since) + left <= now
}

fn gains_no_time(before: State, after: State, now: Moment) -> Bool {
  after.chats.all_changes(before.chats, (_, old_chat, new_chat) => {
    (some(was), some(chat)) = (old_chat, new_chat) else return true
    (some(began), some(since)) =
      (was.rhythm.awaiting_since, chat.rhythm.awaiting_since) else return true
    chat.agent() != was.agent() or since > began or chat.time_used(now) >= was.time_used(now)
  })
}

// Returning customers go first.

fn serves_returning_first(before: State, after: State) -> Bool {
  serves_nobody_new = after.chats.all_changes(before.chats, (_, old_chat, chat) => {
    chat?.stage() is none | some(:new) or old_chat?.stage() is some(:active | :parked | :returning)
  })

  serves_nobody_new or not after.is_anyone_returning()
}

fn State.is_anyone_returning(self) -> Bool {
  claim result == any id: Text { @chats.row(id)?.stage() == :returning }

  first = @chats.all_by(it => it.line).under(returning_rank).limit(1).keys()
  prove every id in first { @chats.row(id)?.stage() == :returning }
  not first.is_empty()
}

fn keeps_nobody_waiting(before: State, after: State) -> Bool {
  not agents_affected(before, after).any(id => after.keeps_someone_waiting(id))
}

// Whether one of the agent's earlier customers is in line, though the agent has room for them.
fn State.keeps_someone_waiting(self, agent_id: Str) -> Bool {
  claim if result { not @is_settled() }

  agent = @agents.get(agent_id) else return false
  returning = @returning_to(agent_id)
  if returning.is_empty() { return false }

  load = @load(agent_id)
  returning.any(id => @chats.get(id) is some(chat) and agent.has_room(load, chat.demand()))
}

// Each is listed once, since the end of a shift can move a hundred of one agent's chats.
fn agents_affected(before: State, after: State) -> Set<Text> {
  var ids = Set<Text>()
  _ = after.agents.all_changes(before.agents, (id, _, _) => {
    ids.add(id)
    true
  })

  _ = after.chats.all_changes(before.chats, (_, old_chat, _) => {
    if old_chat?.agent() is some(id) { ids.add(id) }
    true
  })

  ids
}
