// These break each rule in `State.rules` on purpose. The routes never do, so nothing else would
// notice if a rule were weakened.
import ./refusal { Refusal }

const now = Moment.epoch()

fn new_chat() -> Chat {
  Chat("general", topic.Settings { ..topic.unknown.settings, answer_within_seconds: 60 }, now, now)
}

fn active_chat(agent: Str) -> Chat {
  var chat = new_chat()
  chat.assign(agent, now)
  chat
}

fn returning_chat(agent: Str) -> Chat {
  var chat = active_chat(agent)
  chat.release(now)
  chat
}

fn passed_on_chat(from: Str, at: Moment = now) -> Chat {
  var chat = active_chat(from)
  chat.transfer(none, at)
  chat
}

fn answered_chat(agent: Str) -> Chat {
  var chat = active_chat(agent)
  chat.hear_agent(now + 1s, now)
  chat
}

fn transfer_of_quiet(to: Text?) -> Transfer {
  Transfer { at: now, chat: "quiet", from: "cy", to, cause: :agent, load: 30, waited: none }
}

fn add_history(edit state: State) {
  refusal = Refusal { reason: :nobody_waiting, load: 0, kept_room: 0, limit: 89, front: none }
  state.refusals.insert("1", LoggedRefusal { agent: "ana", at: now, requests: 1, refusal })
  state.transfers.insert("1", transfer_of_quiet(to: "ben"))
  state.closed.insert("done", now)
  state.moves.insert("1", Move { at: now, chat: "done", stage: :closed, agent: none })
  state.delays.insert(("ana", now, 30, 1), delays.Tally.of(1s))
}

// Ana is full, and one of her customers is waiting for her. Ben is idle, and Cy has a quiet chat
// and has just passed on another.
fn rule_broken_by(make_edit: fn(edit State), at: Moment = now) -> Text? {
  var before = State {}
  for id in ["ana", "ben", "cy"] {
    before.agents.insert(id, Agent { limit: 89, is_on_shift: true, key_hash: id })
  }

  for id in ["a", "b"] { before.chats.insert(id, active_chat("ana")) }
  before.chats.insert("back", returning_chat("ana"))
  before.chats.insert("fresh", new_chat())
  before.chats.insert("quiet", answered_chat("cy"))
  before.chats.insert("passed", passed_on_chat("cy"))
  add_history(edit before)

  var after = copy before, tx = saved_state.fake_tx("", at)
  make_edit(edit after)
  saved_state.run_rules(before, after, edit tx)
  "{(try tx.broken_rule).text()}"
}

expect rule_broken_by(state => state.chats.put("back", active_chat("ben"))) is none

expect rule_broken_by(state => state.agents.remove("ben")) == "an agent's record is never removed"
expect rule_broken_by(state => state.chats.remove("fresh")) == "a chat stays until it's closed"

expect rule_broken_by(state => state.chats.put("back", active_chat("ana")))
  == "a chat is assigned only within its agent's limit"

expect rule_broken_by(state => {
  _ = state.agents.update("ben", agent => agent.is_on_shift = false)
  state.chats.put("back", active_chat("ben"))
}) == "a chat is assigned only within its agent's limit"

expect rule_broken_by(state => state.chats.put("back", new_chat()))
  == "a customer who has had an agent is never new again"

expect rule_broken_by(state => state.chats.put("fresh", active_chat("ben")))
  == "no new customer is served while a returning one waits"

test "a chat can't be replaced by one that has lost a customer's latest message or their wait" {
  at = each(now - 1s, now + 1s)
  expect rule_broken_by(
    state => state.chats.put("fresh", Chat("general", topic.unknown.settings, at, now))
  ) == "a customer's message is never forgotten"
}

fn close(edit state: State, id: Str) {
  state.chats.remove(id)
  state.closed.insert(id, now)
}

test "room that's freed has to go to the agent's returning customer" {
  rule = "a returning customer doesn't wait while their agent has room"
  expect rule_broken_by(state => close(edit state, "a")) == rule
  expect rule_broken_by(state => { _ = state.agents.update("ana", agent => agent.limit = 90) })
    == rule
}

test "a chat can't be moved to another agent without an assignment or a record" {
  (id, moved) = each(
    ("a", active_chat("ben")),
    ("back", returning_chat("ben")),
    ("fresh", returning_chat("ana")),
  )
  expect rule_broken_by(state => state.chats.put(id, moved))
    == "a chat only changes agents from the line, or on the record"
}

fn transfer_quiet(edit state: State, record: Transfer) {
  _ = state.chats.update("quiet", chat => chat.transfer(record.to, now))
  state.transfers.insert("2", record)
}

expect rule_broken_by(state => transfer_quiet(edit state, transfer_of_quiet(to: "ben"))) is none

expect rule_broken_by(state => transfer_quiet(edit state, transfer_of_quiet(to: "ana")))
  == "a chat is assigned only within its agent's limit"

expect rule_broken_by(state => transfer_quiet(edit state, transfer_of_quiet(to: none))) is none

expect rule_broken_by(state => {
  _ = state.chats.update("quiet", chat => chat.transfer(none, now))
}) == "a chat only changes agents from the line, or on the record"

test "a transfer needs a new record, of that chat, those agents and that time" {
  right = transfer_of_quiet(to: "ben")
  wrong = each(
    Transfer { ..right, chat: "a" },
    Transfer { ..right, from: "ana" },
    Transfer { ..right, to: none },
    Transfer { ..right, at: now + 1s },
  )
  expect rule_broken_by(state => {
    transfer_quiet(edit state, right)
    state.transfers.put("2", wrong)
  }) == "a chat only changes agents from the line, or on the record"
}

test "a transfer can't change a chat's demand, its wait or its silence" {
  part = each("demand", "wait", "silence")
  expect rule_broken_by(state => {
    transfer_quiet(edit state, transfer_of_quiet(to: "ben"))
    _ = state.chats.update("quiet", chat => match part {
      "demand" => chat.take_up(topic.Settings { ..chat.settings, work_seconds: 5 })
      "wait" => chat.hear_customer(now + 71s, now)
      else => chat.hear_agent(now + 2s, now + 2s)
    })
  }) == "a chat that changes hands keeps its demand, wait and silence"
}

test "a chat that's passed on can't go straight back, or forget whom it left and when" {
  rule = "a chat that's passed on isn't given straight back"
  expect rule_broken_by(state => state.chats.put("passed", active_chat("ben"))) is none
  back = active_chat("cy")
  expect rule_broken_by(state => state.chats.put("passed", back), at: now + 120s - 1ms) == rule
  expect rule_broken_by(state => state.chats.put("passed", back), at: now + 120s) is none

  for forgetful in [passed_on_chat("ben"), passed_on_chat("cy", now - 1s)] {
    expect rule_broken_by(state => state.chats.put("passed", forgetful)) == rule
  }

  expect rule_broken_by(state => {
    _ = state.chats.update("quiet", chat => chat.transfer(none, now - 1s))
    state.transfers.insert("2", transfer_of_quiet(to: none))
  }) == rule
}

test "a customer who was passed on goes ahead of a new one, as any returning one does" {
  expect rule_broken_by(state => {
    close(edit state, "back")
    state.chats.put("fresh", active_chat("cy"))
  }) == "no new customer is served while a returning one waits"
}

test "a chat can't be recorded as unanswered before its time is up, or if it's been answered" {
  (id, after, is_allowed) = each(("a", 60s - 1ms, false), ("a", 60s, true), ("quiet", 1h, false))
  record = Transfer { ..transfer_of_quiet(to: none), chat: id, cause: :unanswered }
  broken = rule_broken_by(state => state.transfers.insert("2", record), at: now + after)
  if is_allowed {
    expect broken is none
  } else {
    expect broken == "a chat only counts as unanswered once its time is up"
  }
}

fn park(edit state: State, id: Str) {
  _ = state.chats.update(id, chat => chat.time_out(50, uptime: 1h, now: now + 1h))
}

fn release(edit state: State, id: Str) { _ = state.chats.update(id, chat => chat.release(now)) }

test "an agent who is on shift can't lose a chat before its silence is up" {
  rule = "an agent's chat stays active until it's silent or the shift ends"
  expect rule_broken_by(state => park(edit state, "quiet"), at: now + 180s - 1ms) == rule
  expect rule_broken_by(state => park(edit state, "quiet"), at: now + 180s) is none
  expect rule_broken_by(state => release(edit state, "quiet")) == rule
  expect rule_broken_by(state => release(edit state, "a"), at: now + 1h) == rule
  expect rule_broken_by(state => {
    _ = state.agents.update("cy", agent => agent.is_on_shift = false)
    release(edit state, "quiet")
  }) is none
}

test "the end of a shift can't wipe out the time that the agent has used" {
  (ended_at, is_allowed) = each((now + 7s, true), (now + 7s - 1ms, false))
  broken = rule_broken_by(state => {
    _ = state.agents.update("ana", agent => agent.is_on_shift = false)
    for id in ["a", "b"] { _ = state.chats.update(id, chat => chat.release(ended_at)) }
  }, at: now + 7s)

  expect if is_allowed { broken is none } else { broken == "an agent only gains time by answering" }
}

expect rule_broken_by(state => state.chats.put("done", new_chat()))
  == "a closed chat is never opened again"

expect rule_broken_by(state => state.closed.insert("fresh", now))
  == "a chat that's closed doesn't stay open"

expect rule_broken_by(state => {
  _ = state.agents.update("ben", agent => agent.key_hash = none)
}) == "an agent with no key is off shift"

test "no history can be removed, and a refusal's reason can't be rewritten" {
  rule = "history is kept for good"
  expect rule_broken_by(state => state.closed.remove("done")) == rule
  expect rule_broken_by(state => state.moves.remove("1")) == rule
  expect rule_broken_by(state => state.transfers.remove("1")) == rule
  expect rule_broken_by(state => state.delays.remove(("ana", now, 30, 1))) == rule
  expect rule_broken_by(state => state.delays.put(("ana", now, 30, 1), delays.Tally {})) == rule
  expect rule_broken_by(state => state.refusals.remove("1")) == rule
  expect rule_broken_by(state => {
    _ = state.refusals.update("1", logged => logged.refusal.reason = :off_shift)
  }) == rule
}
