// What a message does to the report of reply delays.
import ../chat { Chat }
import ../delays { Filing, Tally, Wait, length_in, length_key }
import ../ledger { Correction, Ledger }
import ../message { Message }
import ../state { State, total_weight }
import ../transcript { Transcript }

// Adds the delay of a reply to a waiting customer, or else mends what a late message shows to be
// wrong. It goes by the chat, its transcript and the agent's load as the message found them.
internal fn record_delays(
  edit state: State,
  id: Str,
  chat: Chat,
  transcript: Transcript,
  message: Message,
) {
  claim keeps_replies(old state, state)
  claim chat.stage() == :active or identical(state.delays, old state.delays)

  :active(agent_id, assigned_at) = chat.place.status else return
  saved = state.ledgers.get(id)
  var ledger = match saved {
    some(current) if current.is_for(agent_id, assigned_at) => current
    else => Ledger(agent_id, assigned_at, chat.rhythm.agent_at)
  }

  if message.from == :agent and chat.wait_answered_at(message.at) is some(wait) {
    file(edit state, edit ledger, agent_id, wait)
  } else {
    revision = ledger.revise(message, transcript)
    if revision.corrected is some(correction) { correct(edit state, agent_id, correction) }
    if revision.found is some(wait) { file(edit state, edit ledger, agent_id, wait) }
  }

  if saved != ledger { state.ledgers.put(id, ledger) }
}

// Whether each tally still has as many replies.
internal spec fn keeps_replies(before: State, after: State) -> Bool {
  after.delays.has_same_origin(before.delays) and every key: delays.Key {
    if before.delays.row(key) is some(was) {
      after.delays.row(key) is some(tally) and tally.replies >= was.replies
    }
  }
}

fn file(edit state: State, edit ledger: Ledger, agent_id: Str, wait: Wait) {
  claim keeps_replies(old state, state)

  desk = state.desk(agent_id)
  active_chats = desk.count(((_, chat)) => chat.place.status is :active(_, _))
  filing = Filing(wait.replied_at, total_weight(desk), active_chats)
  ledger.file(wait, filing)
  for whose in [agent_id, delays.everyone] { add(edit state, filing.key(whose), wait.delay) }
}

fn correct(edit state: State, agent_id: Str, correction: Correction) {
  claim keeps_replies(old state, state)

  for whose in [agent_id, delays.everyone] {
    key = correction.filing.key(whose)
    add(edit state, key, correction.right)
    remove(edit state, key, correction.wrong)
  }
}

fn add(edit state: State, key: delays.Key, delay: Duration) {
  var tally = state.delays.get(key) else Tally {}
  if tally.replies > 0 {
    shorter = length_key(key, min(delay, tally.longest))
    state.shorter_delays.put(shorter, (state.shorter_delays.get(shorter) else 0) + 1)
  }

  tally.add(Tally.of(delay))
  state.delays.put(key, tally)
}

// The tally has to have another delay, to be its longest if this one was.
fn remove(edit state: State, key: delays.Key, delay: Duration) {
  var tally = state.delays.get(key) else panic("a delay that was filed has a tally")
  var shorter = length_key(key, delay), longest = tally.longest
  if delay == longest {
    [next] = state.shorter_delays.all().under(key).reversed().limit(1).keys()
      else panic("the tally has another delay")
    (shorter, longest) = (next, length_in(next))
  }

  count = state.shorter_delays.get(shorter) else panic("a delay that was filed is counted")
  if count == 1 {
    state.shorter_delays.remove(shorter)
  } else {
    state.shorter_delays.put(shorter, count - 1)
  }

  tally.remove(delay, next_longest: longest)
  state.delays.put(key, tally)
}
