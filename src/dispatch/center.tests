// A small center for the generated tests. After each step, the spec's rules are checked by looking
// at every chat, without the indexes that the dispatcher and `State.rules` share. The whole center
// is also compared with model.tests, which works out demand, kept room and due times for itself.
import error
import server/saved_state
import ../agent { Agent }
import ../attention { Limit }
import ../delays { Tally }
import ../message { Message }
import ../model { Model }
import ../names { Name }
import ../state { State }
import ../topic { Settings, Topic }
import ../transfer { Transfer }
import ./asking { ask_for_next }
import ./closing { close }
import ./messages { hear }
import ./shifts { set_limit, set_shift }
import ./timer { time_out }
import ./transferring { change_hands }

const team: List<Text> = ["ana", "ben"]
const topics: List<Name> = ["light", "usual", "heavy", "general"]

pub type Who = Int where 0 <= it < 2
pub type Which = Int where 0 <= it < 12
pub type About = Int where 0 <= it < 4

// In seconds. The route takes anything from a minute ahead to a week old.
pub type Lateness = Int where -60 <= it <= 604_800

// The last two give a message the time of an earlier one, as a repeat or a tie has.
pub type Dated = just_now | late(Lateness) | as_last_question | as_last_reply

pub type Step =
  | customer_writes(Which, About?, Dated)
  | agent_writes(Which, About?, Dated)
  | asks(Who)
  | transfers(Which, Who?)
  | closes(Which)
  | shift(Who, Bool)
  | limit(Who, Limit)
  | set_topic(About, Settings)
  | seconds_pass(u8)
  | seconds_down(u8)

pub data Center {
  state: State = State {},
  model: Model = Model {},
  now: Moment = Moment.from_seconds(1_000_000),
  closings: List<Int> = List.filled(12, 0),  // A closed chat's slot is reused under a new id.
  asked_at: Map<Text, Moment> = Map(),
  answered_at: Map<Text, Moment> = Map(),
  seen: Set<Text> = Set(),  // The kinds of event that have happened.
}

pub fn Center.new() -> Center {
  var center = Center {}
  for id in team {
    center.state.agents.insert(id, Agent { limit: 80, is_on_shift: true, key_hash: id })
    center.model.agents[id] = model.Agent { limit: 80 }
  }

  for about, work_seconds in [8, 30, 120] {
    center.apply(:set_topic(about, Settings { work_seconds, park_after_seconds: 60 }))
  }

  center
}

pub fn Center.chat_id(self, which: Which) -> Text { "{which}-{@closings[which]}" }

fn Center.date(self, id: Str, dated: Dated) -> Moment {
  match dated {
    :just_now => @now
    :late(seconds) => @now - 1s * seconds
    :as_last_question => @asked_at.get(id) else @now
    :as_last_reply => @answered_at.get(id) else @now
  }
}

pub fn topic_name(about: About?) -> Name? { topics[try about] }

pub fn question_at(at: Moment) -> Message { Message { at, from: :customer } }

pub fn reply_at(at: Moment) -> Message { Message { at, from: :agent } }

pub fn Center.apply(edit self, step: Step) {
  @now += 1s
  before = copy @state
  match step {
    :customer_writes(which, about, dated) => {
      id = @chat_id(which)
      @customer_writes(id, @date(id, dated), topic_name(about))
    }
    :agent_writes(which, about, dated) => {
      id = @chat_id(which)
      @agent_writes(id, @date(id, dated), topic_name(about))
    }
    :asks(who) => @ask(team[who])
    :transfers(which, who) => @transfer(@chat_id(which), who.map(it => team[it]))
    :closes(which) => {
      id = @chat_id(which)
      close(edit @state, id, @now)
      expect hear(edit @state, id, question_at(@now), none, @now) fails error.Error {
        status: 410,
        ..,
      }

      if @asked_at.swap_remove(id) is not none { @model.close(id) }
      @closings[which] += 1
    }
    :shift(who, is_on_shift) => {
      set_shift(edit @state, team[who], is_on_shift, @now)
      @model.set_shift(team[who], is_on_shift, @now)
    }
    :limit(who, limit) => {
      set_limit(edit @state, team[who], limit, @now)
      @model.agents[team[who]].limit = limit
    }
    :set_topic(about, settings) => {
      @state.topics.put(topics[about], Topic { ..@state.topic(topics[about]), settings })
      edit topic = @model.topics.get_or_insert(topics[about], model.Topic {})
      (topic.work, topic.silence) = (1s * settings.work_seconds, 1s * settings.park_after_seconds)
      topic.answer_within = settings.answer_within_seconds.map(seconds => 1s * seconds)
      topic.is_urgent = settings.urgent
    }
    :seconds_pass(seconds) => return @pass(1s * seconds)
    :seconds_down(seconds) => {
      @model.started_at = @now + 1s * seconds
      return @pass(1s * seconds)
    }
  }

  @check_change(before)
}

pub fn Center.customer_writes(edit self, id: Str, at: Moment, topic: Name?) {
  hear(edit @state, id, question_at(at), topic, @now)
  @model.customer_writes(id, at, topic, @now)
  @asked_at[id] = max(at, @asked_at.get(id) else at)
}

pub fn Center.agent_writes(edit self, id: Str, at: Moment, topic: Name?) {
  is_accepted = @model.agent_writes(id, at, topic, @now)
  hear(edit @state, id, reply_at(at), topic, @now) catch _ {
    expect @state.chats.get(id)?.stage() is none | some(:new | :returning)
    expect not is_accepted
    return
  }

  expect is_accepted
  @answered_at[id] = max(at, @answered_at.get(id) else at)
}

fn Center.transfer(edit self, id: Str, to: Text?) {
  before = copy @state
  outcome = @model.transfer(id, to, "agent", @now)
  var tx = saved_state.fake_tx("", @now)
  change_hands(edit @state, edit tx, id, to, :agent) catch e {
    expect (if e.status == 404 { "not_found" } else { e.client_code() }) == outcome
    expect @state.chats.all().to_list() == before.chats.all().to_list()
    return
  }

  expect outcome == if to is none { "passed on" } else { "moved" }
  @seen.add(outcome)
}

pub fn Center.pass(edit self, time: Duration) {
  @now += time
  var tx = saved_state.fake_tx("", @now)  // Two of these with the same time make the same ids.
  for id in @model.chats.keys() {
    if @state.chat(id).due_at() is some(due) and due <= @now {
      before = copy @state
      time_out(edit @state, edit tx, id, @now - @model.started_at)
      @model.time_out(id, @now)
      @check_change(before)
    }
  }
}

fn Center.ask(edit self, agent: Str) {
  waiting = @state.chats.all().to_list().filter(((_, chat)) => chat.stage() is :new | :returning)
  front = waiting.min_by(((id, chat)) => {
    since = chat.rhythm.awaiting_since else @now
    (chat.stage() == :new, @has_just_left(id, agent), not chat.settings.urgent, since, id)
  })

  fits = front is some((id, chat)) and @fits(agent, chat.demand()) and not @has_just_left(id, agent)
  expect front?.0 == @model.front(agent, @now)
  if front?.0 != @model.line().first() { @seen.add("skipped") }
  outcome = @model.asks(agent, @now)

  var tx = saved_state.fake_tx(agent, @now)
  match ask_for_next(edit @state, edit tx, agent) {
    :assigned(id) => expect fits and front?.0 == id and outcome == "assigned"
    :refused(refusal) => {
      expect not fits and refusal.load == @load(agent) and refusal.front?.chat == front?.0
      expect refusal.reason.name == outcome and refusal.kept_room == @model.kept_room(agent)
      logged = @state.refusals.all().values().filter(entry => entry.agent == agent)
      expect logged.last()?.refusal == refusal
      @seen.add(refusal.reason.name)
    }
  }
}

// This goes by the record, and by the model for whether the chat has had an agent since.
fn Center.has_just_left(self, id: Str, agent: Str) -> Bool {
  last = @model.transfers.last_where(row => row.chat == id) else return false
  @model.chats[id].agent is none and last.from == agent and @now < last.at + 120s
}

fn Center.load(self, agent: Str) -> Int {
  @state.chats.all().values().sum(chat => match chat.place.status {
    :active(owner, _) if owner == agent => Int(chat.demand())
    :parked(owner, some(hold)) if owner == agent => hold.points
    else => 0
  })
}

fn Center.fits(self, agent_id: Str, demand: Int) -> Bool {
  agent = @state.agent(agent_id)
  agent.is_on_shift and @load(agent_id) + demand <= agent.limit
}

fn Center.check_change(edit self, before: State) {
  var tx = saved_state.fake_tx("", @now)
  saved_state.run_rules(before, @state, edit tx)
  expect tx.broken_rule?.text() is none
  expect @state.chats.size() == @asked_at.size and @state.transcripts.size() == @asked_at.size
  expect @state.ledgers.all().keys().all(id => @asked_at.has(id))

  is_anyone_returning = @state.chats.all().values().any(chat => chat.stage() == :returning)
  for id, asked_at in @asked_at {
    (earlier, chat) = (before.chats.get(id), @state.chat(id))
    match chat.place.status {
      :new => expect earlier?.agent() is none
      :parked(_, _) => expect @answered_at.get(id) is some(at) and at > asked_at
      :returning(agent) => expect not @fits(agent, chat.demand())
      :passed_on(_, _) => {
        is_answered = @answered_at.get(id) is some(at) and at > asked_at
        expect chat.stage() == if is_answered { :parked } else { :returning }
        if earlier?.place.status is some(:active(_, _)) {
          expect @state.transfers.size() == before.transfers.size() + 1
          continue
        }
      }
      :active(agent, _) => if earlier?.place.status != chat.place.status {
        expect @fits(agent, 0)
        expect earlier?.stage() != :new or not is_anyone_returning
        if earlier?.agent() is some(first) {
          @seen.add(if first == agent { "same agent" } else { "other agent" })
        }
      }
    }

    if chat.stage() != :active { expect chat.agent() == earlier?.agent() }
  }

  @model.hand_back(@now)
  @compare_with_model()
}

pub fn Center.compare_with_model(self) {
  for id, plain in @model.chats {
    chat = @state.chat(id)
    expect (id, chat.stage().name, chat.agent()) == (id, plain.stage.name, plain.agent)
    expect chat.topic.name == plain.topic() and chat.demand() == plain.demand()
    expect chat.settings.urgent == plain.settings.is_urgent
    expect chat.rhythm.awaiting_since == plain.awaiting_since()
    if plain.stage == :active and plain.due_at() is some(up_at) and plain.is_put_off {
      // It stays put off if it changes hands, but never past the time to retry.
      expect chat.due_at() is some(due) and up_at <= due <= max(up_at, @model.retries_end(id))
    } else {
      expect chat.due_at() == plain.due_at()
    }
  }

  expect @state.transfers.size() == @model.transfers.size
  expect @state.chats.all_by(it => it.line).keys() == @model.line()
  for agent in team { expect @state.load(agent) == @model.load(agent) }
  for id in topics {
    expect @state.topic(id).return_percent == @model.topic(id).return_percent
  }
}

pub fn Center.compare_delays(self) {
  var groups = Map<delays.Key, List<Duration>>()
  for reply in @model.replies {
    hour = Moment.from_seconds(reply.at.seconds() / 3_600 * 3_600)
    for whose in [reply.agent, ""] {
      key = (whose, hour, reply.load / 10 * 10, reply.active_chats)
      groups.get_or_insert(key, []).push(reply.delay)
    }
  }

  expect @state.delays.size() == groups.size
  for key, waits in groups {
    expect @state.delays.get(key) == Tally {
      replies: waits.size,
      over_a_minute: waits.count(wait => wait > 60s),
      total: waits.sum(),
      longest: waits.max() else never,
    }
  }
}

pub fn Center.compare_transfers(self) {
  saved = @state.transfers.all().values().map(row => {
    Transfer { at, chat, from, to, cause, load, waited } = row
    model.Transfer { at, chat, from, to, cause: cause.name, load, waited }
  })

  expect saved == @model.transfers
}
