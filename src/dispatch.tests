// Generated days at a small center. After each step, the spec's rules are checked by looking at
// every chat, without the indexes that the dispatcher and `State.rules` share. The whole center is
// also compared with model.tests, which works out demand, kept room and due times for itself.
import error
import random
import server/saved_state
import ./agent { Agent }
import ./attention { Limit }
import ./delays { Tally }
import ./dispatch/asking { ask_for_next }
import ./dispatch/closing { close }
import ./dispatch/messages { hear }
import ./dispatch/shifts { set_limit, set_shift }
import ./dispatch/timer { time_out }
import ./dispatch/transferring { change_hands }
import ./message { Message }
import ./model { Model }
import ./names { Name }
import ./state { State }
import ./topic { Settings, Topic }
import ./transfer { Transfer }

const team: List<Text> = ["ana", "ben"]
const topics: List<Name> = ["light", "usual", "heavy", "general"]

type Who = Int where 0 <= it < 2
type Which = Int where 0 <= it < 12
type About = Int where 0 <= it < 4

// In seconds. The route takes anything from a minute ahead to a week old.
type Lateness = Int where -60 <= it <= 604_800

// The last two give a message the time of an earlier one, as a repeat or a tie has.
type Dated = just_now | late(Lateness) | as_last_question | as_last_reply

type Step =
  | customer_writes(Which, About?, Dated)
  | agent_writes(Which, About?, Dated)
  | asks(Who)
  | transfers(Which, Who?)
  | closes(Which)
  | shift(Who, Bool)
  | limit(Who, Limit)
  | set_topic(About, Settings)
  | seconds_pass(u8)
  | seconds_down(u8)

type Center {
  state: State = State {},
  model: Model = Model {},
  now: Moment = Moment.from_seconds(1_000_000),
  closings: List<Int> = List.filled(12, 0),  // A closed chat's slot is reused under a new id.
  asked_at: Map<Text, Moment> = Map(),
  answered_at: Map<Text, Moment> = Map(),
  seen: Set<Text> = Set(),  // The kinds of event that have happened.
}

fn Center.new() -> Center {
  var center = Center {}
  for id in team {
    center.state.agents.insert(id, Agent { limit: 80, is_on_shift: true, key_hash: id })
    center.model.agents[id] = model.Agent { limit: 80 }
  }

  for about, work_seconds in [8, 30, 120] {
    center.apply(:set_topic(about, Settings { work_seconds, park_after_seconds: 60 }))
  }

  center
}

fn Center.chat_id(self, which: Which) -> Text { "{which}-{@closings[which]}" }

fn Center.date(self, id: Str, dated: Dated) -> Moment {
  match dated {
    :just_now => @now
    :late(seconds) => @now - 1s * seconds
    :as_last_question => @asked_at.get(id) else @now
    :as_last_reply => @answered_at.get(id) else @now
  }
}

fn topic_name(about: About?) -> Name? { topics[try about] }

fn question_at(at: Moment) -> Message { Message { at, from: :customer } }
fn reply_at(at: Moment) -> Message { Message { at, from: :agent } }

fn Center.apply(edit self, step: Step) {
  @now += 1s
  before = copy @state
  match step {
    :customer_writes(which, about, dated) => {
      id = @chat_id(which)
      @customer_writes(id, @date(id, dated), topic_name(about))
    }
    :agent_writes(which, about, dated) => {
      id = @chat_id(which)
      @agent_writes(id, @date(id, dated), topic_name(about))
    }
    :asks(who) => @ask(team[who])
    :transfers(which, who) => @transfer(@chat_id(which), who.map(it => team[it]))
    :closes(which) => {
      id = @chat_id(which)
      close(edit @state, id, @now)
      expect hear(edit @state, id, question_at(@now), none, @now) fails error.Error {
        status: 410,
        ..,
      }

      if @asked_at.swap_remove(id) is not none { @model.close(id) }
      @closings[which] += 1
    }
    :shift(who, is_on_shift) => {
      set_shift(edit @state, team[who], is_on_shift, @now)
      @model.set_shift(team[who], is_on_shift, @now)
    }
    :limit(who, limit) => {
      set_limit(edit @state, team[who], limit, @now)
      @model.agents[team[who]].limit = limit
    }
    :set_topic(about, settings) => {
      @state.topics.put(topics[about], Topic { ..@state.topic(topics[about]), settings })
      edit topic = @model.topics.get_or_insert(topics[about], model.Topic {})
      (topic.work, topic.silence) = (1s * settings.work_seconds, 1s * settings.park_after_seconds)
      topic.answer_within = settings.answer_within_seconds.map(seconds => 1s * seconds)
      topic.is_urgent = settings.urgent
    }
    :seconds_pass(seconds) => return @pass(1s * seconds)
    :seconds_down(seconds) => {
      @model.started_at = @now + 1s * seconds
      return @pass(1s * seconds)
    }
  }

  @check_change(before)
}

fn Center.customer_writes(edit self, id: Str, at: Moment, topic: Name?) {
  hear(edit @state, id, question_at(at), topic, @now)
  @model.customer_writes(id, at, topic, @now)
  @asked_at[id] = max(at, @asked_at.get(id) else at)
}

fn Center.agent_writes(edit self, id: Str, at: Moment, topic: Name?) {
  is_accepted = @model.agent_writes(id, at, topic, @now)
  hear(edit @state, id, reply_at(at), topic, @now) catch _ {
    expect @state.chats.get(id)?.stage() is none | some(:new | :returning)
    expect not is_accepted
    return
  }

  expect is_accepted
  @answered_at[id] = max(at, @answered_at.get(id) else at)
}

fn Center.transfer(edit self, id: Str, to: Text?) {
  before = copy @state
  outcome = @model.transfer(id, to, "agent", @now)
  var tx = saved_state.fake_tx("", @now)
  change_hands(edit @state, edit tx, id, to, :agent) catch e {
    expect (if e.status == 404 { "not_found" } else { e.client_code() }) == outcome
    expect @state.chats.all().to_list() == before.chats.all().to_list()
    return
  }

  expect outcome == if to is none { "passed on" } else { "moved" }
  @seen.add(outcome)
}

fn Center.pass(edit self, time: Duration) {
  @now += time
  var tx = saved_state.fake_tx("", @now)  // Two of these with the same time make the same ids.
  for id in @model.chats.keys() {
    if @state.chat(id).due_at() is some(due) and due <= @now {
      before = copy @state
      time_out(edit @state, edit tx, id, @now - @model.started_at)
      @model.time_out(id, @now)
      @check_change(before)
    }
  }
}

fn Center.ask(edit self, agent: Str) {
  waiting = @state.chats.all().to_list().filter(((_, chat)) => chat.stage() is :new | :returning)
  front = waiting.min_by(((id, chat)) => {
    since = chat.rhythm.awaiting_since else @now
    (chat.stage() == :new, @has_just_left(id, agent), not chat.settings.urgent, since, id)
  })

  fits = front is some((id, chat)) and @fits(agent, chat.demand()) and not @has_just_left(id, agent)
  expect front?.0 == @model.front(agent, @now)
  if front?.0 != @model.line().first() { @seen.add("skipped") }
  outcome = @model.asks(agent, @now)

  var tx = saved_state.fake_tx(agent, @now)
  match ask_for_next(edit @state, edit tx, agent) {
    :assigned(id) => expect fits and front?.0 == id and outcome == "assigned"
    :refused(refusal) => {
      expect not fits and refusal.load == @load(agent) and refusal.front?.chat == front?.0
      expect refusal.reason.name == outcome and refusal.kept_room == @model.kept_room(agent)
      logged = @state.refusals.all().values().filter(entry => entry.agent == agent)
      expect logged.last()?.refusal == refusal
      @seen.add(refusal.reason.name)
    }
  }
}

// This goes by the record, and by the model for whether the chat has had an agent since.
fn Center.has_just_left(self, id: Str, agent: Str) -> Bool {
  last = @model.transfers.last_where(row => row.chat == id) else return false
  @model.chats[id].agent is none and last.from == agent and @now < last.at + 120s
}

fn Center.load(self, agent: Str) -> Int {
  @state.chats.all().values().sum(chat => match chat.place.status {
    :active(owner, _) if owner == agent => Int(chat.demand())
    :parked(owner, some(hold)) if owner == agent => hold.points
    else => 0
  })
}

fn Center.fits(self, agent_id: Str, demand: Int) -> Bool {
  agent = @state.agent(agent_id)
  agent.is_on_shift and @load(agent_id) + demand <= agent.limit
}

fn Center.check_change(edit self, before: State) {
  var tx = saved_state.fake_tx("", @now)
  saved_state.run_rules(before, @state, edit tx)
  expect tx.broken_rule?.text() is none
  expect @state.chats.size() == @asked_at.size and @state.transcripts.size() == @asked_at.size
  expect @state.ledgers.all().keys().all(id => @asked_at.has(id))

  is_anyone_returning = @state.chats.all().values().any(chat => chat.stage() == :returning)
  for id, asked_at in @asked_at {
    (earlier, chat) = (before.chats.get(id), @state.chat(id))
    match chat.place.status {
      :new => expect earlier?.agent() is none
      :parked(_, _) => expect @answered_at.get(id) is some(at) and at > asked_at
      :returning(agent) => expect not @fits(agent, chat.demand())
      :passed_on(_, _) => {
        is_answered = @answered_at.get(id) is some(at) and at > asked_at
        expect chat.stage() == if is_answered { :parked } else { :returning }
        if earlier?.place.status is some(:active(_, _)) {
          expect @state.transfers.size() == before.transfers.size() + 1
          continue
        }
      }
      :active(agent, _) => if earlier?.place.status != chat.place.status {
        expect @fits(agent, 0)
        expect earlier?.stage() != :new or not is_anyone_returning
        if earlier?.agent() is some(first) {
          @seen.add(if first == agent { "same agent" } else { "other agent" })
        }
      }
    }

    if chat.stage() != :active { expect chat.agent() == earlier?.agent() }
  }

  @model.hand_back(@now)
  @compare_with_model()
}

fn Center.compare_with_model(self) {
  for id, plain in @model.chats {
    chat = @state.chat(id)
    expect (id, chat.stage().name, chat.agent()) == (id, plain.stage.name, plain.agent)
    expect chat.topic.name == plain.topic() and chat.demand() == plain.demand()
    expect chat.settings.urgent == plain.settings.is_urgent
    expect chat.rhythm.awaiting_since == plain.awaiting_since()
    if plain.stage == :active and plain.due_at() is some(up_at) and plain.is_put_off {
      // It stays put off if it changes hands, but never past the time to retry.
      expect chat.due_at() is some(due) and up_at <= due <= max(up_at, @model.retries_end(id))
    } else {
      expect chat.due_at() == plain.due_at()
    }
  }

  expect @state.transfers.size() == @model.transfers.size
  expect @state.chats.all_by(it => it.line).keys() == @model.line()
  for agent in team { expect @state.load(agent) == @model.load(agent) }
  for id in topics {
    expect @state.topic(id).return_percent == @model.topic(id).return_percent
  }
}

fn Center.compare_delays(self) {
  var groups = Map<delays.Key, List<Duration>>()
  for reply in @model.replies {
    hour = Moment.from_seconds(reply.at.seconds() / 3_600 * 3_600)
    for whose in [reply.agent, ""] {
      key = (whose, hour, reply.load / 10 * 10, reply.active_chats)
      groups.get_or_insert(key, []).push(reply.delay)
    }
  }

  expect @state.delays.size() == groups.size
  for key, waits in groups {
    expect @state.delays.get(key) == Tally {
      replies: waits.size,
      over_a_minute: waits.count(wait => wait > 60s),
      total: waits.sum(),
      longest: waits.max() else never,
    }
  }
}

fn Center.compare_transfers(self) {
  saved = @state.transfers.all().values().map(row => {
    Transfer { at, chat, from, to, cause, load, waited } = row
    model.Transfer { at, chat, from, to, cause: cause.name, load, waited }
  })

  expect saved == @model.transfers
}

test "the rules hold after any steps" (steps: List<Step>) {
  var center = Center()
  for step in steps { center.apply(step) }
  center.compare_delays()
  center.compare_transfers()
}

fn draw_topic(edit rng: random.Rng) -> About? {
  if rng.below(3) == 0 { rng.below(4) } else { none }
}

fn draw_date(edit rng: random.Rng) -> Dated {
  match rng.below(20) {
    0..=9 => :just_now
    10..=13 => :late(rng.below(4))
    14..=16 => :late(rng.below(400) - 60)
    17 => :late(rng.below(604_801))
    18 => :as_last_question
    else => :as_last_reply
  }
}

// Generated lists are short, and seldom fill a desk and then bring a customer back to it.
test "the rules hold through a long, busy day" {
  set_time_limit(5m)
  var center = Center(), rng = random.new(each(0..4))
  for _ in 0..3_000 {
    center.apply(match rng.below(42) {
      0..=7 => :customer_writes(rng.below(12), draw_topic(edit rng), draw_date(edit rng))
      8..=22 => :agent_writes(rng.below(12), draw_topic(edit rng), draw_date(edit rng))
      23..=31 => :asks(rng.below(2))
      32..=33 => :closes(rng.below(12))
      34 => :shift(rng.below(2), rng.below(4) > 0)
      35 => :limit(rng.below(2), 70 + rng.below(60))
      36 => {
        settings = Settings {
          work_seconds: 1 + rng.below(120),
          park_after_seconds: 10 + rng.below(110),
        }

        :set_topic(rng.below(4), settings)
      }
      37 => :seconds_down(u8(rng.below(200)))
      else => :seconds_pass(u8(rng.below(200)))
    })
  }

  center.compare_delays()
  expect center.seen.keys().sorted()
    == ["nobody_waiting", "off_shift", "other agent", "over_limit", "room_kept", "same agent"]
}

// With few chats and many breaks, replies often cross the end of a shift, or of an earlier one.
test "the rules hold through a day of short shifts" {
  set_time_limit(5m)
  var center = Center(), rng = random.new(each(0..4)), outcomes = Set<Text>()
  for _ in 0..2_000 {
    which: Which = rng.below(3)
    id = center.chat_id(which)
    was_in_line = center.state.chats.get(id)?.stage() == :returning
    replied_at = center.answered_at.get(id)
    center.apply(match rng.below(20) {
      0..=4 => :customer_writes(which, draw_topic(edit rng), :late(rng.below(8)))
      5..=11 => :agent_writes(which, draw_topic(edit rng), :late(rng.below(8)))
      12..=14 => :asks(rng.below(2))
      15..=18 => :shift(rng.below(2), rng.below(2) > 0)
      else => :seconds_pass(u8(rng.below(200)))
    })

    if was_in_line and center.answered_at.get(id) != replied_at {
      outcomes.add(center.state.chat(id).stage().name)
    }
  }

  center.compare_delays()
  expect outcomes.has("parked") and outcomes.has("returning")
}

// Replies are rare here, so a wait lasts through many breaks, and its start is often posted late.
test "the rules hold through a day of breaks that interrupt waits" {
  set_time_limit(5m)
  var center = Center(), rng = random.new(each(0..4)), most_breaks = 0
  for about in 0..4 {
    settings = Settings {
      work_seconds: 8,
      park_after_seconds: 60,
      answer_within_seconds: 30 + about,
    }

    center.apply(:set_topic(about, settings))
  }

  for _ in 0..2_000 {
    (which, dated) = (rng.below(3), Dated.late(rng.below(50) - 20))
    who: Who = if rng.below(8) == 0 { 1 } else { 0 }
    center.apply(match rng.below(40) {
      0..=5 => :customer_writes(which, draw_topic(edit rng), dated)
      6..=9 => :agent_writes(which, draw_topic(edit rng), dated)
      10..=14 => :asks(who)
      15..=33 => :shift(who, rng.below(2) == 0)
      34 => :transfers(which, if rng.below(2) == 0 { who } else { none })
      35 => :closes(which)
      else => :seconds_pass(u8(rng.below(10)))
    })

    for _, chat in center.model.chats { most_breaks = max(most_breaks, chat.spells.size) }
  }

  center.compare_delays()
  center.compare_transfers()
  expect most_breaks >= 5 and center.model.transfers.any(row => row.cause == "unanswered")
}

// Chats stay with their agents here, so most late messages can correct a delay.
test "the rules hold through a day of messages that are posted out of order" {
  set_time_limit(5m)
  var center = Center(), rng = random.new(each(0..4)), corrections = 0
  for about in 0..4 {
    center.apply(:set_topic(about, Settings { work_seconds: 2 + about, park_after_seconds: 300 }))
  }

  for _ in 0..1_500 {
    (which, dated) =
      (rng.below(3), Dated.late(rng.below(if rng.below(4) == 0 { 400 } else { 90 }) - 10))
    before = copy center.model.replies
    center.apply(match rng.below(100) {
      0..=39 => :customer_writes(which, draw_topic(edit rng), dated)
      40..=79 => :agent_writes(which, draw_topic(edit rng), dated)
      80..=84 => :asks(rng.below(2))
      85 => :transfers(which, rng.below(2))
      86 => :shift(rng.below(2), rng.below(3) > 0)
      87 => if rng.below(2) == 0 { :closes(which) } else { :shift(0, true) }
      else => :seconds_pass(u8(rng.below(40)))
    })

    if center.model.replies[..before.size] != before {
      corrections += 1
      center.compare_delays()
    }
  }

  center.compare_delays()
  expect corrections >= 50
}

test "the rules hold through a day of chats that change hands" {
  set_time_limit(5m)
  var center = Center(), rng = random.new(each(0..4))
  for _ in 0..2_000 {
    which: Which = rng.below(5)
    center.apply(match rng.below(31) {
      0..=5 => :customer_writes(which, draw_topic(edit rng), draw_date(edit rng))
      6..=12 => :agent_writes(which, draw_topic(edit rng), draw_date(edit rng))
      13..=18 => :asks(rng.below(2))
      19..=22 => :transfers(which, rng.below(2))
      23..=24 => :transfers(which, none)
      25 => :shift(rng.below(2), rng.below(4) > 0)
      26 => :closes(which)
      27 => :seconds_down(u8(rng.below(100)))
      28 => {
        settings = Settings {
          work_seconds: 1 + rng.below(60),
          park_after_seconds: 10 + rng.below(110),
          answer_within_seconds: if rng.below(4) > 0 { 10 + rng.below(60) } else { none },
        }

        :set_topic(rng.below(4), settings)
      }
      else => :seconds_pass(u8(rng.below(100)))
    })
  }

  center.compare_delays()
  center.compare_transfers()
  expect ["moved", "passed on", "passed_on", "skipped"].all(event => center.seen.has(event))
  expect center.model.transfers.any(row => row.cause == "unanswered")
}

test "the rules hold through a day of urgent topics" {
  set_time_limit(5m)
  var center = Center(), rng = random.new(each(0..4)), pairs = Set<Text>()
  for _ in 0..2_000 {
    which: Which = rng.below(8)
    center.apply(match rng.below(32) {
      0..=7 => :customer_writes(which, draw_topic(edit rng), draw_date(edit rng))
      8..=13 => :agent_writes(which, draw_topic(edit rng), draw_date(edit rng))
      14..=19 => :asks(rng.below(2))
      20 => :transfers(which, rng.below(2))
      21..=22 => :transfers(which, none)
      23..=25 => :shift(rng.below(2), rng.below(3) > 0)
      26 => :limit(rng.below(2), 70 + rng.below(90))
      27 => :closes(which)
      28..=29 => {
        settings = Settings {
          work_seconds: 1 + rng.below(60),
          park_after_seconds: 10 + rng.below(110),
          answer_within_seconds: if rng.below(4) == 0 { 10 + rng.below(60) } else { none },
          urgent: rng.below(2) == 0,
        }

        :set_topic(rng.below(4), settings)
      }
      else => :seconds_pass(u8(rng.below(100)))
    })

    // These are the kinds of chat that have stood just ahead of each other.
    kinds = center.model.line().map(id => {
      chat = center.model.chats[id]
      "{if chat.settings.is_urgent { "urgent" } else { "ordinary" }} {chat.stage.name}"
    })

    for at in 1..kinds.size { pairs.add("{kinds[at - 1]}, {kinds[at]}") }
  }

  center.compare_delays()
  center.compare_transfers()
  expect pairs.has("urgent returning, ordinary returning")
  expect pairs.has("ordinary returning, urgent new")
  expect pairs.has("urgent new, ordinary new")
  expect center.seen.has("skipped")
}

test "kept room goes to the customer it was kept for, and not to one who came back earlier" {
  var center = Center()
  for which in 0..2 {
    for step in [
      Step.customer_writes(which, 1, :just_now),
      :asks(0),
      :agent_writes(which, none, :just_now),
    ] {
      center.apply(step)
    }

    for _ in 0..(if which == 0 { 4 } else { 1 }) { center.pass(250s) }
  }

  // Ana keeps 14 points for chat 1, and no longer any for chat 0. These bring her load to 74 of 80.
  for which in 2..4 {
    for step in [Step.customer_writes(which, 1, :just_now), :asks(0)] { center.apply(step) }
  }

  for which in 0..2 { center.apply(:customer_writes(which, 1, :just_now)) }
  expect center.state.chat("0-0").stage() == :returning
  expect center.state.chat("1-0").stage() == :active
}

// When a message is dated, in seconds from the assignment, and whether it's the agent's.
type Posting = (u8, Bool)

// Ana is given a chat whose customer wrote at `opened`, and then these are posted.
fn after_posting(opened: u8, postings: [Posting]) -> State {
  var state = Center().state
  (id, began) = ("a", Moment.from_seconds(1_000_000))
  hear(edit state, id, question_at(began + 1s * opened), none, began)
  var tx = saved_state.fake_tx("ana", began)
  expect ask_for_next(edit state, edit tx, "ana") is :assigned(_)

  for (seconds, is_reply) in postings {
    at = began + 1s * seconds
    hear(edit state, id, if is_reply { reply_at(at) } else { question_at(at) }, none, began + 5m)
  }

  state
}

// Which load a delay is filed under does depend on when it's posted, so this adds up all of them.
fn whole_tally(state: State, whose: Str) -> Tally {
  var total = Tally {}
  for tally in state.delays.all().under(whose).values() { total.add(tally) }
  total
}

// This needs no model, as it compares the dispatcher with itself.
fn expect_same_as_in_order(opened: u8, postings: [Posting]) {
  in_order = (postings + [(opened, false)]).sorted()
  first = in_order.find_where(((_, is_reply)) => not is_reply) else never
  wanted = after_posting(in_order[first].0, in_order)
  state = after_posting(opened, postings)
  expect state.chat("a").rhythm.pause == wanted.chat("a").rhythm.pause
  expect state.chat("a").demand() == wanted.chat("a").demand()
  for whose in ["ana", delays.everyone] {
    expect whole_tally(state, whose) == whole_tally(wanted, whose)
  }
}

test "the order of posting changes nothing" (opened: u8, postings: List<Posting>) {
  // With no more than these, none is overtaken by over fifty.
  expect_same_as_in_order(opened, postings.first_items(50))
}

test "nor does it in a long chat, where a message is overtaken by as many as fifty" {
  var rng = random.new(each(0..100))
  reply_percent = each(2, 50, 90)
  drawn = List.filled_by(60 + rng.below(140), _ => {
    (u8(rng.below(256)), rng.below(100) < reply_percent)
  })

  all = Set.of(drawn + [(0, false)]).keys().sorted()
  cut = all.find_where(((at, _)) => all.count(((other, _)) => other > at) <= 50) else never

  // The one at the cut is as late as it may be. It goes last, before its effect has faded.
  var postings = List<Posting>()
  for batch in all[..cut].chunks(51).list() + [all[cut + 1..]] {
    var shuffled = copy batch
    rng.shuffle(edit shuffled)
    postings += shuffled
    for _ in 0..5 { postings.push(postings[rng.below(postings.size)]) }
  }

  expect_same_as_in_order(0, postings + [all[cut]])
}

test "a message that over fifty later ones have overtaken is left out of the pause" {
  (later, pause) = each((50, 50s), (51, 70s))
  replies = List.filled_by(later, i => (u8(100 + i), true))
  expect after_posting(0, [(10, true)] + replies + [(20, false)]).chat("a").rhythm.pause == pause
}

test "a chat that an older build saved keeps its pause, and its later messages are put in order" {
  var state = after_posting(0, [(10, true), (20, false)])
  state.transcripts.clear()
  began = Moment.from_seconds(1_000_000)
  hear(edit state, "a", question_at(began + 20s), none, began + 5m)
  hear(edit state, "a", question_at(began + 50s), none, began + 5m)
  expect state.chat("a").rhythm.pause == 50s
  hear(edit state, "a", reply_at(began + 30s), none, began + 5m)
  expect state.chat("a").rhythm.pause == 40s
}

test "a message that over fifty later ones have overtaken corrects no delay" {
  (later, delay) = each((50, 5s), (51, 100s))
  replies = List.filled_by(later, i => (u8(100 + i), true))
  expect whole_tally(after_posting(0, replies + [(5, true)]), "ana") == Tally.of(delay)
}

test "a reply that fifty lines have overtaken leaves the line that it's tied with waiting" {
  lines = List.filled_by(51, i => (u8(5 + i), false))
  expect_same_as_in_order(0, lines + [(5, true), (100, true)])
}

test "an earlier agent's reply that was dated ahead isn't corrected, or counted for the next" {
  var state = after_posting(0, [(50, true)])
  began = Moment.from_seconds(1_000_000)
  var tx = saved_state.fake_tx("", began + 10s)
  change_hands(edit state, edit tx, "a", "ben", :agent)
  hear(edit state, "a", question_at(began + 30s), none, began + 30s)
  hear(edit state, "a", reply_at(began + 20s), none, began + 30s)
  expect whole_tally(state, delays.everyone) == Tally.of(50s)
}

test "a tally that an older build saved keeps its longest, whatever is added and corrected" {
  (wrong, right) = each((60, 5), (40, 5), (30, 5), (60, 50))
  var state = after_posting(0, [(20, true), (90, false), (130, true)])
  state.transcripts.clear()
  state.ledgers.clear()
  state.shorter_delays.clear()

  // Each pause is 70 s, so the chat stays at 30 points, and all go in one tally.
  asked_at = Moment.from_seconds(1_000_200)
  hear(edit state, "a", question_at(asked_at), none, asked_at + 1m)
  for after in [wrong, right] {
    hear(edit state, "a", reply_at(asked_at + 1s * after), none, asked_at + 1m)
  }

  expect state.delays.all().under("ana").values()
    == [Tally { replies: 3, total: 60s + 1s * right, longest: max(40s, 1s * right) }]
}

type Second = Int where 0 <= it <= 2

test "posting a message again never changes its chat's topic" (
  messages: List<(Bool, Second, About?)>,
) {
  var center = Center()
  for step in [Step.customer_writes(0, none, :just_now), :asks(0)] { center.apply(step) }
  (id, began) = (center.chat_id(0), center.now)

  for latest in 0..min(messages.size, 30) {
    var topic: Text? = none
    for (is_reply, second, about) in [messages[latest]] + messages[..=latest] {
      (at, named) = (began + 1s * second, topic_name(about))
      if is_reply {
        center.agent_writes(id, at, named)
      } else {
        center.customer_writes(id, at, named)
      }

      // The first is the new message, and the rest are repeats.
      if topic is none { topic = center.state.chat(id).topic.name }
      expect center.state.chat(id).topic.name == topic
    }

    center.compare_with_model()
  }
}
