// One open chat, and the steps that it can take.
import error
import server/store
import ./attention { Demand, Pause }
import ./carry { Carry, time_since }
import ./delays { Wait }
import ./names { Name }
import ./rhythm { Rhythm }
import ./topic { Percent, Settings }

const hold_time = 10m

// How long a chat that's passed on is kept from the agent whom it left.
const withholding_time = 2m

// How long the chat system has, after a start, to post what was written while the service was down.
const max_retry_time = 1m

// Room that an agent keeps for a parked customer's return.
pub data Hold { points: Size, until: Moment }

// New and returning customers are in line. A parked or returning one has their earlier agent here.
// One who was passed on has none, and is returning while they await a reply, or else parked.
pub type Status =
  | new
  | active(agent: Text, since: Moment)
  | parked(agent: Text, hold: Hold?)
  | returning(agent: Text)
  | passed_on(from: Text, at: Moment)

// A status as callers see it.
pub type Stage = new | active | parked | returning | closed

pub data Move { at: Moment, chat: Text, stage: Stage, agent: Text? }

pub type Chat {
  pub readonly topic: Name,
  pub readonly topic_at: Moment? = none,  // The time of the latest message that named it.
  tied_topics: List<Name> = [],  // The others that were named at that time.
  pub readonly settings: Settings,  // The topic's, as they were when a message was last posted.
  pub readonly rhythm: Rhythm,
  pub readonly status: Status,

  // When the latest message reached this service. Silence is counted from here and not from the
  // message's own time, so that a chat isn't parked between the messages of a backlog.
  pub readonly heard_at: Moment,

  // When the message that began the customer's latest wait reached this service, or else the latest
  // reply that answered part of it. An older build didn't save this.
  pub readonly wait_heard_at: Moment? = none,

  // When the timer looks again, if the chat fell due too soon after a start.
  put_off_until: Moment? = none,

  // If the chat is in line because its agent's shift ended or it was passed on, this is when.
  pub readonly left_at: Moment? = none,

  // The part of the wait that its agent had already been through, before their shift ended.
  pub readonly carry: Carry = Carry(),
}
  claim if @status is :parked(_, _) { not @rhythm.is_awaiting_reply() }
  claim if @status is :new | :returning(_) { @rhythm.is_awaiting_reply() }
  claim if @left_at is not none {
    @status is :returning(_) | :passed_on(_, _) and @rhythm.is_awaiting_reply()
  }

pub Chat is store.Row {
  left_at as "shift_ended_at"
  settings as "timing"
}

pub Chat is Equal

pub fn Chat.new(topic: Name, settings: Settings, first_message_at: Moment, now: Moment) -> Chat {
  Chat {
    topic,
    settings,
    rhythm: Rhythm(first_message_at),
    status: :new,
    heard_at: now,
    wait_heard_at: now,
  }
}

pub fn Chat.demand(self) -> Demand { attention.demand(@settings.work_seconds, @rhythm.pause) }

pub fn Chat.agent(self) -> Text? {
  match @status {
    :new | :passed_on(_, _) => none
    :active(agent, _) | :parked(agent, _) | :returning(agent) => agent
  }
}

pub fn Chat.active_agent(self) -> Text {
  :active(agent, _) = @status else fail error.conflict("the chat isn't active", code: "not_active")
  agent
}

pub fn Chat.stage(self) -> Stage {
  // A customer who awaits a reply is never shown as parked, even if they were passed on.
  claim if @rhythm.is_awaiting_reply() { result is :new | :returning | :active }

  match @status {
    :new => :new
    :active(_, _) => :active
    :parked(_, _) => :parked
    :returning(_) => :returning
    :passed_on(_, _) => if @rhythm.is_awaiting_reply() { :returning } else { :parked }
  }
}

// What the chat adds to its agent's load.
pub fn Chat.weight(self) -> Size {
  match @status {
    :new | :returning(_) | :passed_on(_, _) => 0
    :active(_, _) => @demand()
    :parked(_, hold) => hold?.points else 0
  }
}

pub fn Chat.has_hold(self) -> Bool { @status is :parked(_, some(_)) }

pub fn Chat.is_in_line(self) -> Bool { @stage() is :new | :returning }

pub fn Chat.is_withheld_from(self, agent: Str, now: Moment) -> Bool {
  @status is :passed_on(from, at) and from == agent and now < at + withholding_time
}

// How long the active chat's agent has kept the customer waiting. That leaves out their time in
// line, which says nothing about this agent's load.
pub fn Chat.waited(self, until: Moment) -> Duration? {
  :active(_, assigned_at) = @status else return none
  since = try @rhythm.awaiting_since
  @carry.waited(since) + time_since(since, assigned_at, until)
}

// How much of the time to answer its agent has used.
pub fn Chat.time_used(self, now: Moment) -> Duration {
  (:active(_, assigned_at), some(since)) =
    (@status, @rhythm.awaiting_since) else return @carry.on_timer
  @carry.on_timer + time_since(@wait_heard_at else since, assigned_at, now)
}

// When the chat takes its next step, if nobody writes before then.
pub fn Chat.due_at(self) -> Moment? {
  match @status {
    :new | :returning(_) | :passed_on(_, _) => none
    :active(_, assigned_at) => {
      due = if @rhythm.awaiting_since is some(since) {
        answer_within = Duration.from_seconds(try @settings.answer_within_seconds)
        max(assigned_at, @wait_heard_at else since) + (answer_within - @carry.on_timer)
      } else {
        @heard_at + @settings.park_after()
      }

      max(due, @put_off_until else due)
    }
    :parked(_, hold) => hold?.until
  }
}

pub proof fn urgency_leaves_the_rest_alone(chat: Chat, urgent: Bool) {
  marked = Chat { ..chat, settings: Settings { ..chat.settings, urgent } }
  claim marked.demand() == chat.demand() and marked.weight() == chat.weight()
  claim marked.stage() == chat.stage() and marked.due_at() == chat.due_at()
}

// `left_at` and `carry` count as part of the status.
pub spec fn Chat.differs_only_in_status(self, other: Chat) -> Bool {
  @topic == other.topic
    and @topic_at == other.topic_at
    and @tied_topics == other.tied_topics
    and @settings == other.settings
    and identical(@rhythm, other.rhythm)
    and @heard_at == other.heard_at
    and @wait_heard_at == other.wait_heard_at
    and @put_off_until == other.put_off_until
}

pub spec fn Chat.differs_only_in_pause(self, other: Chat) -> Bool {
  @topic == other.topic
    and @topic_at == other.topic_at
    and @tied_topics == other.tied_topics
    and @settings == other.settings
    and @status == other.status
    and @put_off_until == other.put_off_until
    and @heard_at == other.heard_at
    and @wait_heard_at == other.wait_heard_at
    and @left_at == other.left_at
    and @carry == other.carry
    and @rhythm.customer_at == other.rhythm.customer_at
    and @rhythm.agent_at == other.rhythm.agent_at
    and @rhythm.awaiting_since == other.rhythm.awaiting_since
}

// Whether a later message has named a topic, or one with this time has named this topic.
fn Chat.ignores_topic(self, topic: Name, at: Moment) -> Bool {
  latest = @topic_at else return false
  at < latest or (at == latest and (topic == @topic or @tied_topics.has(topic)))
}

// A message that's posted late or twice doesn't undo a later change of topic.
pub fn Chat.name_topic(edit self, topic: Name, at: Moment) {
  claim @topic == if (old self).ignores_topic(topic, at) { old @topic } else { topic }

  // From now on it also ignores a repeat of this message, and any earlier one, but nothing else.
  claim every other: Name, other_at: Moment {
    is_covered = other_at < at or (other_at == at and other == topic)
    @ignores_topic(other, other_at) == ((old self).ignores_topic(other, other_at) or is_covered)
  }

  if @ignores_topic(topic, at) { return }
  if @topic_at == at { @tied_topics.push(@topic) } else { @tied_topics.clear() }
  @topic = topic
  @topic_at = at
}

pub fn Chat.take_up(edit self, settings: Settings) {
  @settings = settings
  @put_off_until = none  // It was worked out from the earlier ones.
}

pub fn Chat.hear_customer(edit self, at: Moment, now: Moment) {
  // Whatever a customer writes, they aren't left parked unless an agent has written since.
  claim if @stage() == :parked { @rhythm.agent_at is some(replied_at) and replied_at > at }
  claim @agent() == (old self).agent()

  // The time to answer starts when a wait's first message is posted, and not again at each line.
  claim if (old self).rhythm.is_awaiting_reply() {
    @wait_heard_at == old @wait_heard_at
  } else {
    not @rhythm.is_awaiting_reply() or @wait_heard_at == now
  }

  if at > @rhythm.latest_at() { @heard_at = now }
  was_waiting = @rhythm.is_awaiting_reply()
  @rhythm.hear_customer(at)
  if @rhythm.is_awaiting_reply() and not was_waiting { @wait_heard_at = now }
  if @status is :parked(agent, _) and @rhythm.is_awaiting_reply() { @status = :returning(agent) }
}

// An agent's last reply may be posted after the chat has left them for the line.
pub fn Chat.accepts_reply(self, at: Moment) -> Bool {
  not @is_in_line() or (@left_at is some(left_at) and at <= left_at)
}

// The wait that a reply at this time would end, if it counts toward the report of delays.
pub fn Chat.wait_answered_at(self, at: Moment) -> Wait? {
  // A reply counts if it was written while this agent had the chat and the customer was waiting.
  claim match (@status, @rhythm.wait_ended_by(at)) {
    (:active(_, assigned_at), some(since)) if assigned_at <= at => result is some(wait)
      and (wait.asked_at, wait.replied_at) == (since, at)
      and wait.delay == @carry.waited(since) + (at - max(assigned_at, since))
    else => result is none
  }

  // An earlier agent's reply may be posted after the chat has moved on.
  :active(_, assigned_at) = @status else return none
  if at < assigned_at { return none }
  asked_at = try @rhythm.first_answered_by(at)
  Wait { asked_at, replied_at: at, delay: try @waited(until: at) }
}

pub fn Chat.hear_agent(edit self, at: Moment, now: Moment) {
  require @accepts_reply(at)

  // Only a reply that answers part of the wait restarts the time to answer the rest.
  claim if @rhythm.is_awaiting_reply() {
    is_partly_answered = (old self).rhythm.wait_ended_by(at) is not none
    @wait_heard_at == if is_partly_answered { some(now) } else { old @wait_heard_at }
  }

  // A reply that answers any of the wait uses up what was carried over a break.
  claim @carry == if (old self).rhythm.wait_ended_by(at) is none { old @carry } else { Carry() }

  if at > @rhythm.latest_at() { @heard_at = now }
  is_answer = @rhythm.first_answered_by(at) is not none
  @rhythm.hear_agent(at)
  if is_answer { @carry = Carry() }
  if not @rhythm.is_awaiting_reply() {
    if @status is :returning(agent) { @status = :parked(agent, none) }
    @left_at = none
  } else if is_answer {
    @wait_heard_at = now
  }
}

pub fn Chat.correct_pause(edit self, pause: Pause) { @rhythm.correct_pause(pause) }

pub fn Chat.assign(edit self, agent: Str, now: Moment) {
  require @is_in_line()

  if @status != :returning(agent) { @carry = Carry() }
  @status = :active(agent, now)
  @left_at = none
}

// With nobody to go to, the chat is passed on.
pub fn Chat.transfer(edit self, to: Text?, now: Moment) {
  :active(from, _) = @status else panic("only an active chat changes hands")
  @carry = Carry()
  if to is some(agent) {
    @status = :active(agent, now)
  } else {
    @status = :passed_on(from, now)
    if @rhythm.is_awaiting_reply() { @left_at = now }
  }
}

// Takes the step that `due_at` gives the time of: an unanswered chat is passed on, and a silent one
// is parked, and later its hold ends. `uptime` is how long ago the service started.
pub fn Chat.time_out(edit self, return_percent: Percent, uptime: Duration, now: Moment) {
  require @due_at() is some(due) and due <= now

  retry_time = min(max_retry_time, @settings.park_after())
  if @status is :active(_, _) and uptime < retry_time {
    @put_off_until = now + (retry_time - uptime)
    return
  }

  if @rhythm.is_awaiting_reply() { return @transfer(none, now) }

  hold = Hold { points: (@demand() * return_percent).ceil_div(100), until: now + hold_time }
  @status = match @status {
    :active(agent, _) => :parked(agent, hold)
    :parked(agent, _) => :parked(agent, none)
    :new | :returning(_) | :passed_on(_, _) => panic("a chat that weighs on nobody is never due")
  }
}

// For when the agent's shift ends. The customer keeps their place, and the agent keeps no room.
pub fn Chat.release(edit self, now: Moment) {
  agent = @agent() else return
  if @rhythm.awaiting_since is some(since) {
    if @status is :active(_, assigned_at) {
      @carry.add(from: assigned_at, to: now, since: since, wait_heard_at: @wait_heard_at else since)
    }

    @status = :returning(agent)
    @left_at = now
  } else {
    @status = :parked(agent, none)
  }
}

// After a break, the agent has just the time left to answer that they had before it.
pub proof fn a_break_gains_no_time(chat: Chat, agent: Text, ended_at: Moment, back_at: Moment) {
  require chat.status is :active(holder, assigned_at)
    and holder == agent
    and assigned_at <= ended_at
  require chat.rhythm.is_awaiting_reply() and chat.put_off_until is none
  require chat.wait_heard_at is some(heard_at) and heard_at <= ended_at <= back_at

  // No sum is past either end of time.
  require (chat.wait_heard_at else ended_at) >= Moment.epoch()
    and chat.carry.on_timer <= ended_at - Moment.epoch()
  require back_at <= Moment.from_seconds(100_000_000_000)
  claim if after_break(chat, agent, ended_at, back_at) returns back {
    back.due_at().map(due => due - back_at) == chat.due_at().map(due => due - ended_at)
  }
}

fn after_break(start: Chat, agent: Str, ended_at: Moment, back_at: Moment) -> Chat {
  var chat = start
  chat.release(ended_at)
  chat.assign(agent, back_at)
  chat
}

test "a wait that an older build saved is timed from its first message, whatever lines follow" {
  (start, settings) =
    (Moment.epoch(), Settings { ..topic.unknown.settings, answer_within_seconds: 60 })
  var chat = Chat { ..Chat("general", settings, start + 5s, start + 5s), wait_heard_at: none }
  chat.assign("ana", start)
  chat.hear_customer(start + 20s, start + 20s)
  expect chat.due_at() == start + 65s
}

test "a wait is carried over any number of breaks, even if its start is only posted after them" {
  start = Moment.epoch()
  var chat = Chat("general", topic.unknown.settings, start + 5s, start + 5s)
  chat.assign("ana", start)
  for i in 0..1_000 {
    chat = after_break(chat, "ana", start + 10s * i + 7s, start + 10s * (i + 1))
  }

  expect chat.waited(until: start + 10_000s) == 6_995s
  chat.hear_customer(start + 2s, start + 10_000s)
  expect chat.waited(until: start + 10_000s) == 6_998s
}
