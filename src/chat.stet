// One open chat, and the steps that it can take.
part chat_saved

import error
import server/store
import ./attention { Demand, Pause }
import ./carry { Carry, time_since }
import ./chat_topic { ChatTopic }
import ./delays { Wait }
import ./names { Name }
import ./rhythm { Rhythm }
import ./topic { Percent, Settings }

const hold_time = 10m

// How long a chat that's passed on is kept from the agent whom it left.
const withholding_time = 2m

// How long the chat system has, after a start, to post what was written while the service was down.
const max_retry_time = 1m

// Room that an agent keeps for a parked customer's return.
pub data Hold { points: Size, until: Moment }

// New and returning customers are in line. A parked or returning one has their earlier agent here.
// One who was passed on has none, and is returning while they await a reply, or else parked.
pub type Status =
  | new
  | active(agent: Text, since: Moment)
  | parked(agent: Text, hold: Hold?)
  | returning(agent: Text)
  | passed_on(from: Text, at: Moment)

// A status as callers see it.
pub type Stage = new | active | parked | returning | closed

pub data Move { at: Moment, chat: Text, stage: Stage, agent: Text? }

// Where a chat is, and what it brings from the agent who last had it.
pub data Place {
  status: Status,

  // If the chat is in line because its agent's shift ended or it was passed on, this is when.
  left_at: Moment? = none,

  // The part of the wait that its agent had already been through, before their shift ended.
  carry: Carry = Carry(),
}

// What the timer goes by. These are the service's own times, and not those that messages carry.
pub data Clocks {
  // When the latest message reached this service. Silence is counted from here, so that a chat
  // isn't parked between the messages of a backlog.
  heard_at: Moment,

  // When the message that began the customer's latest wait reached this service, or else the latest
  // reply that answered part of it.
  wait_heard_at: Moment?,

  // When the timer looks again, if the chat fell due too soon after a start.
  put_off_until: Moment? = none,
}

// An older build didn't save when a wait was posted, so such a wait is timed from its own date.
fn Clocks.wait_posted_at(self, awaiting_since: Moment) -> Moment {
  @wait_heard_at else awaiting_since
}

pub type Chat {
  pub readonly topic: ChatTopic,
  pub readonly settings: Settings,  // The topic's, as they were when a message was last posted.
  pub readonly rhythm: Rhythm,
  pub readonly place: Place,
  pub readonly clocks: Clocks,
}
  claim if @place.status is :parked(_, _) { not @rhythm.is_awaiting_reply() }
  claim if @place.status is :new | :returning(_) { @rhythm.is_awaiting_reply() }
  claim if @place.left_at is not none {
    @place.status is :returning(_) | :passed_on(_, _) and @rhythm.is_awaiting_reply()
  }

pub Chat is Equal

pub fn Chat.new(topic: Name, settings: Settings, first_message_at: Moment, now: Moment) -> Chat {
  Chat {
    topic: ChatTopic { name: topic },
    settings,
    rhythm: Rhythm(first_message_at),
    place: Place { status: :new },
    clocks: Clocks { heard_at: now, wait_heard_at: now },
  }
}

pub fn Chat.demand(self) -> Demand { attention.demand(@settings.work_seconds, @rhythm.pause) }

pub fn Chat.agent(self) -> Text? {
  match @place.status {
    :new | :passed_on(_, _) => none
    :active(agent, _) | :parked(agent, _) | :returning(agent) => agent
  }
}

pub fn Chat.active_agent(self) -> Text {
  :active(agent, _) =
    @place.status else fail error.conflict("the chat isn't active", code: "not_active")
  agent
}

pub fn Chat.stage(self) -> Stage {
  // A customer who awaits a reply is never shown as parked, even if they were passed on.
  claim if @rhythm.is_awaiting_reply() { result is :new | :returning | :active }

  match @place.status {
    :new => :new
    :active(_, _) => :active
    :parked(_, _) => :parked
    :returning(_) => :returning
    :passed_on(_, _) => if @rhythm.is_awaiting_reply() { :returning } else { :parked }
  }
}

// What the chat adds to its agent's load.
pub fn Chat.weight(self) -> Size {
  match @place.status {
    :new | :returning(_) | :passed_on(_, _) => 0
    :active(_, _) => @demand()
    :parked(_, hold) => hold?.points else 0
  }
}

pub fn Chat.has_hold(self) -> Bool { @place.status is :parked(_, some(_)) }

pub fn Chat.is_in_line(self) -> Bool { @stage() is :new | :returning }

pub fn Chat.is_withheld_from(self, agent: Str, now: Moment) -> Bool {
  @place.status is :passed_on(from, at) and from == agent and now < at + withholding_time
}

// How long the active chat's agent has kept the customer waiting. That leaves out their time in
// line, which says nothing about this agent's load.
pub fn Chat.waited(self, until: Moment) -> Duration? {
  :active(_, assigned_at) = @place.status else return none
  since = try @rhythm.awaiting_since
  @place.carry.waited(since) + time_since(since, assigned_at, until)
}

// How much of the time to answer its agent has used.
pub fn Chat.time_used(self, now: Moment) -> Duration {
  (:active(_, assigned_at), some(since)) =
    (@place.status, @rhythm.awaiting_since) else return @place.carry.on_timer
  @place.carry.on_timer + time_since(@clocks.wait_posted_at(since), assigned_at, now)
}

// When the chat takes its next step, if nobody writes before then.
pub fn Chat.due_at(self) -> Moment? {
  match @place.status {
    :new | :returning(_) | :passed_on(_, _) => none
    :active(_, assigned_at) => {
      due = if @rhythm.awaiting_since is some(since) {
        answer_within = Duration.from_seconds(try @settings.answer_within_seconds)
        max(assigned_at, @clocks.wait_posted_at(since)) + (answer_within - @place.carry.on_timer)
      } else {
        @clocks.heard_at + @settings.park_after()
      }

      max(due, @clocks.put_off_until else due)
    }
    :parked(_, hold) => hold?.until
  }
}

pub proof fn urgency_leaves_the_rest_alone(chat: Chat, urgent: Bool) {
  marked = Chat { ..chat, settings: Settings { ..chat.settings, urgent } }
  claim marked.demand() == chat.demand() and marked.weight() == chat.weight()
  claim marked.stage() == chat.stage() and marked.due_at() == chat.due_at()
}

pub spec fn Chat.differs_only_in_place(self, other: Chat) -> Bool {
  identical(self, Chat { ..other, place: @place })
}

pub spec fn Chat.differs_only_in_pause(self, other: Chat) -> Bool {
  identical(self, Chat { ..other, rhythm: @rhythm }) and @rhythm.differs_only_in_pause(other.rhythm)
}

pub fn Chat.name_topic(edit self, topic: Name, at: Moment) { @topic.hear(topic, at) }

pub fn Chat.take_up(edit self, settings: Settings) {
  @settings = settings
  @clocks.put_off_until = none  // It was worked out from the earlier ones.
}

pub fn Chat.hear_customer(edit self, at: Moment, now: Moment) {
  // Whatever a customer writes, they aren't left parked unless an agent has written since.
  claim if @stage() == :parked { @rhythm.agent_at is some(replied_at) and replied_at > at }
  claim @agent() == (old self).agent()

  // The time to answer starts when a wait's first message is posted, and not again at each line.
  claim if (old self).rhythm.is_awaiting_reply() {
    @clocks.wait_heard_at == old @clocks.wait_heard_at
  } else {
    not @rhythm.is_awaiting_reply() or @clocks.wait_heard_at == now
  }

  if at > @rhythm.latest_at() { @clocks.heard_at = now }
  was_waiting = @rhythm.is_awaiting_reply()
  @rhythm.hear_customer(at)
  if @rhythm.is_awaiting_reply() and not was_waiting { @clocks.wait_heard_at = now }
  if @place.status is :parked(agent, _) and @rhythm.is_awaiting_reply() {
    @place.status = :returning(agent)
  }
}

// An agent's last reply may be posted after the chat has left them for the line.
pub fn Chat.accepts_reply(self, at: Moment) -> Bool {
  not @is_in_line() or (@place.left_at is some(left_at) and at <= left_at)
}

// The wait that a reply at this time would end, if it counts toward the report of delays.
pub fn Chat.wait_answered_at(self, at: Moment) -> Wait? {
  // A reply counts if it was written while this agent had the chat and the customer was waiting.
  claim match (@place.status, @rhythm.wait_ended_by(at)) {
    (:active(_, assigned_at), some(since)) if assigned_at <= at => result is some(wait)
      and (wait.asked_at, wait.replied_at) == (since, at)
      and wait.delay == @place.carry.waited(since) + (at - max(assigned_at, since))
    else => result is none
  }

  // An earlier agent's reply may be posted after the chat has moved on.
  :active(_, assigned_at) = @place.status else return none
  if at < assigned_at { return none }
  asked_at = try @rhythm.first_answered_by(at)
  Wait { asked_at, replied_at: at, delay: try @waited(until: at) }
}

pub fn Chat.hear_agent(edit self, at: Moment, now: Moment) {
  require @accepts_reply(at)

  // Only a reply that answers part of the wait restarts the time to answer the rest.
  claim if @rhythm.is_awaiting_reply() {
    is_partly_answered = (old self).rhythm.wait_ended_by(at) is not none
    @clocks.wait_heard_at == if is_partly_answered { some(now) } else { old @clocks.wait_heard_at }
  }

  // A reply that answers any of the wait uses up what was carried over a break.
  claim @place.carry
    == if (old self).rhythm.wait_ended_by(at) is none { old @place.carry } else { Carry() }

  if at > @rhythm.latest_at() { @clocks.heard_at = now }
  is_answer = @rhythm.first_answered_by(at) is not none
  @rhythm.hear_agent(at)
  if is_answer { @place.carry = Carry() }
  if not @rhythm.is_awaiting_reply() {
    if @place.status is :returning(agent) { @place.status = :parked(agent, none) }
    @place.left_at = none
  } else if is_answer {
    @clocks.wait_heard_at = now
  }
}

pub fn Chat.correct_pause(edit self, pause: Pause) { @rhythm.correct_pause(pause) }

pub fn Chat.assign(edit self, agent: Str, now: Moment) {
  require @is_in_line()

  carry = if @place.status == :returning(agent) { @place.carry } else { Carry() }
  @place = Place { status: :active(agent, now), carry }
}

// With nobody to go to, the chat is passed on.
pub fn Chat.transfer(edit self, to: Text?, now: Moment) {
  :active(from, _) = @place.status else panic("only an active chat changes hands")
  if to is some(agent) {
    @place = Place { status: :active(agent, now) }
  } else {
    @place = Place { status: :passed_on(from, now) }
    if @rhythm.is_awaiting_reply() { @place.left_at = now }
  }
}

// Takes the step that `due_at` gives the time of: an unanswered chat is passed on, and a silent one
// is parked, and later its hold ends. `uptime` is how long ago the service started.
pub fn Chat.time_out(edit self, return_percent: Percent, uptime: Duration, now: Moment) {
  require @due_at() is some(due) and due <= now

  retry_time = min(max_retry_time, @settings.park_after())
  if @place.status is :active(_, _) and uptime < retry_time {
    @clocks.put_off_until = now + (retry_time - uptime)
    return
  }

  if @rhythm.is_awaiting_reply() { return @transfer(none, now) }

  hold = Hold { points: (@demand() * return_percent).ceil_div(100), until: now + hold_time }
  @place.status = match @place.status {
    :active(agent, _) => :parked(agent, hold)
    :parked(agent, _) => :parked(agent, none)
    :new | :returning(_) | :passed_on(_, _) => panic("a chat that weighs on nobody is never due")
  }
}

// For when the agent's shift ends. The customer keeps their place, and the agent keeps no room.
pub fn Chat.release(edit self, now: Moment) {
  agent = @agent() else return
  if @rhythm.awaiting_since is some(since) {
    if @place.status is :active(_, assigned_at) {
      @place.carry.add(
        from: assigned_at,
        to: now,
        since: since,
        wait_heard_at: @clocks.wait_posted_at(since),
      )
    }

    @place.status = :returning(agent)
    @place.left_at = now
  } else {
    @place.status = :parked(agent, none)
  }
}

// After a break, the agent has just the time left to answer that they had before it.
pub proof fn a_break_gains_no_time(chat: Chat, agent: Text, ended_at: Moment, back_at: Moment) {
  require chat.place.status is :active(holder, assigned_at)
    and holder == agent
    and assigned_at <= ended_at
  require chat.rhythm.is_awaiting_reply() and chat.clocks.put_off_until is none
  require chat.clocks.wait_heard_at is some(heard_at) and heard_at <= ended_at <= back_at

  // No sum is past either end of time.
  require (chat.clocks.wait_heard_at else ended_at) >= Moment.epoch()
    and chat.place.carry.on_timer <= ended_at - Moment.epoch()
  require back_at <= Moment.from_seconds(100_000_000_000)
  claim if after_break(chat, agent, ended_at, back_at) returns back {
    back.due_at().map(due => due - back_at) == chat.due_at().map(due => due - ended_at)
  }
}

fn after_break(start: Chat, agent: Str, ended_at: Moment, back_at: Moment) -> Chat {
  var chat = start
  chat.release(ended_at)
  chat.assign(agent, back_at)
  chat
}

test "a wait that an older build saved is timed from its first message, whatever lines follow" {
  (start, settings) =
    (Moment.epoch(), Settings { ..topic.unknown.settings, answer_within_seconds: 60 })
  var chat = Chat("general", settings, start + 5s, start + 5s)
  chat.clocks.wait_heard_at = none
  chat.assign("ana", start)
  chat.hear_customer(start + 20s, start + 20s)
  expect chat.due_at() == start + 65s
}

test "a wait is carried over any number of breaks, even if its start is only posted after them" {
  start = Moment.epoch()
  var chat = Chat("general", topic.unknown.settings, start + 5s, start + 5s)
  chat.assign("ana", start)
  for i in 0..1_000 {
    chat = after_break(chat, "ana", start + 10s * i + 7s, start + 10s * (i + 1))
  }

  expect chat.waited(until: start + 10_000s) == 6_995s
  chat.hear_customer(start + 2s, start + 10_000s)
  expect chat.waited(until: start + 10_000s) == 6_998s
}
