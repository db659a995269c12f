// What the times of a chat's messages show: whose turn it is, and how fast the customer writes.
// Messages may be posted late or twice, so whose turn it is goes by their times. The pause is only
// right for messages that come in order, so after a late one it's taken from the transcript.
import server/store
import ./attention { Pause, max_pause }
import ./message { max_remembered }

const assumed_pause = 70s

// What a customer writes this soon after their wait began is all one turn, and needs one reply.
const turn_length = 30s

pub type Rhythm {
  pub readonly customer_at: Moment,  // The time of the customer's latest message.
  pub readonly agent_at: Moment?,
  pub readonly awaiting_since: Moment?,
  pub readonly pause: Pause,

  // When the customer has written since `awaiting_since`, oldest first. A reply that's posted late
  // answers only some of these.
  follow_ups: List<Moment> = [],
}
  // A customer awaits a reply until an agent has written after their latest message.
  claim (@awaiting_since is none) == (@agent_at is some(at) and at > @customer_at)
  claim if @awaiting_since is some(since) { since <= @customer_at }
  claim every at in @follow_ups { at <= @customer_at }

pub Rhythm is store.Row
pub Rhythm is Equal

pub fn Rhythm.new(first_message_at: Moment) -> Rhythm {
  Rhythm {
    customer_at: first_message_at,
    agent_at: none,
    awaiting_since: first_message_at,
    pause: assumed_pause,
  }
}

pub fn Rhythm.is_awaiting_reply(self) -> Bool { @awaiting_since is not none }

pub fn Rhythm.latest_at(self) -> Moment { max(@customer_at, @agent_at else @customer_at) }

// Whether this has all that `earlier` knew of the customer: their latest message, and their wait
// unless an agent has written since.
pub fn Rhythm.remembers_customer(self, earlier: Rhythm) -> Bool {
  if @customer_at < earlier.customer_at { return false }
  began = earlier.awaiting_since else return true
  @agent_at != earlier.agent_at or (@awaiting_since is some(since) and since <= began)
}

spec fn Rhythm.has_answered(self, asked_at: Moment) -> Bool {
  @agent_at is some(at) and at > asked_at
}

pub fn Rhythm.hear_customer(edit self, at: Moment) {
  claim @customer_at == max(old @customer_at, at) and @agent_at == old @agent_at

  // Leaving a customer waiting never makes them look slower.
  claim if (old self).is_awaiting_reply() { @pause <= old @pause }

  // A turn weighs the same, however many lines it's typed in.
  claim if (old @awaiting_since) is some(began) and at - began <= 30s { @pause == old @pause }

  // A wait runs from the first unanswered message, whichever is posted first.
  claim if @has_answered(at) {
    @awaiting_since == old @awaiting_since
  } else {
    @awaiting_since == min((old @awaiting_since) else at, at)
  }

  if @agent_at is some(replied_at) and replied_at > at {
    @customer_at = max(@customer_at, at)
  } else if @awaiting_since is some(since) {
    if at > @customer_at {
      if at - since > turn_length { @pause = min(@pause, blend(@pause, at - @customer_at)) }
      @customer_at = at
    }

    @awaiting_since = min(since, at)
    if at != since { @add_follow_up(max(since, at)) }
  } else {
    replied_at = @agent_at else panic("a customer who awaits no reply has had one")
    @pause = blend(@pause, at - replied_at)
    @awaiting_since = at
    @customer_at = at
  }
}

fn Rhythm.add_follow_up(edit self, at: Moment) {
  require at <= @customer_at

  if @follow_ups.has(at) { return }
  @follow_ups.insert(@follow_ups.partition_point(earlier => earlier < at), at)
  if @follow_ups.size > max_remembered { _ = @follow_ups.remove(0) }
}

// When the wait began, if a reply at this time is the first to answer it.
pub spec fn Rhythm.wait_ended_by(self, replied_at: Moment) -> Moment? {
  since = try @awaiting_since
  if replied_at > max(since, @agent_at else since) { since } else { none }
}

// The earliest of the customer's unanswered messages, if a reply at this time would answer it.
pub fn Rhythm.first_answered_by(self, replied_at: Moment) -> Moment? {
  claim result == @wait_ended_by(replied_at)
  claim if result is some(asked_at) { replied_at - asked_at > 0s }

  if @agent_at is some(latest) and replied_at <= latest { return none }
  since = try @awaiting_since
  if since < replied_at { since } else { none }
}

pub fn Rhythm.hear_agent(edit self, at: Moment) {
  claim @agent_at == max((old @agent_at) else at, at) and @customer_at == old @customer_at
  claim @pause == old @pause

  is_answer = @first_answered_by(at) is not none
  @agent_at = max(@agent_at else at, at)
  if not is_answer { return }

  @follow_ups.retain(written_at => written_at >= at)
  @awaiting_since = if at > @customer_at { none } else { @follow_ups.first() else @customer_at }
}

pub spec fn Rhythm.differs_only_in_pause(self, other: Rhythm) -> Bool {
  identical(self, Rhythm { ..other, pause: @pause })
}

pub fn Rhythm.correct_pause(edit self, pause: Pause) { @pause = pause }

// Moves the estimate a third of the way to the latest gap.
fn blend(pause: Pause, gap: Duration) -> Pause {
  require gap >= 0s

  (pause * 2 + min(gap, max_pause)) / 3
}

// If the agent's delay counted as part of the rhythm, a swamped agent's chats would look slow, and
// they'd be given still more.
pub proof fn late_replies_earn_no_room(rhythm: Rhythm, prompt: Moment, late: Moment, gap: Pause) {
  require rhythm.is_awaiting_reply() and rhythm.customer_at < prompt <= late
  require (late + gap) - late == gap  // The sum isn't past the end of time.
  claim pause_after_turn(rhythm, late, gap) == pause_after_turn(rhythm, prompt, gap)
}

fn pause_after_turn(start: Rhythm, reply_at: Moment, gap: Duration) -> Pause {
  var rhythm = start
  rhythm.hear_agent(reply_at)
  rhythm.hear_customer(reply_at + gap)
  rhythm.pause
}
