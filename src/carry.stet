// The time that an agent had kept a customer waiting when their shift ended. It still counts if
// they get the chat back.
import server/store

pub type Carry {
  // Toward the time to answer, which runs from when the wait was posted and not from its date.
  pub readonly on_timer: Duration = 0s,
  in_wait: Duration = 0s,

  // From when to when they had the chat before the wait began, as far as was known. A message
  // that's posted late may show that it began earlier.
  before_wait: List<(Moment, Moment)> = [],
}
  claim @on_timer >= 0s

pub Carry is store.Row
pub Carry is Equal

pub fn Carry.new() -> Carry { Carry {} }

// The agent had the chat `from` one time `to` another, and the customer has waited `since` a third.
pub fn Carry.add(edit self, from: Moment, to: Moment, since: Moment, wait_heard_at: Moment) {
  @on_timer += time_since(wait_heard_at, from, to)
  @in_wait += time_since(since, from, to)
  if from < since { @before_wait.push((from, min(to, since))) }
}

// Toward `waited_seconds` and the reply's delay.
pub fn Carry.waited(self, since: Moment) -> Duration {
  @in_wait + @before_wait.sum(((from, to)) => time_since(since, from, to))
}

// How much of a spell came after `since`, which may be dated up to a minute ahead.
pub fn time_since(since: Moment, from: Moment, to: Moment) -> Duration {
  max(to - max(from, since), 0s)
}
