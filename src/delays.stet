// How long customers waited for replies, tallied by how busy the agent was.

pub const period = 1h
pub const band_width = 10

// Stands for the whole center where an agent's id would go. No id is empty.
pub const everyone = ""

// An agent or `everyone`, the start of the period, the load band's lowest load, and the number of
// active chats.
pub type Key = (Text, Moment, Int, Int)

pub fn key(whose: Str, replied_at: Moment, load: Size, active_chats: Size) -> Key {
  (whose, replied_at.round_down(period), load - load % band_width, active_chats)
}

pub data Tally {
  replies: Int = 0,
  over_a_minute: Int = 0,
  total: Duration = 0s,
  longest: Duration = 0s,
}

pub fn Tally.of(delay: Duration) -> Tally {
  Tally { replies: 1, over_a_minute: if delay > 1m { 1 } else { 0 }, total: delay, longest: delay }
}

pub fn Tally.add(edit self, other: Tally) {
  @replies += other.replies
  @over_a_minute += other.over_a_minute
  @total += other.total
  @longest = max(@longest, other.longest)
}
