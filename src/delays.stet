// How long customers waited for replies, tallied by how busy the agent was.

pub const period = 1h
pub const band_width = 10

// Stands for the whole center where an agent's id would go. No id is empty.
pub const everyone = ""

// An agent or `everyone`, the start of the period, the load band's lowest load, and the number of
// active chats.
pub type Key = (Text, Moment, Int, Int)

// A tally's key, and then a delay in microseconds.
pub type LengthKey = (Text, Moment, Int, Int, Int)

pub fn length_key(key: Key, delay: Duration) -> LengthKey {
  (key.0, key.1, key.2, key.3, delay.micros())
}

pub fn length_in(key: LengthKey) -> Duration {
  (_, _, _, _, microseconds) = key
  1us * microseconds
}

// A wait that a reply ended. Its delay leaves out time in line, and has any from before a break.
pub data Wait { asked_at: Moment, replied_at: Moment, delay: Duration }

// Where a delay is filed, for its agent and for `everyone` alike.
pub data Filing { hour: Moment, band: Int, active_chats: Int }

pub fn Filing.new(replied_at: Moment, load: Size, active_chats: Size) -> Filing {
  Filing { hour: replied_at.round_down(period), band: load - load % band_width, active_chats }
}

pub fn Filing.key(self, whose: Str) -> Key { (whose, @hour, @band, @active_chats) }

pub data Tally {
  replies: Int = 0,
  over_a_minute: Int = 0,
  total: Duration = 0s,
  longest: Duration = 0s,
}

pub fn Tally.of(delay: Duration) -> Tally {
  Tally { replies: 1, over_a_minute: if delay > 1m { 1 } else { 0 }, total: delay, longest: delay }
}

pub fn Tally.add(edit self, other: Tally) {
  @replies += other.replies
  @over_a_minute += other.over_a_minute
  @total += other.total
  @longest = max(@longest, other.longest)
}

// `next_longest` is the longest of the delays that are left.
pub fn Tally.remove(edit self, delay: Duration, next_longest: Duration) {
  @replies -= 1
  @over_a_minute -= Tally.of(delay).over_a_minute
  @total -= delay
  @longest = next_longest
}
