// Attention is counted in points, and 100 is all of one person's.

// No agent's limit is below this, so an idle agent can take any chat, and no customer is ever too
// heavy to leave the line.
const max_demand = 70
const min_demand = 5

pub const max_pause = 5m

pub type Demand = Int where min_demand <= it <= max_demand
pub type Limit = Int where max_demand <= it <= 500

// How long an agent works on one reply.
pub type WorkSeconds = Int where 1 <= it <= 3_600

// How long a customer usually takes to write again.
pub type Pause = Duration where 0s <= it <= max_pause

// A chat alternates between the agent's work and the customer's pause. Its demand is the agent's
// share of that cycle, rounded up.
pub fn demand(work: WorkSeconds, pause: Pause) -> Demand {
  work_ms = work * 1_000
  (100 * work_ms).ceil_div(work_ms + pause.ms()).clamp(min_demand, max_demand)
}

pub proof fn faster_is_never_lighter(work: WorkSeconds, short: Pause, long: Pause) {
  require short <= long
  claim demand(work, short) >= demand(work, long)
}

expect demand(30, 70s) == 30 and demand(30, 69s) == 31
expect demand(30, 0s) == 70 and demand(1, 5m) == 5

test "three slow chats are lighter than one frantic one" {
  expect 3 * demand(30, 150s) < demand(30, 10s)
}
