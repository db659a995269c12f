// Why an agent who asked for another customer didn't get one.
import ./agent { Agent }

pub table Reason | explanation: Str {
  off_shift      | "The agent is off shift."
  nobody_waiting | "No customer is waiting."
  over_limit     | "The next customer would take the agent over their limit."
  room_kept      | "The next customer would only fit in room that's kept for parked customers."
  passed_on      | "The next customer has just left this agent, and is waiting for another."
}

// The customer at the front of the line, after any who are skipped for this agent.
pub data Front { chat: Text, demand: Int, is_returning: Bool }

pub data Refusal { reason: Reason, load: Int, kept_room: Int, limit: Int, front: Front? }

pub fn Refusal.new(
  agent: Agent,
  load: Int,
  kept_room: Int,
  take front: Front?,
  is_withheld: Bool,
) -> Refusal {
  reason: Reason = match front {
    _ if not agent.is_on_shift => :off_shift
    none => :nobody_waiting
    some(_) if is_withheld => :passed_on
    some(next) if agent.fits_but_for_kept_room(load, kept_room, next.demand) => :room_kept
    some(_) => :over_limit
  }

  Refusal { reason, load, kept_room, limit: agent.limit, front }
}

pub data LoggedRefusal { agent: Text, at: Moment, requests: Int, refusal: Refusal }

// An agent's screen may ask every second, so a minute of the same answer is one entry.
pub fn LoggedRefusal.covers(self, refusal: Refusal, now: Moment) -> Bool {
  @refusal == refusal and @at <= now < @at + 1m
}
