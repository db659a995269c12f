// Why an agent who asked for another customer didn't get one.

pub table Reason | explanation: Str {
  nobody_waiting | "No customer is waiting."
  over_limit     | "The next customer would take the agent over their limit."
}

// The customer at the front of the line.
pub data Front { chat: Text, demand: Int, is_returning: Bool }

pub data Refusal { reason: Reason, load: Int, limit: Int, front: Front? }
