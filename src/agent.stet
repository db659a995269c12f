// A support agent.
import ./attention { Demand, Limit }

pub data Agent {
  limit: Limit,
  key_hash: Text?,  // It's none once their key has been revoked.
}

pub fn Agent.has_room(self, load: Size, demand: Demand) -> Bool { load + demand <= @limit }
