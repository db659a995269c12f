// A support agent.
import ./attention { Demand, Limit }

pub data Agent {
  limit: Limit,
  is_on_shift: Bool,
  key_hash: Text?,  // It's none once their key has been revoked.
}

pub fn Agent.has_room(self, load: Size, demand: Demand) -> Bool {
  @is_on_shift and load + demand <= @limit
}
