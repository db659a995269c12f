// A support agent.
import ./attention { Demand, Limit }

pub data Agent {
  limit: Limit,
  is_on_shift: Bool,
  key_hash: Text?,  // It's none once their key has been revoked.
}

pub fn Agent.works_without_key(self) -> Bool { @is_on_shift and @key_hash is none }

pub fn Agent.has_room(self, load: Size, demand: Demand) -> Bool {
  @is_on_shift and load + demand <= @limit
}

pub fn Agent.fits_but_for_kept_room(self, load: Int, kept_room: Int, demand: Int) -> Bool {
  load - kept_room + demand <= @limit
}

// Otherwise one frantic customer at the front of the line could hold up everyone for good.
pub proof fn any_chat_fits_an_idle_agent(agent: Agent, demand: Demand) {
  claim if agent.is_on_shift { agent.has_room(0, demand) }
}
