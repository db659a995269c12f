// Facts about loads, for the proofs in state.stet and dispatch/.
part of state

spec fn has_distinct_ids(rows: [(Text, Chat)]) -> Bool {
  every j in 0..rows.size {
    every i in 0..j { rows[i].0 != rows[j].0 }
  }
}

// Leaving out chats that add nothing to an agent's load doesn't change it.
proof fn desk_has_whole_load(desk: [(Text, Chat)], all: [(Text, Chat)], agent_id: Str) {
  require has_distinct_ids(desk) and has_distinct_ids(all)
  require every row in desk {
    any other in all { identical(other, row) }
  }

  require every row in all {
    share(row.1, agent_id) == 0 or any other in desk { identical(other, row) }
  }

  claim total_share(desk, agent_id) == total_share(all, agent_id)
  decreases desk.size

  last = desk.last() else return
  at = all.find_where(row => identical(row, last)) else return
  desk_has_whole_load(desk[..desk.size - 1], all.without(at), agent_id)
}

// Opening, editing, transferring or closing a chat can only free room at its own agent's desk.
pub proof fn frees_only_its_agent(before: State, after: State, id: Str) {
  require after.chats.differs_only_at(before.chats, id) and identical(after.agents, before.agents)
  require if after.chats.row(id) is some(chat) {
    chat.agent() is none
      or chat.agent() == before.chats.row(id)?.agent()
      or (chat.place.status is :active(to, _) and after.agents.row(to) is not none)
  }

  claim if before.is_settled() { after.is_settled_but_for(before.chats.row(id)?.agent()) }

  prove every other: Text {
    before.chats.row(id)?.agent() == other or after.true_load(other) >= before.true_load(other)
  }
}
