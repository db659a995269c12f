// The stored data, and the rules that every change to it has to follow.
import error
import server/saved_state { Tx }
import server/store
import ./agent { Agent }

pub data AgentIndexes { key_hash: store.Index<Text> }

pub AgentIndexes is store.Indexes<Text, Agent> {
  fn add_keys(edit self, _id: Text, agent: Agent) {
    if agent.key_hash is some(hash) { @key_hash.add_unique(hash) }
  }
}

pub type State {
  pub agents: store.Table<Text, Agent, store.InMemory, AgentIndexes> = store.Table(),
}

pub State is store.Tables

pub const database = saved_state.Database<State>.new()

pub fn State.agent_with_key(self, hash: Str) -> Text? {
  (id, _) = try @agents.find(it => it.key_hash, hash)
  id
}

pub State is saved_state.Stored {
  fn check_caller(self, user: saved_state.AppUser, _now: Moment) {
    hash = user.key_hash else return
    if @agent_with_key(hash) is none { fail error.new(401, code: "key_revoked") }
  }

  fn rules(before: State, after: State, edit tx: Tx) {
    State { agents } = after

    agents_stay = agents.all_changes(before.agents, (_, _, agent) => agent is not none)
    tx.guard_rule("an agent's record is never removed", agents_stay)
  }
}
