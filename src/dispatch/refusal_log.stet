// The log of requests for work that were refused.
import server/saved_state { Tx }
import ../refusal { LoggedRefusal, Refusal }
import ../state { State }

internal fn log_refusal(edit state: State, edit tx: Tx, agent: Str, refusal: Refusal) {
  claim is_logged(refusal, state, agent, tx.now)

  latest = state.refusals.all_with_key(it => it.agent, agent).reversed().limit(1).to_list()
  if latest is [(id, logged)] and logged.covers(refusal, tx.now) {
    if logged.agent != agent { panic("the index lists only this agent's refusals") }
    state.refusals.put(id, LoggedRefusal { ..logged, requests: logged.requests + 1 })
  } else {
    state.refusals.insert(tx.new_id(), LoggedRefusal { agent, at: tx.now, requests: 1, refusal })
  }
}

// The entry has to be a recent one, or last week's would do for today's refusal.
internal spec fn is_logged(refusal: Refusal, state: State, agent_id: Str, now: Moment) -> Bool {
  any id: Text {
    state.refusals.row(id) is some(logged)
      and logged.agent == agent_id
      and logged.refusal == refusal
      and 0s <= now - logged.at < 1m
  }
}
