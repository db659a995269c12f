// The stored data, and the rules that every change to it has to follow.
part state_lemmas

import error
import server/saved_state { Tx }
import server/store
import ./agent { Agent }
import ./chat { Chat, Move, Stage }
import ./delays
import ./ledger { Ledger }
import ./refusal { LoggedRefusal }
import ./topic { Topic }
import ./transcript { Transcript }
import ./transfer { Transfer }

pub data AgentIndexes { key_hash: store.Index<Text> }

pub AgentIndexes is store.Indexes<Text, Agent> {
  fn add_keys(edit self, _id: Text, agent: Agent) {
    if agent.key_hash is some(hash) { @key_hash.add_unique(hash) }
  }
}

// The lower rank goes first. A caller's cursor for the line holds these, so keep their values.
const returning_rank = 0
const new_rank = 1
const urgent_rank = 0
const ordinary_rank = 1

pub data ChatIndexes {
  // The customers who need an agent, in the order that they get one: returning before new, then
  // urgent before ordinary, and then by their wait.
  line: store.Index<(Int, Int, Moment)>,
  returning_to: store.Index<(Text, Int, Moment)>,  // The returning ones, by their earlier agent.
  desk: store.Index<Text>,                         // The chats that weigh on each agent.
  due: store.Due,
}

pub ChatIndexes is store.Indexes<Text, Chat> {
  fn add_keys(edit self, _id: Text, chat: Chat) {
    if chat.agent() is some(agent) and chat.weight() > 0 { @desk.add(agent) }
    @due.add(chat.due_at())

    since = chat.rhythm.awaiting_since else return
    urgency = if chat.settings.urgent { urgent_rank } else { ordinary_rank }
    match chat.place.status {
      :returning(agent) => {
        @line.add((returning_rank, urgency, since))
        @returning_to.add((agent, urgency, since))
      }
      :passed_on(_, _) => @line.add((returning_rank, urgency, since))
      :new => @line.add((new_rank, urgency, since))
      :active(_, _) | :parked(_, _) => {}
    }
  }
}

pub data RefusalIndexes { agent: store.Index<Text> }

pub RefusalIndexes is store.Indexes<Text, LoggedRefusal> {
  fn add_keys(edit self, _id: Text, logged: LoggedRefusal) { @agent.add(logged.agent) }
}

pub data TransferIndexes { from: store.Index<Text> }

pub TransferIndexes is store.Indexes<Text, Transfer> {
  fn add_keys(edit self, _id: Text, transfer: Transfer) { @from.add(transfer.from) }
}

pub type State {
  pub agents: store.Table<Text, Agent, store.InMemory, AgentIndexes> = store.Table(),
  pub chats: store.Table<Text, Chat, store.InMemory, ChatIndexes> = store.Table(),
  pub topics: store.Table<Text, Topic> = store.Table(),

  // These go by a chat's id, and are removed when it's closed.
  pub transcripts: store.Table<Text, Transcript> = store.Table(),
  pub ledgers: store.Table<Text, Ledger> = store.Table(),

  // When each past chat was closed. It keeps a message that's posted late from opening it.
  pub closed: store.Table<Text, Moment, store.OnDisk> = store.Table(),
  pub moves: store.Table<Text, Move, store.OnDisk> = store.Table(),
  pub refusals: store.Table<Text, LoggedRefusal, store.OnDisk, RefusalIndexes> = store.Table(),
  pub transfers: store.Table<Text, Transfer, store.OnDisk, TransferIndexes> = store.Table(),
  pub delays: store.Table<delays.Key, delays.Tally, store.OnDisk> = store.Table(),

  // How many of each tally's delays, besides its longest, have each length. One of them takes the
  // longest's place if that's corrected. Those that an older build tallied are missing, but are
  // never needed, since the longest of them can't be corrected.
  pub shorter_delays: store.Table<delays.LengthKey, Int, store.OnDisk> = store.Table(),
}

pub State is store.Tables

pub const database = saved_state.Database<State>.new()

pub fn State.agent_with_key(self, hash: Str) -> Text? {
  (id, _) = try @agents.find(it => it.key_hash, hash)
  id
}

pub fn State.chat(self, id: Str) -> Chat {
  if @chats.get(id) is some(chat) { return chat }
  if @closed.has(id) { fail error.new(410, "the chat is closed", code: "closed") }
  fail error.not_found()
}

pub fn State.agent(self, id: Str) -> Agent { error.found(@agents.get(id)) }

pub fn State.topic(self, id: Str) -> Topic { @topics.get(id) else topic.unknown }

// Notes whether a parked customer came back while room was kept for them.
pub fn State.learn(edit self, topic_id: Str, has_returned: Bool) {
  var topic = @topic(topic_id)
  topic.learn(has_returned)
  @topics.put(topic_id, topic)
}

// What a chat adds to an agent's load: its demand while it's active with them, and the room that
// they keep for it while it's parked.
pub spec fn share(chat: Chat, agent_id: Str) -> Int {
  match chat.place.status {
    :active(agent, _) if agent == agent_id => chat.demand()
    :parked(agent, some(hold)) if agent == agent_id => hold.points
    else => 0
  }
}

spec fn total_share(rows: [(Text, Chat)], agent_id: Str) -> Int {
  rows.sum(((_, chat)) => share(chat, agent_id))
}

// The load as the rules mean it, over every open chat and with no index.
pub spec fn State.true_load(self, agent_id: Str) -> Int { total_share(@chats.entries(), agent_id) }

pub spec fn State.is_within_limit(self, agent_id: Str) -> Bool {
  @agents.row(agent_id) is some(agent) and agent.is_on_shift and @true_load(agent_id) <= agent.limit
}

// This doesn't use `sum_by`, since a proof can't tell which rows that adds up.
pub fn State.load(self, agent_id: Str) -> Size {
  claim result == @true_load(agent_id)

  desk = @desk(agent_id)
  proof desk_has_whole_load(desk, @chats.entries(), agent_id)
  total_weight(desk)
}

pub fn total_weight(desk: [(Text, Chat)]) -> Size { desk.sum(((_, chat)) => Int(chat.weight())) }

pub fn State.desk(self, agent_id: Str) -> List<(Text, Chat)> {
  @chats.all_with_key(it => it.desk, agent_id).to_list()
}

pub fn State.kept_room(self, agent_id: Str) -> Int {
  @desk(agent_id).sum(((_, chat)) => if chat.has_hold() { chat.weight() } else { 0 })
}

// The order of the line as the rules mean it, with no index. It leaves a tie open.
pub spec fn goes_before(chat: Chat, other: Chat) -> Bool {
  if chat.stage() != other.stage() { return chat.stage() == :returning }
  if chat.settings.urgent != other.settings.urgent { return chat.settings.urgent }
  chat.rhythm.awaiting_since is some(since)
    and other.rhythm.awaiting_since is some(later)
    and since < later
}

// The agent's earlier customers who are in line, in its order.
pub fn State.returning_to(self, agent_id: Str) -> List<Text> {
  claim every id in result { @chats.row(id)?.place.status == :returning(agent_id) }
  claim every id: Text {
    if @chats.row(id)?.place.status == :returning(agent_id) { result.has(id) }
  }

  claim every later in 0..result.size {
    every earlier in 0..later {
      @chats.row(result[earlier]) is some(ahead)
        and @chats.row(result[later]) is some(behind)
        and not goes_before(behind, ahead)
    }
  }

  @chats.all_by(it => it.returning_to).under(agent_id).keys()
}

// The first `count` returning customers, in the order of the line.
pub fn State.first_returning(self, count: Size) -> List<(Text, Chat)> {
  claim every row in result {
    identical(@chats.row(row.0), some(row.1)) and row.1.stage() == :returning
  }

  claim every id: Text {
    if @chats.row(id) is some(chat) and chat.stage() == :returning {
      (result.size >= count or any row in result { row.0 == id }) and every at in 0..result.size {
        if goes_before(chat, result[at].1) {
          any earlier in 0..at { result[earlier].0 == id }
        }
      }
    }
  }

  @chats.all_by(it => it.line).under(returning_rank).limit(count).to_list()
}

fn State.is_anyone_returning(self) -> Bool {
  claim result == any id: Text { @chats.row(id)?.stage() == :returning }

  not @chats.all_by(it => it.line).under(returning_rank).limit(1).keys().is_empty()
}

// Whether this is a returning customer who would fit their earlier agent.
pub spec fn State.waits_despite_room(self, id: Str) -> Bool {
  chat = @chats.row(id) else return false
  :returning(agent_id) = chat.place.status else return false
  agent = @agents.row(agent_id) else return false
  agent.is_on_shift and @true_load(agent_id) + chat.demand() <= agent.limit
}

// Whether every chat's agent exists, and nobody waits despite room.
pub spec fn State.is_settled(self) -> Bool { @is_settled_but_for(none) }

// The same, partway through a change that may have freed some of one agent's room.
pub spec fn State.is_settled_but_for(self, freed: Text?) -> Bool {
  every id: Text {
    if @chats.row(id)?.agent() is some(agent_id) {
      @agents.row(agent_id) is not none and (freed == agent_id or not @waits_despite_room(id))
    }
  }
}

pub proof fn new_state_is_settled() { claim State {}.is_settled() }

// Whether one of the agent's earlier customers is in line, though the agent has room for them.
fn State.keeps_someone_waiting(self, agent_id: Str) -> Bool {
  claim if result { not @is_settled() }

  agent = @agents.get(agent_id) else return false
  returning = @returning_to(agent_id)
  if returning.is_empty() { return false }

  load = @load(agent_id)
  returning.any(id => @chats.get(id) is some(chat) and agent.has_room(load, chat.demand()))
}

// Each is listed once, since the end of a shift can move a hundred of one agent's chats.
fn agents_affected(before: State, after: State) -> Set<Text> {
  var ids = Set<Text>()
  _ = after.agents.all_changes(before.agents, (id, _, _) => {
    ids.add(id)
    true
  })

  _ = after.chats.all_changes(before.chats, (_, old_chat, _) => {
    if old_chat?.agent() is some(id) { ids.add(id) }
    true
  })

  ids
}

fn moves_between(before: State, after: State, now: Moment) -> List<Move> {
  var moves = List<Move>()
  _ = after.chats.all_changes(before.chats, (id, old_chat, chat) => {
    (stage, agent) = (chat?.stage() else Stage.closed, chat?.agent())
    if old_chat?.stage() != stage or old_chat?.agent() != agent {
      moves.push(Move { at: now, chat: id, stage, agent })
    }

    true
  })

  moves
}

// Whether the change adds a record that this chat has just left one agent, for `to` or for nobody.
fn adds_transfer(before: State, after: State, id: Str, from: Str, to: Text?, now: Moment) -> Bool {
  not after.transfers.all_changes(before.transfers, (_, _, row) => {
    added = row else return true
    not (added.chat == id and added.from == from and added.to == to and added.at == now)
  })
}

// Whether the customer has awaited a reply from this agent for as long as their topic allows.
fn is_overdue(chat: Chat, now: Moment) -> Bool {
  :active(_, assigned_at) = chat.place.status else return false
  since = chat.rhythm.awaiting_since else return false
  allowed = Duration.from_seconds(chat.settings.answer_within_seconds else return false)
  left = allowed - chat.place.carry.on_timer
  assigned_at + left <= now and (chat.clocks.wait_heard_at else since) + left <= now
}

pub State is saved_state.Stored {
  fn check_caller(self, user: saved_state.AppUser, _now: Moment) {
    hash = user.key_hash else return
    if @agent_with_key(hash) is none { fail error.new(401, code: "key_revoked") }
  }

  // Moves are recorded here, so that no route or job can leave one out.
  fn add_to_change(before: State, edit after: State, edit tx: Tx) {
    for move in moves_between(before, after, tx.now) { after.moves.insert(tx.new_id(), move) }
  }

  fn rules(before: State, after: State, edit tx: Tx) {
    State {
      agents,
      chats,
      topics: _,
      transcripts: _,
      ledgers: _,
      closed,
      moves,
      refusals,
      transfers,
      delays: tallies,
      shorter_delays: _,
    } = after

    agents_stay = agents.all_changes(before.agents, (_, _, agent) => agent is not none)
    kept_agents_stay = tx.keeps_rule("an agent's record is never removed", agents_stay)
    proved require kept_agents_stay

    chats_stay =
      chats.all_changes(before.chats, (id, _, chat) => chat is not none or closed.has(id))
    kept_chats_stay = tx.keeps_rule("a chat stays until it's closed", chats_stay)
    proved require kept_chats_stay

    stays_closed = chats.all_changes(before.chats, (id, old_chat, _) => {
      old_chat is not none or not closed.has(id)
    })

    kept_stays_closed = tx.keeps_rule("a closed chat is never opened again", stays_closed)
    proved require kept_stays_closed

    closing_ends = closed.all_changes(before.closed, (id, _, _) => not chats.has(id))
    kept_closing_ends = tx.keeps_rule("a chat that's closed doesn't stay open", closing_ends)
    proved require kept_closing_ends

    history_stays = closed.all_old_rows(before.closed, _ => false)
      and moves.all_old_rows(before.moves, _ => false)
      and transfers.all_old_rows(before.transfers, _ => false)
      and tallies.all_changes(before.delays, (_, was, tally) => {
        tally is some(kept) and kept.replies >= (was?.replies else kept.replies)
      })
      and refusals.all_changes(before.refusals, (_, was, logged) => {
        was is none or (logged?.agent == was?.agent and logged?.refusal == was?.refusal)
      })

    kept_history_stays = tx.keeps_rule("history is kept for good", history_stays)
    proved require kept_history_stays

    needs_key = agents.all_changes(before.agents, (_, was, agent) => {
      agent?.works_without_key() != true or was?.works_without_key() == true
    })

    kept_needs_key = tx.keeps_rule("an agent with no key is off shift", needs_key)
    proved require kept_needs_key

    within_limit = chats.all_new_values(
      before.chats,
      chat => chat.place.status,
      status => {
        :active(id, _) = status else return true
        agents.get(id) is some(agent) and agent.is_on_shift and after.load(id) <= agent.limit
      },
    )

    kept_within_limit =
      tx.keeps_rule("a chat is assigned only within its agent's limit", within_limit)
    proved require kept_within_limit

    place_is_kept = chats.all_changes(before.chats, (_, old_chat, chat) => {
      chat?.place.status != :new or old_chat is none or old_chat?.place.status == :new
    })

    kept_place_is_kept =
      tx.keeps_rule("a customer who has had an agent is never new again", place_is_kept)
    proved require kept_place_is_kept

    // Forgetting a message could leave a waiting customer parked, or further back in the line.
    messages_stay = chats.all_changes(before.chats, (_, old_chat, new_chat) => {
      (some(was), some(chat)) = (old_chat, new_chat) else return true
      chat.rhythm.remembers_customer(was.rhythm)
    })

    kept_messages_stay = tx.keeps_rule("a customer's message is never forgotten", messages_stay)
    proved require kept_messages_stay

    agent_is_kept = chats.all_changes(before.chats, (id, old_chat, new_chat) => {
      chat = new_chat else return true
      chat.agent() == old_chat?.agent()
        or (chat.stage() == :active and old_chat?.is_in_line() == true)
        or (old_chat?.place.status is some(:active(from, _))
          and adds_transfer(before, after, id, from, chat.agent(), tx.now))
    })

    kept_agent_is_kept =
      tx.keeps_rule("a chat only changes agents from the line, or on the record", agent_is_kept)
    proved require kept_agent_is_kept

    rest_is_kept = chats.all_changes(before.chats, (_, old_chat, new_chat) => {
      (some(was), some(chat)) = (old_chat, new_chat) else return true
      if was.stage() != :active or chat.agent() == was.agent() { return true }
      chat.demand() == was.demand()
        and chat.rhythm.awaiting_since == was.rhythm.awaiting_since
        and chat.clocks.heard_at == was.clocks.heard_at
    })

    kept_rest_is_kept =
      tx.keeps_rule("a chat that changes hands keeps its demand, wait and silence", rest_is_kept)
    proved require kept_rest_is_kept

    was_overdue = transfers.all_changes(before.transfers, (_, _, row) => {
      added = row else return true
      added.cause != :unanswered
        or (before.chats.get(added.chat) is some(chat) and is_overdue(chat, tx.now))
    })

    kept_was_overdue =
      tx.keeps_rule("a chat only counts as unanswered once its time is up", was_overdue)
    proved require kept_was_overdue

    // Until the chat has another agent, it remembers whom it left, and when.
    not_given_back = chats.all_changes(before.chats, (_, old_chat, new_chat) => {
      (some(was), some(chat)) = (old_chat, new_chat) else return true
      match (was.place.status, chat.place.status) {
        (:active(agent, _), :passed_on(from, at)) => from == agent and at == tx.now
        (:passed_on(from, at), :active(agent, _)) => agent != from or at + 120s <= tx.now
        (:passed_on(_, _), _) | (_, :passed_on(_, _)) => chat.place.status == was.place.status
        else => true
      }
    })

    kept_not_given_back =
      tx.keeps_rule("a chat that's passed on isn't given straight back", not_given_back)
    proved require kept_not_given_back

    stays_active = chats.all_changes(before.chats, (_, old_chat, new_chat) => {
      (some(was), some(chat)) = (old_chat, new_chat) else return true
      :active(id, _) = was.place.status else return true
      chat.place.status == was.place.status
        or chat.agent() != id  // The two rules above cover this.
        or agents.get(id)?.is_on_shift == false
        or (chat.stage() == :parked
          and max(was.clocks.heard_at, chat.clocks.heard_at) + was.settings.park_after() <= tx.now)
    })

    kept_stays_active = tx.keeps_rule(
      "an agent's chat stays active until it's silent or the shift ends",
      stays_active,
    )
    proved require kept_stays_active

    gains_no_time = chats.all_changes(before.chats, (_, old_chat, new_chat) => {
      (some(was), some(chat)) = (old_chat, new_chat) else return true
      (some(began), some(since)) =
        (was.rhythm.awaiting_since, chat.rhythm.awaiting_since) else return true
      chat.agent() != was.agent()
        or since > began
        or chat.time_used(tx.now) >= was.time_used(tx.now)
    })

    kept_gains_no_time = tx.keeps_rule("an agent only gains time by answering", gains_no_time)
    proved require kept_gains_no_time

    serves_nobody_new = chats.all_changes(before.chats, (_, old_chat, chat) => {
      chat?.stage() is none | some(:new)
        or old_chat?.stage() is some(:active | :parked | :returning)
    })

    returning_first = serves_nobody_new or not after.is_anyone_returning()
    kept_returning_first =
      tx.keeps_rule("no new customer is served while a returning one waits", returning_first)
    proved require kept_returning_first

    nobody_kept_waiting =
      not agents_affected(before, after).any(id => after.keeps_someone_waiting(id))
    tx.guard_rule(
      "a returning customer doesn't wait while their agent has room",
      nobody_kept_waiting,
    )

    // That rule depends on chats that a change doesn't touch, so it's proved of every state that
    // can follow from a new one.
    if not tx.skips_proof {
      proved require if before.is_settled() { after.is_settled() }
      proved require if before.is_settled() { nobody_kept_waiting }
    }
  }
}
