// The stored data, and the rules that every change to it has to follow.
part state_lemmas, state_rules

import error
import server/saved_state { Tx }
import server/store
import ./agent { Agent }
import ./chat { Chat, Move, Stage }
import ./delays
import ./ledger { Ledger }
import ./refusal { LoggedRefusal }
import ./topic { Topic }
import ./transcript { Transcript }
import ./transfer { Transfer }

pub data AgentIndexes { key_hash: store.Index<Text> }

pub AgentIndexes is store.Indexes<Text, Agent> {
  fn add_keys(edit self, _id: Text, agent: Agent) {
    if agent.key_hash is some(hash) { @key_hash.add_unique(hash) }
  }
}

// The lower rank goes first. A caller's cursor for the line holds these, so keep their values.
const returning_rank = 0
const new_rank = 1
const urgent_rank = 0
const ordinary_rank = 1

pub data ChatIndexes {
  // The customers who need an agent, in the order that they get one: returning before new, then
  // urgent before ordinary, and then by their wait.
  line: store.Index<(Int, Int, Moment)>,
  returning_to: store.Index<(Text, Int, Moment)>,  // The returning ones, by their earlier agent.
  desk: store.Index<Text>,                         // The chats that weigh on each agent.
  due: store.Due,
}

pub ChatIndexes is store.Indexes<Text, Chat> {
  fn add_keys(edit self, _id: Text, chat: Chat) {
    if chat.agent() is some(agent) and chat.weight() > 0 { @desk.add(agent) }
    @due.add(chat.due_at())

    since = chat.rhythm.awaiting_since else return
    urgency = if chat.settings.urgent { urgent_rank } else { ordinary_rank }
    match chat.place.status {
      :returning(agent) => {
        @line.add((returning_rank, urgency, since))
        @returning_to.add((agent, urgency, since))
      }
      :passed_on(_, _) => @line.add((returning_rank, urgency, since))
      :new => @line.add((new_rank, urgency, since))
      :active(_, _) | :parked(_, _) => {}
    }
  }
}

pub data RefusalIndexes { agent: store.Index<Text> }

pub RefusalIndexes is store.Indexes<Text, LoggedRefusal> {
  fn add_keys(edit self, _id: Text, logged: LoggedRefusal) { @agent.add(logged.agent) }
}

pub data TransferIndexes { from: store.Index<Text> }

pub TransferIndexes is store.Indexes<Text, Transfer> {
  fn add_keys(edit self, _id: Text, transfer: Transfer) { @from.add(transfer.from) }
}

pub type State {
  pub agents: store.Table<Text, Agent, store.InMemory, AgentIndexes> = store.Table(),
  pub chats: store.Table<Text, Chat, store.InMemory, ChatIndexes> = store.Table(),
  pub topics: store.Table<Text, Topic> = store.Table(),

  // These go by a chat's id, and are removed when it's closed.
  pub transcripts: store.Table<Text, Transcript> = store.Table(),
  pub ledgers: store.Table<Text, Ledger> = store.Table(),

  // When each past chat was closed. It keeps a message that's posted late from opening it.
  pub closed: store.Table<Text, Moment, store.OnDisk> = store.Table(),
  pub moves: store.Table<Text, Move, store.OnDisk> = store.Table(),
  pub refusals: store.Table<Text, LoggedRefusal, store.OnDisk, RefusalIndexes> = store.Table(),
  pub transfers: store.Table<Text, Transfer, store.OnDisk, TransferIndexes> = store.Table(),
  pub delays: store.Table<delays.Key, delays.Tally, store.OnDisk> = store.Table(),

  // How many of each tally's delays, besides its longest, have each length. One of them takes the
  // longest's place if that's corrected. Those that an older build tallied are missing, but are
  // never needed, since the longest of them can't be corrected.
  pub shorter_delays: store.Table<delays.LengthKey, Int, store.OnDisk> = store.Table(),
}

pub State is store.Tables

pub const database = saved_state.Database<State>.new()

pub fn State.agent_with_key(self, hash: Str) -> Text? {
  (id, _) = try @agents.find(it => it.key_hash, hash)
  id
}

pub fn State.chat(self, id: Str) -> Chat {
  if @chats.get(id) is some(chat) { return chat }
  if @closed.has(id) { fail error.new(410, "the chat is closed", code: "closed") }
  fail error.not_found()
}

pub fn State.agent(self, id: Str) -> Agent { error.found(@agents.get(id)) }

pub fn State.topic(self, id: Str) -> Topic { @topics.get(id) else topic.unknown }

// Notes whether a parked customer came back while room was kept for them.
pub fn State.learn(edit self, topic_id: Str, has_returned: Bool) {
  var topic = @topic(topic_id)
  topic.learn(has_returned)
  @topics.put(topic_id, topic)
}

// What a chat adds to an agent's load: its demand while it's active with them, and the room that
// they keep for it while it's parked.
pub spec fn share(chat: Chat, agent_id: Str) -> Int {
  match chat.place.status {
    :active(agent, _) if agent == agent_id => chat.demand()
    :parked(agent, some(hold)) if agent == agent_id => hold.points
    else => 0
  }
}

spec fn total_share(rows: [(Text, Chat)], agent_id: Str) -> Int {
  rows.sum(((_, chat)) => share(chat, agent_id))
}

// The load as the rules mean it, over every open chat and with no index.
pub spec fn State.true_load(self, agent_id: Str) -> Int { total_share(@chats.entries(), agent_id) }

pub spec fn State.is_within_limit(self, agent_id: Str) -> Bool {
  @agents.row(agent_id) is some(agent) and agent.is_on_shift and @true_load(agent_id) <= agent.limit
}

// This doesn't use `sum_by`, since a proof can't tell which rows that adds up.
pub fn State.load(self, agent_id: Str) -> Size {
  claim result == @true_load(agent_id)

  desk = @desk(agent_id)
  proof desk_has_whole_load(desk, @chats.entries(), agent_id)
  total_weight(desk)
}

pub fn total_weight(desk: [(Text, Chat)]) -> Size { desk.sum(((_, chat)) => Int(chat.weight())) }

pub fn State.desk(self, agent_id: Str) -> List<(Text, Chat)> {
  @chats.all_with_key(it => it.desk, agent_id).to_list()
}

pub fn State.kept_room(self, agent_id: Str) -> Int {
  @desk(agent_id).sum(((_, chat)) => if chat.has_hold() { chat.weight() } else { 0 })
}

// The order of the line as the rules mean it, with no index. It leaves a tie open.
pub spec fn goes_before(chat: Chat, other: Chat) -> Bool {
  if chat.stage() != other.stage() { return chat.stage() == :returning }
  if chat.settings.urgent != other.settings.urgent { return chat.settings.urgent }
  chat.rhythm.awaiting_since is some(since)
    and other.rhythm.awaiting_since is some(later)
    and since < later
}

// The agent's earlier customers who are in line, in its order.
pub fn State.returning_to(self, agent_id: Str) -> List<Text> {
  claim every id in result { @chats.row(id)?.place.status == :returning(agent_id) }
  claim every id: Text {
    if @chats.row(id)?.place.status == :returning(agent_id) { result.has(id) }
  }

  claim every later in 0..result.size {
    every earlier in 0..later {
      @chats.row(result[earlier]) is some(ahead)
        and @chats.row(result[later]) is some(behind)
        and not goes_before(behind, ahead)
    }
  }

  @chats.all_by(it => it.returning_to).under(agent_id).keys()
}

// The first `count` returning customers, in the order of the line.
pub fn State.first_returning(self, count: Size) -> List<(Text, Chat)> {
  claim every row in result {
    identical(@chats.row(row.0), some(row.1)) and row.1.stage() == :returning
  }

  claim every id: Text {
    if @chats.row(id) is some(chat) and chat.stage() == :returning {
      (result.size >= count or any row in result { row.0 == id }) and every at in 0..result.size {
        if goes_before(chat, result[at].1) {
          any earlier in 0..at { result[earlier].0 == id }
        }
      }
    }
  }

  @chats.all_by(it => it.line).under(returning_rank).limit(count).to_list()
}

// Whether this is a returning customer who would fit their earlier agent.
pub spec fn State.waits_despite_room(self, id: Str) -> Bool {
  chat = @chats.row(id) else return false
  :returning(agent_id) = chat.place.status else return false
  agent = @agents.row(agent_id) else return false
  agent.is_on_shift and @true_load(agent_id) + chat.demand() <= agent.limit
}

// Whether every chat's agent exists, and nobody waits despite room.
pub spec fn State.is_settled(self) -> Bool { @is_settled_but_for(none) }

// The same, partway through a change that may have freed some of one agent's room.
pub spec fn State.is_settled_but_for(self, freed: Text?) -> Bool {
  every id: Text {
    if @chats.row(id)?.agent() is some(agent_id) {
      @agents.row(agent_id) is not none and (freed == agent_id or not @waits_despite_room(id))
    }
  }
}

pub proof fn new_state_is_settled() { claim State {}.is_settled() }

fn moves_between(before: State, after: State, now: Moment) -> List<Move> {
  var moves = List<Move>()
  _ = after.chats.all_changes(before.chats, (id, old_chat, chat) => {
    (stage, agent) = (chat?.stage() else Stage.closed, chat?.agent())
    if old_chat?.stage() != stage or old_chat?.agent() != agent {
      moves.push(Move { at: now, chat: id, stage, agent })
    }

    true
  })

  moves
}

pub State is saved_state.Stored {
  fn check_caller(self, user: saved_state.AppUser, _now: Moment) {
    hash = user.key_hash else return
    if @agent_with_key(hash) is none { fail error.new(401, code: "key_revoked") }
  }

  // Moves are recorded here, so that no route or job can leave one out.
  fn add_to_change(before: State, edit after: State, edit tx: Tx) {
    for move in moves_between(before, after, tx.now) { after.moves.insert(tx.new_id(), move) }
  }

  // Each rule's test is in state_rules.stet, in this order.
  fn rules(before: State, after: State, edit tx: Tx) {
    // A new table has to be listed here, which is the time to ask what rules it needs.
    State {
      agents: _,
      chats: _,
      topics: _,
      transcripts: _,
      ledgers: _,
      closed: _,
      moves: _,
      refusals: _,
      transfers: _,
      delays: _,
      shorter_delays: _,
    } = after

    // Nothing is lost.
    var kept = tx.keeps_rule("an agent's record is never removed", agents_stay(before, after))
    proved require kept
    kept = tx.keeps_rule("a chat stays until it's closed", chats_stay(before, after))
    proved require kept
    kept = tx.keeps_rule("a closed chat is never opened again", closed_stays_closed(before, after))
    proved require kept
    kept = tx.keeps_rule("a chat that's closed doesn't stay open", closing_ends_chat(before, after))
    proved require kept
    kept = tx.keeps_rule("history is kept for good", history_stays(before, after))
    proved require kept
    kept = tx.keeps_rule(
      "a customer who has had an agent is never new again",
      nobody_is_new_again(before, after),
    )
    proved require kept
    kept = tx.keeps_rule("a customer's message is never forgotten", messages_stay(before, after))
    proved require kept

    // Who may be given work.
    kept = tx.keeps_rule("an agent with no key is off shift", shift_needs_key(before, after))
    proved require kept
    kept = tx.keeps_rule(
      "a chat is assigned only within its agent's limit",
      assigns_within_limit(before, after),
    )
    proved require kept

    // How a chat leaves its agent.
    kept = tx.keeps_rule(
      "a chat only changes agents from the line, or on the record",
      changes_agents_openly(before, after, tx.now),
    )
    proved require kept
    kept = tx.keeps_rule(
      "a chat that changes hands keeps its demand, wait and silence",
      changes_hands_intact(before, after),
    )
    proved require kept
    kept = tx.keeps_rule(
      "an agent's chat stays active until it's silent or the shift ends",
      stays_active(before, after, tx.now),
    )
    proved require kept
    kept = tx.keeps_rule(
      "a chat that's passed on isn't given straight back",
      is_not_given_back(before, after, tx.now),
    )
    proved require kept
    kept = tx.keeps_rule(
      "a chat only counts as unanswered once its time is up",
      unanswered_was_overdue(before, after, tx.now),
    )
    proved require kept
    kept =
      tx.keeps_rule("an agent only gains time by answering", gains_no_time(before, after, tx.now))
    proved require kept

    // Returning customers go first.
    kept = tx.keeps_rule(
      "no new customer is served while a returning one waits",
      serves_returning_first(before, after),
    )
    proved require kept

    nobody_kept_waiting = keeps_nobody_waiting(before, after)
    tx.guard_rule(
      "a returning customer doesn't wait while their agent has room",
      nobody_kept_waiting,
    )

    // That rule depends on chats that a change doesn't touch, so it's proved of every state that
    // can follow from a new one.
    if not tx.skips_proof {
      proved require if before.is_settled() { after.is_settled() }
      proved require if before.is_settled() { nobody_kept_waiting }
    }
  }
}
