// A slow, plain dispatcher, written from README.md and NOTES.md. It imports none of the real code,
// so that one slip can't change both. dispatch/center.tests runs the two side by side.

pub data Agent { limit: Int, is_on_shift: Bool = true }

pub data Topic {
  work: Duration = 30s,
  silence: Duration = 180s,
  answer_within: Duration? = none,
  is_urgent: Bool = false,
  return_percent: Int = 50,
}

pub data Reply { agent: Text, at: Moment, load: Int, active_chats: Int, delay: Duration }

pub data Transfer {
  at: Moment,
  chat: Text,
  from: Text,
  to: Text?,
  cause: Text,
  load: Int,
  waited: Duration?,
}

pub type Stage = new | active | parked | returning

// What the report goes by, since a chat was last given to an agent.
pub data Stint {
  corrects_from: Moment,
  spells: List<(Moment, Moment)>,  // Those that it began with.
  questions: List<Moment>,
  replies: List<Moment> = [],
  // The question and reply of its rows in `Model.replies`.
  filed: Map<Size, (Moment, Moment)> = Map(),
}

pub data Chat {
  named: List<(Moment, Text)> = [],  // Each topic that a message has named, with its time.
  settings: Topic,
  heard_at: Moment,
  wait_posted_at: Moment,  // When the wait was begun or partly answered, by the service's clock.
  // The time of every message that was accepted. These say whose turn it is.
  all_questions: List<Moment>,
  all_replies: List<Moment> = [],
  // The same, without repeats or any that over fifty later ones overtook. These give the pause.
  counted_questions: List<Moment> = [],
  counted_replies: List<Moment> = [],
  pause: Duration = 70s,
  stage: Stage = :new,
  agent: Text? = none,
  moved_at: Moment,
  kept_room: Int = 0,
  // Whether it has fallen due too soon after a start, since its last message.
  is_put_off: Bool = false,
  passed_on: (Text, Moment)? = none,  // From whom, and when, until it has an agent again.
  is_left_waiting: Bool = false,      // Whether its latest move was from an agent into the line.
  // From when to when its agent had it, before each shift's end that has interrupted this wait.
  spells: List<(Moment, Moment)> = [],
  stint: Stint? = none,
}

pub fn Chat.topic(self) -> Text { @named.sorted_by(((at, _)) => at).last()?.1 else "general" }

pub fn Chat.awaiting_since(self) -> Moment? {
  @all_questions.filter(ask => @all_replies.all(answer => answer <= ask)).min()
}

// Goes through the customer's messages by their times. A reply with the same time comes after.
fn pause_from(questions: [Moment], replies: [Moment]) -> Duration {
  var pause = 70s
  asked = questions.sorted()
  for i in 1..asked.size {
    (previous, at) = (asked[i - 1], asked[i])
    answered_at = replies.filter(reply => reply < at).max() else asked[0]
    if answered_at > previous {
      pause = (pause * 2 + min(at - answered_at, 5m)) / 3
    } else if at > (asked.first_where(ask => ask >= answered_at) else never) + 30s {
      pause = min(pause, (pause * 2 + min(at - previous, 5m)) / 3)
    }
  }

  pause
}

fn Chat.is_too_late(self, at: Moment) -> Bool {
  (@counted_questions + @counted_replies).count(other => other > at) > 50
}

fn Chat.remember(edit self, at: Moment, is_reply: Bool) {
  if @is_too_late(at) { return }
  edit times = if is_reply { @counted_replies } else { @counted_questions }
  _ = times.push_unique(at)
  @pause = pause_from(@counted_questions, @counted_replies)
}

// The fewest points that cover the agent's share of the time.
pub fn Chat.demand(self) -> Int {
  for points in 5..70 {
    if points * (@settings.work + @pause).ms() >= 100 * @settings.work.ms() { return points }
  }

  70
}

fn time_in(spells: [(Moment, Moment)], since: Moment) -> Duration {
  spells.sum(((from, to)) => max(0s, to - max(from, since)))
}

// How long its agent has kept the customer waiting.
fn Chat.waited(self, until: Moment) -> Duration? {
  since = try @awaiting_since()
  time_in(@spells, since) + max(0s, until - max(since, @moved_at))
}

pub fn Chat.due_at(self) -> Moment? {
  if @stage == :active and @awaiting_since() is none { return @heard_at + @settings.silence }
  if @stage == :active {
    time_left = (try @settings.answer_within) - time_in(@spells, @wait_posted_at)
    return max(@moved_at, @wait_posted_at) + time_left
  }

  if @kept_room > 0 { @moved_at + 10m } else { none }
}

fn Chat.leave(edit self, now: Moment) {
  @is_left_waiting = @awaiting_since() is not none
  @stage = if @is_left_waiting { :returning } else { :parked }
  @moved_at = now
}

pub data Model {
  agents: Map<Text, Agent> = Map(),
  topics: Map<Text, Topic> = Map(),
  chats: Map<Text, Chat> = Map(),
  replies: List<Reply> = [],
  transfers: List<Transfer> = [],
  started_at: Moment = Moment.epoch(),
}

// Until then, it isn't parked for silence, or passed on for want of a reply.
pub fn Model.retries_end(self, id: Str) -> Moment {
  @started_at + min(60s, @chats[id].settings.silence)
}

pub fn Model.topic(self, id: Str) -> Topic { @topics.get(id) else Topic {} }

fn Model.active_chats(self, agent: Str) -> List<Chat> {
  @chats.values().filter(chat => chat.agent == agent and chat.stage == :active)
}

pub fn Model.kept_room(self, agent: Str) -> Int {
  @chats.map((_, chat) => if chat.agent == agent { chat.kept_room } else { 0 }).sum()
}

pub fn Model.load(self, agent: Str) -> Int {
  @active_chats(agent).sum(chat => chat.demand()) + @kept_room(agent)
}

pub fn Model.line(self) -> List<Text> {
  var line = List<Text>()
  for stage in [Stage.returning, :new] {
    for is_urgent in [true, false] {
      line += @chats.keys()
        .filter(id => @chats[id].stage == stage and @chats[id].settings.is_urgent == is_urgent)
        .sorted_by(id => (@chats[id].awaiting_since() else never, id))
    }
  }

  line
}

fn Model.offer(edit self, id: Str, agent: Str, now: Moment) -> Bool {
  if not @agents[agent].is_on_shift { return false }
  if @load(agent) + @chats[id].demand() > @agents[agent].limit { return false }
  if @chats[id].agent != agent { @chats[id].spells = [] }
  chat = copy @chats[id]
  stint = Stint {
    corrects_from: max(now, chat.all_replies.max() else now),
    spells: chat.spells,
    questions: chat.all_questions.filter(ask => chat.all_replies.all(answer => answer <= ask)),
  }

  @chats[id] = Chat {
    ..chat,
    stint,
    stage: :active,
    agent,
    moved_at: now,
    is_left_waiting: false,
    passed_on: none,
  }

  true
}

// This follows every step, and looks at the whole line, whatever the step was.
pub fn Model.hand_back(edit self, now: Moment) {
  for id in @line() {
    if copy @chats[id].agent is some(agent) { _ = @offer(id, agent, now) }
  }
}

fn Model.stop_keeping_room(edit self, id: Str, has_returned: Bool) {
  if @chats[id].kept_room == 0 { return }
  @chats[id].kept_room = 0
  edit percent = @topics.get_or_insert(@chats[id].topic(), Topic {}).return_percent
  if has_returned { percent += (100 - percent) / 10 } else { percent -= percent / 10 }
}

fn Model.note_message(edit self, id: Str, at: Moment, topic: Text?, now: Moment) {
  times = @chats[id].all_questions + @chats[id].all_replies
  if times.all(time => time < at) { @chats[id].heard_at = now }
  if topic is some(name) { _ = @chats[id].named.push_unique((at, name)) }
  @chats[id].settings = @topic(@chats[id].topic())
  @chats[id].is_put_off = false
}

// Works out all of the stint's delays again. This comes before the message has any other effect.
fn Model.report(edit self, id: Str, at: Moment, is_reply: Bool) {
  chat = copy @chats[id]
  (:active, some(agent)) = (chat.stage, chat.agent) else return
  var stint = chat.stint else never
  is_overtaken = chat.all_replies.any(answer => answer > at or (is_reply and answer == at))
  if is_overtaken and (at < stint.corrects_from or chat.is_too_late(at)) { return }
  edit times = if is_reply { stint.replies } else { stint.questions }
  _ = times.push_unique(at)

  var waits = List<(Moment, Moment)>(), unanswered = stint.questions.sorted()
  for reply in stint.replies.sorted() {
    if unanswered.first() is some(since) and since < reply { waits.push((since, reply)) }
    unanswered.retain(ask => ask >= reply)
  }

  for i, (since, reply) in waits {
    if reply < chat.moved_at { continue }
    carried = if i == 0 { time_in(stint.spells, since) } else { 0s }
    delay = carried + (reply - max(since, chat.moved_at))

    // A row follows its reply, or else its question if that reply no longer answers any.
    rows = stint.filed.keys()
    row = rows.first_where(it => stint.filed[it].1 == reply)
      else rows.first_where(
        it => waits.all(wait => wait.1 != stint.filed[it].1) and stint.filed[it].0 == since
      )
      else @replies.size
    if row == @replies.size {
      active_chats = @active_chats(agent).size
      @replies.push(Reply { agent, at: reply, load: @load(agent), active_chats, delay })
    }

    @replies[row].delay = delay
    stint.filed[row] = (since, reply)
  }

  @chats[id].stint = stint
}

pub fn Model.customer_writes(edit self, id: Str, at: Moment, topic: Text?, now: Moment) {
  if not @chats.has(id) {
    @chats[id] = Chat {
      settings: Topic {},
      heard_at: now,
      wait_posted_at: now,
      all_questions: [at],
      moved_at: now,
    }
  }

  @report(id, at, is_reply: false)
  earlier = copy @chats[id]
  needs_reply = earlier.all_replies.all(answer => answer <= at)
  if needs_reply { @stop_keeping_room(id, has_returned: true) }
  @note_message(id, at, topic, now)
  @chats[id].all_questions.push(at)
  @chats[id].remember(at, is_reply: false)
  if not needs_reply or earlier.awaiting_since() is not none { return }

  @chats[id].wait_posted_at = now
  if earlier.stage == :parked { @chats[id].stage = :returning }
  if earlier.kept_room > 0 { _ = @offer(id, earlier.agent else never, now) }
}

// Returns false if the message is refused.
pub fn Model.agent_writes(edit self, id: Str, at: Moment, topic: Text?, now: Moment) -> Bool {
  chat = copy @chats.get(id) else return false
  is_last_reply = chat.is_left_waiting and at <= chat.moved_at
  if chat.stage is :new | :returning and not is_last_reply { return false }

  @report(id, at, is_reply: true)
  @note_message(id, at, topic, now)
  @chats[id].all_replies.push(at)
  @chats[id].remember(at, is_reply: true)
  if @chats[id].awaiting_since() != chat.awaiting_since() {
    @chats[id].wait_posted_at = now
    @chats[id].spells = []
  }

  if is_last_reply and @chats[id].awaiting_since() is none {
    @chats[id] = Chat { ..@chats[id], stage: :parked, is_left_waiting: false }
  }

  true
}

fn Model.skips(self, id: Str, agent: Str, now: Moment) -> Bool {
  @chats[id].passed_on is some((from, at)) and from == agent and now - at < 120s
}

// Who is offered to the agent, or else the first who was skipped.
pub fn Model.front(self, agent: Str, now: Moment) -> Text? {
  var skipped = List<Text>()
  for id in @line() {
    if @skips(id, agent, now) {
      skipped.push(id)
    } else if skipped.is_empty() or @chats[id].stage == :returning {
      return id
    }
  }

  skipped.first()
}

// Returns "assigned", or the reason for a refusal.
pub fn Model.asks(edit self, agent: Str, now: Moment) -> Text {
  if not @agents[agent].is_on_shift { return "off_shift" }
  id = @front(agent, now) else return "nobody_waiting"
  if @skips(id, agent, now) { return "passed_on" }
  if @offer(id, agent, now) { "assigned" } else { @why_no_room(id, agent) }
}

fn Model.why_no_room(self, id: Str, agent: Str) -> Text {
  demand = (@active_chats(agent) + [@chats[id]]).sum(chat => chat.demand())
  if demand > @agents[agent].limit { "over_limit" } else { "room_kept" }
}

fn Model.record_of(self, id: Str, to: Text?, cause: Str, now: Moment) -> Transfer {
  chat = @chats[id]
  from = chat.agent else never
  waited = chat.waited(until: now)
  Transfer { at: now, chat: id, from, to, cause, load: @load(from), waited }
}

fn Model.pass_on(edit self, id: Str, cause: Str, now: Moment) {
  @transfers.push(@record_of(id, none, cause, now))
  edit chat = @chats[id]
  chat.passed_on = (chat.agent else never, now)
  chat.agent = none
  chat.leave(now)
}

// Returns "moved", "passed on", or the reason for a refusal.
pub fn Model.transfer(edit self, id: Str, named: Text?, cause: Str, now: Moment) -> Text {
  if not @chats.has(id) { return "not_found" }
  if @chats[id].stage != :active { return "not_active" }
  to = named else {
    @pass_on(id, cause, now)
    return "passed on"
  }

  if @chats[id].agent == to { return "same_agent" }
  if not @agents[to].is_on_shift { return "off_shift" }

  record = @record_of(id, to, cause, now)
  if not @offer(id, to, now) { return @why_no_room(id, to) }
  @transfers.push(record)
  "moved"
}

pub fn Model.close(edit self, id: Str) {
  @stop_keeping_room(id, has_returned: false)
  _ = @chats.swap_remove(id)
}

pub fn Model.set_shift(edit self, agent: Str, is_on_shift: Bool, now: Moment) {
  @agents[agent].is_on_shift = is_on_shift
  for _, edit chat in @chats {
    if is_on_shift or chat.agent != agent { continue }
    chat.kept_room = 0
    if chat.stage != :active { continue }
    if chat.awaiting_since() is not none { chat.spells.push((chat.moved_at, now)) }
    chat.leave(now)
  }
}

pub fn Model.time_out(edit self, id: Str, now: Moment) {
  chat = copy @chats[id]
  if chat.stage == :parked { return @stop_keeping_room(id, has_returned: false) }
  if now < @retries_end(id) {
    @chats[id].is_put_off = true
    return
  }

  if chat.awaiting_since() is not none { return @pass_on(id, "unanswered", now) }

  kept_room = (chat.demand() * @topic(chat.topic()).return_percent + 99) / 100
  @chats[id] = Chat { ..chat, stage: :parked, moved_at: now, kept_room }
}
