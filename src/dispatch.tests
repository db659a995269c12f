// Generated days at a small center. After each step, the spec's rules are checked by looking at
// every chat, without the indexes that the dispatcher and `State.rules` share.
import random
import ./topic { Timing, Topic }

const team: List<Text> = ["ana", "ben"]
const topics: List<(Name, Int)> = [("light", 8), ("usual", 30), ("heavy", 120)]

type Who = Int where 0 <= it < 2
type Which = Int where 0 <= it < 12
type About = Int where 0 <= it < 3
type Lateness = Int where 0 <= it < 4

type Step =
  | customer_writes(Which, About, Lateness)
  | agent_writes(Which, Lateness)
  | asks(Who)
  | closes(Which)
  | shift(Who, Bool)
  | limit(Who, Limit)
  | seconds_pass(u8)

type Center {
  state: State = State {},
  now: Moment = Moment.from_seconds(1_000),
  closings: List<Int> = List.filled(12, 0),  // A closed chat's slot is reused under a new id.
  asked_at: Map<Text, Moment> = Map(),
  answered_at: Map<Text, Moment> = Map(),
  seen: Set<Text> = Set(),  // The kinds of event that have happened.
}

fn Center.new() -> Center {
  var center = Center {}
  for id in team {
    center.state.agents.insert(id, Agent { limit: 80, is_on_shift: true, key_hash: none })
  }

  for (id, work_seconds) in topics {
    timing = Timing { work_seconds, park_after_seconds: 60 }
    center.state.topics.insert(id, Topic { timing, return_percent: 50 })
  }

  center
}

fn Center.chat_id(self, which: Which) -> Text { "{which}-{@closings[which]}" }

fn Center.apply(edit self, step: Step) {
  @now += 1s
  before = copy @state
  match step {
    :customer_writes(which, about, lateness) => {
      (id, at) = (@chat_id(which), @now - 1s * lateness)
      hear_customer(edit @state, id, Message { at, topic: topics[about].0 }, @now)
      @asked_at[id] = max(at, @asked_at.get(id) else at)
    }
    :agent_writes(which, lateness) => {
      (id, at) = (@chat_id(which), @now - 1s * lateness)
      hear_agent(edit @state, id, Message { at }, @now) catch _ {
        expect before.chats.get(id)?.stage() is none | some(:new | :returning)
        return
      }

      @answered_at[id] = max(at, @answered_at.get(id) else at)
    }
    :asks(who) => @ask(team[who])
    :closes(which) => if @asked_at.swap_remove(@chat_id(which)) is not none {
      close(edit @state, @chat_id(which), @now)
      @closings[which] += 1
    }
    :shift(who, is_on_shift) => set_shift(edit @state, team[who], is_on_shift, @now)
    :limit(who, limit) => set_limit(edit @state, team[who], limit, @now)
    :seconds_pass(seconds) => return @pass(1s * seconds)
  }

  @check_change(before)
}

fn Center.pass(edit self, time: Duration) {
  @now += time
  for (id, chat) in @state.chats.all().to_list() {
    if chat.due_at() is some(due) and due <= @now {
      before = copy @state
      time_out(edit @state, id, @now)
      @check_change(before)
    }
  }
}

fn Center.ask(edit self, agent: Str) {
  waiting = @state.chats.all().to_list().filter(((_, chat)) => chat.stage() is :new | :returning)
  front =
    waiting.min_by(((id, chat)) => (chat.stage() == :new, chat.rhythm.awaiting_since else @now, id))
  fits = front is some((_, chat)) and @fits(agent, chat.demand())

  var tx = saved_state.fake_tx(agent, @now)
  match ask_for_next(edit @state, edit tx, agent) {
    :assigned(id) => expect fits and front?.0 == id
    :refused(refusal) => {
      expect not fits and refusal.load == @load(agent) and refusal.front?.chat == front?.0
      logged = @state.refusals.all().values().filter(entry => entry.agent == agent)
      expect logged.last()?.refusal == refusal
      @seen.add(refusal.reason.name)
    }
  }
}

fn Center.load(self, agent: Str) -> Int {
  @state.chats.all().values().sum(chat => match chat.status {
    :active(owner, _) if owner == agent => Int(chat.demand())
    :parked(owner, some(hold)) if owner == agent => hold.points
    else => 0
  })
}

fn Center.fits(self, agent_id: Str, demand: Int) -> Bool {
  agent = @state.agent(agent_id)
  agent.is_on_shift and @load(agent_id) + demand <= agent.limit
}

fn Center.check_change(edit self, before: State) {
  var tx = saved_state.fake_tx("", @now)
  saved_state.run_rules(before, @state, edit tx)
  expect tx.broken_rule?.text() is none
  expect @state.chats.size() == @asked_at.size

  is_anyone_returning = @state.chats.all().values().any(chat => chat.stage() == :returning)
  for id, asked_at in @asked_at {
    (earlier, chat) = (before.chats.get(id), @state.chat(id))
    match chat.status {
      :new => expect earlier?.agent() is none
      :parked(_, _) => expect @answered_at.get(id) is some(at) and at > asked_at
      :returning(agent) => expect not @fits(agent, chat.demand())
      :active(agent, _) => if earlier?.status != chat.status {
        expect @fits(agent, 0)
        expect earlier?.stage() != :new or not is_anyone_returning
        if earlier?.agent() is some(first) {
          @seen.add(if first == agent { "same agent" } else { "other agent" })
        }
      }
    }

    if chat.stage() != :active { expect chat.agent() == earlier?.agent() }
  }
}

test "the rules hold after any steps" (steps: List<Step>) {
  var center = Center()
  for step in steps { center.apply(step) }
}

// Generated lists are short, and seldom fill a desk and then bring a customer back to it.
test "the rules hold through a long, busy day" {
  var center = Center(), rng = random.new(each(0..4))
  for _ in 0..3_000 {
    center.apply(match rng.below(40) {
      0..=7 => :customer_writes(rng.below(12), rng.below(3), rng.below(4))
      8..=22 => :agent_writes(rng.below(12), rng.below(4))
      23..=31 => :asks(rng.below(2))
      32..=33 => :closes(rng.below(12))
      34 => :shift(rng.below(2), rng.below(4) > 0)
      35 => :limit(rng.below(2), 70 + rng.below(60))
      else => :seconds_pass(u8(rng.below(200)))
    })
  }

  expect center.seen.keys().sorted()
    == ["nobody_waiting", "off_shift", "other agent", "over_limit", "room_kept", "same agent"]
}

test "kept room goes to the customer it was kept for, and not to one who came back earlier" {
  var center = Center()
  for which in 0..2 {
    for step in [Step.customer_writes(which, 1, 0), :asks(0), :agent_writes(which, 0)] {
      center.apply(step)
    }

    for _ in 0..(if which == 0 { 4 } else { 1 }) { center.pass(250s) }
  }

  // Ana keeps 14 points for chat 1, and no longer any for chat 0. These bring her load to 74 of 80.
  for which in 2..4 {
    for step in [Step.customer_writes(which, 1, 0), :asks(0)] { center.apply(step) }
  }

  for which in 0..2 { center.apply(:customer_writes(which, 1, 0)) }
  expect center.state.chat("0-0").stage() == :returning
  expect center.state.chat("1-0").stage() == :active
}
