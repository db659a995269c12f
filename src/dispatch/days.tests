// Generated days at the center in center.tests, which checks the rules after each step.
import random { Rng }
import ../topic { Settings }
import ./center { About, Center, Dated, Step, Which, Who }

// A center, and what has happened there, so that a test can tell if its day reached its subject.
type Day {
  center: Center,
  after_last_replies: Set<Text> = Set(),  // The stages in which those have left their chats.
  most_breaks: Int = 0,                   // In any one wait.
  corrections: Int = 0,                   // Of a delay, by a late message.
  neighbors: Set<Text> = Set(),           // The kinds of chat that have stood next to each other.
}

// Runs four times, each with its own seed.
fn live_day(steps: Size, take first: List<Step> = [], draw: fn(edit Rng) -> Step) -> Day {
  var day = Day { center: Center() }, rng = random.new(each(0..4))
  for step in first { day.apply(step) }
  for _ in 0..steps { day.apply(draw(edit rng)) }
  day.center.compare_delays()
  day.center.compare_transfers()
  day
}

fn Day.apply(edit self, step: Step) {
  match step {
    :customer_writes(which, _, _) | :agent_writes(which, _, _) =>
      @post(@center.chat_id(which), step)
    else => @center.apply(step)
  }

  for _, chat in @center.model.chats { @most_breaks = max(@most_breaks, chat.spells.size) }
  kinds = @center.model.line().map(id => {
    chat = @center.model.chats[id]
    "{if chat.settings.is_urgent { "urgent" } else { "ordinary" }} {chat.stage.name}"
  })

  for at in 1..kinds.size { @neighbors.add("{kinds[at - 1]}, {kinds[at]}") }
}

fn Day.post(edit self, id: Str, step: Step) {
  was_in_line = @center.state.chats.get(id)?.stage() == :returning
  (replied_at, replies) = (@center.answered_at.get(id), copy @center.model.replies)
  @center.apply(step)

  if was_in_line and @center.answered_at.get(id) != replied_at {
    @after_last_replies.add(@center.state.chat(id).stage().name)
  }

  if @center.model.replies[..replies.size] != replies {
    @corrections += 1
    @center.compare_delays()
  }
}

fn draw_topic(edit rng: Rng) -> About? {
  if rng.below(3) == 0 { rng.below(4) } else { none }
}

fn draw_date(edit rng: Rng) -> Dated {
  match rng.below(20) {
    0..=9 => :just_now
    10..=13 => :late(rng.below(4))
    14..=16 => :late(rng.below(400) - 60)
    17 => :late(rng.below(604_801))
    18 => :as_last_question
    else => :as_last_reply
  }
}

// The last two are the chances that the topic has a time to answer, and that it's urgent.
fn draw_settings(
  edit rng: Rng,
  max_work: Int,
  timed_percent: Int = 0,
  urgent_percent: Int = 0,
) -> Step {
  settings = Settings {
    work_seconds: 1 + rng.below(max_work),
    park_after_seconds: 10 + rng.below(110),
    answer_within_seconds: if rng.below(100) < timed_percent { 10 + rng.below(60) } else { none },
    urgent: rng.below(100) < urgent_percent,
  }

  :set_topic(rng.below(4), settings)
}

test "the rules hold after any steps" (steps: List<Step>) {
  var center = Center()
  for step in steps { center.apply(step) }
  center.compare_delays()
  center.compare_transfers()
}

// Generated lists are short, and seldom fill a desk and then bring a customer back to it.
test "the rules hold through a long, busy day" {
  set_time_limit(5m)
  day = live_day(3_000, rng => match rng.below(42) {
    0..=7 => :customer_writes(rng.below(12), draw_topic(edit rng), draw_date(edit rng))
    8..=22 => :agent_writes(rng.below(12), draw_topic(edit rng), draw_date(edit rng))
    23..=31 => :asks(rng.below(2))
    32..=33 => :closes(rng.below(12))
    34 => :shift(rng.below(2), rng.below(4) > 0)
    35 => :limit(rng.below(2), 70 + rng.below(60))
    36 => draw_settings(edit rng, max_work: 120)
    37 => :seconds_down(u8(rng.below(200)))
    else => :seconds_pass(u8(rng.below(200)))
  })

  expect day.center.seen.keys().sorted()
    == ["nobody_waiting", "off_shift", "other agent", "over_limit", "room_kept", "same agent"]
}

// With few chats and many breaks, replies often cross the end of a shift, or of an earlier one.
test "the rules hold through a day of short shifts" {
  set_time_limit(5m)
  day = live_day(2_000, rng => {
    which: Which = rng.below(3)
    match rng.below(20) {
      0..=4 => :customer_writes(which, draw_topic(edit rng), :late(rng.below(8)))
      5..=11 => :agent_writes(which, draw_topic(edit rng), :late(rng.below(8)))
      12..=14 => :asks(rng.below(2))
      15..=18 => :shift(rng.below(2), rng.below(2) > 0)
      else => :seconds_pass(u8(rng.below(200)))
    }
  })

  expect day.after_last_replies.has("parked") and day.after_last_replies.has("returning")
}

// Replies are rare here, so a wait lasts through many breaks, and its start is often posted late.
test "the rules hold through a day of breaks that interrupt waits" {
  set_time_limit(5m)
  topics = List.filled_by(4, about => {
    settings = Settings {
      work_seconds: 8,
      park_after_seconds: 60,
      answer_within_seconds: 30 + about,
    }

    Step.set_topic(about, settings)
  })

  day = live_day(2_000, first: topics, rng => {
    (which, dated) = (rng.below(3), Dated.late(rng.below(50) - 20))
    who: Who = if rng.below(8) == 0 { 1 } else { 0 }
    match rng.below(40) {
      0..=5 => :customer_writes(which, draw_topic(edit rng), dated)
      6..=9 => :agent_writes(which, draw_topic(edit rng), dated)
      10..=14 => :asks(who)
      15..=33 => :shift(who, rng.below(2) == 0)
      34 => :transfers(which, if rng.below(2) == 0 { who } else { none })
      35 => :closes(which)
      else => :seconds_pass(u8(rng.below(10)))
    }
  })

  expect day.most_breaks >= 5 and day.center.model.transfers.any(row => row.cause == "unanswered")
}

// Chats stay with their agents here, so most late messages can correct a delay.
test "the rules hold through a day of messages that are posted out of order" {
  set_time_limit(5m)
  topics = List.filled_by(4, about => {
    Step.set_topic(about, Settings { work_seconds: 2 + about, park_after_seconds: 300 })
  })

  day = live_day(1_500, first: topics, rng => {
    which: Which = rng.below(3)
    dated = Dated.late(rng.below(if rng.below(4) == 0 { 400 } else { 90 }) - 10)
    match rng.below(100) {
      0..=39 => :customer_writes(which, draw_topic(edit rng), dated)
      40..=79 => :agent_writes(which, draw_topic(edit rng), dated)
      80..=84 => :asks(rng.below(2))
      85 => :transfers(which, rng.below(2))
      86 => :shift(rng.below(2), rng.below(3) > 0)
      87 => if rng.below(2) == 0 { :closes(which) } else { :shift(0, true) }
      else => :seconds_pass(u8(rng.below(40)))
    }
  })

  expect day.corrections >= 50
}

test "the rules hold through a day of chats that change hands" {
  set_time_limit(5m)
  day = live_day(2_000, rng => {
    which: Which = rng.below(5)
    match rng.below(31) {
      0..=5 => :customer_writes(which, draw_topic(edit rng), draw_date(edit rng))
      6..=12 => :agent_writes(which, draw_topic(edit rng), draw_date(edit rng))
      13..=18 => :asks(rng.below(2))
      19..=22 => :transfers(which, rng.below(2))
      23..=24 => :transfers(which, none)
      25 => :shift(rng.below(2), rng.below(4) > 0)
      26 => :closes(which)
      27 => :seconds_down(u8(rng.below(100)))
      28 => draw_settings(edit rng, max_work: 60, timed_percent: 75)
      else => :seconds_pass(u8(rng.below(100)))
    }
  })

  expect ["moved", "passed on", "passed_on", "skipped"].all(event => day.center.seen.has(event))
  expect day.center.model.transfers.any(row => row.cause == "unanswered")
}

test "the rules hold through a day of urgent topics" {
  set_time_limit(5m)
  day = live_day(2_000, rng => {
    which: Which = rng.below(8)
    match rng.below(32) {
      0..=7 => :customer_writes(which, draw_topic(edit rng), draw_date(edit rng))
      8..=13 => :agent_writes(which, draw_topic(edit rng), draw_date(edit rng))
      14..=19 => :asks(rng.below(2))
      20 => :transfers(which, rng.below(2))
      21..=22 => :transfers(which, none)
      23..=25 => :shift(rng.below(2), rng.below(3) > 0)
      26 => :limit(rng.below(2), 70 + rng.below(90))
      27 => :closes(which)
      28..=29 => draw_settings(edit rng, max_work: 60, timed_percent: 25, urgent_percent: 50)
      else => :seconds_pass(u8(rng.below(100)))
    }
  })

  expect day.neighbors.has("urgent returning, ordinary returning")
  expect day.neighbors.has("ordinary returning, urgent new")
  expect day.neighbors.has("urgent new, ordinary new")
  expect day.center.seen.has("skipped")
}

test "kept room goes to the customer it was kept for, and not to one who came back earlier" {
  var center = Center()
  for which in 0..2 {
    for step in [
      Step.customer_writes(which, 1, :just_now),
      :asks(0),
      :agent_writes(which, none, :just_now),
    ] {
      center.apply(step)
    }

    for _ in 0..(if which == 0 { 4 } else { 1 }) { center.pass(250s) }
  }

  // Ana keeps 14 points for chat 1, and no longer any for chat 0. These bring her load to 74 of 80.
  for which in 2..4 {
    for step in [Step.customer_writes(which, 1, :just_now), :asks(0)] { center.apply(step) }
  }

  for which in 0..2 { center.apply(:customer_writes(which, 1, :just_now)) }
  expect center.state.chat("0-0").stage() == :returning
  expect center.state.chat("1-0").stage() == :active
}
