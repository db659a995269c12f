fn second(n: Int) -> Moment { Moment.from_seconds(n) }

// Hears a reply, and returns how long the customer waited for it, if it answers them.
fn Rhythm.reply(edit self, at: Moment) -> Duration? {
  asked_at = @first_answered_by(at)
  @hear_agent(at)
  at - (try asked_at)
}

test "the pause follows how soon the customer answers" {
  rhythm = Rhythm(second(0))
  expect pause_after_turn(rhythm, second(20), 10s) == 50s
  expect pause_after_turn(rhythm, second(20), 160s) == 100s
  expect pause_after_turn(rhythm, second(20), 9h) == pause_after_turn(rhythm, second(20), 5m)
}

test "a burst after the turn shortens the pause, and a long wait leaves it alone" {
  var rhythm = Rhythm(second(0))
  rhythm.hear_customer(second(30))
  expect rhythm.pause == 70s
  rhythm.hear_customer(second(34))
  expect rhythm.pause == 48s
  rhythm.hear_customer(second(600))
  expect rhythm.pause == 48s
}

test "a turn runs from the first unanswered message, even if another was posted late" {
  var rhythm = Rhythm(second(10))
  rhythm.hear_customer(second(0))
  rhythm.hear_customer(second(35))
  expect rhythm.pause == 55s

  rhythm.hear_agent(second(20))
  rhythm.hear_customer(second(36))
  expect rhythm.pause == 55s
}

test "a delay runs from the first unanswered message, and counts once" {
  var rhythm = Rhythm(second(0))
  rhythm.hear_customer(second(5))
  expect rhythm.reply(second(30)) == 30s
  expect rhythm.reply(second(30)) is none
  expect rhythm.reply(second(31)) is none
}

test "a reply that's posted late doesn't answer what came after it" {
  var rhythm = Rhythm(second(0))
  rhythm.hear_customer(second(50))
  expect rhythm.reply(second(30)) == 30s
  expect rhythm.awaiting_since == second(50)
}

test "after a reply that's posted late, the wait runs from the first message that it missed" {
  var rhythm = Rhythm(second(0))
  for at in [20, 40, 50] { rhythm.hear_customer(second(at)) }
  expect rhythm.reply(second(30)) == 30s
  expect rhythm.awaiting_since == second(40)
  expect rhythm.reply(second(60)) == 20s
}

test "only a waiting customer's first message and their latest fifty-one are remembered" {
  (last, since) = each((50, 1), (51, 1), (52, 2))
  is_backward = each(false, true)
  var rhythm = Rhythm(second(if is_backward { last } else { 0 }))
  for i in 0..=last {
    for _ in 0..2 {
      rhythm.hear_customer(second(if is_backward { last - i } else { i }))
    }
  }

  expect rhythm.reply(second(1)) == 1s
  expect rhythm.awaiting_since == second(since)
}

test "a late reply leaves the customer waiting in a row that was saved without follow-ups" {
  var rhythm = Rhythm { ..Rhythm(second(0)), customer_at: second(50) }
  rhythm.hear_agent(second(30))
  expect rhythm.awaiting_since == second(50)
}

type Second = Int where 0 <= it <= 6

test "a wait depends only on the times, and a tie leaves the customer waiting" (
  first: Second,
  messages: List<(Bool, Second)>,
) {
  var rhythm = Rhythm(second(first)), asked: List<Int> = [first], answered = List<Int>()
  for (is_customer, at) in messages {
    if is_customer {
      rhythm.hear_customer(second(at))
      asked.push(at)
    } else {
      rhythm.hear_agent(second(at))
      answered.push(at)
    }

    unanswered = asked.filter(ask => answered.all(answer => answer <= ask))
    expect rhythm.is_awaiting_reply() == not unanswered.is_empty()
    expect rhythm.awaiting_since == unanswered.min().map(it => second(it))
  }
}
