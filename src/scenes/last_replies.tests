// A reply that's posted after its chat has left its agent for the line.
import json
import tasks
import server/scenarios { wait }
import ./helpers {
  asks, chat_system, count_of, delays_by_load, hire, load_of, passes_on, place_of, set_own_shift,
  set_topic, stop_for, supervisor, takes, time_of_last_move, wait_out_start, wait_until,
  with_server, writes, writes_at,
}

with scenarios

// Ana is given the chat "a", and her shift ends 30 s after it began. Returns when it began.
fn leave_unanswered(later_lines: [Duration], is_revoked: Bool = false) -> Moment {
  ana = hire("ana")
  began = Clock.now()
  _ = writes_at("customer", "a", began)
  _ = asks(ana)
  for after in later_lines { _ = writes_at("customer", "a", began + after) }

  wait_until(began + 30s)
  _ = if is_revoked { supervisor().delete("/agents/ana/key") } else { set_own_shift(ana, false) }
  wait(2s)
  began
}

test "a reply that's posted just after its agent's shift ends takes the customer out of the line" {
  (is_revoked, is_restarted) = (each(false, true), each(false, true))
  with_server(() => {
    began = leave_unanswered([], is_revoked)
    if is_restarted { _ = stop_for(1s) }

    for _ in 0..2 {
      expect writes_at("agent", "a", began + 20s).status() == 200
      expect place_of("a") == "parked with ana"
      expect count_of("/line") == 0
      expect load_of("ana") == 0
      expect delays_by_load().is_empty()
      expect count_of("/moves") == 4
    }
  })
}

test "a last reply leaves the customer in line if they wrote again after it" {
  with_server(() => {
    began = leave_unanswered([25s])
    replied = writes_at("agent", "a", began + 20s)
    expect replied.status() == 200 and replied.text_at("status") == "returning"
    expect replied.json_at("awaiting_since") == json.encode(began + 25s)
    expect delays_by_load().is_empty()
    expect writes_at("agent", "a", began + 31s).status() == 409
  })
}

test "a reply that's dated at the very end of a shift is accepted, and none after it" {
  with_server(() => {
    _ = leave_unanswered([])
    ended_at = time_of_last_move()

    // Ending it again doesn't move the end.
    _ = chat_system().put("/agents/ana/shift", `{"on_shift":false}`)
    expect writes_at("agent", "a", ended_at + 1ms).status() == 409
    expect writes_at("agent", "a", ended_at).status() == 200
  })
}

test "once a customer has come back, a reply from before the shift's end is refused" {
  with_server(() => {
    began = leave_unanswered([])
    _ = writes_at("agent", "a", began + 20s)
    expect writes("customer", "a").text_at("status") == "returning"
    expect writes_at("agent", "a", began + 21s).status() == 409
  })
}

test "if a last reply is posted just as another agent asks, they're told what became of the chat" {
  with_server(() => {
    began = leave_unanswered([])
    ben = hire("ben")
    replies = simulate(only: [], () => tasks.map_index(2, i => {
      if i == 0 { asks(ben) } else { writes_at("agent", "a", began + 20s) }
    }))

    expect replies[1].status() == 200
    expect (replies[0].text_at("outcome"), place_of("a")) is ("assigned", "active with ben")
      | ("refused", "parked with ana")
    expect delays_by_load().is_empty()
  })
}

test "a last reply is accepted up to the passing on, and the chat still has no agent" {
  with_server(() => {
    ana = hire("ana")
    takes(ana, "a")
    asked_again_at = Clock.now() + 5s
    _ = writes_at("customer", "a", asked_again_at)
    wait(5s)
    _ = passes_on(ana, "a")
    passed_at = time_of_last_move()
    _ = stop_for(1s)

    expect writes_at("agent", "a", passed_at + 1ms).status() == 409
    expect writes_at("agent", "a", asked_again_at - 1s).status() == 200
    expect place_of("a") == "returning with nobody"
    expect writes_at("agent", "a", passed_at).status() == 200
    expect place_of("a") == "parked with nobody" and count_of("/line") == 0
    expect delays_by_load().is_empty()

    _ = writes("customer", "a")
    expect writes_at("agent", "a", passed_at).status() == 409
  })
}

test "a reply that's posted just as its time is up is accepted, and counted or recorded once" {
  early = each(2ms, 0ms, -1ms)
  with_server(() => {
    _ = set_topic("general", answer_within: 10)
    wait_out_start()
    takes(hire("ana"), "a")
    due = time_of_last_move() + 10s
    simulate(only: [], () => {
      wait_until(due - early)
      expect writes_at("agent", "a", due - 1s).status() == 200
      wait(1m)
    })

    replies = delays_by_load().size
    expect (place_of("a"), replies, count_of("/transfers")) is ("active with ana", 1, 0)
      | ("parked with nobody", 0, 1)
  })
}
