// After a start, the timer gives the chat system time to post what it couldn't.
import server/scenarios { wait }
import ./helpers {
  asks, count_of, expect_move, hire, load_of, place_of, serves, set_own_shift, set_topic, stop_for,
  takes, wait_out_start, wait_until, with_server, writes, writes_at,
}

with scenarios

test "customers who wrote during an outage stay with their agent" {
  with_server(() => {
    _ = set_topic("quick", park_after: 10)
    ana = hire("ana")
    for chat in ["a", "b", "quiet"] { serves(ana, chat, topic: "quick") }
    _ = writes("customer", "fresh")

    started = stop_for(13s)
    wait(2s)
    for chat in ["a", "b", "quiet"] { expect place_of(chat) == "active with ana" }
    expect asks(ana).text_at("reason") == "over_limit"
    for chat in ["a", "b"] {
      expect writes_at("customer", chat, started - 8s, "quick").text_at("status") == "active"
    }

    expect_move("quiet", at: started + 10s, to: "parked with ana")
    for chat in ["a", "b"] { expect place_of(chat) == "active with ana" }
  })
}

test "a chat is parked a minute after a long outage, and on time after a short one" {
  is_long = each(true, false)
  with_server(() => {
    serves(hire("ana"), "a")
    replied_at = Clock.now()
    started = stop_for(if is_long { 10m } else { 1s })
    expect_move(
      "a",
      at: if is_long { started + 60s } else { replied_at + 180s },
      to: "parked with ana",
    )
  })
}

test "a chat keeps its full demand until both its silence and the time to retry are up" {
  set_time_limit(5m)
  silence = each(10s, 45s, 61s, 180s)
  outages = List.filled(each(1, 2), each(1s, 30s, 150s, 2h))
  with_server(() => {
    _ = set_topic("general", park_after: silence.seconds())
    ana = hire("ana")
    serves(ana, "a")

    var due = Clock.now() + silence
    for outage in outages {
      due = max(due, stop_for(outage) + min(silence, 60s))
      wait(5s)
      expect load_of("ana") == 30
    }

    expect_move("a", at: due, to: "parked with ana")
  })
}

test "after a start, passing on is put off for as long as parking is" {
  with_server(() => {
    _ = set_topic("general", park_after: 20, answer_within: 10)
    wait_out_start()
    ana = hire("ana")
    for chat in ["first", "second"] { takes(ana, chat) }
    started = stop_for(15s)
    wait(5s)
    expect writes_at("agent", "first", started - 10s).status() == 200

    expect_move("second", at: started + 20s, to: "returning with nobody")
    expect place_of("first") == "active with ana" and count_of("/transfers") == 1
  })
}

test "the end of a shift, and the end of kept room, don't wait after a start" {
  with_server(() => {
    ana = hire("ana")
    serves(ana, "gone")
    wait(4m)
    serves(ana, "quiet")
    expect load_of("ana") == 45

    _ = stop_for(10m)
    wait(1s)
    expect load_of("ana") == 30
    expect set_own_shift(ana, false).int_at("load") == 0
    expect place_of("quiet") == "parked with ana"
  })
}

test "the time to retry follows a topic that's named during it" {
  (first, second, retry_time) = each(("general", "quick", 10s), ("quick", "general", 60s))
  with_server(() => {
    _ = set_topic("quick", park_after: 10)
    takes(hire("ana"), "a")
    replied_at = Clock.now() + 1s
    _ = writes_at("agent", "a", replied_at, first)

    started = stop_for(10m)
    wait(2s)
    _ = writes_at("agent", "a", replied_at, second)
    expect_move("a", at: started + retry_time, to: "parked with ana")
  })
}

test "putting the date right after a start neither cuts the time to retry nor holds up parking" {
  with_server(() => {
    ana = hire("ana")
    serves(ana, "a")
    started = stop_for(1s)
    scenarios.move_clock(1h)
    wait(58s)
    expect place_of("a") == "active with ana"
    wait_until(started + 1h + 61s)
    expect place_of("a") == "parked with ana"

    _ = stop_for(1s)
    scenarios.move_clock(-1h)
    serves(ana, "b")
    expect_move("b", at: Clock.now() + 180s, to: "parked with ana")
  })
}
