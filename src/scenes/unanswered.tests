// The time to answer, after which a chat is passed on by itself.
import server/scenarios { wait }
import ./helpers {
  asks, awaiting_since, delays_by_load, expect_move, hire, last_transfer, place_of, posts,
  return_to_a_full_desk, serves, set_topic, supervisor, takes, transfers, wait_out_start,
  wait_until, with_server, writes, writes_at,
}

with scenarios

// The timer takes up to a second to notice a chat that a change has made due at once.
const timer_lag = 1.1s

test "a chat that goes unanswered is passed on by itself, and takes a last reply" {
  with_server(() => {
    _ = set_topic("general", answer_within: 10)
    wait_out_start()
    ana = hire("ana")
    began = Clock.now()
    _ = writes_at("customer", "a", began)
    wait_until(began + 15s)
    _ = asks(ana)
    _ = writes_at("customer", "a", began + 20s)

    expect_move("a", at: began + 25s, to: "returning with nobody")
    expect awaiting_since("a") == began
    expect last_transfer() == "chat a, from ana, cause unanswered, load 30, waited 10"
    expect ana.get("/agents/ana").json_at("on_shift") == "true"
    expect asks(ana).text_at("reason") == "passed_on"

    wait_until(began + 27s)
    expect writes_at("agent", "a", began + 26s).status() == 409
    expect writes_at("agent", "a", began + 24s).status() == 200
    expect place_of("a") == "parked with nobody"
    expect delays_by_load().is_empty()
  })
}

test "the time to answer runs from when a message is posted, and only if the topic has one" {
  with_server(() => {
    _ = set_topic("general", answer_within: 10)
    wait_out_start()
    ana = hire("ana")
    serves(ana, "a")
    serves(ana, "b", topic: "patient")
    wait(2m)

    now = Clock.now()
    _ = writes_at("customer", "a", now - 1m)
    _ = writes_at("customer", "b", now - 1m, "patient")
    expect_move("a", at: now + 10s, to: "returning with nobody")
    wait(1h)
    expect place_of("b") == "active with ana"
  })
}

test "the time to answer runs from when a chat's first message is posted, even if it's dated ahead" {
  with_server(() => {
    _ = set_topic("general", answer_within: 10)
    wait_out_start()
    ana = hire("ana")
    began = Clock.now()
    _ = posts("customer", "a", began + 50s)
    _ = asks(ana)

    expect_move("a", at: began + 10s, to: "returning with nobody")
    expect last_transfer() == "chat a, from ana, cause unanswered, load 30, waited 0"
    expect supervisor().get("/transfers").json_at("items.0.waited_seconds") == "0"
  })
}

test "a topic's new time to answer applies from a chat's next message, to the wait so far" {
  with_server(() => {
    takes(hire("ana"), "a")
    _ = set_topic("general", answer_within: 10)
    wait_out_start()
    expect place_of("a") == "active with ana"
    _ = writes("customer", "a")
    wait(timer_lag)
    expect place_of("a") == "returning with nobody"
  })
}

test "a transfer or a reply to part of the wait restarts the time to answer, and a repeat doesn't" {
  with_server(() => {
    _ = set_topic("general", answer_within: 10)
    wait_out_start()
    (_, ben) = (hire("ana"), hire("ben"))
    takes(ben, "a")
    began = Clock.now()
    _ = writes_at("customer", "a", began + 8s)
    _ = transfers(ben, "a", to: "ana")

    for after in [16s, 20s] {
      wait_until(began + after)
      expect writes_at("agent", "a", began + 5s).text_at("status") == "active"
    }

    _ = writes_at("customer", "a", began + 6s)
    expect_move("a", at: began + 26s, to: "returning with nobody")
  })
}

test "the room that an unanswered chat frees goes to a returning customer" {
  with_server(() => {
    return_to_a_full_desk(hire("ana", limit: 90))
    _ = set_topic("general", answer_within: 10)
    wait_out_start()
    _ = writes("customer", "a")
    wait(timer_lag)
    expect place_of("a") == "returning with nobody" and place_of("back") == "active with ana"
  })
}
