// When a silent chat is parked, and the room that's kept for it.
import server/scenarios { wait }
import ./helpers {
  asks, closes, hire, kept_room_of, place_of, posts, serves, stop_for, supervisor, takes,
  with_server, writes,
}

with scenarios

test "a silent chat is parked, even across a crash, but not one that awaits a reply" {
  with_server(() => {
    ana = hire("ana")
    serves(ana, "waiting")
    _ = writes("customer", "waiting")
    serves(ana, "quiet")
    wait(170s)
    expect place_of("quiet") == "active with ana"

    _ = stop_for(0s)
    wait(61s)
    expect place_of("quiet") == "parked with ana"
    expect writes("agent", "quiet").text_at("status") == "parked"

    wait(2h)
    expect place_of("waiting") == "active with ana"
    _ = writes("customer", "quiet")
    expect place_of("quiet") == "active with ana"
  })
}

test "a message that's posted twice or late doesn't restart the silence" {
  (sender, age) = each(("agent", 0ms), ("agent", 500ms), ("customer", 500ms))
  with_server(() => {
    takes(hire("ana"), "a")
    wait(1s)
    replied_at = Clock.now()
    _ = posts("agent", "a", replied_at)

    wait(170s)
    again = posts(sender, "a", replied_at - age)
    expect again.text_at("status") == "active"
    wait(15s)
    expect place_of("a") == "parked with ana"
  })
}

test "a customer who writes just as their chat falls due isn't left parked" {
  early = each(2ms, 0ms, -1ms)
  with_server(() => {
    ana = hire("ana")
    takes(ana, "a")
    due = Clock.now() + 1s + 3m
    _ = writes("agent", "a")
    simulate(only: [], () => {
      wait(due - early - Clock.now() - 1s)
      _ = writes("customer", "a")
      wait(5m)
    })

    expect place_of("a") == "active with ana"
  })
}

test "a chat is still parked, but not early, if the clock is set back as it falls due" {
  step = each(30s, 10m)
  with_server(() => {
    serves(hire("ana"), "a")
    wait(179s)
    scenarios.move_clock(-step)
    wait(step - 1s)
    expect place_of("a") == "active with ana"
    wait(5s)
    expect place_of("a") == "parked with ana"
  })
}

test "room is kept for a parked customer for ten minutes" {
  with_server(() => {
    ana = hire("ana")
    serves(ana, "quiet")
    wait(3m)
    for chat in ["a", "b", "c"] { _ = writes("customer", chat) }
    for chat in ["a", "b"] { expect asks(ana).text_at("id") == chat }

    wait(590s)
    refused = asks(ana)
    expect refused.text_at("reason") == "room_kept"
    expect refused.int_at("load") == 75 and refused.int_at("kept_room") == 15

    wait(10s)
    expect asks(ana).text_at("id") == "c"
    expect place_of("quiet") == "parked with ana"
  })
}

test "a refusal blames kept room only if the customer would fit without it" {
  (limit, reason) = each((89, "over_limit"), (90, "room_kept"), (104, "room_kept"))
  with_server(() => {
    ana = hire("ana", limit)
    serves(ana, "quiet")
    wait(3m)
    for chat in ["a", "b"] { serves(ana, chat) }
    _ = writes("customer", "c")

    refused = asks(ana)
    expect refused.int_at("load") == 75 and refused.int_at("kept_room") == 15
    expect refused.int_at("front.demand") == 30 and refused.text_at("reason") == reason
  })
}

test "the room that's kept follows how often the topic's customers come back" {
  with_server(() => {
    ana = hire("ana")
    serves(ana, "back", topic: "billing")
    serves(ana, "closed", topic: "hours")
    serves(ana, "gone", topic: "hours")
    wait(4m)
    _ = writes("customer", "back", topic: "billing")
    for chat in ["back", "closed"] { closes(chat) }
    wait(10m)

    learned = supervisor().get("/topics")
    expect learned.int_at("items.0.return_percent") == 55
    expect learned.int_at("items.1.return_percent") == 41

    serves(ana, "next", topic: "billing")
    wait(4m)
    expect kept_room_of("ana") == 17
  })
}
