// Who gets a returning customer, and when.
import tasks
import server/scenarios { wait }
import ./helpers {
  asks, chat_system, closes, hire, place_of, return_to_a_full_desk, serves, set_limit, set_topic,
  with_server, writes,
}

with scenarios

test "a returning customer whose agent is full goes to the next who asks, ahead of a new one" {
  with_server(() => {
    return_to_a_full_desk(hire("ana", limit: 90))
    ben = hire("ben")
    for chat in ["back", "fresh"] { expect asks(ben).text_at("id") == chat }
  })
}

test "a returning customer goes to their earlier agent as soon as there's room" {
  is_closed = each(true, false)
  with_server(() => {
    return_to_a_full_desk(hire("ana", limit: 90))
    if is_closed {
      closes("a")
    } else {
      _ = writes("agent", "a")
      wait(15m)
    }

    expect place_of("back") == "active with ana"
  })
}

test "an agent's message that names a lighter topic makes room for a returning customer" {
  with_server(() => {
    return_to_a_full_desk(hire("ana", limit: 90))
    _ = set_topic("hours", work: 5)
    _ = writes("agent", "a", topic: "hours")
    expect place_of("back") == "active with ana"
  })
}

test "a lower limit takes no chat away, and a higher one lets a returning customer in" {
  with_server(() => {
    return_to_a_full_desk(hire("ana", limit: 90))
    for (limit, load) in [(70, 90), (106, 90), (107, 107)] {
      expect set_limit("ana", limit).int_at("load") == load
    }
  })
}

test "room for just one of two returning customers goes to the one who has waited longer" {
  (first, second) = each(("x", "y"), ("y", "x"))
  with_server(() => {
    ana = hire("ana", limit: 90)
    for chat in ["x", "y"] { serves(ana, chat) }
    wait(1h)
    for chat in ["a", "b", "c"] { serves(ana, chat) }
    for chat in [first, second] { _ = writes("customer", chat) }

    closes("a")
    expect place_of(first) == "active with ana"
    expect place_of(second) == "returning with ana"
  })
}

test "if room is freed just as another agent asks, the returning customer gets exactly one of them" {
  with_server(() => {
    return_to_a_full_desk(hire("ana", limit: 90))
    ben = hire("ben")
    replies = simulate(only: [], () => tasks.map_index(2, i => {
      if i == 0 { asks(ben) } else { chat_system().post("/chats/a/close", "") }
    }))

    expect replies[1].status() == 204
    expect (replies[0].text_at("id"), place_of("back")) is ("back", "active with ben")
      | ("fresh", "active with ana")
  })
}
