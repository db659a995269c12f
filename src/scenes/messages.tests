// Which messages and closes are accepted, and the feed of the moves that follow.
import tasks
import server/scenarios { wait }
import ./helpers {
  asks, chat_system, closes, count_of, hire, message, posts, serves, set_own_shift, stop_for,
  supervisor, takes, with_server, writes,
}

with scenarios

test "a message from the future or the distant past is refused" {
  with_server(() => {
    for offset in [2m, -169h] {
      posted = posts("customer", "a", Clock.now() + offset)
      expect posted.text_at("error") == "bad_time"
    }

    expect chat_system().get("/chats/a").status() == 404
  })
}

test "a message may be up to a minute ahead, or up to a week old" {
  (offset, status) = each((1m, 200), (61s, 400), (1s - 168h, 200), (-1s - 168h, 400))
  with_server(() => {
    posted = posts("customer", "a", Clock.now() + offset)
    expect posted.status() == status
  })
}

test "messages and closes count once if they're retried, and use up no idempotency key" {
  with_server(() => {
    sender = chat_system().with_header("idempotency-key", "the same")
    takes(hire("ana"), "a")
    for from in ["agent", "customer"] {
      wait(10s)
      body = message(from, Clock.now())
      first = sender.post("/chats/a/messages", body)
      expect first.status() == 200 and sender.post("/chats/a/messages", body).body == first.body
    }

    for _ in 0..2 { expect sender.post("/chats/a/close", "").status() == 204 }
    expect supervisor().get("/reply-delays").int_at("by_load.0.replies") == 1
    expect count_of("/moves") == 3
  })
}

test "a closed chat leaves the line, and a late message doesn't open it again" {
  with_server(() => {
    _ = writes("customer", "a")
    for _ in 0..2 { closes("a") }
    expect writes("customer", "a").status() == 410
    expect count_of("/line") == 0
  })
}

test "a close that overtakes the first message closes the chat for good, and adds no move" {
  with_server(() => {
    closes("x9")
    _ = stop_for(1s)
    for sender in ["customer", "agent"] { expect writes(sender, "x9").status() == 410 }
    expect chat_system().get("/chats/x9").status() == 410
    closes("x9")
    expect count_of("/line") == 0
    expect count_of("/moves") == 0
    expect chat_system().post("/chats/.x9/close", "").status() == 404
  })
}

test "a close that races the first message leaves nobody in line" {
  with_server(() => {
    at = Clock.now()
    replies = simulate(only: [], () => tasks.map_index(2, i => {
      if i == 0 { chat_system().post("/chats/a/close", "") } else { posts("customer", "a", at) }
    }))

    expect replies[0].status() == 204 and chat_system().get("/chats/a").status() == 410
    expect (replies[1].status(), count_of("/moves")) is (200, 2) | (410, 0)
    expect asks(hire("ana")).text_at("reason") == "nobody_waiting"
  })
}

test "the feed has each of a chat's moves once, including those that nobody asked for" {
  with_server(() => {
    ana = hire("ana")
    serves(ana, "a")
    wait(1h)
    _ = writes("customer", "a")
    _ = set_own_shift(ana, false)
    _ = asks(hire("ben"))
    closes("a")

    var last_id = ""
    for (status, agent) in [
      ("new", ""),
      ("active", "ana"),
      ("parked", "ana"),
      ("active", "ana"),
      ("returning", "ana"),
      ("active", "ben"),
      ("closed", ""),
    ] {
      next = chat_system().get("/moves?limit=1&after={last_id}")
      expect next.text_at("items.0.status") == status
      if agent != "" { expect next.text_at("items.0.agent") == agent }
      last_id = next.text_at("items.0.id")
    }

    expect count_of("/moves?after={last_id}") == 0
  })
}
