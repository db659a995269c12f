// The report of reply delays.
import server/scenarios { wait }
import ./helpers {
  asks, delays_by_load, hire, posts, serves, set_own_shift, stop_for, supervisor, takes,
  with_server, writes,
}

with scenarios

// The customer writes, and the agent answers exactly `delay` later.
fn takes_to_reply(chat: Str, delay: Duration) {
  wait(150s)
  asked_at = Clock.now()
  _ = posts("customer", chat, asked_at)
  wait(delay)
  for _ in 0..2 { _ = posts("agent", chat, asked_at + delay) }
}

test "reply delays are reported by load, by agent and by hour, without the time in line" {
  with_server(() => {
    (ana, ben) = (hire("ana"), hire("ben"))
    for chat in ["b", "a", "a2"] { _ = writes("customer", chat) }
    wait(20m)
    for agent in [ben, ana] { _ = writes("agent", asks(agent).text_at("id")) }

    wait(1h)
    _ = asks(ana)
    for delay in [60s, 90s] { takes_to_reply("a", delay) }

    _ = stop_for(0s)
    report = supervisor().get("/reply-delays")
    expect report.int_at("by_load.size") == 2
    expect report.int_at("by_load.0.load_from") == 30 and report.int_at("by_load.0.replies") == 2
    expect report.int_at("by_load.0.over_a_minute") == 0

    slow = `"replies":2,"over_a_minute":1,"mean_seconds":75,"longest_seconds":90}`
    expect report.json_at("by_load.1") == `{"load_from":40,"load_to":49,` + slow
    expect report.json_at("by_active_chats.1") == `{"active_chats":2,` + slow

    for (query, band, replies) in [
      ("agent=ben", 30, 1),
      ("to=2027-03-01T10:00:00Z", 30, 2),
      ("agent=ana&from=2027-03-01T18:59:00%2B08:00", 40, 2),
    ] {
      part = supervisor().get("/reply-delays?{query}")
      expect part.int_at("by_load.size") == 1
      expect part.int_at("by_load.0.load_from") == band
        and part.int_at("by_load.0.replies") == replies
    }
  })
}

test "a report's span is widened to whole hours, and can't be empty" {
  with_server(() => {
    serves(hire("ana"), "a")
    for (from, to, rows) in [("09:30", "09:31", 1), ("08:00", "09:00", 0), ("10:00", "11:00", 0)] {
      report = supervisor().get("/reply-delays?from=2027-03-01T{from}:00Z&to=2027-03-01T{to}:00Z")
      expect report.int_at("by_load.size") == rows
    }

    empty = supervisor().get("/reply-delays?from=2027-03-01T09:00:00Z&to=2027-03-01T09:00:00Z")
    expect empty.text_at("error") == "bad_time"
  })
}

test "in the report of delays, a parked chat's kept room is load but not an active chat" {
  with_server(() => {
    ana = hire("ana")
    serves(ana, "quiet")
    wait(4m)
    serves(ana, "a")

    report = supervisor().get("/reply-delays")
    expect report.int_at("by_load.1.load_from") == 40
    expect report.int_at("by_active_chats.size") == 1
    expect report.int_at("by_active_chats.0.active_chats") == 1
  })
}

test "a reply that's posted after its chat has moved on isn't counted as the next agent's" {
  with_server(() => {
    (ana, ben) = (hire("ana"), hire("ben"))
    takes(ana, "a")
    wait(5m)
    replied_at = Clock.now()

    wait(1s)
    _ = set_own_shift(ana, false)
    expect asks(ben).text_at("id") == "a"
    expect posts("agent", "a", replied_at).status() == 200
    expect delays_by_load("agent=ben").is_empty()
    expect delays_by_load().is_empty()
  })
}
