import json
import tasks
import time
import server/access_test { Customer }
import server/request_search
import server/scenarios {
  Reply, TestClient, anonymous, checkpoint, count_writes_containing, kill, start, wait,
}
import server/two_worlds
import ./scenes/helpers {
  asks, awaiting_since, begins_chat, chat_system, closes, count_of, delays_by_load, demand_of,
  expect_move, hire, kept_room_of, last_transfer, load_of, message, passes_on, place_of, posts,
  return_to_a_full_desk, serves, set_limit, set_own_shift, set_topic, stop_for, supervisor, takes,
  takes_break, time_of_last_move, token_settings, topic_of, transfers, wait_out_start, wait_until,
  whole_line, with_key, with_server, writes, writes_at, writes_each,
}

with scenarios

test "only a supervisor adds an agent, whose id stays taken after a crash" {
  with_server(() => {
    ana = hire("ana")
    expect anonymous().post("/agents", `{"id":"ben"}`).status() == 401
    expect ana.post("/agents", `{"id":"ben"}`).status() == 403
    expect chat_system().post("/agents", `{"id":"ben"}`).status() == 403
    expect supervisor().post("/agents", `{"id":"ben","limit":69}`).status() == 400

    _ = stop_for(0s)
    expect supervisor().post("/agents", `{"id":"ana"}`).text_at("error") == "id_taken"
  })
}

test "customers line up by their first messages, and the line outlasts a crash" {
  with_server(() => {
    expect writes("customer", "z", topic: "billing").int_at("demand") == 30
    _ = writes("customer", "a")
    expect writes("customer", "z", topic: "refund").text_at("topic") == "refund"

    _ = stop_for(0s)
    first = supervisor().get("/line?limit=1")
    expect first.text_at("items.0.id") == "z"
    expect supervisor().get("/line?cursor={first.text_at("next")}").text_at("items.0.id") == "a"
  })
}

test "a customer whose first message is posted after their second doesn't lose their place" {
  with_server(() => {
    now = Clock.now()
    for (chat, ago) in [("later", 20s), ("earlier", 10s), ("earlier", 30s)] {
      _ = posts("customer", chat, now - ago)
    }

    expect asks(hire("ana")).text_at("id") == "earlier"
  })
}

test "a message from the future or the distant past is refused" {
  with_server(() => {
    for offset in [2m, -169h] {
      posted = posts("customer", "a", Clock.now() + offset)
      expect posted.text_at("error") == "bad_time"
    }

    expect chat_system().get("/chats/a").status() == 404
  })
}

test "a message may be up to a minute ahead, or up to a week old" {
  (offset, status) = each((1m, 200), (61s, 400), (1s - 168h, 200), (-1s - 168h, 400))
  with_server(() => {
    posted = posts("customer", "a", Clock.now() + offset)
    expect posted.status() == status
  })
}

test "a closed chat leaves the line, and a late message doesn't open it again" {
  with_server(() => {
    _ = writes("customer", "a")
    for _ in 0..2 { closes("a") }
    expect writes("customer", "a").status() == 410
    expect count_of("/line") == 0
  })
}

test "a close that overtakes the first message closes the chat for good, and adds no move" {
  with_server(() => {
    closes("x9")
    _ = stop_for(1s)
    for sender in ["customer", "agent"] { expect writes(sender, "x9").status() == 410 }
    expect chat_system().get("/chats/x9").status() == 410
    closes("x9")
    expect count_of("/line") == 0
    expect count_of("/moves") == 0
    expect chat_system().post("/chats/.x9/close", "").status() == 404
  })
}

test "a close that races the first message leaves nobody in line" {
  with_server(() => {
    at = Clock.now()
    replies = simulate(only: [], () => tasks.map_index(2, i => {
      if i == 0 { chat_system().post("/chats/a/close", "") } else { posts("customer", "a", at) }
    }))

    expect replies[0].status() == 204 and chat_system().get("/chats/a").status() == 410
    expect (replies[1].status(), count_of("/moves")) is (200, 2) | (410, 0)
    expect asks(hire("ana")).text_at("reason") == "nobody_waiting"
  })
}

test "an agent is given customers in turn until the next wouldn't fit" {
  with_server(() => {
    ana = hire("ana", limit: 90)
    expect asks(ana).text_at("reason") == "nobody_waiting"
    for chat in ["d", "c", "b", "a"] { _ = writes("customer", chat) }
    expect writes("agent", "d").text_at("error") == "not_assigned"
    for chat in ["d", "c", "b"] { expect asks(ana).text_at("id") == chat }

    refused = asks(ana)
    expect refused.text_at("outcome") == "refused" and refused.text_at("reason") == "over_limit"
    expect refused.int_at("load") == 90 and refused.text_at("front.chat") == "a"

    closes("d")
    expect asks(ana).text_at("id") == "a"
    expect ana.get("/agents/ana").int_at("chats.size") == 3
  })
}

test "five opening lines weigh no more than one, and don't hold up the line" {
  with_server(() => {
    ana = hire("ana")
    for chat in ["a", "b"] { serves(ana, chat) }
    began = Clock.now()
    for after in [0s, 3s, 6s, 9s, 12s] {
      expect writes_at("customer", "c", began + after).int_at("demand") == 30
    }

    expect asks(ana).text_at("id") == "c"
    expect load_of("ana") == 90
  })
}

test "a waiting customer's messages add to their demand only after thirty seconds" {
  with_server(() => {
    began = Clock.now()
    for (after, demand) in [(0s, 30), (10s, 30), (20s, 30), (30s, 30), (40s, 38), (45s, 47)] {
      expect writes_at("customer", "a", began + after).int_at("demand") == demand
    }
  })
}

test "a slow customer who writes three lines a turn comes to look slow" {
  with_server(() => {
    ana = hire("ana")
    var began = Clock.now()
    for turn, demand in [30, 24, 21, 20, 19, 18] {
      for after in [0s, 2s] { _ = writes_at("customer", "a", began + after) }
      expect writes_at("customer", "a", began + 4s).int_at("demand") == demand
      if turn == 0 { _ = asks(ana) }
      expect writes_at("agent", "a", began + 10s).status() == 200
      began += 10s + 150s
    }
  })
}

test "agents who ask at once neither share a customer nor pass their limits" {
  with_server(() => {
    team = [hire("ana", limit: 70), hire("ben", limit: 70)]
    for i in 0..6 { _ = writes("customer", "c{i}") }
    answers = simulate(only: [], () => tasks.map_index(6, i => asks(team[i % 2])))

    assigned = answers.filter(answer => answer.text_at("outcome") == "assigned")
    expect assigned.size == 4 and Set.of(assigned.map(answer => answer.text_at("id"))).size == 4
    everyone = supervisor().get("/agents")
    expect everyone.int_at("items.0.load") == 60 and everyone.int_at("items.1.load") == 60
  })
}

test "a silent chat is parked, even across a crash, but not one that awaits a reply" {
  with_server(() => {
    ana = hire("ana")
    serves(ana, "waiting")
    _ = writes("customer", "waiting")
    serves(ana, "quiet")
    wait(170s)
    expect place_of("quiet") == "active with ana"

    _ = stop_for(0s)
    wait(61s)
    expect place_of("quiet") == "parked with ana"
    expect writes("agent", "quiet").text_at("status") == "parked"

    wait(2h)
    expect place_of("waiting") == "active with ana"
    _ = writes("customer", "quiet")
    expect place_of("quiet") == "active with ana"
  })
}

test "customers who wrote during an outage stay with their agent" {
  with_server(() => {
    _ = set_topic("quick", park_after: 10)
    ana = hire("ana")
    for chat in ["a", "b", "quiet"] { serves(ana, chat, topic: "quick") }
    _ = writes("customer", "fresh")

    started = stop_for(13s)
    wait(2s)
    for chat in ["a", "b", "quiet"] { expect place_of(chat) == "active with ana" }
    expect asks(ana).text_at("reason") == "over_limit"
    for chat in ["a", "b"] {
      expect writes_at("customer", chat, started - 8s, "quick").text_at("status") == "active"
    }

    expect_move("quiet", at: started + 10s, to: "parked with ana")
    for chat in ["a", "b"] { expect place_of(chat) == "active with ana" }
  })
}

test "a chat is parked a minute after a long outage, and on time after a short one" {
  is_long = each(true, false)
  with_server(() => {
    serves(hire("ana"), "a")
    replied_at = Clock.now()
    started = stop_for(if is_long { 10m } else { 1s })
    expect_move(
      "a",
      at: if is_long { started + 60s } else { replied_at + 180s },
      to: "parked with ana",
    )
  })
}

test "a chat keeps its full demand until both its silence and the time to retry are up" {
  set_time_limit(5m)
  silence = each(10s, 45s, 61s, 180s)
  outages = List.filled(each(1, 2), each(1s, 30s, 150s, 2h))
  with_server(() => {
    _ = set_topic("general", park_after: silence.seconds())
    ana = hire("ana")
    serves(ana, "a")

    var due = Clock.now() + silence
    for outage in outages {
      due = max(due, stop_for(outage) + min(silence, 60s))
      wait(5s)
      expect load_of("ana") == 30
    }

    expect_move("a", at: due, to: "parked with ana")
  })
}

test "the end of a shift, and the end of kept room, don't wait after a start" {
  with_server(() => {
    ana = hire("ana")
    serves(ana, "gone")
    wait(4m)
    serves(ana, "quiet")
    expect load_of("ana") == 45

    _ = stop_for(10m)
    wait(1s)
    expect load_of("ana") == 30
    expect set_own_shift(ana, false).int_at("load") == 0
    expect place_of("quiet") == "parked with ana"
  })
}

test "the time to retry follows a topic that's named during it" {
  (first, second, retry_time) = each(("general", "quick", 10s), ("quick", "general", 60s))
  with_server(() => {
    _ = set_topic("quick", park_after: 10)
    takes(hire("ana"), "a")
    replied_at = Clock.now() + 1s
    _ = writes_at("agent", "a", replied_at, first)

    started = stop_for(10m)
    wait(2s)
    _ = writes_at("agent", "a", replied_at, second)
    expect_move("a", at: started + retry_time, to: "parked with ana")
  })
}

test "putting the date right after a start neither cuts the time to retry nor holds up parking" {
  with_server(() => {
    ana = hire("ana")
    serves(ana, "a")
    started = stop_for(1s)
    scenarios.move_clock(1h)
    wait(58s)
    expect place_of("a") == "active with ana"
    wait_until(started + 1h + 61s)
    expect place_of("a") == "parked with ana"

    _ = stop_for(1s)
    scenarios.move_clock(-1h)
    serves(ana, "b")
    expect_move("b", at: Clock.now() + 180s, to: "parked with ana")
  })
}

test "a returning customer whose agent is full goes to the next who asks, ahead of a new one" {
  with_server(() => {
    return_to_a_full_desk(hire("ana", limit: 90))
    ben = hire("ben")
    for chat in ["back", "fresh"] { expect asks(ben).text_at("id") == chat }
  })
}

test "a returning customer goes to their earlier agent as soon as there's room" {
  is_closed = each(true, false)
  with_server(() => {
    return_to_a_full_desk(hire("ana", limit: 90))
    if is_closed {
      closes("a")
    } else {
      _ = writes("agent", "a")
      wait(15m)
    }

    expect place_of("back") == "active with ana"
  })
}

test "an agent's message that names a lighter topic makes room for a returning customer" {
  with_server(() => {
    return_to_a_full_desk(hire("ana", limit: 90))
    _ = set_topic("hours", work: 5)
    _ = writes("agent", "a", topic: "hours")
    expect place_of("back") == "active with ana"
  })
}

test "room for just one of two returning customers goes to the one who has waited longer" {
  (first, second) = each(("x", "y"), ("y", "x"))
  with_server(() => {
    ana = hire("ana", limit: 90)
    for chat in ["x", "y"] { serves(ana, chat) }
    wait(1h)
    for chat in ["a", "b", "c"] { serves(ana, chat) }
    for chat in [first, second] { _ = writes("customer", chat) }

    closes("a")
    expect place_of(first) == "active with ana"
    expect place_of(second) == "returning with ana"
  })
}

test "a message that's posted twice or late doesn't restart the silence" {
  (sender, age) = each(("agent", 0ms), ("agent", 500ms), ("customer", 500ms))
  with_server(() => {
    takes(hire("ana"), "a")
    wait(1s)
    replied_at = Clock.now()
    _ = posts("agent", "a", replied_at)

    wait(170s)
    again = posts(sender, "a", replied_at - age)
    expect again.text_at("status") == "active"
    wait(15s)
    expect place_of("a") == "parked with ana"
  })
}

test "a topic's timing sets its chats' demand, and when they're parked" {
  with_server(() => {
    _ = set_topic("router", work: 70, park_after: 600)
    expect supervisor().get("/topics").int_at("items.0.work_seconds") == 70

    ana = hire("ana")
    serves(ana, "a", topic: "router")
    expect demand_of("a") == 50
    late = posts("customer", "a", Clock.now() - 1m, "billing")
    expect late.text_at("topic") == "router" and late.int_at("demand") == 52  // The pause is 66 s.

    wait(590s)
    expect place_of("a") == "active with ana"
    wait(15s)
    expect place_of("a") == "parked with ana"
  })
}

test "a topic still counts if its message is overtaken by one that names none" {
  with_server(() => {
    _ = set_topic("router", work: 300, park_after: 600)
    ana = hire("ana", limit: 90)
    serves(ana, "a")

    second = json.object().put("from", "customer").put("at", Clock.now()).finish()
    for body in [second, message("customer", Clock.now() - 2s, "router")] {
      _ = chat_system().post("/chats/b/messages", body)
    }

    expect topic_of("b") == "router"
    expect asks(ana).text_at("reason") == "over_limit"
  })
}

test "a topic's new timing applies from a chat's next message, and keeps what was learned" {
  with_server(() => {
    serves(hire("ana"), "a")
    wait(4m)
    demand = writes("customer", "a").int_at("demand")

    expect set_topic("general", work: 3_600, park_after: 10).int_at("return_percent") == 55
    expect demand_of("a") == demand
    expect writes("agent", "a").int_at("demand") == 70
    wait(11s)
    expect place_of("a") == "parked with ana"
  })
}

test "room is kept for a parked customer for ten minutes" {
  with_server(() => {
    ana = hire("ana")
    serves(ana, "quiet")
    wait(3m)
    for chat in ["a", "b", "c"] { _ = writes("customer", chat) }
    for chat in ["a", "b"] { expect asks(ana).text_at("id") == chat }

    wait(590s)
    refused = asks(ana)
    expect refused.text_at("reason") == "room_kept"
    expect refused.int_at("load") == 75 and refused.int_at("kept_room") == 15

    wait(10s)
    expect asks(ana).text_at("id") == "c"
    expect place_of("quiet") == "parked with ana"
  })
}

test "a refusal blames kept room only if the customer would fit without it" {
  (limit, reason) = each((89, "over_limit"), (90, "room_kept"), (104, "room_kept"))
  with_server(() => {
    ana = hire("ana", limit)
    serves(ana, "quiet")
    wait(3m)
    for chat in ["a", "b"] { serves(ana, chat) }
    _ = writes("customer", "c")

    refused = asks(ana)
    expect refused.int_at("load") == 75 and refused.int_at("kept_room") == 15
    expect refused.int_at("front.demand") == 30 and refused.text_at("reason") == reason
  })
}

test "the room that's kept follows how often the topic's customers come back" {
  with_server(() => {
    ana = hire("ana")
    serves(ana, "back", topic: "billing")
    serves(ana, "closed", topic: "hours")
    serves(ana, "gone", topic: "hours")
    wait(4m)
    _ = writes("customer", "back", topic: "billing")
    for chat in ["back", "closed"] { closes(chat) }
    wait(10m)

    learned = supervisor().get("/topics")
    expect learned.int_at("items.0.return_percent") == 55
    expect learned.int_at("items.1.return_percent") == 41

    serves(ana, "next", topic: "billing")
    wait(4m)
    expect kept_room_of("ana") == 17
  })
}

test "when a shift ends, waiting customers go to the front of the line and the rest are parked" {
  with_server(() => {
    (ana, ben) = (hire("ana"), hire("ben"))
    for chat in ["waiting", "answered"] { serves(ana, chat) }
    for chat in ["fresh", "waiting"] { _ = writes("customer", chat) }
    expect set_own_shift(ana, false).int_at("load") == 0
    expect place_of("answered") == "parked with ana"
    expect asks(ana).text_at("reason") == "off_shift"
    expect asks(ben).text_at("id") == "waiting"

    expect writes("customer", "answered").text_at("status") == "returning"
    _ = set_own_shift(ana, true)
    expect place_of("answered") == "active with ana"
  })
}

// Ana is given the chat "a", and her shift ends 30 s after it began. Returns when it began.
fn leave_unanswered(later_lines: [Duration], is_revoked: Bool = false) -> Moment {
  ana = hire("ana")
  began = Clock.now()
  _ = writes_at("customer", "a", began)
  _ = asks(ana)
  for after in later_lines { _ = writes_at("customer", "a", began + after) }

  wait_until(began + 30s)
  _ = if is_revoked { supervisor().delete("/agents/ana/key") } else { set_own_shift(ana, false) }
  wait(2s)
  began
}

test "a reply that's posted just after its agent's shift ends takes the customer out of the line" {
  (is_revoked, is_restarted) = (each(false, true), each(false, true))
  with_server(() => {
    began = leave_unanswered([], is_revoked)
    if is_restarted { _ = stop_for(1s) }

    for _ in 0..2 {
      expect writes_at("agent", "a", began + 20s).status() == 200
      expect place_of("a") == "parked with ana"
      expect count_of("/line") == 0
      expect load_of("ana") == 0
      expect delays_by_load().is_empty()
      expect count_of("/moves") == 4
    }
  })
}

test "such a reply leaves the customer in line if they wrote again after it" {
  with_server(() => {
    began = leave_unanswered([25s])
    replied = writes_at("agent", "a", began + 20s)
    expect replied.status() == 200 and replied.text_at("status") == "returning"
    expect replied.json_at("awaiting_since") == json.encode(began + 25s)
    expect delays_by_load().is_empty()
    expect writes_at("agent", "a", began + 31s).status() == 409
  })
}

test "a reply that's dated at the very end of a shift is accepted, and none after it" {
  with_server(() => {
    _ = leave_unanswered([])
    ended_at = time_of_last_move()

    // Ending it again doesn't move the end.
    _ = chat_system().put("/agents/ana/shift", `{"on_shift":false}`)
    expect writes_at("agent", "a", ended_at + 1ms).status() == 409
    expect writes_at("agent", "a", ended_at).status() == 200
  })
}

test "once a customer has come back, a reply from before the shift's end is refused again" {
  with_server(() => {
    began = leave_unanswered([])
    _ = writes_at("agent", "a", began + 20s)
    expect writes("customer", "a").text_at("status") == "returning"
    expect writes_at("agent", "a", began + 21s).status() == 409
  })
}

test "if a last reply is posted just as another agent asks, they're told what became of the chat" {
  with_server(() => {
    began = leave_unanswered([])
    ben = hire("ben")
    replies = simulate(only: [], () => tasks.map_index(2, i => {
      if i == 0 { asks(ben) } else { writes_at("agent", "a", began + 20s) }
    }))

    expect replies[1].status() == 200
    expect (replies[0].text_at("outcome"), place_of("a")) is ("assigned", "active with ben")
      | ("refused", "parked with ana")
    expect delays_by_load().is_empty()
  })
}

test "a lower limit takes no chat away, and a higher one lets a returning customer in" {
  with_server(() => {
    return_to_a_full_desk(hire("ana", limit: 90))
    for (limit, load) in [(70, 90), (106, 90), (107, 107)] {
      expect set_limit("ana", limit).int_at("load") == load
    }
  })
}

test "an agent whose key is revoked loses their chats, until they have a new key and shift" {
  with_server(() => {
    ana = hire("ana")
    serves(ana, "a")
    expect supervisor().delete("/agents/ana/key").status() == 204
    expect asks(ana).status() == 401
    expect writes("customer", "a").text_at("status") == "returning"
    expect chat_system().put("/agents/ana/shift", `{"on_shift":true}`).text_at("error") == "no_key"

    back = with_key("ana", supervisor().post("/agents/ana/key", "").text_at("key"))
    expect set_own_shift(back, true).text_at("chats.0.id") == "a"
    _ = supervisor().post("/agents/ana/key", "")
    expect asks(back).status() == 401
  })
}

test "a key can be revoked or replaced even when the disk is full" {
  (method, status) = each(("DELETE", 204), ("POST", 201))
  with_server(() => {
    ana = hire("ana")
    serves(ana, "a")
    scenarios.main_host().edit_disk(disk => { disk.free_bytes = 0 })
    expect writes("customer", "b").status() == 507

    expect supervisor().call(method, "/agents/ana/key", "").status() == status
    expect ana.get("/agents/ana").status() == 401
  })
}

test "a supervisor sees each refusal with the numbers behind it, newest first" {
  with_server(() => {
    (ana, ben) = (hire("ana", limit: 90), hire("ben"))
    for _ in 0..3 { _ = asks(ben) }
    wait(1m)
    _ = asks(ben)
    return_to_a_full_desk(ana)
    _ = asks(ana)

    _ = stop_for(0s)
    everyone = supervisor().get("/refusals")
    expect everyone.int_at("items.size") == 3
    expect everyone.text_at("items.0.agent") == "ana"
    expect everyone.text_at("items.0.reason") == "over_limit"
    expect everyone.int_at("items.0.load") == 90 and everyone.int_at("items.0.limit") == 90
    expect everyone.json_at("items.0.front") == `{"chat":"back","demand":17,"is_returning":true}`

    his = supervisor().get("/refusals?agent=ben")
    expect his.int_at("items.size") == 2
    expect his.int_at("items.0.requests") == 1 and his.int_at("items.1.requests") == 3
    expect supervisor().get("/refusals?agent=nobody").status() == 404
  })
}

// The customer writes, and the agent answers exactly `delay` later.
fn takes_to_reply(chat: Str, delay: Duration) {
  wait(150s)
  asked_at = Clock.now()
  _ = posts("customer", chat, asked_at)
  wait(delay)
  for _ in 0..2 { _ = posts("agent", chat, asked_at + delay) }
}

test "reply delays are reported by load, by agent and by hour, without the time in line" {
  with_server(() => {
    (ana, ben) = (hire("ana"), hire("ben"))
    for chat in ["b", "a", "a2"] { _ = writes("customer", chat) }
    wait(20m)
    for agent in [ben, ana] { _ = writes("agent", asks(agent).text_at("id")) }

    wait(1h)
    _ = asks(ana)
    for delay in [60s, 90s] { takes_to_reply("a", delay) }

    _ = stop_for(0s)
    report = supervisor().get("/reply-delays")
    expect report.int_at("by_load.size") == 2
    expect report.int_at("by_load.0.load_from") == 30 and report.int_at("by_load.0.replies") == 2
    expect report.int_at("by_load.0.over_a_minute") == 0

    slow = `"replies":2,"over_a_minute":1,"mean_seconds":75,"longest_seconds":90}`
    expect report.json_at("by_load.1") == `{"load_from":40,"load_to":49,` + slow
    expect report.json_at("by_active_chats.1") == `{"active_chats":2,` + slow

    for (query, band, replies) in [
      ("agent=ben", 30, 1),
      ("to=2027-03-01T10:00:00Z", 30, 2),
      ("agent=ana&from=2027-03-01T18:59:00%2B08:00", 40, 2),
    ] {
      part = supervisor().get("/reply-delays?{query}")
      expect part.int_at("by_load.size") == 1
      expect part.int_at("by_load.0.load_from") == band
        and part.int_at("by_load.0.replies") == replies
    }
  })
}

test "a reply that's posted after its chat has moved on isn't counted as the next agent's" {
  with_server(() => {
    (ana, ben) = (hire("ana"), hire("ben"))
    takes(ana, "a")
    wait(5m)
    replied_at = Clock.now()

    wait(1s)
    _ = set_own_shift(ana, false)
    expect asks(ben).text_at("id") == "a"
    expect posts("agent", "a", replied_at).status() == 200
    expect delays_by_load("agent=ben").is_empty()
    expect delays_by_load().is_empty()
  })
}

test "a report's span is widened to whole hours, and can't be empty" {
  with_server(() => {
    serves(hire("ana"), "a")
    for (from, to, rows) in [("09:30", "09:31", 1), ("08:00", "09:00", 0), ("10:00", "11:00", 0)] {
      report = supervisor().get("/reply-delays?from=2027-03-01T{from}:00Z&to=2027-03-01T{to}:00Z")
      expect report.int_at("by_load.size") == rows
    }

    empty = supervisor().get("/reply-delays?from=2027-03-01T09:00:00Z&to=2027-03-01T09:00:00Z")
    expect empty.text_at("error") == "bad_time"
  })
}

test "in the report of delays, a parked chat's kept room is load but not an active chat" {
  with_server(() => {
    ana = hire("ana")
    serves(ana, "quiet")
    wait(4m)
    serves(ana, "a")

    report = supervisor().get("/reply-delays")
    expect report.int_at("by_load.1.load_from") == 40
    expect report.int_at("by_active_chats.size") == 1
    expect report.int_at("by_active_chats.0.active_chats") == 1
  })
}

test "the feed has each of a chat's moves once, including those that nobody asked for" {
  with_server(() => {
    ana = hire("ana")
    serves(ana, "a")
    wait(1h)
    _ = writes("customer", "a")
    _ = set_own_shift(ana, false)
    _ = asks(hire("ben"))
    closes("a")

    var last_id = ""
    for (status, agent) in [
      ("new", ""),
      ("active", "ana"),
      ("parked", "ana"),
      ("active", "ana"),
      ("returning", "ana"),
      ("active", "ben"),
      ("closed", ""),
    ] {
      next = chat_system().get("/moves?limit=1&after={last_id}")
      expect next.text_at("items.0.status") == status
      if agent != "" { expect next.text_at("items.0.agent") == agent }
      last_id = next.text_at("items.0.id")
    }

    expect count_of("/moves?after={last_id}") == 0
  })
}

test "an agent may begin thirty shifts at once and then one every two minutes, and always end one" {
  with_server(() => {
    (ana, ben) = (hire("ana"), hire("ben"))
    for i in 0..=30 {
      expect set_own_shift(ana, false).status() == 200
      expect set_own_shift(ana, true).status() == if i < 30 { 200 } else { 429 }
    }

    expect set_own_shift(ben, true).status() == 200
    for _ in 0..31 {
      expect chat_system().put("/agents/ana/shift", `{"on_shift":true}`).status() == 200
    }

    for _ in 0..60 {
      expect set_own_shift(ana, false).status() == 200
      wait(2m)
      expect set_own_shift(ana, true).status() == 200
    }
  })
}

// The writes that an agent's key allows.
type AgentWrite = ask | pass_on | begin_shift | end_shift

fn repeat_writes(agent: TestClient, pattern: [AgentWrite], times: Size) {
  for _ in 0..times {
    for write in pattern {
      _ = match write {
        :ask => asks(agent)
        :pass_on => passes_on(agent, "a")
        :begin_shift => set_own_shift(agent, true)
        :end_shift => set_own_shift(agent, false)
      }
    }
  }
}

test "whatever an agent repeats in a rush, it soon adds no more moves, refusals or transfers" {
  set_time_limit(5m)
  pattern = [each(AgentWrite.all), each(AgentWrite.all), each(AgentWrite.all)]
  with_server(() => {
    ana = hire("ana")
    takes(ana, "a")
    repeat_writes(ana, pattern, times: 35)

    lists = ["/moves", "/refusals?limit=200", "/transfers"]
    sizes = lists.map(path => count_of(path))
    expect sizes.all(size => size < 200)
    repeat_writes(ana, pattern, times: 3)
    expect lists.map(path => count_of(path)) == sizes
  })
}

fn asks_with_key(agent: TestClient, key: Int) -> Reply {
  asks(agent.with_header("idempotency-key", "ask-{key}"))
}

test "whatever fails, an agent keeps the chat they were told of, and a retry gets no second one" {
  set_time_limit(5m)
  with_server(() => {
    ana = hire("ana")
    for chat in ["a", "b", "c"] { _ = writes("customer", chat) }
    replies = simulate(() => tasks.map_index(2, key => asks_with_key(ana, key)))

    for key, reply in replies {
      chat = asks_with_key(ana, key).text_at("id")
      if reply.end is :status(200) { expect reply.text_at("id") == chat }
      expect place_of(chat) == "active with ana"
    }

    expect count_of("/line") == 1
    expect count_of("/moves") == 5
  })
}

test "messages and closes count once if they're retried, and use up no idempotency key" {
  with_server(() => {
    sender = chat_system().with_header("idempotency-key", "the same")
    takes(hire("ana"), "a")
    for from in ["agent", "customer"] {
      wait(10s)
      body = message(from, Clock.now())
      first = sender.post("/chats/a/messages", body)
      expect first.status() == 200 and sender.post("/chats/a/messages", body).body == first.body
    }

    for _ in 0..2 { expect sender.post("/chats/a/close", "").status() == 204 }
    expect supervisor().get("/reply-delays").int_at("by_load.0.replies") == 1
    expect count_of("/moves") == 3
  })
}

test "a customer who writes just as their chat falls due isn't left parked" {
  early = each(2ms, 0ms, -1ms)
  with_server(() => {
    ana = hire("ana")
    takes(ana, "a")
    due = Clock.now() + 1s + 3m
    _ = writes("agent", "a")
    simulate(only: [], () => {
      wait(due - early - Clock.now() - 1s)
      _ = writes("customer", "a")
      wait(5m)
    })

    expect place_of("a") == "active with ana"
  })
}

test "a chat is still parked, but not early, if the clock is set back as it falls due" {
  step = each(30s, 10m)
  with_server(() => {
    serves(hire("ana"), "a")
    wait(179s)
    scenarios.move_clock(-step)
    wait(step - 1s)
    expect place_of("a") == "active with ana"
    wait(5s)
    expect place_of("a") == "parked with ana"
  })
}

test "if room is freed just as another agent asks, the returning customer gets exactly one of them" {
  with_server(() => {
    return_to_a_full_desk(hire("ana", limit: 90))
    ben = hire("ben")
    replies = simulate(only: [], () => tasks.map_index(2, i => {
      if i == 0 { asks(ben) } else { chat_system().post("/chats/a/close", "") }
    }))

    expect replies[1].status() == 204
    expect (replies[0].text_at("id"), place_of("back")) is ("back", "active with ben")
      | ("fresh", "active with ana")
  })
}

test "a chat goes to a named agent in one move, and keeps its wait" {
  with_server(() => {
    (ana, ben) = (hire("ana"), hire("ben"))
    for chat in ["b1", "b2"] { takes(ben, chat) }
    began = Clock.now()
    _ = writes_at("customer", "c1", began)
    _ = asks(ana)
    _ = writes("customer", "in-line")
    moves = count_of("/moves")

    wait_until(began + 40s)
    moved = transfers(ana, "c1", to: "ben")
    expect moved.status() == 200 and moved.json_at("awaiting_since") == json.encode(began)
    expect moved.text_at("status") == "active" and moved.text_at("agent") == "ben"
    expect (load_of("ana"), load_of("ben"), count_of("/moves")) == (0, 90, moves + 1)
    expect last_transfer() == "chat c1, from ana, to ben, cause agent, load 30, waited 40"
    expect supervisor().get("/transfers").json_at("items.0.at") == json.encode(time_of_last_move())
    expect delays_by_load().is_empty()

    _ = writes_at("agent", "c1", time_of_last_move() + 10s)
    report = supervisor().get("/reply-delays?agent=ben")
    expect report.int_at("by_load.0.replies") == 1 and report.int_at("by_load.0.mean_seconds") == 10
  })
}

test "a transfer that's refused changes nothing, and shows no load or limit" {
  with_server(() => {
    (ana, ben, cy, di) = (hire("ana"), hire("ben"), hire("cy"), hire("di"))
    serves(cy, "parked")
    wait(4m)
    for chat in ["b1", "b2", "b3"] { takes(ben, chat) }
    for chat in ["y1", "y2"] { takes(cy, chat) }
    _ = set_own_shift(di, false)
    takes(ana, "c1")
    _ = writes("customer", "fresh")
    closes("closed")
    moves = count_of("/moves")

    for (caller, chat, to, status, code) in [
      (ana, "c1", "ben", 409, "over_limit"),
      (ana, "c1", "cy", 409, "room_kept"),
      (ana, "c1", "di", 409, "off_shift"),
      (ana, "c1", "ana", 409, "same_agent"),
      (ana, "c1", "nobody", 404, "not_found"),
      (ben, "c1", "ben", 403, "not_allowed"),
      (chat_system(), "c1", "ben", 403, "not_allowed"),
      (ana, "fresh", "ana", 409, "not_active"),
      (cy, "parked", "ana", 409, "not_active"),
      (supervisor(), "parked", "ana", 409, "not_active"),
      (ana, "unknown", "ben", 404, "not_found"),
      (ana, "closed", "ben", 410, "closed"),
    ] {
      refused = transfers(caller, chat, to)
      expect (refused.status(), refused.text_at("error")) == (status, code)
      expect not refused.body.bytes.any(byte => byte.is_digit())
    }

    expect place_of("c1") == "active with ana"
    expect count_of("/moves") == moves
      and count_of("/refusals") == 0
      and count_of("/transfers") == 0
  })
}

test "a transfer keeps the chat's silence, and its room goes to a returning customer" {
  with_server(() => {
    (ana, _) = (hire("ana", limit: 90), hire("ben"))
    return_to_a_full_desk(ana)
    _ = writes("agent", "a")
    wait(170s)
    expect transfers(supervisor(), "a", to: "ben").status() == 200
    expect place_of("back") == "active with ana"
    wait(11s)
    expect place_of("a") == "parked with ben"
    expect load_of("ben") == 14  // 45% of its demand, since "back" stayed away too long.
  })
}

test "a supervisor sees transfers newest first, in pages, by the agent they left, after a crash" {
  with_server(() => {
    (ana, ben) = (hire("ana"), hire("ben"))
    for chat in ["a", "b"] { serves(ana, chat) }
    for (agent, chat, to) in [(ana, "a", "ben"), (ana, "b", "ben"), (ben, "a", "ana")] {
      _ = transfers(agent, chat, to)
    }

    for chat in ["a", "b"] { closes(chat) }
    _ = stop_for(24h * 400)
    expect count_of("/transfers") == 3 and count_of("/transfers?agent=ben") == 1
    expect last_transfer() == "chat a, from ben, to ana, cause agent, load 60"

    first = supervisor().get("/transfers?agent=ana&limit=1")
    second = supervisor().get("/transfers?agent=ana&cursor={first.text_at("next")}")
    expect first.text_at("items.0.chat") == "b" and second.text_at("items.0.chat") == "a"
    expect first.int_at("items.size") == 1 and second.int_at("items.size") == 1
    expect supervisor().get("/transfers?agent=nobody").status() == 404
  })
}

test "a record's wait leaves out the time in line, and is never below zero" {
  (offset, waited) = each((-10m, 5), (3s, 2), (50s, 0))
  with_server(() => {
    (ana, _) = (hire("ana"), hire("ben"))
    _ = posts("customer", "a", Clock.now() + offset)
    _ = asks(ana)
    wait(5s)
    _ = transfers(supervisor(), "a", to: "ben")
    expect last_transfer() == "chat a, from ana, to ben, cause supervisor, load 30, waited {waited}"
  })
}

test "whatever fails, a chat that has moved is in the record once, and a retry doesn't move it on" {
  set_time_limit(5m)
  with_server(() => {
    (ana, _) = (hire("ana"), hire("ben"))
    takes(ana, "a")
    sender = ana.with_header("idempotency-key", "once")
    reply = simulate(() => transfers(sender, "a", to: "ben"))

    expect (place_of("a"), count_of("/transfers")) is ("active with ben", 1)
      | ("active with ana", 0)
    if reply.end is :status(200) { expect place_of("a") == "active with ben" }
    expect transfers(sender, "a", to: "ben").status() == 200
    expect place_of("a") == "active with ben" and count_of("/transfers") == 1
  })
}

test "of two transfers at once to an agent with room for one, just one goes through" {
  with_server(() => {
    team = [hire("ana"), hire("ben"), hire("cy", limit: 70)]
    for agent in team { takes(agent, agent.name) }
    replies =
      simulate(only: [], () => tasks.map_index(2, i => transfers(team[i], team[i].name, to: "cy")))

    expect replies.map(reply => reply.status()).sorted() == [200, 409] and load_of("cy") == 60
  })
}

test "an agent can't move a chat that a supervisor has just taken from them" {
  with_server(() => {
    (ana, _, _) = (hire("ana"), hire("ben"), hire("cy"))
    takes(ana, "a")
    replies = simulate(only: [], () => tasks.map_index(2, i => {
      if i == 0 { transfers(ana, "a", to: "ben") } else { transfers(supervisor(), "a", to: "cy") }
    }))

    expect place_of("a") == "active with cy"
    expect (replies[0].status(), count_of("/moves")) is (200, 4) | (403, 3)
  })
}

test "a chat that's passed on goes to the next agent who asks, and its room is handed back" {
  with_server(() => {
    (ana, ben) = (hire("ana"), hire("ben"))
    serves(ana, "r1")
    wait(1h)
    for chat in ["c1", "c2", "c3"] { takes(ana, chat) }
    for chat in ["c2", "c3"] { _ = writes("agent", chat) }
    _ = writes("customer", "n1")
    _ = set_topic("slow", work: 62)
    expect writes("customer", "r1", topic: "slow").int_at("demand") == 30
    expect place_of("r1") == "returning with ana"

    expect passes_on(ana, "c1").status() == 200
    expect place_of("c1") == "returning with nobody" and place_of("r1") == "active with ana"
    expect load_of("ana") == 90
    expect passes_on(ana, "c1").text_at("error") == "not_active"

    closes("c2")
    expect asks(ana).text_at("reason") == "passed_on"
    logged = supervisor().get("/refusals?agent=ana")
    expect logged.text_at("items.0.reason") == "passed_on"
    expect logged.json_at("items.0.front") == `{"chat":"c1","demand":30,"is_returning":true}`
    expect asks(ben).text_at("id") == "c1"
    expect asks(ana).text_at("id") == "n1"
  })
}

test "an agent skips a chat that they passed on, for two minutes and across a restart" {
  with_server(() => {
    (ana, ben) = (hire("ana"), hire("ben"))
    takes(ana, "c1")
    takes(ben, "r2")
    _ = set_own_shift(ben, false)
    _ = passes_on(ana, "c1")
    passed_at = Clock.now()

    expect asks(ana).text_at("id") == "r2"
    expect asks(ana).text_at("reason") == "passed_on"
    _ = stop_for(1s)
    wait_until(passed_at + 119s)
    expect asks(ana).text_at("reason") == "passed_on"
    wait_until(passed_at + 121s)
    expect place_of("c1") == "returning with nobody"
    expect asks(ana).text_at("id") == "c1"
  })
}

test "however many chats an agent has passed on, they're offered the returning customer behind" {
  count = each(1..=5)
  with_server(() => {
    (ana, ben) = (hire("ana", limit: 500), hire("ben"))
    for i in 0..count { takes(ana, "c{i}") }
    takes(ben, "behind")
    _ = writes("customer", "fresh")
    for i in 0..count { _ = passes_on(ana, "c{i}") }
    expect asks(ana).text_at("front.chat") == "c0"

    _ = passes_on(ben, "behind")
    expect asks(ana).text_at("id") == "behind"
    _ = set_own_shift(ana, false)
    expect asks(ana).text_at("reason") == "off_shift"
  })
}

test "a chat that's parked when it's passed on is withheld too, until it's had another agent" {
  with_server(() => {
    (ana, ben) = (hire("ana"), hire("ben"))
    serves(ana, "a")
    _ = passes_on(ana, "a")
    takes(ana, "fresh")
    _ = writes("customer", "a")
    expect asks(ana).text_at("reason") == "passed_on"

    _ = asks(ben)
    _ = passes_on(ben, "a")
    expect asks(ana).text_at("id") == "a"
  })
}

test "an answered chat that's passed on is parked with nobody, and comes back ahead of new ones" {
  with_server(() => {
    ana = hire("ana")
    _ = set_topic("general")
    serves(ana, "a")
    expect passes_on(supervisor(), "a").status() == 200
    expect place_of("a") == "parked with nobody" and load_of("ana") == 0
    expect last_transfer() == "chat a, from ana, cause supervisor, load 30"
    expect supervisor().get("/moves").text_at("items.2.status") == "parked"

    _ = writes("customer", "fresh")
    wait(10m)
    _ = writes("customer", "a")
    expect place_of("a") == "returning with nobody"
    expect supervisor().get("/line").text_at("items.0.id") == "a"
    expect supervisor().get("/topics").int_at("items.0.return_percent") == 50
    expect asks(ana).text_at("id") == "a"
  })
}

test "a chat is passed on if `to` is left out or null, and not if it's mistyped" {
  (body, status) = each(("", 200), (`{"to":null}`, 200), (`{"to":""}`, 400), (`{"too":"ben"}`, 400))
  with_server(() => {
    ana = hire("ana")
    takes(ana, "a")
    expect ana.post("/chats/a/transfer", body).status() == status
    expect place_of("a") == if status == 200 { "returning with nobody" } else { "active with ana" }
  })
}

test "a last reply is accepted up to the passing on, and the chat still has no agent" {
  with_server(() => {
    ana = hire("ana")
    takes(ana, "a")
    asked_again_at = Clock.now() + 5s
    _ = writes_at("customer", "a", asked_again_at)
    wait(5s)
    _ = passes_on(ana, "a")
    passed_at = time_of_last_move()
    _ = stop_for(1s)

    expect writes_at("agent", "a", passed_at + 1ms).status() == 409
    expect writes_at("agent", "a", asked_again_at - 1s).status() == 200
    expect place_of("a") == "returning with nobody"
    expect writes_at("agent", "a", passed_at).status() == 200
    expect place_of("a") == "parked with nobody" and count_of("/line") == 0
    expect delays_by_load().is_empty()

    _ = writes("customer", "a")
    expect writes_at("agent", "a", passed_at).status() == 409
  })
}

// The timer takes up to a second to notice a chat that a change has made due at once.
const timer_lag = 1.1s

test "a chat that goes unanswered is passed on by itself, and takes a last reply" {
  with_server(() => {
    _ = set_topic("general", answer_within: 10)
    wait_out_start()
    ana = hire("ana")
    began = Clock.now()
    _ = writes_at("customer", "a", began)
    wait_until(began + 15s)
    _ = asks(ana)
    _ = writes_at("customer", "a", began + 20s)

    expect_move("a", at: began + 25s, to: "returning with nobody")
    expect awaiting_since("a") == began
    expect last_transfer() == "chat a, from ana, cause unanswered, load 30, waited 10"
    expect ana.get("/agents/ana").json_at("on_shift") == "true"
    expect asks(ana).text_at("reason") == "passed_on"

    wait_until(began + 27s)
    expect writes_at("agent", "a", began + 26s).status() == 409
    expect writes_at("agent", "a", began + 24s).status() == 200
    expect place_of("a") == "parked with nobody"
    expect delays_by_load().is_empty()
  })
}

test "the time to answer runs from when a message is posted, and only if the topic has one" {
  with_server(() => {
    _ = set_topic("general", answer_within: 10)
    wait_out_start()
    ana = hire("ana")
    serves(ana, "a")
    serves(ana, "b", topic: "patient")
    wait(2m)

    now = Clock.now()
    _ = writes_at("customer", "a", now - 1m)
    _ = writes_at("customer", "b", now - 1m, "patient")
    expect_move("a", at: now + 10s, to: "returning with nobody")
    wait(1h)
    expect place_of("b") == "active with ana"
  })
}

test "a topic's time to answer is from 10 s to a day, and leaving it out ends it" {
  with_server(() => {
    for (seconds, status) in [(9, 400), (86_401, 400), (10, 200), (86_400, 200)] {
      _ = set_topic("a", answer_within: seconds, status: status)
    }

    expect supervisor().get("/topics").int_at("items.0.answer_within_seconds") == 86_400
    _ = set_topic("a")
    expect not supervisor().get("/topics").contains("answer_within_seconds")
  })
}

test "a topic's new time to answer applies from a chat's next message, to the wait so far" {
  with_server(() => {
    takes(hire("ana"), "a")
    _ = set_topic("general", answer_within: 10)
    wait_out_start()
    expect place_of("a") == "active with ana"
    _ = writes("customer", "a")
    wait(timer_lag)
    expect place_of("a") == "returning with nobody"
  })
}

test "a transfer or a reply to part of the wait restarts the time to answer, and a repeat doesn't" {
  with_server(() => {
    _ = set_topic("general", answer_within: 10)
    wait_out_start()
    (_, ben) = (hire("ana"), hire("ben"))
    takes(ben, "a")
    began = Clock.now()
    _ = writes_at("customer", "a", began + 8s)
    _ = transfers(ben, "a", to: "ana")

    for after in [16s, 20s] {
      wait_until(began + after)
      expect writes_at("agent", "a", began + 5s).text_at("status") == "active"
    }

    _ = writes_at("customer", "a", began + 6s)
    expect_move("a", at: began + 26s, to: "returning with nobody")
  })
}

test "after a start, passing on is put off for as long as parking is" {
  with_server(() => {
    _ = set_topic("general", park_after: 20, answer_within: 10)
    wait_out_start()
    ana = hire("ana")
    for chat in ["first", "second"] { takes(ana, chat) }
    started = stop_for(15s)
    wait(5s)
    expect writes_at("agent", "first", started - 10s).status() == 200

    expect_move("second", at: started + 20s, to: "returning with nobody")
    expect place_of("first") == "active with ana" and count_of("/transfers") == 1
  })
}

test "the room that an unanswered chat frees goes to a returning customer" {
  with_server(() => {
    return_to_a_full_desk(hire("ana", limit: 90))
    _ = set_topic("general", answer_within: 10)
    wait_out_start()
    _ = writes("customer", "a")
    wait(timer_lag)
    expect place_of("a") == "returning with nobody" and place_of("back") == "active with ana"
  })
}

test "a reply that's posted just as its time is up is accepted, and counted or recorded once" {
  early = each(2ms, 0ms, -1ms)
  with_server(() => {
    _ = set_topic("general", answer_within: 10)
    wait_out_start()
    takes(hire("ana"), "a")
    due = time_of_last_move() + 10s
    simulate(only: [], () => {
      wait_until(due - early)
      expect writes_at("agent", "a", due - 1s).status() == 200
      wait(1m)
    })

    replies = delays_by_load().size
    expect (place_of("a"), replies, count_of("/transfers")) is ("active with ana", 1, 0)
      | ("parked with nobody", 0, 1)
  })
}

test "a topic's `urgent` is true or false, outlasts a crash, and is false if it's left out" {
  with_server(() => {
    _ = set_topic("fraud", urgent: true)
    for wrong in [`"yes"`, "1", "null"] {
      body = `{"work_seconds":5,"park_after_seconds":10,"urgent":` + wrong + "}"
      expect supervisor().put("/topics/fraud", body).status() == 400
    }

    _ = stop_for(1s)
    topics = supervisor().get("/topics")
    expect topics.json_at("items.0.urgent") == "true"
      and topics.int_at("items.0.work_seconds") == 30

    _ = set_topic("fraud")
    expect supervisor().get("/topics").json_at("items.0.urgent") == "false"
  })
}

test "a chat has `urgent` wherever it's shown in full, and a move, refusal or transfer doesn't" {
  urgent = each(true, false)
  with_server(() => {
    _ = set_topic("fraud", urgent: urgent)
    (ana, ben) = (hire("ana"), hire("ben"))
    _ = set_own_shift(ben, false)
    shown = [
      writes("customer", "a", "fraud").json_at("urgent"),
      supervisor().get("/chats/a").json_at("urgent"),
      supervisor().get("/line").json_at("items.0.urgent"),
      asks(ana).json_at("urgent"),
      ana.get("/agents/ana").json_at("chats.0.urgent"),
      supervisor().get("/agents").json_at("items.0.chats.0.urgent"),
      passes_on(ana, "a").json_at("urgent"),
    ]

    expect shown.all(value => value == "{urgent}")
    expect asks(ben).json_at("front") == `{"chat":"a","demand":30,"is_returning":true}`
    for list in ["/moves", "/refusals", "/transfers"] {
      expect count_of(list) > 0 and not supervisor().get(list).contains("urgent")
    }
  })
}

test "urgent customers go first, by their wait and then by id, in pages and after a restart" {
  with_server(() => {
    _ = set_topic("fraud", urgent: true)
    began = Clock.now()
    for (chat, after) in [("n1", 0s), ("n2", 10s)] {
      _ = writes_at("customer", chat, began + after, "billing")
    }

    for (chat, after) in [("u2", 60s), ("u3", 90s), ("u1", 90s)] {
      _ = writes_at("customer", chat, began + after, "fraud")
    }

    for page_size in [50, 2] { expect whole_line(page_size) == "u2! u1! u3! n1 n2" }
    _ = stop_for(1s)
    for page_size in [50, 2] { expect whole_line(page_size) == "u2! u1! u3! n1 n2" }

    ana = hire("ana")
    for chat in ["u2", "u1", "u3"] { expect asks(ana).text_at("id") == chat }
    expect asks(hire("ben")).text_at("id") == "n1"
  })
}

test "an agent who can't fit the urgent chat at the front isn't offered a lighter one" {
  with_server(() => {
    _ = set_topic("outage", work: 70, urgent: true)
    ana = hire("ana")
    for chat in ["a", "b"] { takes(ana, chat) }
    _ = writes("customer", "n1", "billing")
    expect writes("customer", "o1", "outage").int_at("demand") == 50

    refused = asks(ana)
    expect refused.text_at("reason") == "over_limit" and refused.text_at("front.chat") == "o1"
    for chat in ["a", "b"] { expect place_of(chat) == "active with ana" }
    expect asks(hire("ben")).text_at("id") == "o1"
    expect asks(ana).text_at("id") == "n1"
  })
}

test "a chat takes its new topic's urgency, keeps its demand and its wait, and adds no move" {
  with_server(() => {
    _ = set_topic("fraud", urgent: true)
    began = Clock.now()
    _ = writes_at("customer", "n1", began, "billing")
    _ = writes_at("customer", "n2", began + 10s, "billing")
    moves = supervisor().get("/moves").body

    for (after, topic, line) in [(20s, "fraud", "n2! n1"), (25s, "billing", "n1 n2")] {
      shown = writes_at("customer", "n2", began + after, topic)
      expect whole_line() == line and shown.int_at("demand") == 30
      expect time.parse(shown.text_at("awaiting_since")) == began + 10s
    }

    expect supervisor().get("/moves").body == moves
  })
}

test "a topic's new urgency applies from a chat's next message, even across a restart" {
  restarts = each(false, true)
  with_server(() => {
    for chat in ["n1", "n2"] { _ = writes("customer", chat, "billing") }
    _ = set_topic("billing", urgent: true)
    if restarts { _ = stop_for(1s) }
    expect supervisor().get("/topics").json_at("items.0.urgent") == "true"
    expect whole_line() == "n1 n2"
    _ = writes("customer", "n2", "billing")
    expect whole_line() == "n2! n1"

    ordinary = set_topic("billing")
    if restarts { _ = stop_for(1s) }
    expect ordinary.json_at("urgent") == "false" and whole_line() == "n2! n1"
    _ = writes("customer", "n2", "billing")
    expect whole_line() == "n1 n2"
  })
}

test "room for just one of two returning customers goes to the urgent one" {
  with_server(() => {
    _ = set_topic("billing", work: 70, urgent: false)
    _ = set_topic("fraud", work: 70, urgent: true)
    ana = hire("ana")
    takes(ana, "r1", "billing")
    takes(ana, "r2", "fraud")
    _ = set_own_shift(ana, false)
    expect whole_line() == "r2! r1"

    _ = set_limit("ana", 70)
    expect set_own_shift(ana, true).int_at("load") == 50
    expect place_of("r2") == "active with ana" and whole_line() == "r1"
  })
}

test "a new urgent customer waits for an ordinary returning one, even one who is withheld" {
  with_server(() => {
    _ = set_topic("fraud", urgent: true)
    (ana, ben) = (hire("ana"), hire("ben"))
    takes(ana, "back")
    for (chat, topic) in [("fresh", "billing"), ("stolen", "fraud")] {
      _ = writes("customer", chat, topic)
    }

    _ = passes_on(ana, "back")
    expect whole_line() == "back stolen! fresh"
    expect asks(ana).text_at("reason") == "passed_on"
    for chat in ["back", "stolen", "fresh"] { expect asks(ben).text_at("id") == chat }
  })
}

test "an urgent chat is withheld from the agent who passed it on, like any other" {
  with_server(() => {
    _ = set_topic("fraud", urgent: true)
    (ana, ben) = (hire("ana"), hire("ben"))
    takes(ben, "ordinary")
    takes(ana, "skipped", "fraud")
    takes(ben, "later", "fraud")
    _ = set_own_shift(ben, false)
    _ = passes_on(ana, "skipped")

    expect whole_line() == "skipped! later! ordinary"
    for chat in ["later", "ordinary"] { expect asks(ana).text_at("id") == chat }
    expect asks(ana).text_at("reason") == "passed_on"
  })
}

test "a returning customer who fits their agent is handed back, though an urgent one doesn't fit" {
  with_server(() => {
    _ = set_topic("outage", work: 70, urgent: true)
    ana = hire("ana", limit: 130)
    for chat in ["heavy1", "heavy2"] { takes(ana, chat, "outage") }
    takes(ana, "light")
    _ = set_own_shift(ana, false)
    _ = set_limit("ana", 80)

    expect set_own_shift(ana, true).int_at("load") == 80
    expect place_of("light") == "active with ana" and whole_line() == "heavy2!"
  })
}

test "an urgent customer takes neither an agent's chat nor the room that's kept for another" {
  with_server(() => {
    _ = set_topic("fraud", urgent: true)
    ana = hire("ana", limit: 90)
    serves(ana, "stolen", "fraud")
    wait(1h)
    serves(ana, "quiet")
    wait(4m)
    for chat in ["a", "b"] { takes(ana, chat) }

    expect writes("customer", "stolen", "fraud").text_at("status") == "returning"
    expect asks(ana).text_at("reason") == "room_kept"
    _ = writes("customer", "quiet")
    for chat in ["a", "b", "quiet"] { expect place_of(chat) == "active with ana" }
    expect whole_line() == "stolen!"
  })
}

test "a chat that turns urgent just as an agent asks is either theirs or at the front" {
  with_server(() => {
    _ = set_topic("fraud", urgent: true)
    ana = hire("ana")
    for chat in ["n1", "n2", "n3"] { _ = writes("customer", chat) }
    at = Clock.now()
    replies = simulate(only: [], () => tasks.map_index(2, i => {
      if i == 0 { asks(ana) } else { posts("customer", "n3", at, "fraud") }
    }))

    expect replies[1].status() == 200
    expect (replies[0].text_at("id"), whole_line()) is ("n3", "n1 n2") | ("n1", "n3! n2")
  })
}

test "a customer whose topic isn't a valid id is heard as if they'd named none" {
  with_server(() => {
    _ = set_topic("billing", park_after: 10)
    wait_out_start()
    serves(hire("ana"), "a", topic: "billing")
    expect writes("customer", "a", "card stolen").status() == 200
    wait(15s)
    expect place_of("a") == "active with ana"
    expect topic_of("a") == "billing"

    for (chat, topic) in [("n1", "contraseña"), ("n2", ""), ("n3", "a".repeat(101))] {
      expect writes("customer", chat, topic).text_at("topic") == "general"
    }

    expect whole_line() == "n1 n2 n3"
    numbered = json.object().put("from", "customer").put("at", Clock.now()).put("topic", 7)
    expect chat_system().post("/chats/n4/messages", numbered.finish()).status() == 400
    expect supervisor().post("/agents", `{"id":"peña"}`).status() == 400
  })
}

// This is README.md's rule for an id.
fn is_valid_id(text: Str) -> Bool {
  1 <= text.size <= 100
    and text[0] != '.'
    and text.bytes.all(c => c is 'a'..='z' | 'A'..='Z' | '0'..='9' | '-' | '_' | '.' | '@')
}

test "whatever text its topic is, a message counts, and it names a topic just if that's an id" (
  topic: Text,
  is_from_agent: Bool,
) {
  with_server(() => {
    takes(hire("ana"), "a", topic: "billing")
    if not is_from_agent { _ = writes("agent", "a", "billing") }
    overtaken_at = Clock.now()

    heard = writes(if is_from_agent { "agent" } else { "customer" }, "a", topic)
    expect heard.status() == 200
    expect (json.parse(heard.body).at("awaiting_since").opt_text() is none) == is_from_agent
    expect heard.text_at("topic") == if is_valid_id(topic) { topic } else { "billing" }

    late = writes_at("agent", "a", overtaken_at, "refund")
    expect late.text_at("topic") == if is_valid_id(topic) { topic } else { "refund" }
  })
}

// The two sides write every 3 s in turn, and one side's messages are posted 4 s after their dates.
fn has_frantic_chat(agent: TestClient, late_side: Str) {
  began = begins_chat(agent)
  var schedule = List<(Duration, Text, Duration)>()
  for turn in 1..16 {
    sender: Text = if turn % 2 == 1 { "agent" } else { "customer" }
    schedule.push((3s * turn + (if sender == late_side { 4s } else { 0s }), sender, 3s * turn))
  }

  for (posted, sender, dated) in schedule.sorted() {
    wait_until(began + posted)
    writes_each(began, [(sender, dated)])
  }
}

test "a frantic chat weighs as much if either side's messages are posted late" {
  late_side = each("neither", "agent", "customer")
  with_server(() => {
    ana = hire("ana")
    has_frantic_chat(ana, late_side)
    expect demand_of("a") == 70

    for chat in ["n1", "n2", "n3"] { _ = writes("customer", chat) }
    expect asks(ana).text_at("id") == "n1"
    expect asks(ana).text_at("reason") == "over_limit"
  })
}

test "a reply that's posted late can lower a chat's demand" {
  with_server(() => {
    began = begins_chat(hire("ana"))
    writes_each(began, [("customer", 160s)])
    expect demand_of("a") == 30
    writes_each(began, [("agent", 10s)])
    expect demand_of("a") == 24 and awaiting_since("a") == began + 160s
  })
}

test "if both sides write at the same time, the customer's goes first, whichever is posted first" {
  (first, second) = each(("customer", "agent"), ("agent", "customer"))
  with_server(() => {
    began = begins_chat(hire("ana"))
    writes_each(began, [("agent", 10s), (first, 40s), (second, 40s)])
    expect demand_of("a") == 35 and awaiting_since("a") == began + 40s
  })
}

test "the time to answer goes on where it stopped when a chat is handed back after a break" {
  with_server(() => {
    _ = set_topic("general", answer_within: 10)
    wait_out_start()
    ana = hire("ana")
    began = begins_chat(ana)
    takes_break(ana, began + 7s, began + 9s)
    expect_move("a", at: began + 12s, to: "returning with nobody")
    expect last_transfer() == "chat a, from ana, cause unanswered, load 30, waited 10"
  })
}

test "another agent who gets the chat during that break starts afresh" {
  with_server(() => {
    _ = set_topic("general", answer_within: 10)
    wait_out_start()
    (ana, ben) = (hire("ana"), hire("ben"))
    began = begins_chat(ana)
    wait_until(began + 7s)
    _ = set_own_shift(ana, false)
    wait_until(began + 8s)
    expect asks(ben).text_at("id") == "a"

    expect_move("a", at: began + 18s, to: "returning with nobody", from: "active with ben")
    expect last_transfer() == "chat a, from ben, cause unanswered, load 30, waited 10"
  })
}

test "a reply's delay has the wait from before each break, even across a restart" {
  restarts = each(false, true)
  with_server(() => {
    ana = hire("ana")
    began = begins_chat(ana)
    takes_break(ana, began + 7s, began + 9s)
    wait_until(began + 16s)
    _ = set_own_shift(ana, false)
    if restarts { _ = stop_for(1s) }
    wait_until(began + 18s)
    _ = set_own_shift(ana, true)

    writes_each(began, [("agent", 25s)])
    expect delays_by_load() == ["30: 1 replies, 0 over a minute, mean 21, longest 21"]
  })
}

test "the report has a prompt reply's delay, though a later line was posted first" {
  asks_again = each(false, true)
  with_server(() => {
    began = begins_chat(hire("ana"))
    if asks_again { writes_each(began, [("customer", 20s)]) }
    writes_each(began, [("agent", 65s)])
    _ = stop_for(1s)

    expected = if asks_again {
      "30: 2 replies, 0 over a minute, mean 25, longest 45"
    } else {
      "30: 1 replies, 0 over a minute, mean 5, longest 5"
    }

    for after in [5s, 65s, 5s] {
      writes_each(began, [("agent", after)])
      for query in ["", "agent=ana"] { expect delays_by_load(query) == [expected] }
      expect demand_of("a") == if asks_again { 37 } else { 30 }
    }
  })
}

test "the report has each of a frantic chat's replies, if either side's are posted late" {
  late_side = each("neither", "agent", "customer")
  with_server(() => {
    has_frantic_chat(hire("ana"), late_side)
    report = supervisor().get("/reply-delays")
    expect report.json_at("by_active_chats")
      == `[{"active_chats":1,"replies":8,"over_a_minute":0,"mean_seconds":3,"longest_seconds":3}]`
  })
}

test "a corrected delay stays where it was filed, and one that comes to light is filed anew" {
  with_server(() => {
    ana = hire("ana")
    began = begins_chat(ana)
    writes_each(began, [("agent", 65s), ("agent", 100s)])
    takes(ana, "b")
    writes_each(began, [("agent", 5s), ("customer", 90s)])
    expect delays_by_load() == [
      "30: 1 replies, 0 over a minute, mean 5, longest 5",
      "60: 1 replies, 0 over a minute, mean 10, longest 10",
    ]
  })
}

test "when the longest delay is corrected, the next longest takes its place, whoever's it is" {
  with_server(() => {
    (ana, ben) = (hire("ana"), hire("ben"))
    began = begins_chat(ana)
    takes(ben, "b")
    _ = writes_at("agent", "b", time_of_last_move() + 25s)
    closes("b")

    writes_each(began, [("agent", 65s), ("agent", 5s)])
    expect delays_by_load() == ["30: 2 replies, 0 over a minute, mean 15, longest 25"]
    expect delays_by_load("agent=ana") == ["30: 1 replies, 0 over a minute, mean 5, longest 5"]
  })
}

test "a late message that's dated before the assignment corrects no delay, then or afterward" {
  with_server(() => {
    _ = writes("customer", "a")
    wait(20s)
    _ = asks(hire("ana"))
    began = time_of_last_move()
    writes_each(began, [("agent", 30s), ("agent", -10s), ("customer", -5s), ("agent", 40s)])
    expect delays_by_load() == ["30: 1 replies, 0 over a minute, mean 30, longest 30"]
    writes_each(began, [("agent", 20s)])
    expect delays_by_load() == ["30: 1 replies, 0 over a minute, mean 20, longest 20"]
  })
}

test "a corrected delay keeps the wait from before a break" {
  with_server(() => {
    ana = hire("ana")
    began = begins_chat(ana)
    takes_break(ana, began + 7s, began + 9s)
    writes_each(began, [("agent", 65s), ("agent", 15s)])
    expect delays_by_load() == ["30: 1 replies, 0 over a minute, mean 13, longest 13"]
  })
}

test "messages that race each other give the same demand and delays" {
  with_server(() => {
    began = begins_chat(hire("ana"))
    wait(70s)
    racing: List<(Text, Duration)> = [("agent", 65s), ("customer", 20s), ("agent", 5s)]
    _ = simulate(only: [], () => tasks.map_index(3, i => {
      expect writes_at(racing[i].0, "a", began + racing[i].1).status() == 200
    }))

    expect delays_by_load() == ["30: 2 replies, 0 over a minute, mean 25, longest 45"]
    expect demand_of("a") == 37
  })
}

test "a retry of a tied message doesn't take a chat's urgency away, even across a restart" {
  with_server(() => {
    _ = set_topic("fraud", urgent: true)
    _ = writes("customer", "a")
    at = Clock.now() + 1s
    for topic in ["billing", "fraud"] { _ = writes_at("customer", "b", at, topic) }
    expect whole_line() == "b! a"

    _ = stop_for(1s)
    expect writes_at("customer", "b", at, "billing").text_at("topic") == "fraud"
    expect whole_line() == "b! a"

    // The repeat still takes up the current topic's new settings.
    _ = set_topic("fraud", work: 70, urgent: true)
    expect writes_at("customer", "b", at, "billing").int_at("demand") == 50

    _ = writes_at("customer", "b", at + 1s, "billing")
    expect whole_line() == "a b"
  })
}

// The access test calls whoever is kept apart a customer. Here that's an agent.
fn set_up_agent(name: Str) -> Customer {
  agent = hire(name, limit: 70)
  _ = asks(agent)
  _ = set_topic("quick", park_after: 10, answer_within: 10)
  for chat in ["{name}-done", "{name}-open"] { serves(agent, chat, topic: "quick") }
  _ = hire("{name}-mate")
  expect transfers(agent, "{name}-done", to: "{name}-mate").status() == 200
  closes("{name}-done")
  _ = set_own_shift(agent, true)

  Customer {
    people: [agent],
    staff: [supervisor(), chat_system()],
    staff_only: [
      "/* except /healthz /agents/:id /agents/:id/next /agents/:id/shift /chats/:id/transfer",
    ],
  }
}

test "each route keeps agents apart" {
  set_time_limit(5m)
  access_test.run(with_server, set_up_agent)
}

test "no sequence of requests breaks a rule" (seed: request_search.Seed) {
  request_search.run(with_server, seed, set_up_agent)
}

test "each route is open to just the roles that README.md gives" {
  with_server(() => {
    callers = [hire("ana"), hire("ben"), chat_system(), supervisor()]
    for (method, path, allowed) in [
      ("POST", "/chats/a/messages", "chat"),
      ("POST", "/chats/a/close", "chat"),
      ("POST", "/chats/a/transfer", "ana ben sol"),  // Whose chat it is comes later.
      ("GET", "/chats/a", "chat sol"),
      ("GET", "/line", "chat sol"),
      ("GET", "/moves", "chat sol"),
      ("GET", "/agents", "chat sol"),
      ("GET", "/agents/ana", "ana chat sol"),
      ("PUT", "/agents/ana/shift", "ana chat sol"),
      ("POST", "/agents/ana/next", "ana"),
      ("POST", "/agents", "sol"),
      ("PUT", "/agents/ana/limit", "sol"),
      ("POST", "/agents/cy/key", "sol"),
      ("DELETE", "/agents/cy/key", "sol"),
      ("PUT", "/topics/a", "sol"),
      ("GET", "/topics", "sol"),
      ("GET", "/refusals", "sol"),
      ("GET", "/transfers", "sol"),
      ("GET", "/reply-delays", "sol"),
    ] {
      admitted = callers.filter(caller => caller.call(method, path, "").status() != 403)
      expect (path, admitted.map(caller => caller.name).join(" ")) == (path, allowed)
      expect anonymous().call(method, path, "").status() == 401
    }
  })
}

test "no reply to anyone else depends on an agent's key" {
  set_time_limit(5m)
  two_worlds.run(with_server, worlds => {
    (ana, ben) = (hire("ana"), hire("ben"))
    serves(ana, "a")
    _ = worlds.secretly(
      owner: ana,
      outsiders: [ben, chat_system(), supervisor(), anonymous()],
      () => supervisor().post("/agents/ana/key", ""),
    )

    _ = supervisor().post("/agents", `{"id":"ana"}`)
    takes(ben, "b")
    expect transfers(ben, "b", to: "ana").status() == 200
  })
}

test "an agent learns nothing of another's limit, load or refusals" {
  set_time_limit(5m)
  two_worlds.run(with_server, worlds => {
    (ana, ben) = (hire("ana"), hire("ben"))
    serves(ana, "a")
    _ = worlds.secretly(owner: ana, outsiders: [ben, anonymous()], () => {
      _ = set_limit("ana", 70)
      _ = writes("customer", "a")
      asks(ana)
    })

    _ = asks(ben)
  })
}

test "a refused transfer says nothing more of that agent's limit or load" {
  set_time_limit(5m)
  two_worlds.run(with_server, worlds => {
    (ana, ben) = (hire("ana"), hire("ben"))
    for chat in ["a1", "a2", "a3"] { takes(ana, chat) }
    takes(ben, "b")
    _ = worlds.secretly(owner: ana, outsiders: [ben, anonymous()], () => {
      _ = set_topic("router", work: 70, park_after: 600)
      _ = writes("customer", "a3", topic: "router")
      set_limit("ana", 70)
    })

    expect transfers(ben, "b", to: "ana").text_at("error") == "over_limit"
  })
}

test "a key is never saved or logged, and a repeated request doesn't show it again" {
  (path, body) = each(("/agents", `{"id":"ben"}`), ("/agents/ana/key", ""))
  with_server(() => {
    _ = hire("ana")
    since = checkpoint()
    sol = supervisor().with_header("idempotency-key", "once")
    key = sol.post(path, body).text_at("key")
    expect with_key("holder", key).get("/line").status() == 403
    expect not sol.post(path, body).contains(key)
    expect count_writes_containing(key) == 0 and since.places_reached(key).is_empty()
  })
}

test "a request that's still arriving when its key is replaced changes nothing" {
  // The library itself refuses the slower one. The quicker gets as far as `check_caller`.
  (sending_time, status) = each((400ms, 401), (10s, 503))
  with_server(() => {
    ana = hire("ana")
    replies = tasks.map_index(2, i => {
      if i == 0 {
        return ana.with_slow_body(sending_time).put("/agents/ana/shift", `{"on_shift":false}`)
      }

      wait(sending_time / 2)
      supervisor().post("/agents/ana/key", "")
    })

    expect replies.map(reply => reply.status()) == [status, 201]
    expect supervisor().get("/agents/ana").json_at("on_shift") == "true"
  })
}

test "the server won't start if the chat system shares a supervisor's name or token" {
  shared_pair = each("sol:chat-system-token-for-tests", "chat:supervisor-token-for-tests")
  given: List<Text> = [token_settings[0], "CHAT_SYSTEM_TOKENS={shared_pair}"]
  scenarios.run(main, autostart: false, settings: given, () => {
    since = checkpoint()
    start([])
    wait(1s)
    expect since.exit_codes() == [2]
  })
}
