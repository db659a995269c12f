// How a message that's posted late corrects its chat's demand and delays.
import tasks
import server/scenarios { TestClient, wait }
import ./helpers {
  asks, awaiting_since, begins_chat, closes, delays_by_load, demand_of, hire, kept_room_of,
  place_of, posts, set_topic, stop_for, supervisor, takes, takes_break, time_of_last_move,
  wait_out_start, wait_until, with_server, writes, writes_at, writes_each,
}

with scenarios

// The two sides write every 3 s in turn, and one side's messages are posted 4 s after their dates.
fn has_frantic_chat(agent: TestClient, late_side: Str) {
  began = begins_chat(agent)
  var schedule = List<(Duration, Text, Duration)>()
  for turn in 1..16 {
    sender: Text = if turn % 2 == 1 { "agent" } else { "customer" }
    schedule.push((3s * turn + (if sender == late_side { 4s } else { 0s }), sender, 3s * turn))
  }

  for (posted, sender, dated) in schedule.sorted() {
    wait_until(began + posted)
    writes_each(began, [(sender, dated)])
  }
}

test "a frantic chat weighs as much if either side's messages are posted late" {
  late_side = each("neither", "agent", "customer")
  with_server(() => {
    ana = hire("ana")
    has_frantic_chat(ana, late_side)
    expect demand_of("a") == 70

    for chat in ["n1", "n2", "n3"] { _ = writes("customer", chat) }
    expect asks(ana).text_at("id") == "n1"
    expect asks(ana).text_at("reason") == "over_limit"
  })
}

test "a reply that's posted late can lower a chat's demand" {
  with_server(() => {
    began = begins_chat(hire("ana"))
    writes_each(began, [("customer", 160s)])
    expect demand_of("a") == 30
    writes_each(began, [("agent", 10s)])
    expect demand_of("a") == 24 and awaiting_since("a") == began + 160s
  })
}

test "a late message to a parked chat changes its demand, but not its kept room or the report" {
  are_dated_ahead = each(true, false)
  with_server(() => {
    _ = set_topic("general", park_after: 10)
    wait_out_start()
    began = begins_chat(hire("ana"))
    for after in [10s, 30s] {
      if not are_dated_ahead { wait_until(began + after) }
      expect posts("agent", "a", began + after).status() == 200
    }

    wait(11s)
    expect place_of("a") == "parked with ana" and kept_room_of("ana") == 15
    writes_each(began, [("customer", 20s)])
    expect place_of("a") == "parked with ana" and kept_room_of("ana") == 15
    expect demand_of("a") == 38
    expect delays_by_load() == ["30: 1 replies, 0 over a minute, mean 10, longest 10"]
  })
}

test "if both sides write at the same time, the customer's goes first, whichever is posted first" {
  (first, second) = each(("customer", "agent"), ("agent", "customer"))
  with_server(() => {
    began = begins_chat(hire("ana"))
    writes_each(began, [("agent", 10s), (first, 40s), (second, 40s)])
    expect demand_of("a") == 35 and awaiting_since("a") == began + 40s
  })
}

test "the report has a prompt reply's delay, though a later line was posted first" {
  asks_again = each(false, true)
  with_server(() => {
    began = begins_chat(hire("ana"))
    if asks_again { writes_each(began, [("customer", 20s)]) }
    writes_each(began, [("agent", 65s)])
    _ = stop_for(1s)

    expected = if asks_again {
      "30: 2 replies, 0 over a minute, mean 25, longest 45"
    } else {
      "30: 1 replies, 0 over a minute, mean 5, longest 5"
    }

    for after in [5s, 65s, 5s] {
      writes_each(began, [("agent", after)])
      for query in ["", "agent=ana"] { expect delays_by_load(query) == [expected] }
      expect demand_of("a") == if asks_again { 37 } else { 30 }
    }
  })
}

test "the report has each of a frantic chat's replies, if either side's are posted late" {
  late_side = each("neither", "agent", "customer")
  with_server(() => {
    has_frantic_chat(hire("ana"), late_side)
    report = supervisor().get("/reply-delays")
    expect report.json_at("by_active_chats")
      == `[{"active_chats":1,"replies":8,"over_a_minute":0,"mean_seconds":3,"longest_seconds":3}]`
  })
}

test "a corrected delay stays where it was filed, and one that comes to light is filed anew" {
  with_server(() => {
    ana = hire("ana")
    began = begins_chat(ana)
    writes_each(began, [("agent", 65s), ("agent", 100s)])
    takes(ana, "b")
    writes_each(began, [("agent", 5s), ("customer", 90s)])
    expect delays_by_load() == [
      "30: 1 replies, 0 over a minute, mean 5, longest 5",
      "60: 1 replies, 0 over a minute, mean 10, longest 10",
    ]
  })
}

test "if a late reply splits a wait, the later reply keeps its place and the late one is filed anew" {
  with_server(() => {
    wait_out_start()
    ana = hire("ana")
    began = begins_chat(ana)
    writes_each(began, [("customer", 20s), ("agent", 65s)])
    takes(ana, "b")
    writes_each(began, [("agent", 5s)])
    expect delays_by_load() == [
      "30: 1 replies, 0 over a minute, mean 45, longest 45",
      "60: 1 replies, 0 over a minute, mean 5, longest 5",
    ]
  })
}

test "when the longest delay is corrected, the next longest takes its place, whoever's it is" {
  with_server(() => {
    (ana, ben) = (hire("ana"), hire("ben"))
    began = begins_chat(ana)
    takes(ben, "b")
    _ = writes_at("agent", "b", time_of_last_move() + 25s)
    closes("b")

    writes_each(began, [("agent", 65s), ("agent", 5s)])
    expect delays_by_load() == ["30: 2 replies, 0 over a minute, mean 15, longest 25"]
    expect delays_by_load("agent=ana") == ["30: 1 replies, 0 over a minute, mean 5, longest 5"]
  })
}

test "a late message that's dated before the assignment corrects no delay, then or afterward" {
  with_server(() => {
    _ = writes("customer", "a")
    wait(20s)
    _ = asks(hire("ana"))
    began = time_of_last_move()
    writes_each(began, [("agent", 30s), ("agent", -10s), ("customer", -5s), ("agent", 40s)])
    expect delays_by_load() == ["30: 1 replies, 0 over a minute, mean 30, longest 30"]
    writes_each(began, [("agent", 20s)])
    expect delays_by_load() == ["30: 1 replies, 0 over a minute, mean 20, longest 20"]
  })
}

test "a corrected delay keeps the wait from before a break" {
  with_server(() => {
    ana = hire("ana")
    began = begins_chat(ana)
    takes_break(ana, began + 7s, began + 9s)
    writes_each(began, [("agent", 65s), ("agent", 15s)])
    expect delays_by_load() == ["30: 1 replies, 0 over a minute, mean 13, longest 13"]
  })
}

test "messages that race each other give the same demand and delays" {
  with_server(() => {
    began = begins_chat(hire("ana"))
    wait(70s)
    racing: List<(Text, Duration)> = [("agent", 65s), ("customer", 20s), ("agent", 5s)]
    _ = simulate(only: [], () => tasks.map_index(3, i => {
      expect writes_at(racing[i].0, "a", began + racing[i].1).status() == 200
    }))

    expect delays_by_load() == ["30: 2 replies, 0 over a minute, mean 25, longest 45"]
    expect demand_of("a") == 37
  })
}
