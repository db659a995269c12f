// The order of the line, asking for work, and the log of refusals.
import tasks
import server/scenarios { Reply, TestClient, wait }
import ./helpers {
  asks, closes, count_of, hire, place_of, posts, return_to_a_full_desk, stop_for, supervisor,
  with_server, writes,
}

with scenarios

fn asks_with_key(agent: TestClient, key: Int) -> Reply {
  asks(agent.with_header("idempotency-key", "ask-{key}"))
}

test "customers line up by their first messages, and the line outlasts a crash" {
  with_server(() => {
    expect writes("customer", "z", topic: "billing").int_at("demand") == 30
    _ = writes("customer", "a")
    expect writes("customer", "z", topic: "refund").text_at("topic") == "refund"

    _ = stop_for(0s)
    first = supervisor().get("/line?limit=1")
    expect first.text_at("items.0.id") == "z"
    expect supervisor().get("/line?cursor={first.text_at("next")}").text_at("items.0.id") == "a"
  })
}

test "a customer whose first message is posted after their second doesn't lose their place" {
  with_server(() => {
    now = Clock.now()
    for (chat, ago) in [("later", 20s), ("earlier", 10s), ("earlier", 30s)] {
      _ = posts("customer", chat, now - ago)
    }

    expect asks(hire("ana")).text_at("id") == "earlier"
  })
}

test "an agent is given customers in turn until the next wouldn't fit" {
  with_server(() => {
    ana = hire("ana", limit: 90)
    expect asks(ana).text_at("reason") == "nobody_waiting"
    for chat in ["d", "c", "b", "a"] { _ = writes("customer", chat) }
    expect writes("agent", "d").text_at("error") == "not_assigned"
    for chat in ["d", "c", "b"] { expect asks(ana).text_at("id") == chat }

    refused = asks(ana)
    expect refused.text_at("outcome") == "refused" and refused.text_at("reason") == "over_limit"
    expect refused.int_at("load") == 90 and refused.text_at("front.chat") == "a"

    closes("d")
    expect asks(ana).text_at("id") == "a"
    expect ana.get("/agents/ana").int_at("chats.size") == 3
  })
}

test "agents who ask at once neither share a customer nor pass their limits" {
  with_server(() => {
    team = [hire("ana", limit: 70), hire("ben", limit: 70)]
    for i in 0..6 { _ = writes("customer", "c{i}") }
    answers = simulate(only: [], () => tasks.map_index(6, i => asks(team[i % 2])))

    assigned = answers.filter(answer => answer.text_at("outcome") == "assigned")
    expect assigned.size == 4 and Set.of(assigned.map(answer => answer.text_at("id"))).size == 4
    everyone = supervisor().get("/agents")
    expect everyone.int_at("items.0.load") == 60 and everyone.int_at("items.1.load") == 60
  })
}

test "whatever fails, an agent keeps the chat they were told of, and a retry gets no second one" {
  set_time_limit(5m)
  with_server(() => {
    ana = hire("ana")
    for chat in ["a", "b", "c"] { _ = writes("customer", chat) }
    replies = simulate(() => tasks.map_index(2, key => asks_with_key(ana, key)))

    for key, reply in replies {
      chat = asks_with_key(ana, key).text_at("id")
      if reply.end is :status(200) { expect reply.text_at("id") == chat }
      expect place_of(chat) == "active with ana"
    }

    expect count_of("/line") == 1
    expect count_of("/moves") == 5
  })
}

test "a supervisor sees each refusal with the numbers behind it, newest first" {
  with_server(() => {
    (ana, ben) = (hire("ana", limit: 90), hire("ben"))
    for _ in 0..3 { _ = asks(ben) }
    wait(1m)
    _ = asks(ben)
    return_to_a_full_desk(ana)
    _ = asks(ana)

    _ = stop_for(0s)
    everyone = supervisor().get("/refusals")
    expect everyone.int_at("items.size") == 3
    expect everyone.text_at("items.0.agent") == "ana"
    expect everyone.text_at("items.0.reason") == "over_limit"
    expect everyone.int_at("items.0.load") == 90 and everyone.int_at("items.0.limit") == 90
    expect everyone.json_at("items.0.front") == `{"chat":"back","demand":17,"is_returning":true}`

    his = supervisor().get("/refusals?agent=ben")
    expect his.int_at("items.size") == 2
    expect his.int_at("items.0.requests") == 1 and his.int_at("items.1.requests") == 3
    expect supervisor().get("/refusals?agent=nobody").status() == 404
  })
}
