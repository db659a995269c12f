// Who may call each route, what they may learn, and agents' keys.
import tasks
import server/access_test { Customer }
import server/request_search
import server/scenarios { anonymous, checkpoint, count_writes_containing, wait }
import server/two_worlds
import ./helpers {
  asks, chat_system, closes, hire, serves, set_limit, set_own_shift, set_topic, stop_for,
  supervisor, takes, transfers, with_key, with_server, writes,
}

with scenarios

// The access test calls whoever is kept apart a customer. Here that's an agent.
fn set_up_agent(name: Str) -> Customer {
  agent = hire(name, limit: 70)
  _ = asks(agent)
  _ = set_topic("quick", park_after: 10, answer_within: 10)
  for chat in ["{name}-done", "{name}-open"] { serves(agent, chat, topic: "quick") }
  _ = hire("{name}-mate")
  expect transfers(agent, "{name}-done", to: "{name}-mate").status() == 200
  closes("{name}-done")
  _ = set_own_shift(agent, true)

  Customer {
    people: [agent],
    staff: [supervisor(), chat_system()],
    staff_only: [
      "/* except /healthz /agents/:id /agents/:id/next /agents/:id/shift /chats/:id/transfer",
    ],
  }
}

test "each route is open to just the roles that README.md gives" {
  with_server(() => {
    callers = [hire("ana"), hire("ben"), chat_system(), supervisor()]
    for (method, path, allowed) in [
      ("POST", "/chats/a/messages", "chat"),
      ("POST", "/chats/a/close", "chat"),
      ("POST", "/chats/a/transfer", "ana ben sol"),  // Whose chat it is comes later.
      ("GET", "/chats/a", "chat sol"),
      ("GET", "/line", "chat sol"),
      ("GET", "/moves", "chat sol"),
      ("GET", "/agents", "chat sol"),
      ("GET", "/agents/ana", "ana chat sol"),
      ("PUT", "/agents/ana/shift", "ana chat sol"),
      ("POST", "/agents/ana/next", "ana"),
      ("POST", "/agents", "sol"),
      ("PUT", "/agents/ana/limit", "sol"),
      ("POST", "/agents/cy/key", "sol"),
      ("DELETE", "/agents/cy/key", "sol"),
      ("PUT", "/topics/a", "sol"),
      ("GET", "/topics", "sol"),
      ("GET", "/refusals", "sol"),
      ("GET", "/transfers", "sol"),
      ("GET", "/reply-delays", "sol"),
    ] {
      admitted = callers.filter(caller => caller.call(method, path, "").status() != 403)
      expect (path, admitted.map(caller => caller.name).join(" ")) == (path, allowed)
      expect anonymous().call(method, path, "").status() == 401
    }
  })
}

test "only a supervisor adds an agent, whose id stays taken after a crash" {
  with_server(() => {
    ana = hire("ana")
    expect anonymous().post("/agents", `{"id":"ben"}`).status() == 401
    expect ana.post("/agents", `{"id":"ben"}`).status() == 403
    expect chat_system().post("/agents", `{"id":"ben"}`).status() == 403
    expect supervisor().post("/agents", `{"id":"ben","limit":69}`).status() == 400

    _ = stop_for(0s)
    expect supervisor().post("/agents", `{"id":"ana"}`).text_at("error") == "id_taken"
  })
}

test "each route keeps agents apart" {
  set_time_limit(5m)
  access_test.run(with_server, set_up_agent)
}

test "no sequence of requests breaks a rule" (seed: request_search.Seed) {
  request_search.run(with_server, seed, set_up_agent)
}

test "an agent learns nothing of another's limit, load or refusals" {
  set_time_limit(5m)
  two_worlds.run(with_server, worlds => {
    (ana, ben) = (hire("ana"), hire("ben"))
    serves(ana, "a")
    _ = worlds.secretly(owner: ana, outsiders: [ben, anonymous()], () => {
      _ = set_limit("ana", 70)
      _ = writes("customer", "a")
      asks(ana)
    })

    _ = asks(ben)
  })
}

test "a refused transfer says only that the other agent has no room, and not their limit or load" {
  set_time_limit(5m)
  two_worlds.run(with_server, worlds => {
    (ana, ben) = (hire("ana"), hire("ben"))
    for chat in ["a1", "a2", "a3"] { takes(ana, chat) }
    takes(ben, "b")
    _ = worlds.secretly(owner: ana, outsiders: [ben, anonymous()], () => {
      _ = set_topic("router", work: 70, park_after: 600)
      _ = writes("customer", "a3", topic: "router")
      set_limit("ana", 70)
    })

    expect transfers(ben, "b", to: "ana").text_at("error") == "over_limit"
  })
}

test "an agent whose key is revoked loses their chats, until they have a new key and shift" {
  with_server(() => {
    ana = hire("ana")
    serves(ana, "a")
    expect supervisor().delete("/agents/ana/key").status() == 204
    expect asks(ana).status() == 401
    expect writes("customer", "a").text_at("status") == "returning"
    expect chat_system().put("/agents/ana/shift", `{"on_shift":true}`).text_at("error") == "no_key"

    back = with_key("ana", supervisor().post("/agents/ana/key", "").text_at("key"))
    expect set_own_shift(back, true).text_at("chats.0.id") == "a"
    _ = supervisor().post("/agents/ana/key", "")
    expect asks(back).status() == 401
  })
}

test "a key can be revoked or replaced even when the disk is full" {
  (method, status) = each(("DELETE", 204), ("POST", 201))
  with_server(() => {
    ana = hire("ana")
    serves(ana, "a")
    scenarios.main_host().edit_disk(disk => { disk.free_bytes = 0 })
    expect writes("customer", "b").status() == 507

    expect supervisor().call(method, "/agents/ana/key", "").status() == status
    expect ana.get("/agents/ana").status() == 401
  })
}

test "a request that's still arriving when its key is replaced changes nothing" {
  // The library itself refuses the slower one. The quicker gets as far as `check_caller`.
  (sending_time, status) = each((400ms, 401), (10s, 503))
  with_server(() => {
    ana = hire("ana")
    replies = tasks.map_index(2, i => {
      if i == 0 {
        return ana.with_slow_body(sending_time).put("/agents/ana/shift", `{"on_shift":false}`)
      }

      wait(sending_time / 2)
      supervisor().post("/agents/ana/key", "")
    })

    expect replies.map(reply => reply.status()) == [status, 201]
    expect supervisor().get("/agents/ana").json_at("on_shift") == "true"
  })
}

test "a key is never saved or logged, and a repeated request doesn't show it again" {
  (path, body) = each(("/agents", `{"id":"ben"}`), ("/agents/ana/key", ""))
  with_server(() => {
    _ = hire("ana")
    since = checkpoint()
    sol = supervisor().with_header("idempotency-key", "once")
    key = sol.post(path, body).text_at("key")
    expect with_key("holder", key).get("/line").status() == 403
    expect not sol.post(path, body).contains(key)
    expect count_writes_containing(key) == 0 and since.places_reached(key).is_empty()
  })
}

test "no reply to another caller depends on an agent's key" {
  set_time_limit(5m)
  two_worlds.run(with_server, worlds => {
    (ana, ben) = (hire("ana"), hire("ben"))
    serves(ana, "a")
    _ = worlds.secretly(
      owner: ana,
      outsiders: [ben, chat_system(), supervisor(), anonymous()],
      () => supervisor().post("/agents/ana/key", ""),
    )

    _ = supervisor().post("/agents", `{"id":"ana"}`)
    takes(ben, "b")
    expect transfers(ben, "b", to: "ana").status() == 200
  })
}
