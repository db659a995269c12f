// Transfers to a named agent, and the record of chats that change hands.
import json
import tasks
import server/scenarios { wait }
import ./helpers {
  asks, chat_system, closes, count_of, delays_by_load, hire, last_transfer, load_of, place_of,
  posts, return_to_a_full_desk, serves, set_own_shift, stop_for, supervisor, takes,
  time_of_last_move, transfers, wait_until, with_server, writes, writes_at,
}

with scenarios

test "a chat goes to a named agent in one move, and keeps its wait" {
  with_server(() => {
    (ana, ben) = (hire("ana"), hire("ben"))
    for chat in ["b1", "b2"] { takes(ben, chat) }
    began = Clock.now()
    _ = writes_at("customer", "c1", began)
    _ = asks(ana)
    _ = writes("customer", "in-line")
    moves = count_of("/moves")

    wait_until(began + 40s)
    moved = transfers(ana, "c1", to: "ben")
    expect moved.status() == 200 and moved.json_at("awaiting_since") == json.encode(began)
    expect moved.text_at("status") == "active" and moved.text_at("agent") == "ben"
    expect (load_of("ana"), load_of("ben"), count_of("/moves")) == (0, 90, moves + 1)
    expect last_transfer() == "chat c1, from ana, to ben, cause agent, load 30, waited 40"
    expect supervisor().get("/transfers").json_at("items.0.at") == json.encode(time_of_last_move())
    expect delays_by_load().is_empty()

    _ = writes_at("agent", "c1", time_of_last_move() + 10s)
    report = supervisor().get("/reply-delays?agent=ben")
    expect report.int_at("by_load.0.replies") == 1 and report.int_at("by_load.0.mean_seconds") == 10
  })
}

test "a transfer that's refused changes nothing, and shows no load or limit" {
  with_server(() => {
    (ana, ben, cy, di) = (hire("ana"), hire("ben"), hire("cy"), hire("di"))
    serves(cy, "parked")
    wait(4m)
    for chat in ["b1", "b2", "b3"] { takes(ben, chat) }
    for chat in ["y1", "y2"] { takes(cy, chat) }
    _ = set_own_shift(di, false)
    takes(ana, "c1")
    _ = writes("customer", "fresh")
    closes("closed")
    moves = count_of("/moves")

    for (caller, chat, to, status, code) in [
      (ana, "c1", "ben", 409, "over_limit"),
      (ana, "c1", "cy", 409, "room_kept"),
      (ana, "c1", "di", 409, "off_shift"),
      (ana, "c1", "ana", 409, "same_agent"),
      (ana, "c1", "nobody", 404, "not_found"),
      (ben, "c1", "ben", 403, "not_allowed"),
      (chat_system(), "c1", "ben", 403, "not_allowed"),
      (ana, "fresh", "ana", 409, "not_active"),
      (cy, "parked", "ana", 409, "not_active"),
      (supervisor(), "parked", "ana", 409, "not_active"),
      (ana, "unknown", "ben", 404, "not_found"),
      (ana, "closed", "ben", 410, "closed"),
    ] {
      refused = transfers(caller, chat, to)
      expect (refused.status(), refused.text_at("error")) == (status, code)
      expect not refused.body.bytes.any(byte => byte.is_digit())
    }

    expect place_of("c1") == "active with ana"
    expect count_of("/moves") == moves
      and count_of("/refusals") == 0
      and count_of("/transfers") == 0
  })
}

test "a transfer keeps the chat's silence, and its room goes to a returning customer" {
  with_server(() => {
    (ana, _) = (hire("ana", limit: 90), hire("ben"))
    return_to_a_full_desk(ana)
    _ = writes("agent", "a")
    wait(170s)
    expect transfers(supervisor(), "a", to: "ben").status() == 200
    expect place_of("back") == "active with ana"
    wait(11s)
    expect place_of("a") == "parked with ben"
    expect load_of("ben") == 14  // 45% of its demand, since "back" stayed away too long.
  })
}

test "a supervisor sees transfers newest first, in pages, by the agent they left, after a crash" {
  with_server(() => {
    (ana, ben) = (hire("ana"), hire("ben"))
    for chat in ["a", "b"] { serves(ana, chat) }
    for (agent, chat, to) in [(ana, "a", "ben"), (ana, "b", "ben"), (ben, "a", "ana")] {
      _ = transfers(agent, chat, to)
    }

    for chat in ["a", "b"] { closes(chat) }
    _ = stop_for(24h * 400)
    expect count_of("/transfers") == 3 and count_of("/transfers?agent=ben") == 1
    expect last_transfer() == "chat a, from ben, to ana, cause agent, load 60"

    first = supervisor().get("/transfers?agent=ana&limit=1")
    second = supervisor().get("/transfers?agent=ana&cursor={first.text_at("next")}")
    expect first.text_at("items.0.chat") == "b" and second.text_at("items.0.chat") == "a"
    expect first.int_at("items.size") == 1 and second.int_at("items.size") == 1
    expect supervisor().get("/transfers?agent=nobody").status() == 404
  })
}

test "a transfer's recorded wait leaves out the time in line, and is never below zero" {
  (offset, waited) = each((-10m, 5), (3s, 2), (50s, 0))
  with_server(() => {
    (ana, _) = (hire("ana"), hire("ben"))
    _ = posts("customer", "a", Clock.now() + offset)
    _ = asks(ana)
    wait(5s)
    _ = transfers(supervisor(), "a", to: "ben")
    expect last_transfer() == "chat a, from ana, to ben, cause supervisor, load 30, waited {waited}"
  })
}

test "whatever fails, a chat that has moved is in the record once, and a retry doesn't move it on" {
  set_time_limit(5m)
  with_server(() => {
    (ana, _) = (hire("ana"), hire("ben"))
    takes(ana, "a")
    sender = ana.with_header("idempotency-key", "once")
    reply = simulate(() => transfers(sender, "a", to: "ben"))

    expect (place_of("a"), count_of("/transfers")) is ("active with ben", 1)
      | ("active with ana", 0)
    if reply.end is :status(200) { expect place_of("a") == "active with ben" }
    expect transfers(sender, "a", to: "ben").status() == 200
    expect place_of("a") == "active with ben" and count_of("/transfers") == 1
  })
}

test "of two transfers at once to an agent with room for one, just one goes through" {
  with_server(() => {
    team = [hire("ana"), hire("ben"), hire("cy", limit: 70)]
    for agent in team { takes(agent, agent.name) }
    replies =
      simulate(only: [], () => tasks.map_index(2, i => transfers(team[i], team[i].name, to: "cy")))

    expect replies.map(reply => reply.status()).sorted() == [200, 409] and load_of("cy") == 60
  })
}

test "an agent can't move a chat that a supervisor has just taken from them" {
  with_server(() => {
    (ana, _, _) = (hire("ana"), hire("ben"), hire("cy"))
    takes(ana, "a")
    replies = simulate(only: [], () => tasks.map_index(2, i => {
      if i == 0 { transfers(ana, "a", to: "ben") } else { transfers(supervisor(), "a", to: "cy") }
    }))

    expect place_of("a") == "active with cy"
    expect (replies[0].status(), count_of("/moves")) is (200, 4) | (403, 3)
  })
}
