// The end of a shift, breaks, and the limit on beginning shifts.
import server/scenarios { TestClient, wait }
import ./helpers {
  asks, awaiting_since, begins_chat, chat_system, count_of, delays_by_load, expect_move, hire,
  last_transfer, passes_on, place_of, serves, set_own_shift, set_topic, stop_for, takes,
  takes_break, wait_out_start, wait_until, with_server, writes, writes_each,
}

with scenarios

// The writes that an agent's key allows.
type AgentWrite = ask | pass_on | begin_shift | end_shift

fn repeat_writes(agent: TestClient, pattern: [AgentWrite], times: Size) {
  for _ in 0..times {
    for write in pattern {
      _ = match write {
        :ask => asks(agent)
        :pass_on => passes_on(agent, "a")
        :begin_shift => set_own_shift(agent, true)
        :end_shift => set_own_shift(agent, false)
      }
    }
  }
}

test "when a shift ends, waiting customers go to the front of the line and the rest are parked" {
  with_server(() => {
    (ana, ben) = (hire("ana"), hire("ben"))
    for chat in ["waiting", "answered"] { serves(ana, chat) }
    for chat in ["fresh", "waiting"] { _ = writes("customer", chat) }
    expect set_own_shift(ana, false).int_at("load") == 0
    expect place_of("answered") == "parked with ana"
    expect asks(ana).text_at("reason") == "off_shift"
    expect asks(ben).text_at("id") == "waiting"

    expect writes("customer", "answered").text_at("status") == "returning"
    _ = set_own_shift(ana, true)
    expect place_of("answered") == "active with ana"
  })
}

test "the time to answer goes on where it stopped when a chat is handed back after a break" {
  with_server(() => {
    _ = set_topic("general", answer_within: 10)
    wait_out_start()
    ana = hire("ana")
    began = begins_chat(ana)
    takes_break(ana, began + 7s, began + 9s)
    expect_move("a", at: began + 12s, to: "returning with nobody")
    expect last_transfer() == "chat a, from ana, cause unanswered, load 30, waited 10"
  })
}

test "an agent who gets a chat during another's break has the whole time to answer" {
  with_server(() => {
    _ = set_topic("general", answer_within: 10)
    wait_out_start()
    (ana, ben) = (hire("ana"), hire("ben"))
    began = begins_chat(ana)
    wait_until(began + 7s)
    _ = set_own_shift(ana, false)
    wait_until(began + 8s)
    expect asks(ben).text_at("id") == "a"

    expect_move("a", at: began + 18s, to: "returning with nobody", from: "active with ben")
    expect last_transfer() == "chat a, from ben, cause unanswered, load 30, waited 10"
  })
}

test "a reply's delay has the wait from before each break, even across a restart" {
  restarts = each(false, true)
  with_server(() => {
    ana = hire("ana")
    began = begins_chat(ana)
    takes_break(ana, began + 7s, began + 9s)
    wait_until(began + 16s)
    _ = set_own_shift(ana, false)
    if restarts { _ = stop_for(1s) }
    wait_until(began + 18s)
    _ = set_own_shift(ana, true)

    writes_each(began, [("agent", 25s)])
    expect delays_by_load() == ["30: 1 replies, 0 over a minute, mean 21, longest 21"]
  })
}

test "a reply from before a break that's posted after the hand-back answers, but adds no delay" {
  with_server(() => {
    wait_out_start()
    ana = hire("ana")
    began = begins_chat(ana)
    takes_break(ana, began + 7s, began + 9s)
    writes_each(began, [("agent", 5s)])
    expect place_of("a") == "active with ana" and awaiting_since("a") is none
    expect delays_by_load().is_empty()
  })
}

test "an agent may begin thirty shifts at once and then one every two minutes, and always end one" {
  with_server(() => {
    (ana, ben) = (hire("ana"), hire("ben"))
    for i in 0..=30 {
      expect set_own_shift(ana, false).status() == 200
      expect set_own_shift(ana, true).status() == if i < 30 { 200 } else { 429 }
    }

    expect set_own_shift(ben, true).status() == 200
    for _ in 0..31 {
      expect chat_system().put("/agents/ana/shift", `{"on_shift":true}`).status() == 200
    }

    for _ in 0..60 {
      expect set_own_shift(ana, false).status() == 200
      wait(2m)
      expect set_own_shift(ana, true).status() == 200
    }
  })
}

test "whatever an agent repeats in a rush, it soon adds no more moves, refusals or transfers" {
  set_time_limit(5m)
  pattern = [each(AgentWrite.all), each(AgentWrite.all), each(AgentWrite.all)]
  with_server(() => {
    ana = hire("ana")
    takes(ana, "a")
    repeat_writes(ana, pattern, times: 35)

    lists = ["/moves", "/refusals?limit=200", "/transfers"]
    sizes = lists.map(path => count_of(path))
    expect sizes.all(size => size < 200)
    repeat_writes(ana, pattern, times: 3)
    expect lists.map(path => count_of(path)) == sizes
  })
}
