// How a customer's messages change their chat's demand.
import server/scenarios
import ./helpers { asks, hire, load_of, serves, with_server, writes_at }

with scenarios

test "five opening lines weigh no more than one, and don't hold up the line" {
  with_server(() => {
    ana = hire("ana")
    for chat in ["a", "b"] { serves(ana, chat) }
    began = Clock.now()
    for after in [0s, 3s, 6s, 9s, 12s] {
      expect writes_at("customer", "c", began + after).int_at("demand") == 30
    }

    expect asks(ana).text_at("id") == "c"
    expect load_of("ana") == 90
  })
}

test "a waiting customer's messages add to their demand only after thirty seconds" {
  with_server(() => {
    began = Clock.now()
    for (after, demand) in [(0s, 30), (10s, 30), (20s, 30), (30s, 30), (40s, 38), (45s, 47)] {
      expect writes_at("customer", "a", began + after).int_at("demand") == demand
    }
  })
}

test "a slow customer who writes three lines a turn comes to look slow" {
  with_server(() => {
    ana = hire("ana")
    var began = Clock.now()
    for turn, demand in [30, 24, 21, 20, 19, 18] {
      for after in [0s, 2s] { _ = writes_at("customer", "a", began + after) }
      expect writes_at("customer", "a", began + 4s).int_at("demand") == demand
      if turn == 0 { _ = asks(ana) }
      expect writes_at("agent", "a", began + 10s).status() == 200
      began += 10s + 150s
    }
  })
}
