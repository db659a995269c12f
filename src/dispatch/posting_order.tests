// That the order in which messages are posted changes no pause, delay or topic, and where that
// ends.
import random
import server/saved_state
import ../delays { Tally }
import ../state { State }
import ./asking { ask_for_next }
import ./center { About, Center, Step, question_at, reply_at, topic_name }
import ./messages { hear }
import ./transferring { change_hands }

// When a message is dated, in seconds from the assignment, and whether it's the agent's.
type Posting = (u8, Bool)

type Second = Int where 0 <= it <= 2

// Ana is given a chat whose customer wrote at `opened`, and then these are posted.
fn after_posting(opened: u8, postings: [Posting]) -> State {
  var state = Center().state
  (id, began) = ("a", Moment.from_seconds(1_000_000))
  hear(edit state, id, question_at(began + 1s * opened), none, began)
  var tx = saved_state.fake_tx("ana", began)
  expect ask_for_next(edit state, edit tx, "ana") is :assigned(_)

  for (seconds, is_reply) in postings {
    at = began + 1s * seconds
    hear(edit state, id, if is_reply { reply_at(at) } else { question_at(at) }, none, began + 5m)
  }

  state
}

// Which load a delay is filed under does depend on when it's posted, so this adds up all of them.
fn whole_tally(state: State, whose: Str) -> Tally {
  var total = Tally {}
  for tally in state.delays.all().under(whose).values() { total.add(tally) }
  total
}

// This needs no model, as it compares the dispatcher with itself.
fn expect_same_as_in_order(opened: u8, postings: [Posting]) {
  in_order = (postings + [(opened, false)]).sorted()
  first = in_order.find_where(((_, is_reply)) => not is_reply) else never
  wanted = after_posting(in_order[first].0, in_order)
  state = after_posting(opened, postings)
  expect state.chat("a").rhythm.pause == wanted.chat("a").rhythm.pause
  expect state.chat("a").demand() == wanted.chat("a").demand()
  for whose in ["ana", delays.everyone] {
    expect whole_tally(state, whose) == whole_tally(wanted, whose)
  }
}

test "the order of posting changes no pause or delay" (opened: u8, postings: List<Posting>) {
  // With no more than these, none is overtaken by over fifty.
  expect_same_as_in_order(opened, postings.first_items(50))
}

test "the order of posting changes nothing in a long chat, where fifty may overtake a message" {
  var rng = random.new(each(0..100))
  reply_percent = each(2, 50, 90)
  drawn = List.filled_by(60 + rng.below(140), _ => {
    (u8(rng.below(256)), rng.below(100) < reply_percent)
  })

  all = Set.of(drawn + [(0, false)]).keys().sorted()
  cut = all.find_where(((at, _)) => all.count(((other, _)) => other > at) <= 50) else never

  // The one at the cut is as late as it may be. It goes last, before its effect has faded.
  var postings = List<Posting>()
  for batch in all[..cut].chunks(51).list() + [all[cut + 1..]] {
    var shuffled = copy batch
    rng.shuffle(edit shuffled)
    postings += shuffled
    for _ in 0..5 { postings.push(postings[rng.below(postings.size)]) }
  }

  expect_same_as_in_order(0, postings + [all[cut]])
}

test "a reply that fifty lines have overtaken leaves the line that it's tied with waiting" {
  lines = List.filled_by(51, i => (u8(5 + i), false))
  expect_same_as_in_order(0, lines + [(5, true), (100, true)])
}

test "a message that over fifty later ones have overtaken is left out of the pause" {
  (later, pause) = each((50, 50s), (51, 70s))
  replies = List.filled_by(later, i => (u8(100 + i), true))
  expect after_posting(0, [(10, true)] + replies + [(20, false)]).chat("a").rhythm.pause == pause
}

test "a message that over fifty later ones have overtaken corrects no delay" {
  (later, delay) = each((50, 5s), (51, 100s))
  replies = List.filled_by(later, i => (u8(100 + i), true))
  expect whole_tally(after_posting(0, replies + [(5, true)]), "ana") == Tally.of(delay)
}

test "an earlier agent's reply that was dated ahead isn't corrected, or counted for the next" {
  var state = after_posting(0, [(50, true)])
  began = Moment.from_seconds(1_000_000)
  var tx = saved_state.fake_tx("", began + 10s)
  change_hands(edit state, edit tx, "a", "ben", :agent)
  hear(edit state, "a", question_at(began + 30s), none, began + 30s)
  hear(edit state, "a", reply_at(began + 20s), none, began + 30s)
  expect whole_tally(state, delays.everyone) == Tally.of(50s)
}

test "a chat that an older build saved keeps its pause, and its later messages are put in order" {
  var state = after_posting(0, [(10, true), (20, false)])
  state.transcripts.clear()
  began = Moment.from_seconds(1_000_000)
  hear(edit state, "a", question_at(began + 20s), none, began + 5m)
  hear(edit state, "a", question_at(began + 50s), none, began + 5m)
  expect state.chat("a").rhythm.pause == 50s
  hear(edit state, "a", reply_at(began + 30s), none, began + 5m)
  expect state.chat("a").rhythm.pause == 40s
}

test "a tally that an older build saved keeps its longest, whatever is added and corrected" {
  (wrong, right) = each((60, 5), (40, 5), (30, 5), (60, 50))
  var state = after_posting(0, [(20, true), (90, false), (130, true)])
  state.transcripts.clear()
  state.ledgers.clear()
  state.shorter_delays.clear()

  // Each pause is 70 s, so the chat stays at 30 points, and all go in one tally.
  asked_at = Moment.from_seconds(1_000_200)
  hear(edit state, "a", question_at(asked_at), none, asked_at + 1m)
  for after in [wrong, right] {
    hear(edit state, "a", reply_at(asked_at + 1s * after), none, asked_at + 1m)
  }

  expect state.delays.all().under("ana").values()
    == [Tally { replies: 3, total: 60s + 1s * right, longest: max(40s, 1s * right) }]
}

test "posting a message again never changes its chat's topic" (
  messages: List<(Bool, Second, About?)>,
) {
  var center = Center()
  for step in [Step.customer_writes(0, none, :just_now), :asks(0)] { center.apply(step) }
  (id, began) = (center.chat_id(0), center.now)

  for latest in 0..min(messages.size, 30) {
    var topic: Text? = none
    for (is_reply, second, about) in [messages[latest]] + messages[..=latest] {
      (at, named) = (began + 1s * second, topic_name(about))
      if is_reply {
        center.agent_writes(id, at, named)
      } else {
        center.customer_writes(id, at, named)
      }

      // The first is the new message, and the rest are repeats.
      if topic is none { topic = center.state.chat(id).topic.name }
      expect center.state.chat(id).topic.name == topic
    }

    center.compare_with_model()
  }
}
