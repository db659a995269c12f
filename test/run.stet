// A rush at the built server, with real sockets and files. Every other chat in it is urgent.
//
// Every agent fills the largest desk that the limits allow, with the longest ids, and is handed it
// all back after a break. Then the server is killed. Once it's back, every chat is passed on, but
// one desk's chats first get messages that are as far out of order as is put right. Last, it takes
// a busy day's messages, and the whole line is read.
//
// It runs in an empty folder, with the program's path in PROGRAM and its address in URL.
import exec
import json { Json }
import settings
import tasks
import unix
import web

const agent_count = 20
const chats_each = 100          // The highest limit over the lowest demand.
const messages_a_day = 120_000  // More than the idempotency keys that the store allows one caller.
const supervisor_token = "supervisor-token-for-tests"
const chat_system_token = "chat-system-token-for-tests"

data Hired is Json { key: Text }
data Chat is Json { id: Text }
data Waiting is Json { id: Text, status: Text, urgent: Bool, awaiting_since: Moment }
data Refused is Json { reason: Text }
data Agent is Json { id: Text, load: Int, chats: List<Chat> }
data Tally is Json { replies: Int }
data Report is Json { by_load: List<Tally> }
data Transfer is Json { chat: Text }

data Page<T: Owned> { items: List<T>, next: Text? }
Page<T: Json> is Json

// Starts the server, and waits until it says that it's ready.
fn start() -> exec.Child {
  program = settings.program("PROGRAM") else panic("PROGRAM isn't set")
  options = exec.Start {
    output: :pipe,
    overrides: exec.any_environment(),
    env: [
      exec.Variable { name: "SUPERVISOR_TOKENS", value: "sol:{supervisor_token}" },
      exec.Variable { name: "CHAT_SYSTEM_TOKENS", value: "chat:{chat_system_token}" },
    ],
  }

  :started(server) = exec.start(program, options) else panic("the server didn't start")
  if Exec.stream(server, :output)?.next() is none { panic("the server didn't start") }
  server
}

fn client(token: Str) -> web.Client {
  url = settings.url("URL") else panic("URL isn't set")
  web.Client { site: web.site(url), auth: web.bearer_from_secret(copy token, url) }
}

// Reads every page of a list. With an `agent`, it reads only their entries.
fn read_all<T: Json + Owned>(caller: web.Client, list: Str, agent: Str = "") -> List<T> {
  var items = List<T>(), cursor = ""
  loop {
    page = caller.get_json<Page<T>>("/{list}?agent={agent}&limit=200&cursor={cursor}")
    items.append(take page.items)
    cursor = page.next else return items
  }
}

fn message_in(chat: Int) -> Text {
  topic = if chat % 2 == 0 { "general" } else { "fraud" }
  json.object().put("from", "customer").put("at", Clock.now()).put("topic", topic).finish()
}

// Each has a key of its own, as it would from a client that sends one with every write.
fn post_a_busy_day(chat_system: web.Client) {
  _ = tasks.map_index(messages_a_day, max_tasks: 128, i => {
    message = message_in(chat: i / 20)
    key = "message-{i}"
    post = web.Request { method: "POST", headers: [("idempotency-key", key)], body: :json(message) }
    _ = chat_system.request("/chats/busy-{i / 20}/messages", post)
  })
}

// In each chat, the agent and the customer write 25 more times in turn, and the last is posted
// first.
fn post_backward(supervisor: web.Client, chat_system: web.Client, agent: Agent) {
  began = Clock.now()
  _ = tasks.map_index(agent.chats.size, max_tasks: 32, i => {
    for turn in reverse 0..50 {
      from = if turn % 2 == 0 { "agent" } else { "customer" }
      message = json.object().put("from", from).put("at", began + 10ms * turn).finish()
      _ = chat_system.post_json<Chat>("/chats/{agent.chats[i].id}/messages", message)
    }
  })

  replies = supervisor.get_json<Report>("/reply-delays").by_load.sum(tally => tally.replies)
  if replies != 25 * chats_each { panic("the report doesn't have each reply once") }
  load = supervisor.get_json<Agent>("/agents/{agent.id}").load
  if load != 70 * chats_each { panic("a frantic chat was taken for a calm one") }
}

fn pass_on_desks(supervisor: web.Client, agents: [Agent]) {
  chats = agents.flat_map(agent => agent.chats)
  _ = tasks.map_index(chats.size, max_tasks: 32, i => {
    supervisor.post_json<Chat>("/chats/{chats[i].id}/transfer", `{}`)
  })
}

// The first agent takes each of the others' chats and passes it on again, so each request skips
// more. It has to be done before any of those two minutes are up, so give it just a few desks.
fn pass_on_again(supervisor: web.Client, first: web.Client, agents: [Agent]) {
  chats = agents.flat_map(agent => agent.chats)
  first_id = 0.zero_pad(100)
  _ = tasks.map_index(chats.size - chats_each, max_tasks: 32, _ => {
    chat = first.post_json<Chat>("/agents/{first_id}/next", `{}`)
    first.post_json<Chat>("/chats/{chat.id}/transfer", `{}`)
  })

  refused = first.post_json<Refused>("/agents/{first_id}/next", `{}`)
  if refused.reason != "passed_on" {
    panic("an agent with only their own chats in line got another reason")
  }

  recorded = read_all<Transfer>(supervisor, "transfers", agent: first_id)
  if recorded.map(transfer => transfer.chat).sorted() != chats.map(chat => chat.id).sorted() {
    panic("the record doesn't have each chat once")
  }
}

fn check_line(supervisor: web.Client) {
  line = read_all<Waiting>(supervisor, "line")
  chat_count = agent_count * chats_each + 1 + messages_a_day / 20
  if line.size != chat_count or line.count(chat => chat.urgent) != chat_count / 2 {
    panic("the line doesn't have each chat, with its urgency")
  }

  places = line.map(chat => (chat.status == "new", not chat.urgent, chat.awaiting_since, chat.id))
  if not places.is_sorted() { panic("the line is out of order") }
}

fn main() {
  var server = start()
  (supervisor, chat_system) = (client(supervisor_token), client(chat_system_token))
  for (topic, urgent) in [("general", false), ("fraud", true)] {
    body =
      json.object().put("work_seconds", 1).put("park_after_seconds", 86_400).put("urgent", urgent)
    put = web.Request { method: "PUT", body: :json(body.finish()) }
    _ = supervisor.request("/topics/{topic}", put)
  }

  _ = tasks.map_index(agent_count * chats_each + 1, max_tasks: 32, i => {
    chat_system.post_json<Chat>("/chats/{i.zero_pad(100)}/messages", message_in(chat: i))
  })

  keys = tasks.map_index(agent_count, i => {
    id = i.zero_pad(100)
    new_agent = json.object().put("id", id).put("limit", 500).finish()
    key = supervisor.post_json<Hired>("/agents", new_agent).key
    agent = client(key)
    for _ in 0..chats_each { _ = agent.post_json<Chat>("/agents/{id}/next", `{}`) }
    refused = agent.post_json<Refused>("/agents/{id}/next", `{}`)
    if refused.reason != "over_limit" { panic("a full agent was refused for another reason") }
    key
  })

  for i in 0..agent_count {
    for shift in [`{"on_shift":false}`, `{"on_shift":true}`] {
      change = web.Request { method: "PUT", body: :json(shift) }
      _ = supervisor.request("/agents/{i.zero_pad(100)}/shift", change)
    }
  }

  _ = exec.stop(server, :kill, 0s)
  server = start()
  agents = read_all<Agent>(supervisor, "agents")
  chat_ids = Set.of(agents.flat_map(agent => agent.chats.map(chat => chat.id)))
  if agents.any(agent => agent.load != 500) { panic("an agent's load is wrong") }
  if chat_ids.size != agent_count * chats_each { panic("a chat is lost or shared") }

  pass_on_desks(supervisor, agents[..4])
  pass_on_again(supervisor, client(keys[0]), agents[..4])
  post_backward(supervisor, chat_system, agents[4])
  pass_on_desks(supervisor, agents[4..])
  post_a_busy_day(chat_system)
  check_line(supervisor)

  // On Windows, :term is a kill.
  stopped = exec.stop(server, :term, 10s)
  if stopped is not :exited(0) and Process.system() is not :windows {
    panic("the server didn't stop cleanly")
  }
}
