# How Many Chats at Once

This HTTP service decides which support agent gets which chat. Three slow chats can be easier than one frantic one, so it doesn't give every agent the same number. It judges each agent's spare attention from the rhythm of their open conversations, and parks quiet customers without losing their place.

Your chat system tells it when each message was written, and learns from it who has each chat. Agents ask it for another customer when they're ready. Supervisors see how long replies take at each load, and why a request for more work was refused.

## Running it
Build the server and start it, with one token for a supervisor and one for the chat system. These commands are for bash.

    stet build
    SUPERVISOR=$(openssl rand -hex 16) CHAT=$(openssl rand -hex 16)
    SUPERVISOR_TOKENS=sol:$SUPERVISOR CHAT_SYSTEM_TOKENS=chat:$CHAT tmp/main &
    until curl -sf 127.0.0.1:8080/healthz; do sleep 1; done

Each of those two settings is a list of `name:token` pairs, separated by commas. The server listens on `HOST` and `PORT` (127.0.0.1:8080), and keeps its data in the folder `DATA` (data/).

Now a supervisor adds Ana, a customer writes, and Ana asks for work twice. She gets the chat `c1`, and is then refused. The last call shows the supervisor that the reason was `nobody_waiting`.

    call() { curl -s -H "Authorization: Bearer $1" "127.0.0.1:8080$2" "${@:3}"; echo; }
    ANA=$(call $SUPERVISOR /agents --json '{"id":"ana"}' | sed 's/.*"key":"\([^"]*\)".*/\1/')
    call $CHAT /chats/c1/messages --json "{\"from\":\"customer\",\"at\":\"$(date -u +%FT%TZ)\",\"topic\":\"billing\"}"
    call $ANA /agents/ana/next -X POST
    call $ANA /agents/ana/next -X POST
    call $SUPERVISOR /refusals

## How it decides
Attention is counted in points, and 100 is all of one person's. The default numbers are guesses, and haven't been fitted to a real center's chats. NOTES.md has the finer rules.

- **A chat's demand** is `100 × work / (work + pause)`, rounded up and kept between 5 and 70. *Work* is the time that one reply takes, which supervisors set for each topic (30 s by default). *Pause* is a running average of how long the customer takes to write again, and starts at 70 s. So a new chat is 30 points, a slow one is about 17, and a frantic one is 70.
- **A chat is parked** when the agent wrote last and it has been silent for its topic's time (180 s by default). For ten minutes the agent keeps room for it. That room is the chat's demand, times the share of its topic's parked customers who lately came back that soon (50% at first).
- **An agent's load** is the demand of their active chats, plus that kept room. They only get a chat if it fits within their limit.
- **A returning customer** goes to their earlier agent at once if they fit. Otherwise they wait in line, until that agent has room or another asks for work.
- **The line** has returning customers ahead of new ones. Within each, chats of an urgent topic go first, and then the longest wait. If urgent customers keep coming, ordinary ones keep waiting, with no limit. A chat takes up its topic's new settings once another of its messages is posted.
- **When a shift ends,** the agent's waiting customers become returning ones, and the rest are parked with no room kept. If the same agent is the next to get such a chat, the time that they had already kept the customer waiting still counts. Time in line doesn't.
- **A chat can be transferred** at once to a named agent who is on shift and has room, whoever is in line. It keeps its demand, its wait and its silence, and the room that it frees goes to the first agent's returning customers.
- **A chat can be passed on** in the same way, but to nobody. It's then returning if its customer awaits a reply, and otherwise parked with no room kept. For two minutes, the agent whom it left skips it. If no other returning customer waits, they're refused as `passed_on`.
- **An unanswered chat is passed on by itself** if its topic has a time to answer, and the customer has awaited a reply for that long.
- **After a start,** no chat is parked for silence or passed on as unanswered for a minute, or for its silence time if that's shorter.
- **A last reply** is accepted for a chat that a shift's end or a passing on has put in line, if it's dated no later than that. Any other agent's message to a chat in line gets 409.
- **Messages may be posted twice or out of order.** A late one corrects the chat's demand, and while the chat stays active with one agent, it corrects the reply delays too.

## The API
Bodies are JSON, times are RFC 3339, and callers send a bearer token. A write that repeats an `Idempotency-Key` header isn't done twice, and each caller may use 100,000 keys a day. Messages and closes ignore that header, since they're safe to post again.

| Route | Who | What it does |
|-|-|-|
| `POST /chats/:id/messages` | chat system | Takes `from` (`customer` or `agent`), `at` and optionally `topic`. A topic that's text, but not a valid id, is taken as if the message named none. A customer's first message opens the chat |
| `POST /chats/:id/close` | chat system | Ends the chat for good, even if its id has never been seen. The id then gets 410 |
| `POST /chats/:id/transfer` | supervisor, the chat's agent | Gives the chat to the agent `to`, or without that passes it on, and shows the chat. It's refused with 409 `not_active`, `same_agent`, `off_shift`, `over_limit` or `room_kept` |
| `GET /moves?after=ID` | chat system, supervisor | Each change of a chat's status or agent, oldest first. Poll it with the last `id` seen |
| `GET /chats/:id` | chat system, supervisor | Its `status` (`new`, `active`, `parked` or `returning`), `agent`, `demand` and `urgent` |
| `GET /line` | chat system, supervisor | The waiting customers, in order |
| `GET /agents` | chat system, supervisor | Each agent's `load`, `kept_room`, `limit` and the chats that weigh on them |
| `GET /agents/:id` | those, and that agent | The same for one agent |
| `PUT /agents/:id/shift` | those, and that agent | Takes `on_shift`. An agent may send `true` 30 times at once and then every two minutes, and past that gets 429 |
| `POST /agents/:id/next` | that agent | Asks for a customer. The `outcome` is `assigned` or `refused`, both with status 200 |
| `POST /agents` | supervisor | Takes `id` and optionally `limit` (100), and shows the agent's `key` once |
| `PUT /agents/:id/limit` | supervisor | Takes `limit`, from 70 to 500 |
| `POST`, `DELETE /agents/:id/key` | supervisor | Replaces or revokes the agent's key |
| `PUT /topics/:id` | supervisor | Takes `work_seconds` (1 to 3,600), `park_after_seconds` (10 to 86,400), and optionally `answer_within_seconds` (10 to 86,400, or never if it's left out) and `urgent` (false if it's left out) |
| `GET /topics` | supervisor | Those settings, and each topic's learned `return_percent` |
| `GET /refusals?agent=` | supervisor | Refusals, newest first, with the load, the limit, the customer at the front and the `reason`: `off_shift`, `nobody_waiting`, `over_limit`, `room_kept` or `passed_on` |
| `GET /transfers?agent=` | supervisor | Each chat that has changed hands, or each that left that agent, newest first: `at`, `chat`, `from`, any `to`, the `cause` (`agent`, `supervisor` or `unanswered`), the `load` of `from` just before, and `waited_seconds` if the customer awaited a reply |
| `GET /reply-delays?agent=&from=&to=` | supervisor | The number of replies, how many took over a minute, and the mean and longest delay, for each ten points of load and for each number of active chats |

The line, agents, topics, refusals and transfers come in pages of `items`. Pass `limit` (up to 200), and the last page's `next` as `cursor`. An id is 1 to 100 unaccented English letters (a to z, in either case), digits or any of `-_.@`, and doesn't begin with a dot.

## What the chat system has to do
- **Retry messages and closes** after a 5xx or a lost reply. After a start it has a minute for that, or the chat's silence time if that's shorter. Past that, a customer who wrote during the outage can be parked, and then counts as returning, and a chat that was answered can be passed on.
- **Leave out holding and automatic messages.** The service sees no text, so "one moment, please" would count as a reply. That customer could be parked while they still wait for an answer, and their delay would be reported short.
- **Date both sides' messages by one clock.** If an agent's message is dated 50 s ahead, what the customer writes in those 50 s counts as answered, and they can be parked.
- **Post each message before fifty-one later ones in its chat,** counting both sides. One that over fifty have overtaken still counts toward whose turn it is, but is left out of the demand, and corrects no delay.

## Limits
- **Clocks have to be right.** Setting the service's clock back delays its timers by as much, and drops replies from the report. A slow clock in the chat system shortens first replies.
- **A message doesn't say which agent wrote it.** So a reply counts for whoever has the chat, and for nobody after a close.
- **Unknown names in a query are ignored.** So `POST /chats/c1/transfer?to=ben` passes the chat on to nobody, since `to` belongs in the body.
- **The line can change between pages,** so a chat that moves in it may be on two pages or on none.
- **An older build refuses newer data,** so take a backup before upgrading.

## What's proved, and what's only tested
`stet prove` proves the claims in the source, and `stet test --scripts` runs the tests. The proofs take the store and its indexes on trust, and cover calls that don't panic. They take a chat's demand and kept room as the code works them out, and those formulas are only tested.

**These are proved of every route and timer,** including any that's added later:
- A chat is only assigned or transferred to an agent who is on shift and stays within their limit, kept room included.
- A chat is never parked while its customer awaits a reply, going by the messages that have been posted and the times that they carry.
- No new customer gets an agent while a returning one waits, and no returning customer waits while their earlier agent is on shift and has room. For data from before that last proof, the rule is checked at each save.
- An active chat only leaves an agent who is on shift by a close, by being parked after its full silence, or by a recorded transfer or passing on, which keeps its demand, wait and silence. For 120 s, or until it's had another agent, one that's passed on isn't given to the agent whom it left.
- No chat is recorded as unanswered before its time is up, and a break never lowers how much of the time to answer an agent has used.
- No chat is lost, reopened or made new again, and no customer's latest message is forgotten. No move, refusal or transfer is removed, and no count of replies goes down. No agent without a key is put or left on shift.

The rules about silence and the time to answer go by the times and settings that a chat has noted, and noting those is in part only tested. They also rest on a check at every call, since the timer's step panics, and saves nothing, if a chat isn't due yet.

**These are proved of single steps,** once a request has been read and its caller checked:
- An agent who asks for work gets the customer at the front of the line if they're on shift and have room, skipping only chats that have just left them. Otherwise the refusal is logged with their real load and limit, and a true cause. Breaking a tie, and telling `room_kept` from `over_limit`, are only tested.
- A transfer goes through just if the chat is active, and any `to` is another agent who is on shift and has room. One that's refused changes nothing.
- A message with an allowed time is refused only if its chat is closed, or if it's an agent's and is neither to an active or parked chat nor a last reply. Every close of a valid id is accepted.
- For messages that come in order, leaving a customer waiting never lengthens their pause, and a reply's delay is worked out from the start of the wait or the assignment, plus any time that's noted as carried over a break. Adding it to the report is only tested.
- Marking a chat urgent doesn't itself change its demand, its status or when it's due.

**The rest is only tested,** but for some smaller claims in the source:
- Generated days are compared with a plain dispatcher that shares no code with the real one (src/model.tests). They cover demand, kept room, due times, restarts, topics, breaks, hand-backs, the report of delays and the record of transfers.
- Messages that are posted out of order are compared with the same messages in order, for the demand and the delays.
- Scenes on a simulated server (src/scenes/) cover reading requests and showing answers, who may call each route and what they learn, the timer's coming on time, races and crashes. A refusal does show an agent who is at the front of the line, and a refused transfer shows whether the other agent is on shift and has room.
- A rush at the built server (test/run.stet) fills the largest desks, and takes a busy day's messages.
