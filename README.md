# How Many Chats at Once

A chat dispatcher that judges an agent's spare attention from the rhythm of their open conversations, and parks quiet customers without losing their place.

## Running it
    stet build
    SUPERVISOR=$(openssl rand -hex 16) CHAT=$(openssl rand -hex 16)
    SUPERVISOR_TOKENS=sol:$SUPERVISOR CHAT_SYSTEM_TOKENS=chat:$CHAT tmp/main &

Each setting is a list of `name:token` pairs, separated by commas. The server listens on `HOST` and `PORT` (127.0.0.1:8080), and keeps its data in the folder `DATA` (data/). Once it's ready, a supervisor adds Ana, a customer writes, Ana asks for work twice, and the supervisor sees why the second request was refused:

    call() { curl -s -H "Authorization: Bearer $1" "127.0.0.1:8080$2" "${@:3}"; echo; }
    ANA=$(call $SUPERVISOR /agents --json '{"id":"ana"}' | sed 's/.*"key":"\([^"]*\)".*/\1/')
    call $CHAT /chats/c1/messages --json "{\"from\":\"customer\",\"at\":\"$(date -u +%FT%TZ)\",\"topic\":\"billing\"}"
    call $ANA /agents/ana/next -X POST
    call $ANA /agents/ana/next -X POST
    call $SUPERVISOR /refusals

## How it decides
Attention is counted in points, and 100 is all of one person's.

- **A chat's demand** is `100 × work / (work + pause)`, rounded up and kept between 5 and 70. *Work* is the time that one reply takes, which supervisors set for each topic (30 s by default). *Pause* is a running average of how long the customer takes to write again, and starts at 70 s. So a new chat is 30 points, one with a 150 s pause is 17, and a frantic one is 70.
- **A chat is parked** when the agent wrote last and it has been silent for its topic's time (180 s by default).
- **Room is kept** for ten minutes after that: the chat's demand, times the share of its topic's parked customers who lately came back that soon (50% at first). The customer's place is kept until the chat is closed.
- **An agent's load** is the demand of their active chats, plus that kept room.
- **A returning customer** goes to their earlier agent at once if they fit. Otherwise they wait ahead of all new customers, until that agent has room or another asks for work.

## The API
Bodies are JSON, times are RFC 3339, and callers send a bearer token. A write that repeats an `Idempotency-Key` header isn't done twice.

| Route | Who | What it does |
|-|-|-|
| `POST /chats/:id/messages` | chat system | Takes `from` (`customer` or `agent`), `at` and optionally `topic`. A customer's first message opens the chat |
| `POST /chats/:id/close` | chat system | Ends the chat. Its id then gets 410 |
| `GET /moves?after=ID` | chat system, supervisor | Each change of a chat's status or agent, oldest first. Poll it with the last `id` seen |
| `GET /chats/:id` | chat system, supervisor | Its `status` (`new`, `active`, `parked` or `returning`), `agent` and `demand` |
| `GET /line` | chat system, supervisor | The waiting customers, in order |
| `GET /agents` | chat system, supervisor | Each agent's `load`, `kept_room`, `limit` and the chats that weigh on them |
| `GET /agents/:id` | those, and that agent | The same for one agent |
| `PUT /agents/:id/shift` | those, and that agent | Takes `on_shift` |
| `POST /agents/:id/next` | that agent | Asks for a customer. The `outcome` is `assigned` or `refused`, both with status 200 |
| `POST /agents` | supervisor | Takes `id` and optionally `limit` (100), and shows the agent's `key` once |
| `PUT /agents/:id/limit` | supervisor | Takes `limit`, from 70 to 500 |
| `POST`, `DELETE /agents/:id/key` | supervisor | Replaces or revokes the agent's key |
| `PUT /topics/:id` | supervisor | Takes `work_seconds` (1 to 3,600) and `park_after_seconds` (10 to 86,400) |
| `GET /topics` | supervisor | Those settings, and each topic's learned `return_percent` |
| `GET /refusals?agent=` | supervisor | Refusals, newest first, with the load, the limit, the customer at the front and the `reason`: `off_shift`, `nobody_waiting`, `over_limit` or `room_kept` |
| `GET /reply-delays?agent=&from=&to=` | supervisor | The number of replies, how many took over a minute, and the mean and longest delay, for each ten points of load and for each number of active chats |

The line, agents, topics and refusals come in pages of `items`. Pass `limit` (up to 200), and the last page's `next` as `cursor`. An id is up to 100 letters, digits or any of `-_.@`, and doesn't begin with a dot.

## What's proved, and what isn't
Proved, taking the store on trust:
- A parked chat has an agent's message later than its customer's latest one, so it's never awaiting a reply. That the route records each posted message under the right sender is only tested.
- One function gives chats to agents, and it does so exactly when the agent is on shift and their load plus the chat's demand is within their limit. That the load adds up the right chats is only tested.
- An agent who asks for work never gets a new customer while a returning one waits.
- No route or timer drops a chat without recording it as closed, or makes a customer new again.
- Any chat fits an agent who is on shift and has no load.
- An agent's reply, or a customer's message while they wait, never lengthens the estimated pause. The customer's next answer counts the same however late the reply was, and a shorter pause never means less demand.

Checked before each change is saved, and tested over generated days, but not proved: no returning customer waits while their earlier agent has room. The limit and the returning customers' priority are checked again there too.

Only tested: the demand formula, when chats are parked, how much room is kept, the order within the line, the reports, the feed, who may call each route, and what survives a crash. The default numbers are guesses, and haven't been fitted to a real center's chats.
