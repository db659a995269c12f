# How Many Chats at Once

A chat dispatcher that judges an agent's spare attention from the rhythm of their open conversations, and parks quiet customers without losing their place.

## Running it
    stet build
    SUPERVISOR=$(openssl rand -hex 16) CHAT=$(openssl rand -hex 16)
    SUPERVISOR_TOKENS=sol:$SUPERVISOR CHAT_SYSTEM_TOKENS=chat:$CHAT tmp/main &

Each setting is a list of `name:token` pairs, separated by commas. The server listens on `HOST` and `PORT` (127.0.0.1:8080), and keeps its data in the folder `DATA` (data/). Once it's ready, a supervisor adds Ana, a customer writes, Ana asks for work twice, and the supervisor sees why the second request was refused:

    call() { curl -s -H "Authorization: Bearer $1" "127.0.0.1:8080$2" "${@:3}"; echo; }
    ANA=$(call $SUPERVISOR /agents --json '{"id":"ana"}' | sed 's/.*"key":"\([^"]*\)".*/\1/')
    call $CHAT /chats/c1/messages --json "{\"from\":\"customer\",\"at\":\"$(date -u +%FT%TZ)\",\"topic\":\"billing\"}"
    call $ANA /agents/ana/next -X POST
    call $ANA /agents/ana/next -X POST
    call $SUPERVISOR /refusals

## How it decides
Attention is counted in points, and 100 is all of one person's.

- **A chat's demand** is `100 × work / (work + pause)`, rounded up and kept between 5 and 70. *Work* is the time that one reply takes, which supervisors set for each topic (30 s by default). *Pause* is a running average of how long the customer takes to write again, and starts at 70 s. So a new chat is 30 points, one with a 150 s pause is 17, and a frantic one is 70. Lines that a customer writes in the first 30 s of a wait are one turn, and leave the pause alone.
- **The order of posting doesn't change the demand.** It's what the chat's accepted messages would give in the order of their times, with the customer's first in a tie. So a late message may raise or lower it, and no chat is taken away for that. The limits are under "What the chat system has to do".
- **Nor does it change the reply delays,** within the same limits, while a chat stays active with one agent. A late message corrects every figure in the report. A corrected delay stays under the hour and the load where it was filed, and one that only comes to light later is filed under the load at that moment. A late message that's dated before the assignment corrects no delay, and nor does one that's posted after the chat has been parked, put in line or transferred.
- **A chat is parked** when the agent wrote last and it has been silent for its topic's time (180 s by default). After each start, none is parked for silence until the service has been up for a minute, or for the chat's silence time if that's shorter.
- **Room is kept** for ten minutes after that: the chat's demand, times the share of its topic's parked customers who lately came back that soon (50% at first). The customer's place is kept until the chat is closed.
- **An agent's load** is the demand of their active chats, plus that kept room.
- **A returning customer** goes to their earlier agent at once if they fit. Otherwise they wait ahead of all new customers, until that agent has room or another asks for work.
- **An urgent chat**, which is one whose topic a supervisor has marked `urgent`, goes ahead of ordinary ones however long those have waited. But returning customers still go before new ones, so the line is urgent returning, ordinary returning, urgent new and then ordinary new, each by their wait. **If urgent customers keep coming, ordinary ones keep waiting,** with no limit. A chat takes up its topic's urgency, as it does the timing, once another of its messages is posted.
- **A last reply** may be posted after its chat has been put in line by a shift's end, or by being passed on. While the chat is still there, an agent's message that's dated no later than that is accepted, and adds no delay to the report. If it leaves nothing unanswered, the chat is parked with no room kept, under that agent after a shift's end, and otherwise under nobody. Every other agent's message to a chat in line gets 409.
- **A break doesn't wipe out a wait.** If a shift's end puts a chat in line, and the same agent gets it back with no other between, the time that they had already kept the customer waiting still counts toward the time to answer, `waited_seconds` and the reply's delay, however often that happens. Time in line doesn't count. A reply that answers any of the wait uses that time up, and a transfer or a passing on starts afresh.

## When a chat changes hands
An active chat can leave its agent in three more ways. In each it keeps its demand, its wait and its silence, and the room that's freed goes to that agent's returning customers. No reply delay is added, and the next agent's delays run from when they got the chat.

- **A transfer to a named agent** makes it active with them at once, whoever is in line. They have to be on shift and have room, as for any assignment.
- **A chat that's passed on** has no agent, and no earlier one to go back to. It's `returning` if its customer awaits a reply, and otherwise `parked`, with no room kept, until they write. For 120 s, or until it's had another agent, the agent whom it left skips it and is offered the next returning customer. If there's none, they're refused as `passed_on`, and get no new customer.
- **An unanswered chat** is passed on by itself once its customer has awaited a reply for its topic's `answer_within_seconds`, if the topic has one. That runs from the assignment or transfer, or from the posting of the message that began the wait if that's later, less what the agent had used before a break. Further lines don't restart it, and a reply that answers part of the wait does. After a start, it's put off for as long as parking is.

## The API
Bodies are JSON, times are RFC 3339, and callers send a bearer token. A write that repeats an `Idempotency-Key` header isn't done twice, and each caller may use 100,000 keys a day. Messages and closes ignore that header, since they're safe to post again.

| Route | Who | What it does |
|-|-|-|
| `POST /chats/:id/messages` | chat system | Takes `from` (`customer` or `agent`), `at` and optionally `topic`. A topic that's text, but not a valid id, is taken as if the message named none. A customer's first message opens the chat |
| `POST /chats/:id/close` | chat system | Ends the chat for good, even if its id has never been seen. The id then gets 410 |
| `POST /chats/:id/transfer` | supervisor, the chat's agent | Gives the chat to the agent `to`, or without that passes it on, and shows the chat. It's refused with 409 `not_active`, `same_agent`, `off_shift`, `over_limit` or `room_kept` |
| `GET /moves?after=ID` | chat system, supervisor | Each change of a chat's status or agent, oldest first. Poll it with the last `id` seen |
| `GET /chats/:id` | chat system, supervisor | Its `status` (`new`, `active`, `parked` or `returning`), `agent`, `demand` and `urgent` |
| `GET /line` | chat system, supervisor | The waiting customers, in order |
| `GET /agents` | chat system, supervisor | Each agent's `load`, `kept_room`, `limit` and the chats that weigh on them |
| `GET /agents/:id` | those, and that agent | The same for one agent |
| `PUT /agents/:id/shift` | those, and that agent | Takes `on_shift`. An agent may send `true` 30 times at once and then every two minutes, and past that gets 429 |
| `POST /agents/:id/next` | that agent | Asks for a customer. The `outcome` is `assigned` or `refused`, both with status 200 |
| `POST /agents` | supervisor | Takes `id` and optionally `limit` (100), and shows the agent's `key` once |
| `PUT /agents/:id/limit` | supervisor | Takes `limit`, from 70 to 500 |
| `POST`, `DELETE /agents/:id/key` | supervisor | Replaces or revokes the agent's key |
| `PUT /topics/:id` | supervisor | Takes `work_seconds` (1 to 3,600), `park_after_seconds` (10 to 86,400), and optionally `answer_within_seconds` (10 to 86,400, or never if it's left out) and `urgent` (false if it's left out) |
| `GET /topics` | supervisor | Those settings, and each topic's learned `return_percent` |
| `GET /refusals?agent=` | supervisor | Refusals, newest first, with the load, the limit, the customer at the front and the `reason`: `off_shift`, `nobody_waiting`, `over_limit`, `room_kept` or `passed_on` |
| `GET /transfers?agent=` | supervisor | Each chat that has changed hands, or each that left that agent, newest first: `at`, `chat`, `from`, any `to`, the `cause` (`agent`, `supervisor` or `unanswered`), the `load` of `from` just before, and `waited_seconds` if the customer awaited a reply |
| `GET /reply-delays?agent=&from=&to=` | supervisor | The number of replies, how many took over a minute, and the mean and longest delay, for each ten points of load and for each number of active chats |

The line, agents, topics, refusals and transfers come in pages of `items`. Pass `limit` (up to 200), and the last page's `next` as `cursor`. An id is 1 to 100 unaccented English letters (a to z, in either case), digits or any of `-_.@`, and doesn't begin with a dot.

## What the chat system has to do
- **Retry messages and closes** after a 5xx or a lost reply. After a start it has a minute for that, or the chat's silence time if that's shorter. Past that, a customer who wrote during the outage can be parked, and then counts as returning, and a chat that was answered can be passed on.
- **Leave out holding and automatic messages.** The service sees no text, so "one moment, please" would count as a reply. That customer could be parked while they still wait for an answer, and their delay would be reported short.
- **Date both sides' messages by one clock.** If an agent's message is dated 50 s ahead, what the customer writes in those 50 s counts as answered, and they can be parked.
- **Post each message before fifty-one later ones in its chat,** counting both sides. One that over fifty have overtaken still counts toward whose turn it is, but is left out of the demand, and corrects no delay. Messages that were posted to a build from before this rule aren't put in order either.

## What's proved, and what isn't
The proofs take the store and its indexes on trust, and cover calls that don't panic. They use a chat's demand and kept room as the code works them out, and those formulas are only tested.

**Proved for every route and timer, including any that's added later:**
- After an assignment or a transfer, the agent is on shift and their stored load is within their limit. That load is the demand of all their active chats, plus the room kept for their parked ones.
- A parked chat has an agent's message later than its customer's latest one, so it's never awaiting a reply. That goes by the messages that have been posted, and the times that they carry.
- No change forgets a customer's latest message, or shortens their wait unless an agent has written.
- No new customer gets an agent while a returning one waits, including one who was passed on.
- No returning customer is left waiting while their earlier agent is on shift and has room, besides what's kept for others. This holds of a new store, and every change keeps it true. Data from before the proof was held to the same rule by a check at each save, which still runs.
- A chat only gets another agent, or loses its own, by being assigned from the line, or by a change that adds it to the record of transfers, with the right agents and time. Such a transfer keeps its demand, its wait and its silence. Otherwise, while its agent is on shift, an active chat stays active until it's closed, or is parked after its full silence. Noting when that silence began, and how long its topic allows, is only tested.
- A chat that's passed on isn't given to the agent whom it left for 120 s, unless it's had another since.
- No chat is recorded as unanswered unless its customer awaits a reply, and its time to answer has passed since both the assignment and the noted start of the wait, less any time that's noted as carried over a break. Taking that time from the topic is only tested.
- While a waiting customer keeps their agent, whether active or in line, no change lowers how much of the time to answer that agent has used, unless it answers some of the wait. So ending and beginning a shift doesn't.
- No chat is dropped without being recorded as closed, none that's recorded as closed stays open or is opened later, and no customer becomes new again.
- No move, refusal or transfer is removed, no count of replies goes down, and no agent without a key is put or left on shift.

**Proved of single functions.** These begin once a request has been read and its caller checked, and assume that the store can save the change. Reading requests, checking callers and showing the answers are only tested.

*Asking for work, and the line*
- An agent who asks for work gets the customer at the front if they're on shift and have room. Returning customers come before new ones, then urgent before ordinary, and then the longest wait. A chat that the agent passed on in the last 120 s is skipped, but only for another returning customer. Breaking a tie is only tested.
- If the agent is refused, that's in the log, in an entry under a minute old, with their real load and limit, and a true cause: they're off shift, nobody waits, the front doesn't fit, or every returning customer has just left them. Telling `room_kept` from `over_limit` is only tested.
- Any chat fits an agent who is on shift and has no load.
- One agent's returning customers are handed back in the order of the line, except that a lighter one may pass a heavier. This compares only that agent's own customers, so an ordinary one can be handed back while an urgent one who is another agent's, or was passed on, still waits. It also leaves out ties, and a customer who takes the room that was kept for them.

*Urgency*
- Making a chat urgent or ordinary doesn't itself change its demand, the load that it adds, its status, or when it's due to be parked or passed on. That urgency plays no part later, in the pause or in how much room is kept, is only tested.
- Putting a topic changes no chat. When a chat takes up its topic's settings, it gets that topic's urgency, and keeps its agent and its wait. That every message makes it do so is only tested.

*Messages and closes*
- A message with an allowed time is refused only if its chat is closed, or if it's an agent's and is neither to an active or parked chat nor a last reply. One that's accepted counts toward its own sender's latest time in that chat, and leaves the other side's alone.
- A customer's message that no agent has answered counts toward their wait, whatever order it's posted in. That the route passes each late message on, and where the wait starts after a reply that answers only part of it, are only tested.
- A last reply adds no delay, and parks the chat, with no room kept, just if it's later than the customer's latest message. The chat keeps its earlier agent, or still has none. Noting which chats a shift's end put in line, and when, is only tested.
- A message's topic becomes its chat's unless a later message has named one, or one with the same time has named that topic. Once a topic has been named at a time, naming it again at that time changes nothing, whatever is named in between. That the route passes each message's topic on is only tested.
- Every close of a valid id is accepted and recorded.

*The pause and reply delays.* These are about a message that's dated after all of its chat's others. Putting the pause and the delays right for a late one is only tested, except that no count of replies goes down.
- An agent's reply doesn't change the estimated pause, and a customer's message while they wait never lengthens it. A further line in the first 30 s of a wait doesn't change it. A shorter pause never means less demand.
- The customer's next answer counts the same however long the agent took to reply.
- In an active chat, a reply has a delay just when it answers a wait, and isn't dated before the assignment. It runs from the start of the wait, or from the assignment if that's later, plus what's noted as carried over a break. Working that out, and adding the delay to the right tally, are only tested.

*Transfers and the timer*
- A transfer goes through just if the chat is active, and any `to` is another agent who is on shift and has room. One that's refused changes nothing. Otherwise the chat goes where it was sent, no delay is added, and the record has the cause that it was given and the agent's real load. Which cause and which refusal a caller gets, and `waited_seconds`, are only tested.
- The start of a wait is noted when its first message is posted, and again at a reply that answers part of it, and at no other line or reply. Noting it for a chat's very first message is only tested.
- A chat that's handed back after a break has just as long left before it's due to be passed on as it had when the shift ended. That leaves out one that was put off after a start, or whose wait began before the service noted when, and a clock that's set back. A reply that answers any of the wait clears what was carried, and so does getting another agent or being passed on. That `waited_seconds` has the carried time is only tested.
- When the timer comes to a chat that's due, it parks a silent one, and passes on and records an unanswered one. But it leaves the chat active if the service has been up for under a minute and under the chat's silence time. Measuring how long it's been up, and coming to each chat on time, are only tested.

**Checked at run time:** the timer's step panics, and saves nothing, if it's called before a chat is due. The proofs that no chat is parked or counted as unanswered early rest on that check.

**Only tested:**
- Over generated days, against a plain dispatcher that shares no code with the real one (src/model.tests): demand, kept room, return rates, due times, restarts, changes of topic and of urgency, emptying a desk when its shift ends, waits that are carried over breaks, which of several returning customers is handed back, the tallies of delays, and the record of transfers. Messages there are repeated, tied, up to a minute ahead and up to a week late. The plain dispatcher works the pause and the delays out afresh from the messages' times.
- Against the real dispatcher, given the same messages in order: that the order of posting changes no demand or delay, with up to fifty overtaking a message.
- On the server: that any text will do as a message's topic, that the timer does park a silent chat and pass on an unanswered one, the reports, the feed, who may call each route, the limit on beginning shifts, races, and what survives a crash. Also that no reply to anyone else depends on an agent's key, and that an agent isn't shown another's limit, load or refusals. A refusal does show who is at the front of the line, and a refused transfer shows whether the other agent is on shift and has room.

The default numbers are guesses, and haven't been fitted to a real center's chats.
