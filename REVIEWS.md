# Reviews

## 2027-01-08, of "Claim of each kind of message that its time is recorded" (423bcb1)
I read all of the program, and called the built server over HTTP. I found two bugs, both with an agent's messages that are posted out of order.

### Bugs
**1. A frantic chat counts as 30 points and not 70 if its replies are posted a few seconds late, so its agent is given too much.**
- *Input:* Ana (limit 100) has one chat, of the default topic. The customer's messages are dated 0, 6, 12 … 42 s, and each is posted at once. Her replies are dated 3, 9, 15 … 45 s, and each is posted 4 s after its date, so just after the customer's next message. Then three new customers write, and she asks for work three times.
- *Right answer:* the chat weighs 70, and she gets one more customer, as happens when the same messages are posted on time. The customer answers each reply in 3 s. NOTES.md lets messages be posted out of order, says that whose turn it is goes by their times, and that each gap moves the pause. The exceptions that it and README.md give are for a *customer's* message that's posted after a later one. Here every question is posted before its reply, and the chat system does all that README.md asks of it.
- *What it did:* every post got 200, the chat stayed at 30, and she got two more customers. Her load showed 90, where by the messages' times it's 130. All eight replies were reported under a load of 30 to 39.

**2. If two replies are posted in the wrong order, the report has the later one's delay.**
- *Input:* Ana gets a chat at 0 s. She replies at 5 s, and adds a line at 65 s. The second is posted first, as when the first is being retried.
- *Right answer:* one reply, of 5 s, and none over a minute, as happens when they're posted in order. The customer waited 5 s, and NOTES.md allows that order of posting and names no such exception.
- *What it did:* both posts got 200, and `GET /reply-delays` showed one reply of 65 s, with `over_a_minute` 1.

### Known gaps, for the owner to decide
README.md or NOTES.md gives each of these rules. I saw each happen, and each could hurt a user.
- **A new urgent customer waits behind an ordinary returning one,** though the ticket puts urgent chats ahead of ordinary ones (the first open question). An idle agent is even refused a new urgent customer while a chat that they passed on is in line.
- **An ordinary customer is handed back while an urgent one ahead of them still waits.** That happens if the urgent one is another agent's, even at the same weight, or if the room was kept for the ordinary one (the second open question).
- **Marking a topic urgent doesn't move those who already wait,** until they write again. So it does nothing for the quiet queue that an outage has already caused. And putting the topic again without `urgent` makes it ordinary. The ticket asks for both.
- **A retry can take a chat's urgency away.** Two messages dated the same second name `billing` and then `fraud`. When the first is posted again, the chat goes back behind ordinary ones, though README.md calls messages safe to post again.
- **An agent can dodge the time to answer, and hide the delay, by ending and beginning their shift.** With a limit of 10 s, Ana did so every 7 s. She kept the customer unanswered for 28 s, no transfer was recorded, and her reply was reported as 0.003 s. The limit on beginning shifts lets that go on for good if the time to answer is over two minutes.
- **An agent who has walked away is still handed their returning customer,** while an idle agent is told `nobody_waiting`. If that customer gives up, the report has no trace of the wait.
- **An answered customer can count as waiting.** A reply that's dated the same second as its question answers nothing, and that chat was passed on as `unanswered`. A last reply gets 409 if its question was also posted after the shift ended, and the customer stays in line.
- **A waiting customer is parked** if they write just after a reply that's dated 50 s ahead.
- **A frantic chat stays at 30 if its replies overtake their questions,** and those replies are missing from the report.
- **A chat that turns urgent between two pages of `GET /line` is on neither.**

### Tried, with nothing wrong
- Every route as a stranger and as each role, repeated and reused idempotency keys, 80 shift starts from eight callers, and a search of the data and the log for an agent's key.
- Odd ids, times, cursors, report spans, topic settings and transfer bodies.
- Eight callers making 52,000 mixed writes, with three kills. No accepted chat or close was lost, a reader of `/moves` missed nothing, each chat matched its last move, and the line was in order.
- Parking and passing on across a restart, and a second server on the same data, which is refused.
- A journal that's emptied, removed, changed by a bit or cut short. The server won't start, except on one that's cut short after a kill, where it logs a torn end and starts with what's left.
- 55,000 chats in line, of which 5,000 were returning to one agent. A message, an ask and a shift's start each took under 20 ms, and the whole line or a restart 0.4 s.

I didn't try a full disk, a clock that's set back, or data from an older build.

## 2027-01-08, second review, of "Say where the proofs of hand-backs, urgency, the pause and delays stop" (d0bee79)
I read all of the program, and looked where the review above didn't: older data, the clock, a full disk, full memory, damaged tables, and the gaps that it doesn't list. The cases marked *simulated* ran the real `main` in a test scene, and the rest ran on the built server.

**I found no new bug.** The code hasn't changed since the review above, so its two bugs are still open.

### More gaps, for the owner to decide
Each follows from a rule in README.md or NOTES.md, or is a case that they leave open. I saw each happen, and each could hurt a user.
- **A customer's message is refused whole if its topic has a space or an ñ.** `card stolen`, `billing/refund` and an empty topic get 400, and README.md asks for no retry after that. So a new customer isn't put in line, and one who had just written in an active chat was parked. README.md and the error both say "letters", but only a to z count, so no agent can be `peña` either.
- **Putting a fast clock right stalls the timer, and drops replies from the report** (simulated). Ana got three chats while the service's clock was ten minutes fast, and it was then set back. A customer with a time to answer of 30 s stayed with her unanswered for over ten minutes. A silent chat was parked ten minutes late. None of her six replies in the third chat was reported, though both clocks were right by then.
- **If the chat system's clock is 5 s slow, first replies look 5 s quicker, and the quickest vanish.** Replies after 3 s and 8 s were reported as one reply of 3 s. If it's over a minute fast, messages get 400, with the same harm as a bad topic.
- **A full disk counts against agents** (simulated). The disk was full for four minutes, and a reply that Ana wrote within seconds got 507. Within 10 s of the disk having room, her chat was passed on and recorded for good as `unanswered` for 244 s, and a customer whose message had got 507 was parked. Meanwhile nobody could end a shift, and `/healthz` said 200.
- **An outage can cost a customer the room that was kept for them** (simulated). They wrote within their ten minutes, while the service was down. Two seconds after the start, Ana was given a new customer in that room, and the retried message left them in line. They were also counted as not having come back, so `return_percent` fell from 50 to 45.
- **Two agents can dodge the time to answer by transferring a chat back and forth.** With a limit of 10 s, they kept a customer unanswered for 28 s, and the reply was reported as 0.001 s. The transfers are on record, each with a wait of 7 s. Nothing limits them: two agents added 5,700 in five seconds, which are kept for good.
- **A reply can go to the wrong agent's report, or to nobody's.** A message doesn't say which agent wrote it. So a reply that's written half a second after a supervisor's transfer, before the chat system has read the move, counts as the new agent's reply of 0.5 s. And a reply that's overtaken by its chat's close gets 410, and isn't counted.
- **One impatient customer can hold up the whole line.** After 35 s in line, six lines that are 3 s apart take them from 30 points to 70. Both agents had 40 points free and were refused, while two ordinary customers waited behind. The owner has settled both of the rules that meet here.
- **An unknown name in a query is ignored,** though one in a body gets 400. `POST /chats/c0/transfer?to=ben` gets 200, and passes the chat on to nobody.

### Tried, with nothing wrong
- Data from three older builds (3eb0b64, b251212 and 13a5998), each after 6,000 mixed requests, and with the new build killed four times as it started. Every chat, agent, topic, move, refusal, transfer and delay read as before but for `urgent`, and 17,000 more requests on each got no 5xx. The older builds refuse the newer data. A cursor for `GET /line` from before the upgrade starts again at the front.
- A memory limit of 64 MB. New chats got 507 after 92,000, while a reply, an ask, a shift's end and closes still worked. New ones were taken again after a restart, or once half were closed.
- 800,000 idempotency keys from eight agents, in 128 MB. Each got 429 at 100,000, and messages were still taken.
- A table file that's removed or cut short, which stops the start, and one that's changed by a bit, which gives 500 `damaged`. A data folder behind a link, which works, and one that's replaced while in use, which gives 503 for writes.
- The commands in README.md, an id with `%40` in its path, malformed transfer bodies, and report spans from the year 1 to 9999.

I didn't try a backup and restore, a disk that's really full, or a year of history.
