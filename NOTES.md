# Notes

## Rules that must always hold
1. However a chat is moved, its agent is only given it if their estimated load, with the room kept for parked customers, stays within their limit, and it's never parked while the customer awaits a reply. A restart never brings its parking forward.
2. Returning customers go first. No new customer is given an agent while one waits, even if the new one is urgent, and each goes to their earlier agent if they have one with room.
3. Nobody loses their place. A chat stays until the chat system closes it, a customer who has had an agent never counts as new again, and changing hands never restarts their wait.
4. An agent gains nothing by leaving a customer waiting. That never lowers the chat's demand, and ending and beginning a shift gains them no time.
5. An active chat only leaves its agent by a close, its full silence, their shift's end, a transfer to a named agent, being passed on, or going unanswered for its topic's time. Each of the last three is in the record of transfers.
6. For 120 s, or until it's had another agent, a chat that's passed on isn't given to the agent whom it left. That agent gets no new customer while it's in line.
7. Urgency only changes the order of the line. It never changes a chat's demand or its wait, and never takes a chat from an agent.
8. Within README.md's limits, and tied topics aside, the order of posting changes no demand or delay. Posting a message again never changes its chat's topic.
9. History is kept for good: moves, transfers, delays, why each request for more work was refused, and the ids of closed chats. A late message may correct a delay, but a closed chat is never again in line or with an agent.
10. An agent's key is shown once, to the supervisor who asked for it, and is never saved or logged.

## Other rules

### The line
- The line is strict. An agent who can't fit the customer at the front is refused, even if a lighter chat further back would fit. Only a chat that they may not be given back yet is skipped.
- A tie in the line goes by id.
- A returning customer is one who writes again in a parked chat, or who awaited a reply when their agent's shift ended or their chat was passed on. Someone who opens a second chat is new.
- An agent's returning customers are handed back in the order of the line. But one who fits is handed back wherever they stand, even behind an urgent one who doesn't fit.
- Kept room is offered first to the customer it was kept for, even while an urgent one waits. No other returning customer can use it.
- A load can pass its limit when chats speed up or the limit is lowered. No chat is taken away for that.
- A refusal's front is the customer who would be offered to that agent, or else the first who was skipped. That holds off shift too.
- The same refusal repeated within a minute is one entry, with a count of `requests`.

### Messages and topics
- A message dated over a week ago, or over a minute ahead, gets 400.
- Whose turn it is, and since when, goes by the messages' times. Two from the same side with the same time count as one. If both sides write at the same time, the customer's goes first, and they still await a reply.
- A reply that's posted late answers only what was written before it. To tell what that was, the service remembers a waiting customer's first message and their latest fifty-one.
- Each gap moves the pause a third of the way, and counts as five minutes at most. Lines in the first 30 s of a wait are one turn, and leave it alone. A later one can only shorten it, by the gap from the customer's previous message.
- An agent's message that's dated before the customer's first adds nothing to the pause.
- A late message may raise or lower a chat's demand, but doesn't change the room that's kept for it.
- A chat's topic is the one in the latest message that names any, or else `general`. Of two with the same time, the one that's posted last counts, unless its topic has already been named at that time.
- A chat takes up its topic's new settings even from a message that's a repeat. A change of urgency adds no move.
- A message whose topic is neither a string nor null gets 400, and so does one whose topic isn't valid Unicode, as with half of a surrogate pair. So does a topic whose `urgent` is null.
- Closing an id that's never been seen adds no move.

### Parking and the time to answer
- Silence is counted from when the latest message reached the service. One that's posted twice, or after a later one, doesn't restart it.
- An agent's message leaves a parked chat parked, even one that was passed on.
- The time to answer runs from the assignment or transfer, or from the posting of the message that began the wait if that's later. It restarts when a reply that answers part of the wait is posted, even an earlier agent's. A customer's further line doesn't restart it, even if it's dated before the rest.
- A chat whose parking or passing on is put off after a start stays active, at its full demand. The end of a shift, and the end of kept room, aren't put off.
- Only a start puts those off. If the disk was full, or the network was cut, while the service kept running, a chat can be parked or passed on before a message is retried.

### Shifts and last replies
- A new agent is on shift, and no shift ends by itself. One who walks away keeps their chats, but for those that are passed on, and is still handed their returning customers.
- Revoking a key ends the agent's shift, and another can't begin until they have a new key. A key can be revoked or replaced even when the disk is full.
- Over a break, each clock goes on from where it stopped, however many breaks there are. So the time to answer carries what had passed since the wait was posted, and `waited_seconds` and the delay carry what had passed since its date.
- Nothing is carried if the customer's message was only posted after the shift ended. A reply that answers any of the wait uses up what was carried, and a transfer or a passing on starts afresh.
- A last reply that answers everything parks the chat with no room kept, under that agent after a shift's end, and otherwise under nobody. One that doesn't leaves the chat in line, and its wait runs from the first unanswered message.
- For a last reply, the shift's end is the one that put the chat in line, even if the agent has begun or ended another since. That end, like a passing on, is dated by the service, so if the chat system runs 5 s ahead, a last reply from the final 5 s gets 409.
- A last reply gets 409 if its question was also posted after the shift ended or the chat was passed on, since the customer's message put that chat in line.

### Transfers
- A transfer is checked in this order: the caller's role, the body, the chat's id, that it's active, that the caller may move it, and then `to`. So any agent gets 409 `not_active`, and not 403, for a chat that isn't active.
- Transfers have no rate limit.
- At exactly 120 s, an agent may be given a chat that left them. They still have to ask for it.
- `waited_seconds` has fractions of a second, as the report of delays does.

### Reply delays
- A delay runs from the customer's first unanswered message, or from the assignment if that's later, and has any time that was carried over a break. A hand-back and a transfer count as assignments.
- The report counts only replies. A wait that ends without one, as when the customer gives up, the shift ends or the chat changes hands, adds no delay. Nor does a last reply, or any that's dated before the assignment, since it may be an earlier agent's.
- A delay is filed under its reply's hour, and under the load just before the message that brings it to light. A corrected one stays where it was filed. The report's `from` and `to` are widened to whole hours.
- If a late reply splits a wait in two, the later reply keeps its place in the report, with a shorter delay, and the late one's delay is filed anew.
- A late message neither corrects a delay nor brings one to light if it's posted after the chat has been parked, put in line or transferred. The same goes for one that's dated before the assignment, or before an earlier agent's last reply if that was dated ahead.

### Data from older builds
- A topic or a chat that was saved before there was urgency isn't urgent.
- A build that didn't save tied topics saved only the one that won, so one that lost under it can still win once.
- Messages that were posted to a build that didn't put them in order stay as it took them. A late message that's dated no later than one of those changes no delay.
- A chat that was put in line by a build that didn't save when accepts no last reply, and nothing is carried from a shift that ended under a build that carried nothing.
- If a wait began under a build that didn't save when it was posted, the message's own time is used.
