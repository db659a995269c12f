# Notes

## Open questions
- **If a late reply splits a wait in two, which delay is the corrected one?** Say the customer wrote at 0 s and 20 s, a reply at 65 s was filed as 65 s, and then a reply at 5 s is posted. Taken as: the reply at 65 s keeps its place in the report, with 45 s, and the 5 s is filed under the load when it's posted. So each reply stays under its own hour. It only matters if the hour or the load differs.

## Rules that must always hold
1. An agent is given a chat only if their estimated load, with the room kept for parked customers, stays within their limit.
2. A chat is never parked while the customer is awaiting a reply, and a restart never brings its parking forward.
3. No new customer is given an agent while a returning one waits, even if the new one is urgent.
4. A returning customer goes to their earlier agent if there is room. One who was passed on has no earlier agent.
5. Nobody loses their place: a chat stays until the chat system closes it, and a customer who has had an agent never counts as new again.
6. Leaving a customer waiting never lowers their chat's demand. A message that's posted late may, by showing that they're slower than they seemed.
7. A supervisor can see why each request for more work was refused.
8. An active chat only leaves its agent by a close, its full silence, their shift's end, a transfer to a named agent, being passed on, or going unanswered for its topic's time. Each of the last three is in the record of transfers.
9. Moves, refusals, transfers, delays and the ids of closed chats are kept for good, though a late message may correct a delay, and once a close has been accepted, that chat is never in line or with an agent.
10. An agent's key is shown once, to the supervisor who asked for it, and is never saved or logged.
11. Changing hands never takes an agent over their limit, restarts a customer's wait, or parks a customer who awaits a reply.
12. For 120 s, or until it's had another agent, a chat that's passed on isn't given to the agent whom it left. That agent gets no new customer while it's in line.
13. Urgency only changes the order of the line. It never changes a chat's demand or its wait, and never takes a chat from an agent.
14. While no chat is urgent, every answer is as it would be without urgency, but for the field `urgent`.
15. Within README.md's limits, and tied topics aside, the order of posting changes no demand or delay.
16. No agent gains time on a waiting customer by ending and beginning their shift.
17. Posting a message again never changes its chat's topic.

## Other rules
- The line is strict. An agent who can't fit the customer at the front is refused, even if a lighter chat further back would fit. Only a chat that they may not be given back yet is skipped.
- A returning customer is one who writes again in a parked chat, or who awaited a reply when their agent's shift ended or their chat was passed on. Someone who opens a second chat is new.
- A returning customer can't use room that's kept for others.
- A load can pass its limit when chats speed up or the limit is lowered. No chat is taken away for that.
- Among returning customers, and among new ones, the urgent are first, then whoever has awaited a reply longest, and a tie goes by id. An agent's returning customers are handed back in that order. But one who fits their earlier agent is handed back wherever they stand, even behind an urgent one who doesn't fit, and kept room is offered first to the customer it was kept for, even while an urgent one waits.
- A customer's message and an agent's with the same time leave the customer awaiting a reply.
- Messages may be posted twice or out of order, and whose turn it is, and since when, goes by their times. Two from the same side with the same time count as one.
- An agent's message that's dated before the customer's first adds nothing to the pause.
- A late message to a parked chat can change its demand, but not the room that's kept for it.
- A reply that's posted late answers only what was written before it. To tell what that was, the service remembers a waiting customer's first message and their latest fifty-one.
- A message dated over a week ago, or over a minute ahead, gets 400.
- Each gap moves the pause a third of the way, and counts as five minutes at most. A message that's dated over 30 s into a wait can only shorten it, by the gap from the customer's previous message.
- Silence is counted from when the latest message reached the service. One that's posted twice, or after a later one, doesn't restart it.
- A chat whose parking or passing on is put off after a start stays active, at its full demand. The end of a shift, and the end of kept room, aren't put off.
- Only a start puts those off. If the disk was full, or the network was cut, while the service kept running, a chat can be parked or passed on before a message is retried.
- An agent's message leaves a parked chat parked, even one that was passed on.
- A chat's topic is the one in the latest message that names any, or else `general`. Of two with the same time, the one that's posted last counts, unless its topic has already been named at that time. A build from before that rule saved only the topic that won, so one that lost under it can still win once. A topic's new timing or urgency applies to a chat once another of its messages is posted, even a repeat.
- A message whose topic is neither a string nor null gets 400, and so does one whose topic isn't valid Unicode, as with half of a surrogate pair.
- A topic or a chat that was saved before there was urgency isn't urgent. A null `urgent` gets 400.
- A change of urgency adds no move.
- Closing an id that's never been seen adds no move.
- A new agent is on shift, and no shift ends by itself. One who walks away keeps their chats, but for those that are passed on, and is still handed their returning customers.
- When an agent's shift ends, their customers who await a reply become returning ones, and the rest are parked with no room kept.
- A last reply that leaves something unanswered leaves the chat in line, and its wait runs from the first unanswered message. The shift's end is the one that put the chat there, even if the agent has begun or ended another since. Revoking a key counts as such an end. A chat that was put in line before the service began saving those ends accepts no last reply.
- The chat system's clock is taken to agree with the service's. A shift's end and a passing on are dated by the service, so if the chat system runs 5 s ahead, a last reply from the final 5 s gets 409.
- A last reply gets 409 if its question was also posted after the shift ended or the chat was passed on, since the customer's message put that chat in line.
- A transfer is checked in this order: the caller's role, the body, the chat's id, that it's active, that the caller may move it, and then `to`. So any agent gets 409 `not_active`, and not 403, for a chat that isn't active.
- Transfers have no rate limit.
- At exactly 120 s, an agent may be given a chat that left them. They still have to ask for it.
- A refusal's front is the customer who would be offered to that agent, or else the first who was skipped. That holds off shift too.
- The time to answer restarts when a reply that answers part of the wait is posted, even an earlier agent's. A customer's line that's posted during the wait doesn't restart it, even if it's dated before the rest. For a wait that began before the service saved when it was posted, the message's own time is used.
- Over a break, each clock goes on from where it stopped. So the time to answer carries what had passed since the wait was posted, and `waited_seconds` and the delay carry what had passed since its date. Nothing is carried if the customer's message was only posted after the shift ended, or from a shift that ended under a build from before this rule.
- `waited_seconds` has fractions of a second, as the report of delays does.
- Revoking a key ends the agent's shift, and another can't begin until they have a new key. A key can be revoked or replaced even when the disk is full.
- A reply delay runs from the customer's first unanswered message, or from the assignment if that's later, and has any time that was carried over a break. A reply that's dated before the assignment may be an earlier agent's, so it has none, even if that assignment is a hand-back after a break. A delay is filed under its reply's hour, and under the load just before the message that brings it to light, and `from` and `to` are widened to whole hours.
- A late message that's dated before the assignment brings no delay to light either, and a hand-back counts as an assignment. The same goes for one that's dated before an earlier agent's last reply, if that was dated ahead, or no later than a message that was posted to a build from before delays were corrected.
- The report counts only replies. A wait that ends without one, as when the customer gives up, the shift ends or the chat changes hands, adds no delay.
- The same refusal repeated within a minute is one entry, with a count of `requests`.
