# Notes

## Open questions
- **Should parking also pause after an outage that ends without a start?** Taken as no. If the disk was full, or the network was cut, while the service kept running, a customer whose message couldn't be posted can be parked before it's retried.
- **Does the chat system's clock agree with the service's?** Taken as yes. A shift's end is dated by the service, and a last reply by the chat system. If that runs 5 s ahead, a reply from the shift's last 5 s gets 409 once the chat is in line.
- **Is a last reply accepted if its question was also posted after the shift ended?** Taken as no, since the customer's message put that chat in line, and not the shift's end. The reply gets 409, and the next agent is given an answered customer.

## Rules that must always hold
1. An agent is given a chat only if their estimated load, with the room kept for parked customers, stays within their limit.
2. A chat is never parked while the customer is awaiting a reply, and a restart never brings its parking forward.
3. No new customer is given an agent while a returning one waits.
4. A returning customer goes to their earlier agent if there is room.
5. Nobody loses their place: a chat stays until the chat system closes it, and a customer who has had an agent never counts as new again.
6. Leaving a customer waiting never lowers their chat's demand.
7. A supervisor can see why each request for more work was refused.
8. An active chat stays with its agent until it's closed, its silence is up, or their shift ends.
9. Moves, refusals, delays and the ids of closed chats are kept for good, and once a close has been accepted, that chat is never in line or with an agent.
10. An agent's key is shown once, to the supervisor who asked for it, and is never saved or logged.

## Other rules
- The line is strict. An agent who can't fit the customer at the front is refused, even if a lighter chat further back would fit.
- A returning customer is one who writes again in a parked chat, or whose agent's shift ended while they awaited a reply. Someone who opens a second chat is new.
- A returning customer can't use room that's kept for others.
- A load can pass its limit when chats speed up or the limit is lowered. No chat is taken away for that.
- Among returning customers, and among new ones, whoever has awaited a reply longest is first, and a tie goes by id. But one who fits their earlier agent is handed back wherever they stand, and kept room is offered first to the customer it was kept for.
- A customer's message and an agent's with the same time leave the customer awaiting a reply.
- Messages may be posted twice or out of order, and whose turn it is, and since when, goes by their times. A customer's message that's posted after a later one adds nothing to the pause, and has no delay counted if its reply was posted first.
- A reply that's posted late answers only what was written before it. To tell what that was, the service remembers a waiting customer's first message and their latest fifty.
- A message dated over a week ago, or over a minute ahead, gets 400.
- Each gap moves the pause a third of the way, and counts as five minutes at most. A message that's dated over 30 s into a wait can only shorten it, by the gap from the customer's previous message.
- Silence is counted from when the latest message reached the service. One that's posted twice, or after a later one, doesn't restart it.
- A chat whose parking is put off after a start stays active, at its full demand. The end of a shift, and the end of kept room, aren't put off.
- An agent's message leaves a parked chat parked.
- A chat's topic is the one in the latest message that names any, or else `general`. Of two with the same time, the one that's posted last counts. A topic's new timing applies to a chat once another of its messages is posted.
- Closing an id that's never been seen adds no move.
- A new agent is on shift, and no shift ends by itself. One who walks away keeps their chats, and is still handed their returning customers.
- When an agent's shift ends, their customers who await a reply become returning ones, and the rest are parked with no room kept.
- A last reply that leaves something unanswered leaves the chat in line, and its wait runs from the first unanswered message. The shift's end is the one that put the chat there, even if the agent has begun or ended another since. Revoking a key counts as such an end. A chat that was put in line before the service began saving those ends accepts no last reply.
- Revoking a key ends the agent's shift, and another can't begin until they have a new key. A key can be revoked or replaced even when the disk is full.
- A reply delay runs from the customer's first unanswered message, or from the assignment if that's later. A reply that's dated before the assignment may be an earlier agent's, so it has none. A delay is filed under the load when the reply is posted, and `from` and `to` are widened to whole hours.
- The report counts only replies. A wait that ends without one, as when the customer gives up or the shift ends, adds no delay.
- The same refusal repeated within a minute is one entry, with a count of `requests`.
