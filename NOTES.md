# Notes

## Open questions
- **May a new customer be served while a returning one waits for someone with enough room?** Taken as no. An agent who can't fit the customer at the front is refused, even if a lighter chat further back would fit. That can leave attention idle for a while, but nobody is passed over for being hard work.
- **Is "one moment, please" a reply?** The service sees no text, so every agent message that it's told of counts as one. The chat system should leave out holding and automatic messages, or that customer may be parked.
- **Who is a returning customer?** Taken as one who writes again in a parked chat, or whose agent's shift ended while they awaited a reply. The service knows chats and not people, so someone who opens a second chat is new.

## Rules that must always hold
1. An agent is given a chat only if their estimated load, with the room kept for parked customers, stays within their limit.
2. A chat is never parked while the customer is awaiting a reply.
3. No new customer is given an agent while a returning one waits.
4. A returning customer goes to their earlier agent if there is room.
5. Nobody loses their place: a chat stays until the chat system closes it, and a customer who has had an agent never counts as new again.
6. Leaving a customer waiting never makes their chat look lighter.
7. A supervisor can see why each request for more work was refused.
