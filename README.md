# How Many Chats at Once

A chat dispatcher that judges an agent's spare attention from the rhythm of their open conversations, and parks quiet customers without losing their place.
