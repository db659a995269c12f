// A message, as far as this service knows it. It sees no text.

pub type Sender = customer | agent

pub data Message { at: Moment, from: Sender }

// A message that more than this many later ones have overtaken is too late to be put in order.
pub const max_overtaking = 50

// How many of a chat's latest messages it takes to put a late one in order: those that may have
// overtaken it, and one that's tied with it. Keeping no more keeps a row small.
pub const max_remembered = max_overtaking + 1

// In a tie, the customer's goes first.
pub fn Message.goes_before(self, other: Message) -> Bool {
  @at < other.at or (@at == other.at and @from == :customer and other.from == :agent)
}
