// The ids that callers choose for agents, chats and topics. Each has to fit in a path as it is.

const name_bytes = ascii_set_where(c => c.is_letter() or c.is_digit() or c is '-' | '_' | '.' | '@')

pub type Name = Text
  where is_name(it), "must be 1 to 100 letters, digits or any of -_.@, and not begin with a dot"

fn is_name(text: Str) -> Bool {
  1 <= text.size <= 100 and not text.starts_with(".") and text.bytes.all(c => name_bytes.has(c))
}

expect is_name("maria.santos@example.com") and is_name("a".repeat(100))
expect ["", "..", "a/b", "a b", "a".repeat(101)].all(text => not is_name(text))
