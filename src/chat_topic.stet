// Which topic a chat is about, going by the messages that have named one.
import ./names { Name }

pub data ChatTopic {
  name: Name,
  named_at: Moment? = none,  // The time of the latest message that named it.
  tied: List<Name> = [],     // The others that were named at that time.
}

// Whether a later message has named a topic, or one with this time has named this topic.
fn ChatTopic.ignores(self, name: Name, at: Moment) -> Bool {
  latest = @named_at else return false
  at < latest or (at == latest and (name == @name or @tied.has(name)))
}

// A message that's posted late or twice doesn't undo a later change of topic.
pub fn ChatTopic.hear(edit self, name: Name, at: Moment) {
  claim @name == if (old self).ignores(name, at) { old @name } else { name }

  // From now on it also ignores a repeat of this message, and any earlier one, but nothing else.
  claim every other: Name, other_at: Moment {
    is_covered = other_at < at or (other_at == at and other == name)
    @ignores(other, other_at) == ((old self).ignores(other, other_at) or is_covered)
  }

  if @ignores(name, at) { return }
  if @named_at == at { @tied.push(@name) } else { @tied.clear() }
  @name = name
  @named_at = at
}
