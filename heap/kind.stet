// The kinds of value that a script can tell apart. An object keeps its kind in every form.

pub table Kind | phrase: Str {
  integer      | "an integer"
  list         | "a list"
  record       | "a record"
  text         | "a text"
}

// A sequence has a size that can change, and a capacity.
pub fn Kind.is_sequence(self) -> Bool { self is :list | :text }

// The kinds that would do for one of a call's arguments.
pub table Expected | phrase: Str {
  integer          | "an integer"
  list             | "a list"
  text             | "a text"
  sequence         | "a list or a text"
  object           | "a list, a record or a text"
}
