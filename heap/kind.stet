// The kinds of value that a script can tell apart. An object keeps its kind in every form.

pub table Kind | phrase: Str {
  integer      | "an integer"
  list         | "a list"
  record       | "a record"
}

// The kinds that would do for one of a call's arguments.
pub table Expected | phrase: Str {
  integer          | "an integer"
  list             | "a list"
  object           | "a list or a record"
}
