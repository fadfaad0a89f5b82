// The names of ledgers and of jobs.

pub type Name = Text where not it.is_empty()

// Returns the name that a caller gave. An empty one is no name.
pub fn given(text: Str?) -> Name? {
  claim result == if text == "" { none } else { text }

  Name.of(try text)
}

pub spec fn uses_of(names: [Name?], job: Name) -> Int { names.count(each => each == job) }
