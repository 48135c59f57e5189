// How detailed an event is, and how much detail is wanted.

// The level of an event, from the least detailed to the most.
pub table Level | detail: Int {
  error         | 1
  warn          | 2
  info          | 3
  debug         | 4
  trace         | 5
}

// The most detailed level to emit. No event can have the level `off`, so this has its own type.
pub table Verbosity | detail: Int {
  off               | 0
  error             | 1
  warn              | 2
  info              | 3
  debug             | 4
  trace             | 5
}

pub fn Verbosity.allows(self, level: Level) -> Bool {
  // This names the levels, so that it doesn't depend on the numbers above.
  claim result == match self {
    :off => false
    :error => level is :error
    :warn => level is :error | :warn
    :info => level is :error | :warn | :info
    :debug => level is :error | :warn | :info | :debug
    :trace => true
  }

  level.detail <= @detail
}
