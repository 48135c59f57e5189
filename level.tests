test "a verbosity allows its own level and the less detailed ones" {
  expect Verbosity.all.map(verbosity => Level.all.filter(level => verbosity.allows(level))) == [
    [],
    [:error],
    [:error, :warn],
    [:error, :warn, :info],
    [:error, :warn, :info, :debug],
    [:error, :warn, :info, :debug, :trace],
  ]
}
