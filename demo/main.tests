import system { FakeLog, FakeStdout }

test "only acme's request is detailed, and only until the override expires" {
  var stdout = FakeStdout.new()
  code = with Console = edit stdout, Log = FakeLog.new() { main() }
  expect code == 0
  expect stdout.out.utf8_lossy() == """
    At the start:
      info in http is now always
      debug in db.query is now never
      info http: served acme (by the default)
    Directive 1 is db=debug in request where customer=acme until 2027-01-15T12:10:00.000Z:
      debug in db.query is now conditional
      debug db.query: looking up orders of acme (by directive 1)
      info http: served acme (by the default)
      info http: served bolt (by the default)
    Ten minutes later:
      info http: served acme (by the default)
      debug in db.query is now never

    """
}
