// Checks README.md's first example.
import system { FakeStdout }
import verbosity { Context, Filter, Site }

fn main() {
  var filter = Filter.new(:info)  // This decides when no directive applies.
  query = filter.register(Site { component: "db.query", level: :debug })

  typed = "db=debug in request where customer=acme for 10m"
  for directive in verbosity.parse(typed, Clock.now()) { _ = filter.add(directive) }

  var context = Context.new()  // Each task has its own.
  for customer in ["acme", "bolt"] {
    context.inside("request", [("customer", customer)], (request, _) => {
      if filter.is_enabled(query, request, Clock.now()) { Console.print("query for {customer}") }
    })
  }
}

test "only acme's query is printed" {
  var stdout = FakeStdout.new()
  code = with Console = edit stdout { main() }
  expect code == 0 and stdout.out.utf8_lossy() == "query for acme\n"
}
