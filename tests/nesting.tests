// Checks README.md's example of steps and an event's own fields.
import verbosity { Context, Filter, Site }

fn detailed_events(now: Moment) -> List<Text> {
  var filter = Filter.new(:info), context = Context.new(), events = List<Text>()
  done = filter.register(Site { component: "db.query", level: :debug })
  typed = "db=debug in request where customer=acme then in query then where status=500"
  for directive in verbosity.parse(typed, now) { _ = filter.add(directive) }

  for (customer, status) in [("acme", "200"), ("acme", "500"), ("bolt", "500")] {
    context.inside("request", [("customer", customer)], (edit request, _) => {
      request.inside("query", [("table", "orders")], (query, _) => {
        if filter.is_enabled_with(done, query, now, [("status", status)]) {
          events.push("{status} for {customer}")
        }
      })
    })
  }

  events
}

expect detailed_events(Moment.epoch()) == ["500 for acme"]
