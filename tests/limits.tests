// Limits, as another program would use them.
import sim
import tasks
import verbosity { Context, Decision, Directive, Filter, Site }

const noon = Moment.from_seconds(1_800_000_000)

test "a program can make a limit, and list and remove it like any directive" {
  var filter = Filter.new(:info)
  site = Site { component: "db.keys", level: :error }
  limit = Directive { component: "db", level: :off, is_limit: true }
  id = filter.add(limit)
  expect filter.rules().map(rule => rule.directive) == [limit] and filter.directive(id) == limit
  expect filter.next_expiry() is none and filter.remove_expired(noon) == []
  expect filter.check(site, Context.new(), noon) == Decision { is_enabled: false, directive: id }
  expect filter.remove(id) and not filter.remove(id)
  expect filter.check(site, Context.new(), noon) == Decision { is_enabled: true, directive: none }
}

type Clause = operation | fields | expiry

fn add_with_clause(clause: Clause, is_limit: Bool) -> Size {
  var filter = Filter.new(:info), directive = Directive { level: :warn, is_limit }
  match clause {
    :operation => directive.operation = "request"
    :fields => directive.fields.push(("customer", "acme"))
    :expiry => directive.expires = noon
  }

  _ = filter.add(directive)
  filter.rules().size
}

test "a limit with an operation, fields or an expiry never reaches a Filter" {
  sim.allow_panics(1)
  clause = each(Clause.all)
  expect add_with_clause(clause, false) == 1
  expect tasks.isolated(() => add_with_clause(clause, true)) fails tasks.StopReport {
    reason: :panic,
    ..,
  }
}
