// Limits, as another program would use them.
import sim
import tasks
import verbosity { Classification, Context, Decision, Directive, Filter, Level, Site }
import ./helpers { agreed_decision, serving }
import ./setup { add_text, filter_of, noon }

// Registers a site, and returns its classification and its answer a minute later, inside a request
// for acme.
fn probe(edit filter: Filter, component: Str, level: Level) -> (Text, Classification) {
  id = filter.register(Site { component, level })
  decision = agreed_decision(filter, id, serving("acme"), noon + 1m)
  decider = match decision.directive {
    some(named) => "{filter.directive(named) else panic("it was never removed")}"
    none => "the default"
  }

  (
    "{if decision.is_enabled { "enabled" } else { "disabled" }} by {decider}",
    filter.classification(id),
  )
}

test "a limit keeps a component quiet under any override" {
  var filter = filter_of(
    "limit db.keys=off; debug for 10m; db.keys.rotate=trace in request where customer=acme for 10m"
  )

  expect probe(edit filter, "db.keys.rotate", each(Level.error, Level.debug))
    == ("disabled by limit db.keys=off", :never)
  expect probe(edit filter, "db.keystore", :debug)
    == ("enabled by debug until 2027-01-06T12:10:00.000Z", :conditional)
}

test "a limit enables nothing, and leaves room for the levels that it includes" {
  var filter = filter_of("limit db=debug")
  expect probe(edit filter, "db", :info) == ("enabled by the default", :always)
  expect probe(edit filter, "db", :debug) == ("disabled by the default", :never)
  expect probe(edit filter, "db", :trace) == ("disabled by limit db=debug", :never)

  seen = filter.revision
  _ = add_text(edit filter, "db=trace where customer=acme")
  expect filter.sites_to_reconsider(seen).sites
      .map(id => (filter.site(id).level, filter.classification(id)))
    == [(:debug, :conditional)]
  expect probe(edit filter, "db", :debug)
    == ("enabled by db=trace where customer=acme", :conditional)
  expect probe(edit filter, "db", :trace) == ("disabled by limit db=debug", :never)
}

test "of the limits that apply, the longest component is named, and then the newest" {
  var filter = filter_of("trace; limit db=warn; limit db.pool=debug; limit db=info")
  expect probe(edit filter, "db.pool", :warn) == ("enabled by trace", :always)
  expect probe(edit filter, "db.pool", :info) == ("disabled by limit db=warn", :never)
  expect probe(edit filter, "db.pool", :debug) == ("disabled by limit db=info", :never)
  expect probe(edit filter, "db.pool", :trace) == ("disabled by limit db.pool=debug", :never)
}

test "adding and removing a limit lists just the sites that it reclassifies" {
  var filter = filter_of("db=debug; http=debug in request")
  db = filter.register(Site { component: "db", level: :debug })
  http = filter.register(Site { component: "http", level: :debug })
  mail = filter.register(Site { component: "mail", level: :debug })
  all = [db, http, mail, filter.register(Site { component: "db", level: :info })]
  expect all.map(id => filter.classification(id)) == [:always, :conditional, :never, :always]

  seen = filter.revision
  limit = add_text(edit filter, "limit info")[0]
  added = filter.sites_to_reconsider(seen)
  expect added.sites == [db, http]
  expect all.map(id => filter.classification(id)) == [:never, :never, :never, :always]

  expect filter.remove(limit)
  expect filter.sites_to_reconsider(added.revision).sites == [db, http]
  expect all.map(id => filter.classification(id)) == [:always, :conditional, :never, :always]
}

test "a site stays never until the last limit that forbids it has gone" {
  var filter =
    filter_of("limit db=warn; limit db=warn; debug for 1m; debug in job for 1m; db=trace")
  site = filter.register(Site { component: "db", level: :debug })
  ids = filter.rules().map(rule => rule.id)
  seen = filter.revision
  expect filter.remove_expired(noon + 1m).size == 2 and filter.remove(ids[0])
  expect filter.classification(site) == :never and filter.sites_to_reconsider(seen).sites == []
  expect filter.remove(ids[1])
  expect filter.classification(site) == :always and filter.sites_to_reconsider(seen).sites == [site]
}

test "a program can make a limit, and list and remove it like any directive" {
  var filter = Filter.new(:info)
  site = Site { component: "db.keys", level: :error }
  limit = Directive { component: "db", level: :off, is_limit: true }
  id = filter.add(limit)
  expect filter.rules().map(rule => rule.directive) == [limit] and filter.directive(id) == limit
  expect filter.next_expiry() is none and filter.remove_expired(noon) == []
  expect filter.check(site, Context.new(), noon) == Decision { is_enabled: false, directive: id }
  expect filter.remove(id) and not filter.remove(id)
  expect filter.check(site, Context.new(), noon) == Decision { is_enabled: true, directive: none }
}

type Clause = operation | fields | expiry

fn add_with_clause(clause: Clause, is_limit: Bool) -> Size {
  var filter = Filter.new(:info), directive = Directive { level: :warn, is_limit }
  match clause {
    :operation => directive.operation = "request"
    :fields => directive.fields.push(("customer", "acme"))
    :expiry => directive.expires = noon
  }

  _ = filter.add(directive)
  filter.rules().size
}

test "a limit with an operation, fields or an expiry never reaches a Filter" {
  sim.allow_panics(1)
  clause = each(Clause.all)
  expect add_with_clause(clause, false) == 1
  expect tasks.isolated(() => add_with_clause(clause, true)) fails tasks.StopReport {
    reason: :panic,
    ..,
  }
}
