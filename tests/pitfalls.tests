// Behavior that may surprise a user, and that README.md or NOTES.md therefore spells out.
import verbosity { Classification, Context, Site }
import ./helpers { Bench }
import ./setup { add_text, filter_of, noon }

fn debug_site(component: Str) -> Site { Site { component, level: :debug } }

test "a limit guards nothing that's spelled differently" {
  (limit, component, answer) = each(
    ("db.keys", "db.keys", "disabled by 2"),
    ("db.keys", "db.keys/old", "disabled by 2"),
    ("db.keys", "db/keys", "enabled by 1"),
    ("db.keys", "db::keys", "enabled by 1"),
    ("db.keys", "DB.keys", "enabled by 1"),
    ("db.keys.", "db.keys", "enabled by 1"),
    ("db.keys.", "db.keys.old", "disabled by 2"),
  )

  expect Bench("debug; limit {limit}=off", debug_site(component)).answer(now: noon) == answer
}

test "an expiry belongs to one directive, and not to the whole text" {
  (component, answer, classification) =
    each(("db", "enabled by 1", Classification.always), ("http", "disabled by default", :never))
  var bench = Bench("db=debug; http=debug for 10m", debug_site(component))
  expect bench.answer(now: noon + 10m) == answer
  expect bench.filter.remove_expired(noon + 10m).size == 1
  expect bench.filter.classification(bench.site) == classification
}

test "a semicolon never starts a comment" {
  expect verbosity.parse("; db=trace", noon).map(directive => "{directive}") == ["db=trace"]
}

test "asking for detail can take some away" {
  var bench = Bench("db.pool=trace; db=debug for 10m", Site { component: "db.pool", level: :trace })
  expect bench.filter.classification(bench.site) == :conditional
  expect bench.answer(now: noon + 9m) == "disabled by 2"
  expect bench.answer(now: noon + 10m) == "enabled by 1"
  debug = bench.filter.register(debug_site("db.pool"))
  expect bench.filter.classification(debug) == :always
}

test "inside doesn't leave an operation that its work entered by hand" {
  bench = Bench("db=debug where customer=acme", debug_site("db"))
  var context = Context.new()
  query = context.inside("request", [], (edit request, _) => {
    request.enter("query", [("customer", "acme")])
  })

  expect context.operations.map(operation => operation.name) == ["query"]
  expect bench.answer(context, now: noon) == "enabled by 1"
  context.leave(query)
  expect bench.answer(context, now: noon) == "disabled by default"
}

test "a late renewal that's given an earlier time works, unless the override was cleaned up" {
  var bench = Bench("db=debug for 10m", debug_site("db"))
  expect bench.renew(1, noon + 11m, 10m) is none

  var cleaned = copy bench
  _ = cleaned.filter.remove_expired(noon + 11m)
  expect cleaned.renew(1, noon + 9m, 10m) is none

  expect bench.renew(1, noon + 9m, 10m) == noon + 19m
  expect bench.answer(now: noon + 11m) == "enabled by 1"
}

test "an expiry after the year 9999 prints as the end of that year" {
  bench = Bench("debug for 99999999h", debug_site("db"))
  printed = "{bench.filter.rules()[0].directive}"
  expect printed == "debug until 9999-12-31T23:59:59.999Z"
  later = noon + 80_000_000h
  expect bench.answer(now: later) == "enabled by 1"
  expect Bench(printed, debug_site("db")).answer(now: later) == "disabled by default"
}

test "ids don't survive printing the directives and loading them again" {
  var filter = filter_of("")
  ids = add_text(edit filter, "db=debug for 10m; http=debug for 10m; mail=debug for 10m")
  expect filter.remove(ids[0])
  expect filter.rules().map(rule => (Int(rule.id), rule.directive.component))
    == [(2, "http"), (3, "mail")]

  restarted = filter_of(filter.rules().map(rule => "{rule.directive}").join("\n"))
  expect restarted.rules().map(rule => (Int(rule.id), rule.directive.component))
    == [(1, "http"), (2, "mail")]
  expect restarted.rules().all(rule => rule.directive.expires == noon + 10m)
}

test "precedence and selects only look at the first step, and rank counts them all" {
  text = "db=debug where customer=acme then in query where table=orders"
  directive = verbosity.parse(text, noon)[0]
  expect directive.precedence() == (false, 1, false, 2) and directive.rank() == (false, 2, 1, 2)
  expect directive.selects("request", [("customer", "acme")])
  expect not directive.selects("query", [("table", "orders")])
}
