// Directives with several steps, and an event's own fields, as another program would use them.
import sim
import tasks
import verbosity { Classification, Context, Directive, Field, Filter, Step }
import ./helpers { Bench }
import ./setup { noon }

const acme: Field = ("customer", "acme")

// "a x=1 > b" enters `a` with the field x=1, and then `b`.
fn nested(path: Str) -> Context {
  var context = Context.new()
  for operation in path.split('>') {
    words = operation.words().list()
    fields: List<Field> = words[1..].map(word => {
      (name, value) = word.cut('=')
      ("{name}", "{value else panic("a field needs a value")}")
    })

    _ = context.enter(words[0], fields)
  }

  context
}

test "one customer's queries on one table are detailed for ten minutes" {
  var bench =
    Bench("db=debug in request where customer=acme then in query where table=orders for 10m")
  expect bench.filter.classification(bench.site) == :conditional
  wanted = nested("request customer=acme > retry > query table=orders")
  expect bench.answer(wanted) == "enabled by 1"
  other = each(
    "request customer=acme",
    "request customer=acme > query table=users",
    "request customer=bolt > query table=orders",
    "query table=orders > request customer=acme",
  )

  expect bench.answer(nested(other)) == "disabled by default"
  expect bench.answer(wanted, now: noon + 10m) == "disabled by default"

  seen = bench.filter.revision
  _ = bench.filter.remove_expired(noon + 10m)
  expect bench.filter.sites_to_reconsider(seen).sites == [bench.site]
  expect bench.filter.classification(bench.site) == :never
}

test "each step needs an operation of its own" {
  bench =
    Bench("db=debug in retry then in retry; db=debug where customer=acme then where table=orders")
  expect bench.answer(nested("retry")) == "disabled by default"
  expect bench.answer(nested("retry > retry")) == "enabled by 1"
  expect bench.answer(nested("request customer=acme > query table=orders")) == "enabled by 2"
  expect bench.answer(nested("request customer=acme table=orders")) == "disabled by default"
}

test "a directive that nearly matches in very many ways is answered at once" {
  bench = Bench("db=debug {"in retry then ".repeat(50)}in query")
  var context = Context.new()
  for _ in 0..1000 { _ = context.enter("retry") }
  expect bench.answer(context) == "disabled by default"
  _ = context.enter("query")
  expect bench.answer(context) == "enabled by 1"
}

test "a chain holds while any operations that are still open match it in order" {
  bench = Bench("db=debug in request where customer=acme then in query")
  var context = Context.new()
  requests = List.filled_by(2, _ => context.enter("request", [acme]))
  _ = context.enter("query")
  expect bench.answer(context) == "enabled by 1"
  first = each(0, 1)
  context.leave(requests[first])
  expect bench.answer(context) == "enabled by 1"
  context.leave(requests[1 - first])
  expect bench.answer(context) == "disabled by default"
  _ = context.enter("request", [acme])
  expect bench.answer(context) == "disabled by default"
}

test "it doesn't matter when a field was set" {
  bench = Bench("db=debug in request where customer=acme then in query")
  var context = Context.new()
  request = context.enter("request")
  _ = context.enter("query")
  expect bench.answer(context) == "disabled by default"
  context.set_field(request, "customer", "acme")
  expect bench.answer(context) == "enabled by 1"
}

test "an override wins, then more fields, and then more named operations" {
  context = nested("request customer=acme > query customer=acme")
  var bench = Bench("db=debug in request then in query; db.query=off in query")
  expect bench.answer(context) == "enabled by 1"
  bench.add("warn where customer=acme")
  expect bench.answer(context) == "disabled by 3"
  bench.add(
    "trace where customer=acme then where customer=acme; off in request where customer=acme"
  )
  expect bench.answer(context) == "enabled by 4"
  bench.add("error for 10m")
  expect bench.answer(context) == "disabled by 6"
}

test "a site is conditional just while a chain can change its answer" {
  var bench = Bench("db=debug in request then in query; db=info in request")
  expect bench.filter.classification(bench.site) == :conditional
  changes: List<(Text, Classification)> = [
    ("db=info in request then in query", :never),
    ("db=debug in query then in request", :conditional),
    ("limit db=info", :never),
  ]

  for (text, classification) in changes {
    seen = bench.filter.revision
    bench.add(text)
    expect bench.filter.sites_to_reconsider(seen).sites == [bench.site]
    expect bench.filter.classification(bench.site) == classification
  }
}

const failed: Field = ("status", "500")

test "an event's fields are matched as one more operation, for that event alone" {
  var bench = Bench(
    "db=debug where customer=acme then where status=500; db=debug in request where status=500"
  )
  context = nested("request customer=acme")
  expect bench.answer(context, [failed]) == "enabled by 1"
  expect bench.answer(context) == "disabled by default"
  expect bench.answer(context, [("status", "200")]) == "disabled by default"
  expect bench.answer(nested("request customer=bolt"), [failed]) == "disabled by default"
  expect bench.answer(Context.new(), [acme, failed]) == "disabled by default"
  bench.add("db=debug where status=500")
  expect bench.answer(Context.new(), [acme, failed]) == "enabled by 3"
  bench.add("limit db=info")
  expect bench.answer(Context.new(), [acme, failed]) == "disabled by 4"
}

test "only a last step without a name matches an event's fields, and it needs all of its own" {
  bench = Bench(
    each(
      "debug where status=500 then in request",
      "debug where status=500 then where status=500",
      "debug where customer=acme and status=500",
      "debug in request then in query where status=500",
      "debug in request then in query then where status=500",
    )
  )

  expect bench.answer(nested("request customer=acme"), [failed]) == "disabled by default"
}

type Mistake = empty_later_step | emptied_later_step | emptied_first_step | limit_with_later_step

fn add_with(mistake: Mistake?, empty: Str) -> Size {
  var filter = Filter.new(:info)
  var directive = Directive {
    operation: "request",
    later_steps: [Step { operation: "query" }],
    level: :debug,
  }

  match mistake {
    some(:empty_later_step) => directive.later_steps.push(Step { operation: empty })
    some(:emptied_later_step) => directive.later_steps[0].operation = empty
    some(:emptied_first_step) => directive.operation = empty
    some(:limit_with_later_step) => directive = Directive {
      ..directive,
      operation: empty,
      is_limit: true,
    }
    none => {}
  }

  _ = filter.add(directive)
  filter.rules().size
}

test "neither an empty step among several nor a limit with a step reaches a Filter" {
  sim.allow_panics(1)
  mistake = each(Mistake.all)
  expect add_with(none, "") == 1
  expect tasks.isolated(() => add_with(mistake, "")) fails tasks.StopReport { reason: :panic, .. }
}
