// Checks the making of a directive from a value that came from outside the program.
import verbosity { Context, DirectiveId, Filter, Site }

fn debug_customer(edit filter: Filter, customer: Str, now: Moment) -> DirectiveId {
  directives = verbosity.parse("db=debug where customer={customer} for 10m", now)
  directives.map(directive => filter.add(directive))[0]
}

const noon = Moment.from_seconds(1_799_236_800)  // On 2027-01-06.
const query_debug = Site { component: "db.query", level: :debug }

fn is_detailed(filter: Filter, customer: Str, now: Moment) -> Bool {
  var context = Context.new()
  _ = context.enter("request", [("customer", customer)])
  filter.check(query_debug, context, now).is_enabled
}

test "a name that looks like directives gives one override, for that name" {
  (name, printed): (Str, Str) = each(
    ("x;trace;off where a=b", `"x;trace;off where a=b"`),
    (`x";trace;off where a="b`, `"x\";trace;off where a=\"b"`),
    ("x\ntrace", `"x\ntrace"`),
    ("", `""`),
  )

  var filter = Filter.new(:info)
  http = filter.register(Site { component: "http", level: :trace })
  _ = debug_customer(edit filter, name, noon)
  expect filter.rules().map(rule => "{rule.directive}")
    == ["db=debug where customer={printed} until 2027-01-06T12:10:00.000Z"]
  expect is_detailed(filter, name, noon + 9m) and not is_detailed(filter, name, noon + 10m)
  expect not is_detailed(filter, "x", noon + 9m) and filter.classification(http) == :never
}
