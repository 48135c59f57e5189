// Checks README.md's way of making a directive from an outside value.
import verbosity { Context, Directive, DirectiveId, Filter, Site }
import ./helpers { query_debug, serving }
import ./setup { noon }

fn debug_customer(edit filter: Filter, customer: Str, now: Moment) -> DirectiveId {
  filter.add(Directive {
    component: "db",
    fields: [("customer", customer)],
    level: :debug,
    expires: now + 10m,
  })
}

fn is_detailed(filter: Filter, customer: Str, now: Moment) -> Bool {
  filter.check(query_debug, serving(customer), now).is_enabled
}

test "a name that looks like directives gives one override, for that name" {
  (name, printed): (Str, Str) = each(
    ("x;trace;off where a=b", `"x;trace;off where a=b"`),
    (`x";trace;off where a="b`, `"x\";trace;off where a=\"b"`),
    ("x\ntrace", `"x\ntrace"`),
    ("", `""`),
  )

  var filter = Filter.new(:info)
  http = filter.register(Site { component: "http", level: :trace })
  _ = debug_customer(edit filter, name, noon)
  expect filter.rules().map(rule => "{rule.directive}")
    == ["db=debug where customer={printed} until 2027-01-06T12:10:00.000Z"]
  expect is_detailed(filter, name, noon + 9m) and not is_detailed(filter, name, noon + 10m)
  expect not is_detailed(filter, "x", noon + 9m) and filter.classification(http) == :never
}

const syntax: List<Text> = [
  "x", ";", "\n", "\"", "\\", " ", "=", "trace", " and a=b", " then in a", "*",
]

test "any name gives one override, which matches just that name" (
  picks: List<u8>,
  rest: Text,
  stranger: Text,
) {
  name = picks.first_items(6).map(pick => syntax[Int(pick) % syntax.size]).join("") + rest
  var filter = Filter.new(:info)
  id = debug_customer(edit filter, name, noon)
  expect filter.rules().map(rule => rule.id) == [id]
  customers: List<Text> = [name, stranger, "", "x", "{name}x", name.trim(), name.upper_ascii()]
  for customer in customers {
    expect is_detailed(filter, customer, noon + 9m) == (customer == name)
    expect not is_detailed(filter, customer, noon + 10m)
  }

  expect not filter.check(query_debug, Context.new(), noon).is_enabled
}
