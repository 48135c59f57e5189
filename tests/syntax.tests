import verbosity { Directive, Field, ParseError, Step, Verbosity, parse }
import ./setup { noon }

test "a directive with every clause" {
  text = `db.pool=debug in request where customer=acme and region="eu; west" for 10m`
  expect parse(text, noon) == [
    Directive {
      component: "db.pool",
      operation: "request",
      fields: [("customer", "acme"), ("region", "eu; west")],
      level: :debug,
      expires: noon + 10m,
    },
  ]

  expect "{parse(text, noon)[0]}" == text.replace("for 10m", "until 2027-01-06T12:10:00.000Z")
}

fn reprinted(text: Str) -> List<Text> { parse(text, noon).map(directive => "{directive}") }

expect reprinted(each("", " ;\n\n; ")) == []
expect reprinted(" INFO ;db = debug\r\n\nhttp=off;") == ["info", "db=debug", "http=off"]
expect reprinted("debug for 10 minutes ; warn") == ["debug until 2027-01-06T12:10:00.000Z", "warn"]
expect reprinted("in=info in where where and=for") == ["in=info in where where and=for"]

test "a directive with several steps" {
  text = `db=debug where customer="Acme Ltd" then in query then where status=500 and retry=yes`
  expect parse("{text} for 10m", noon) == [
    Directive {
      component: "db",
      fields: [("customer", "Acme Ltd")],
      later_steps: [
        Step { operation: "query" },
        Step { fields: [("status", "500"), ("retry", "yes")] },
      ],
      level: :debug,
      expires: noon + 10m,
    },
  ]

  printed = "{text} until 2027-01-06T12:00:00.000Z"
  expect reprinted("{text} until 2027-01-06T12:00:00Z; {printed}") == [printed, printed]
}

test "then is still a name anywhere but after a step" {
  (typed, steps): (Str, List<Step>) = each(
    ("debug in then", [Step { operation: "then" }]),
    ("then=debug where then=then", [Step { fields: [("then", "then")] }]),
    ("debug where a=b and then=c", [Step { fields: [("a", "b"), ("then", "c")] }]),
    ("debug in then then in then", [Step { operation: "then" }, Step { operation: "then" }]),
  )

  expect parse(typed, noon)[0].steps() == steps and reprinted(typed) == [typed]
}

test "a limit" {
  expect parse("limit db.keys=off; limit\twarn \r\nlimit limit = WARN", noon) == [
    Directive { component: "db.keys", level: :off, is_limit: true },
    Directive { level: :warn, is_limit: true },
    Directive { component: "limit", level: :warn, is_limit: true },
  ]

  expect reprinted("limit limit=WARN") == ["limit limit=warn"]
  typed = each(`limit "a b"=off`, "limit error", "limit for=info", "limit off=off")
  expect reprinted(typed) == [typed]
}

test "limit is still a name anywhere else" {
  expect parse(each("limit=debug", "limit = debug", "limit\t\r=debug", `"limit"=debug`), noon)
    == [Directive { component: "limit", level: :debug }]
  typed = each("limit=debug", "limits=off", "limit.db=off", "off in limit where limit=limit")
  expect reprinted(typed) == [typed]
}

fn refusal(text: Str) -> (Int, Int, Text)? {
  _ = parse(text, noon) catch error { return (error.line, error.column, error.message) }
  none
}

test "a mistake is refused, with its place" {
  (text, column, words) = each(
    ("db", 1, "expected off, error"),
    ("db=loud", 4, "expected off, error"),
    ("db=", 4, "expected a level"),
    ("=debug", 1, "expected a component"),
    ("db.*=debug", 4, "double quotes"),
    ("info,db=debug", 5, "double quotes"),
    ("debug where customer='acme'", 22, "double quotes"),
    ("debug in", 9, "expected an operation"),
    (`debug in ""`, 10, "can't be empty"),
    ("debug where customer", 21, "expected ="),
    ("debug where customer= for 10m", 27, "expected the end"),
    ("debug where a=1 b=2", 17, "expected the end"),
    ("debug where a=1 in request", 17, "expected the end"),
    ("debug then in query", 7, "a step before then"),
    ("debug in request then for 10m", 23, "a step after then"),
    ("debug in request then query", 23, "a step after then"),
    ("debug in request then", 22, "a step after then"),
    ("debug in request then\nin query", 22, "a step after then"),
    ("debug in request then then in query", 23, "a step after then"),
    ("debug in request THEN in query", 18, "expected the end"),
    (`debug in request "then" in query`, 18, "expected the end"),
    ("debug in request thence in query", 18, "expected the end"),
    (`debug in request then in ""`, 26, "can't be empty"),
    ("debug in request for 10m then in query", 22, "positive duration"),
    ("debug for 10m in request", 11, "positive duration"),
    ("debug for 10", 11, "positive duration"),
    ("debug for 0s", 11, "positive duration"),
    ("debug until noon", 13, "expected a time"),
    (`debug in "open\"`, 10, "never closed"),
    (`debug in "\q"`, 10, "JSON string"),
    ("limit", 6, "expected a component or a level"),
    ("limit; db=warn", 6, "expected a component or a level"),
    ("limit\ndb=warn", 6, "expected a component or a level"),
    ("limit db=loud", 10, "expected off, error"),
    ("limit limit warn", 7, "expected off, error"),
    ("limit warn  for 10m", 13, "a limit ends"),
    ("LIMIT db=warn", 1, "expected off, error"),
    (`"limit" db=warn`, 1, "expected off, error"),
  )

  expect refusal("warn\n{text}") is some((2, at, message))
    and at == column
    and message.contains(words)
}

test "a limit with a clause is refused at that word" {
  clause = each(
    "for 10m",
    "in request",
    "then in query",
    "where customer=acme",
    "until 2027-01-06T12:00:00Z",
  )
  expect refusal("limit db=warn {clause}") is some((1, 15, message))
    and message.contains("takes no in, where, for or until")
}

// Otherwise the first line would be left on for good.
expect parse("db=debug\nfor 10m", noon) fails ParseError { line: 2, .. }

test "what's printed reads back the same" (
  parts: List<(Text, Text, List<Field>, Verbosity, u32?)>,
  micros: u16,
) {
  directives = parts.map(((component, operation, fields, level, seconds)) => {
    expires = seconds.map(count => Moment.from_seconds(count) + Int(micros) * 1us)
    Directive { component, operation, fields, level, expires }
  })

  expect parse(directives.map(directive => "{directive}").join("\n"), noon) == directives
}

test "printed steps read back the same" (first: Step, later_steps: List<Step>, seconds: u32?) {
  fraction = each(0us, 1us, 1ms, 100ms)
  directive = Directive {
    operation: first.operation,
    fields: first.fields,
    later_steps,
    level: :debug,
    expires: seconds.map(count => Moment.from_seconds(count) + fraction),
  }

  expect parse("{directive}", noon) == [directive]
}

test "a printed limit reads back the same" (component: Text, level: Verbosity) {
  limit = Directive { component, level, is_limit: true }
  expect parse("{limit}", noon) == [limit]
}

const tokens: List<Text> = [
  "db", "debug", "debug ", "=", " in ", " where ", " and ", " for ", " until ", "10m", "a=b", "\"",
  "\\", ";", "\n", " ", "é", "2027-01-06T12:00:00Z", "limit", "limit ", "then", " then ",
  " then in ",
]

test "any text is either refused, or means the same once it's printed" (picks: List<u8>) {
  text = picks.map(pick => tokens[Int(pick) % tokens.size]).join("")
  directives = parse(text, noon) catch error {
    expect error.offset <= text.size
    return
  }

  expect parse(directives.map(directive => "{directive}").join(";"), noon) == directives
}
