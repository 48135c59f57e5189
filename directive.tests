import ./context { Context }
import ./tests/setup { noon }

fn covers(prefix: Str, component: Str) -> Bool {
  Directive { component: prefix, level: :debug }.covers(component)
}

test "a prefix covers whole parts of a name" {
  expect covers("db", each("db", "db.pool", "db/pool", "db::pool", "db.pool.idle"))
  expect not covers("db", each("", "d", "dbus", "db_pool", "DB", "app.db", "dbé"))
}

expect covers("", "") and covers("", "db")
expect covers("db.", "db.pool") and not covers("db.", "db")

fn is_in_scope(directive: Directive, operations: [(Text, List<Field>)]) -> Bool {
  var context = Context.new()
  for (name, fields) in operations { _ = context.enter(name, fields) }
  directive.is_in_scope(context.operations)
}

const acme: Field = ("customer", "acme")
const europe: Field = ("region", "eu")

test "the operation may enclose the event at any depth" {
  directive = Directive { operation: "request", fields: [acme], level: :debug }
  expect is_in_scope(directive, [("request", [europe, acme]), ("query", [])])
  expect not is_in_scope(directive, [])
  expect not is_in_scope(directive, [("request", [("customer", "acme2")])])
  expect not is_in_scope(directive, [("requests", [acme])])
}

test "one operation has to have the name and all the fields" {
  directive = Directive { operation: "request", fields: [acme, europe], level: :debug }
  expect not is_in_scope(directive, [("batch", [acme, europe]), ("request", [])])
  expect not is_in_scope(directive, [("request", [acme]), ("request", [europe])])
}

test "fields alone select an operation of any name" {
  directive = Directive { fields: [acme], level: :debug }
  expect is_in_scope(directive, [("transfer", [("customer", "bolt"), acme])])
  expect not is_in_scope(directive, [])
}

test "steps match separate operations in order, with any others around them" {
  directive = Directive {
    operation: "request",
    later_steps: [Step { fields: [acme] }],
    level: :off,
  }

  expect is_in_scope(directive, [("job", []), ("request", []), ("", []), ("a", [acme]), ("b", [])])
  expect is_in_scope(directive, [("query", [acme]), ("request", [acme]), ("request", [acme])])
  expect not is_in_scope(directive, [("query", [acme]), ("request", [])])
  expect not is_in_scope(directive, [("request", [acme])])
}

test "steps can be read as one list" {
  first = Step { operation: "request", fields: [acme] }
  later = Step { operation: "query" }
  single = Directive { operation: "request", fields: [acme], level: :debug }
  expect Directive { level: :debug }.steps() == [] and single.steps() == [first]
  expect Directive { ..single, later_steps: [later] }.steps() == [first, later]
}

test "precedence keeps its form" {
  directive = Directive { component: "db", fields: [acme, acme], level: :debug }
  expect directive.precedence() == (false, 1, false, 2)
  expect Directive { ..directive, operation: "job", expires: noon }.precedence()
    == (true, 1, true, 2)
}

test "an override ends at the moment of its expiry" {
  directive = Directive { level: :debug, expires: noon }
  expect directive.applies("db", [], noon - 1us)
  expect not directive.applies("db", [], noon)
}
