fn names(context: Context) -> List<Text> { context.operations.map(operation => operation.name) }

test "operations can be left in any order" {
  var context = Context.new()
  request = context.enter("request")
  query = context.enter("query")
  context.leave(request)
  expect names(context) == ["query"]
  context.leave(query)
  expect names(context) == []
}

test "leaving an operation twice doesn't end a later one just like it" {
  var context = Context.new()
  first = context.enter("request")
  context.leave(first)
  _ = context.enter("request")
  context.leave(first)
  expect names(context) == ["request"]
}

test "a copy stays inside an operation that the original has left" {
  var parent = Context.new()
  request = parent.enter("request")
  child = parent
  parent.leave(request)
  expect names(parent) == [] and names(child) == ["request"]
}

test "an id that the original gave after copying doesn't touch the copy's own operation" {
  var original = Context.new()
  var child = copy original
  (name, fields): (Text, List<Field>) = each(
    ("cleanup", []),
    ("cleanup", [("customer", "acme")]),
    ("request", []),
    ("request", [("customer", "bolt")]),
    ("request", [("account", "acme")]),
    ("request", [("acme", "customer")]),
    ("request", [("customera", "cme")]),
    ("request", [("customer", "acme"), ("", "")]),
  )

  foreign = original.enter(name, fields)
  _ = child.enter("request", [("customer", "acme")])
  before = copy child.operations
  child.set_field(foreign, "customer", "core")
  child.leave(foreign)
  expect child.operations == before
}

test "an id from before the copy works in both, even after set_field" {
  var original = Context.new()
  request = original.enter("request", [("customer", "guest")])
  var child = copy original
  child.set_field(request, "customer", "acme")
  child.leave(request)
  expect names(child) == [] and original.operations[0].fields == [("customer", "guest")]
  original.leave(request)
  expect names(original) == []
}

// README.md warns of this. Equal values that get equal calls can't give different results.
test "two copies that enter the very same operation give the same id" {
  var original = Context.new()
  var child = copy original
  expect original.enter("query") == child.enter("query")
}

data Declined {}

test "inside leaves its operation when the work returns" {
  var context = Context.new()
  expect context.inside("request", [], (edit inner, _) => names(inner)) == ["request"]
  expect names(context) == []
}

test "inside leaves its operation when the work fails" {
  var context = Context.new()
  expect context.inside("request", [], (_, _) => { fail Declined {} }) fails Declined {}
  expect names(context) == []
}

test "set_field replaces one field of one operation" {
  var context = Context.new()
  _ = context.enter("batch", [("customer", "bolt")])
  request = context.enter("request", [("customer", "guest"), ("region", "eu")])
  context.set_field(request, "customer", "acme")
  expect context.operations[0].fields == [("customer", "bolt")]
  expect context.operations[1].fields == [("region", "eu"), ("customer", "acme")]
}
