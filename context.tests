fn names(context: Context) -> List<Text> { context.operations.map(operation => operation.name) }

test "operations can be left in any order" {
  var context = Context.new()
  request = context.enter("request")
  query = context.enter("query")
  context.leave(request)
  expect names(context) == ["query"]
  context.leave(query)
  expect names(context) == []
}

test "leaving an operation twice doesn't end a later one just like it" {
  var context = Context.new()
  first = context.enter("request")
  context.leave(first)
  _ = context.enter("request")
  context.leave(first)
  expect names(context) == ["request"]
}

test "a copy stays inside an operation that the original has left" {
  var parent = Context.new()
  request = parent.enter("request")
  child = parent
  parent.leave(request)
  expect names(parent) == [] and names(child) == ["request"]
}

data Declined {}

test "inside leaves its operation when the work returns" {
  var context = Context.new()
  expect context.inside("request", [], (edit inner, _) => names(inner)) == ["request"]
  expect names(context) == []
}

test "inside leaves its operation when the work fails" {
  var context = Context.new()
  expect context.inside("request", [], (_, _) => { fail Declined {} }) fails Declined {}
  expect names(context) == []
}

test "set_field replaces one field of one operation" {
  var context = Context.new()
  _ = context.enter("batch", [("customer", "bolt")])
  request = context.enter("request", [("customer", "guest"), ("region", "eu")])
  context.set_field(request, "customer", "acme")
  expect context.operations[0].fields == [("customer", "bolt")]
  expect context.operations[1].fields == [("region", "eu"), ("customer", "acme")]
}
