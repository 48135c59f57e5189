// The promises under Leaving in README.md.

part of proved

// What a task may do while it's inside an operation. A number picks one of the other operations,
// which may have been entered before that one or after it.
pub type Action =
  | enter(Text, List<Field>)
  | leave(Size)
  | set_field(Size, Text, Text)
  | set_own_field(Text, Text)

// After an operation is left, the answer is the one in a context that did everything else, but
// never entered it.
pub fn leaving_undoes_entering(
  filter: Filter,
  start: Context,
  name: Str,
  fields: List<Field>,
  actions: [Action],
  site: Site,
  now: Moment,
  event: [Field],
) -> Bool {
  claim result

  var visited = start, untouched = start
  id = visited.enter(name, fields)
  act_on_both(edit visited, edit untouched, id, actions)
  visited.leave(id)
  proof ids_are_ignored(filter, visited, untouched, site, now, event)
  filter.check_with(site, visited, now, event) == filter.check_with(site, untouched, now, event)
}

data WorkFailed {}

// `inside` runs the work inside the operation, and passes on its result or its failure. Either way,
// the answer is then the one in a context that never entered it.
pub fn inside_enters_and_leaves(
  filter: Filter,
  start: Context,
  name: Str,
  fields: List<Field>,
  actions: [Action],
  outcome: Int?,
  site: Site,
  now: Moment,
  event: [Field],
) -> Bool {
  claim result

  var visited = start, untouched = start, runs = 0, was_inside = false
  returned: Int? = visited.inside(name, fields, (edit context, id) => {
    runs += 1
    was_inside = context.operations == start.operations + [Operation { id, name, fields }]
    act_on_both(edit context, edit untouched, id, actions)
    outcome else fail WorkFailed {}
  }) catch _ {
    none
  }

  proof ids_are_ignored(filter, visited, untouched, site, now, event)
  runs == 1
    and was_inside
    and returned == outcome
    and filter.check_with(site, visited, now, event)
      == filter.check_with(site, untouched, now, event)
}

// Leaving an operation doesn't change an answer whose directive still has what it asks for.
pub fn leaving_keeps_other_detail(
  filter: Filter,
  edit context: Context,
  id: OperationId,
  site: Site,
  now: Moment,
  event: [Field],
) -> Bool {
  claim result

  before = filter.check_with(site, context, now, event)
  leave_narrowing(edit context, id, event)
  if before.directive is some(decider) and filter.directive(decider) is some(directive) {
    if not directive.is_in_scope(context.operations, event) { return true }
  }

  filter.check_with(site, context, now, event) == before
}

// An id is never used again. So whatever a task does after it leaves an operation, that id can't
// end or change another.
pub fn id_is_harmless_once_left(
  edit context: Context,
  id: OperationId,
  actions: [Action],
  field: Field,
) -> Bool {
  require context.operations.any(operation => operation.id == id)

  claim result

  context.leave(id)
  for action in actions {
    invariant context.has_left(id)

    match action {
      :enter(name, fields) => _ = context.enter(name, fields)
      :leave(at) => if at < context.operations.size { context.leave(context.operations[at].id) }
      :set_field(at, name, value) => if at < context.operations.size {
        context.set_field(context.operations[at].id, name, value)
      }
      :set_own_field(name, value) => context.set_field(id, name, value)
    }
  }

  before = copy context.operations
  context.set_field(id, field.0, field.1)
  context.leave(id)
  context.operations == before
}

// The rest only serves the promises above.

// Takes each action in a context that has just entered the operation `id`, and in one that hasn't.
fn act_on_both(edit visited: Context, edit untouched: Context, id: OperationId, actions: [Action]) {
  proved require has_one_more(visited, untouched, id, untouched.operations.size)

  claim any own in 0..visited.operations.size { has_one_more(visited, untouched, id, own) }

  var own = untouched.operations.size
  for action in actions {
    invariant has_one_more(visited, untouched, id, own)

    match action {
      :enter(name, fields) => {
        _ = visited.enter(name, fields)
        _ = untouched.enter(name, fields)
      }
      :leave(at) => if at < untouched.operations.size {
        visited.leave(visited.operations[skipping(own, at)].id)
        untouched.leave(untouched.operations[at].id)
        if at < own { own -= 1 }
      }
      :set_field(at, name, value) => if at < untouched.operations.size {
        visited.set_field(visited.operations[skipping(own, at)].id, name, value)
        untouched.set_field(untouched.operations[at].id, name, value)
      }
      :set_own_field(name, value) => visited.set_field(id, name, value)
    }
  }
}

// An answer depends on the operations' names and fields, and not on their ids.
proof fn ids_are_ignored(
  filter: Filter,
  a: Context,
  b: Context,
  site: Site,
  now: Moment,
  event: [Field],
) {
  require a.operations.size == b.operations.size
  require every at, operation in a.operations {
    b.operations[at].name == operation.name and b.operations[at].fields == operation.fields
  }

  claim filter.check_with(site, a, now, event) == filter.check_with(site, b, now, event)

  prove frames_of(a.operations, event) == frames_of(b.operations, event)
}

fn skipping(own: Int, at: Size) -> Int {
  if at < own { at } else { at + 1 }
}

// Whether the two are inside the same operations, except that `visited` has `id` at position `own`.
spec fn has_one_more(visited: Context, untouched: Context, id: OperationId, own: Int) -> Bool {
  visited.operations.size == untouched.operations.size + 1
    and 0 <= own < visited.operations.size
    and visited.operations[own].id == id
    and every at, operation in untouched.operations {
      twin = visited.operations[if at < own { at } else { at + 1 }]
      twin.name == operation.name and twin.fields == operation.fields
    }
}

// Leaves an operation, which brings no directive into scope.
fn leave_narrowing(edit context: Context, id: OperationId, event: [Field]) {
  claim every directive: Directive {
    if directive.is_in_scope(context.operations, event) {
      directive.is_in_scope(old context.operations, event)
    }
  }

  spec frames = frames_of(context.operations, event)
  spec position = context.operations.find_where(operation => operation.id == id)
  context.leave(id)
  spec remaining = frames_of(context.operations, event)
  prove every directive: Directive {
    if position is not none and directives.fits(steps_of(directive), remaining) {
      directives.fits(steps_of(directive), frames)
    }
  } by {
    directives.another_frame_does_no_harm(steps_of(directive), frames, position else 0)
  }
}
