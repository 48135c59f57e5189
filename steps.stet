// The steps of a directive's scope, and the operations that they match.

part of directive

// Asks for one operation. If `operation` is empty, one of any name can supply the fields.
pub data Step { operation: Text = "", fields: List<Field> = [] }
  where not operation.is_empty() or not fields.is_empty(), "a step needs an operation or a field"

// A Directive keeps its first step in one shape and the rest in another. This borrows either, so
// that each job is written once, and copies nothing. Its functions are inline, since a check uses
// them for every directive and operation.
type StepView { operation: Str, fields: [Field] }

inline fn Step.view(self) -> StepView { StepView { operation: @operation, fields: @fields } }

// If the directive isn't scoped, its first step is empty, and so asks for nothing.
inline fn Directive.step(self, at: Size) -> StepView {
  proved require at <= @later_steps.size

  if at > 0 { return @later_steps[at - 1].view() }
  StepView { operation: @operation, fields: @fields }
}

inline fn StepView.selects(self, name: Str, fields: [Field]) -> Bool {
  (@operation.is_empty() or @operation == name) and @fields.all(field => fields.has(field))
}

// The order and the repeats of the fields don't matter.
inline fn StepView.is_same_as(self, other: StepView) -> Bool {
  @operation == other.operation
    and @fields.all(field => other.fields.has(field))
    and other.fields.all(field => @fields.has(field))
}

// Returns all of its steps, outermost first.
pub fn Directive.steps(self) -> List<Step> {
  claim result == steps_of(self)

  if not @is_scoped() { return [] }
  [Step { operation: @operation, fields: @fields }] + @later_steps
}

// Whether it only applies inside some operation.
pub fn Directive.is_scoped(self) -> Bool { not @operation.is_empty() or not @fields.is_empty() }

// Whether an operation with this name and these fields is one that the first step asks for.
pub fn Directive.selects(self, name: Str, fields: [Field]) -> Bool {
  claim result
    == ((@operation == "" or @operation == name) and every field in @fields { fields.has(field) })

  @step(0).selects(name, fields)
}

// Whether each step can be given its own operation, entered later than the one for the step before.
// The event's fields count as one more operation, which has no name and is entered last.
pub fn Directive.is_in_scope(self, operations: [Operation], event_fields: [Field] = []) -> Bool {
  claim result == fits(steps_of(self), frames_of(operations, event_fields))

  if not @is_scoped() { return true }

  // This is the usual case, and is up to a third slower if it shares the loop below.
  if @later_steps.is_empty() and event_fields.is_empty() {
    proof one_step_fits_any_frame(steps_of(self), frames_of(operations, event_fields))
    return operations.any(operation => @selects(operation.name, operation.fields))
  }

  @matches_in_order(operations, event_fields)
}

// Each step takes the earliest operation that it can. That leaves the most for the steps after it,
// so no other choice needs trying.
fn Directive.matches_in_order(self, operations: [Operation], event_fields: [Field]) -> Bool {
  proved require @is_scoped()

  spec steps = steps_of(self)
  spec frames = frames_of(operations, event_fields)

  claim result == fits(steps, frames)

  var step = 0, wanted = @step(0)
  for at, operation in operations {
    invariant 0 <= step < steps.size and fit_up_to(steps, frames[..at], step)
    invariant wanted.operation == steps[step].operation and wanted.fields == steps[step].fields

    if not wanted.selects(operation.name, operation.fields) { continue }
    if step == @later_steps.size {
      proof later_frames_do_no_harm(steps[..steps.size], frames, at + 1)
      return true
    }

    step += 1
    wanted = @step(step)
  }

  step == @later_steps.size and wanted.selects("", event_fields)
}

// Whether the two have the same steps, and are both overrides or both standing.
pub fn Directive.has_same_scope(self, other: Directive) -> Bool {
  claim result == same_scope(self, other)

  // Most pairs differ at the first step. If that shared the loop below, adding a directive among
  // many others would take up to half as long again.
  if (@expires is none) != (other.expires is none)
      or not @step(0).is_same_as(other.step(0))
      or @later_steps.size != other.later_steps.size {
    return false
  }

  for at, step in @later_steps {
    if not step.view().is_same_as(other.later_steps[at].view()) { return false }
  }

  true
}

// These definitions are only used by claims.

pub spec fn steps_of(directive: Directive) -> [Step] {
  if directive.operation == "" and directive.fields.size == 0 { return [] }
  [Step { operation: directive.operation, fields: directive.fields }] + directive.later_steps
}

// What a step can see of an operation.
pub spec data Frame { name: Text, fields: List<Field> }

pub spec fn frames_of(operations: [Operation], event_fields: [Field]) -> [Frame] {
  operations.map(operation => Frame { name: operation.name, fields: operation.fields })
    + [Frame { name: "", fields: event_fields }]
}

pub spec fn matches(step: Step, frame: Frame) -> Bool {
  (step.operation == "" or step.operation == frame.name)
    and every field in step.fields { frame.fields.has(field) }
}

// Tries every choice: the last frame is either passed over, or given to the last step.
pub spec fn fits(steps: [Step], frames: [Frame]) -> Bool {
  step = steps.last() else return true
  frame = frames.last() else return false
  earlier = frames[..frames.size - 1]
  fits(steps, earlier) or (matches(step, frame) and fits(steps[..steps.size - 1], earlier))
}

pub spec fn same_scope(a: Directive, b: Directive) -> Bool {
  (a.expires is none) == (b.expires is none) and same_steps(steps_of(a), steps_of(b))
}

pub spec fn same_steps(a: [Step], b: [Step]) -> Bool {
  opaque
  a.size == b.size and every at, step in a {
    step.operation == b[at].operation
      and every field: Field { step.fields.has(field) == b[at].fields.has(field) }
  }
}
