// The promises under Steps in README.md.

part of proved

// A directive is in scope just when each step can be given its own operation, in order.
pub proof fn scope_is_steps_in_order(directive: Directive, context: Context, event: [Field]) {
  spec steps = directive.steps()

  claim directive.is_in_scope(context.operations, event)
    == any choice: Choice { is_in_order(choice, steps, context, event) }

  spec frames = frames_of(context.operations, event)

  prove every choice: Choice {
    if is_in_order(choice, steps, context, event) { directives.fits(steps, frames) }
  } by {
    directives.placed_steps_fit(choice.places, steps, frames)
  }

  if directives.fits(steps, frames) {
    prove is_in_order(Choice { places: directives.placing(steps, frames) }, steps, context, event)
  }
}

// Adding a step, anywhere among the others, never makes a directive apply where it didn't.
pub proof fn another_step_only_narrows(
  wide: Directive,
  narrow: Directive,
  added: Size,
  site: Site,
  context: Context,
  now: Moment,
  event: [Field],
) {
  require added < narrow.steps().size and narrow.steps().without(added) == wide.steps()
  require narrow.component == wide.component and narrow.expires == wide.expires
  require narrow.applies(site.component, context.operations, now, event)

  claim wide.applies(site.component, context.operations, now, event)

  directives.fewer_steps_fit(steps_of(narrow), frames_of(context.operations, event), added)
}

// Giving a check an event's fields is the same as entering them last, in an operation with no name.
pub fn event_is_one_more_operation(
  filter: Filter,
  site: Site,
  context: Context,
  now: Moment,
  event: List<Field>,
) -> Bool {
  claim result

  var entered = context
  _ = entered.enter("", event)
  prove frames_of(entered.operations, [])[..entered.operations.size]
    == frames_of(context.operations, event)
  prove every directive: Directive {
    directive.is_in_scope(entered.operations) == directive.is_in_scope(context.operations, event)
  }

  filter.check_with(site, context, now, event) == filter.check(site, entered, now)
}

// The rest only serves the promises above.

// The position of each step's operation. The event's comes after those of the Context.
spec data Choice { places: List<Int> }

spec fn is_in_order(choice: Choice, steps: [Step], context: Context, event: [Field]) -> Bool {
  operations = context.operations
  choice.places.size == steps.size and every at, place in choice.places {
    0 <= place <= operations.size
      and (every earlier in 0..at { choice.places[earlier] < place })
      and if place < operations.size {
        not is_another_operation(steps[at], operations[place].name, operations[place].fields)
      } else {
        not is_another_operation(steps[at], "", event)
      }
  }
}
