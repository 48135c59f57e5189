// The promises under Deciding in README.md.

part of proved

// No standing directive can keep an operator from getting the level that they asked for, anywhere
// under their component and inside their operations, unless it's a limit that forbids the event.
pub fn override_beats_standing_directives(
  edit filter: Filter,
  edit context: Context,
  override: Directive,
  site: Site,
  now: Moment,
  event: [Field],
) -> Bool {
  require filter.rules().all(rule => rule.directive.expires is none)
  require override.covers(site.component) and override.expires is some(expiry) and now < expiry

  claim result

  is_forbidden = filter.rules().any(rule => forbids(rule.directive, site))
  id = filter.add(override)
  enter_each(edit context, override.steps(), event)
  decision = filter.check_with(site, context, now, event)
  if is_forbidden { return is_stopped_by_limit(filter, site, decision) }
  decision.directive == id and decision.is_enabled == override.level.allows(site.level)
}

// No mix of directives drops a component's errors while it lets anything else of its through.
pub proof fn errors_are_dropped_last(
  filter: Filter,
  site: Site,
  context: Context,
  now: Moment,
  event: [Field],
) {
  require filter.check_with(site, context, now, event).is_enabled

  claim filter.check_with(Site { ..site, level: :error }, context, now, event).is_enabled
}

// Adding a directive, and removing it again, changes no answer for another component, operation or
// field value, or after its expiry.
pub fn directive_leaves_others_alone(
  edit filter: Filter,
  directive: Directive,
  site: Site,
  context: Context,
  now: Moment,
  event: [Field],
) -> Bool {
  require is_another_component(directive.component, site.component)
    or directive.steps().any(step => is_unmatched(step, context, event))
    or (directive.expires is some(expiry) and expiry <= now)

  claim result

  spec rules = copy filter.rules()
  before = filter.check_with(site, context, now, event)
  id = filter.add(directive)
  during = filter.check_with(site, context, now, event)
  _ = filter.remove(id)

  proof directives.each_step_needs_a_frame(
    steps_of(directive),
    frames_of(context.operations, event),
  )

  // The directive had no say, and the rules are as they were. Without this the search is long.
  prove not directive.applies(site.component, context.operations, now, event)
    and filter.rules() == rules
  during == before and filter.check_with(site, context, now, event) == before
}

// The rest only serves the promises above.

fn enter_each(edit context: Context, steps: [Step], event: [Field]) {
  claim directives.fits(steps, frames_of(context.operations, event))

  for at, step in steps {
    invariant directives.fits(
      steps[..at],
      frames_of(context.operations, event)[..context.operations.size],
    )

    spec before = frames_of(context.operations, event)[..context.operations.size]
    _ = context.enter(step.operation, step.fields)
    prove frames_of(context.operations, event)[..context.operations.size][..before.size] == before
  }
}
