// What the promises mean by another component, another operation and a limit that forbids an event.
// This is written apart from the package's own matching, so that one slip can't change both.

part of proved

// For "db", both "http" and "dbus" are other components.
fn is_another_component(prefix: Str, component: Str) -> Bool {
  not component.starts_with(prefix)
    or (0 < prefix.size < component.size
      and prefix[prefix.size - 1] is not '.' | '/' | ':'
      and component[prefix.size] is not '.' | '/' | ':')
}

fn is_another_operation(step: Step, name: Str, fields: [Field]) -> Bool {
  (step.operation != "" and step.operation != name)
    or step.fields.any(field => not fields.has(field))
}

fn is_unmatched(step: Step, context: Context, event: [Field]) -> Bool {
  context.operations.all(operation => is_another_operation(step, operation.name, operation.fields))
    and is_another_operation(step, "", event)
}

// Verbosity has `off` before the levels.
fn forbids(directive: Directive, site: Site) -> Bool {
  directive.is_limit
    and not is_another_component(directive.component, site.component)
    and Int(site.level) >= Int(directive.level)
}

fn is_stopped_by_limit(filter: Filter, site: Site, decision: Decision) -> Bool {
  not decision.is_enabled
    and filter.rules().any(rule => decision.directive == rule.id and forbids(rule.directive, site))
}
