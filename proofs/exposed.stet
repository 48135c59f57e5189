// Why a tally is enough: unless a limit forbids a site, the rules that the lineup leaves exposed
// are just those that can decide.

part of policy

pub proof fn tally_classifies(policy: Policy, site: Site, tally: Tally) {
  require policy.has_tally(site, tally)

  claim (tally.classification() is :always) == policy.is_constant(site, true)
  claim (tally.classification() is :never) == policy.is_constant(site, false)

  if is_free(policy, site) {
    only_exposed_rules_decide(policy, site)
    exposed_rules_decide(policy, site)
  } else {
    limit_decides(policy, site)
  }
}

// Whether no limit forbids the site.
spec fn is_free(policy: Policy, site: Site) -> Bool {
  every limit in policy.limits { not limit.forbids(site) }
}

proof fn limit_decides(policy: Policy, site: Site) {
  require not is_free(policy, site)

  claim policy.is_constant(site, false) and not policy.is_constant(site, true)

  prove not policy.decide(site, Context.new().operations, end_of_time).is_enabled
}

// Every answer comes from an exposed rule.
proof fn only_exposed_rules_decide(policy: Policy, site: Site) {
  require is_free(policy, site)

  claim policy.lineup.has_exposed(site, true) or policy.lineup.has_exposed(site, false)
  claim policy.lineup.has_exposed(site, true) or policy.is_constant(site, false)
  claim policy.lineup.has_exposed(site, false) or policy.is_constant(site, true)

  winner_is_exposed(policy, site, [], end_of_time, [])

  // So an answer that no exposed rule gives is never given.
  prove every context: Context {
    every now: Moment {
      every fields: List<Field> {
        policy.lineup.has_exposed(
          site,
          policy.decide(site, context.operations, now, fields).is_enabled,
        )
      }
    }
  } by {
    // The rule that wins there is exposed.
    winner_is_exposed(policy, site, context.operations, now, fields)
  }
}

proof fn winner_is_exposed(
  policy: Policy,
  site: Site,
  operations: [Operation],
  now: Moment,
  fields: [Field],
) {
  require is_free(policy, site)

  claim policy.lineup.has_exposed(site, policy.decide(site, operations, now, fields).is_enabled)

  spec default = default_rule(policy.default_level)
  prove policy.lineup.has(default)
  prove every rule in policy.rules {
    rule.directive.is_limit or (policy.lineup.has(rule) and comes_first(rule, default))
  }

  prove every group in policy.lineup.groups {
    every rule in group.rules {
      if wins(rule, policy.rules, site, operations, now, fields) { group.is_exposed(rule, site) }
    }
  } by {
    prove every rival in group.rules { rival.directive.is_in_scope(operations, fields) } by {
      same_steps_fit_alike(
        steps_of(rival.directive),
        steps_of(rule.directive),
        frames_of(operations, fields),
      )
    }
  }
}

// Each exposed rule gives its answer somewhere.
proof fn exposed_rules_decide(policy: Policy, site: Site) {
  require is_free(policy, site)

  claim every group in policy.lineup.groups {
    every rule in group.rules {
      if group.is_exposed(rule, site) { not policy.is_constant(site, not rule.allows(site)) }
    }
  } by {
    exposed_rule_decides(policy, site, group, rule)
  }
}

// It wins at its last moment, inside nothing but what it asks for.
proof fn exposed_rule_decides(policy: Policy, site: Site, group: Group, rule: Rule) {
  require is_free(policy, site)
  require policy.lineup.groups.has(group) and group.rules.has(rule) and group.is_exposed(rule, site)

  claim not policy.is_constant(site, not rule.allows(site))

  context = narrowest_context(rule.directive)
  now = last_moment(rule.directive)
  fits_its_own_steps(rule.directive, context.operations)

  // Only a rival with the same scope could beat it there, and each of those has ended.
  prove every rival in policy.rules {
    if not rival.directive.is_limit
        and rival.directive.is_in_scope(context.operations)
        and not rival.directive.has_expired(now)
        and comes_first(rival, rule) {
      same_scope(rival.directive, rule.directive)
    }
  } by {
    only_same_steps_compete(rival.directive, rule.directive, context.operations)
  }

  prove wins(rule, policy.rules, site, context.operations, now, [])
  prove policy.decide(site, context.operations, now).is_enabled == rule.allows(site)
}

// An empty name stands for an operation that no directive names.
fn narrowest_context(directive: Directive) -> Context {
  claim is_narrowest(result.operations, steps_of(directive))

  var context = Context.new()
  steps = directive.steps()
  for step in steps { _ = context.enter(step.operation, step.fields) }

  context
}

spec fn is_narrowest(operations: [Operation], steps: [Step]) -> Bool {
  operations.size == steps.size and every at, step in steps {
    operations[at].name == step.operation and operations[at].fields == step.fields
  }
}

proof fn fits_its_own_steps(directive: Directive, operations: [Operation]) {
  require is_narrowest(operations, steps_of(directive))

  claim directive.is_in_scope(operations)

  steps_fit_their_mirror(steps_of(directive), frames_of(operations, [])[..operations.size])
}

proof fn only_same_steps_compete(rival: Directive, directive: Directive, operations: [Operation]) {
  require is_narrowest(operations, steps_of(directive)) and rival.is_in_scope(operations)

  spec (rivals, steps) = (steps_of(rival), steps_of(directive))

  claim same_steps(rivals, steps)
    or (total_fields(rivals), total_names(rivals)) < (total_fields(steps), total_names(steps))

  rivals_ask_for_less(rivals, steps, frames_of(operations, [])[..operations.size])
}

fn last_moment(directive: Directive) -> Moment {
  if directive.expires is some(expiry) { expiry - 1us } else { end_of_time }
}
