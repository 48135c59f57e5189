// Why `classify` is right: the rules that the lineup leaves exposed are just those that can decide.

part of policy

// Any answer but the baseline comes from an exposed rule.
proof fn only_exposed_rules_decide(policy: Policy, site: Site) {
  spec baseline = policy.decide(site, [], end_of_time).is_enabled

  claim policy.is_constant(site, baseline) or policy.lineup.has_exposed(site, not baseline)

  if policy.lineup.has_exposed(site, not baseline) { return }
  prove every context: Context {
    every now: Moment {
      policy.decide(site, context.operations, now).is_enabled == baseline
    }
  } by {
    winner_is_exposed(policy, site, context.operations, now)
  }
}

proof fn winner_is_exposed(policy: Policy, site: Site, operations: [Operation], now: Moment) {
  spec answer = policy.decide(site, operations, now).is_enabled

  claim answer == policy.decide(site, [], end_of_time).is_enabled
    or policy.lineup.has_exposed(site, answer)

  prove every rule in policy.rules {
    if wins(rule, policy.rules, site, operations, now) {
      policy.lineup.has(rule) and policy.lineup.is_exposed(rule, site)
    }
  }

  // So if no rule applies here, the default also decides the baseline.
  prove every rule in policy.rules {
    if rule.directive.applies(site.component, [], end_of_time) {
      rule.directive.applies(site.component, operations, now)
    }
  }
}

// Each exposed rule gives its answer somewhere.
proof fn exposed_rules_decide(policy: Policy, site: Site) {
  claim every slot in policy.lineup.slots {
    if policy.lineup.is_exposed(slot.rule, site) {
      not policy.is_constant(site, not slot.rule.allows(site))
    }
  } by {
    exposed_rule_decides(policy, site, slot.rule)
  }
}

// It wins at its last moment, inside nothing but what it asks for.
proof fn exposed_rule_decides(policy: Policy, site: Site, rule: Rule) {
  require policy.rules.has(rule) and policy.lineup.is_exposed(rule, site)

  claim not policy.is_constant(site, not rule.allows(site))

  context = narrowest_context(rule.directive)
  now = last_moment(rule.directive)

  // Only a rival with the same scope could beat it there, and each of those has ended.
  prove every rival in policy.rules {
    if rival.directive.is_in_scope(context.operations)
        and not rival.directive.has_expired(now)
        and comes_first(rival, rule) {
      same_scope(rival.directive, rule.directive)
    }
  } by {
    subset_is_smaller(rival.directive.fields, rule.directive.fields)
  }

  prove wins(rule, policy.rules, site, context.operations, now)
  prove policy.decide(site, context.operations, now).is_enabled == rule.allows(site)
}

// An empty name stands for an operation that no directive names.
fn narrowest_context(directive: Directive) -> Context {
  var context = Context.new()
  if directive.is_scoped() { _ = context.enter(directive.operation, directive.fields) }
  context
}

fn last_moment(directive: Directive) -> Moment {
  if directive.expires is some(expiry) { expiry - 1us } else { end_of_time }
}

proof fn subset_is_smaller(subset: [Field], whole: [Field]) {
  require every field in subset { whole.has(field) }

  claim without_repeats(subset).size <= without_repeats(whole).size
  claim if without_repeats(subset).size == without_repeats(whole).size {
    every field in whole { subset.has(field) }
  }

  pigeonhole(without_repeats(subset), field => field, without_repeats(whole))
}
