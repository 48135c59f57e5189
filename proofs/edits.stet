// Why `retally` may skip most rules and sites: only the rules that cover a site affect its tally.

part of policy

proof fn other_components_are_ignored(change: Change, site: Site) {
  claim change.rules.any(rule => rule.directive.covers(site.component))
    or (gain(change.edits, site, true) == 0
      and gain(change.edits, site, false) == 0
      and change.forbidding_gain(site) == 0)

  if change.rules.any(rule => rule.directive.covers(site.component)) { return }
  prove every one in change.edits {
    rise(one.before, one.after, site, true) == 0 and rise(one.before, one.after, site, false) == 0
  } by {
    only_covering_rules_count(one.before, one.after, site)
  }
}

proof fn near_rules_are_enough(from: Group, to: Group, changed: [Rule]) {
  require every rule: Rule {
    from.rules.has(rule) == to.rules.has(rule) or changed.has(rule)
  }

  claim every site: Site {
    every is_enabled: Bool {
      rise(from.near(changed), to.near(changed), site, is_enabled)
        == rise(from, to, site, is_enabled)
    }
  } by {
    near_rules_are_enough_for(from, to, changed, site)
  }
}

proof fn near_rules_are_enough_for(from: Group, to: Group, changed: [Rule], site: Site) {
  require every rule: Rule {
    from.rules.has(rule) == to.rules.has(rule) or changed.has(rule)
  }

  claim every is_enabled: Bool {
    rise(from.near(changed), to.near(changed), site, is_enabled) == rise(from, to, site, is_enabled)
  }

  if changed.any(rule => rule.directive.covers(site.component)) {
    // Of two prefixes of the site's component, one starts with the other.
    prove every rule: Rule {
      if rule.directive.covers(site.component) { is_near(rule, changed) }
    }

    only_covering_rules_count(from, from.near(changed), site)
    only_covering_rules_count(to, to.near(changed), site)
  } else {
    only_covering_rules_count(from, to, site)
    only_covering_rules_count(from.near(changed), to.near(changed), site)
  }
}

proof fn only_covering_rules_count(a: Group, b: Group, site: Site) {
  require every rule: Rule {
    if rule.directive.covers(site.component) { a.rules.has(rule) == b.rules.has(rule) }
  }

  claim every is_enabled: Bool { rise(a, b, site, is_enabled) == 0 }

  prove every rule in a.rules {
    if a.is_exposed(rule, site) { b.rules.has(rule) and b.is_exposed(rule, site) }
  }

  prove every rule in b.rules {
    if b.is_exposed(rule, site) { a.rules.has(rule) and a.is_exposed(rule, site) }
  }
}
