// Why `retally` may skip most rules and sites: only the rules that cover a site affect its tally.

part of policy

proof fn other_components_are_ignored(from: Group, to: Group, component: Str) {
  require every rule: Rule {
    from.rules.has(rule) == to.rules.has(rule) or rule.directive.component == component
  }

  claim every site: Site {
    every is_enabled: Bool {
      prefix_covers(component, site.component) or rise(from, to, site, is_enabled) == 0
    }
  } by {
    if not prefix_covers(component, site.component) { only_covering_rules_count(from, to, site) }
  }
}

proof fn only_covering_rules_count(a: Group, b: Group, site: Site) {
  require every rule: Rule {
    if rule.directive.covers(site.component) { a.rules.has(rule) == b.rules.has(rule) }
  }

  claim every is_enabled: Bool { rise(a, b, site, is_enabled) == 0 }

  prove every rule in a.rules {
    if a.is_exposed(rule, site) { b.rules.has(rule) and b.is_exposed(rule, site) }
  }

  prove every rule in b.rules {
    if b.is_exposed(rule, site) { a.rules.has(rule) and a.is_exposed(rule, site) }
  }
}
