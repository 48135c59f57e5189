// Why a Change is enough: only the rules that cover a site and aren't hidden affect its tally, and
// most GroupChanges do the same to all the sites of one level.

part of policy

proof fn other_components_are_ignored(from: Group, to: Group, component: Str) {
  require every rule: Rule {
    from.rules.has(rule) == to.rules.has(rule) or rule.directive.component == component
  }

  claim every site: Site {
    every effect: Effect {
      prefix_covers(component, site.component) or from.count(site, effect) == to.count(site, effect)
    }
  } by {
    if not prefix_covers(component, site.component) { only_covering_rules_count(from, to, site) }
  }
}

proof fn contenders_are_enough(all: Group, contenders: Group, component: Str) {
  require every rule in contenders.rules { all.rules.has(rule) }
  require every rule in all.rules {
    if are_related(rule.directive.component, component) { contenders.stands_in_for(rule) }
  }

  claim every site: Site {
    every effect: Effect {
      if prefix_covers(component, site.component) {
        all.count(site, effect) == contenders.count(site, effect)
      }
    }
  } by {
    // Of two prefixes of the site's component, one starts with the other.
    prove every rule in all.rules {
      if rule.directive.covers(site.component) { are_related(rule.directive.component, component) }
    }

    hidden_rules_do_not_count(all, contenders, site)
  }
}

proof fn hidden_rules_do_not_count(all: Group, kept: Group, site: Site) {
  require every rule in kept.rules { all.rules.has(rule) }
  require every rule in all.rules {
    if rule.directive.covers(site.component) { kept.stands_in_for(rule) }
  }

  claim every effect: Effect { all.count(site, effect) == kept.count(site, effect) }

  // The same rules are exposed in both.
  prove every rule in all.rules {
    if all.is_exposed(rule, site) { kept.rules.has(rule) and kept.is_exposed(rule, site) }
  }

  prove every rule in kept.rules {
    if kept.is_exposed(rule, site) { all.is_exposed(rule, site) }
  }
}

// If no rule has a longer component than the sample's, the sample stands for each site under it.
proof fn covered_sites_are_alike(group: Group, sample: Site, site: Site) {
  require not group.goes_beyond(sample.component)
  require prefix_covers(sample.component, site.component) and sample.level == site.level

  claim every effect: Effect { group.count(site, effect) == group.count(sample, effect) }

  // The same rules cover both.
  prove every rule in group.rules {
    rule.directive.covers(site.component) == rule.directive.covers(sample.component)
  }
}

proof fn one_site_for_each_level_is_enough(group: GroupChange, component: Text) {
  require not group.before.goes_beyond(component) and not group.after.goes_beyond(component)

  claim every site: Site {
    every effect: Effect {
      if prefix_covers(component, site.component) {
        group.gain(site, effect) == group.gain(Site { component, level: site.level }, effect)
      }
    }
  } by {
    covered_sites_are_alike(group.before, Site { component, level: site.level }, site)
    covered_sites_are_alike(group.after, Site { component, level: site.level }, site)
  }
}

// Only one prefix of the site's component has this size.
proof fn one_more_prefix(change: Change, site: Site, end: Size) {
  require end <= site.component.size

  claim every effect: Effect {
    change.gain_below(end + 1, site, effect) - change.gain_below(end, site, effect)
      == if is_between_parts(site.component, end)
          and change.by_component.get(site.component[..end]) is some(found) {
            found.gain(site, effect)
          } else {
            0
          }
  }
}

// The gain from the components that are shorter than `size`.
spec fn Change.gain_below(self, size: Int, site: Site, effect: Effect) -> Int {
  @by_component.entry_list()
    .sum(entry => if entry.key.size < size and prefix_covers(entry.key, site.component) {
      entry.value.gain(site, effect)
    } else {
      0
    })
}

proof fn only_covering_rules_count(a: Group, b: Group, site: Site) {
  require every rule: Rule {
    if rule.directive.covers(site.component) { a.rules.has(rule) == b.rules.has(rule) }
  }

  claim every effect: Effect { a.count(site, effect) == b.count(site, effect) }

  prove every rule in a.rules {
    if a.is_exposed(rule, site) { b.rules.has(rule) and b.is_exposed(rule, site) }
  }

  prove every rule in b.rules {
    if b.is_exposed(rule, site) { a.rules.has(rule) and a.is_exposed(rule, site) }
  }
}
