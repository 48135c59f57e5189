// Works out whether a site's answer can vary with the context or the time.
//
// The baseline is the answer where only the unscoped standing directives apply. The site is
// conditional just if a directive that isn't hidden gives the other answer. That takes one pass
// over the directives, however many of them are hidden.

part of policy

// `always` and `never` hold in every context and at every time.
pub type Classification = always | never | conditional

// Every override has expired by now, since no Moment is later.
const end_of_time: Moment = Moment.epoch() + (1 << 59) * 1us
const start_of_time: Moment = Moment.epoch() - (1 << 59) * 1us

pub fn Policy.classify(self, site: Site) -> Classification {
  claim (result is :always) == @is_constant(site, true)
  claim (result is :never) == @is_constant(site, false)

  baseline = @decide(site, Context.new().operations, end_of_time).is_enabled
  proof only_exposed_rules_decide(self, site)
  proof exposed_rules_decide(self, site)

  // The first test is much quicker, and settles most sites.
  if @rules.any(rule => rule.allows(site) != baseline) and @lineup.can_answer(site, not baseline) {
    return :conditional
  }

  if baseline { :always } else { :never }
}

// Whether the full check gives this answer in every context and at every time.
pub spec fn Policy.is_constant(self, site: Site, is_enabled: Bool) -> Bool {
  every context: Context {
    every now: Moment {
      @decide(site, context.operations, now).is_enabled == is_enabled
    }
  }
}

// Whether the two have the same default, and the same rules for a component.
pub spec fn Policy.agrees_on(self, other: Policy, component: Str) -> Bool {
  @default_level == other.default_level
    and (every rule in @rules {
      if rule.directive.covers(component) { other.rules.has(rule) }
    })
    and every rule in other.rules {
      if rule.directive.covers(component) { @rules.has(rule) }
    }
}

// This is why a change only has to reclassify the sites that it covers.
pub proof fn other_components_are_ignored(a: Policy, b: Policy, site: Site) {
  require a.agrees_on(b, site.component)

  claim a.classify(site) == b.classify(site)

  prove every context: Context {
    every now: Moment {
      a.decide(site, context.operations, now) == b.decide(site, context.operations, now)
    }
  }
}
