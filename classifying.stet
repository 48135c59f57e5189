// Works out whether a site's answer can vary with the context or the time.
//
// It can be given an answer just if a rule that isn't hidden gives it, counting the default as a
// rule. That takes one pass over the directives for each answer, however many of them are hidden.

part of policy

// `always` and `never` hold in every context and at every time.
pub type Classification = always | never | conditional

// Every override has expired by now, since no Moment is later.
const end_of_time: Moment = Moment.epoch() + (1 << 59) * 1us
const start_of_time: Moment = Moment.epoch() - (1 << 59) * 1us

pub fn Policy.classify(self, site: Site) -> Classification {
  claim (result is :always) == @is_constant(site, true)
  claim (result is :never) == @is_constant(site, false)

  proof only_exposed_rules_decide(self, site)
  proof exposed_rules_decide(self, site)
  @tally(site).classification()
}

// How many of the lineup's groups can enable a site, and how many can disable it.
pub type Tally { enabling: Int, disabling: Int }

pub fn Policy.tally(self, site: Site) -> Tally {
  Tally {
    enabling: @lineup.groups.count(group => group.can_answer(site, true)),
    disabling: @lineup.groups.count(group => group.can_answer(site, false)),
  }
}

pub fn Tally.classification(self) -> Classification {
  if @enabling == 0 { :never } else if @disabling == 0 { :always } else { :conditional }
}

// Whether the full check gives this answer in every context and at every time.
pub spec fn Policy.is_constant(self, site: Site, is_enabled: Bool) -> Bool {
  every context: Context {
    every now: Moment {
      @decide(site, context.operations, now).is_enabled == is_enabled
    }
  }
}

// Whether the two have the same default, and the same rules for a component.
pub spec fn Policy.agrees_on(self, other: Policy, component: Str) -> Bool {
  @default_level == other.default_level
    and (every rule in @rules {
      if rule.directive.covers(component) { other.rules.has(rule) }
    })
    and every rule in other.rules {
      if rule.directive.covers(component) { @rules.has(rule) }
    }
}

// This is why a change only has to reclassify the sites that it covers.
pub proof fn other_components_are_ignored(a: Policy, b: Policy, site: Site) {
  require a.agrees_on(b, site.component)

  claim a.classify(site) == b.classify(site)

  prove every context: Context {
    every now: Moment {
      a.decide(site, context.operations, now) == b.decide(site, context.operations, now)
    }
  }
}
