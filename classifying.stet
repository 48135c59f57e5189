// Works out whether a site's answer can vary with the context or the time.
//
// It's enough to run the full check in a few situations. One is the baseline, where only the
// unscoped standing directives apply. Each directive then gets its best chance to win, which is at
// its last moment and inside nothing but what it asks for. Any rival that applies there applies
// wherever the directive does, so if it loses there, it never decides anything.

part of policy

// `always` and `never` hold in every context and at every time.
pub type Classification = always | never | conditional

// Every override has expired by now, since no Moment is later.
const end_of_time: Moment = Moment.epoch() + (1 << 59) * 1us

pub fn Policy.classify(self, site: Site) -> Classification {
  claim (result is :always) == @is_constant(site, true)
  claim (result is :never) == @is_constant(site, false)

  baseline = @decide(site, Context.new().operations, end_of_time).is_enabled
  if @rules.any(rule => @overturns(rule, site, baseline)) { return :conditional }
  if baseline { :always } else { :never }
}

// Whether the site's answer differs from the baseline when this rule has its best chance.
fn Policy.overturns(self, rule: Rule, site: Site, baseline: Bool) -> Bool {
  directive = rule.directive
  if rule.allows(site) == baseline or not directive.covers(site.component) { return false }

  // This rule's best chance is the baseline. Without the shortcut, setting a component's level over
  // and over would make classifying take quadratic time.
  if not directive.is_scoped() and directive.expires is none { return false }
  @decide(site, narrowest_context(directive).operations, last_moment(directive)).is_enabled
    != baseline
}

// An empty name stands for an operation that no directive names.
fn narrowest_context(directive: Directive) -> Context {
  var context = Context.new()
  if directive.is_scoped() { _ = context.enter(directive.operation, directive.fields) }
  context
}

fn last_moment(directive: Directive) -> Moment {
  if directive.expires is some(expiry) { expiry - 1us } else { end_of_time }
}

// Whether the full check gives this answer in every context and at every time.
pub spec fn Policy.is_constant(self, site: Site, is_enabled: Bool) -> Bool {
  every context: Context {
    every now: Moment {
      @decide(site, context.operations, now).is_enabled == is_enabled
    }
  }
}

// Whether the two have the same default, and the same rules for a component.
pub spec fn Policy.agrees_on(self, other: Policy, component: Str) -> Bool {
  @default_level == other.default_level
    and (every rule in @rules {
      if rule.directive.covers(component) { other.rules.has(rule) }
    })
    and every rule in other.rules {
      if rule.directive.covers(component) { @rules.has(rule) }
    }
}

// This is why a change only has to reclassify the sites that it covers.
pub proof fn other_components_are_ignored(a: Policy, b: Policy, site: Site) {
  require a.agrees_on(b, site.component)

  claim a.classify(site) == b.classify(site)

  prove every context: Context {
    every now: Moment {
      a.decide(site, context.operations, now) == b.decide(site, context.operations, now)
    }
  }
}
