// Works out whether a site's answer can vary with the context or the time.
//
// It's enough to run the full check in a few situations. One is the baseline, where only the
// unscoped standing directives apply. Each directive then gets its best chance to win, which is at
// its last moment and inside nothing but what it asks for. Any rival that applies there applies
// wherever the directive does, so if it loses there, it never decides anything.

part of policy

// `always` and `never` hold in every context and at every time.
pub type Classification = always | never | conditional

// Every override has expired by now, since no Moment is later.
const end_of_time: Moment = Moment.epoch() + (1 << 59) * 1us

pub fn Policy.classify(self, site: Site) -> Classification {
  claim (result is :always) == @is_constant(site, true)
  claim (result is :never) == @is_constant(site, false)

  baseline = @decide(site, [], end_of_time).is_enabled
  if @rules.any(rule => @overturns(rule, site, baseline)) { return :conditional }
  if baseline { :always } else { :never }
}

// Whether the site's answer differs from the baseline when this rule has its best chance.
fn Policy.overturns(self, rule: Rule, site: Site, baseline: Bool) -> Bool {
  directive = rule.directive
  if rule.allows(site) == baseline or not directive.covers(site.component) { return false }
  @decide(site, narrowest_context(directive).operations, last_moment(directive)).is_enabled
    != baseline
}

// An empty name stands for an operation that no directive names.
fn narrowest_context(directive: Directive) -> Context {
  var context = Context.new()
  if directive.is_scoped() { _ = context.enter(directive.operation, directive.fields) }
  context
}

fn last_moment(directive: Directive) -> Moment {
  if directive.expires is some(expiry) { expiry - 1us } else { end_of_time }
}

// Whether the full check gives this answer in every context and at every time.
pub spec fn Policy.is_constant(self, site: Site, is_enabled: Bool) -> Bool {
  every context: Context {
    every now: Moment {
      @decide(site, context.operations, now).is_enabled == is_enabled
    }
  }
}
