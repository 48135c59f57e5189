// Works out whether a site's answer can vary with the context, the time or the event's fields.
//
// A site that a limit forbids is never enabled. Any other can be given an answer just if a rule of
// the lineup that isn't hidden gives it, counting the default as a rule. That takes one pass over
// the directives, however many of them are hidden.

part of policy

// `always` and `never` hold in every context, at every time and for any fields of the event.
pub type Classification = always | never | conditional

// How many of the lineup's groups can enable a site, how many can disable it, and how many limits
// forbid it. The first two ignore the limits, so they're still right once those have gone.
pub type Tally { enabling: Int, disabling: Int, forbidding: Int = 0 }

pub fn Policy.tally(self, site: Site) -> Tally {
  claim @has_tally(site, result)

  Tally { ..@lineup.tally(site), forbidding: count_forbidding(@limits, site) }
}

fn Lineup.tally(self, site: Site) -> Tally {
  claim result.enabling == @count(site, true) and result.disabling == @count(site, false)

  var tally = Tally { enabling: 0, disabling: 0 }
  for group in @groups { tally = tally.plus(group.tally(site)) }
  tally
}

pub fn Change.is_empty(self) -> Bool { @shifts.by_component.is_empty() and @limits.is_empty() }

// Returns a site's tally, given the one that it had before this change.
pub fn Change.retally(self, site: Site, before: Tally) -> Tally {
  claim every policy: Policy {
    if policy.had_tally(site, before, self) { policy.has_tally(site, result) }
  }

  var tally = @shifts.apply(site, before)
  if not @limits.is_empty() { tally.forbidding += @forbidding_gain(site) }
  tally
}

fn Change.forbidding_gain(self, site: Site) -> Int {
  count = count_forbidding(@limits, site)
  if @is_removal { -count } else { count }
}

fn count_forbidding(limits: [Rule], site: Site) -> Int {
  limits.count(limit => not limit.allows(site) and limit.directive.covers(site.component))
}

// These two add and subtract the tally of a group, which has no limits.

fn Tally.plus(self, other: Tally) -> Tally {
  Tally { ..self, enabling: @enabling + other.enabling, disabling: @disabling + other.disabling }
}

fn Tally.minus(self, other: Tally) -> Tally {
  Tally { ..self, enabling: @enabling - other.enabling, disabling: @disabling - other.disabling }
}

pub fn Tally.classification(self) -> Classification {
  if @forbidding > 0 or @enabling == 0 { return :never }
  if @disabling == 0 { :always } else { :conditional }
}

// These definitions are only used by claims.

pub spec fn Policy.has_tally(self, site: Site, tally: Tally) -> Bool {
  tally.enabling == @lineup.count(site, true)
    and tally.disabling == @lineup.count(site, false)
    and tally.forbidding == count_forbidding(@limits, site)
}

// Whether the change leads from this tally to the site's present one.
pub spec fn Policy.had_tally(self, site: Site, tally: Tally, change: Change) -> Bool {
  tally.enabling + change.shifts.gain(site, true) == @lineup.count(site, true)
    and tally.disabling + change.shifts.gain(site, false) == @lineup.count(site, false)
    and tally.forbidding + change.forbidding_gain(site) == count_forbidding(@limits, site)
}

pub spec fn Policy.follows(self, before: Policy, change: Change) -> Bool {
  every site: Site {
    every tally: Tally {
      if before.has_tally(site, tally) { @had_tally(site, tally, change) }
    }
  }
}

// Whether the full check gives this answer in every context, at every time and for any fields.
pub spec fn Policy.is_constant(self, site: Site, is_enabled: Bool) -> Bool {
  every context: Context {
    every now: Moment {
      every fields: List<Field> {
        @decide(site, context.operations, now, fields).is_enabled == is_enabled
      }
    }
  }
}
