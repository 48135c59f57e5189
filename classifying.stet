// Works out whether a site's answer can vary with the context, the time or the event's fields.
//
// A site that a limit forbids is never enabled. Any other can be given an answer just if a rule of
// the lineup that isn't hidden gives it, counting the default as a rule. That takes one pass over
// the directives, however many of them are hidden.

part of policy

// `always` and `never` hold in every context, at every time and for any fields of the event.
pub type Classification = always | never | conditional

// How many groups can enable a site, how many can disable it, and how many limits forbid it. Each
// group and each limit adds its share without regard to the others, so any one can be taken out.
pub type Tally { enabling: Int = 0, disabling: Int = 0, forbidding: Int = 0 }

pub fn Policy.tally(self, site: Site) -> Tally {
  claim @has_tally(site, result)

  var tally = Tally { forbidding: @limits.count(limit => limit.forbids(site)) }
  for group in @lineup.groups { tally = tally.plus(group.tally(site)) }
  tally
}

fn Tally.plus(self, other: Tally) -> Tally {
  Tally {
    enabling: @enabling + other.enabling,
    disabling: @disabling + other.disabling,
    forbidding: @forbidding + other.forbidding,
  }
}

fn Tally.minus(self, other: Tally) -> Tally {
  Tally {
    enabling: @enabling - other.enabling,
    disabling: @disabling - other.disabling,
    forbidding: @forbidding - other.forbidding,
  }
}

pub fn Tally.classification(self) -> Classification {
  if @forbidding > 0 or @enabling == 0 { return :never }
  if @disabling == 0 { :always } else { :conditional }
}

// These definitions are only used by claims.

// The three things that a Tally counts.
spec type Effect = enabling | disabling | forbidding

spec fn Tally.count(self, effect: Effect) -> Int {
  match effect {
    :enabling => @enabling
    :disabling => @disabling
    :forbidding => @forbidding
  }
}

// What a site's Tally should have.
spec fn Policy.count(self, site: Site, effect: Effect) -> Int {
  @lineup.count(site, effect) + count_limits(@limits, site, effect)
}

spec fn count_limits(limits: [Rule], site: Site, effect: Effect) -> Int {
  limits.count(limit => effect is :forbidding and limit.forbids(site))
}

pub spec fn Policy.has_tally(self, site: Site, tally: Tally) -> Bool {
  every effect: Effect { tally.count(effect) == @count(site, effect) }
}

// Whether the full check gives this answer in every context, at every time and for any fields.
pub spec fn Policy.is_constant(self, site: Site, is_enabled: Bool) -> Bool {
  every context: Context {
    every now: Moment {
      every fields: List<Field> {
        @decide(site, context.operations, now, fields).is_enabled == is_enabled
      }
    }
  }
}
