// Records what a change does to the sites' tallies, so that each site only has to look it up.
//
// A Change has a ComponentChange for each component whose rules were added or removed, and that may
// have a GroupChange for each group that they were in. The Policy fills them in through `record_…`,
// and the Filter then has each site's tally go through `apply`.
//
// Nothing here can see the lineup, so the groups that a change leaves alone cost a site nothing.

part of policy

pub type Change { by_component: Map<Text, ComponentChange> = Map() }

// What a change does to the sites that one component covers.
type ComponentChange {
  // Most of it is the same for all those sites that have the same level, so it's added up once.
  by_level: [Tally; Level.all.size] = [Tally {}; Level.all.size],
  // These groups have rules for longer components too, so they're worked out for each site.
  by_site: List<GroupChange> = [],
}

// A group's contenders under a component, before and after its rules for that very component were
// changed.
type GroupChange { before: Group, after: Group }

pub fn Change.new() -> Change { Change {} }

pub fn Change.is_empty(self) -> Bool { @by_component.is_empty() }

fn Change.record_group(edit self, component: Str, take group: GroupChange) {
  claim every site: Site {
    every effect: Effect {
      @gain(site, effect) - (old self).gain(site, effect)
        == if prefix_covers(component, site.component) { (old group).gain(site, effect) } else { 0 }
    }
  }

  @by_component.get_or_insert(component, ComponentChange {}).record_group(component, group)
}

fn ComponentChange.record_group(edit self, component: Str, take group: GroupChange) {
  claim every site: Site {
    every effect: Effect {
      if prefix_covers(component, site.component) {
        @gain(site, effect) - (old self).gain(site, effect) == (old group).gain(site, effect)
      }
    }
  }

  if group.before.goes_beyond(component) or group.after.goes_beyond(component) {
    @by_site.push(group)
    return
  }

  proof one_site_for_each_level_is_enough(group, component)
  for at, level in Level.all {
    invariant every other: Level {
      every effect: Effect {
        @by_level[Int(other)].count(effect) - (old @by_level)[Int(other)].count(effect)
          == if Int(other) < at { group.gain(Site { component, level: other }, effect) } else { 0 }
      }
    }

    @by_level[at] = group.apply(Site { component, level }, @by_level[at])
  }
}

fn Group.goes_beyond(self, component: Str) -> Bool {
  @rules.any(rule => rule.directive.component.size > component.size)
}

// `count` is 1 for a limit that was added, and -1 for one that was removed.
fn Change.record_limit(edit self, limit: Rule, count: Int) {
  claim every site: Site {
    every effect: Effect {
      @gain(site, effect) - (old self).gain(site, effect)
        == if effect is :forbidding and limit.forbids(site) { count } else { 0 }
    }
  }

  component = limit.directive.component
  @by_component.get_or_insert(component, ComponentChange {}).record_limit(limit, count)
}

fn ComponentChange.record_limit(edit self, limit: Rule, count: Int) {
  claim every site: Site {
    every effect: Effect {
      if limit.directive.covers(site.component) {
        @gain(site, effect) - (old self).gain(site, effect)
          == if effect is :forbidding and limit.forbids(site) { count } else { 0 }
      }
    }
  }

  for at, level in Level.all {
    if limit.forbids(Site { component: limit.directive.component, level }) {
      @by_level[at].forbidding += count
    }
  }
}

// Returns a site's tally, given the one that it had before this change.
pub fn Change.apply(self, site: Site, before: Tally) -> Tally {
  claim every effect: Effect {
    result.count(effect) == before.count(effect) + @gain(site, effect)
  }

  claim every policy: Policy {
    if policy.had_tally(site, before, self) { policy.has_tally(site, result) }
  }

  // Among many components, it's quicker to look up each prefix of the site's.
  if @by_component.size > site.component.size { return @apply_by_prefix(site, before) }
  var tally = before
  for component, change in @by_component {
    if prefix_covers(component, site.component) { tally = change.apply(site, tally) }
  }

  tally
}

fn Change.apply_by_prefix(self, site: Site, before: Tally) -> Tally {
  claim every effect: Effect {
    result.count(effect) == before.count(effect) + @gain(site, effect)
  }

  var tally = before
  for end in 0..site.component.size + 1 {
    invariant every effect: Effect {
      tally.count(effect) == before.count(effect) + @gain_below(end, site, effect)
    }

    // Each pass adds the gain from the one prefix that has this size.
    proof one_more_prefix(self, site, end)
    if not is_between_parts(site.component, end) { continue }
    change = @by_component.get(site.component[..end]) else continue
    tally = change.apply(site, tally)
  }

  tally
}

fn ComponentChange.apply(self, site: Site, before: Tally) -> Tally {
  claim every effect: Effect {
    result.count(effect) == before.count(effect) + @gain(site, effect)
  }

  var tally = before.plus(@by_level[Int(site.level)])
  for group in @by_site { tally = group.apply(site, tally) }
  tally
}

fn GroupChange.apply(self, site: Site, before: Tally) -> Tally {
  claim every effect: Effect {
    result.count(effect) == before.count(effect) + @gain(site, effect)
  }

  before.plus(@after.tally(site)).minus(@before.tally(site))
}

// These definitions are only used by claims. A gain is what `apply` adds to one count of a tally.

spec fn Change.gain(self, site: Site, effect: Effect) -> Int {
  @by_component.entry_list().sum(entry => if prefix_covers(entry.key, site.component) {
    entry.value.gain(site, effect)
  } else {
    0
  })
}

spec fn ComponentChange.gain(self, site: Site, effect: Effect) -> Int {
  @by_level[Int(site.level)].count(effect) + @by_site.sum(group => group.gain(site, effect))
}

spec fn GroupChange.gain(self, site: Site, effect: Effect) -> Int {
  @after.count(site, effect) - @before.count(site, effect)
}

// Whether the change turns this tally into the site's present one.
pub spec fn Policy.had_tally(self, site: Site, tally: Tally, change: Change) -> Bool {
  every effect: Effect {
    tally.count(effect) + change.gain(site, effect) == @count(site, effect)
  }
}

// `has_recorded` says that every count has moved since `before` by just what the Change has gained,
// between `from` and `to`. It's the same for a Policy, its lineup and each group.

pub spec fn Policy.has_recorded(self, before: Policy, from: Change, to: Change) -> Bool {
  every site: Site {
    every effect: Effect {
      @count(site, effect) - before.count(site, effect)
        == to.gain(site, effect) - from.gain(site, effect)
    }
  }
}

spec fn Lineup.has_recorded(self, before: Lineup, from: Change, to: Change) -> Bool {
  every site: Site {
    every effect: Effect {
      @count(site, effect) - before.count(site, effect)
        == to.gain(site, effect) - from.gain(site, effect)
    }
  }
}

spec fn Group.has_recorded(self, before: Group, from: Change, to: Change) -> Bool {
  every site: Site {
    every effect: Effect {
      @count(site, effect) - before.count(site, effect)
        == to.gain(site, effect) - from.gain(site, effect)
    }
  }
}
