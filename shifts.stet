// Gathers what a change does to the sites' tallies, so that each site only has to look it up.
//
// Nothing here can see the lineup, so the groups that a change leaves alone cost a site nothing.

part of policy

// What a change does, under each component whose rules it changed.
type Shifts { by_component: Map<Text, Shift> = Map() }

// Most edits do the same to every site that they cover and that has the same level, so those are
// added up once. The others have rules for longer components, and are worked out for each site.
type Shift {
  by_level: [Tally; Level.all.size] = [Tally {}; Level.all.size],
  uneven: List<Edit> = [],
}

// What a group had for the sites under a component, before and after its rules for that very
// component were changed.
type Edit { before: Group, after: Group }

fn Shifts.add(edit self, component: Str, take one: Edit) {
  claim every site: Site {
    every effect: Effect {
      @gain(site, effect) - (old self).gain(site, effect)
        == if prefix_covers(component, site.component) { (old one).gain(site, effect) } else { 0 }
    }
  }

  @by_component.get_or_insert(component, Shift {}).add(component, one)
}

fn Shift.add(edit self, component: Str, take one: Edit) {
  claim every site: Site {
    every effect: Effect {
      if prefix_covers(component, site.component) {
        @gain(site, effect) == (old self).gain(site, effect) + (old one).gain(site, effect)
      }
    }
  }

  if one.before.goes_beyond(component) or one.after.goes_beyond(component) {
    @uneven.push(one)
    return
  }

  proof even_edit_needs_one_sample(one, component)
  for at, level in Level.all {
    invariant every other: Level {
      every effect: Effect {
        @by_level[Int(other)].count(effect) - (old @by_level)[Int(other)].count(effect)
          == if Int(other) < at { one.gain(Site { component, level: other }, effect) } else { 0 }
      }
    }

    @by_level[at] = one.apply(Site { component, level }, @by_level[at])
  }
}

// Records that a limit was added, if `sign` is 1, or removed, if it's -1.
fn Shifts.add_limit(edit self, limit: Rule, sign: Int) {
  claim every site: Site {
    every effect: Effect {
      @gain(site, effect) - (old self).gain(site, effect)
        == if effect is :forbidding and limit.forbids(site) { sign } else { 0 }
    }
  }

  @by_component.get_or_insert(limit.directive.component, Shift {}).add_limit(limit, sign)
}

fn Shift.add_limit(edit self, limit: Rule, sign: Int) {
  claim every site: Site {
    every effect: Effect {
      if limit.directive.covers(site.component) {
        @gain(site, effect) - (old self).gain(site, effect)
          == if effect is :forbidding and limit.forbids(site) { sign } else { 0 }
      }
    }
  }

  for at, level in Level.all {
    if limit.forbids(Site { component: limit.directive.component, level }) {
      @by_level[at].forbidding += sign
    }
  }
}

fn Group.goes_beyond(self, component: Str) -> Bool {
  @rules.any(rule => rule.directive.component.size > component.size)
}

fn Shifts.apply(self, site: Site, before: Tally) -> Tally {
  claim every effect: Effect {
    result.count(effect) == before.count(effect) + @gain(site, effect)
  }

  // Among many components, it's quicker to look up each prefix of the site's.
  if @by_component.size > site.component.size { return @apply_by_prefix(site, before) }
  var tally = before
  for component, shift in @by_component {
    if prefix_covers(component, site.component) { tally = shift.apply(site, tally) }
  }

  tally
}

fn Shifts.apply_by_prefix(self, site: Site, before: Tally) -> Tally {
  claim every effect: Effect {
    result.count(effect) == before.count(effect) + @gain(site, effect)
  }

  var tally = before
  for end in 0..site.component.size + 1 {
    invariant every effect: Effect {
      tally.count(effect) == before.count(effect) + @gain_below(end, site, effect)
    }

    proof one_more_prefix(self, site, end)
    if not is_between_parts(site.component, end) { continue }
    if @by_component.get(site.component[..end]) is some(shift) { tally = shift.apply(site, tally) }
  }

  tally
}

fn Shift.apply(self, site: Site, before: Tally) -> Tally {
  claim every effect: Effect {
    result.count(effect) == before.count(effect) + @gain(site, effect)
  }

  var tally = before.plus(@by_level[Int(site.level)])
  for one in @uneven { tally = one.apply(site, tally) }
  tally
}

fn Edit.apply(self, site: Site, before: Tally) -> Tally {
  claim every effect: Effect {
    result.count(effect) == before.count(effect) + @gain(site, effect)
  }

  before.plus(@after.tally(site)).minus(@before.tally(site))
}

// These definitions are only used by claims. A gain is what's added to one count of a tally.

spec fn Shifts.gain(self, site: Site, effect: Effect) -> Int {
  @by_component.entry_list().sum(entry => if prefix_covers(entry.key, site.component) {
    entry.value.gain(site, effect)
  } else {
    0
  })
}

spec fn Shift.gain(self, site: Site, effect: Effect) -> Int {
  @by_level[Int(site.level)].count(effect) + @uneven.sum(one => one.gain(site, effect))
}

spec fn Edit.gain(self, site: Site, effect: Effect) -> Int {
  @after.count(site, effect) - @before.count(site, effect)
}
