// Gathers what a change does to the sites' tallies, so that each site only has to look it up.
//
// Nothing here can see the lineup, so the groups that a change leaves alone cost a site nothing.

part of policy

// What a change does, under each component whose rules it changed.
type Shifts { by_component: Map<Text, Shift> = Map() }

// Most edits do the same to every site that they cover and that has the same level, so those are
// added up once. The others have rules for longer components, and are worked out for each site.
type Shift {
  by_level: [Tally; Level.all.size] = [Tally { enabling: 0, disabling: 0 }; Level.all.size],
  uneven: List<Edit> = [],
}

// What a group had for the sites under a component, before and after its rules for that very
// component were changed.
type Edit { before: Group, after: Group }

fn Shifts.add(edit self, component: Str, take one: Edit) {
  claim every site: Site {
    every is_enabled: Bool {
      @gain(site, is_enabled) - (old self).gain(site, is_enabled)
        == if prefix_covers(component, site.component) {
          (old one).gain(site, is_enabled)
        } else {
          0
        }
    }
  }

  @by_component.get_or_insert(component, Shift {}).add(component, one)
}

fn Shift.add(edit self, component: Str, take one: Edit) {
  claim every site: Site {
    every is_enabled: Bool {
      if prefix_covers(component, site.component) {
        @gain(site, is_enabled)
          == (old self).gain(site, is_enabled) + (old one).gain(site, is_enabled)
      }
    }
  }

  if one.before.goes_beyond(component) or one.after.goes_beyond(component) {
    @uneven.push(one)
    return
  }

  proof even_edit_needs_one_sample(one, component)
  for at, level in Level.all {
    invariant every other: Level {
      if Int(other) < at {
        one.leads(
          Site { component, level: other },
          (old @by_level)[Int(other)],
          @by_level[Int(other)],
        )
      } else {
        @by_level[Int(other)] == (old @by_level)[Int(other)]
      }
    }

    @by_level[at] = one.apply(Site { component, level }, @by_level[at])
  }
}

fn Group.goes_beyond(self, component: Str) -> Bool {
  @rules.any(rule => rule.directive.component.size > component.size)
}

fn Shifts.apply(self, site: Site, before: Tally) -> Tally {
  claim result.enabling == before.enabling + @gain(site, true)
  claim result.disabling == before.disabling + @gain(site, false)
  claim result.forbidding == before.forbidding

  // Among many components, it's quicker to look up each prefix of the site's.
  if @by_component.size > site.component.size { return @apply_by_prefix(site, before) }
  var tally = before
  for component, shift in @by_component {
    if prefix_covers(component, site.component) { tally = shift.apply(site, tally) }
  }

  tally
}

fn Shifts.apply_by_prefix(self, site: Site, before: Tally) -> Tally {
  claim result.enabling == before.enabling + @gain(site, true)
  claim result.disabling == before.disabling + @gain(site, false)
  claim result.forbidding == before.forbidding

  var tally = before
  for end in 0..site.component.size + 1 {
    invariant tally.enabling == before.enabling + @gain_below(end, site, true)
    invariant tally.disabling == before.disabling + @gain_below(end, site, false)

    proof one_more_prefix(self, site, end)
    if not is_between_parts(site.component, end) { continue }
    if @by_component.get(site.component[..end]) is some(shift) { tally = shift.apply(site, tally) }
  }

  tally
}

fn Shift.apply(self, site: Site, before: Tally) -> Tally {
  claim result.enabling == before.enabling + @gain(site, true)
  claim result.disabling == before.disabling + @gain(site, false)
  claim result.forbidding == before.forbidding

  var tally = before.plus(@by_level[Int(site.level)])
  for one in @uneven { tally = one.apply(site, tally) }
  tally
}

fn Edit.apply(self, site: Site, before: Tally) -> Tally {
  claim @leads(site, before, result)

  before.plus(@after.tally(site)).minus(@before.tally(site))
}

// These definitions are only used by claims. A gain is how many more groups can give this answer.

spec fn Shifts.gain(self, site: Site, is_enabled: Bool) -> Int {
  @by_component.entry_list().sum(entry => if prefix_covers(entry.key, site.component) {
    entry.value.gain(site, is_enabled)
  } else {
    0
  })
}

spec fn Shift.gain(self, site: Site, is_enabled: Bool) -> Int {
  even = @by_level[Int(site.level)]
  (if is_enabled { even.enabling } else { even.disabling })
    + @uneven.sum(one => one.gain(site, is_enabled))
}

spec fn Edit.gain(self, site: Site, is_enabled: Bool) -> Int {
  rise(@before, @after, site, is_enabled)
}

spec fn Edit.leads(self, site: Site, from: Tally, to: Tally) -> Bool {
  to.enabling == from.enabling + @gain(site, true)
    and to.disabling == from.disabling + @gain(site, false)
    and to.forbidding == from.forbidding
}
