// Keeps the rules in an order that shows, in one pass, which of them are hidden by others.
//
// A rule is hidden from a site if it can never decide there. That takes a rival with the very same
// scope, since one that asks for less doesn't outrank it, and one that asks for more doesn't always
// apply with it. So the rules are grouped by scope, and each group can be judged alone.
// Limits aren't in the lineup, since they hold in every scope.

part of policy

// Rules with the same scope, strongest first.
type Group { rules: List<Rule> }
  claim every a in @rules {
    every b in @rules { same_scope(a.directive, b.directive) }
  }
  claim every later, rule in @rules {
    every earlier in 0..later { comes_first(@rules[earlier], rule) }
  }

type Lineup { groups: List<Group> }
  claim every later, group in @groups {
    every earlier in 0..later { group.is_apart_from(@groups[earlier]) }
  }

fn Lineup.add(edit self, take rule: Rule, edit change: Change) {
  proved require every other: Rule {
    if @has(other) { other.id != rule.id }
  }

  claim every other: Rule { @has(other) == ((old self).has(other) or other == old rule) }
  claim @has_recorded(old self, old change, change)

  at = @groups.find_where(group => group.has_scope_of(rule)) else @groups.size
  if at == @groups.size { @groups.push(Group { rules: [] }) }
  @groups[at].add(rule, edit change)

  // No other group has this scope. Without this the search is long.
  prove every index, group in @groups {
    index == at or (group.is_apart_from(@groups[at]) and @groups[at].is_apart_from(group))
  }
}

fn Lineup.remove_where(edit self, is_removed: pure fn(Rule) -> Bool, edit change: Change) {
  claim every rule: Rule {
    @has(rule) == ((old self).has(rule) and not is_removed(rule))
  }

  claim @has_recorded(old self, old change, change)

  for at in 0..@groups.size {
    invariant @groups.size == old @groups.size and @has_recorded(old self, old change, change)
    invariant every index, group in @groups {
      every rule: Rule {
        group.rules.has(rule)
          == ((old @groups)[index].rules.has(rule) and not (index < at and is_removed(rule)))
      }
    }

    @groups[at].remove_where(is_removed, edit change)
  }

  @groups.retain(group => not group.rules.is_empty())
}

// Puts a rule in place of the one with its id.
fn Lineup.replace(edit self, rule: Rule, edit change: Change) {
  claim every other: Rule {
    @has(other) == (other == rule or ((old self).has(other) and other.id != rule.id))
  }

  claim @has_recorded(old self, old change, change)

  @remove_where(other => other.id == rule.id, edit change)
  @add(rule, edit change)
}

fn Group.has_scope_of(self, rule: Rule) -> Bool {
  claim every other in @rules {
    same_scope(other.directive, rule.directive) == result
      and same_scope(rule.directive, other.directive) == result
  }

  @rules.first() is some(first) and first.directive.has_same_scope(rule.directive)
}

fn Group.add(edit self, take rule: Rule, edit change: Change) {
  proved require every other in @rules {
    other.id != rule.id and same_scope(other.directive, rule.directive)
  }

  claim every other: Rule {
    @rules.has(other) == ((old @rules).has(other) or other == old rule)
  }

  claim @has_recorded(old self, old change, change)

  component = copy rule.directive.component
  before = @contenders_under(component)
  at = @rules.find_where(other => rule.outranks(other)) else @rules.size
  @rules.insert(at, rule)
  proof other_components_are_ignored(old self, self, component)
  change.record_group(component, GroupChange { before, after: @contenders_under(component) })
}

// Records one GroupChange for each component that loses rules, however many it loses.
fn Group.remove_where(edit self, is_removed: pure fn(Rule) -> Bool, edit change: Change) {
  claim every rule: Rule {
    @rules.has(rule) == ((old @rules).has(rule) and not is_removed(rule))
  }

  claim @has_recorded(old self, old change, change)
  claim terminates

  while @rules.first_where(rule => is_removed(rule)) is some(first) {
    decreases @rules.size

    component = copy first.directive.component
    @remove_for(component, is_removed, edit change)
  }
}

fn Group.remove_for(
  edit self,
  component: Str,
  is_removed: pure fn(Rule) -> Bool,
  edit change: Change,
) {
  claim @rules
    == (old @rules).filter(rule => not (is_removed(rule) and rule.directive.component == component))

  claim @has_recorded(old self, old change, change)

  before = @contenders_under(component)
  @rules.retain(rule => not (is_removed(rule) and rule.directive.component == component))
  proof other_components_are_ignored(old self, self, component)
  change.record_group(component, GroupChange { before, after: @contenders_under(component) })
}

// Returns the group without the rules that can't decide for any site under a component, so that a
// change doesn't go through them for each site. Those are the rules of unrelated components, and
// hidden repeats, which end no later than a stronger rule for the same component.
fn Group.contenders_under(self, component: Str) -> Group {
  claim every site: Site {
    every effect: Effect {
      if prefix_covers(component, site.component) {
        result.count(site, effect) == @count(site, effect)
      }
    }
  }

  var contenders = Group { rules: [] }, hidden_until = Map<Str, Moment>()
  for at, rule in @rules {
    invariant every kept in contenders.rules { @rules[..at].has(kept) }
    invariant every done in @rules[..at] {
      if are_related(done.directive.component, component) { contenders.stands_in_for(done) }
    }

    invariant every name: Text {
      if hidden_until.get(name) is some(end) {
        any kept in contenders.rules { kept.directive.component == name and end_of(kept) == end }
      }
    }

    own = rule.directive.component[..]
    if not are_related(own, component) { continue }
    if hidden_until.get(own) is some(end) and end_of(rule) <= end { continue }
    hidden_until[own] = end_of(rule)
    contenders.rules.push(rule)
  }

  proof contenders_are_enough(self, contenders, component)
  contenders
}

// Only two such prefixes can cover the same site.
fn are_related(a: Str, b: Str) -> Bool {
  if a.size < b.size { b.starts_with(a) } else { a.starts_with(b) }
}

// Counts 1 for each answer that's given by a rule that isn't hidden from the site.
fn Group.tally(self, site: Site) -> Tally {
  claim every effect: Effect { result.count(effect) == @count(site, effect) }

  var can_enable = false, can_disable = false

  // Until this moment, a stronger rule applies to the site.
  var hidden_until = start_of_time
  for at, rule in @rules {
    // The first flag is right for the rules so far.
    invariant can_enable
      == any done in @rules[..at] { @is_exposed(done, site) and done.allows(site) }

    // So is the second.
    invariant can_disable
      == any done in @rules[..at] { @is_exposed(done, site) and not done.allows(site) }

    invariant every done in @rules[..at] {
      if done.directive.covers(site.component) { end_of(done) <= hidden_until }
    }

    invariant hidden_until == start_of_time or any done in @rules[..at] {
      done.directive.covers(site.component) and end_of(done) == hidden_until
    }

    if end_of(rule) <= hidden_until or not rule.directive.covers(site.component) { continue }
    if rule.allows(site) { can_enable = true } else { can_disable = true }
    hidden_until = end_of(rule)
    if hidden_until == end_of_time { break }
  }

  Tally { enabling: Int(can_enable), disabling: Int(can_disable) }
}

// No Moment is outside these two, so every override has expired by the end of time.
const end_of_time: Moment = Moment.epoch() + (1 << 59) * 1us
const start_of_time: Moment = Moment.epoch() - (1 << 59) * 1us

// When it stops applying. A standing directive is taken to last as long as time does.
fn end_of(rule: Rule) -> Moment { rule.directive.expires else end_of_time }

// These definitions are only used by claims.

spec fn Lineup.has(self, rule: Rule) -> Bool {
  any group in @groups { group.rules.has(rule) }
}

spec fn Lineup.has_exposed(self, site: Site, is_enabled: Bool) -> Bool {
  any group in @groups { group.has_exposed(site, is_enabled) }
}

spec fn Lineup.count(self, site: Site, effect: Effect) -> Int {
  @groups.sum(group => group.count(site, effect))
}

spec fn Group.count(self, site: Site, effect: Effect) -> Int {
  match effect {
    :enabling => Int(@has_exposed(site, true))
    :disabling => Int(@has_exposed(site, false))
    :forbidding => 0
  }
}

// Whether the group has the rule, or one that hides it from every site.
spec fn Group.stands_in_for(self, rule: Rule) -> Bool {
  any rival in @rules {
    rival == rule
      or (rival.directive.component == rule.directive.component
        and comes_first(rival, rule)
        and end_of(rule) <= end_of(rival))
  }
}

spec fn Group.is_apart_from(self, other: Group) -> Bool {
  every a in @rules {
    every b in other.rules { not same_scope(a.directive, b.directive) }
  }
}

spec fn Group.has_exposed(self, site: Site, is_enabled: Bool) -> Bool {
  any rule in @rules { @is_exposed(rule, site) and rule.allows(site) == is_enabled }
}

// Whether the rule covers the site, and outlasts each stronger one of the group that does.
spec fn Group.is_exposed(self, rule: Rule, site: Site) -> Bool {
  rule.directive.covers(site.component) and end_of(rule) > start_of_time and every rival in @rules {
    if rival.directive.covers(site.component) and comes_first(rival, rule) {
      end_of(rival) < end_of(rule)
    }
  }
}
