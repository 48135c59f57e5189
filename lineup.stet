// Keeps the rules in an order that shows, in one pass, which of them are hidden by others.
//
// A rule is hidden from a site if it can never decide there. That takes a rival with the very same
// scope, since one that asks for less doesn't outrank it, and one that asks for more doesn't always
// apply with it. So the rules are grouped by scope, and each group can be judged alone.

part of policy

// Rules with the same scope, strongest first.
type Group { rules: List<Rule> }
  claim every a in @rules {
    every b in @rules { same_scope(a.directive, b.directive) }
  }
  claim every later, rule in @rules {
    every earlier in 0..later { comes_first(@rules[earlier], rule) }
  }

type Lineup { groups: List<Group> }
  claim every later, group in @groups {
    every earlier in 0..later { group.is_apart_from(@groups[earlier]) }
  }

fn Lineup.add(edit self, take rule: Rule) {
  proved require every other: Rule {
    if @has(other) { other.id < rule.id }
  }

  claim every other: Rule { @has(other) == ((old self).has(other) or other == old rule) }

  match @groups.find_where(group => group.has_scope_of(rule)) {
    some(at) => @groups[at].add(rule)
    none => @groups.push(Group { rules: [rule] })
  }
}

fn Lineup.remove_where(edit self, is_removed: pure fn(Rule) -> Bool) {
  claim every rule: Rule {
    @has(rule) == ((old self).has(rule) and not is_removed(rule))
  }

  for edit group in @groups { group.rules.retain(rule => not is_removed(rule)) }
  @groups.retain(group => not group.rules.is_empty())
}

fn Group.has_scope_of(self, rule: Rule) -> Bool {
  @rules.first() is some(first) and first.directive.has_same_scope(rule.directive)
}

fn Group.add(edit self, take rule: Rule) {
  proved require every other in @rules {
    other.id < rule.id and same_scope(other.directive, rule.directive)
  }

  claim every other: Rule {
    @rules.has(other) == ((old @rules).has(other) or other == old rule)
  }

  at = @rules.find_where(other => rule.outranks(other)) else @rules.size
  @rules.insert(at, rule)
}

// Whether some rule that isn't hidden from the site gives it this answer.
fn Group.can_answer(self, site: Site, is_enabled: Bool) -> Bool {
  claim result == @has_exposed(site, is_enabled)

  // Until this moment, a stronger rule applies to the site.
  var hidden_until = start_of_time
  for at, rule in @rules {
    invariant every done in @rules[..at] {
      not (@is_exposed(done, site) and done.allows(site) == is_enabled)
    }

    invariant every done in @rules[..at] {
      if done.directive.covers(site.component) { end_of(done) <= hidden_until }
    }

    invariant hidden_until == start_of_time or any done in @rules[..at] {
      done.directive.covers(site.component) and end_of(done) == hidden_until
    }

    if end_of(rule) <= hidden_until or not rule.directive.covers(site.component) { continue }
    if rule.allows(site) == is_enabled { return true }
    hidden_until = end_of(rule)
    if hidden_until == end_of_time { return false }
  }

  false
}

fn end_of(rule: Rule) -> Moment { rule.directive.expires else end_of_time }

// These definitions are only used by claims.

spec fn Lineup.has(self, rule: Rule) -> Bool {
  any group in @groups { group.rules.has(rule) }
}

spec fn Lineup.has_exposed(self, site: Site, is_enabled: Bool) -> Bool {
  any group in @groups { group.has_exposed(site, is_enabled) }
}

spec fn Group.is_apart_from(self, other: Group) -> Bool {
  every a in @rules {
    every b in other.rules { not same_scope(a.directive, b.directive) }
  }
}

spec fn Group.has_exposed(self, site: Site, is_enabled: Bool) -> Bool {
  any rule in @rules { @is_exposed(rule, site) and rule.allows(site) == is_enabled }
}

// Whether the rule covers the site, and outlasts each stronger one of the group that does.
spec fn Group.is_exposed(self, rule: Rule, site: Site) -> Bool {
  rule.directive.covers(site.component) and end_of(rule) > start_of_time and every rival in @rules {
    if rival.directive.covers(site.component) and comes_first(rival, rule) {
      end_of(rival) < end_of(rule)
    }
  }
}
