// Keeps the rules in an order that shows, in one pass, which of them are hidden by others.
//
// A rule is hidden from a site if it can never decide there. That takes a rival with the very same
// scope, since one that asks for less doesn't outrank it, and one that asks for more doesn't always
// apply with it. So the rules are grouped by scope, with the strongest of each group first.

part of policy

type Slot { group: Int, rule: Rule }

type Lineup { slots: List<Slot> }
  claim every a in @slots {
    every b in @slots {
      (a.group == b.group) == same_scope(a.rule.directive, b.rule.directive)
    }
  }
  claim every later, slot in @slots {
    every earlier in 0..later { goes_before(@slots[earlier], slot) }
  }

fn Lineup.add(edit self, take rule: Rule) {
  proved require every slot in @slots { slot.rule.id < rule.id }

  claim every other: Rule { @has(other) == ((old self).has(other) or other == old rule) }

  group = match @slots.first_where(slot => slot.rule.directive.has_same_scope(rule.directive)) {
    some(slot) => slot.group
    none => (@slots.last()?.group else 0) + 1
  }

  at = @slots.find_where(
    slot => slot.group > group or (slot.group == group and rule.outranks(slot.rule))
  ) else @slots.size
  @slots.insert(at, Slot { group, rule })
}

fn Lineup.remove_where(edit self, is_removed: pure fn(Rule) -> Bool) {
  claim every rule: Rule {
    @has(rule) == ((old self).has(rule) and not is_removed(rule))
  }

  @slots.retain(slot => not is_removed(slot.rule))
}

// Whether some rule that isn't hidden from the site gives it this answer.
fn Lineup.can_answer(self, site: Site, is_enabled: Bool) -> Bool {
  claim result == @has_exposed(site, is_enabled)

  // Until this moment, a stronger rule of the group applies to the site.
  var hidden_until = start_of_time, group = 0
  for at, slot in @slots {
    invariant every done in @slots[..at] {
      not (@is_exposed(done.rule, site) and done.rule.allows(site) == is_enabled)
    }

    invariant at == 0 or group == @slots[at - 1].group
    invariant every done in @slots[..at] {
      if done.group == group and done.rule.directive.covers(site.component) {
        end_of(done.rule) <= hidden_until
      }
    }

    invariant hidden_until == start_of_time or any done in @slots[..at] {
      done.group == group
        and done.rule.directive.covers(site.component)
        and end_of(done.rule) == hidden_until
    }

    if slot.group != group { (group, hidden_until) = (slot.group, start_of_time) }
    if end_of(slot.rule) <= hidden_until or not slot.rule.directive.covers(site.component) {
      continue
    }

    if slot.rule.allows(site) == is_enabled { return true }
    hidden_until = end_of(slot.rule)
  }

  false
}

fn end_of(rule: Rule) -> Moment { rule.directive.expires else end_of_time }

// These definitions are only used by claims.

spec fn Lineup.has(self, rule: Rule) -> Bool {
  any slot in @slots { slot.rule == rule }
}

spec fn goes_before(a: Slot, b: Slot) -> Bool {
  a.group < b.group or (a.group == b.group and comes_first(a.rule, b.rule))
}

spec fn Lineup.has_exposed(self, site: Site, is_enabled: Bool) -> Bool {
  any slot in @slots {
    @is_exposed(slot.rule, site) and slot.rule.allows(site) == is_enabled
  }
}

// Whether the rule covers the site, and outlasts each stronger one of its scope that does.
spec fn Lineup.is_exposed(self, rule: Rule, site: Site) -> Bool {
  rule.directive.covers(site.component) and end_of(rule) > start_of_time and every slot in @slots {
    if same_scope(slot.rule.directive, rule.directive)
        and slot.rule.directive.covers(site.component)
        and comes_first(slot.rule, rule) {
      end_of(slot.rule) < end_of(rule)
    }
  }
}
