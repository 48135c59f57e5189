// A set of directives, and what they decide together. Nothing here is cached.

part change, classifying, lineup, proofs/change, proofs/exposed

import ./context { Context, Field, Operation }
import ./directive {
  Directive, Step, frames_of, is_between_parts, prefix_covers, rivals_ask_for_less, same_scope,
  same_steps, same_steps_fit_alike, steps_fit_their_mirror, steps_of, total_fields, total_names,
}
import ./level { Level, Verbosity }

// A place in a program that emits events.
pub data Site { component: Text, level: Level }

// Directives are numbered from 1 as they're added, and a number is never used again.
pub type DirectiveId = distinct Int

// A directive that has been added, with its id.
pub data Rule { id: DirectiveId, directive: Directive }

// `directive` is none if no directive applied, so that the default verbosity decided.
pub data Decision { is_enabled: Bool, directive: DirectiveId? }

pub type Policy {
  pub readonly default_level: Verbosity,
  pub readonly rules: List<Rule>,
  pub readonly next_id: Int,
  // For classifying, each rule is also in one of these two.
  limits: List<Rule>,
  lineup: Lineup,
}
  claim every rule: Rule {
    @limits.has(rule) == (@rules.has(rule) and rule.directive.is_limit)
  }
  claim every rule: Rule {
    @lineup.has(rule)
      == ((@rules.has(rule) and not rule.directive.is_limit)
        or rule == default_rule(@default_level))
  }
  claim @next_id > 0 and every rule in @rules { 0 < Int(rule.id) < @next_id }
  claim @rules.all_distinct(rule => rule.id)
  claim every a in @rules {
    every b in @rules {
      if a.id == b.id { a == b }
    }
  }

pub fn Policy.new(default_level: Verbosity) -> Policy {
  claim result.default_level == default_level and result.rules.is_empty()

  lineup = Lineup { groups: [Group { rules: [default_rule(default_level)] }] }
  Policy { default_level, rules: [], next_id: 1, limits: [], lineup }
}

const default_id = DirectiveId(0)

// In the lineup, the default is a rule that always applies, and that every other one outranks.
fn default_rule(level: Verbosity) -> Rule {
  Rule { id: default_id, directive: Directive { level } }
}

// This and the next two record in `change` what they do to the sites' tallies.
pub fn Policy.add(edit self, take directive: Directive, edit change: Change) -> DirectiveId {
  claim result == DirectiveId(old @next_id)
  claim @rules == old @rules + [Rule { id: result, directive: old directive }]
  claim every rule in old @rules { rule.id < result }
  claim @default_level == old @default_level
  claim @has_recorded(old self, old change, change)

  id = DirectiveId(@next_id)
  rule = Rule { id, directive }
  @next_id += 1
  @rules.push(rule)
  if rule.directive.is_limit {
    change.record_limit(rule, 1)
    @limits.push(rule)
  } else {
    @lineup.add(rule, edit change)
  }

  id
}

// Removes the rules that pass a test, and returns them.
pub fn Policy.remove_where(
  edit self,
  is_removed: pure fn(Rule) -> Bool,
  edit change: Change,
) -> List<Rule> {
  claim result == (old @rules).filter(rule => is_removed(rule))
  claim @rules == (old @rules).filter(rule => not is_removed(rule))
  claim @default_level == old @default_level
  claim @has_recorded(old self, old change, change)

  removed = @rules.filter(rule => is_removed(rule))
  @rules.retain(rule => not is_removed(rule))
  remove_limits(edit @limits, is_removed, edit change)
  @lineup.remove_where(rule => rule.id != default_id and is_removed(rule), edit change)
  removed
}

fn remove_limits(edit limits: List<Rule>, is_removed: pure fn(Rule) -> Bool, edit change: Change) {
  for at, limit in limits {
    invariant every site: Site {
      every effect: Effect {
        (old change).gain(site, effect) - change.gain(site, effect)
          == count_limits(limits[..at].filter(done => is_removed(done)), site, effect)
      }
    }

    if is_removed(limit) { change.record_limit(limit, -1) }
  }

  limits.retain(limit => not is_removed(limit))
}

// Gives an override another expiry. It keeps its id and its place, and so its rank.
pub fn Policy.set_expiry(edit self, at: Size, expiry: Moment, edit change: Change) {
  proved require at < @rules.size and @rules[at].directive.expires is not none

  claim @rules.size == old @rules.size and every index, rule in old @rules {
    @rules[index] == if index == at { rule.ending_at(expiry) } else { rule }
  }

  claim @default_level == old @default_level
  claim @has_recorded(old self, old change, change)

  @rules[at] = @rules[at].ending_at(expiry)
  @lineup.replace(@rules[at], edit change)
}

fn Rule.ending_at(self, expiry: Moment) -> Rule {
  proved require not @directive.is_limit

  Rule { id: @id, directive: Directive { ..@directive, expires: expiry } }
}

// The full check: whether a site's event is enabled inside these operations, and by which
// directive.
pub fn Policy.decide(
  self,
  site: Site,
  operations: [Operation],
  now: Moment,
  event_fields: [Field] = [],
) -> Decision {
  claim @is_right(result, site, operations, now, event_fields)

  var best: Size? = none
  for at, rule in @rules {
    invariant match best {
      some(found) =>
        found < at and wins(@rules[found], @rules[..at], site, operations, now, event_fields)
      none => none_applies(@rules[..at], site, operations, now, event_fields)
    }

    if not rule.applies(site, operations, now, event_fields) { continue }
    if best is some(found) and not rule.outranks(@rules[found]) { continue }
    best = at
  }

  found = best
    else return Decision { is_enabled: @default_level.allows(site.level), directive: none }
  Decision { is_enabled: @rules[found].allows(site), directive: @rules[found].id }
}

pub fn Rule.allows(self, site: Site) -> Bool { @directive.level.allows(site.level) }

// Whether this limit disables a site's events.
fn Rule.forbids(self, site: Site) -> Bool {
  not @allows(site) and @directive.covers(site.component)
}

// Whether it has a say about a site's event. A limit only does if it forbids it.
pub fn Rule.applies(
  self,
  site: Site,
  operations: [Operation],
  now: Moment,
  event_fields: [Field] = [],
) -> Bool {
  claim result
    == if @directive.is_limit {
      @directive.covers(site.component) and not @directive.level.allows(site.level)
    } else {
      @directive.applies(site.component, operations, now, event_fields)
    }

  // Most rules fail the first test, so asking `is_limit` first would slow a check by up to a tenth.
  @directive.applies(site.component, operations, now, event_fields)
    and (not @directive.is_limit or @forbids(site))
}

// A limit outranks any other directive. Of two with the same rank, the newer one wins.
pub fn Rule.outranks(self, other: Rule) -> Bool {
  claim result == comes_first(self, other)

  if @directive.is_limit != other.directive.is_limit { return @directive.is_limit }

  // Without later steps, `precedence` gives the same order as `rank`, and a check that compares
  // many directives takes as little as half the time.
  if @directive.later_steps.is_empty() and other.directive.later_steps.is_empty() {
    return (@directive.precedence(), Int(@id)) > (other.directive.precedence(), Int(other.id))
  }

  (@directive.rank(), Int(@id)) > (other.directive.rank(), Int(other.id))
}

// What it means for a decision to be right. These definitions are only used by claims.

pub spec fn Policy.is_right(
  self,
  decision: Decision,
  site: Site,
  operations: [Operation],
  now: Moment,
  event_fields: [Field],
) -> Bool {
  match decision.directive {
    some(id) => any rule in @rules {
      rule.id == id
        and wins(rule, @rules, site, operations, now, event_fields)
        and decision.is_enabled == rule.directive.level.allows(site.level)
    }
    none => none_applies(@rules, site, operations, now, event_fields)
      and decision.is_enabled == @default_level.allows(site.level)
  }
}

// README.md's limits and three rules, in its own order and without `Directive.rank`.
spec fn comes_first(rule: Rule, rival: Rule) -> Bool {
  a = rule.directive
  b = rival.directive

  // A limit comes before all else. Among limits, it's the longest component and then the newest.
  if a.is_limit != b.is_limit { return a.is_limit }
  if a.is_limit {
    return (a.component.size, Int(rule.id)) > (b.component.size, Int(rival.id))
  }

  // 1. An override beats a standing directive.
  if (a.expires is none) != (b.expires is none) { return b.expires is none }

  // 2. Then more fields win, then more steps that name an operation, and then the longer component.
  (a_fields, b_fields) = (total_fields(steps_of(a)), total_fields(steps_of(b)))
  if a_fields != b_fields { return a_fields > b_fields }
  (a_names, b_names) = (total_names(steps_of(a)), total_names(steps_of(b)))
  if a_names != b_names { return a_names > b_names }
  if a.component.size != b.component.size { return a.component.size > b.component.size }

  // 3. Then the newer one wins. `add` claims that it has the greater id.
  rule.id > rival.id
}

spec fn wins(
  rule: Rule,
  rivals: [Rule],
  site: Site,
  operations: [Operation],
  now: Moment,
  event_fields: [Field],
) -> Bool {
  rule.applies(site, operations, now, event_fields) and every rival in rivals {
    if rival.applies(site, operations, now, event_fields) { not comes_first(rival, rule) }
  }
}

spec fn none_applies(
  rules: [Rule],
  site: Site,
  operations: [Operation],
  now: Moment,
  event_fields: [Field],
) -> Bool {
  every rule in rules { not rule.applies(site, operations, now, event_fields) }
}
