// Decides how much detail each component should emit, from directives on component names,
// enclosing operations and field values.
//
// A program keeps one Filter, and a Context for each task. Nothing here reads the clock, so the
// calls that depend on the time take it as an argument.

pub module

import ./context as contexts
import ./directive as directives
import ./level as levels
import ./policy as policies { Policy }

pub type Classification = policies.Classification
pub type Context = contexts.Context
pub type Decision = policies.Decision
pub type Directive = directives.Directive
pub type DirectiveId = policies.DirectiveId
pub type Field = contexts.Field
pub type Level = levels.Level
pub type Operation = contexts.Operation
pub type OperationId = contexts.OperationId
pub type Rule = policies.Rule
pub type Site = policies.Site
pub type Verbosity = levels.Verbosity

pub type Filter { policy: Policy }

// `default_level` decides the events that no directive applies to.
pub fn Filter.new(default_level: Verbosity) -> Filter {
  claim result.rules().is_empty() and result.default_level() == default_level

  Filter { policy: Policy.new(default_level) }
}

pub fn Filter.default_level(self) -> Verbosity { @policy.default_level }

// Returns the directives with their ids, oldest first. An expired override stays here until it's
// removed.
pub fn Filter.rules(self) -> [Rule] { @policy.rules }

// Returns the directive that a Decision named, unless it has been removed since.
pub fn Filter.directive(self, id: DirectiveId) -> read Directive? {
  (try @policy.rules.first_where(rule => rule.id == id)).directive
}

// Adds a directive. It hides the ones that it outranks, and never replaces them.
pub fn Filter.add(edit self, take directive: Directive) -> DirectiveId {
  claim @rules() == (old self).rules() + [Rule { id: result, directive: old directive }]
  claim every rule in (old self).rules() { rule.id < result }

  @policy.add(directive)
}

// Removes a directive. Returns false if it had already been removed.
pub fn Filter.remove(edit self, id: DirectiveId) -> Bool {
  claim @rules() == (old self).rules().filter(rule => rule.id != id)
  claim result == (old self).rules().any(rule => rule.id == id)

  removed = @policy.remove_where(rule => rule.id == id)
  not removed.is_empty()
}

// Removes the overrides that have expired, and returns them. They stop applying on time without
// this call.
pub fn Filter.remove_expired(edit self, now: Moment) -> List<Rule> {
  claim result == (old self).rules().filter(rule => rule.directive.has_expired(now))
  claim @rules() == (old self).rules().filter(rule => not rule.directive.has_expired(now))

  @policy.remove_where(rule => rule.directive.has_expired(now))
}

// Returns the earliest time at which `remove_expired` has something to remove. It may have passed.
pub fn Filter.next_expiry(self) -> Moment? {
  @policy.rules.filter_map(rule => rule.directive.expires).min()
}

// The full check: whether a site's event is enabled, and by which directive.
pub fn Filter.check(self, site: Site, context: Context, now: Moment) -> Decision {
  claim @policy.is_right(result, site, context.operations, now)

  @policy.decide(site, context.operations, now)
}
