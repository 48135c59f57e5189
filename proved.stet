// The package's promises that span several calls. Each function makes the calls as a user would,
// and its claim says what they see. This file is only here for its proofs.

import ./verbosity {
  Context, Decision, Directive, DirectiveId, Field, Filter, OperationId, Rule, Site, SiteId,
}

pub type Change = add(Directive) | remove(DirectiveId) | remove_expired(Moment) | register(Site)

fn apply(edit filter: Filter, change: Change) {
  match change {
    :add(directive) => _ = filter.add(directive)
    :remove(id) => _ = filter.remove(id)
    :remove_expired(now) => _ = filter.remove_expired(now)
    :register(site) => _ = filter.register(site)
  }
}

// Whatever changes follow, a cached always or never agrees with the full check in any context and
// at any time, unless its site is listed.
pub fn cached_answer_holds_until_listed(
  edit filter: Filter,
  id: SiteId,
  changes: [Change],
  context: Context,
  now: Moment,
) -> Bool {
  require filter.is_registered(id)

  claim result

  site = copy filter.site(id)
  cached = filter.classification(id)
  seen = filter.revision
  for change in changes {
    invariant filter.is_registered(id) and filter.site(id) == site and filter.has_reached(seen)
    invariant filter.classification(id) == cached or filter.has_changed(id.index, seen)

    apply(edit filter, change)
  }

  if filter.sites_to_reconsider(seen).sites.has(id) { return true }
  match cached {
    :always => filter.check(site, context, now).is_enabled
    :never => not filter.check(site, context, now).is_enabled
    :conditional => true
  }
}

// After an operation is left, the answer is the one in a context that never entered it. That holds
// even while an operation that was entered inside it goes on.
pub fn leaving_undoes_entering(
  filter: Filter,
  start: Context,
  outer: (Text, List<Field>),
  inner: (Text, List<Field>)?,
  site: Site,
  now: Moment,
) -> Bool {
  claim result

  var visited = start, untouched = start
  id = visited.enter(outer.0, outer.1)
  if inner is some((name, fields)) {
    _ = visited.enter(name, fields)
    _ = untouched.enter(name, fields)
  }

  visited.leave(id)
  filter.check(site, visited, now) == filter.check(site, untouched, now)
}

// Leaving an operation doesn't change an answer whose directive still has what it asks for.
pub fn leaving_keeps_other_detail(
  filter: Filter,
  edit context: Context,
  id: OperationId,
  site: Site,
  now: Moment,
) -> Bool {
  claim result

  before = filter.check(site, context, now)
  context.leave(id)
  if before.directive is some(decider) and filter.directive(decider) is some(directive) {
    if not directive.is_in_scope(context.operations) { return true }
  }

  filter.check(site, context, now) == before
}

// Removing an override makes no difference to an answer from its expiry on.
pub fn expired_override_is_as_good_as_gone(
  edit filter: Filter,
  id: DirectiveId,
  site: Site,
  context: Context,
  now: Moment,
) -> Bool {
  require filter.directive(id)?.expires is some(expiry) and expiry <= now

  claim result

  before = filter.check(site, context, now)
  _ = filter.remove(id)
  filter.check(site, context, now) == before
}

// From an override's expiry on, the answer and its directive are those of a Filter that got all the
// same changes, but never the override. The changes may clean it up or leave it there.
pub fn expired_override_might_never_have_been(
  start: Filter,
  override: Directive,
  changes: [Change],
  site: Site,
  context: Context,
  now: Moment,
) -> Bool {
  require override.expires is some(expiry) and expiry <= now

  claim result

  var had = start, spared = start
  id = had.add(override)
  for change in changes {
    invariant had.default_level() == spared.default_level()
    invariant Int(id) <= spared.next_id() and had.next_id() == spared.next_id() + 1
    invariant every rule in spared.rules() {
      any twin in had.rules() { is_twin(rule, twin, id) }
    }

    invariant every twin in had.rules() {
      twin.directive == override and twin.id == id
        or any rule in spared.rules() { is_twin(rule, twin, id) }
    }

    apply(edit spared, change)
    apply(edit had, if change is :remove(other) { :remove(renumber(other, id)) } else { change })
  }

  expected = spared.check(site, context, now)
  had.check(site, context, now)
    == Decision { ..expected, directive: expected.directive.map(other => renumber(other, id)) }
}

// The override used up an id, so each directive that's added after it gets the next one.
fn renumber(id: DirectiveId, override: DirectiveId) -> DirectiveId {
  if id < override { id } else { DirectiveId(Int(id) + 1) }
}

spec fn is_twin(rule: Rule, twin: Rule, override: DirectiveId) -> Bool {
  twin.directive == rule.directive
    and Int(twin.id) == Int(rule.id) + if rule.id < override { 0 } else { 1 }
}

// Cleaning up changes no answer from then on.
pub fn cleaning_up_changes_nothing(
  edit filter: Filter,
  cleaned_at: Moment,
  site: Site,
  context: Context,
  now: Moment,
) -> Bool {
  require cleaned_at <= now

  claim result

  before = filter.check(site, context, now)
  _ = filter.remove_expired(cleaned_at)
  filter.check(site, context, now) == before
}

// A new directive changes no answer for another component, operation or field value, or after its
// expiry.
pub fn directive_leaves_others_alone(
  edit filter: Filter,
  directive: Directive,
  site: Site,
  context: Context,
  now: Moment,
) -> Bool {
  require not site.component.starts_with(directive.component)
    or (directive.operation != ""
      and context.operations.all(each => each.name != directive.operation))
    or directive.fields.any(field => context.operations.all(each => not each.fields.has(field)))
    or (directive.expires is some(expiry) and expiry <= now)

  claim result

  before = filter.check(site, context, now)
  _ = filter.add(directive)
  filter.check(site, context, now) == before
}

// No standing directive can keep an operator from getting the level that they asked for, anywhere
// under their component and inside their operation.
pub fn override_beats_standing_directives(
  edit filter: Filter,
  edit context: Context,
  override: Directive,
  site: Site,
  now: Moment,
) -> Bool {
  require filter.rules().all(rule => rule.directive.expires is none)
  require override.covers(site.component) and override.expires is some(expiry) and now < expiry

  claim result

  id = filter.add(override)
  _ = context.enter(override.operation, override.fields)
  decision = filter.check(site, context, now)
  decision.directive == id and decision.is_enabled == override.level.allows(site.level)
}

// No mix of directives drops a component's errors while it lets anything else of its through.
pub proof fn errors_are_dropped_last(filter: Filter, site: Site, context: Context, now: Moment) {
  require filter.check(site, context, now).is_enabled

  claim filter.check(Site { ..site, level: :error }, context, now).is_enabled
}
