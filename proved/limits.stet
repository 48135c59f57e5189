// The promises under Limits in README.md.

part of proved

// Until a limit is removed, whatever else changes, an event that it forbids is disabled in any
// context and at any time. The full check names a limit, and the site is never enabled.
pub fn limit_holds_until_removed(
  edit filter: Filter,
  limit: Directive,
  calls: [Call],
  id: SiteId,
  context: Context,
  now: Moment,
  event: [Field],
) -> Bool {
  require filter.is_registered(id) and forbids(limit, filter.site(id))

  claim result

  site = copy filter.site(id)
  rule = Rule { id: filter.add(limit), directive: limit }
  for call in calls {
    invariant filter.is_registered(id) and filter.site(id) == site and filter.rules().has(rule)

    if call == :remove(rule.id) { continue }
    make_call(edit filter, call)
  }

  is_stopped_by_limit(filter, site, filter.check_with(site, context, now, event))
    and not filter.is_enabled_with(id, context, now, event)
    and filter.classification(id) == :never
}

// The same holds for a site that's registered later or not at all, and the limit that's named has
// the longest component, and then is the newest.
pub proof fn closest_limit_is_named(
  filter: Filter,
  limit: Rule,
  site: Site,
  context: Context,
  now: Moment,
  event: [Field],
) {
  require filter.rules().has(limit) and forbids(limit.directive, site)

  claim is_stopped_by_limit(filter, site, filter.check_with(site, context, now, event))
  claim every named in filter.rules() {
    if filter.check_with(site, context, now, event).directive == named.id {
      (named.directive.component.size, Int(named.id))
        >= (limit.directive.component.size, Int(limit.id))
    }
  }
}

// For an event that a limit doesn't forbid, the answer and its directive are the same without it,
// whatever was added before or after it.
pub fn limit_leaves_other_events_alone(
  edit filter: Filter,
  limit: Rule,
  site: Site,
  context: Context,
  now: Moment,
  event: [Field],
) -> Bool {
  require filter.rules().has(limit) and limit.directive.is_limit
  require not forbids(limit.directive, site)

  claim result

  before = filter.check_with(site, context, now, event)
  _ = filter.remove(limit.id)
  filter.check_with(site, context, now, event) == before
}

// Adding a limit never enables an event, so it can't lift a stricter one.
pub fn limit_enables_nothing(
  edit filter: Filter,
  limit: Directive,
  site: Site,
  context: Context,
  now: Moment,
  event: [Field],
) -> Bool {
  require limit.is_limit and not filter.check_with(site, context, now, event).is_enabled

  claim result

  _ = filter.add(limit)
  not filter.check_with(site, context, now, event).is_enabled
}
