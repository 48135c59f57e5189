// The promises under Caching in README.md.

part of proved

// Whatever changes follow, a cached always or never agrees with the full check in any context and
// at any time, unless its site is listed.
pub fn cached_answer_holds_until_listed(
  edit filter: Filter,
  id: SiteId,
  calls: [Call],
  context: Context,
  now: Moment,
  event: [Field],
) -> Bool {
  require filter.is_registered(id)

  claim result

  site = copy filter.site(id)
  cached = filter.classification(id)
  seen = filter.revision
  for call in calls {
    invariant filter.is_registered(id) and filter.site(id) == site and filter.has_reached(seen)
    invariant filter.classification(id) == cached or filter.has_changed(id.index, seen)

    make_call(edit filter, call)
  }

  if filter.sites_to_reconsider(seen).sites.has(id) { return true }
  match cached {
    :always => filter.check_with(site, context, now, event).is_enabled
    :never => not filter.check_with(site, context, now, event).is_enabled
    :conditional => true
  }
}

// A cache that starts from `Revision.start()` hears of every site, whenever it was registered.
pub proof fn new_cache_misses_no_site(filter: Filter, id: SiteId) {
  require filter.is_registered(id)

  claim filter.has_reached(Revision.start())
  claim filter.sites_to_reconsider(Revision.start()).sites.has(id)
}

// A cache that's under way hears of a new site, whatever changes follow.
pub fn new_site_is_listed(edit filter: Filter, site: Site, calls: [Call]) -> Bool {
  claim result

  seen = filter.revision
  id = filter.register(site)
  for call in calls {
    invariant filter.has_changed(id.index, seen)

    make_call(edit filter, call)
  }

  filter.sites_to_reconsider(seen).sites.has(id)
}
