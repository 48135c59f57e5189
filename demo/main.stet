// An operator turns on detail from the database, for one customer, for ten minutes. The times are
// made up so that it runs at once. A real program passes Clock.now().
import verbosity { Context, Filter, Revision, SiteId, Site }

// Emits a message if its site is enabled, and says which directive let it through.
fn emit(filter: Filter, id: SiteId, context: Context, now: Moment, message: Str) {
  if not filter.is_enabled(id, context, now) { return }
  site = filter.site(id)
  reason = match filter.check(site, context, now).directive {
    some(directive) => "directive {directive}"
    none => "the default"
  }

  Console.print("  {site.level} {site.component}: {message} (by {reason})")
}

data Sites { served: SiteId, query: SiteId }

fn serve(filter: Filter, sites: Sites, customer: Str, now: Moment) {
  var context = Context.new()
  request = context.enter("request", [("customer", customer)])
  emit(filter, sites.query, context, now, "looking up orders of {customer}")
  emit(filter, sites.served, context, now, "served {customer}")
  context.leave(request)
  emit(filter, sites.query, context, now, "closing idle connections")
}

// A program that caches classifications at its call sites would store them here.
fn reconsider(filter: Filter, edit seen: Revision) {
  listing = filter.sites_to_reconsider(seen)
  for id in listing.sites {
    site = filter.site(id)
    Console.print("  {site.level} in {site.component} is now {filter.classification(id)}")
  }

  seen = listing.revision
}

fn main() {
  noon = Moment.from_seconds(1_800_014_400)
  var filter = Filter.new(:info), seen = Revision.start()
  sites = Sites {
    served: filter.register(Site { component: "http", level: :info }),
    query: filter.register(Site { component: "db.query", level: :debug }),
  }

  Console.print("At the start:")
  reconsider(filter, edit seen)
  serve(filter, sites, "acme", noon)

  for directive in verbosity.parse("db=debug in request where customer=acme for 10m", noon) {
    Console.print("Directive {filter.add(directive)} is {directive}:")
  }

  reconsider(filter, edit seen)
  serve(filter, sites, "acme", noon + 1m)
  serve(filter, sites, "bolt", noon + 2m)

  Console.print("Ten minutes later:")
  serve(filter, sites, "acme", noon + 10m)
  _ = filter.remove_expired(noon + 10m)
  reconsider(filter, edit seen)
}
