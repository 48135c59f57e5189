// These use the package as another program would.
import verbosity { Context, Decision, Directive, Filter, Revision, Site }
import ./setup { add_text, lists_every_site, noon, numbered, with_db_sites }

const pool_debug = Site { component: "db.pool", level: :debug }

const debug_for_acme = Directive {
  component: "db",
  operation: "request",
  fields: [("customer", "acme")],
  level: :debug,
  expires: noon + 10m,
}

test "one component is detailed for one customer for ten minutes" {
  var filter = Filter.new(:warn), context = Context.new()
  standing = filter.add(Directive { component: "db.pool", level: :info })
  override = filter.add(debug_for_acme)
  quiet = Decision { is_enabled: false, directive: standing }
  expect filter.check(pool_debug, context, noon) == quiet

  other = context.enter("request", [("customer", "bolt")])
  expect filter.check(pool_debug, context, noon) == quiet
  context.leave(other)

  request = context.enter("request", [("customer", "acme")])
  expect filter.check(pool_debug, context, noon)
    == Decision { is_enabled: true, directive: override }
  expect filter.check(pool_debug, context, noon + 10m) == quiet
  expect filter.check(Site { component: "http", level: :debug }, context, noon)
    == Decision { is_enabled: false, directive: none }

  context.leave(request)
  expect filter.check(pool_debug, context, noon) == quiet
}

test "detail that two operations enable lasts until both are left" {
  var filter = Filter.new(:warn), context = Context.new()
  _ = filter.add(debug_for_acme)
  ids = List.filled_by(2, _ => context.enter("request", [("customer", "acme")]))
  first = each(0, 1)
  context.leave(ids[first])
  expect filter.check(pool_debug, context, noon).is_enabled
  context.leave(ids[1 - first])
  expect not filter.check(pool_debug, context, noon).is_enabled
}

test "an override can be removed early, once" {
  var filter = Filter.new(:warn)
  id = filter.add(debug_for_acme)
  expect filter.directive(id) == debug_for_acme
  expect filter.remove(id)
  expect not filter.remove(id) and filter.directive(id) is none
}

test "remove_expired takes only the overrides that are due" {
  var filter = Filter.new(:warn)
  standing = filter.add(Directive { level: :info })
  long = filter.add(debug_for_acme)
  short = filter.add(Directive { level: :trace, expires: noon + 1m })
  expect filter.next_expiry() == noon + 1m
  expect filter.remove_expired(noon + 1m - 1us) == []
  expect filter.remove_expired(noon + 1m).map(rule => rule.id) == [short]
  expect filter.next_expiry() == noon + 10m
  expect filter.remove_expired(noon + 1h).map(rule => rule.id) == [long]
  expect filter.next_expiry() is none and filter.rules().map(rule => rule.id) == [standing]
}

test "an override lists the sites that it affects, when it's added and when it's cleaned up" {
  var filter = Filter.new(:info)
  debug = filter.register(pool_debug)
  error = filter.register(Site { component: "db.pool", level: :error })
  trace = filter.register(Site { component: "db.pool", level: :trace })
  http = filter.register(Site { component: "http", level: :debug })
  all = [debug, error, trace, http]
  registered = filter.sites_to_reconsider(Revision.start())
  expect registered.sites == all
  expect all.map(id => filter.classification(id)) == [:never, :always, :never, :never]

  _ = filter.add(debug_for_acme)
  added = filter.sites_to_reconsider(registered.revision)
  expect added.sites == [debug] and filter.classification(debug) == :conditional
  expect filter.sites_to_reconsider(added.revision).sites == []

  _ = filter.remove_expired(noon + 10m)
  expect filter.sites_to_reconsider(added.revision).sites == [debug]
  expect filter.classification(debug) == :never
}

test "one cache catching up doesn't hide a change from another" {
  var filter = Filter.new(:info)
  db = filter.register(pool_debug)
  http = filter.register(Site { component: "http", level: :debug })
  slow = filter.revision
  _ = filter.add(Directive { component: "db", level: :debug })
  fast = filter.sites_to_reconsider(slow).revision
  _ = filter.add(Directive { component: "http", level: :debug })
  expect filter.sites_to_reconsider(fast).sites == [http]
  expect filter.sites_to_reconsider(slow).sites == [db, http]
}

test "an override ends on time even if nobody cleans it up" {
  var filter = Filter.new(:info)
  _ = filter.add(Directive { level: :debug, expires: noon })
  site = filter.register(pool_debug)
  expect filter.is_enabled(site, Context.new(), noon - 1us)
  expect not filter.is_enabled(site, Context.new(), noon)
}

fn quiet_filter() -> Filter {
  var filter = Filter.new(:info)
  _ = filter.add(Directive { component: "db", level: :off })
  filter
}

const built_in = quiet_filter()

test "a Filter can be a constant" {
  var filter = copy built_in
  site = filter.register(Site { component: "db", level: :error })
  expect filter.classification(site) == :never
}

test "a level can be set thousands of times, and the newest setting counts" {
  var filter = Filter.new(:info)
  site = filter.register(pool_debug)
  for turn in 0..3000 {
    _ = filter.add(Directive { component: "db", level: if turn % 2 == 0 { :debug } else { :info } })
    expect filter.classification(site) == if turn % 2 == 0 { :always } else { :never }
  }
}

test "each of a thousand repeats stays until it's removed, and the newest decides" {
  set_time_limit(120s)
  var filter = with_db_sites(""), context = Context.new()
  _ = context.enter("request")
  site = Site { component: "db.part0", level: :debug }
  registered = filter.revision
  ids = add_text(edit filter, numbered("debug in request for 10m", 1000))
  expect filter.rules().size == 1000 and lists_every_site(filter, registered, :conditional)
  expect filter.check(site, context, noon + 5m)
    == Decision { is_enabled: true, directive: ids[999] }

  expect filter.remove(ids[999])
  expect filter.check(site, context, noon + 5m)
    == Decision { is_enabled: true, directive: ids[998] }

  expect not filter.remove(ids[999])
  seen = filter.revision
  expect filter.remove_expired(noon + 10m).size == 999 and lists_every_site(filter, seen, :never)
}

// These give names with parts that are empty, end in a separator or begin with another part.
table Piece | text: Str {
  letter    | "a"
  accent    | "é"
  dot       | "."
  slash     | "/"
  colon     | ":"
}

type Name = List<Piece> where it.size <= 3
data Timed { name: Name, is_detailed: Bool, is_brief: Bool }

fn text_of(name: Name) -> Text { name.map(piece => piece.text).join("") }

test "after cleaning up many components, each site is classified as a new one would be" (
  overrides: [Timed; 24],
  ending: Name,
) {
  var filter = Filter.new(:info)
  ids = overrides.map(override => {
    filter.register(Site { component: text_of(override.name) + text_of(ending), level: :debug })
  })

  for override in overrides {
    _ = filter.add(Directive {
      component: text_of(override.name),
      level: if override.is_detailed { :debug } else { :info },
      expires: noon + if override.is_brief { 1m } else { 2m },
    })
  }

  for now in [noon + 1m, noon + 2m] {
    _ = filter.remove_expired(now)
    for id in ids {
      twin = filter.register(copy filter.site(id))
      expect filter.classification(id) == filter.classification(twin)
    }
  }
}
