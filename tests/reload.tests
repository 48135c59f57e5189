// Checks README.md's way of reloading the standing directives.
import tasks
import verbosity { Context, Filter, ParseError, Site, SiteId }

fn reload(edit filter: Filter, text: Str, now: Moment) {
  directives = verbosity.parse(text, now)  // If the text has a mistake, nothing changes.
  standing = filter.rules().filter(rule => rule.directive.expires is none)  // These include limits.
  for rule in standing { _ = filter.remove(rule.id) }
  for directive in directives { _ = filter.add(directive) }
}

const readme: [u8] = embed "../README.md"
const this_file: [u8] = embed "reload.tests"

fn reload_in(file: [u8]) -> Text? {
  (try file.utf8_lossy().cut_text("\nfn reload(").1).cut_text("\n}\n").0
}

test "README.md shows the function that's tested here" {
  expect reload_in(readme) is some(shown) and reload_in(this_file) == shown
}

const noon = Moment.from_seconds(1_800_000_000)

fn loaded(text: Str) -> Filter {
  var filter = Filter.new(:info)
  reload(edit filter, text, noon)
  filter
}

test "a reload lists the sites that it changes, and keeps the running overrides" {
  var filter = loaded("db=debug; mail=debug for 10m")
  override = filter.rules()[1].id
  query = filter.register(Site { component: "db.query", level: :debug })
  http = filter.register(Site { component: "http", level: :info })
  mail = filter.register(Site { component: "mail", level: :debug })
  seen = filter.revision

  reload(edit filter, "http=warn", noon + 1m)
  listing = filter.sites_to_reconsider(seen)
  expect listing.sites == [query, http]
  expect filter.classification(query) == :never and filter.classification(http) == :never
  decision = filter.check(filter.site(mail), Context.new(), noon + 1m)
  expect decision.is_enabled and decision.directive == override

  rules = copy filter.rules()
  expect reload(edit filter, "http=loud", noon + 2m) fails ParseError { line: 1, column: 6, .. }
  expect filter.rules() == rules and filter.sites_to_reconsider(listing.revision).sites == []
}

test "a reload replaces the limits" {
  var filter = loaded("limit db=off; debug for 10m")
  db = filter.register(Site { component: "db", level: :debug })
  http = filter.register(Site { component: "http", level: :debug })
  reload(edit filter, "limit http=off", noon)
  expect filter.is_enabled(db, Context.new(), noon) and filter.classification(http) == :never
}

type Diagnostics { filter: Filter }

shared port Shared = Diagnostics { reload_from, is_enabled }

fn Diagnostics.reload_from(edit self, text: Str) {
  reload(edit @filter, text, noon) catch error { panic("{error}") }
}

fn Diagnostics.is_enabled(self, site: SiteId) -> Bool {
  @filter.is_enabled(site, Context.new(), noon)
}

test "tasks never see a gap between the old limits and the new ones" {
  var filter = loaded("limit db.keys=off; debug for 10m")
  keys = filter.register(Site { component: "db.keys", level: :debug })
  query = filter.register(Site { component: "db.query", level: :debug })
  with Shared = Diagnostics { filter } {
    _ = simulate(
      () => tasks.all(
        () => Shared.reload_from("warn; limit db.keys=warn"),
        () => Shared.reload_from("limit db.keys=error; db=off"),
        () => {
          for _ in 0..5 {
            expect not Shared.is_enabled(keys) and Shared.is_enabled(query)
          }
        },
      )
    )
  }
}
