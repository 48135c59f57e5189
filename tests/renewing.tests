// Renewing an override, as another program would.
import verbosity { Context, DirectiveId, Filter, Site, SiteId }
import ./setup { noon }

const query_debug = Site { component: "db.query", level: :debug }

// A Filter with one registered site, and directives that were added at noon.
data Bench { filter: Filter, site: SiteId, ids: List<DirectiveId> }

fn Bench.new(text: Str) -> Bench {
  var filter = Filter.new(:info)
  site = filter.register(query_debug)
  ids = verbosity.parse(text, noon).map(directive => filter.add(directive))
  Bench { filter, site, ids }
}

// Directives are numbered from 1, in the order that they were added.
fn Bench.renew(edit self, number: Int, now: Moment, duration: Duration) -> Moment? {
  @filter.renew(@ids[number - 1], now, duration)
}

fn Bench.answer(self, now: Moment, context: Context = Context.new()) -> Text {
  decision = @filter.check(query_debug, context, now)
  expect @filter.is_enabled(@site, context, now) == decision.is_enabled
  decider = decision.directive.map(id => "{id}") else "default"
  "{if decision.is_enabled { "enabled" } else { "disabled" }} by {decider}"
}

fn serving(customer: Str) -> Context {
  var context = Context.new()
  _ = context.enter("request", [("customer", customer)])
  context
}

test "a renewed override runs on under the same id, for the same customer" {
  var bench = Bench.new("db=debug where customer=acme for 10m")
  expect bench.renew(1, noon + 8m, 10m) == noon + 18m
  expect bench.answer(noon + each(10m, 18m - 1s), serving("acme")) == "enabled by 1"
  expect bench.answer(noon + 18m, serving("acme")) == "disabled by default"
  expect bench.answer(noon + 10m, serving("bolt")) == "disabled by default"
  expect bench.filter.directive(bench.ids[0])?.expires == noon + 18m
  expect bench.filter.rules().map(rule => "{rule.directive}")
    == ["db=debug where customer=acme until 2027-01-06T12:18:00.000Z"]
}

test "renewing never shortens an override, and doing it twice does no harm" {
  var bench = Bench.new("db=debug for 10m")
  expect bench.renew(1, noon + 2m, 1m) == noon + 10m
  expect bench.answer(noon + 4m) == "enabled by 1"
  expect bench.renew(1, noon + 5m, 10m) == noon + 15m
  expect bench.renew(1, noon + 5m, 10m) == noon + 15m
  expect bench.renew(1, noon + 14m, 10m) == noon + 24m
}

test "a renewed override still loses to the newer one that turned it down" {
  var bench = Bench.new("db=debug for 20m; db=warn for 10m")
  expect bench.renew(1, noon + 5m, 30m) == noon + 35m
  expect bench.answer(noon + 6m) == "disabled by 2"
  expect bench.answer(noon + each(10m, 34m)) == "enabled by 1"
  expect bench.filter.rules().map(rule => rule.id) == bench.ids
}

test "cleaning up goes by the new expiry" {
  var bench = Bench.new("db=debug for 10m; http=debug for 15m")
  expect bench.renew(1, noon + 8m, 10m) == noon + 18m
  expect bench.filter.next_expiry() == noon + 15m
  expect bench.filter.remove_expired(noon + 16m).map(rule => rule.id) == [bench.ids[1]]
  expect bench.filter.next_expiry() == noon + 18m
  expect bench.filter.remove_expired(noon + 18m).map(rule => rule.id) == [bench.ids[0]]
}

test "only an override that's still there is renewed, and only for a positive duration" {
  var bench = Bench.new("db=warn; limit db.keys=off; http=debug for 10m; db=debug for 10m")
  expect bench.filter.remove(bench.ids[2])
  before = copy bench.filter.rules()
  (number, duration) = each((1, 10m), (2, 10m), (3, 10m), (4, 0s), (4, -1m))
  expect bench.renew(number, noon + 5m, duration) is none
  expect bench.filter.rules() == before
}

test "a renewed override keeps its steps, and prints its new expiry" {
  text = "db=debug in request then in query"
  var bench = Bench.new("{text} until 2027-01-06T12:10:00Z"), context = Context.new()
  expect "{bench.filter.rules()[0].directive}" == "{text} until 2027-01-06T12:10:00.000Z"
  expect bench.renew(1, noon + 9m, 1h) == noon + 69m
  renewed = bench.filter.rules()[0].directive
  expect "{renewed}" == "{text} until 2027-01-06T13:09:00.000Z"
  expect verbosity.parse("{renewed}", noon) == [renewed]

  _ = context.enter("request")
  expect bench.answer(noon + 1h, context) == "disabled by default"
  _ = context.enter("query")
  expect bench.answer(noon + 1h, context) == "enabled by 1"
}

test "an expired override isn't brought back, whether or not it was cleaned up" {
  var bench = Bench.new("db=debug for 10m")
  now = noon + each(10m, 11m, 24h)
  if each(false, true) { _ = bench.filter.remove_expired(now) }
  before = copy bench.filter.rules()
  expect bench.renew(1, now, 10m) is none
  expect bench.answer(now) == "disabled by default" and bench.filter.rules() == before
}

test "an override can be renewed at its last moment, and for longer than time lasts" {
  var bench = Bench.new("db=debug for 10m")
  expect bench.renew(1, noon + 10m - 1us, 2us) == noon + 10m + 1us
  expect bench.renew(1, noon + 10m, Duration.from_seconds(Int.max_value()))
    == Moment.checked_from_micros(1 << 59)
  expect bench.answer(noon + 1_000_000h) == "enabled by 1"
}

test "a site is listed just when renewing uncovers an override or hides it" {
  var bench = Bench.new("db=debug for 10m; db=warn for 20m")
  var seen = bench.filter.revision
  expect bench.renew(1, noon, 20m) == noon + 20m
  expect bench.filter.classification(bench.site) == :never
  expect bench.filter.sites_to_reconsider(seen).sites == []

  expect bench.renew(1, noon, 30m) == noon + 30m
  expect bench.filter.classification(bench.site) == :conditional
  expect bench.filter.sites_to_reconsider(seen).sites == [bench.site]

  seen = bench.filter.revision
  expect bench.renew(1, noon, 40m) == noon + 40m
  expect bench.filter.sites_to_reconsider(seen).sites == []

  expect bench.renew(2, noon, 40m) == noon + 40m
  expect bench.filter.classification(bench.site) == :never
  expect bench.filter.sites_to_reconsider(seen).sites == [bench.site]
}
