// Renewing an override, as another program would.
import verbosity { Context }
import ./helpers { Bench, serving }
import ./setup { noon }

test "a renewed override runs on under the same id, for the same customer" {
  var bench = Bench.new("db=debug where customer=acme for 10m")
  expect bench.renew(1, noon + 8m, 10m) == noon + 18m
  expect bench.answer(serving("acme"), now: noon + each(10m, 18m - 1s)) == "enabled by 1"
  expect bench.answer(serving("acme"), now: noon + 18m) == "disabled by default"
  expect bench.answer(serving("bolt"), now: noon + 10m) == "disabled by default"
  expect bench.filter.directive(bench.ids[0])?.expires == noon + 18m
  expect bench.filter.rules().map(rule => "{rule.directive}")
    == ["db=debug where customer=acme until 2027-01-06T12:18:00.000Z"]
}

test "renewing never shortens an override, and doing it twice does no harm" {
  var bench = Bench.new("db=debug for 10m")
  expect bench.renew(1, noon + 2m, 1m) == noon + 10m
  expect bench.answer(now: noon + 4m) == "enabled by 1"
  expect bench.renew(1, noon + 5m, 10m) == noon + 15m
  expect bench.renew(1, noon + 5m, 10m) == noon + 15m
  expect bench.renew(1, noon + 14m, 10m) == noon + 24m
}

test "a renewed override still loses to the newer one that turned it down" {
  var bench = Bench.new("db=debug for 20m; db=warn for 10m")
  expect bench.renew(1, noon + 5m, 30m) == noon + 35m
  expect bench.answer(now: noon + 6m) == "disabled by 2"
  expect bench.answer(now: noon + each(10m, 34m)) == "enabled by 1"
  expect bench.filter.rules().map(rule => rule.id) == bench.ids
}

test "cleaning up goes by the new expiry" {
  var bench = Bench.new("db=debug for 10m; http=debug for 15m")
  expect bench.renew(1, noon + 8m, 10m) == noon + 18m
  expect bench.filter.next_expiry() == noon + 15m
  expect bench.filter.remove_expired(noon + 16m).map(rule => rule.id) == [bench.ids[1]]
  expect bench.filter.next_expiry() == noon + 18m
  expect bench.filter.remove_expired(noon + 18m).map(rule => rule.id) == [bench.ids[0]]
}

test "only an override that's still there is renewed, and only for a positive duration" {
  var bench = Bench.new("db=warn; limit db.keys=off; http=debug for 10m; db=debug for 10m")
  expect bench.filter.remove(bench.ids[2])
  before = copy bench.filter.rules()
  (number, duration) = each((1, 10m), (2, 10m), (3, 10m), (4, 0s), (4, -1m))
  expect bench.renew(number, noon + 5m, duration) is none
  expect bench.filter.rules() == before
}

test "a renewed override keeps its steps, and prints its new expiry" {
  text = "db=debug in request then in query"
  var bench = Bench.new("{text} until 2027-01-06T12:10:00Z"), context = Context.new()
  expect "{bench.filter.rules()[0].directive}" == "{text} until 2027-01-06T12:10:00.000Z"
  expect bench.renew(1, noon + 9m, 1h) == noon + 69m
  renewed = bench.filter.rules()[0].directive
  expect "{renewed}" == "{text} until 2027-01-06T13:09:00.000Z"
  expect verbosity.parse("{renewed}", noon) == [renewed]

  _ = context.enter("request")
  expect bench.answer(context, now: noon + 1h) == "disabled by default"
  _ = context.enter("query")
  expect bench.answer(context, now: noon + 1h) == "enabled by 1"
}

test "an expired override isn't brought back, whether or not it was cleaned up" {
  var bench = Bench.new("db=debug for 10m")
  now = noon + each(10m, 11m, 24h)
  if each(false, true) { _ = bench.filter.remove_expired(now) }
  before = copy bench.filter.rules()
  expect bench.renew(1, now, 10m) is none
  expect bench.answer(now: now) == "disabled by default" and bench.filter.rules() == before
}

test "an override can be renewed at its last moment, and for longer than time lasts" {
  var bench = Bench.new("db=debug for 10m")
  expect bench.renew(1, noon + 10m - 1us, 2us) == noon + 10m + 1us
  expect bench.renew(1, noon + 10m, Duration.from_seconds(Int.max_value()))
    == Moment.checked_from_micros(1 << 59)
  expect bench.answer(now: noon + 1_000_000h) == "enabled by 1"
}

test "a site is listed just when renewing uncovers an override or hides it" {
  var bench = Bench.new("db=debug for 10m; db=warn for 20m")
  var seen = bench.filter.revision
  expect bench.renew(1, noon, 20m) == noon + 20m
  expect bench.filter.classification(bench.site) == :never
  expect bench.filter.sites_to_reconsider(seen).sites == []

  expect bench.renew(1, noon, 30m) == noon + 30m
  expect bench.filter.classification(bench.site) == :conditional
  expect bench.filter.sites_to_reconsider(seen).sites == [bench.site]

  seen = bench.filter.revision
  expect bench.renew(1, noon, 40m) == noon + 40m
  expect bench.filter.sites_to_reconsider(seen).sites == []

  expect bench.renew(2, noon, 40m) == noon + 40m
  expect bench.filter.classification(bench.site) == :never
  expect bench.filter.sites_to_reconsider(seen).sites == [bench.site]
}
