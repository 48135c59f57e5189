// Checks that directives which newer ones hide slow a change down no more than any others do, and
// that hidden repeats of an override add nothing to what it costs for each site.
import verbosity { Filter, Site }
import /tests/setup { add_text, noon, numbered, with_db_sites }
import ./support/crowds { check_changes_among }
import ./support/pace { expect_pace }

fn main() {
  for pair in Pair.all { check_adding_pairs(pair) }

  check_changes_among("hidden pairs", index => "{alternating(index)} where customer=c{index / 2}")
  check_changes_among("replaced levels", index => alternating(index))

  for count in [1000, 2000] {
    check_adding_repeats("debug in request for 10m", count)
    check_adding_repeats("debug in request for #m", count)
  }

  for line in repeats { check_changes_among_repeats(line) }
}

fn alternating(index: Int) -> Text {
  if index % 2 == 0 { "debug" } else { "info" }
}

const pair_count = 400

type Pair = customers | one_operation | overrides | longer_component

// Returns a directive with this level, and then one that hides it.
fn text_of(pair: Pair, index: Int, level: Str) -> Text {
  customer = "customer=c{index}"
  match pair {
    :customers => "db={level} where {customer}; db=info where {customer}"
    :one_operation => "db={level} in request; db=info in request"
    :overrides => "db={level} in request for {index + 1}m; db=info in request for {index + 1}m"
    :longer_component => "db={level} where a=b and {customer}; db.=info where {customer} and a=b"
  }
}

// Gives up once the time passes `limit`.
fn time_adding_pairs(pair: Pair, level: Str, limit: Duration) -> Duration {
  var filter = Filter.new(:info)
  sites = List.filled_by(1000, index => {
    filter.register(Site { component: "db.part{index}", level: :debug })
  })

  start = Clock.monotonic()
  for index in 0..pair_count {
    _ = add_text(edit filter, text_of(pair, index, level))
    if sites.any(id => filter.classification(id) != :never) { panic("a directive isn't hidden") }
    if Clock.monotonic() - start > limit { break }
  }

  Clock.monotonic() - start
}

// Turning detail on and then off again is timed against the same with it never turned on.
fn check_adding_pairs(pair: Pair) {
  expect_pace(
    "adding hidden pairs, {pair}",
    limit => time_adding_pairs(pair, "info", limit),
    limit => time_adding_pairs(pair, "debug", limit),
    tries: 3,
  )
}

fn time_adding(text: Str, limit: Duration) -> Duration {
  var filter = with_db_sites("")
  directives = verbosity.parse(text, noon)
  start = Clock.monotonic()
  for directive in directives {
    _ = filter.add(directive)
    if Clock.monotonic() - start > limit { break }
  }

  Clock.monotonic() - start
}

// Repeats are timed against as many overrides for different customers.
fn check_adding_repeats(line: Str, count: Size) {
  expect_pace(
    "adding {line} {count} times",
    limit => time_adding(numbered("debug in request where customer=c# for 10m", count), limit),
    limit => time_adding(numbered(line, count), limit),
  )
}

// In each of these, a repeat hides the ones before it.
const repeats: List<Text> = [
  "debug in request for 10m",
  "db=debug in request for #m; db=off in request for #m",
  "db=debug in request for #m; mq=debug in request for #h",
  "db.part1=debug in request for #m; db.part2=debug in request for 10m",
  "http=debug in request for 10m",
]

// All but the last are made to an override that covers every site, and has the repeats' steps.
type Call = add | renew | remove | clean_up

fn time_call(take filter: Filter, call: Call) -> Duration {
  override = "trace in request for 1m"
  id = add_text(edit filter, override)[0]
  start = Clock.monotonic()
  match call {
    :add => _ = add_text(edit filter, override)
    :renew => _ = filter.renew(id, noon, 1h)
    :remove => _ = filter.remove(id)
    :clean_up => _ = filter.remove_expired(noon + 1000h)
  }

  Clock.monotonic() - start
}

// There are far more sites than repeats, so going through the repeats once doesn't show.
fn check_changes_among_repeats(line: Str) {
  (once, often) = (with_db_sites(numbered(line, 1)), with_db_sites(numbered(line, 200)))
  for call in Call.all {
    expect_pace(
      "{call} among repeats of {line}",
      _ => time_call(once, call),
      _ => time_call(often, call),
    )
  }
}
