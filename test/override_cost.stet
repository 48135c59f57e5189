// Checks what it costs to repeat overrides, and to clean them up.
import verbosity { Classification, Context, Decision, DirectiveId, Filter, Revision, Site }
import /tests/setup { add_text, filter_of, noon }
import ./support/pace { expect_pace }

const site_count = 10_000

// Returns a line for each number from 1 to `count`, with that number in place of each #.
fn numbered(line: Str, count: Size) -> Text {
  List.filled_by(count, index => line.replace("#", "{index + 1}")).join("\n")
}

// Returns a Filter with these directives, and debug sites under db.
fn with_db_sites(text: Str) -> Filter {
  var filter = filter_of(text)
  for index in 0..site_count {
    _ = filter.register(Site { component: "db.part{index}", level: :debug })
  }

  filter
}

fn lists_every_site(filter: Filter, since: Revision, expected: Classification) -> Bool {
  filter.sites_to_reconsider(since).sites.count(id => filter.classification(id) == expected)
    == site_count
}

fn time_adding(text: Str, limit: Duration) -> Duration {
  var filter = with_db_sites("")
  directives = verbosity.parse(text, noon)
  start = Clock.monotonic()
  for directive in directives {
    _ = filter.add(directive)
    if Clock.monotonic() - start > limit { break }
  }

  Clock.monotonic() - start
}

fn check_repeating(line: Str, count: Size) {
  expect_pace(
    "adding {line} {count} times",
    limit => time_adding(numbered("debug in request where customer=c# for 10m", count), limit),
    limit => time_adding(numbered(line, count), limit),
  )
}

fn check_that_repeats_stay() {
  var filter = with_db_sites(""), context = Context.new()
  _ = context.enter("request")
  site = Site { component: "db.part0", level: :debug }
  registered = filter.revision
  ids = add_text(edit filter, numbered("debug in request for 10m", 1000))
  if filter.rules().size != 1000 { panic("a repeat was lost") }
  if not lists_every_site(filter, registered, :conditional) { panic("a site isn't conditional") }

  for id in [ids[999], ids[998]] {
    expected = Decision { is_enabled: true, directive: id }
    if filter.check(site, context, noon + 5m) != expected { panic("the newest didn't decide") }
    _ = filter.remove(ids[999])
  }

  seen = filter.revision
  if filter.remove_expired(noon + 10m).size != 999 { panic("a repeat wasn't cleaned up") }
  if not lists_every_site(filter, seen, :never) { panic("a site is still enabled") }
}

// In each of these, a repeat hides the ones before it.
const repeats: List<Text> = [
  "debug in request for 10m",
  "db=debug in request for #m; db=off in request for #m",
  "db=debug in request for #m; mq=debug in request for #h",
  "db.part1=debug in request for #m; db.part2=debug in request for 10m",
  "http=debug in request for 10m",
]

// All but the last are made to an override that covers every site, and has the repeats' steps.
type Change = add | renew | remove | clean_up

fn time_change(take filter: Filter, change: Change) -> Duration {
  override = "trace in request for 1m"
  id = add_text(edit filter, override)[0]
  start = Clock.monotonic()
  match change {
    :add => _ = add_text(edit filter, override)
    :renew => _ = filter.renew(id, noon, 1h)
    :remove => _ = filter.remove(id)
    :clean_up => _ = filter.remove_expired(noon + 1000h)
  }

  Clock.monotonic() - start
}

// There are far more sites than repeats, so going through the repeats once doesn't show.
fn check_changes_among_repeats(line: Str) {
  (once, often) = (with_db_sites(numbered(line, 1)), with_db_sites(numbered(line, 200)))
  for change in Change.all {
    expect_pace(
      "{change} among repeats of {line}",
      _ => time_change(once, change),
      _ => time_change(often, change),
    )
  }
}

fn time_cleaning_up(take filter: Filter, expected_count: Size) -> Duration {
  seen = filter.revision
  start = Clock.monotonic()
  removed = filter.remove_expired(noon + 10m)
  spent = Clock.monotonic() - start
  if removed.size != expected_count { panic("it cleaned up {removed.size} overrides") }
  if not lists_every_site(filter, seen, :never) { panic("a site is still enabled") }
  spent
}

fn time_removing(take filter: Filter, ids: [DirectiveId]) -> Duration {
  start = Clock.monotonic()
  for id in ids { _ = filter.remove(id) }
  Clock.monotonic() - start
}

fn check_against_removing(what: Str, others: Str, overrides: Str) {
  var filter = with_db_sites(others)
  ids = add_text(edit filter, overrides)
  expect_pace(
    "cleaning up {what}",
    _ => time_removing(filter, ids),
    _ => time_cleaning_up(filter, ids.size),
  )
}

// None of these has the steps of a customer's override, or has expired when those are cleaned up.
const crowds: List<Text> = [
  "http.route#=warn",
  "http.route#=warn for 1h",
  "db.part#=warn",
  "db=warn in job#",
  "db=warn where customer=other# for 1h",
  "db=warn for #h",
  "limit http.route#=warn",
]

// Each of these is added for one customer, for a few and for many.
const customers: List<Text> = [
  "db=debug where customer=c# for 10m",
  "db=debug where customer=c# for 10m; db.part1=trace where customer=c# for 10m",
]

// Cleaning up is timed against removing by id, and against itself in a Filter with nothing else.
fn check_beside(crowd: Str) {
  others = numbered(crowd, 1000)
  for line in customers {
    for count in [1, 3, 100] {
      what = "{count} of {line} beside {crowd}"
      overrides = numbered(line, count)
      (alone, crowded) = (with_db_sites(overrides), with_db_sites("{others}\n{overrides}"))
      size = alone.rules().size
      check_against_removing(what, others, overrides)
      expect_pace(
        "cleaning up {what}, against alone",
        _ => time_cleaning_up(alone, size),
        _ => time_cleaning_up(crowded, size),
      )
    }
  }
}

fn main() {
  for count in [1000, 2000] {
    check_repeating("debug in request for 10m", count)
    check_repeating("debug in request for #m", count)
  }

  for line in repeats { check_changes_among_repeats(line) }
  check_that_repeats_stay()

  routes = numbered("http.route#=warn", 2000)
  two = "db=debug where customer=acme for 10m; db=debug where customer=bolt for 10m"
  three = "{two}; db=debug where customer=cask for 10m"
  check_against_removing("two customers", routes, two)
  check_against_removing("three customers", "{routes}; off in health_check", three)
  for crowd in crowds { check_beside(crowd) }

  // These routes have the overrides' steps, but cover no site.
  check_against_removing(
    "db and http",
    numbered("http.route#=warn in request for 1h", 2000),
    "db=debug in request for 10m; http=debug in request for 10m",
  )
}
