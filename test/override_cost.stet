// Checks what it costs to repeat overrides, and to clean them up.
//
// Each workload is timed against another, so the machine's speed doesn't matter.
import verbosity {
  Classification, Context, Decision, DirectiveId, Filter, ParseError, Revision, Site,
}
import /tests/setup { noon }

const site_count = 10_000
const max_slowdown = 5

fn add(edit filter: Filter, text: Str) -> List<DirectiveId> {
  verbosity.parse(text, noon).map(directive => filter.add(directive))
}

// Returns a line for each number from 1 to `count`, with that number in place of each #.
fn numbered(line: Str, count: Size) -> Text {
  List.filled_by(count, index => line.replace("#", "{index + 1}")).join("\n")
}

// Returns a Filter with these directives, and debug sites under db.
fn filter_of(text: Str) -> Filter {
  var filter = Filter.new(:info)
  _ = add(edit filter, text)
  for index in 0..site_count {
    _ = filter.register(Site { component: "db.part{index}", level: :debug })
  }

  filter
}

fn lists_every_site(filter: Filter, since: Revision, expected: Classification) -> Bool {
  filter.sites_to_reconsider(since).sites.count(id => filter.classification(id) == expected)
    == site_count
}

// A busy machine can slow one run, but a real slowdown shows in all five. `time` may give up at the
// limit that it's given.
fn keeps_pace(
  what: Str,
  time_baseline: fn() -> Duration fails ParseError,
  time: fn(Duration) -> Duration fails ParseError,
) -> Bool {
  for _ in 0..5 {
    baseline = time_baseline()
    spent = time(baseline * max_slowdown)
    if spent <= baseline * max_slowdown {
      Console.print("{what}: {spent}, against {baseline}")
      return true
    }
  }

  Console.print("{what}: more than {max_slowdown} times slower")
  false
}

fn time_adding(text: Str, limit: Duration) -> Duration {
  var filter = filter_of("")
  directives = verbosity.parse(text, noon)
  start = Clock.monotonic()
  for directive in directives {
    _ = filter.add(directive)
    if Clock.monotonic() - start > limit { break }
  }

  Clock.monotonic() - start
}

fn repeating_keeps_pace(line: Str, count: Size) -> Bool {
  keeps_pace(
    "adding {line} {count} times",
    () => time_adding(numbered("debug in request where customer=c# for 10m", count), 1h),
    limit => time_adding(numbered(line, count), limit),
  )
}

fn check_that_repeats_stay() {
  var filter = filter_of(""), context = Context.new()
  _ = context.enter("request")
  site = Site { component: "db.part0", level: :debug }
  registered = filter.revision
  ids = add(edit filter, numbered("debug in request for 10m", 1000))
  if filter.rules().size != 1000 { panic("a repeat was lost") }
  if not lists_every_site(filter, registered, :conditional) { panic("a site isn't conditional") }

  for id in [ids[999], ids[998]] {
    expected = Decision { is_enabled: true, directive: id }
    if filter.check(site, context, noon + 5m) != expected { panic("the newest didn't decide") }
    _ = filter.remove(ids[999])
  }

  seen = filter.revision
  if filter.remove_expired(noon + 10m).size != 999 { panic("a repeat wasn't cleaned up") }
  if not lists_every_site(filter, seen, :never) { panic("a site is still enabled") }
}

// In each of these, a repeat hides the ones before it.
const repeats: List<Text> = [
  "debug in request for 10m",
  "db=debug in request for #m; db=off in request for #m",
  "db=debug in request for #m; mq=debug in request for #h",
  "db.part1=debug in request for #m; db.part2=debug in request for 10m",
  "http=debug in request for 10m",
]

// All but the last are made to an override that covers every site, and has the repeats' steps.
type Change = add | renew | remove | clean_up

fn time_change(take filter: Filter, change: Change) -> Duration {
  override = "trace in request for 1m"
  id = add(edit filter, override)[0]
  start = Clock.monotonic()
  match change {
    :add => _ = add(edit filter, override)
    :renew => _ = filter.renew(id, noon, 1h)
    :remove => _ = filter.remove(id)
    :clean_up => _ = filter.remove_expired(noon + 1000h)
  }

  Clock.monotonic() - start
}

// There are far more sites than repeats, so going through the repeats once doesn't show.
fn changes_keep_pace(line: Str) -> List<Bool> {
  (once, often) = (filter_of(numbered(line, 1)), filter_of(numbered(line, 200)))
  Change.all.map(
    change => keeps_pace(
      "{change} among repeats of {line}",
      () => time_change(once, change),
      _ => time_change(often, change),
    )
  )
}

fn time_cleaning_up(take filter: Filter, expected_count: Size) -> Duration {
  seen = filter.revision
  start = Clock.monotonic()
  removed = filter.remove_expired(noon + 10m)
  spent = Clock.monotonic() - start
  if removed.size != expected_count { panic("it cleaned up {removed.size} overrides") }
  if not lists_every_site(filter, seen, :never) { panic("a site is still enabled") }
  spent
}

fn time_removing(take filter: Filter, ids: [DirectiveId]) -> Duration {
  start = Clock.monotonic()
  for id in ids { _ = filter.remove(id) }
  Clock.monotonic() - start
}

fn cleaning_up_keeps_pace(what: Str, others: Str, overrides: Str) -> Bool {
  var filter = filter_of(others)
  ids = add(edit filter, overrides)
  keeps_pace(
    "cleaning up {what}",
    () => time_removing(filter, ids),
    _ => time_cleaning_up(filter, ids.size),
  )
}

// None of these has the steps of a customer's override, or has expired when those are cleaned up.
const crowds: List<Text> = [
  "http.route#=warn",
  "http.route#=warn for 1h",
  "db.part#=warn",
  "db=warn in job#",
  "db=warn where customer=other# for 1h",
  "db=warn for #h",
  "limit http.route#=warn",
]

// Each of these is added for one customer, for a few and for many.
const customers: List<Text> = [
  "db=debug where customer=c# for 10m",
  "db=debug where customer=c# for 10m; db.part1=trace where customer=c# for 10m",
]

// Cleaning up is timed against removing by id, and against itself in a Filter with nothing else.
fn cleaning_up_ignores(crowd: Str) -> List<Bool> {
  others = numbered(crowd, 1000)
  var verdicts = List<Bool>()
  for line in customers {
    for count in [1, 3, 100] {
      what = "{count} of {line} beside {crowd}"
      overrides = numbered(line, count)
      (alone, crowded) = (filter_of(overrides), filter_of("{others}\n{overrides}"))
      size = alone.rules().size
      verdicts.push(cleaning_up_keeps_pace(what, others, overrides))
      verdicts.push(
        keeps_pace(
          "cleaning up {what}, against alone",
          () => time_cleaning_up(alone, size),
          _ => time_cleaning_up(crowded, size),
        )
      )
    }
  }

  verdicts
}

fn main() -> u8 {
  var verdicts = List<Bool>()
  for count in [1000, 2000] {
    verdicts.push(repeating_keeps_pace("debug in request for 10m", count))
    verdicts.push(repeating_keeps_pace("debug in request for #m", count))
  }

  for line in repeats { verdicts.append(changes_keep_pace(line)) }
  check_that_repeats_stay()

  routes = numbered("http.route#=warn", 2000)
  two = "db=debug where customer=acme for 10m; db=debug where customer=bolt for 10m"
  three = "{two}; db=debug where customer=cask for 10m"
  verdicts.push(cleaning_up_keeps_pace("two customers", routes, two))
  verdicts.push(cleaning_up_keeps_pace("three customers", "{routes}; off in health_check", three))
  for crowd in crowds { verdicts.append(cleaning_up_ignores(crowd)) }

  // These routes have the overrides' steps, but cover no site.
  verdicts.push(
    cleaning_up_keeps_pace(
      "db and http",
      numbered("http.route#=warn in request for 1h", 2000),
      "db=debug in request for 10m; http=debug in request for 10m",
    )
  )

  if verdicts.has(false) { 1 } else { 0 }
}
