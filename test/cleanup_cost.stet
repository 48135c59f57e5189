// Checks that cleaning up takes at most five times as long as removing the same overrides by id,
// and that directives with other steps don't slow it down.
import verbosity { DirectiveId, Filter }
import /tests/setup { add_text, lists_every_site, noon, numbered, with_db_sites }
import ./support/pace { expect_pace }

fn time_cleaning_up(take filter: Filter, expected_count: Size) -> Duration {
  seen = filter.revision
  start = Clock.monotonic()
  removed = filter.remove_expired(noon + 10m)
  spent = Clock.monotonic() - start
  if removed.size != expected_count { panic("it cleaned up {removed.size} overrides") }
  if not lists_every_site(filter, seen, :never) { panic("a site is still enabled") }
  spent
}

fn time_removing(take filter: Filter, ids: [DirectiveId]) -> Duration {
  start = Clock.monotonic()
  for id in ids { _ = filter.remove(id) }
  Clock.monotonic() - start
}

fn check_against_removing(what: Str, others: Str, overrides: Str) {
  var filter = with_db_sites(others)
  ids = add_text(edit filter, overrides)
  expect_pace(
    "cleaning up {what}",
    _ => time_removing(filter, ids),
    _ => time_cleaning_up(filter, ids.size),
  )
}

// None of these has the steps of a customer's override, or has expired when those are cleaned up.
const crowds: List<Text> = [
  "http.route#=warn",
  "http.route#=warn for 1h",
  "db.part#=warn",
  "db=warn in job#",
  "db=warn where customer=other# for 1h",
  "db=warn for #h",
  "limit http.route#=warn",
]

// Each of these is added for one customer, for a few and for many.
const customers: List<Text> = [
  "db=debug where customer=c# for 10m",
  "db=debug where customer=c# for 10m; db.part1=trace where customer=c# for 10m",
]

// Cleaning up is timed against removing by id, and against itself in a Filter with nothing else.
fn check_beside(crowd: Str) {
  others = numbered(crowd, 1000)
  for line in customers {
    for count in [1, 3, 100] {
      what = "{count} of {line} beside {crowd}"
      overrides = numbered(line, count)
      (alone, crowded) = (with_db_sites(overrides), with_db_sites("{others}\n{overrides}"))
      size = alone.rules().size
      check_against_removing(what, others, overrides)
      expect_pace(
        "cleaning up {what}, against alone",
        _ => time_cleaning_up(alone, size),
        _ => time_cleaning_up(crowded, size),
      )
    }
  }
}

fn main() {
  routes = numbered("http.route#=warn", 2000)
  two = "db=debug where customer=acme for 10m; db=debug where customer=bolt for 10m"
  three = "{two}; db=debug where customer=cask for 10m"
  check_against_removing("two customers", routes, two)
  check_against_removing("three customers", "{routes}; off in health_check", three)
  for crowd in crowds { check_beside(crowd) }

  // These routes have the overrides' steps, but cover no site.
  check_against_removing(
    "db and http",
    numbered("http.route#=warn in request for 1h", 2000),
    "db=debug in request for 10m; http=debug in request for 10m",
  )
}
