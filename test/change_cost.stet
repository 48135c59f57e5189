// Checks that a change costs about the same, however many directives there already are.
//
// Each workload is timed among 2,000 directives and among a few.
import verbosity { Filter, Level, Site }
import /tests/setup { add_text, noon }
import ./support/pace { expect_pace }

const site_count = 10_000
const directive_count = 2_000

fn register_sites(edit filter: Filter) {
  for index in 0..site_count {
    component = "service{index % 100}.part{index / 100}"
    _ = filter.register(Site { component, level: Level.all[index / 1000 % Level.all.size] })
  }
}

// Adds a directive for each customer, and gives up once the time passes `limit`. Unless they
// `pile_up`, each is removed before the next, which isn't timed.
fn time_loading(pile_up: Bool, limit: Duration) -> Duration {
  var filter = Filter.new(:info), spent = 0s
  register_sites(edit filter)
  for index in 0..directive_count {
    directive = verbosity.parse("debug where customer=c{index}", noon)[0]
    start = Clock.monotonic()
    id = filter.add(directive)
    spent += Clock.monotonic() - start
    if spent > limit { break }
    if not pile_up { _ = filter.remove(id) }
  }

  spent
}

// The directives that are there already.
type Crowd =
  | customers
  | operations
  | overrides
  | hidden_pairs
  | replaced_levels
  | late_silence
  | limits
  | last_steps
  | first_steps

fn line_of(crowd: Crowd, index: Int) -> Text {
  match crowd {
    :customers => "debug where customer=c{index}"
    :operations => "service{index % 100}=trace in job{index}"
    :overrides => "debug in request where customer=c{index} for {index + 1}h"
    :hidden_pairs => "{if index % 2 == 0 { "debug" } else { "info" }} where customer=c{index / 2}"
    :replaced_levels => if index % 2 == 0 { "debug" } else { "info" }
    :late_silence => if index > 0 { "info where customer=c{index}" } else { "off in health_check" }
    :limits => "limit service{index % 100}=debug"
    :last_steps => "debug in request then where customer=c{index}"
    :first_steps => "debug where customer=c{index} then in query"
  }
}

// Each of these covers every site. It's added, and then expires or is removed.
const changes: List<Text> = [
  "trace where customer=new",
  "off in backup",
  "trace in request for 1m",
  "debug where customer=new; info where customer=new",
  "trace",
  "limit warn",
  "trace for 1m; trace in request for 1m",
  "trace in request then in query",
]

fn crowded(crowd: Crowd, size: Int) -> Filter {
  var filter = Filter.new(:info)
  for index in reverse 0..size { _ = add_text(edit filter, line_of(crowd, index)) }

  register_sites(edit filter)
  filter
}

fn time_changing(edit filter: Filter, change: Str, limit: Duration) -> Duration {
  directives = verbosity.parse(change, noon)
  start = Clock.monotonic()
  for _ in 0..100 {
    ids = directives.map(directive => filter.add(directive))
    _ = filter.remove_expired(noon + 1m)
    for id in ids { _ = filter.remove(id) }
    if Clock.monotonic() - start > limit { break }
  }

  Clock.monotonic() - start
}

// The override covers every site, and each renewal makes it end later.
fn time_renewing(edit filter: Filter, limit: Duration) -> Duration {
  id = add_text(edit filter, "trace in request for 1m")[0]
  start = Clock.monotonic()
  for minutes in 2..=100 {
    if filter.renew(id, noon, minutes * 1m) != noon + minutes * 1m { panic("it wasn't renewed") }
    if Clock.monotonic() - start > limit { break }
  }

  spent = Clock.monotonic() - start
  _ = filter.remove(id)
  spent
}

fn main() {
  expect_pace("loading", limit => time_loading(false, limit), limit => time_loading(true, limit))
  for crowd in Crowd.all {
    var few = crowded(crowd, 2), many = crowded(crowd, directive_count)
    for change in changes {
      expect_pace(
        "{crowd}, then {change}",
        limit => time_changing(edit few, change, limit),
        limit => time_changing(edit many, change, limit),
      )
    }

    expect_pace(
      "{crowd}, then renewing",
      limit => time_renewing(edit few, limit),
      limit => time_renewing(edit many, limit),
    )
  }
}
