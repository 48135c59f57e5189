// Times each kind of change among 2,000 directives, against the same change among two of them.
import verbosity { Filter, Level, Site }
import /tests/setup { add_text, noon, site_count }
import ./pace { expect_pace }

pub const crowd_size = 2_000

// `line_of` gives the text of each directive that's there already.
pub fn check_changes_among(crowd: Str, line_of: fn(Int) -> Text) {
  var few = crowded(2, line_of), many = crowded(crowd_size, line_of)
  for change in changes {
    expect_pace(
      "{crowd}, then {change}",
      limit => time_changing(edit few, change, limit),
      limit => time_changing(edit many, change, limit),
    )
  }

  expect_pace(
    "{crowd}, then renewing",
    limit => time_renewing(edit few, limit),
    limit => time_renewing(edit many, limit),
  )
}

pub fn register_sites(edit filter: Filter) {
  for index in 0..site_count {
    component = "service{index % 100}.part{index / 100}"
    _ = filter.register(Site { component, level: Level.all[index / 1000 % Level.all.size] })
  }
}

// Each of these covers every site. It's added, and then expires or is removed.
const changes: List<Text> = [
  "trace where customer=new",
  "off in backup",
  "trace in request for 1m",
  "debug where customer=new; info where customer=new",
  "trace",
  "limit warn",
  "trace for 1m; trace in request for 1m",
  "trace in request then in query",
]

fn crowded(size: Int, line_of: fn(Int) -> Text) -> Filter {
  var filter = Filter.new(:info)
  for index in reverse 0..size { _ = add_text(edit filter, line_of(index)) }

  register_sites(edit filter)
  filter
}

fn time_changing(edit filter: Filter, change: Str, limit: Duration) -> Duration {
  directives = verbosity.parse(change, noon)
  start = Clock.monotonic()
  for _ in 0..100 {
    ids = directives.map(directive => filter.add(directive))
    _ = filter.remove_expired(noon + 1m)
    for id in ids { _ = filter.remove(id) }
    if Clock.monotonic() - start > limit { break }
  }

  Clock.monotonic() - start
}

// The override covers every site, and each renewal makes it end later.
fn time_renewing(edit filter: Filter, limit: Duration) -> Duration {
  id = add_text(edit filter, "trace in request for 1m")[0]
  start = Clock.monotonic()
  for minutes in 2..=100 {
    if filter.renew(id, noon, minutes * 1m) != noon + minutes * 1m { panic("it wasn't renewed") }
    if Clock.monotonic() - start > limit { break }
  }

  spent = Clock.monotonic() - start
  _ = filter.remove(id)
  spent
}
