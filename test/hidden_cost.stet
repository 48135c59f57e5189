// Checks that directives which newer ones hide cost no more than any others.
//
// Each workload turns detail on and then off again, 400 times, with 1,000 sites. It's timed against
// the same directives with the detail never turned on.
import verbosity { Filter, Site }
import /tests/setup { add_text }
import ./support/pace { expect_pace }

const pair_count = 400

type Workload = customers | one_operation | overrides | longer_component

// Returns a directive with this level, and then one that hides it.
fn pair(workload: Workload, index: Int, level: Str) -> Text {
  customer = "customer=c{index}"
  match workload {
    :customers => "db={level} where {customer}; db=info where {customer}"
    :one_operation => "db={level} in request; db=info in request"
    :overrides => "db={level} in request for {index + 1}m; db=info in request for {index + 1}m"
    :longer_component => "db={level} where a=b and {customer}; db.=info where {customer} and a=b"
  }
}

// Gives up once the time passes `limit`.
fn time_adding(workload: Workload, level: Str, limit: Duration) -> Duration {
  var filter = Filter.new(:info)
  sites = List.filled_by(1000, index => {
    filter.register(Site { component: "db.part{index}", level: :debug })
  })

  start = Clock.monotonic()
  for index in 0..pair_count {
    _ = add_text(edit filter, pair(workload, index, level))
    if sites.any(id => filter.classification(id) != :never) { panic("a directive isn't hidden") }
    if Clock.monotonic() - start > limit { break }
  }

  Clock.monotonic() - start
}

fn main() {
  for workload in Workload.all {
    expect_pace(
      "adding hidden pairs, {workload}",
      limit => time_adding(workload, "info", limit),
      limit => time_adding(workload, "debug", limit),
      tries: 3,
    )
  }
}
