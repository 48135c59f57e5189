// Checks that directives which newer ones hide cost no more than any others.
//
// Each workload turns detail on and then off again, 400 times, with 1,000 sites. It's timed against
// the same directives with the detail never turned on, so the machine's speed doesn't matter. When
// each hidden directive took a full check of its own, the first was hundreds of times slower.
import verbosity { Filter, Site }
import /tests/setup { noon }

const pair_count = 400
const max_slowdown = 5

type Workload = customers | one_operation | overrides | longer_component

// Returns a directive with this level, and then one that hides it.
fn pair(workload: Workload, index: Int, level: Str) -> Text {
  customer = "customer=c{index}"
  match workload {
    :customers => "db={level} where {customer}; db=info where {customer}"
    :one_operation => "db={level} in request; db=info in request"
    :overrides => "db={level} in request for {index + 1}m; db=info in request for {index + 1}m"
    :longer_component => "db={level} where a=b and {customer}; db.=info where {customer} and a=b"
  }
}

// Gives up once the time passes `limit`.
fn time_adding(workload: Workload, level: Str, limit: Duration) -> Duration {
  var filter = Filter.new(:info)
  sites = List.filled_by(1000, index => {
    filter.register(Site { component: "db.part{index}", level: :debug })
  })

  start = Clock.monotonic()
  for index in 0..pair_count {
    for directive in verbosity.parse(pair(workload, index, level), noon) {
      _ = filter.add(directive)
    }

    if sites.any(id => filter.classification(id) != :never) { panic("a directive isn't hidden") }
    if Clock.monotonic() - start > limit { break }
  }

  Clock.monotonic() - start
}

// A busy machine can slow one run, but a real slowdown shows in all three.
fn keeps_pace(workload: Workload) -> Bool {
  for _ in 0..3 {
    plain = time_adding(workload, "info", 1h)
    hidden = time_adding(workload, "debug", plain * max_slowdown)
    Console.print("{workload}: {hidden} with hidden detail, and {plain} without")
    if hidden <= plain * max_slowdown { return true }
  }

  false
}

fn main() -> u8 {
  if Workload.all.all(workload => keeps_pace(workload)) { 0 } else { 1 }
}
