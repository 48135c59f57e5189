// Checks that a change costs about the same, however many directives with other steps or limits
// there already are. hidden_cost.stet does the same for directives that are hidden.
import verbosity { Filter }
import /tests/setup { noon }
import ./support/crowds { check_changes_among, crowd_size, register_sites }
import ./support/pace { expect_pace }

// Adds a directive for each customer, and gives up once the time passes `limit`. Unless they
// `pile_up`, each is removed before the next, which isn't timed.
fn time_loading(pile_up: Bool, limit: Duration) -> Duration {
  var filter = Filter.new(:info), spent = 0s
  register_sites(edit filter)
  for index in 0..crowd_size {
    directive = verbosity.parse("debug where customer=c{index}", noon)[0]
    start = Clock.monotonic()
    id = filter.add(directive)
    spent += Clock.monotonic() - start
    if spent > limit { break }
    if not pile_up { _ = filter.remove(id) }
  }

  spent
}

// The directives that are there already.
type Crowd = customers | operations | overrides | late_silence | limits | last_steps | first_steps

fn line_of(crowd: Crowd, index: Int) -> Text {
  match crowd {
    :customers => "debug where customer=c{index}"
    :operations => "service{index % 100}=trace in job{index}"
    :overrides => "debug in request where customer=c{index} for {index + 1}h"
    :late_silence => if index > 0 { "info where customer=c{index}" } else { "off in health_check" }
    :limits => "limit service{index % 100}=debug"
    :last_steps => "debug in request then where customer=c{index}"
    :first_steps => "debug where customer=c{index} then in query"
  }
}

fn main() {
  expect_pace("loading", limit => time_loading(false, limit), limit => time_loading(true, limit))
  for crowd in Crowd.all {
    check_changes_among("{crowd}", index => line_of(crowd, index))
  }
}
