// Checks that a check's time grows no faster than the operations and the steps together.
//
// One long check is timed against a hundred that are a hundredth of its size. If the time grew with
// their product, it would be a hundred times slower.
import verbosity { Context, Site }
import /tests/setup { filter_of, noon }
import ./support/pace { expect_pace }

const site = Site { component: "db", level: :debug }

// Half as many steps as operations can be matched in very many ways, and then the last step
// decides.
type Ending = unmatched | by_operation | by_event

fn time_checking(ending: Ending, operation_count: Int, check_count: Int) -> Duration {
  filter = filter_of("debug {"in retry then ".repeat(operation_count / 2)}where status=500")
  var context = Context.new()
  for _ in 0..operation_count { _ = context.enter("retry") }
  if ending == :by_operation { _ = context.enter("reply", [("status", "500")]) }
  status = if ending == :by_event { "500" } else { "200" }

  start = Clock.monotonic()
  for turn in 0..check_count {
    decision = filter.check_with(site, context, noon + turn * 1s, [("status", status)])
    if decision.is_enabled != (ending != :unmatched) { panic("the answer is wrong") }
  }

  Clock.monotonic() - start
}

fn main() {
  for ending in Ending.all {
    expect_pace(
      "long checks, {ending}",
      _ => time_checking(ending, 1_000, 10_000),
      _ => time_checking(ending, 100_000, 100),
    )
  }
}
