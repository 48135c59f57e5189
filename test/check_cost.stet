// Checks that a check's time grows no faster than the operations and the steps together.
//
// One long check is timed against a hundred that are a hundredth of its size, so the machine's
// speed doesn't matter. If the time grew with their product, it would be a hundred times slower.
import verbosity { Context, Filter, Site }
import /tests/setup { noon }

const site = Site { component: "db", level: :debug }
const max_slowdown = 5

// Half as many steps as operations can be matched in very many ways, and then the last step
// decides.
type Ending = unmatched | by_operation | by_event

fn time_checking(ending: Ending, operation_count: Int, check_count: Int) -> Duration {
  var filter = Filter.new(:info), context = Context.new()
  text = "debug {"in retry then ".repeat(operation_count / 2)}where status=500"
  _ = filter.add(verbosity.parse(text, noon)[0])
  for _ in 0..operation_count { _ = context.enter("retry") }
  if ending == :by_operation { _ = context.enter("reply", [("status", "500")]) }
  status = if ending == :by_event { "500" } else { "200" }

  start = Clock.monotonic()
  for turn in 0..check_count {
    decision = filter.check_with(site, context, noon + turn * 1s, [("status", status)])
    if decision.is_enabled != (ending != :unmatched) { panic("the answer is wrong") }
  }

  Clock.monotonic() - start
}

// A busy machine can slow one run, but a real slowdown shows in all five.
fn keeps_pace(ending: Ending) -> Bool {
  for _ in 0..5 {
    short = time_checking(ending, 1_000, 10_000)
    long = time_checking(ending, 100_000, 100)
    Console.print("{ending}: {long} for the long checks, and {short} for the short ones")
    if long <= short * max_slowdown { return true }
  }

  false
}

fn main() -> u8 {
  if Ending.all.all(ending => keeps_pace(ending)) { 0 } else { 1 }
}
