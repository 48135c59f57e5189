// Directives with several steps, as another program would use them.
import sim
import tasks
import verbosity { Directive, Filter, Step }

type Mistake = empty_later_step | emptied_later_step | emptied_first_step | limit_with_later_step

fn add_with(mistake: Mistake?, empty: Str) -> Size {
  var filter = Filter.new(:info)
  var directive = Directive {
    operation: "request",
    later_steps: [Step { operation: "query" }],
    level: :debug,
  }

  match mistake {
    some(:empty_later_step) => directive.later_steps.push(Step { operation: empty })
    some(:emptied_later_step) => directive.later_steps[0].operation = empty
    some(:emptied_first_step) => directive.operation = empty
    some(:limit_with_later_step) => directive = Directive {
      ..directive,
      operation: empty,
      is_limit: true,
    }
    none => {}
  }

  _ = filter.add(directive)
  filter.rules().size
}

test "neither an empty step among several nor a limit with a step reaches a Filter" {
  sim.allow_panics(1)
  mistake = each(Mistake.all)
  expect add_with(none, "") == 1
  expect tasks.isolated(() => add_with(mistake, "")) fails tasks.StopReport { reason: :panic, .. }
}
