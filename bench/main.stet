// Times the package with 10,000 sites in 1,000 components, as overrides for customers pile up.
import verbosity { Context, Directive, Filter, Site, Level }

const site_count = 10_000

fn micros_each(count: Int, work: fn(Int)) -> Text {
  start = Clock.monotonic()
  for index in 0..count { work(index) }
  (F64((Clock.monotonic() - start).micros()) / F64(count)).to_fixed(3)
}

// If `is_global`, each override covers every component, and otherwise one in a hundred.
fn measure(override_count: Int, is_global: Bool) {
  now = Clock.now()
  var filter = Filter.new(:info), context = Context.new(), enabled = 0
  ids = List.filled_by(site_count, index => {
    component = "service{index % 100}.part{index / 100 % 10}"
    filter.register(Site { component, level: Level.all[index / 1000 % Level.all.size] })
  })

  add = micros_each(override_count, index => {
    _ = filter.add(Directive {
      component: if is_global { "" } else { "service{index % 100}" },
      operation: "request",
      fields: [("customer", "customer{index}")],
      level: :debug,
      expires: now + 10m,
    })
  })

  _ = context.enter("request", [("region", "eu"), ("customer", "customer0")])
  _ = context.enter("query")
  conditional = ids.filter(id => filter.classification(id) == :conditional)
  fixed = ids.filter(id => filter.classification(id) != :conditional)
  cached = micros_each(1_000_000, index => {
    if filter.is_enabled(fixed[index % fixed.size], context, now) { enabled += 1 }
  })

  checked = micros_each(100_000, index => {
    if filter.is_enabled(conditional[index % conditional.size], context, now) { enabled += 1 }
  })

  expire = micros_each(1, _ => { _ = filter.remove_expired(now + 10m) })
  Console.print("{override_count} overrides, {if is_global { "global" } else { "narrow" }}:")
  Console.print("  µs to add one {add}, and to remove all {expire}")
  Console.print("  µs for a cached site {cached}, and a conditional one {checked} ({enabled} on)")
}

// Turns detail on and then off again, so that the newer directive of each pair hides the older one.
fn measure_hidden(pair_count: Int, what: Str, scope_of: fn(Int) -> Text) {
  now = Clock.now()
  var filter = Filter.new(:info)
  for index in 0..100 {
    _ = filter.register(Site { component: "db.part{index}", level: :debug })
  }

  add = micros_each(2 * pair_count, index => {
    text = "db={if index % 2 == 0 { "debug" } else { "info" }} {scope_of(index / 2)}"
    directives = verbosity.parse(text, now) catch error { panic("{error}") }
    _ = filter.add(directives[0])
  })

  Console.print("{pair_count} hidden directives, {what}, and 100 sites: µs to add one {add}")
}

fn measure_context() {
  var context = Context.new()
  visit = micros_each(1_000_000, index => {
    context.leave(context.enter("request", [("region", "eu"), ("customer", "customer{index}")]))
  })

  Console.print("µs to enter and leave an operation with two fields {visit}")
}

fn main() {
  measure_context()
  for override_count in [10, 100, 1000] {
    measure(override_count, false)
    measure(override_count, true)
  }

  for pair_count in [100, 200, 400] {
    measure_hidden(pair_count, "one for each customer", index => "where customer=c{index}")
    measure_hidden(pair_count, "all for one operation", _ => "in request")
  }
}
