// Checks that a change costs about the same, however many directives there already are.
import verbosity { Filter, Site, Level }

const noon = Moment.from_seconds(1_800_000_000)
const site_count = 10_000
const customer_count = 2_000
const max_slowdown = 5

fn register_sites(edit filter: Filter) {
  for index in 0..site_count {
    component = "service{index % 100}.part{index / 100}"
    _ = filter.register(Site { component, level: Level.all[index / 1000 % Level.all.size] })
  }
}

// Adds a directive for each customer, and gives up once the time passes `limit`. Unless they
// `pile_up`, each is removed before the next, which isn't timed.
fn time_loading(pile_up: Bool, limit: Duration) -> Duration {
  var filter = Filter.new(:info), spent = 0s
  register_sites(edit filter)
  for index in 0..customer_count {
    directive = verbosity.parse("debug where customer=c{index}", noon)[0]
    start = Clock.monotonic()
    id = filter.add(directive)
    spent += Clock.monotonic() - start
    if spent > limit { break }
    if not pile_up { _ = filter.remove(id) }
  }

  spent
}

// A busy machine can slow one run, but a real slowdown shows in all three.
fn loading_keeps_pace() -> Bool {
  for _ in 0..3 {
    alone = time_loading(false, 1h)
    together = time_loading(true, alone * max_slowdown)
    Console.print("loading: {together} together, and {alone} each alone")
    if together <= alone * max_slowdown { return true }
  }

  false
}

fn main() -> u8 {
  if loading_keeps_pace() { 0 } else { 1 }
}
