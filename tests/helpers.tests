// What several of the tests in this folder need.
import verbosity { Context, Decision, DirectiveId, Field, Filter, Site, SiteId }
import ./setup { add_text, noon }

pub const query_debug = Site { component: "db.query", level: :debug }

pub fn serving(customer: Str) -> Context {
  var context = Context.new()
  _ = context.enter("request", [("customer", customer)])
  context
}

// Returns the decision for a registered site, and expects each way of checking it to agree.
pub fn agreed_decision(
  filter: Filter,
  id: SiteId,
  context: Context,
  now: Moment,
  fields: [Field] = [],
) -> Decision {
  decision = filter.check_with(filter.site(id), context, now, fields)
  expect filter.is_enabled_with(id, context, now, fields) == decision.is_enabled
  if fields.is_empty() {
    expect filter.check(filter.site(id), context, now) == decision
    expect filter.is_enabled(id, context, now) == decision.is_enabled
  }

  decision
}

// A Filter with one registered site, and directives that were added at noon. Those are numbered
// from 1, in the order that they were added.
pub data Bench { filter: Filter, site: SiteId, ids: List<DirectiveId> }

pub fn Bench.new(text: Str, site: Site = query_debug) -> Bench {
  var filter = Filter.new(:info)
  id = filter.register(site)
  ids = add_text(edit filter, text)
  Bench { filter, site: id, ids }
}

pub fn Bench.add(edit self, text: Str) { @ids.append(add_text(edit @filter, text)) }

pub fn Bench.renew(edit self, number: Int, now: Moment, duration: Duration) -> Moment? {
  @filter.renew(@ids[number - 1], now, duration)
}

// Returns a text such as "enabled by 2" or "disabled by default".
pub fn Bench.answer(
  self,
  context: Context = Context.new(),
  fields: [Field] = [],
  now: Moment = noon + 1m,
) -> Text {
  decision = agreed_decision(@filter, @site, context, now, fields)
  decider = decision.directive.map(id => "{id}") else "default"
  "{if decision.is_enabled { "enabled" } else { "disabled" }} by {decider}"
}
