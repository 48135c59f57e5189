// The package's promises that span several calls. Each function makes the calls as a user would,
// and its claim says what they see. This file is only here for its proofs. In each, `event` is the
// event's own fields. `check` claims to equal `check_with` for an event that has none.

import ./directive as directives { frames_of, steps_of }
import ./verbosity {
  Context, Decision, Directive, DirectiveId, Field, Filter, Operation, OperationId, Revision, Rule,
  Site, SiteId, Step,
}

pub type Change =
  | add(Directive)
  | renew(DirectiveId, Moment, Duration)
  | remove(DirectiveId)
  | remove_expired(Moment)
  | register(Site)

fn apply(edit filter: Filter, change: Change) {
  match change {
    :add(directive) => _ = filter.add(directive)
    :renew(id, now, duration) => _ = filter.renew(id, now, duration)
    :remove(id) => _ = filter.remove(id)
    :remove_expired(now) => _ = filter.remove_expired(now)
    :register(site) => _ = filter.register(site)
  }
}

// Whatever changes follow, a cached always or never agrees with the full check in any context and
// at any time, unless its site is listed.
pub fn cached_answer_holds_until_listed(
  edit filter: Filter,
  id: SiteId,
  changes: [Change],
  context: Context,
  now: Moment,
  event: [Field],
) -> Bool {
  require filter.is_registered(id)

  claim result

  site = copy filter.site(id)
  cached = filter.classification(id)
  seen = filter.revision
  for change in changes {
    invariant filter.is_registered(id) and filter.site(id) == site and filter.has_reached(seen)
    invariant filter.classification(id) == cached or filter.has_changed(id.index, seen)

    apply(edit filter, change)
  }

  if filter.sites_to_reconsider(seen).sites.has(id) { return true }
  match cached {
    :always => filter.check_with(site, context, now, event).is_enabled
    :never => not filter.check_with(site, context, now, event).is_enabled
    :conditional => true
  }
}

// A cache that starts from `Revision.start()` hears of every site, whenever it was registered.
pub proof fn new_cache_misses_no_site(filter: Filter, id: SiteId) {
  require filter.is_registered(id)

  claim filter.has_reached(Revision.start())
  claim filter.sites_to_reconsider(Revision.start()).sites.has(id)
}

// A cache that's under way hears of a new site, whatever changes follow.
pub fn new_site_is_listed(edit filter: Filter, site: Site, changes: [Change]) -> Bool {
  claim result

  seen = filter.revision
  id = filter.register(site)
  for change in changes {
    invariant filter.has_changed(id.index, seen)

    apply(edit filter, change)
  }

  filter.sites_to_reconsider(seen).sites.has(id)
}

// A directive is in scope just when each step can be given its own operation, in order.
pub proof fn scope_is_steps_in_order(directive: Directive, context: Context, event: [Field]) {
  spec steps = directive.steps()

  claim directive.is_in_scope(context.operations, event)
    == any choice: Choice { is_in_order(choice, steps, context, event) }

  spec frames = frames_of(context.operations, event)

  prove every choice: Choice {
    if is_in_order(choice, steps, context, event) { directives.fits(steps, frames) }
  } by {
    directives.placed_steps_fit(choice.places, steps, frames)
  }

  if directives.fits(steps, frames) {
    prove is_in_order(Choice { places: directives.placing(steps, frames) }, steps, context, event)
  }
}

// The position of each step's operation. The event's comes after those of the Context.
spec data Choice { places: List<Int> }

spec fn is_in_order(choice: Choice, steps: [Step], context: Context, event: [Field]) -> Bool {
  operations = context.operations
  choice.places.size == steps.size and every at, place in choice.places {
    0 <= place <= operations.size
      and (every earlier in 0..at { choice.places[earlier] < place })
      and if place < operations.size {
        not is_another_operation(steps[at], operations[place].name, operations[place].fields)
      } else {
        not is_another_operation(steps[at], "", event)
      }
  }
}

// Adding a step, anywhere among the others, never makes a directive apply where it didn't.
pub proof fn another_step_only_narrows(
  wide: Directive,
  narrow: Directive,
  added: Size,
  site: Site,
  context: Context,
  now: Moment,
  event: [Field],
) {
  require added < narrow.steps().size and narrow.steps().without(added) == wide.steps()
  require narrow.component == wide.component and narrow.expires == wide.expires
  require narrow.applies(site.component, context.operations, now, event)

  claim wide.applies(site.component, context.operations, now, event)

  directives.fewer_steps_fit(steps_of(narrow), frames_of(context.operations, event), added)
}

// Giving a check an event's fields is the same as entering them last, in an operation with no name.
pub fn event_is_one_more_operation(
  filter: Filter,
  site: Site,
  context: Context,
  now: Moment,
  event: List<Field>,
) -> Bool {
  claim result

  var entered = context
  _ = entered.enter("", event)
  prove frames_of(entered.operations, [])[..entered.operations.size]
    == frames_of(context.operations, event)
  prove every directive: Directive {
    directive.is_in_scope(entered.operations) == directive.is_in_scope(context.operations, event)
  }

  filter.check_with(site, context, now, event) == filter.check(site, entered, now)
}

// What a task may do while it's inside an operation. A number picks one of the other operations,
// which may have been entered before that one or after it.
pub type Action =
  | enter(Text, List<Field>)
  | leave(Size)
  | set_field(Size, Text, Text)
  | set_own_field(Text, Text)

// After an operation is left, the answer is the one in a context that did everything else, but
// never entered it.
pub fn leaving_undoes_entering(
  filter: Filter,
  start: Context,
  name: Str,
  fields: List<Field>,
  actions: [Action],
  site: Site,
  now: Moment,
  event: [Field],
) -> Bool {
  claim result

  var visited = start, untouched = start
  id = visited.enter(name, fields)
  act_on_both(edit visited, edit untouched, id, actions)
  visited.leave(id)
  proof ids_are_ignored(filter, visited, untouched, site, now, event)
  filter.check_with(site, visited, now, event) == filter.check_with(site, untouched, now, event)
}

data WorkFailed {}

// `inside` runs the work inside the operation, and passes on its result or its failure. Either way,
// the answer is then the one in a context that never entered it.
pub fn inside_enters_and_leaves(
  filter: Filter,
  start: Context,
  name: Str,
  fields: List<Field>,
  actions: [Action],
  outcome: Int?,
  site: Site,
  now: Moment,
  event: [Field],
) -> Bool {
  claim result

  var visited = start, untouched = start, runs = 0, was_inside = false
  returned: Int? = visited.inside(name, fields, (edit context, id) => {
    runs += 1
    was_inside = context.operations == start.operations + [Operation { id, name, fields }]
    act_on_both(edit context, edit untouched, id, actions)
    outcome else fail WorkFailed {}
  }) catch _ {
    none
  }

  proof ids_are_ignored(filter, visited, untouched, site, now, event)
  runs == 1
    and was_inside
    and returned == outcome
    and filter.check_with(site, visited, now, event)
      == filter.check_with(site, untouched, now, event)
}

// Takes each action in a context that has just entered the operation `id`, and in one that hasn't.
fn act_on_both(edit visited: Context, edit untouched: Context, id: OperationId, actions: [Action]) {
  proved require has_one_more(visited, untouched, id, untouched.operations.size)

  claim any own in 0..visited.operations.size { has_one_more(visited, untouched, id, own) }

  var own = untouched.operations.size
  for action in actions {
    invariant has_one_more(visited, untouched, id, own)

    match action {
      :enter(name, fields) => {
        _ = visited.enter(name, fields)
        _ = untouched.enter(name, fields)
      }
      :leave(at) => if at < untouched.operations.size {
        visited.leave(visited.operations[skipping(own, at)].id)
        untouched.leave(untouched.operations[at].id)
        if at < own { own -= 1 }
      }
      :set_field(at, name, value) => if at < untouched.operations.size {
        visited.set_field(visited.operations[skipping(own, at)].id, name, value)
        untouched.set_field(untouched.operations[at].id, name, value)
      }
      :set_own_field(name, value) => visited.set_field(id, name, value)
    }
  }
}

// An answer depends on the operations' names and fields, and not on their ids.
proof fn ids_are_ignored(
  filter: Filter,
  a: Context,
  b: Context,
  site: Site,
  now: Moment,
  event: [Field],
) {
  require a.operations.size == b.operations.size
  require every at, operation in a.operations {
    b.operations[at].name == operation.name and b.operations[at].fields == operation.fields
  }

  claim filter.check_with(site, a, now, event) == filter.check_with(site, b, now, event)

  prove frames_of(a.operations, event) == frames_of(b.operations, event)
}

fn skipping(own: Int, at: Size) -> Int {
  if at < own { at } else { at + 1 }
}

// Whether the two are inside the same operations, except that `visited` has `id` at position `own`.
spec fn has_one_more(visited: Context, untouched: Context, id: OperationId, own: Int) -> Bool {
  visited.operations.size == untouched.operations.size + 1
    and 0 <= own < visited.operations.size
    and visited.operations[own].id == id
    and every at, operation in untouched.operations {
      twin = visited.operations[if at < own { at } else { at + 1 }]
      twin.name == operation.name and twin.fields == operation.fields
    }
}

// An id is never used again. So whatever a task does after it leaves an operation, that id can't
// end or change another.
pub fn id_is_harmless_once_left(
  edit context: Context,
  id: OperationId,
  actions: [Action],
  field: Field,
) -> Bool {
  require context.operations.any(operation => operation.id == id)

  claim result

  context.leave(id)
  for action in actions {
    invariant context.has_left(id)

    match action {
      :enter(name, fields) => _ = context.enter(name, fields)
      :leave(at) => if at < context.operations.size { context.leave(context.operations[at].id) }
      :set_field(at, name, value) => if at < context.operations.size {
        context.set_field(context.operations[at].id, name, value)
      }
      :set_own_field(name, value) => context.set_field(id, name, value)
    }
  }

  before = copy context.operations
  context.set_field(id, field.0, field.1)
  context.leave(id)
  context.operations == before
}

// Leaving an operation doesn't change an answer whose directive still has what it asks for.
pub fn leaving_keeps_other_detail(
  filter: Filter,
  edit context: Context,
  id: OperationId,
  site: Site,
  now: Moment,
  event: [Field],
) -> Bool {
  claim result

  before = filter.check_with(site, context, now, event)
  leave_narrowing(edit context, id, event)
  if before.directive is some(decider) and filter.directive(decider) is some(directive) {
    if not directive.is_in_scope(context.operations, event) { return true }
  }

  filter.check_with(site, context, now, event) == before
}

// Leaves an operation, which brings no directive into scope.
fn leave_narrowing(edit context: Context, id: OperationId, event: [Field]) {
  claim every directive: Directive {
    if directive.is_in_scope(context.operations, event) {
      directive.is_in_scope(old context.operations, event)
    }
  }

  spec frames = frames_of(context.operations, event)
  spec position = context.operations.find_where(operation => operation.id == id)
  context.leave(id)
  spec remaining = frames_of(context.operations, event)
  prove every directive: Directive {
    if position is not none and directives.fits(steps_of(directive), remaining) {
      directives.fits(steps_of(directive), frames)
    }
  } by {
    directives.another_frame_does_no_harm(steps_of(directive), frames, position else 0)
  }
}

// Removing an override makes no difference to an answer from its expiry on.
pub fn expired_override_is_as_good_as_gone(
  edit filter: Filter,
  id: DirectiveId,
  site: Site,
  context: Context,
  now: Moment,
  event: [Field],
) -> Bool {
  require filter.directive(id)?.expires is some(expiry) and expiry <= now

  claim result

  before = filter.check_with(site, context, now, event)
  _ = filter.remove(id)
  filter.check_with(site, context, now, event) == before
}

// What may happen after an override is added.
pub type Sequel = renew_it(Moment, Duration) | other(Change)

// From an override's expiry on, the answer and its directive are those of a Filter that got all the
// same changes, but never the override. The changes may clean it up or leave it there. Only a
// renewal that comes before the expiry puts it off.
pub fn expired_override_might_never_have_been(
  start: Filter,
  override: Directive,
  sequels: [Sequel],
  site: Site,
  context: Context,
  now: Moment,
  event: [Field],
) -> Bool {
  require override.expires is some(expiry) and expiry <= now

  claim result

  var had = start, spared = start
  id = had.add(override)
  var ends = override.expires else panic("an override has an expiry")
  for sequel in sequels {
    invariant Int(id) <= spared.next_id() and had.next_id() == spared.next_id() + 1
    invariant every rule in spared.rules() {
      any twin in had.rules() { is_twin(rule, twin, id) }
    }

    invariant every twin in had.rules() {
      twin.directive.expires == ends and twin.id == id
        or any rule in spared.rules() { is_twin(rule, twin, id) }
    }

    match sequel {
      :renew_it(at, duration) => {
        _ = had.renew(id, at, duration)
        if at < ends { ends = max(ends, at + duration) }
      }
      :other(change) => {
        apply(edit spared, change)
        apply(edit had, match change {
          :remove(other) => :remove(renumber(other, id))
          :renew(other, at, duration) => :renew(renumber(other, id), at, duration)
          else => change
        })
      }
    }
  }

  if now < ends { return true }
  expected = spared.check_with(site, context, now, event)
  had.check_with(site, context, now, event)
    == Decision { ..expected, directive: expected.directive.map(other => renumber(other, id)) }
}

// The override used up an id, so each directive that's added after it gets the next one.
fn renumber(id: DirectiveId, override: DirectiveId) -> DirectiveId {
  if id < override { id } else { DirectiveId(Int(id) + 1) }
}

spec fn is_twin(rule: Rule, twin: Rule, override: DirectiveId) -> Bool {
  twin.directive == rule.directive
    and Int(twin.id) == Int(rule.id) + if rule.id < override { 0 } else { 1 }
}

// Cleaning up changes no answer from then on.
pub fn cleaning_up_changes_nothing(
  edit filter: Filter,
  cleaned_at: Moment,
  site: Site,
  context: Context,
  now: Moment,
  event: [Field],
) -> Bool {
  require cleaned_at <= now

  claim result

  before = filter.check_with(site, context, now, event)
  _ = filter.remove_expired(cleaned_at)
  filter.check_with(site, context, now, event) == before
}

// Whatever is renewed, each directive keeps its id, and wins and loses against the same ones.
pub fn renewing_keeps_the_ranking(
  edit filter: Filter,
  id: DirectiveId,
  renewed_at: Moment,
  duration: Duration,
  a: Size,
  b: Size,
) -> Bool {
  require a < filter.rules().size and b < filter.rules().size

  claim result

  before = copy filter.rules()
  _ = filter.renew(id, renewed_at, duration)
  after = filter.rules()
  after[a].id == before[a].id and after[a].outranks(after[b]) == before[a].outranks(before[b])
}

// Renewing cuts nothing short. It only changes an answer from the override's old expiry until its
// new one, and only by letting that override decide.
pub fn renewing_only_adds_time(
  edit filter: Filter,
  id: DirectiveId,
  renewed_at: Moment,
  duration: Duration,
  site: Site,
  context: Context,
  now: Moment,
  event: [Field],
) -> Bool {
  claim result

  had_ended = filter.directive(id)?.expires is some(expiry) and expiry <= now
  before = filter.check_with(site, context, now, event)
  is_running = filter.renew(id, renewed_at, duration) is some(ends) and now < ends
  after = filter.check_with(site, context, now, event)
  after == before or (had_ended and is_running and after.directive == id)
}

// The same request again gets the same reply, and changes no directive.
pub fn renewing_twice_is_harmless(
  edit filter: Filter,
  id: DirectiveId,
  now: Moment,
  duration: Duration,
) -> Bool {
  claim result

  first = filter.renew(id, now, duration)
  rules = copy filter.rules()
  filter.renew(id, now, duration) == first and filter.rules() == rules
}

// Adding a directive, and removing it again, changes no answer for another component, operation or
// field value, or after its expiry.
pub fn directive_leaves_others_alone(
  edit filter: Filter,
  directive: Directive,
  site: Site,
  context: Context,
  now: Moment,
  event: [Field],
) -> Bool {
  require is_another_component(directive.component, site.component)
    or directive.steps().any(step => is_unmatched(step, context, event))
    or (directive.expires is some(expiry) and expiry <= now)

  claim result

  spec rules = copy filter.rules()
  before = filter.check_with(site, context, now, event)
  id = filter.add(directive)
  during = filter.check_with(site, context, now, event)
  _ = filter.remove(id)

  proof directives.each_step_needs_a_frame(
    steps_of(directive),
    frames_of(context.operations, event),
  )

  // The directive had no say, and the rules are as they were. Without this the search is long.
  prove not directive.applies(site.component, context.operations, now, event)
    and filter.rules() == rules
  during == before and filter.check_with(site, context, now, event) == before
}

// These three are written apart from the package's own matching. For "db", both "http" and "dbus"
// are other components.
fn is_another_component(prefix: Str, component: Str) -> Bool {
  not component.starts_with(prefix)
    or (0 < prefix.size < component.size
      and prefix[prefix.size - 1] is not '.' | '/' | ':'
      and component[prefix.size] is not '.' | '/' | ':')
}

fn is_another_operation(step: Step, name: Str, fields: [Field]) -> Bool {
  (step.operation != "" and step.operation != name)
    or step.fields.any(field => not fields.has(field))
}

fn is_unmatched(step: Step, context: Context, event: [Field]) -> Bool {
  context.operations.all(operation => is_another_operation(step, operation.name, operation.fields))
    and is_another_operation(step, "", event)
}

// No standing directive can keep an operator from getting the level that they asked for, anywhere
// under their component and inside their operations, unless it's a limit that forbids the event.
pub fn override_beats_standing_directives(
  edit filter: Filter,
  edit context: Context,
  override: Directive,
  site: Site,
  now: Moment,
  event: [Field],
) -> Bool {
  require filter.rules().all(rule => rule.directive.expires is none)
  require override.covers(site.component) and override.expires is some(expiry) and now < expiry

  claim result

  is_forbidden = filter.rules().any(rule => forbids(rule.directive, site))
  id = filter.add(override)
  enter_each(edit context, override.steps(), event)
  decision = filter.check_with(site, context, now, event)
  if is_forbidden { return is_stopped_by_limit(filter, site, decision) }
  decision.directive == id and decision.is_enabled == override.level.allows(site.level)
}

fn enter_each(edit context: Context, steps: [Step], event: [Field]) {
  claim directives.fits(steps, frames_of(context.operations, event))

  for at, step in steps {
    invariant directives.fits(
      steps[..at],
      frames_of(context.operations, event)[..context.operations.size],
    )

    spec before = frames_of(context.operations, event)[..context.operations.size]
    _ = context.enter(step.operation, step.fields)
    prove frames_of(context.operations, event)[..context.operations.size][..before.size] == before
  }
}

// Until a limit is removed, whatever else changes, an event that it forbids is disabled in any
// context and at any time. The full check names a limit, and the site is never enabled.
pub fn limit_holds_until_removed(
  edit filter: Filter,
  limit: Directive,
  changes: [Change],
  id: SiteId,
  context: Context,
  now: Moment,
  event: [Field],
) -> Bool {
  require filter.is_registered(id) and forbids(limit, filter.site(id))

  claim result

  site = copy filter.site(id)
  rule = Rule { id: filter.add(limit), directive: limit }
  for change in changes {
    invariant filter.is_registered(id) and filter.site(id) == site and filter.rules().has(rule)

    if change == :remove(rule.id) { continue }
    apply(edit filter, change)
  }

  is_stopped_by_limit(filter, site, filter.check_with(site, context, now, event))
    and not filter.is_enabled_with(id, context, now, event)
    and filter.classification(id) == :never
}

// The same holds for a site that's registered later or not at all, and the limit that's named has
// the longest component, and then is the newest.
pub proof fn closest_limit_is_named(
  filter: Filter,
  limit: Rule,
  site: Site,
  context: Context,
  now: Moment,
  event: [Field],
) {
  require filter.rules().has(limit) and forbids(limit.directive, site)

  claim is_stopped_by_limit(filter, site, filter.check_with(site, context, now, event))
  claim every named in filter.rules() {
    if filter.check_with(site, context, now, event).directive == named.id {
      (named.directive.component.size, Int(named.id))
        >= (limit.directive.component.size, Int(limit.id))
    }
  }
}

// For an event that a limit doesn't forbid, the answer and its directive are the same without it,
// whatever was added before or after it.
pub fn limit_leaves_other_events_alone(
  edit filter: Filter,
  limit: Rule,
  site: Site,
  context: Context,
  now: Moment,
  event: [Field],
) -> Bool {
  require filter.rules().has(limit) and limit.directive.is_limit
  require not forbids(limit.directive, site)

  claim result

  before = filter.check_with(site, context, now, event)
  _ = filter.remove(limit.id)
  filter.check_with(site, context, now, event) == before
}

// Adding a limit never enables an event, so it can't lift a stricter one.
pub fn limit_enables_nothing(
  edit filter: Filter,
  limit: Directive,
  site: Site,
  context: Context,
  now: Moment,
  event: [Field],
) -> Bool {
  require limit.is_limit and not filter.check_with(site, context, now, event).is_enabled

  claim result

  _ = filter.add(limit)
  not filter.check_with(site, context, now, event).is_enabled
}

// This too is written apart from the package's own matching. Verbosity has `off` before the levels.
fn forbids(directive: Directive, site: Site) -> Bool {
  directive.is_limit
    and not is_another_component(directive.component, site.component)
    and Int(site.level) >= Int(directive.level)
}

fn is_stopped_by_limit(filter: Filter, site: Site, decision: Decision) -> Bool {
  not decision.is_enabled
    and filter.rules().any(rule => decision.directive == rule.id and forbids(rule.directive, site))
}

// No mix of directives drops a component's errors while it lets anything else of its through.
pub proof fn errors_are_dropped_last(
  filter: Filter,
  site: Site,
  context: Context,
  now: Moment,
  event: [Field],
) {
  require filter.check_with(site, context, now, event).is_enabled

  claim filter.check_with(Site { ..site, level: :error }, context, now, event).is_enabled
}
