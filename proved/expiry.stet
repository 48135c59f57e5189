// The promises under Expiry in README.md.

part of proved

// What may happen after an override is added.
pub type Sequel = renew_it(Moment, Duration) | other(Call)

// From an override's expiry on, the answer and its directive are those of a Filter that got all the
// same changes, but never the override. The changes may clean it up or leave it there. Only a
// renewal that comes before the expiry puts it off.
pub fn expired_override_might_never_have_been(
  start: Filter,
  override: Directive,
  sequels: [Sequel],
  site: Site,
  context: Context,
  now: Moment,
  event: [Field],
) -> Bool {
  require override.expires is some(expiry) and expiry <= now

  claim result

  var had = start, spared = start
  id = had.add(override)
  var ends = override.expires else panic("an override has an expiry")
  for sequel in sequels {
    invariant Int(id) <= spared.next_id() and had.next_id() == spared.next_id() + 1
    invariant every rule in spared.rules() {
      any twin in had.rules() { is_twin(rule, twin, id) }
    }

    invariant every twin in had.rules() {
      twin.directive.expires == ends and twin.id == id
        or any rule in spared.rules() { is_twin(rule, twin, id) }
    }

    match sequel {
      :renew_it(at, duration) => {
        _ = had.renew(id, at, duration)
        if at < ends { ends = max(ends, at + duration) }
      }
      :other(call) => {
        make_call(edit spared, call)
        make_call(edit had, match call {
          :remove(other) => :remove(renumber(other, id))
          :renew(other, at, duration) => :renew(renumber(other, id), at, duration)
          else => call
        })
      }
    }
  }

  if now < ends { return true }
  expected = spared.check_with(site, context, now, event)
  had.check_with(site, context, now, event)
    == Decision { ..expected, directive: expected.directive.map(other => renumber(other, id)) }
}

// Removing an override makes no difference to an answer from its expiry on.
pub fn expired_override_is_as_good_as_gone(
  edit filter: Filter,
  id: DirectiveId,
  site: Site,
  context: Context,
  now: Moment,
  event: [Field],
) -> Bool {
  require filter.directive(id)?.expires is some(expiry) and expiry <= now

  claim result

  before = filter.check_with(site, context, now, event)
  _ = filter.remove(id)
  filter.check_with(site, context, now, event) == before
}

// Cleaning up changes no answer from then on.
pub fn cleaning_up_changes_nothing(
  edit filter: Filter,
  cleaned_at: Moment,
  site: Site,
  context: Context,
  now: Moment,
  event: [Field],
) -> Bool {
  require cleaned_at <= now

  claim result

  before = filter.check_with(site, context, now, event)
  _ = filter.remove_expired(cleaned_at)
  filter.check_with(site, context, now, event) == before
}

// The rest only serves the promises above.

// The override used up an id, so each directive that's added after it gets the next one.
fn renumber(id: DirectiveId, override: DirectiveId) -> DirectiveId {
  if id < override { id } else { DirectiveId(Int(id) + 1) }
}

spec fn is_twin(rule: Rule, twin: Rule, override: DirectiveId) -> Bool {
  twin.directive == rule.directive
    and Int(twin.id) == Int(rule.id) + if rule.id < override { 0 } else { 1 }
}
