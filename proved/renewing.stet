// The promises under Renewing in README.md.

part of proved

// Whatever is renewed, each directive keeps its id, and wins and loses against the same ones.
pub fn renewing_keeps_the_ranking(
  edit filter: Filter,
  id: DirectiveId,
  renewed_at: Moment,
  duration: Duration,
  a: Size,
  b: Size,
) -> Bool {
  require a < filter.rules().size and b < filter.rules().size

  claim result

  before = copy filter.rules()
  _ = filter.renew(id, renewed_at, duration)
  after = filter.rules()
  after[a].id == before[a].id and after[a].outranks(after[b]) == before[a].outranks(before[b])
}

// Renewing cuts nothing short. It only changes an answer from the override's old expiry until its
// new one, and only by letting that override decide.
pub fn renewing_only_adds_time(
  edit filter: Filter,
  id: DirectiveId,
  renewed_at: Moment,
  duration: Duration,
  site: Site,
  context: Context,
  now: Moment,
  event: [Field],
) -> Bool {
  claim result

  had_ended = filter.directive(id)?.expires is some(expiry) and expiry <= now
  before = filter.check_with(site, context, now, event)
  is_running = filter.renew(id, renewed_at, duration) is some(ends) and now < ends
  after = filter.check_with(site, context, now, event)
  after == before or (had_ended and is_running and after.directive == id)
}

// The same request again gets the same reply, and changes no directive.
pub fn renewing_twice_is_harmless(
  edit filter: Filter,
  id: DirectiveId,
  now: Moment,
  duration: Duration,
) -> Bool {
  claim result

  first = filter.renew(id, now, duration)
  rules = copy filter.rules()
  filter.renew(id, now, duration) == first and filter.rules() == rules
}
