// Compares the package with a slow model, in a world so small that directives often overlap and a
// site can be classified by trying every situation. The model calls nothing of the package's.
import verbosity {
  Classification, Context, Decision, Directive, DirectiveId, Field, Filter, Level, OperationId,
  Revision, Site, SiteId, Step, Verbosity,
}

table Component | text: Str {
  root          | ""
  db            | "db"
  pool          | "db.pool"
  dbus          | "dbus"
}

table Name | text: Str {
  unnamed  | ""
  request  | "request"
  job      | "job"
}

table Pair | key: Str   | value: Str {
  acme     | "customer" | "acme"
  bolt     | "customer" | "bolt"
  europe   | "region"   | "eu"
}

// These may be in any order, repeat a field, or give it two values.
type Pairs = List<Pair> where it.size <= 3
type Second = Int where 0 <= it <= 3

data Scope { name: Name, pairs: Pairs }
data Setting { component: Component, scope: Scope, verbosity: Verbosity, expires: Second? }
data Limit { component: Component, verbosity: Verbosity }
data Place { component: Component, level: Level }

// The steps after a Setting's own scope. An empty one is left out, since no directive can have it.
type Later = List<Scope> where it.size <= 2

// A Setting that was added, with all of its steps.
data Added { id: DirectiveId, setting: Setting, steps: List<Scope> }

// The directives of each kind, oldest first.
data Model { settings: List<Added> = [], limits: List<(DirectiveId, Limit)> = [] }

const default_level = Verbosity.info

fn fields_of(scope: Scope) -> List<Field> { scope.pairs.map(pair => (pair.key, pair.value)) }

fn covers(prefix: Component, place: Place) -> Bool {
  prefix == :root or prefix == place.component or (prefix == :db and place.component == :pool)
}

// Verbosity has `off` before the levels.
fn includes(verbosity: Verbosity, place: Place) -> Bool { Int(place.level) < Int(verbosity) }

// Tries every way of giving each step its own operation, after the one for the step before.
fn is_inside(steps: [Scope], scopes: [Scope]) -> Bool {
  wanted = steps.first() else return true
  for at, scope in scopes {
    if (wanted.name == :unnamed or wanted.name == scope.name)
        and wanted.pairs.all(pair => scope.pairs.has(pair))
        and is_inside(steps[1..], scopes[at + 1..]) {
      return true
    }
  }

  false
}

fn applies(added: Added, place: Place, scopes: [Scope], now: Int) -> Bool {
  covers(added.setting.component, place)
    and now < (added.setting.expires else Int.max_value())
    and is_inside(added.steps, scopes)
}

fn decide(model: Model, place: Place, scopes: [Scope], now: Int) -> Decision {
  // Sorts are stable, so the last one counts most, and the newest stays last among equals.
  var forbidding = model.limits.filter(
    ((_, limit)) => covers(limit.component, place) and not includes(limit.verbosity, place)
  )
  forbidding.sort_by(((_, limit)) => limit.component.text.size)
  if forbidding.last() is some((id, _)) { return Decision { is_enabled: false, directive: id } }

  var matching = model.settings.filter(added => applies(added, place, scopes, now))
  matching.sort_by(added => added.setting.component.text.size)
  matching.sort_by(added => added.steps.count(step => step.name != :unnamed))
  matching.sort_by(added => added.steps.sum(step => Pair.all.count(pair => step.pairs.has(pair))))
  matching.sort_by(added => added.setting.expires is not none)

  verbosity = matching.last()?.setting.verbosity else default_level
  Decision { is_enabled: includes(verbosity, place), directive: matching.last()?.id }
}

const pair_sets: List<Pairs> = [
  [],
  [:acme],
  [:bolt],
  [:europe],
  [:acme, :bolt],
  [:acme, :europe],
  [:bolt, :europe],
  [:acme, :bolt, :europe],
]

// Tries every time with no operation, with each single one, and with those that each chain asks
// for. Other contexts are left to the moves, which check each cached answer where they stand, and
// to the test that tries every short one.
fn classify(model: Model, place: Place) -> Classification {
  var answers = Set<Bool>()
  for now in -1..=3 {
    answers.add(decide(model, place, [], now).is_enabled)
    for name in Name.all {
      for pairs in pair_sets {
        answers.add(decide(model, place, [Scope { name, pairs }], now).is_enabled)
      }
    }

    for added in model.settings {
      if added.steps.size > 1 {
        answers.add(decide(model, place, added.steps, now).is_enabled)
      }
    }
  }

  classification_of(answers)
}

fn classification_of(answers: Set<Bool>) -> Classification {
  if answers.size == 2 { :conditional } else if answers.has(true) { :always } else { :never }
}

fn directive_of(setting: Setting, steps: [Scope]) -> Directive {
  first = steps.first() else Scope { name: :unnamed, pairs: [] }
  Directive {
    component: setting.component.text,
    operation: first.name.text,
    fields: fields_of(first),
    later_steps: steps[min(1, steps.size)..].map(step => Step {
      operation: step.name.text,
      fields: fields_of(step),
    }),
    level: setting.verbosity,
    expires: setting.expires.map(second => Moment.from_seconds(second)),
  }
}

fn directive_of_limit(limit: Limit) -> Directive {
  Directive { component: limit.component.text, level: limit.verbosity, is_limit: true }
}

fn site_of(place: Place) -> Site { Site { component: place.component.text, level: place.level } }

type Pick = Int where 0 <= it <= 7
type Follower = first | second | third

// What a program may do next. A Pick chooses among all the directives or operations so far,
// including those that have gone.
type Move =
  | add(Setting)
  | add_chain(Setting, Later)
  | add_limit(Limit)
  | renew(Renewal)
  | remove(Pick)
  | remove_expired(Second)
  | register(Place)
  | catch_up(Follower)
  | act(Action)
  | emit(Pairs)
  | inside(Scope, Actions, Ending)

// Its duration is from `now` to `until`, so it may not be positive.
data Renewal { pick: Pick, now: Second, until: Second }

type Action = enter(Scope) | leave(Pick) | set_field(Pick, Pair)
type Actions = List<Action> where it.size <= 3
type Ending = success | failure

data Registered { id: SiteId, place: Place, classification: Classification }

// `scope` is none once the operation has been left.
data Entered { id: OperationId, scope: Scope? }

// A cache outside the Filter. `due` has the indexes that the model expects to be listed for it.
data Cache {
  seen: Revision = Revision.start(),
  held: Map<Int, Classification> = Map(),
  due: Set<Int> = Set(),
}

// The Filter beside its model, and the model of one task's Context.
data World {
  filter: Filter = Filter.new(default_level),
  model: Model = Model {},
  added: List<DirectiveId> = [],
  sites: List<Registered> = [],
  caches: List<Cache> = [Cache {}, Cache {}, Cache {}],
  entered: List<Entered> = [],
}

test "the package agrees with the model" (
  settings: List<Setting>,
  first_place: Place,
  moves: List<Move>,
) {
  set_time_limit(120s)

  // In a long run, limits soon stop most sites, which would hide a mistake in the other directives.
  has_limits = each(false, true)
  var world = World {}, context = Context.new()
  opening: List<Move> = [:register(first_place), :catch_up(:first), :catch_up(:second)]
  for move in opening + settings.map(setting => Move.add(setting)) + moves {
    if move is :add_limit(_) and not has_limits { continue }
    world.make_move(edit context, move)
    world.expect_agreement(context)
  }
}

// Makes the moves in a new World. One cache catches up before each, so it's told of just that one.
fn expect_agreement_throughout(moves: [Move]) {
  var world = World {}, context = Context.new()
  for move in moves {
    world.make_move(edit context, :catch_up(:first))
    world.make_move(edit context, move)
    world.expect_agreement(context)
  }
}

// Random moves seldom stack limits on one site, or remove one, so this does both every time.
test "the package agrees with the model as limits come and go" (
  settings: List<Setting>,
  limits: [Limit; 4],
  places: [Place; 3],
  picks: [Pick; 6],
) {
  moves = limits.map(limit => Move.add_limit(limit))
    + places.map(place => Move.register(place))
    + settings.first_items(4).map(setting => Move.add(setting))
    + picks.map(pick => Move.remove(pick))
    + limits.map(limit => Move.add_limit(limit))
  expect_agreement_throughout(moves)
}

data Rival { component: Component, is_scoped: Bool, is_detailed: Bool }

fn setting_of(rival: Rival, expires: Second) -> Setting {
  Setting {
    component: rival.component,
    scope: Scope { name: if rival.is_scoped { :request } else { :unnamed }, pairs: [] },
    verbosity: if rival.is_detailed { :debug } else { :info },
    expires,
  }
}

// Random moves seldom renew an override that hides another or is hidden, so these share two scopes.
test "the package agrees with the model as rival overrides are renewed" (
  rivals: [Rival; 4],
  renewals: [Renewal; 6],
  cleaned_at: Second,
) {
  settings = rivals.map(rival => setting_of(rival, 1))

  // Each is tried again at the start, when every override is still running.
  tries: List<Renewal> = renewals.flat_map(renewal => [renewal, Renewal { ..renewal, now: 0 }])
  moves = Component.all.map(component => Move.register(Place { component, level: :debug }))
    + settings.map(setting => Move.add(setting))
    + tries.map(renewal => Move.renew(renewal))
    + [:remove_expired(cleaned_at)]
  expect_agreement_throughout(moves)
}

data Repeat { rival: Rival, expires: Second }

// With so few kinds of override, most are repeats, which end sooner or later than the ones before.
test "the package agrees with the model as repeats are removed and cleaned up" (
  repeats: [Repeat; 10],
  picks: [Pick; 3],
) {
  settings = repeats.map(repeat => setting_of(repeat.rival, repeat.expires))
  moves = Component.all.map(component => Move.register(Place { component, level: :debug }))
    + settings.map(setting => Move.add(setting))
    + picks.map(pick => Move.remove(pick))
    + [:remove_expired(1), :remove_expired(2), :remove_expired(3)]
  expect_agreement_throughout(moves)
}

// With so few kinds of operation, chains often match, nearly match or hide one another.
const few_scopes: List<Scope> = [
  Scope { name: :unnamed, pairs: [] },
  Scope { name: :unnamed, pairs: [:acme] },
  Scope { name: :request, pairs: [] },
  Scope { name: :request, pairs: [:acme] },
]

type FewScope = Int where 0 <= it <= 3
data Chain { scopes: [FewScope; 3], is_for_db: Bool, is_detailed: Bool, is_override: Bool }

fn short_nestings(depth: Int) -> List<List<Scope>> {
  if depth == 0 { return [[]] }
  deeper = short_nestings(depth - 1).flat_map(inner => few_scopes.map(scope => [scope] + inner))
  deeper + [[]]
}

test "chains agree with the model in every short context" (chains: [Chain; 5], pick: Pick) {
  var world = World {}, outside = Context.new()
  place = Place { component: :db, level: :debug }
  world.make_move(edit outside, :register(place))
  moves = chains.map(chain => {
    scopes = chain.scopes.map(at => few_scopes[at])
    setting = Setting {
      component: if chain.is_for_db { :db } else { :root },
      scope: scopes[0],
      verbosity: if chain.is_detailed { :debug } else { :info },
      expires: if chain.is_override { 1 } else { none },
    }

    Move.add_chain(setting, scopes[1..])
  })

  for move in moves + [:remove(pick)] {
    world.make_move(edit outside, move)
    var answers = Set<Bool>()
    for scopes in short_nestings(3) {
      var context = Context.new()
      for scope in scopes { _ = context.enter(scope.name.text, fields_of(scope)) }
      for second in 0..=1 {
        for event in few_scopes.filter(scope => scope.name == :unnamed) {
          expected = decide(world.model, place, scopes + [event], second)
          now = Moment.from_seconds(second)
          expect world.filter.check_with(site_of(place), context, now, fields_of(event)) == expected
          answers.add(expected.is_enabled)
        }
      }
    }

    expect world.filter.classification(world.sites[0].id) == classification_of(answers)
  }
}

data WorkFailed {}

fn World.make_move(edit self, edit context: Context, move: Move) {
  match move {
    :add(setting) => @add_setting(setting, [])
    :add_chain(setting, later) => @add_setting(setting, later)
    :add_limit(limit) => {
      id = @add(directive_of_limit(limit))
      @model.limits.push((id, limit))
      @reclassify()
    }
    :renew(renewal) => if not @added.is_empty() { @renew(renewal) }
    :remove(pick) => if not @added.is_empty() {
      id = @added[pick % @added.size]
      expect @filter.remove(id) == @listed().any(entry => entry.0 == id)
      @model.settings.retain(added => added.id != id)
      @model.limits.retain(entry => entry.0 != id)
      @reclassify()
    }
    :remove_expired(now) => {
      _ = @filter.remove_expired(Moment.from_seconds(now))
      @model.settings.retain(added => now < (added.setting.expires else Int.max_value()))
      @reclassify()
    }
    :register(place) => {
      for edit cache in @caches { cache.due.add(@sites.size) }
      id = @filter.register(site_of(place))
      @sites.push(Registered { id, place, classification: classify(@model, place) })
    }
    :catch_up(follower) => {
      edit cache = @caches[Int(follower)]
      listing = @filter.sites_to_reconsider(cache.seen)
      for id in listing.sites { cache.held[id.index] = @filter.classification(id) }
      cache.seen = listing.revision
      cache.due.clear()
    }
    :act(action) => @act(edit context, action)
    :emit(pairs) => @expect_answers(context, pairs)
    :inside(scope, actions, ending) => {
      at = @entered.size
      ended: Ending = context.inside(scope.name.text, fields_of(scope), (edit inner, id) => {
        @entered.push(Entered { id, scope })
        @expect_agreement(inner)
        for action in actions {
          @act(edit inner, action)
          @expect_agreement(inner)
        }

        if ending == :failure { fail WorkFailed {} }
        Ending.success
      }) catch _ {
        :failure
      }

      expect ended == ending
      @entered[at].scope = none
    }
  }
}

fn World.add_setting(edit self, setting: Setting, later: [Scope]) {
  steps = ([setting.scope] + later).filter(step => step.name != :unnamed or step.pairs.size > 0)
  id = @add(directive_of(setting, steps))
  @model.settings.push(Added { id, setting, steps })
  @reclassify()
}

fn World.add(edit self, directive: Directive) -> DirectiveId {
  id = @filter.add(directive)
  expect not @added.has(id)
  @added.push(id)
  id
}

fn World.renew(edit self, renewal: Renewal) {
  id = @added[renewal.pick % @added.size]
  seconds = renewal.until - renewal.now
  var expected: Moment? = none
  for edit added in @model.settings {
    expiry = added.setting.expires else continue
    if added.id != id or seconds <= 0 or renewal.now >= expiry { continue }
    latest = max(expiry, renewal.until)
    added.setting.expires = latest
    expected = Moment.from_seconds(latest)
  }

  expect @filter.renew(id, Moment.from_seconds(renewal.now), seconds * 1s) == expected
  @reclassify()
}

// The model's directives of both kinds, in the order that they were added.
fn World.listed(self) -> List<(DirectiveId, Directive)> {
  settings = @model.settings.map(added => (added.id, directive_of(added.setting, added.steps)))
  limits = @model.limits.map(((id, limit)) => (id, directive_of_limit(limit)))
  (settings + limits).sorted_by(((id, _)) => @added.find(id) else panic("it was never added"))
}

fn World.act(edit self, edit context: Context, action: Action) {
  match action {
    :enter(scope) =>
      @entered.push(Entered { id: context.enter(scope.name.text, fields_of(scope)), scope })
    :leave(pick) => if not @entered.is_empty() {
      edit entered = @entered[pick % @entered.size]
      context.leave(entered.id)
      entered.scope = none
    }
    :set_field(pick, pair) => if not @entered.is_empty() {
      edit entered = @entered[pick % @entered.size]
      context.set_field(entered.id, pair.key, pair.value)
      if entered.scope is some(scope) {
        others = Pair.all.filter(other => scope.pairs.has(other) and other.key != pair.key)
        entered.scope = Scope { name: scope.name, pairs: others + [pair] }
      }
    }
  }
}

fn World.reclassify(edit self) {
  for index, edit site in @sites {
    latest = classify(@model, site.place)
    if latest == site.classification { continue }
    site.classification = latest
    for edit cache in @caches { cache.due.add(index) }
  }
}

fn World.expect_agreement(self, context: Context) {
  expect @filter.rules().map(rule => (rule.id, rule.directive)) == @listed()
  expect @filter.next_expiry()
    == @model.settings
      .filter_map(added => added.setting.expires)
      .min()
      .map(due => Moment.from_seconds(due))
  for cache in @caches {
    expect @filter.sites_to_reconsider(cache.seen).sites
      == cache.due.keys().sorted().map(index => @sites[index].id)
  }

  @expect_answers(context, [])
}

// Checks each site's answer for an event with these fields.
fn World.expect_answers(self, context: Context, pairs: Pairs) {
  event = Scope { name: :unnamed, pairs }
  scopes = @entered.filter_map(entered => entered.scope) + [event]
  fields = fields_of(event)
  for index, site in @sites {
    expect @filter.classification(site.id) == site.classification
    for second in -1..=3 {
      now = Moment.from_seconds(second)
      expected = decide(@model, site.place, scopes, second)
      expect @filter.check_with(site_of(site.place), context, now, fields) == expected
      expect @filter.is_enabled_with(site.id, context, now, fields) == expected.is_enabled
      if pairs.is_empty() {
        expect @filter.check(site_of(site.place), context, now) == expected
        expect @filter.is_enabled(site.id, context, now) == expected.is_enabled
      }

      for cache in @caches {
        if cache.due.has(index) or cache.held.get(index) == :conditional { continue }
        expect cache.held.get(index) == if expected.is_enabled { :always } else { :never }
      }
    }
  }
}
