// Compares the package with a slow model, in a world so small that directives often overlap and a
// site can be classified by trying every situation. The model calls nothing of the package's.
import verbosity {
  Classification, Context, Decision, Directive, DirectiveId, Field, Filter, Level, OperationId,
  Revision, Site, SiteId, Verbosity,
}

table Component | text: Str {
  root          | ""
  db            | "db"
  pool          | "db.pool"
  dbus          | "dbus"
}

table Name | text: Str {
  unnamed  | ""
  request  | "request"
  job      | "job"
}

type Fields = bare | acme | europe | both
type Second = Int where 0 <= it <= 3

data Scope { name: Name, fields: Fields }
data Setting { component: Component, scope: Scope, verbosity: Verbosity, expires: Second? }
data Place { component: Component, level: Level }

// The directives, oldest first.
type Model = List<(DirectiveId, Setting)>

const default_level = Verbosity.info

fn pairs(fields: Fields) -> List<Field> {
  match fields {
    :bare => []
    :acme => [("customer", "acme")]
    :europe => [("region", "eu")]
    :both => [("region", "eu"), ("customer", "acme")]
  }
}

fn applies(setting: Setting, place: Place, scopes: [Scope], now: Int) -> Bool {
  wanted = setting.scope
  is_covered = setting.component == :root
    or setting.component == place.component
    or (setting.component == :db and place.component == :pool)
  is_inside = wanted == Scope { name: :unnamed, fields: :bare } or scopes.any(scope => {
    (wanted.name == :unnamed or wanted.name == scope.name)
      and (wanted.fields == :bare or scope.fields == :both or wanted.fields == scope.fields)
  })

  is_covered and is_inside and now < (setting.expires else Int.max_value())
}

fn decide(model: Model, place: Place, scopes: [Scope], now: Int) -> Decision {
  // Sorts are stable, so the last one counts most, and the newest stays last among equals.
  var matching = model.filter(((_, setting)) => applies(setting, place, scopes, now))
  matching.sort_by(((_, setting)) => setting.component.text.size)
  matching.sort_by(((_, setting)) => setting.scope.name != :unnamed)
  matching.sort_by(((_, setting)) => pairs(setting.scope.fields).size)
  matching.sort_by(((_, setting)) => setting.expires is not none)

  // Verbosity has `off` before the levels.
  verbosity = matching.last()?.1.verbosity else default_level
  Decision { is_enabled: Int(place.level) < Int(verbosity), directive: matching.last()?.0 }
}

// Tries every time with no operation and with each single one. Deeper contexts are left to the
// steps, which check each cached answer where they stand.
fn classify(model: Model, place: Place) -> Classification {
  var answers = Set<Bool>()
  for now in -1..=3 {
    answers.add(decide(model, place, [], now).is_enabled)
    for name in Name.all {
      for fields in Fields.all {
        answers.add(decide(model, place, [Scope { name, fields }], now).is_enabled)
      }
    }
  }

  if answers.size == 2 { :conditional } else if answers.has(true) { :always } else { :never }
}

fn directive_of(setting: Setting) -> Directive {
  Directive {
    component: setting.component.text,
    operation: setting.scope.name.text,
    fields: pairs(setting.scope.fields),
    level: setting.verbosity,
    expires: setting.expires.map(second => Moment.from_seconds(second)),
  }
}

fn site_of(place: Place) -> Site { Site { component: place.component.text, level: place.level } }

// A number picks one of the directives or operations that are there.
type Step =
  | add(Setting)
  | remove(u8)
  | remove_expired(Second)
  | register(Place)
  | enter(Scope)
  | leave(u8)
  | catch_up

// A registered site, as a cache outside the Filter sees it.
data Cached {
  id: SiteId,
  place: Place,
  latest: Classification,
  held: Classification?,
  is_due: Bool,
}

test "the package agrees with the model" (
  settings: List<Setting>,
  first_place: Place,
  steps: List<Step>,
) {
  var filter = Filter.new(default_level), context = Context.new(), seen = Revision.start()
  var model: Model = [], entered = List<(OperationId, Scope)>(), cache = List<Cached>()
  opening: List<Step> = [:register(first_place), :catch_up]
  for step in opening + settings.map(setting => Step.add(setting)) + steps {
    match step {
      :add(setting) => model.push((filter.add(directive_of(setting)), setting))
      :remove(pick) => if not model.is_empty() {
        expect filter.remove(model.remove(Int(pick) % model.size).0)
      }
      :remove_expired(now) => {
        _ = filter.remove_expired(Moment.from_seconds(now))
        model.retain(((_, setting)) => now < (setting.expires else Int.max_value()))
      }
      :register(place) => {
        id = filter.register(site_of(place))
        cache.push(Cached { id, place, latest: classify(model, place), held: none, is_due: true })
      }
      :enter(scope) => entered.push((context.enter(scope.name.text, pairs(scope.fields)), scope))
      :leave(pick) => if not entered.is_empty() {
        context.leave(entered.remove(Int(pick) % entered.size).0)
      }
      :catch_up => {
        listing = filter.sites_to_reconsider(seen)
        seen = listing.revision
        for id in listing.sites { cache[id.index].held = filter.classification(id) }
        for edit cached in cache { cached.is_due = false }
      }
    }

    for edit cached in cache {
      latest = classify(model, cached.place)
      if latest != cached.latest { cached.is_due = true }
      cached.latest = latest
      expect filter.classification(cached.id) == latest
      expect_same_answers(filter, context, model, entered.map(entry => entry.1), cached)
    }

    expect filter.sites_to_reconsider(seen).sites
      == cache.filter(cached => cached.is_due).map(cached => cached.id)
  }
}

fn expect_same_answers(
  filter: Filter,
  context: Context,
  model: Model,
  scopes: [Scope],
  cached: Cached,
) {
  for second in -1..=3 {
    now = Moment.from_seconds(second)
    expected = decide(model, cached.place, scopes, second)
    expect filter.check(site_of(cached.place), context, now) == expected
    expect filter.is_enabled(cached.id, context, now) == expected.is_enabled
    if not cached.is_due and cached.held != :conditional {
      expect cached.held == if expected.is_enabled { :always } else { :never }
    }
  }
}
