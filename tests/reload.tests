// Checks README.md's way of reloading the standing directives.
import tasks
import verbosity {
  Context, Decision, Directive, DirectiveId, Filter, ParseError, Rule, Site, SiteId,
}
import ./setup { add_text, noon }

data UnwantedOverride { override: Directive }

fn reload(edit filter: Filter, edit loaded: List<DirectiveId>, text: Str, now: Moment) {
  // If the text has a mistake or an override, nothing changes.
  directives = verbosity.parse(text, now)
  if directives.first_where(directive => directive.expires is not none) is some(override) {
    fail UnwantedOverride { override }
  }

  for id in loaded { _ = filter.remove(id) }
  loaded = directives.map(directive => filter.add(directive))
}

// What a program that reloads has to keep.
data Program { filter: Filter = Filter.new(:info), loaded: List<DirectiveId> = [] }

fn Program.reload(edit self, text: Str, now: Moment = noon) {
  reload(edit @filter, edit @loaded, text, now)
}

fn Program.debug_site(edit self, component: Str) -> SiteId {
  @filter.register(Site { component, level: :debug })
}

fn Program.ids(self) -> List<DirectiveId> { @filter.rules().map(rule => rule.id) }

fn Program.lines(self) -> List<Text> { @filter.rules().map(rule => "{rule.directive}") }

test "a reload lists the sites that it changes, and keeps the running overrides" {
  var program = Program {}
  program.reload("db=debug")
  override = add_text(edit program.filter, "mail=debug for 10m")[0]
  query = program.debug_site("db.query")
  http = program.filter.register(Site { component: "http", level: :info })
  mail = program.debug_site("mail")
  seen = program.filter.revision

  program.reload("http=warn", noon + 1m)
  filter = program.filter
  listing = filter.sites_to_reconsider(seen)
  expect listing.sites == [query, http]
  expect filter.classification(query) == :never and filter.classification(http) == :never
  decision = filter.check(filter.site(mail), Context.new(), noon + 1m)
  expect decision.is_enabled and decision.directive == override

  expect program.reload("http=loud", noon + 2m) fails ParseError { line: 1, column: 6, .. }
  expect program.filter.rules() == filter.rules()
  expect program.filter.sites_to_reconsider(listing.revision).sites == []
}

test "a reload replaces the limits that were loaded" {
  var program = Program {}
  program.reload("limit db=off")
  _ = add_text(edit program.filter, "debug for 10m")
  (db, http) = (program.debug_site("db"), program.debug_site("http"))
  program.reload("limit http=off")
  expect program.filter.is_enabled(db, Context.new(), noon)
  expect program.filter.classification(http) == :never
}

test "a reload keeps a limit that the program added itself" {
  var program = Program {}
  sites = ["db.keys", "db.query", "http"].map(component => program.debug_site(component))
  own = add_text(edit program.filter, "limit db.keys=off; mail=debug for 10m")
  program.reload("db=debug; limit http=warn")
  var cache = sites.map(id => program.filter.classification(id))
  seen = program.filter.revision
  expect cache == [:never, :always, :never]

  program.reload("http=debug")
  for id in program.filter.sites_to_reconsider(seen).sites {
    cache[id.index] = program.filter.classification(id)
  }

  expect cache == [:never, :never, :always]
  expect cache == sites.map(id => program.filter.classification(id))

  program.reload("")
  mail = program.debug_site("mail")
  expect program.ids() == own and program.filter.is_enabled(mail, Context.new(), noon + 9m)
}

test "a reload goes by what it loaded, and not by what a directive says" {
  var program = Program {}
  program.reload("db=debug; http=debug")
  expect program.filter.remove(program.ids()[0])
  own = add_text(edit program.filter, "http=debug")[0]
  program.reload("mail=debug")
  expect program.lines() == ["http=debug", "mail=debug"] and program.ids()[0] == own
}

// Returns the message of a reload that's refused.
fn Program.refusal(edit self, text: Str, now: Moment = noon) -> Text? {
  @reload(text, now) catch error { return "{error}" }
  none
}

test "a reload refuses a text that has an override, and names it" {
  var program = Program {}
  query = program.debug_site("db.query")
  program.reload("db=debug")
  silence = add_text(edit program.filter, "db=warn for 1h", noon + 1m)[0]
  before = copy program.filter
  refused: List<(Text, Text)> = [
    ("info; db=debug until 2027-01-06T18:00:00Z", "db=debug until 2027-01-06T18:00:00.000Z"),
    ("db=debug for 10m", "db=debug until 2027-01-06T12:15:00.000Z"),
    ("db=debug until 2027-01-06T11:00:00Z", "db=debug until 2027-01-06T11:00:00.000Z"),
    ("db=loud", "expected off, error"),
  ]

  for (text, named) in refused {
    expect program.refusal(text, noon + 5m) is some(message) and message.contains(named)
    expect program.filter.rules() == before.rules()
    expect program.filter.sites_to_reconsider(before.revision).sites == []
    expect program.filter.check(before.site(query), Context.new(), noon + 5m)
      == Decision { is_enabled: false, directive: silence }
  }

  program.reload("http=warn", noon + 5m)
  expect program.lines() == ["db=warn until 2027-01-06T13:01:00.000Z", "http=warn"]
  expect program.ids()[0] == silence
}

// So few lines that what's loaded is often the same as what was added directly.
table Line | text: Str                                 | is_override: Bool {
  setting  | "db=debug"                                | false
  scoped   | "off in health_check"                     | false
  limit    | "limit db.keys=off"                       | false
  keywords | "for=debug in until"                      | false
  mistake  | "db=loud"                                 | false
  timed    | "db=debug for 10m"                        | true
  running  | "trace in job until 2027-01-06T18:00:00Z" | true
  expired  | "off until 2027-01-06T11:00:00Z"          | true
}

type Lines = List<Line> where it.size <= 4

// A number picks one of the directives that the Filter has.
type Action = reload(Lines) | add(Line) | remove(u8) | clean_up

test "a reload replaces just what the last one loaded, or changes nothing" (actions: [Action; 24]) {
  var program = Program {}, own = List<DirectiveId>()
  for action in actions {
    before = copy program.filter.rules()
    match action {
      :add(line) => if line != :mistake { own.append(add_text(edit program.filter, line.text)) }
      :remove(pick) => if not before.is_empty() {
        expect program.filter.remove(before[Int(pick) % before.size].id)
      }
      :clean_up => _ = program.filter.remove_expired(noon + 1h)
      :reload(lines) => program.expect_reload(lines, before.filter(rule => own.has(rule.id)))
    }
  }
}

// `own` is the Filter's rules that were added directly.
fn Program.expect_reload(edit self, lines: [Line], own: [Rule]) {
  before = copy @filter
  texts: List<Text> = lines.map(line => line.text)
  text = texts.join("\n")
  if lines.has(:mistake) {
    expect @reload(text) fails ParseError { .. }
    expect @filter.rules() == before.rules() and @filter.revision == before.revision
  } else if lines.first_where(line => line.is_override) is some(first) {
    named = "{verbosity.parse(first.text, noon)[0]}"
    expect @refusal(text) is some(message) and message.contains(named)
    expect @filter.rules() == before.rules() and @filter.revision == before.revision
  } else {
    @reload(text)
    expect @filter.rules().first_items(own.size) == own and @lines()[own.size..] == texts
  }
}

shared port Shared = Program { reload_from, is_enabled }

fn Program.reload_from(edit self, text: Str) {
  @reload(text) catch error { panic("{error}") }
}

fn Program.is_enabled(self, site: SiteId) -> Bool { @filter.is_enabled(site, Context.new(), noon) }

test "tasks never see a gap between the old limits and the new ones" {
  var program = Program {}
  program.reload("limit db.keys=off")
  _ = add_text(edit program.filter, "debug for 10m")
  (keys, query) = (program.debug_site("db.keys"), program.debug_site("db.query"))
  with Shared = take program {
    _ = simulate(
      () => tasks.all(
        () => Shared.reload_from("warn; limit db.keys=warn"),
        () => Shared.reload_from("limit db.keys=error; db=off"),
        () => {
          for _ in 0..5 {
            expect not Shared.is_enabled(keys) and Shared.is_enabled(query)
          }
        },
      )
    )
  }
}
