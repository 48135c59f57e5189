# verbosity
This package decides how much detail each component of a program should emit. An operator can turn
on detail from one component, only while it handles one customer, for ten minutes. The package says
whether an event is enabled and by which directive, and which answers are safe to cache. It doesn't
write logs or read the clock.

## Getting started
In your project, run `stet add PATH_TO_THIS_FOLDER local/verbosity`. Save this as src/main.stet, and
`stet run` prints `query for acme`.

```stet
import local/verbosity { Context, Filter, Site }

fn main() {
  var filter = Filter.new(:info)  // This decides when no directive applies.
  query = filter.register(Site { component: "db.query", level: :debug })

  typed = "db=debug in request where customer=acme for 10m"
  for directive in verbosity.parse(typed, Clock.now()) { _ = filter.add(directive) }

  var context = Context.new()  // Each task has its own.
  for customer in ["acme", "bolt"] {
    context.inside("request", [("customer", customer)], (request, _) => {
      if filter.is_enabled(query, request, Clock.now()) { Console.print("query for {customer}") }
    })
  }
}
```

A *site* is a place that emits events. The Filter holds the directives, classifies each site as
always enabled, never enabled or conditional, and lists the sites to reconsider after a change. A
Context holds the operations that one task is inside, and a directive's *steps* ask for some of
those. A directive with an expiry is an *override*, and one without is a *standing* directive. A
*limit* caps a component's detail, whatever the others say.

demo/main.stet goes on to caching and expiry. Read the [warnings](#warnings) before you ship.

## What's proved
These promises hold whatever the nesting and the event's own fields. They're about calls that
return, go by the `now` that you pass, and assume that ids and revisions are used where they came
from. They take the claims of Stet's own libraries as given. Each names its claim, which is in the
file that its heading links to, or in verbosity.stet if it starts with `Filter`.

### [Caching](proved/caching.stet)
- After any changes, a site that was always or never enabled agrees with `check` in every context
  and at every time, unless it's listed for reconsideration (`cached_answer_holds_until_listed`).
- A site is conditional only if its answer can vary. Past times count, so an expired override can
  keep it conditional until it's removed (`Filter.classification`).
- A site is listed just if it's new or was reclassified, even if it has changed back
  (`Filter.sites_to_reconsider`, `Filter.records_changes_from`, `new_site_is_listed`). A new cache
  hears of every site (`new_cache_misses_no_site`).
- Asking by a site's id gives the full check's answer (`Filter.is_enabled`,
  `Filter.is_enabled_with`).

### [Steps](proved/steps.stet)
- A directive is in scope just when each step can be given its own open operation, in the order that
  they were entered (`scope_is_steps_in_order`). Adding a step never makes it apply where it didn't
  (`another_step_only_narrows`).
- An event's own fields count as one more operation, which has no name and is entered last, for that
  check alone (`event_is_one_more_operation`).

### [Deciding](proved/deciding.stet)
- The directive that a check names applies to the event, comes first by the
  [three rules](#directives) unless a limit applies, and gives the answer. If none applies, the
  default does (`Filter.check_with`). Its id finds it until it's removed (`Filter.directive`).
- A Filter's only override decides wherever it applies, unless a limit forbids the event
  (`override_beats_standing_directives`).
- If an event is enabled, so is an error with the same component, context, time and fields
  (`errors_are_dropped_last`). One with other fields may not be, as under
  `db=off; db=debug where status=500`.
- Adding a directive, or removing it again, changes no answer for another component, or where one of
  its steps matches nothing (`directive_leaves_others_alone`).

### [Limits](proved/limits.stet)
- Until a limit is removed, an event that it forbids is disabled and its site is `:never`, whatever
  else changes (`limit_holds_until_removed`). A check names the forbidding limit with the longest
  component, and then the newest, even if the event would have been disabled anyway
  (`closest_limit_is_named`).
- Any other event gets the same answer and deciding directive without it
  (`limit_leaves_other_events_alone`). Adding a limit never enables an event, so it can't lift a
  stricter one (`limit_enables_nothing`).

### [Leaving](proved/leaving.stet)
- After you leave an operation, every answer is that of a Context which never entered it, whatever
  you entered, left or set in between (`leaving_undoes_entering`).
- `inside` runs its work once, inside the operation, and the same then holds whether the work
  returns or fails. This is proved for work that enters and leaves other operations, sets fields and
  returns an Int (`inside_enters_and_leaves`).
- Leaving doesn't change an answer whose directive is still in scope (`leaving_keeps_other_detail`),
  and the id can't end or change a later operation (`id_is_harmless_once_left`).

### [Expiry](proved/expiry.stet)
- From an override's expiry on, every answer and deciding directive is that of a Filter which got
  all the same changes but never that override, except that later ids differ by one. A renewal only
  puts that off if its `now` is before the expiry, however late the call is made
  (`expired_override_might_never_have_been`).
- Removing it changes no answer from then on (`expired_override_is_as_good_as_gone`,
  `cleaning_up_changes_nothing`). Cleaning up has something to remove just when `next_expiry` has
  come (`Filter.next_expiry`).

### [Renewing](proved/renewing.stet)
- `renew` makes an override end at `now + duration`, unless it was going to end later, and returns
  its expiry. It returns none and changes nothing if the duration isn't positive, or the id isn't
  that of an override that's still running. Nothing else changes in `rules()` (`Filter.renew`).
- Every directive keeps its id, and wins and loses against the same ones
  (`renewing_keeps_the_ranking`).
- Answers only change from the old expiry until the new one, and only by letting that override
  decide (`renewing_only_adds_time`).
- Repeating the call with the same `now` returns the same and changes no directive
  (`renewing_twice_is_harmless`).

`parse` is also proved never to panic or loop forever, in verbosity.stet.

## What's only tested
- What directives parse to and print as is only tested, and so are the first example and those of
  an outside value, an event's fields and reloading.
- Tests compare the package with a slow model, and run it with tasks that share a Filter. Only they
  check that a listing is in order, with no site twice.
- That a Context ignores another's id is only tested. It rests on a 64-bit hash, which guards
  against accidents and not against an attacker.
- Costs are only tested. The scripts in test/ fail if hidden directives, repeats, limits or
  directives with other steps make a change five times slower, if cleaning up takes five times as
  long as removing by id, or if a check's time grows much faster than its steps and operations.
  Nothing checks the figures under [Speed](#speed).
- The misuses that panic, under [Warnings](#warnings), are caught by the compiler or at run time.

## Warnings
### Writing directives
- **Spelling is exact.** Separators don't stand for one another, case matters, and `db.keys.`
  doesn't cover `db.keys`. So a limit that's spelled differently guards nothing: `limit db.keys=off`
  lets through `db/keys`, `db::keys` and `DB.keys`.
- **An expiry belongs to one directive,** and not to the whole text. In
  `db=debug; http=debug for 10m`, `db` stays on for good.
- **A semicolon never starts a comment,** so the line `; db=trace` takes effect.
- **Asking for detail can take some away,** as `db=debug for 10m` does from a standing
  `db.pool=trace`.
- **Only a limit keeps a component quiet,** since `db.keys=off` loses to `debug for 10m`.
- **An expiry after the year 9999 prints as the end of that year,** so it doesn't load back the
  same.

### Outside values
**Never put an outside value, such as a customer's name, into directive text,** even between quotes.
With the name `x;trace;off where a=b`, the text `db=debug where customer=NAME for 10m` is three
directives, and one turns on trace everywhere, for good. Build a record instead:

```stet
fn debug_customer(edit filter: Filter, customer: Str, now: Moment) -> DirectiveId {
  filter.add(Directive {
    component: "db",
    fields: [("customer", customer)],
    level: :debug,
    expires: now + 10m,
  })
}
```
This matches just that customer, whatever the name contains, and even if it's empty. That's only so
of a field: an empty `operation` asks for no name, and an empty `component` covers everything.

### Ids and revisions
These only have a meaning in the Filter or Context that gave them, and in copies that are made
afterward. Don't pass them to any other, or keep them if you restore an older copy.
- **Ids don't survive a restart,** even if the directives are printed and loaded again.
- **If you replace a Filter or roll it back, empty each cache and start it again from
  `Revision.start()`.** A Filter panics at a site id or a revision that it hasn't reached, and takes
  any other id or revision for its own. So it may answer for the wrong site, remove or renew the
  wrong directive, or leave a cached site unlisted and wrong.
- **Another Context's id can end or change an operation** that was entered with the same name and
  fields, after the same number of others. Fields that were set later don't tell the two apart. Any
  other stray id is ignored.

### While the program runs
- **Renew before the expiry.** An override that has expired by `now` isn't renewed, whether or not
  it has been cleaned up, so add it again.
- **Detail can outlast its request.** Operations that you entered inside another stay open until you
  leave them too, even after `inside`. A copy of a Context stays inside what the original leaves.
- **A limit with a step or an expiry panics,** so if you add those to what an operator typed, test
  `is_limit` first. An empty Step panics too, as do later steps without a first.
- **A file that's cut short may reload without error, and lose its own limits,** since even an empty
  text is valid. So replace the file by renaming a complete one over it, and `add` a limit directly
  if it must never lapse.
- **Midway through a reload, the text's limits are gone.** If tasks share the Filter, make the whole
  reload one call of its port, as tests/reload.tests does.

## Directives
`parse` reads directives with a semicolon or a line break between them:

    [COMPONENT=]LEVEL [STEP [then STEP …]] [for DURATION | until TIME]
    STEP is [in OPERATION] [where FIELD=VALUE [and …]], with at least one of the two
    limit [COMPONENT=]LEVEL

    warn; db=info; limit db.keys=off
    off in health_check
    db.pool=trace where customer="Acme Ltd" and region=eu until 2027-01-06T12:00:00Z

- The levels are off, error, warn, info, debug and trace. Each includes those before it.
- A component is a prefix that ends at a `.`, `/` or `:`. So `db` covers `db.pool` but not `dbus`.
- A name or a value that has anything but ASCII letters, digits and `_-./:@+` is written as a JSON
  string. There are no wildcards.
- A limit forbids the events that it covers and that its level doesn't include, so `limit db=warn`
  stops info, debug and trace. It's added, listed, printed and removed like any directive.
- In a record, a limit has `is_limit: true`. `operation` and `fields` are the first step,
  `later_steps` has the rest, and `steps()` returns them all.

Unless a limit forbids an event, one of the directives that apply decides, up or down:
1. An override beats a standing directive.
2. Then more fields win, summed over the steps, with a repeat counting once within a step. Then more
   steps that name an operation win, and then the longer component.
3. Then the newer one wins. The older one stays, and applies again if the newer one goes.

### Nested operations
A step matches an operation, at any depth, that has its name and all of its fields, whenever they
were set. Write `and` between fields of the same operation, and `then` to go on to one inside it. If
the customer is on the request and the table is on the query:

| Scope | What it matches |
|-|-|
| `where customer=acme then where table=orders` | acme's queries on orders |
| `where customer=acme and table=orders` | Nothing, since no one operation has both fields |
| `in query where customer=acme` | Nothing, since the query doesn't have that field |
| `where table=orders then where customer=acme` | Nothing, since steps go outermost first |

Only a last step without `in` can match an event's own fields, since `in query where status=500`
looks for the status on the query. This returns only `500 for acme`:

```stet
fn detailed_events(now: Moment) -> List<Text> {
  var filter = Filter.new(:info), context = Context.new(), events = List<Text>()
  done = filter.register(Site { component: "db.query", level: :debug })
  typed = "db=debug in request where customer=acme then in query then where status=500"
  for directive in verbosity.parse(typed, now) { _ = filter.add(directive) }

  for (customer, status) in [("acme", "200"), ("acme", "500"), ("bolt", "500")] {
    context.inside("request", [("customer", customer)], (edit request, _) => {
      request.inside("query", [("table", "orders")], (query, _) => {
        if filter.is_enabled_with(done, query, now, [("status", status)]) {
          events.push("{status} for {customer}")
        }
      })
    })
  }

  events
}
```

## Calls
| Call | What it does |
|-|-|
| `filter.add(directive)`, `remove(id)`, `renew(id, now, duration)` | Change the directives. `rules()` lists them, and `directive(id)` finds one. |
| `filter.remove_expired(now)` | Cleans up overrides. `next_expiry()` says when that's next due. |
| `filter.check(site, context, now)` | The full check, which returns the answer and the deciding directive's id. The site needn't be registered. |
| `filter.register(site)` | Returns an id for a site. Call it once for each. |
| `filter.classification(id)` | Returns `:always`, `:never` or `:conditional`. |
| `filter.sites_to_reconsider(since)` | Lists the sites that were registered or reclassified after a revision. |
| `filter.is_enabled(id, context, now)` | Gives the answer, at once if the site is always or never enabled. |
| `filter.check_with(…, fields)`, `is_enabled_with(…, fields)` | Take an event's own fields too. If those are costly to build, test the classification first. |
| `context.inside(name, fields, work)` | Runs `work` inside an operation. |
| `context.enter(name, fields)`, `leave(id)` | Do the same by hand. Operations can be left in any order. |
| `context.set_field(id, name, value)` | Sets a field that wasn't known on entry. |

A Filter and a Context are plain values. To share a Filter between tasks, put it behind a port, as
tests/tasks.tests does. To start a task inside the current operations, give it a copy of the
Context.

### Keeping a cache
To skip even the call and the clock, keep each site's classification where it's used. Start from
`Revision.start()`, and catch up after each change to the Filter, including a renewal or a reload:

```stet
listing = filter.sites_to_reconsider(seen)
for id in listing.sites { cache[id] = filter.classification(id) }
seen = listing.revision
```
Any number of caches can follow one Filter. A site whose answer depends on an override is
`:conditional`, so the override ends on time without a timer. For `:always` and `:never`, only the
answer is fixed, so ask `check` which directive gave it.

### Reloading
Reload on the same Filter, so that caches stay valid and overrides keep running. Keep the ids that
were `loaded` beside it, starting with an empty list, and load the first text this way too:

```stet
data UnwantedOverride { override: Directive }

fn reload(edit filter: Filter, edit loaded: List<DirectiveId>, text: Str, now: Moment) {
  // If the text has a mistake or an override, nothing changes.
  directives = verbosity.parse(text, now)
  if directives.first_where(directive => directive.expires is not none) is some(override) {
    fail UnwantedOverride { override }
  }

  for id in loaded { _ = filter.remove(id) }
  loaded = directives.map(directive => filter.add(directive))
}
```
The text's directives become the newest, and those that you added yourself keep their ids and order.
A text with an override, expired or not, is refused, since each reload would add it again. Give
overrides to `add` instead.

## Speed
bench/main.stet measured these, with 10,000 sites and overrides that each cover 100 of them. The
figures in brackets are for overrides that each cover every site.

| Overrides | An always or never site | A conditional site | Adding an override |
|-:|-:|-:|-:|
| 10 | 2 ns | 30 ns (130 ns) | 0.05 ms (0.05 ms) |
| 1,000 | 2 ns | 2 µs (8 µs) | 0.05 ms (0.05 ms) |

A full check looks at every directive, and so does `register`. That includes a *hidden* repeat,
which ends no later than a newer one with the same component and steps. So `renew` an override if
you can, and remove the directives that you've replaced.

A change goes through the directives and the sites. Limits, hidden repeats and directives with other
steps add nothing to its cost for each site, so thousands of customers are cheap. **A change is slow
if it shares its steps with directives for thousands of components under its own, and covers
thousands of sites.**
