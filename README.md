# verbosity
Decides how much detail each component of a program should emit. An operator can turn on detail
from one component, only while it handles one customer, for ten minutes. The package says whether
an event is enabled and by which directive, and which answers are safe to cache. It doesn't write
logs or read the clock.

Add it with `stet add PATH_TO_THIS_FOLDER local/verbosity`.

```stet
import local/verbosity { Context, Filter, Site }

fn main() {
  var filter = Filter.new(:info)  // This decides when no directive applies.
  query = filter.register(Site { component: "db.query", level: :debug })

  typed = "db=debug in request where customer=acme for 10m"
  for directive in verbosity.parse(typed, Clock.now()) { _ = filter.add(directive) }

  var context = Context.new()  // Each task has its own.
  for customer in ["acme", "bolt"] {
    context.inside("request", [("customer", customer)], (request, _) => {
      if filter.is_enabled(query, request, Clock.now()) { Console.print("query for {customer}") }
    })
  }
}
```
This prints `query for acme`. demo/main.stet goes on to the deciding directive, caching and expiry.

## Directives
Build one as a record, such as `Directive { component: "db", level: :debug, expires: now + 10m }`,
or `parse` them from text, with a semicolon or a line break between them:

    [COMPONENT=]LEVEL [STEP [then STEP …]] [for DURATION | until TIME]
    STEP is [in OPERATION] [where FIELD=VALUE [and …]], with at least one of the two

    warn; db=info
    off in health_check
    db.pool=trace where customer="Acme Ltd" and region=eu until 2027-01-06T12:00:00Z
    db=debug in request where customer=acme then in query where table=orders for 10m

- The levels are off, error, warn, info, debug and trace. Each includes those before it.
- A component is a prefix that ends at a `.`, `/` or `:`. So `db` covers `db.pool` but not `dbus`.
- A step matches one enclosing operation, at any depth, that has its name and all of its fields.
- A name or a value that has anything but ASCII letters, digits and `_-./:@+` is written as a JSON
  string. There are no wildcards.
- A directive with an expiry is an *override*, and one without is a *standing* directive.

Unless a limit applies to an event, one of the directives that do decides. It may turn detail up or
down:
1. An override beats a standing directive.
2. Then more fields win, summed over the steps, with a repeat counting once within a step. Then more
   steps that name an operation win, and then the longer component.
3. Then the newer one wins. The older one stays, and applies again if the newer one goes.

### Outside values
**Never put an outside value, such as a customer's name, into directive text,** even between quotes.
With the name `x;trace;off where a=b`, the text `db=debug where customer=NAME for 10m` is three
directives, and one turns on trace everywhere, for good. Build a record instead:

```stet
fn debug_customer(edit filter: Filter, customer: Str, now: Moment) -> DirectiveId {
  filter.add(Directive {
    component: "db",
    fields: [("customer", customer)],
    level: :debug,
    expires: now + 10m,
  })
}
```
This adds one override, which matches just that customer, whatever the name contains, and even if
it's empty. That's only so of a field: an empty `operation` asks for no name, and a `component` is a
prefix, so an empty one covers everything.

## Nested operations
Write `and` between fields that are on *the same* operation, and `then` to go on to one that's
*inside* it. If the customer is on the request and the table is on the query:

| Scope | What it matches |
|-|-|
| `where customer=acme then where table=orders` | acme's queries on orders |
| `where customer=acme and table=orders` | Nothing, since no one operation has both fields |
| `in query where customer=acme` | Nothing, since the query doesn't have that field |
| `where table=orders then where customer=acme` | Nothing, since steps go outermost first |

- Each step needs its own operation that hasn't been left, entered later than the one for the step
  before. So `in retry then in retry` needs two. Any others may come before, between and after them,
  and it doesn't matter when a field was set.
- `then` is only a keyword in lower case and after a step, so `in then` names an operation.
- In a record, `operation` and `fields` are the first step, and `later_steps` has the rest, as in
  `Directive { operation: "request", later_steps: [Step { operation: "query" }], level: :debug }`.
  `directive.steps()` returns them all. An empty Step panics, as do later steps without a first.

### An event's own fields
`check_with` and `is_enabled_with` take the event's fields as a last argument. For that check alone,
they count as one more operation, which has no name and is entered last. So only a last step
without `in` can match them: write `in query then where status=500`, since
`in query where status=500` looks for the status on the query.

```stet
fn detailed_events(now: Moment) -> List<Text> {
  var filter = Filter.new(:info), context = Context.new(), events = List<Text>()
  done = filter.register(Site { component: "db.query", level: :debug })
  typed = "db=debug in request where customer=acme then in query then where status=500"
  for directive in verbosity.parse(typed, now) { _ = filter.add(directive) }

  for (customer, status) in [("acme", "200"), ("acme", "500"), ("bolt", "500")] {
    context.inside("request", [("customer", customer)], (edit request, _) => {
      request.inside("query", [("table", "orders")], (query, _) => {
        if filter.is_enabled_with(done, query, now, [("status", status)]) {
          events.push("{status} for {customer}")
        }
      })
    })
  }

  events
}
```
This returns only `500 for acme`. The Context isn't changed. An always or never site ignores the
fields, so if they're costly to build, test its classification first.

## Limits
An operator can override any setting, so `db.keys=off` loses to `debug for 10m`. To keep a component
quiet, give it a *limit*, which is a standing directive that nothing overrides:

    limit [COMPONENT=]LEVEL

    limit db.keys=off
    limit db=warn; limit debug

- A limit applies just to the events that it covers and that its level doesn't include. Those are
  disabled, whatever other directives or the default say, and their sites are `:never`. So
  `limit db=warn` stops info, debug and trace, and `limit db.keys=off` stops everything.
- It has no say about any other event. It never enables one, and a looser limit doesn't lift a
  stricter one.
- When a limit applies, `check` names it, even if the event would have been disabled anyway. Of
  several, it names the one with the longest component, and then the newest.
- It's parsed, added, listed, printed and removed like any directive. `limit=debug` still sets a
  component named "limit".
- It takes no steps, `for` or `until`, and `parse` refuses them. As a record, it's
  `Directive { component: "db.keys", level: :off, is_limit: true }`. Giving that a step or an expiry
  panics, so if you add those to what an operator typed, test `is_limit` first.

## Calls
| Call | What it does |
|-|-|
| `filter.add(directive)`, `remove(id)` | Change the directives. `rules()` lists them, and `directive(id)` finds one. |
| `filter.renew(id, now, duration)` | Gives a running override more time. Returns its expiry, or none if it renewed nothing. |
| `filter.check(site, context, now)` | The full check, which returns the answer and the deciding directive's id. The site needn't be registered. |
| `filter.register(site)` | Returns an id for a place that emits events. Call it once for each place. |
| `filter.is_enabled(id, context, now)` | Gives `check`'s answer, at once if the site is always or never enabled. |
| `filter.check_with(…, fields)`, `is_enabled_with(…, fields)` | The same two checks, for an event that has its own fields. |
| `filter.classification(id)` | Returns `:always`, `:never` or `:conditional`. |
| `filter.sites_to_reconsider(since)` | Lists the sites that were registered or reclassified after a revision. |
| `filter.remove_expired(now)` | Cleans up overrides. `next_expiry()` says when that's next due. |
| `context.inside(name, fields, work)` | Runs `work` inside an operation, and leaves it even if `work` fails. |
| `context.enter(name, fields)`, `leave(id)` | Do the same by hand. Operations can be left in any order. |
| `context.set_field(id, name, value)` | Sets a field that wasn't known on entry. |

A Filter and a Context are plain values. To share a Filter between tasks, put it behind a port, as
tests/tasks.tests does. To start a task inside the current operations, give it a copy of the Context.

Ids and revisions only have a meaning in the Filter or Context that gave them, and in copies of it
that are made *afterward*. Don't pass them to any other, or keep them if you restore an older copy:
- A Context ignores an id from another, unless it has an operation that was entered with the same
  name and fields, after the same number of others. It can't tell those two apart, so `leave` would
  end its own operation and lose that detail, and `set_field` would change it. Fields that were set
  after entry don't help to tell them apart.
- A Filter panics at a site id or a revision that it hasn't reached. It takes any other id or
  revision for its own, so it may answer for the wrong site, remove or renew the wrong directive, or
  leave a cached site unlisted and wrong. **If you replace a Filter or roll it back, empty each
  cache and start it again from `Revision.start()`.** To reload its directives, keep it, as
  Reloading shows.

## Renewing
`filter.renew(id, now, 10m)` makes an override end ten minutes after `now`, unless it was going to
end later, and returns the expiry that it then has. So sending the same request twice does no harm.

- The override keeps its id and its place in `rules()`, and counts as no newer than it was.
- The call returns none and changes nothing if the duration isn't positive, or the id is that of a
  standing directive, a limit or a directive that has been removed.
- **Renew before the expiry.** An override that has expired by `now` isn't renewed either, whether
  or not it has been cleaned up, so add it again.
- An override may now outlast one that hid it, or hide one that outlasted it. So catch each cache
  up, as after any change.

## Caching
To skip even the call and the clock, keep each site's classification where it's used. Start from
`Revision.start()`, and catch up after each change to the Filter:

```stet
listing = filter.sites_to_reconsider(seen)
for id in listing.sites { cache[id] = filter.classification(id) }
seen = listing.revision
```
Any number of caches can follow one Filter. `:always` and `:never` also hold at every time, so a
site whose answer depends on an override is `:conditional`, and the override ends on time without a
timer. `remove_expired` then lets the site become `:always` or `:never` again. Only the answer is
fixed, so ask `check` which directive gave it.

## Reloading
Reload on the same Filter, so that caches stay valid and an operator's overrides keep running. Keep
the ids that were `loaded` beside the Filter, starting with an empty list, and load the first text
this way too:

```stet
data UnwantedOverride { override: Directive }

fn reload(edit filter: Filter, edit loaded: List<DirectiveId>, text: Str, now: Moment) {
  // If the text has a mistake or an override, nothing changes.
  directives = verbosity.parse(text, now)
  if directives.first_where(directive => directive.expires is not none) is some(override) {
    fail UnwantedOverride { override }
  }

  for id in loaded { _ = filter.remove(id) }
  loaded = directives.map(directive => filter.add(directive))
}
```
- It removes what the last successful reload loaded, where that's still there, and adds the text's
  directives in order, as the newest. All else keeps its id and order.
- It refuses a text that has an override, expired or not, and names the first. Otherwise each reload
  would add it again, as the newest. Give overrides to `add` instead.
- **A file that's cut short may load without error, and lose its own limits,** since even an empty
  text is valid. So replace the file by renaming a complete one over it, and `add` a limit directly
  if it must never lapse.
- Catch each cache up afterward, as after any change.
- Midway the text's limits are gone, so if tasks share the Filter, make the whole reload one call of
  its port, as tests/reload.tests does.

## Speed
bench/main.stet measured these, with 10,000 sites and overrides that each cover 100 of them. The
figures in brackets are for overrides that each cover every site.

| Overrides | An always or never site | A conditional site | Adding an override |
|-:|-:|-:|-:|
| 10 | 2 ns | 30 ns (130 ns) | 0.05 ms (0.05 ms) |
| 1,000 | 2 ns | 2 µs (8 µs) | 0.05 ms (0.05 ms) |

A full check looks at every directive, and so does `register`. For each directive, a check goes
through the operations and the steps at most once.

A change goes through the directives and the sites. For each site that it covers, it may also look
at the directives that have the very same steps and a related component. So directives for thousands
of customers are cheap to add and to clean up, but a change is slow if it shares its steps with
directives for thousands of components under its own, and covers thousands of sites.
- Limits, directives with other steps and hidden repeats add nothing to what a change costs for each
  site. A repeat is hidden if a newer one with the same component and steps ends no sooner.
- Each repeat keeps its id until it's removed, and a full check still looks at it. So `renew` an
  override if you can, and remove the directives that you've replaced.
- `remove_expired` takes no more than five times as long as removing the same overrides by id, and
  is usually much quicker.

## What's proved
Each of these holds whatever the nesting and the event's own fields. They go by the `now` that you
pass to each call, and assume that an id or a revision is used where it came from (see Calls).

Caching:
- After any changes to one Filter, including renewals and changes to its limits, a site that was
  classified as always or never agrees with the full check in every context and at every time,
  unless it's listed for reconsideration.
- A site is conditional only if its answer can vary. Past times count too, so an expired override
  can keep a site conditional until it's removed.
- A site is listed just if it's new or was reclassified, even if it has changed back since. A new
  cache hears of every site.
- `is_enabled` always agrees with `check`, and `is_enabled_with` with `check_with`.

Steps:
- A directive is in scope just when each step can be given its own open operation, in order,
  counting the event's fields as the last. Adding a step anywhere never makes it apply where it
  didn't.
- A check with an event's fields gives the answer and the deciding directive that it would inside
  one more operation, which has those fields and no name. A check can't change a Filter or a
  Context, so they affect no other event.

Deciding:
- The directive that `check` names applies to the event, and gives the answer by the order of the
  levels above. Unless a limit applies, it comes first by the three rules above. If none applies,
  the default gives the answer.
- If a Filter has only one override, it decides in its component and operations until it expires,
  whatever the standing directives say, except where a limit applies.
- If an event is enabled, so is an error with the same component, context, time and fields. An error
  with other fields may not be, as under `db=off; db=debug where status=500`.
- Adding a directive, or removing it again, changes no answer for another component, or where one of
  its steps matches neither an operation nor the event's fields.
- `directive(id)` returns the directive with that id, or none if the Filter doesn't have it.

Limits:
- Until a limit is removed, an event that it forbids is disabled in every context and at every time,
  and its site is `:never`, whatever else is added, renewed or removed.
- `check` then names a limit that forbids the event: the one with the longest component, and then
  the newest.
- For an event that a limit doesn't forbid, the answer and the deciding directive are the same
  without it. Adding a limit never enables an event.

Leaving:
- After you leave an operation, every answer is that of a context which never entered it, whatever
  other operations you entered or left and whatever fields you set in between. Operations that you
  entered inside it stay open until you leave them too, and a copy of the Context isn't affected.
- The same holds after `inside`, whether its work returns or fails. The work runs once, inside the
  operation. This is proved for work that enters and leaves other operations, sets fields and
  returns an Int.
- `leave` removes just the operation with that id, and an answer whose directive is still in scope
  doesn't change.
- Once an operation is left, its id can't end or change any later one in that Context.

Expiry:
- From an override's expiry on, the answer and the deciding directive are those of a Filter that got
  all the same changes, but never that override. Only the later directives' ids differ, by one. A
  renewal only puts that off if its `now` is before the expiry, however late the call is made.
- Removing an expired override changes no answer from its expiry on. `remove_expired` has something
  to remove just when `next_expiry` has come.

Renewing:
- `renew` returns an expiry just when the duration is positive and the id is that of an override
  that hasn't expired or been removed. That's the later of the old expiry and `now + duration`, and
  the override then has it. Nothing else changes in the list of directives.
- Every directive keeps its id, and wins and loses against the same ones as before.
- Renewing only changes answers for times from the old expiry until the new one, and only by letting
  that override decide.
- The same call again, with the same `now`, returns the same and changes no directive. With a later
  `now`, it's another renewal.

`parse` never panics or loops forever.

The promises that span several calls are in proved.stet. They're about calls that return, and take
the claims of Stet's own libraries as given.

### What's only tested, or checked at run time
- What directives, including limits and steps, parse to and print as is only tested. So are the
  examples of reloading, of an outside value and of an event's fields.
- A limit with a step or an expiry, or an empty step among several, is caught where it's made, by
  the compiler or by a panic.
- That a Context ignores another's id is only tested. It rests on a 64-bit hash of the name and
  fields, which guards against accidents and not against an attacker.
- Costs are only tested. The scripts in test/ fail if hidden directives, repeated overrides, 2,000
  limits, or 2,000 directives with other steps make a change five times slower, or if cleaning up
  takes five times as long as removing by id. They also fail if a check with 50,000 steps and
  100,000 operations takes five times as long as a hundred that are a hundredth of its size. Nothing
  checks the figures under Speed.
- Tests compare the package with a slow model that has three caches, and run it with tasks that
  share a Filter. They're all that checks that a listing is in order, with no site twice.
- A site id or a revision that a Filter hasn't reached is caught at run time, by a panic.
