# Reviews

## 2027-01-06, after renewing was added (efe8606)
**No bug was found.**

### What was tried
- 60,000 random calls on 600 Filters, against a new model in Python. They mixed overlapping
  prefixes, ties, limits, steps, an event's fields, leaving in any order, renewals, cleaning up and
  checks at earlier times. Every answer, deciding directive, classification and listing agreed, and
  every directive printed as text that parsed back to it.
- Renewing a microsecond before the expiry, at it and after it, for no time and for the longest.
- About 75 odd texts: units, time zones, impossible dates, keywords as names, missing values,
  escapes and a byte order mark. Each was read as written or refused. 200,000 directives in one text
  parsed too.
- Ending the work of `inside` early, by `return` and by `try`. The operation was left.
- Adding, renewing, cleaning up and reloading among 1,000 to 20,000 directives, with 10,000 sites.
  Only case 5 below was slow.

### For the owner to decide
Each of these was seen, and could hurt a user. All follow from README.md or NOTES.md, or from a
comment in the code for the last, but nothing warns of the first.

1. **README.md's `reload` adds any override in its text again, as the newest.** Load
   `db=debug until 2027-01-06T18:00:00Z` at 12:00, and let an operator silence it with
   `db=warn for 1h` at 12:01. Reload the same text at 12:05, and debug is on again. Likewise
   `db=debug for 10m` starts another ten minutes at each reload, even hours later, and deleting the
   line and reloading doesn't end it. Should the example refuse overrides, or warn of this?
2. **A replaced Filter can leave a cache wrong, with no warning.** Register a debug site of
   `db.query` under `db=debug`, and cache `:always`. Build a new Filter with `limit db=off` and the
   same site. Asked from the old revision, it lists nothing, so the cache lets through what the
   limit forbids. Is README.md's warning enough?
3. **Another Context's id can end an operation.** Two new Contexts each enter `request` with no
   fields, and then set the customer, one to bolt and one to acme. Passing bolt's id to `leave` on
   acme's Context ends acme's request, and its detail. Is README.md's warning enough?
4. **A late renewal renews nothing, unless it's given an earlier time.** An override that ends at
   12:10 can't be renewed at 12:10, which is the open question in NOTES.md. But a request that's
   stamped 12:09 and handled at 12:11 turns it on again, and does nothing if `remove_expired` ran
   first. So with queued requests, the result does depend on cleaning up. Should README.md tell
   callers to read the clock as they make the call? A retry would then move the expiry a little.
5. **Adding the same override over and over gets slow.** With 10,000 sites, adding
   `debug in request for 10m` 1,000 times took 14 s, against 0.2 s for 1,000 different customers.
   Adding 5,000, each a minute longer than the last, hadn't finished after 250 s. A script that
   adds its override again, and never renews or cleans up, would get there. Is that acceptable?
6. **An override beats a more specific standing directive, either way.** `debug for 10m` turns on a
   standing `db.query=off`, which only a limit prevents. And `db=debug for 10m` turns off the trace
   events of a standing `db.pool=trace`. Should asking for detail be able to take some away?
7. **Detail can outlast its request.** It stays on if the work of `inside` entered a matching
   operation by hand and didn't leave it, and in a copy of the Context after the original has left.
   A worker that reuses such a Context would give acme's detail to later customers. Should `inside`
   also leave what its work entered?
8. **An expiry after the year 9999 prints as the end of 9999.** So `debug for 99999999h` doesn't
   parse back to the same directive. That only matters to a program that compares the two.

## 2027-01-06, a second look (0531428)
**One bug was found, in what cleaning up costs. No wrong answer was found.**

### What was tried
All of this ran in a new project, which installed the package with `stet add`.
- README.md's first example, and its loop for caching. That works as written with a Map, and a List
  needs `id.index`.
- Cleaning up against removing the same overrides one by one, with up to 10,000 directives and
  100,000 sites. Reloading 10,000 settings or limits over 10,000 sites took about 3 s at most.
- Eight tasks with a cache each, while three of them reloaded a shared Filter 300,000 times in all.
  Every cache ended up right, and the limit never lapsed.
- Every Unicode character in a component, an operation, a field and a value. Each directive printed
  as text that parsed back to it. Also texts cut short at every byte, and 31 more odd ones.
- Nine ways to edit a record into a scoped limit or an empty step. Each panicked, as it should.
- Mistyped ids, such as 0, -1 and the largest Int, which found, removed and renewed nothing.
- Canceling a task in two nested calls of `inside`, which left both operations.
- Very wide steps and deep Contexts. These are only slow at unlikely sizes: 73 ms for a check with
  a step of 1,000 fields and 100 other directives, and 11 s to leave 100,000 open operations.

### Bug: unrelated directives make `remove_expired` hundreds of times slower
**Input.** In a Filter whose default is info:
1. Register 10,000 debug sites, `db.part0` to `db.part9999`.
2. Add 2,000 standing directives, `http.route0=warn` to `http.route1999=warn`.
3. At 12:00, add `db=debug where customer=acme for 10m; db=debug where customer=bolt for 10m`.
4. Time `remove_expired` at 12:10.

**The right answer.** It takes about as long as it does without step 2, whose directives have other
steps than the overrides, and cover none of the sites. Rule 8 in NOTES.md is that "Directives with
other steps add nothing to what a change costs for each site", and README.md says so under Speed.

**What it did.** The time grew with the sites multiplied by those directives. Removing the same two
overrides by their ids stayed quick, and listed the same sites. Each time is the best of five.

| Sites | Standing directives | `remove_expired` | `remove`, twice |
|-:|-:|-:|-:|
| 10,000 | 0 | 0.14 ms | 0.29 ms |
| 10,000 | 200 | 3.1 ms | 0.30 ms |
| 10,000 | 2,000 | 28 ms | 0.35 ms |
| 100,000 | 0 | 1.5 ms | 3.1 ms |
| 100,000 | 10,000 | 1,450 ms | 3.4 ms |

In a similar Filter, cleaning up one override was quick, and two or three were slow. With
`off in health_check` standing as well, it took three. The harm is a pause, and only in a large
program.

### For the owner to decide
Each of these was seen, and could hurt a user, though none breaks a stated rule.

9. **Reloading a file that's cut short lifts the limits, with no error.** With `limit db.keys=off`
   loaded and `debug for 10m` running, reload an empty text, as a file is while it's being
   rewritten. The debug events of `db.keys` are enabled. And `db=debug where customer=acme`, cut
   after its level, gives every customer the detail. Should README.md warn of this?
10. **README.md's `reload` also removes a limit that the program added itself.** Add the limit on
    `db.keys` as the record that README.md shows, and reload `db=debug`. The debug events of
    `db.keys` are enabled. Should the example only remove the ids that it loaded last time?
11. **An operator can end the whole program by typing a limit.** That happens if the program puts an
    expiry on all that's typed, inside the port that shares its Filter. `limit db=off` made it exit
    with 101, even under `tasks.isolated`. README.md only says that it panics. Is that enough?
12. **A semicolon can turn on detail for good.** In `db=debug; http=debug for 10m`, only the second
    expires. The line `; db=trace`, which is a comment in an INI file, takes effect. And a program
    that builds `db=debug where customer={name} for 10m` from the name `x;trace;off where a=b` gets
    a standing `trace` everywhere. Should README.md say to build a record from outside values?
13. **A noted id can mean another override after a restart.** Add overrides for `db`, `http` and
    `mail`, and remove the first. Print the rest, and load them into a new Filter. Removing id 2,
    which was `http`, now ends `mail` and returns true. README.md warns of ids from another Filter,
    but an operator may not know that there was a restart. Is that acceptable?
14. **A limit that's spelled a little differently guards nothing.** `limit db.keys=off` lets through
    `db::keys`, `db/keys` and `DB.keys`, and `limit db.keys.=off` lets through `db.keys` itself.
    Should README.md say that the separators don't stand for one another?
