# Reviews

## 2027-01-06, after renewing was added (efe8606)
**No bug was found.**

### What was tried
- 60,000 random calls on 600 Filters, against a new model in Python. They mixed overlapping
  prefixes, ties, limits, steps, an event's fields, leaving in any order, renewals, cleaning up and
  checks at earlier times. Every answer, deciding directive, classification and listing agreed, and
  every directive printed as text that parsed back to it.
- Renewing a microsecond before the expiry, at it and after it, for no time and for the longest.
- About 75 odd texts: units, time zones, impossible dates, keywords as names, missing values,
  escapes and a byte order mark. Each was read as written or refused. 200,000 directives in one text
  parsed too.
- Ending the work of `inside` early, by `return` and by `try`. The operation was left.
- Adding, renewing, cleaning up and reloading among 1,000 to 20,000 directives, with 10,000 sites.
  Only case 5 below was slow.

### For the owner to decide
Each of these was seen, and could hurt a user. All follow from README.md or NOTES.md, or from a
comment in the code for the last, but nothing warns of the first.

1. **README.md's `reload` adds any override in its text again, as the newest.** Load
   `db=debug until 2027-01-06T18:00:00Z` at 12:00, and let an operator silence it with
   `db=warn for 1h` at 12:01. Reload the same text at 12:05, and debug is on again. Likewise
   `db=debug for 10m` starts another ten minutes at each reload, even hours later, and deleting the
   line and reloading doesn't end it. Should the example refuse overrides, or warn of this?
2. **A replaced Filter can leave a cache wrong, with no warning.** Register a debug site of
   `db.query` under `db=debug`, and cache `:always`. Build a new Filter with `limit db=off` and the
   same site. Asked from the old revision, it lists nothing, so the cache lets through what the
   limit forbids. Is README.md's warning enough?
3. **Another Context's id can end an operation.** Two new Contexts each enter `request` with no
   fields, and then set the customer, one to bolt and one to acme. Passing bolt's id to `leave` on
   acme's Context ends acme's request, and its detail. Is README.md's warning enough?
4. **A late renewal renews nothing, unless it's given an earlier time.** An override that ends at
   12:10 can't be renewed at 12:10, which is the open question in NOTES.md. But a request that's
   stamped 12:09 and handled at 12:11 turns it on again, and does nothing if `remove_expired` ran
   first. So with queued requests, the result does depend on cleaning up. Should README.md tell
   callers to read the clock as they make the call? A retry would then move the expiry a little.
5. **Adding the same override over and over gets slow.** With 10,000 sites, adding
   `debug in request for 10m` 1,000 times took 14 s, against 0.2 s for 1,000 different customers.
   Adding 5,000, each a minute longer than the last, hadn't finished after 250 s. A script that
   adds its override again, and never renews or cleans up, would get there. Is that acceptable?
6. **An override beats a more specific standing directive, either way.** `debug for 10m` turns on a
   standing `db.query=off`, which only a limit prevents. And `db=debug for 10m` turns off the trace
   events of a standing `db.pool=trace`. Should asking for detail be able to take some away?
7. **Detail can outlast its request.** It stays on if the work of `inside` entered a matching
   operation by hand and didn't leave it, and in a copy of the Context after the original has left.
   A worker that reuses such a Context would give acme's detail to later customers. Should `inside`
   also leave what its work entered?
8. **An expiry after the year 9999 prints as the end of 9999.** So `debug for 99999999h` doesn't
   parse back to the same directive. That only matters to a program that compares the two.
