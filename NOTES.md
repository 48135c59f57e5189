# Notes

## Open questions
- **Is it all right that Directive has a new field?** `parse` and `add` have to carry limits as they
  are, so a Directive now has `is_limit`, which is false by default. Stet makes a caller add `..` to
  a pattern that lists all five old fields. A caller that proves its guards, and gives an operation,
  fields or an expiry to a Directive that it didn't build, has to test `is_limit` first. The
  alternative is to leave Directive alone, and give limits their own type and calls, but then
  README.md's loop wouldn't load them.

## Rules that must always hold
1. If I was told that a site is always or never enabled, a full check says the same, in every
   context and at every time, until that site is listed for reconsideration. That also holds as
   limits come and go.
2. Leaving an operation removes exactly the detail that it enabled. Every answer is then what it
   would be if I had never entered it, whatever else I did in between.
3. Once an override has expired, every answer is what it would be if I had never added it, whether
   or not I've cleaned it up.
4. A directive for one component, operation or customer changes nothing for any other.
5. The directive that I'm told decided an event does apply to it, and no other that applies outranks
   it. A limit only applies to the events that it forbids, and then outranks all but other limits.
6. A site is only conditional if its answer really can vary, and is only listed if its
   classification changed.
7. Directives that newer ones hide slow a change down no more than any others do.
8. Directives for other operations or customers add nothing to what a change costs for each site.
9. While a limit stands, no event that it forbids is enabled, in any context, at any time, whatever
   else is added or removed.
10. For an event that a limit doesn't forbid, the answer and the deciding directive are what they
    would be without that limit.

## Other rules
- A limit forbids the events that it covers and that its level doesn't include. The full check names
  it even if the event would have been disabled anyway. Of several, it names the one with the longest
  component, and then the newest.
- A limit has no operation, fields or expiry. Text that gives it one is refused at that word, and a
  program that gives it one panics before the limit can reach a Filter.
- `limit` is only a keyword in lower case, without quotes, and with no `=` after it.
- If no limit applies, one directive decides: an override beats a standing directive, then the more
  specific one wins, and then the newer one. So `db.keys=off` loses to `debug for 10m`.
- A directive sets the level either way, so it may turn detail down. `db=debug for 10m` turns a
  standing `db.pool=trace` down for those ten minutes, and leaving an operation that a directive
  silences brings the detail back.
- A directive tests the fields of one enclosing operation, which has to have all of them, and the
  directive's operation name if it gives one. An event's own fields aren't tested, unless the caller
  enters an operation that has them.
- A site whose answer depends on an override is conditional, even while the override enables it.
- A cache needn't survive its Filter being replaced or rolled back, and has to start again. Reloading
  on the same Filter keeps the caches and the running overrides.
- An operation's id only has a meaning in its own Context, and in copies that are made afterward.
  Another Context ignores it, unless it entered the very same operation at that point.
- An override stops applying at the very moment of its expiry. One that has already expired can be
  added, and does nothing.
- Expiry goes by the time that the caller passes. If their clock is set back, an override that
  hasn't been removed applies again.
- Names and values are compared exactly, byte by byte. Only a level may be typed in any case.
- An operation may have several values for one field, and a directive matches any of them.
  `set_field` replaces them all.
- A field that's repeated in a directive counts once toward its precedence.
- Leaving an operation twice, or setting a field on one that was left, does nothing.
- `inside` only leaves its own operation, so one that its work entered by hand and didn't leave stays.
- A copy of a Context is independent, so it stays inside an operation that the original leaves.
- A site stays listed if its classification changed and then changed back.
- Sites can't be unregistered, and registering an equal Site again makes another one.
- `parse` refuses the whole text at its first mistake, and gives the line and column. A duration
  that isn't positive is a mistake, and so is an empty operation name. An empty component, as in
  `""=debug`, covers every component.
