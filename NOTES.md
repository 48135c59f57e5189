# Notes

## Open questions
None.

## Rules that must always hold
1. If I was told that a site is always or never enabled, a full check says the same, in every
   context and at every time, until that site is listed for reconsideration. That also holds as
   limits come and go, and whatever the nesting and the event's fields.
2. Leaving an operation removes exactly the detail that it enabled. Every answer is then what it
   would be if I had never entered it, whatever else I did in between. That holds for any
   operation of a chain, left in any order.
3. Once an override has expired, every answer is what it would be if I had never added it, whether
   or not I've cleaned it up.
4. A directive for one component, operation or customer changes nothing for any other.
5. The directive that I'm told decided an event does apply to it, and no other that applies outranks
   it. A limit only applies to the events that it forbids, and then outranks all but other limits.
6. A site is only conditional if its answer really can vary, and is only listed if its
   classification changed.
7. Directives that newer ones hide slow a change down no more than any others do, and hidden repeats
   of an override add nothing to what it costs for each site.
8. Directives with other steps add nothing to what a change costs for each site. Cleaning up takes
   at most five times as long as removing the same overrides by id.
9. While a limit stands, no event that it forbids is enabled, in any context, at any time, whatever
   else is added, renewed or removed.
10. For an event that a limit doesn't forbid, the answer and the deciding directive are what they
    would be without that limit.
11. A directive is in scope just when its steps match separate open operations, in the order that
    they were entered. So adding a step never makes it apply where it didn't.
12. An event's fields count as one more operation, which has no name and is entered last. They
    affect no other event.
13. For each directive, a check's time grows no faster than the operations and the steps together.
14. A renewed override keeps its id, and wins and loses against the same directives as before.
15. Renewing never makes an override end sooner, and never changes another directive.
16. A reload, as README.md shows it, never removes a directive that reloading didn't load, and never
    adds, extends or removes an override. A refused one changes nothing.
17. A directive that's made from an outside value, as README.md shows, matches just that value,
    whatever it contains.

## Other rules
- A limit forbids the events that it covers and that its level doesn't include. The full check names
  it even if the event would have been disabled anyway. Of several, it names the one with the
  longest component, and then the newest.
- A limit has no steps or expiry. Text that gives it one is refused at that word, and a program that
  gives it one panics before the limit can reach a Filter.
- Directive has the fields `is_limit` and `later_steps`, so a pattern that doesn't list them needs
  `..`. A program has to test `is_limit` before it adds a scope or an expiry to a directive.
- No step among several is empty. A program that makes one panics, as it does if it clears
  `operation` and `fields` and leaves `later_steps`.
- Changing a scope can need one more test. If a program proves its guards, and sets `operation` or
  `fields` to something that may be empty on a Directive that it didn't build, it has to rule that
  out or clear `later_steps` too.
- `then` is only a keyword in lower case, without quotes, and after a step.
- `limit` is only a keyword in lower case, without quotes, and with no `=` after it.
- If no limit applies, one directive decides: an override beats a standing directive, then the more
  specific one wins, and then the newer one. So `db.keys=off` loses to `debug for 10m`.
- A directive sets the level either way, so it may turn detail down. `db=debug for 10m` turns a
  standing `db.pool=trace` down for those ten minutes, and leaving an operation that a directive
  silences brings the detail back.
- A step tests one operation, which has to have all of its fields, and its name if it gives one. It
  doesn't matter when a field was set. Only a last step without `in` can match an event's fields.
- A site whose answer depends on an override is conditional, even while the override enables it.
- A cache needn't survive its Filter being replaced or rolled back, and has to start again.
  Reloading on the same Filter keeps the caches and the running overrides.
- A reload reports a mistake in its text ahead of any override. It names an override as that prints,
  so one that was typed with `for` is named with `until`.
- An operation's id only has a meaning in its own Context, and in copies that are made afterward.
  Another Context ignores it, unless it entered the very same operation at that point.
- An override stops applying at the very moment of its expiry. One that has already expired can be
  added, and does nothing.
- Expiry goes by the time that the caller passes. If their clock is set back, an override that
  hasn't been removed applies again, and can be renewed.
- A renewed override ends the given duration after the given time, unless it was going to end later.
  Either way, the call returns the expiry that it now has. It keeps its place in the list.
- Nothing is renewed if the duration isn't positive, or the id is that of a standing directive, a
  limit, or an override that has been removed or has expired by the given time.
- Every expiry prints with a fraction, so a whole second has `.000`. It parses with or without one.
- Names and values are compared exactly, byte by byte. Only a level may be typed in any case.
- An operation may have several values for one field, and a directive matches any of them.
  `set_field` replaces them all.
- A directive is more specific if it has more fields, summed over its steps, then if more of its
  steps name an operation, and then if its component is longer. A field that's repeated counts once
  within a step, and again in another step. The number of steps doesn't count in itself.
- `Directive.precedence` and `selects` only look at the first step. `rank` and `Rule.outranks` count
  every step.
- Leaving an operation twice, or setting a field on one that was left, does nothing.
- `inside` only leaves its own operation, so one that its work entered by hand and didn't leave
  stays.
- A copy of a Context is independent, so it stays inside an operation that the original leaves.
- A site stays listed if its classification changed and then changed back.
- Sites can't be unregistered, and registering an equal Site again makes another one.
- `parse` refuses the whole text at its first mistake, and gives the line and column. A duration
  that isn't positive is a mistake, and so is an empty operation name. An empty component, as in
  `""=debug`, covers every component.
