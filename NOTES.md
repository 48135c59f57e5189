# Notes

## Open questions
None.

## Rules that must always hold
1. If I was told that a site is always or never enabled, a full check says the same, in every
   context, at every time and for any fields of the event, until that site is listed for
   reconsideration.
2. A site is only conditional if its answer really can vary, and is only listed if it's new or its
   classification changed.
3. Leaving an operation, in any order, removes exactly the detail that it enabled. Every answer is
   then what it would be if I had never entered it, whatever else I did in between.
4. Once an override has expired, every answer is what it would be if I had never added it, whether
   or not I've cleaned it up.
5. A directive for one component, operation or customer changes nothing for any other. One that's
   made from an outside value, as README.md shows, matches just that value, whatever it contains.
6. The directive that I'm told decided an event does apply to it, and no other that applies outranks
   it.
7. While a limit stands, it outranks all but other limits on the events that it forbids, so none of
   them is ever enabled. For any other event, the answer and the deciding directive are what they
   would be without that limit.
8. A directive is in scope just when its steps match separate open operations, in the order that
   they were entered, so adding a step never makes it apply where it didn't. An event's fields count
   as one more operation, which has no name and is entered last, and affect no other event.
9. Renewing never makes an override end sooner, and never changes another directive. The override
   keeps its id, and wins and loses against the same directives as before.
10. A reload, as README.md shows it, never removes a directive that reloading didn't load, and never
    adds, extends or removes an override. A refused one changes nothing.
11. Directives that newer ones hide slow a change down no more than any others do. Hidden repeats of
    an override, and directives with other steps, add nothing to what it costs for each site.
    Cleaning up takes at most five times as long as removing the same overrides by id.
12. For each directive, a check's time grows no faster than the operations and the steps together.

## Other rules
- `parse` refuses the whole text at its first mistake, and gives the line and column. A duration
  that isn't positive is a mistake, and so is an empty operation name. A limit's step or expiry is
  refused at its first word. An empty component, as in `""=debug`, covers every component.
- `then` and `limit` are only keywords in lower case and without quotes, `then` only after a step,
  and `limit` only with no `=` after it. So `in then` and `limit=debug` use them as names.
- Names and values are compared exactly, byte by byte. Only a level may be typed in any case.
- Every expiry prints with a fraction, so a whole second has `.000`. It parses with or without one.
- An override stops applying at the very moment of its expiry. One that has already expired can be
  added, and does nothing.
- Expiry goes by the time that the caller passes. If their clock is set back, an override that
  hasn't been removed applies again, and can be renewed.
- A reload reports a mistake in its text ahead of any override. It names the first override as that
  prints, so one that was typed with `for` is named with `until`.
- An operation may have several values for one field, and a directive matches any of them.
  `set_field` replaces them all.
- Leaving an operation twice, or setting a field on one that was left, does nothing.
- Sites can't be unregistered, and registering an equal Site again makes another one.
- `Directive.precedence` and `selects` only look at the first step. `rank` and `Rule.outranks` count
  every step, though the number of steps doesn't count in itself.
- If a program proves its guards, and sets `operation` or `fields` to something that may be empty on
  a Directive that it didn't build, it has to rule that out or clear `later_steps` too.
