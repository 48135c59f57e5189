# Notes

## Open questions
- **Must a cache survive its Filter being replaced or rolled back?** Today it has to start again. If
  it doesn't, a site cached as always under `db=debug` is never listed by a new Filter that was
  loaded with `http=warn`, and if the new one has had fewer changes, asking panics. To be safe there,
  each Revision would have to carry every site's classification, or each Filter a random id.
- **Should `off` for a component hold against broader directives?** Today `db.keys=off` loses to
  `debug for 10m` and to `debug where customer=acme`, which matters if it's there to keep secrets
  out of a log. The alternative is to rank the longer component first, or to add a ceiling.
- **Which directive wins when several match?** SPEC.md doesn't say. One directive decides: an
  override beats a standing directive, then the more specific one wins, and then the newer one.
- **May a directive turn detail down?** SPEC.md only speaks of operations that enable detail. Here a
  directive sets the level either way, so that a health check can be silenced. Leaving such an
  operation brings the detail back. It also means that `db=debug for 10m` turns a standing
  `db.pool=trace` down for those ten minutes.
- **Whose field values does a directive test?** Those of one enclosing operation, which has to have
  all of them, and the directive's operation name if it gives one. An event's own fields aren't
  tested, unless the caller enters an operation that has them.
- **Is a site "always" while a temporary override enables it?** No, it's conditional. Otherwise its
  cached answer would go wrong at the expiry, before any call had a chance to list it.
- **May an operation's id go from one copy of a Context to another?** Only if it's from before the
  copy. A later one is ignored, unless the other copy entered the very same operation at that point.
  That's common if requests are entered with no fields and get their customer by `set_field`.
  Ruling that out too would take a Context that can't be copied, or a source of random ids.

## Rules that must always hold
1. If I was told that a site is always or never enabled, a full check says the same, in every
   context and at every time, until that site is listed for reconsideration.
2. Leaving an operation removes exactly the detail that it enabled. Every answer is then what it
   would be if I had never entered it, whatever else I did in between.
3. Once an override has expired, every answer is what it would be if I had never added it, whether
   or not I've cleaned it up.
4. A directive for one component, operation or customer changes nothing for any other.
5. The directive that I'm told decided an event does match it, and no matching directive outranks it.
6. A site is only conditional if its answer really can vary, and is only listed if its
   classification changed.
7. Directives that newer ones hide slow a change down no more than any others do.
8. Directives for other operations or customers add nothing to what a change costs for each site.

## Other rules
- An override stops applying at the very moment of its expiry. One that has already expired can be
  added, and does nothing.
- Expiry goes by the time that the caller passes. If their clock is set back, an override that
  hasn't been removed applies again.
- Names and values are compared exactly, byte by byte. Only a level may be typed in any case.
- An operation may have several values for one field, and a directive matches any of them.
  `set_field` replaces them all.
- A field that's repeated in a directive counts once toward its precedence.
- Leaving an operation twice, or setting a field on one that was left, does nothing.
- `inside` only leaves its own operation, so one that its work entered by hand and didn't leave stays.
- A copy of a Context is independent, so it stays inside an operation that the original leaves.
- A site stays listed if its classification changed and then changed back.
- Sites can't be unregistered, and registering an equal Site again makes another one.
- `parse` refuses the whole text at its first mistake, and gives the line and column. A duration
  that isn't positive is a mistake, and so is an empty operation name. An empty component, as in
  `""=debug`, covers every component.
