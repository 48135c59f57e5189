// The package's promises that span several calls. README.md names the function for each promise,
// and proved/ has a part for each of its headings. They're only here for their proofs.
//
// Each function makes the calls as a user would, and its claim says what they see. In each, `event`
// is the event's own fields. `check` claims to equal `check_with` for an event that has none.

part proved/caching, proved/steps, proved/deciding, proved/limits, proved/leaving, proved/expiry
part proved/renewing, proved/matching

import ./directive as directives { frames_of, steps_of }
import ./verbosity {
  Context, Decision, Directive, DirectiveId, Field, Filter, Operation, OperationId, Revision, Rule,
  Site, SiteId, Step,
}

// Each call that can change a Filter.
pub type Call =
  | add(Directive)
  | renew(DirectiveId, Moment, Duration)
  | remove(DirectiveId)
  | remove_expired(Moment)
  | register(Site)

fn make_call(edit filter: Filter, call: Call) {
  match call {
    :add(directive) => _ = filter.add(directive)
    :renew(id, now, duration) => _ = filter.renew(id, now, duration)
    :remove(id) => _ = filter.remove(id)
    :remove_expired(now) => _ = filter.remove_expired(now)
    :register(site) => _ = filter.register(site)
  }
}
