// Decides how much detail each component should emit, from directives on component names,
// enclosing operations and field values.
//
// A program keeps one Filter, and a Context for each task. Nothing here reads the clock, so the
// calls that depend on the time take it as an argument.

pub module

import scan
import ./context as contexts
import ./directive as directives
import ./level as levels
import ./policy as policies { Change, Policy, Tally }

pub type Classification = policies.Classification
pub type Context = contexts.Context
pub type Decision = policies.Decision
pub type Directive = directives.Directive
pub type DirectiveId = policies.DirectiveId
pub type Field = contexts.Field
pub type Level = levels.Level
pub type Operation = contexts.Operation
pub type OperationId = contexts.OperationId
pub type ParseError = scan.ParseError
pub type Rule = policies.Rule
pub type Site = policies.Site
pub type Step = directives.Step
pub type Verbosity = levels.Verbosity

// Reads directives as an operator types them, as in
// "info; db=debug in request where customer=acme for 10m". A duration counts from `now`.
pub fn parse(text: Str, now: Moment) -> List<Directive> fails ParseError {
  claim terminates
  claim never panics

  directives.parse(text, now)
}

// Only has a meaning in the Filter that returned it. Indexes count up from 0, so a cache can be a
// List.
pub type SiteId { pub readonly index: Size }
SiteId is Equal

// A point in one Filter's history.
pub type Revision { number: Int }
Revision is Equal

// The point before any site was registered, which is where an empty cache starts.
pub fn Revision.start() -> Revision { Revision { number: 0 } }

// The sites to reconsider, and the revision to ask from next time.
pub data Listing { sites: List<SiteId>, revision: Revision }

// The classification is kept beside its tally, so that `is_enabled` only has to read it.
type Entry { site: Site, tally: Tally, classification: Classification, changed_at: Revision }
  claim @classification == @tally.classification()

pub type Filter { policy: Policy, entries: List<Entry>, pub readonly revision: Revision }
  // No stored tally is ever out of date.
  claim every entry in @entries { @policy.has_tally(entry.site, entry.tally) }
  claim @revision.number >= 0
  claim every entry in @entries { 0 < entry.changed_at.number <= @revision.number }
  claim every pub method { @records_changes_from(old self) }

// `default_level` decides the events that no directive applies to.
pub fn Filter.new(default_level: Verbosity) -> Filter {
  claim result.rules().is_empty() and result.default_level() == default_level

  Filter { policy: Policy.new(default_level), entries: [], revision: Revision.start() }
}

pub fn Filter.default_level(self) -> Verbosity { @policy.default_level }

// Returns the directives with their ids, oldest first. An expired override stays here until it's
// removed.
pub fn Filter.rules(self) -> [Rule] { @policy.rules }

// Returns the directive that a Decision named, unless it has been removed since.
pub fn Filter.directive(self, id: DirectiveId) -> read Directive? {
  claim (result is none) == every rule in @rules() { rule.id != id }
  claim every rule in @rules() {
    if rule.id == id { result == rule.directive }
  }

  (try @policy.rules.first_where(rule => rule.id == id)).directive
}

// Adds a directive, which may be a limit. It hides the ones that it outranks, and never replaces
// them.
pub fn Filter.add(edit self, take directive: Directive) -> DirectiveId {
  claim @rules() == (old self).rules() + [Rule { id: result, directive: old directive }]
  claim every rule in (old self).rules() { rule.id < result }
  claim Int(result) == (old self).next_id() and @next_id() == Int(result) + 1

  var change = Change.new()
  id = @policy.add(directive, edit change)
  reclassify(edit @entries, edit @revision, @policy, change)
  id
}

// Makes an override end `duration` after `now`, unless it was going to end later, and returns the
// expiry that it then has. It keeps its id and its place, and counts as no newer than it was.
//
// Returns none and changes nothing if the duration isn't positive, or the id isn't that of an
// override that's still running. One that has expired is as good as removed, cleaned up or not.
pub fn Filter.renew(edit self, id: DirectiveId, now: Moment, duration: Duration) -> Moment? {
  claim (result is not none)
    == (duration > 0s and any rule in (old self).rules() {
      rule.id == id and rule.directive.expires is some(due) and now < due
    })

  claim if result is none { identical(self, old self) }
  claim @rules().size == (old self).rules().size and @next_id() == (old self).next_id()
  claim every index, rule in (old self).rules() {
    if rule.id == id and result is not none {
      rule.directive.expires is some(due)
        and result == max(due, now + duration)
        and @rules()[index]
          == Rule { id, directive: Directive { ..rule.directive, expires: result } }
    } else {
      @rules()[index] == rule
    }
  }

  if duration <= 0s { return none }
  at = try @policy.rules.find_where(rule => rule.id == id)
  expiry = try @policy.rules[at].directive.expires
  if expiry <= now { return none }
  wanted = now + duration
  if wanted <= expiry { return expiry }

  var change = Change.new()
  @policy.set_expiry(at, wanted, edit change)
  reclassify(edit @entries, edit @revision, @policy, change)
  wanted
}

// Removes a directive. Returns false if it had already been removed.
pub fn Filter.remove(edit self, id: DirectiveId) -> Bool {
  claim @rules() == (old self).rules().filter(rule => rule.id != id)
  claim result == (old self).rules().any(rule => rule.id == id)

  var change = Change.new()
  removed = @policy.remove_where(rule => rule.id == id, edit change)
  reclassify(edit @entries, edit @revision, @policy, change)
  not removed.is_empty()
}

// Removes the overrides that have expired, and returns them. They stop applying on time without
// this call, but the sites that they made conditional stay so until they're removed.
pub fn Filter.remove_expired(edit self, now: Moment) -> List<Rule> {
  claim result == (old self).rules().filter(rule => rule.directive.has_expired(now))
  claim @rules() == (old self).rules().filter(rule => not rule.directive.has_expired(now))

  var change = Change.new()
  removed = @policy.remove_where(rule => rule.directive.has_expired(now), edit change)
  reclassify(edit @entries, edit @revision, @policy, change)
  removed
}

// Returns the earliest time at which `remove_expired` has something to remove. It may have passed.
pub fn Filter.next_expiry(self) -> Moment? {
  claim every now: Moment {
    (result is some(due) and due <= now) == any rule in @rules() { rule.directive.has_expired(now) }
  }

  @policy.rules.filter_map(rule => rule.directive.expires).min()
}

// The full check: whether a site's event is enabled, and by which directive.
pub fn Filter.check(self, site: Site, context: Context, now: Moment) -> Decision {
  claim @policy.is_right(result, site, context.operations, now, [])
  claim result == @check_with(site, context, now, [])

  @policy.decide(site, context.operations, now)
}

// The full check, for an event that has its own fields. They count as one more operation, which has
// no name and is entered last, for this check alone.
//
// They aren't an optional argument of `check`, since a caller's port would then have to pass them.
pub fn Filter.check_with(
  self,
  site: Site,
  context: Context,
  now: Moment,
  fields: [Field],
) -> Decision {
  claim @policy.is_right(result, site, context.operations, now, fields)

  @policy.decide(site, context.operations, now, fields)
}

// Registers a site, so that its classification is kept up to date. Each call makes a new one, which
// lasts as long as the Filter, so call it once for each place in the program.
pub fn Filter.register(edit self, take site: Site) -> SiteId {
  claim result.index == old @entries.size and @entries.size == result.index + 1
  claim @site(result) == old site
  claim @rules() == (old self).rules()

  @revision.number += 1
  tally = @policy.tally(site)
  @entries.push(Entry {
    site,
    tally,
    classification: tally.classification(),
    changed_at: @revision,
  })

  SiteId { index: @entries.size - 1 }
}

pub fn Filter.is_registered(self, id: SiteId) -> Bool { id.index < @entries.size }

pub fn Filter.site(self, id: SiteId) -> read Site {
  require @is_registered(id)

  @entries[id.index].site
}

// Returns a site's classification, which may be cached until the site is listed for
// reconsideration.
pub fn Filter.classification(self, id: SiteId) -> Classification {
  require @is_registered(id)

  claim (result is :always) == @policy.is_constant(@site(id), true)
  claim (result is :never) == @policy.is_constant(@site(id), false)

  proof policies.tally_classifies(@policy, @site(id), @entries[id.index].tally)
  @entries[id.index].classification
}

// Gives the same answer as `check`, and only does that work if the site is conditional.
pub fn Filter.is_enabled(self, id: SiteId, context: Context, now: Moment) -> Bool {
  require @is_registered(id)

  claim result == @check(@site(id), context, now).is_enabled

  @is_enabled_with(id, context, now, [])
}

// Does the same for `check_with`.
pub fn Filter.is_enabled_with(
  self,
  id: SiteId,
  context: Context,
  now: Moment,
  fields: [Field],
) -> Bool {
  require @is_registered(id)

  claim result == @check_with(@site(id), context, now, fields).is_enabled

  match @classification(id) {
    :always => true
    :never => false
    :conditional => @check_with(@site(id), context, now, fields).is_enabled
  }
}

pub fn Filter.has_reached(self, revision: Revision) -> Bool { revision.number <= @revision.number }

// Lists the sites that were registered or reclassified after a revision. Asking uses nothing up, so
// any number of caches can follow one Filter, each at its own pace.
pub fn Filter.sites_to_reconsider(self, since: Revision) -> Listing {
  require @has_reached(since), "that revision is from another Filter"

  claim result.revision == @revision
  claim every id: SiteId {
    result.sites.has(id) == (@is_registered(id) and @has_changed(id.index, since))
  }

  var sites = List<SiteId>()
  if since == @revision { return Listing { sites, revision: @revision } }
  for index, entry in @entries {
    if entry.changed_at.number > since.number { sites.push(SiteId { index }) }
  }

  Listing { sites, revision: @revision }
}

// Brings the entries up to date, after a change to the policy.
fn reclassify(edit entries: List<Entry>, edit revision: Revision, policy: Policy, change: Change) {
  proved require every entry in entries { policy.had_tally(entry.site, entry.tally, change) }

  claim revision.number >= old revision.number and entries.size == old entries.size
  claim every entry in entries { policy.has_tally(entry.site, entry.tally) }
  claim every index, before in old entries {
    entries[index].site == before.site
      and if entries[index].classification == before.classification {
        entries[index].changed_at == before.changed_at
      } else {
        entries[index].changed_at == revision and revision.number > old revision.number
      }
  }

  if change.is_empty() { return }
  revision.number += 1
  for edit entry in entries {
    entry.tally = change.apply(entry.site, entry.tally)
    classification = entry.tally.classification()
    if classification == entry.classification { continue }
    entry.classification = classification
    entry.changed_at = revision
  }
}

// These definitions are only used by claims.

pub spec fn Filter.next_id(self) -> Int { @policy.next_id }

pub spec fn Filter.has_changed(self, index: Size, since: Revision) -> Bool {
  @entries[index].changed_at.number > since.number
}

// One call keeps every site, and marks as changed exactly those that it reclassified.
spec fn Filter.records_changes_from(self, before: Filter) -> Bool {
  @revision.number >= before.revision.number
    and @default_level() == before.default_level()
    and @entries.size >= before.entries.size
    and (every index in before.entries.size..@entries.size { @has_changed(index, before.revision) })
    and every index, entry in before.entries {
      @entries[index].site == entry.site
        and if @entries[index].classification == entry.classification {
          @entries[index].changed_at == entry.changed_at
        } else {
          @has_changed(index, before.revision)
        }
    }
}
