// One directive, and the events that it applies to.

part steps, syntax, proofs/steps

import json
import scan { ParseError, Scanner }
import time
import ./context { Field, Operation }
import ./level { Verbosity }

// Sets the verbosity of some components, perhaps only inside some operations or for a while.
pub data Directive {
  // A prefix that ends between two parts of a name. If it's empty, it covers every component.
  component: Text = "",
  // These two are the first step, if there is one. It asks for an enclosing operation with this
  // name, or any name if that's empty, and with all of these fields.
  operation: Text = "",
  fields: List<Field> = [],
  // The steps after the first, outermost first.
  later_steps: List<Step> = [],
  level: Verbosity,
  // The first moment at which it no longer applies. A directive that has one is an override, and
  // one that doesn't is a standing directive.
  expires: Moment? = none,
  // A limit disables the covered events that its level doesn't include, whatever other directives
  // say. It has no say about any other event.
  is_limit: Bool = false,
}
  where not is_limit or (operation.is_empty() and fields.is_empty() and expires is none),
    "a limit can't have an operation, fields or an expiry",
    later_steps.is_empty() or not operation.is_empty() or not fields.is_empty(),
    "later steps need a first one, with an operation or a field",
    // No List is longer than this. It's here so that proofs can put all the steps in one.
    later_steps.size + 1 <= 1 << 48

// Whether the directive's prefix covers a component. "db" covers "db", "db.pool", "db/pool" and
// "db::pool", but not "dbus" or "db_pool".
pub fn Directive.covers(self, component: Str) -> Bool {
  claim result
    == (component.starts_with(@component)
      and (@component.size == 0
        or @component.size == component.size
        or component[@component.size] is '.' | '/' | ':'
        or @component[@component.size - 1] is '.' | '/' | ':'))

  prefix_covers(@component, component)
}

pub fn prefix_covers(prefix: Str, component: Str) -> Bool {
  prefix.is_empty() or (component.starts_with(prefix) and is_between_parts(component, prefix.size))
}

// Whether a prefix that covers the component can end here.
pub fn is_between_parts(component: Str, end: Size) -> Bool {
  require end <= component.size

  end == 0
    or end == component.size
    or is_separator(component[end])
    or is_separator(component[end - 1])
}

fn is_separator(byte: u8) -> Bool { byte is '.' | '/' | ':' }

pub fn Directive.has_expired(self, now: Moment) -> Bool {
  claim result == (@expires is some(expiry) and now >= expiry)

  @expires is some(expiry) and expiry <= now
}

// Whether it has a say about an event that a component emits inside these operations. For a limit,
// that also depends on the event's level, which `Rule.applies` tests.
pub fn Directive.applies(
  self,
  component: Str,
  operations: [Operation],
  now: Moment,
  event_fields: [Field] = [],
) -> Bool {
  claim result
    == (@covers(component) and @is_in_scope(operations, event_fields) and not @has_expired(now))

  @covers(component) and not @has_expired(now) and @is_in_scope(operations, event_fields)
}

// Of the directives that apply to an event, the one with the greatest rank decides. The
// parts are compared in order. Being an override comes first, so that nothing in the standing
// configuration can keep an operator from seeing what they asked for, short of a limit. Limits are
// only compared with one another, since `Rule.outranks` puts them before all the rest.
// The count of fields is an i128 so that proofs know that it fits.
pub fn Directive.rank(self) -> (Bool, i128, Int, Int) {
  claim result.0 == (@expires is not none) and result.3 == @component.size
  claim result.1 == total_fields(steps_of(self)) and result.2 == total_names(steps_of(self))
  claim never panics

  @rank_up_to(@later_steps.size)
}

// The rank that it would have with no later steps. Use `rank` to compare directives that have any.
pub fn Directive.precedence(self) -> (Bool, Int, Bool, Int) {
  (is_override, field_count, name_count, component_size) = @rank_up_to(0)
  (is_override, Int(field_count), name_count == 1, component_size)
}

// Counts the steps as far as `last`. It's inline so that `precedence` has no loop over the steps.
inline fn Directive.rank_up_to(self, last: Size) -> (Bool, i128, Int, Int) {
  proved require last <= @later_steps.size

  var field_count: i128 = 0, name_count = 0
  for at in 0..last + 1 {
    invariant field_count == total_fields(steps_of(self)[..min(at, steps_of(self).size)])
    invariant name_count == total_names(steps_of(self)[..min(at, steps_of(self).size)])
    invariant 0 <= field_count <= at * (1 << 48) and 0 <= name_count <= at

    step = @step(at)
    field_count += count_distinct(step.fields)
    name_count += Int(not step.operation.is_empty())
  }

  (@expires is not none, field_count, name_count, @component.size)
}

// Repeating a field doesn't make a step any more specific.
fn count_distinct(fields: [Field]) -> Int {
  claim result == without_repeats(fields).size

  var count = fields.size
  for at in 1..fields.size {
    invariant fields.is_empty() or count == without_repeats(fields[..at]).size + fields.size - at

    if fields[..at].has(fields[at]) { count -= 1 }
  }

  count
}

// These definitions are only used by claims.

pub spec fn total_fields(steps: [Step]) -> Int {
  steps.sum(step => without_repeats(step.fields).size)
}

pub spec fn total_names(steps: [Step]) -> Int { steps.count(step => step.operation != "") }

pub spec fn without_repeats(fields: [Field]) -> [Field] {
  claim result.all_distinct(field => field)
  claim every field: Field { result.has(field) == fields.has(field) }

  last = fields.last() else return []
  earlier = without_repeats(fields[..fields.size - 1])
  if earlier.has(last) { earlier } else { earlier + [last] }
}
