// One directive, and the events that it applies to.

part syntax

import json
import scan { ParseError, Scanner }
import time
import ./context { Field, Operation }
import ./level { Verbosity }

// Sets the verbosity of some components, perhaps only inside an operation or for a while.
pub data Directive {
  // A prefix that ends between two parts of a name. If it's empty, it covers every component.
  component: Text = "",
  // The name of an enclosing operation. If it's empty, one of any name can supply the fields.
  operation: Text = "",
  // One enclosing operation has to have all of these.
  fields: List<Field> = [],
  level: Verbosity,
  // The first moment at which it no longer applies. A directive that has one is an override, and
  // one that doesn't is a standing directive.
  expires: Moment? = none,
  // A limit disables the covered events that its level doesn't include, whatever other directives
  // say. It has no say about any other event.
  is_limit: Bool = false,
}
  where not is_limit or (operation.is_empty() and fields.is_empty() and expires is none),
    "a limit can't have an operation, fields or an expiry"

// Whether the directive's prefix covers a component. "db" covers "db", "db.pool", "db/pool" and
// "db::pool", but not "dbus" or "db_pool".
pub fn Directive.covers(self, component: Str) -> Bool {
  claim result
    == (component.starts_with(@component)
      and (@component.size == 0
        or @component.size == component.size
        or component[@component.size] is '.' | '/' | ':'
        or @component[@component.size - 1] is '.' | '/' | ':'))

  end = @component.size
  if end == 0 { return true }
  if not component.starts_with(@component) { return false }
  end == component.size or is_separator(component[end]) or is_separator(component[end - 1])
}

fn is_separator(byte: u8) -> Bool { byte is '.' | '/' | ':' }

// Whether it only applies inside some operation.
pub fn Directive.is_scoped(self) -> Bool { not @operation.is_empty() or not @fields.is_empty() }

// Whether an operation with this name and these fields is one that the directive asks for.
pub fn Directive.selects(self, name: Str, fields: [Field]) -> Bool {
  claim result
    == ((@operation == "" or @operation == name) and every field in @fields { fields.has(field) })

  (@operation.is_empty() or @operation == name) and @fields.all(field => fields.has(field))
}

pub fn Directive.is_in_scope(self, operations: [Operation]) -> Bool {
  claim result
    == ((@operation == "" and @fields.size == 0)
      or any operation in operations { @selects(operation.name, operation.fields) })

  not @is_scoped() or operations.any(operation => @selects(operation.name, operation.fields))
}

// Whether the two ask for the same operation and fields, and are both overrides or both standing.
pub fn Directive.has_same_scope(self, other: Directive) -> Bool {
  claim result == same_scope(self, other)

  (@expires is none) == (other.expires is none)
    and @operation == other.operation
    and @fields.all(field => other.fields.has(field))
    and other.fields.all(field => @fields.has(field))
}

pub fn Directive.has_expired(self, now: Moment) -> Bool {
  claim result == (@expires is some(expiry) and now >= expiry)

  @expires is some(expiry) and expiry <= now
}

// Whether it has a say about an event that a component emits inside these operations. For a limit,
// that also depends on the event's level, which `Rule.applies` tests.
pub fn Directive.applies(self, component: Str, operations: [Operation], now: Moment) -> Bool {
  claim result == (@covers(component) and @is_in_scope(operations) and not @has_expired(now))

  @covers(component) and not @has_expired(now) and @is_in_scope(operations)
}

// Of the directives that apply to an event, the one with the greatest precedence decides. The
// parts are compared in order. Being an override comes first, so that nothing in the standing
// configuration can keep an operator from seeing what they asked for, short of a limit. Limits are
// only compared with one another, since `Rule.outranks` puts them before all the rest.
pub fn Directive.precedence(self) -> (Bool, Int, Bool, Int) {
  (@expires is not none, count_distinct(@fields), not @operation.is_empty(), @component.size)
}

// Repeating a field doesn't make a directive any more specific.
fn count_distinct(fields: [Field]) -> Int {
  claim result == without_repeats(fields).size

  var count = 0
  for at, field in fields {
    if not fields[..at].has(field) { count += 1 }
  }

  count
}

// These definitions are only used by claims.

pub spec fn same_scope(a: Directive, b: Directive) -> Bool {
  (a.expires is none) == (b.expires is none)
    and a.operation == b.operation
    and every field: Field { a.fields.has(field) == b.fields.has(field) }
}

pub spec fn without_repeats(fields: [Field]) -> [Field] {
  claim result.all_distinct(field => field)
  claim every field: Field { result.has(field) == fields.has(field) }

  last = fields.last() else return []
  earlier = without_repeats(fields[..fields.size - 1])
  if earlier.has(last) { earlier } else { earlier + [last] }
}
