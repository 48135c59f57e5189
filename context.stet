// The operations that one task is inside.

import xxh

// A name and its value, such as ("customer", "acme").
pub type Field = (Text, Text)

// Only has a meaning in the Context that returned it, and in later copies of that Context.
//
// A Context and its copy go on to use the same numbers. The fingerprint of what was entered keeps
// an id that strays from one to the other from ending an unrelated operation there.
pub type OperationId { number: Int, fingerprint: u64 }
OperationId is Equal

// A field may have several values, as a transfer has two accounts.
pub data Operation { id: OperationId, name: Text, fields: List<Field> }

// Each task keeps its own. To start a task inside the current operations, give it a copy.
pub type Context { pub readonly operations: List<Operation>, next_number: Int }
  claim every operation in @operations { operation.id.number < @next_number }
  claim @operations.all_distinct(operation => operation.id)

// Returns a context that's outside all operations.
pub fn Context.new() -> Context {
  claim result.operations.is_empty()

  Context { operations: [], next_number: 0 }
}

// Enters an operation, and returns the id to leave it by.
pub fn Context.enter(edit self, name: Str, take fields: List<Field> = []) -> OperationId {
  claim @operations == old @operations + [Operation { id: result, name, fields: old fields }]
  claim every operation in old @operations { operation.id != result }

  id = OperationId { number: @next_number, fingerprint: fingerprint_of(name, fields) }
  @next_number += 1
  @operations.push(Operation { id, name, fields })
  id
}

fn fingerprint_of(name: Str, fields: [Field]) -> u64 {
  var hash = xxh.xxh64(name)
  for (field, value) in fields { hash = xxh.xxh64(value, xxh.xxh64(field, hash)) }
  hash
}

// Leaves one operation and stays inside all the others, even those that were entered after it.
// Does nothing if it has already been left, or was never entered here.
pub fn Context.leave(edit self, id: OperationId) {
  claim @operations == (old @operations).filter(operation => operation.id != id)
  claim every at, operation in old @operations {
    if operation.id == id { @operations == (old @operations).without(at) }
  }

  @operations.retain(operation => operation.id != id)
}

// Runs `work` inside an operation, and leaves it whether `work` returns or fails. Its claim is
// `inside_enters_and_leaves` in proved.stet, since one here couldn't say what `work` is given.
pub fn Context.inside<T, E>(
  edit self,
  name: Str,
  take fields: List<Field>,
  work: fn(edit Context, OperationId) -> T fails E,
) -> T fails E {
  id = @enter(name, fields)
  outcome = work(edit self, id) catch failure {
    @leave(id)
    fail failure
  }

  @leave(id)
  outcome
}

// Sets a field that wasn't known on entry, such as the customer after they've signed in. It
// replaces any values that the field had. Does nothing if the operation has been left.
pub fn Context.set_field(edit self, id: OperationId, name: Str, value: Str) {
  claim @operations.size == old @operations.size
  claim every at, before in old @operations {
    @operations[at]
      == if before.id == id {
        Operation {
          ..before,
          fields: before.fields.filter(field => field.0 != name) + [(name, value)],
        }
      } else {
        before
      }
  }

  for edit operation in @operations {
    if operation.id != id { continue }
    operation.fields.retain(field => field.0 != name)
    operation.fields.push((name, value))
  }
}

// Whether the id's operation has been left, and its number is used up. Only claims use this.
pub spec fn Context.has_left(self, id: OperationId) -> Bool {
  id.number < @next_number and every operation in @operations { operation.id != id }
}
