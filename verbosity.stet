// Decides how much detail each component should emit.

pub module

import ./context as contexts

pub type Context = contexts.Context
pub type Field = contexts.Field
pub type Operation = contexts.Operation
pub type OperationId = contexts.OperationId
