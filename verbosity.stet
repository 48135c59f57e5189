// Decides how much detail each component should emit.

pub module

import ./context as contexts
import ./directive as directives
import ./level as levels

pub type Context = contexts.Context
pub type Directive = directives.Directive
pub type Field = contexts.Field
pub type Level = levels.Level
pub type Operation = contexts.Operation
pub type OperationId = contexts.OperationId
pub type Verbosity = levels.Verbosity
