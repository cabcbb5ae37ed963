// Picks the few columns or rows of a table from which the others can be rebuilt.

pub module

import ./selection
import ./tables

pub type Table = tables.Table
pub type TableError = tables.TableError
pub type Ragged = tables.Ragged
pub type Cell = tables.Cell
pub type Selection = selection.Selection
pub type Omitted = selection.Omitted
pub type RebuildError = selection.RebuildError
