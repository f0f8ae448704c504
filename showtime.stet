// Activates tasks from repeating schedule tables, and stretches or shortens the gaps between their
// points to stay aligned with an outside clock.

pub module

import ./tables
import ./ticks

pub type Time = ticks.Time
pub type Span = ticks.Span
pub type Task = tables.Task
pub type Point = tables.Point
pub type Table = tables.Table
pub type InvalidTable = tables.InvalidTable
