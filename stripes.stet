// A simulated cluster file system whose files start on one node, and spread over more as they grow.

pub module

import ./src/layout
import ./src/striping

pub type Positive = striping.Positive

pub type Offset = striping.Offset

pub type Layout = layout.Layout
pub type LayoutError = layout.LayoutError
pub type Stretch = layout.Stretch

pub const kib: Int = layout.kib
pub const mib: Int = layout.mib
pub const gib: Int = layout.gib
pub const every_node: Int = layout.every_node
