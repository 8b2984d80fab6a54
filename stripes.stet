// A simulated cluster file system whose files start on one node, and spread over more as they grow.

pub module

import ./src/cluster
import ./src/file
import ./src/layout
import ./src/node
import ./src/placement
import ./src/plan
import ./src/sparse
import ./src/striping

pub type Cluster = cluster.Cluster
pub type Problem = cluster.Problem
pub type Node = node.Node
pub type NodeState = node.NodeState
pub type NodeId = placement.NodeId

// How a file should be striped.
pub type Layout = layout.Layout
pub type LayoutError = layout.LayoutError
pub type Stretch = layout.Stretch

// Where a file is.
pub type File = file.File
pub type Place = file.Place
pub type Placement = placement.Placement
pub type ObjectId = plan.ObjectId

// What a read asks of the nodes.
pub type Plan = plan.Plan
pub type Request = plan.Request
pub type Reply = plan.Reply
pub type WrongReplies = plan.WrongReplies
pub type Extent = plan.Extent
pub type Piece = plan.Piece
pub type Striping = striping.Striping

pub type Offset = striping.Offset
pub type Positive = striping.Positive
pub type Span = sparse.Span

pub const kib: Int = layout.kib
pub const mib: Int = layout.mib
pub const gib: Int = layout.gib
pub const every_node: Int = layout.every_node
