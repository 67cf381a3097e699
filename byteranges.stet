// Writes numbered records with a layered index at the end, and plans the few byte ranges that a
// distant reader has to fetch to get the ones that it wants.

pub module

import ./byte_range
import ./layout
import ./planner
import ./writer

pub type Price = planner.Price

pub type ByteRange = byte_range.ByteRange
pub type Prices = planner.Prices
pub type Fanout = layout.Fanout
pub type Writer = writer.Writer
