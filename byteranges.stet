// Writes numbered records with a layered index at the end, and plans the few byte ranges that a
// distant reader has to fetch to get the ones that it wants.

pub module

import ./byte_range
import ./layout
import ./planner
import ./reader
import ./writer

pub type Price = planner.Price

pub type ByteRange = byte_range.ByteRange
pub type Prices = planner.Prices
pub type Fanout = layout.Fanout
pub type Writer = writer.Writer
pub type Reader = reader.Reader
pub type Record = reader.Record
pub type Unreadable = reader.Unreadable
pub type Reason = layout.Reason
pub type OutsideObject = reader.OutsideObject
