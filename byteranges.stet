// Writes numbered records with a layered index at the end, and plans the few byte ranges that a
// distant reader has to fetch to get the ones that it wants.

pub module

must only panic explicitly

import ./answer_queue
import ./byte_range
import ./cutting
import ./layout
import ./planner
import ./reader
import ./writer

// For writing an object.
pub type Writer = writer.Writer
pub type Fanout = layout.Fanout

// For reading one.
pub type Reader = reader.Reader
pub type Prices = planner.Prices
pub type Price = planner.Price
pub type RequestLimit = cutting.RequestLimit
pub type ByteRange = byte_range.ByteRange
pub type Record = answer_queue.Record

// What can go wrong in a read.
pub type Unreadable = answer_queue.Unreadable
pub type Reason = layout.Reason
pub type OutsideObject = reader.OutsideObject

// Every object ends with a footer of this many bytes.
pub const footer_size = layout.footer_size

// Returns how many records an object has, given at least its last `footer_size` bytes. Supply those
// to a reader too, and it won't ask for them.
pub fn record_count(object_size: Size, tail: [u8]) -> Size fails Reason {
  claim never panics
  claim terminates

  if tail.size > object_size { fail Reason.wrong_size }
  footer = tail.last_items(footer_size)
  layout.decode_footer(footer, object_size - footer.size).record_count
}
