// The office leases serial numbers in order, and never takes any back.
//
// Leases with and without a series draw on the same numbers, so each kind steps over what the other
// has taken. Both fill a series from its start, so one count says which of its numbers are leased.

pub module

must not panic

import json { Json }
import ./codes { Serial, Series, serial_count, series_count, series_size, series_start }
import ./leases { Block, BlockSize, DeskId, Lease }

pub type SerialCount = Int where 0 <= it <= serial_count

// How many of each series' numbers have been leased, with a series or without.
type Usage = [Used; series_count]
type Used = Int where 0 <= it <= series_size

// Use only one copy, or its numbers would be leased again.
pub type Office {
  // Where the last block that was leased without a series ends.
  pub readonly leased: SerialCount,
  // This is none until a series is used. Until then, just the numbers below `leased` are leased.
  usage: Usage? = none,
}
  claim if @usage is some(usage) { @leased == 0 or is_leased(usage, @leased - 1) }

  claim every method { @leased >= old @leased }

pub Office is Json {
  is_saved = true
  omits_defaults = true
}

// `left` is the largest block that can still be leased without a series.
pub data TooFewLeft { left: SerialCount }

TooFewLeft is Shown {
  fn text(self) -> LogLine { "the office has too few numbers left to lease: {@left}" }
}

pub data TooFewInSeries { left: SerialCount }

TooFewInSeries is Shown {
  fn text(self) -> LogLine { "that series has too few numbers left to lease: {@left}" }
}

pub fn Office.new() -> Office {
  claim result.leased == 0

  Office { leased: 0 }
}

// Leases the block after the last one that this leased. If that would overlap a series' block, it
// leases the first later one that's free.
pub fn Office.lease(edit self, desk: DeskId, size: BlockSize) -> Lease fails TooFewLeft {
  block = Block { first: first_fit(@current_usage(), @leased, size), size }
  if @usage is some(usage) { @usage = with_block(usage, block) }
  @leased = block.first + size
  Lease { desk, block }
}

// Leases the lowest free numbers of a series, so all of the block's codes begin with its character.
pub fn Office.lease_in_series(edit self, desk: DeskId, size: BlockSize, series: Series) -> Lease
    fails TooFewInSeries {
  usage = @current_usage()
  start = series_start(series)
  used = usage[start / series_size]
  left = series_size - used
  if size > left { fail TooFewInSeries { left } }

  block = Block { first: start + used, size }
  @usage = with_block(usage, block)
  Lease { desk, block }
}

fn Office.current_usage(self) -> Usage {
  if @usage is some(usage) { return usage }
  if @leased == 0 { return [0; series_count] }
  with_block([0; series_count], Block { first: 0, size: @leased })
}

fn is_leased(usage: Usage, serial: Serial) -> Bool {
  serial % series_size < usage[serial / series_size]
}

// Returns where the first free block of this size starts, at or after `from`.
fn first_fit(usage: Usage, from: SerialCount, size: BlockSize) -> Serial fails TooFewLeft {
  var first = from, largest = 0
  for at, used in usage {
    start = at * series_size
    if used > 0 and first < start + used {
      if first + size <= start { return first }
      largest = max(largest, start - first)
      first = start + used
    }
  }

  if first + size > serial_count { fail TooFewLeft { left: max(largest, serial_count - first) } }
  first
}

// Counts a block in each series that it reaches.
fn with_block(usage: Usage, block: Block) -> Usage {
  end = block.first + block.size
  var counted = usage
  for at in 0..series_count {
    start = at * series_size
    if start < end and block.first < start + series_size {
      counted[at] = min(end - start, series_size)
    }
  }

  counted
}
