// The office leases serial numbers in order, and never takes any back.
//
// Leases with and without a series draw on the same numbers, so each kind steps over what the other
// has taken. Both fill a series from its start, so one count says which of its numbers are leased.

pub module

must not panic

import json { Json }
import ./codes { Serial, Series, serial_count, series_count, series_size, series_start }
import ./leases { Block, BlockSize, DeskId, Lease }

pub type SerialCount = Int where 0 <= it <= serial_count

// How many of each series' numbers have been leased, with a series or without.
type Usage = [Used; series_count]
type Used = Int where 0 <= it <= series_size

// Use only one copy, or its numbers would be leased again.
//
// An office has two shapes, since both are saved formats. Until a series is used, it has no
// `usage`, and just the numbers below `leased` are leased. Only the four functions after
// `Office.new` tell the shapes apart, and the rest of the code works on a `Usage`.
pub type Office {
  // Where the last block that was leased without a series ends.
  pub readonly leased: SerialCount,
  usage: Usage? = none,
}
  // The next lease without a series may start at `leased`. A count can't describe a gap, so its
  // series has to be counted up to there already.
  claim if @usage is some(usage) { @leased == 0 or is_leased(usage, @leased - 1) }

  claim every method { @leased >= old @leased }
  claim every method {
    every serial: Int {
      if (old self).has_leased(serial) { @has_leased(serial) }
    }
  }

pub Office is Json {
  is_saved = true
  omits_defaults = true
}

// `left` is the largest block that can still be leased without a series.
pub data TooFewLeft { left: SerialCount }

TooFewLeft is Shown {
  fn text(self) -> LogLine { "the office has too few numbers left to lease: {@left}" }
}

pub data TooFewInSeries { left: SerialCount }

TooFewInSeries is Shown {
  fn text(self) -> LogLine { "that series has too few numbers left to lease: {@left}" }
}

pub fn Office.new() -> Office {
  claim result.leased == 0 and not result.has_used_series()

  Office { leased: 0 }
}

pub spec fn Office.has_used_series(self) -> Bool { @usage is not none }

pub spec fn Office.has_leased(self, serial: Int) -> Bool {
  0 <= serial < serial_count
    and if @usage is some(usage) { is_leased(usage, serial) } else { serial < @leased }
}

// Returns each series' count, whether the office keeps them or not.
fn Office.current_usage(self) -> Usage {
  claim every serial: Serial { is_leased(result, serial) == @has_leased(serial) }

  if @usage is some(usage) { return usage }
  if @leased == 0 { return [0; series_count] }
  with_block([0; series_count], Block { first: 0, size: @leased })
}

// Returns the office as it is after a lease without a series, which leaves its shape as it was.
fn Office.after_lease(self, block: Block) -> Office {
  Office { leased: block.first + block.size, usage: @usage.map(usage => with_block(usage, block)) }
}

// Leases the block after the last one that this leased. If that would overlap a series' block, it
// leases the first later one that's free.
pub fn Office.lease(edit self, desk: DeskId, size: BlockSize) -> Lease fails TooFewLeft {
  // Until a series is used, each block starts just where the last one ended.
  claim @has_used_series() == (old self).has_used_series()
  claim if not @has_used_series() {
    fails == (old @leased + size > serial_count)
      and if succeeds { result.block.first == old @leased }
  }

  claim if fails { identical(self, old self) }
  claim if succeeds {
    was_leased(old self, self, result.block)
      and result.desk == desk
      and result.block.size == size
      and result.block.first >= old @leased
      and @leased == result.block.first + size
  }

  // It passes over a place, or refuses, only if the block wouldn't be free there.
  claim every first in old @leased..serial_count {
    if (old self).has_room(first, size) { succeeds and result.block.first <= first }
  }

  usage = @current_usage()
  prove every first in @leased..serial_count {
    if @has_room(first, size) { fits(usage, first, size) }
  } by {
    a_free_block_fits(self, usage, first, size)
  }

  block = Block { first: first_fit(usage, @leased, size), size }
  self = @after_lease(block)
  Lease { desk, block }
}

// Leases the lowest free numbers of a series, so all of the block's codes begin with its character.
pub fn Office.lease_in_series(edit self, desk: DeskId, size: BlockSize, series: Series) -> Lease
    fails TooFewInSeries {
  claim @leased == old @leased
  claim if fails { identical(self, old self) }
  claim if succeeds {
    was_leased(old self, self, result.block)
      and result.desk == desk
      and result.block.size == size
      and is_in_series(result.block, series)
  }

  // It passes over no free number of the series, and refuses only if too few are left.
  spec lowest = series_start(series)
  claim every serial in lowest..lowest + series_size {
    if not (old self).has_leased(serial) {
      if succeeds { result.block.first <= serial } else { serial + size > lowest + series_size }
    }
  }

  usage = @current_usage()
  start = series_start(series)
  used = usage[start / series_size]
  left = series_size - used
  if size > left { fail TooFewInSeries { left } }

  block = Block { first: start + used, size }
  @usage = with_block(usage, block)
  Lease { desk, block }
}

// Whether a block with this start and size would have only free numbers.
pub spec fn Office.has_room(self, first: Int, size: Int) -> Bool {
  first + size <= serial_count and every serial in first..first + size { not @has_leased(serial) }
}

// Whether none of the block's numbers was leased in `was`, and `now` adds just those.
pub spec fn was_leased(was: Office, now: Office, block: Block) -> Bool {
  every serial: Int {
    not (was.has_leased(serial) and block.has(serial))
      and now.has_leased(serial) == (was.has_leased(serial) or block.has(serial))
  }
}

// Whether every code in the block begins with the series' character.
pub spec fn is_in_series(block: Block, series: Series) -> Bool {
  every serial: Serial {
    if block.has(serial) { codes.encode(serial)[0] == series[0].upper_ascii() }
  }
}

fn is_leased(usage: Usage, serial: Serial) -> Bool {
  serial % series_size < usage[serial / series_size]
}

// Returns where the first free block of this size starts, at or after `from`.
fn first_fit(usage: Usage, from: SerialCount, size: BlockSize) -> Serial fails TooFewLeft {
  claim if succeeds { from <= result and fits(usage, result, size) }
  claim every place in from..serial_count {
    if fits(usage, place, size) { succeeds and result <= place }
  }

  var first = from
  var largest_gap = 0  // The most free numbers in a row that were passed over, for a refusal.
  for at, used in usage {
    invariant from <= first <= serial_count and 0 <= largest_gap <= serial_count

    // `first` is past all that the earlier series have leased.
    invariant every i in 0..at { usage[i] == 0 or i * series_size + usage[i] <= first }

    // The block fits nowhere before it.
    invariant every place in from..first { not fits(usage, place, size) }

    start = at * series_size
    if used > 0 and first < start + used {
      if first + size <= start { return first }
      largest_gap = max(largest_gap, start - first)
      first = start + used
    }
  }

  if first + size > serial_count {
    fail TooFewLeft { left: max(largest_gap, serial_count - first) }
  }

  first
}

spec fn fits(usage: Usage, first: Int, size: Int) -> Bool {
  first + size <= serial_count and every i in 0..series_count {
    usage[i] == 0 or i * series_size + usage[i] <= first or first + size <= i * series_size
  }
}

// Counts a block in each series that it reaches. It may overwrite the old counts, since a new block
// is free, and leaves no free number below it in any of those series.
fn with_block(usage: Usage, block: Block) -> Usage {
  end = block.first + block.size
  var counted = usage
  for at in 0..series_count {
    start = at * series_size
    if start < end and block.first < start + series_size {
      counted[at] = min(end - start, series_size)
    }
  }

  counted
}

proof fn a_free_block_fits(office: Office, usage: Usage, first: Serial, size: BlockSize) {
  require office.has_room(first, size)
  require every serial: Serial { is_leased(usage, serial) == office.has_leased(serial) }

  claim fits(usage, first, size)

  // If it met a series' leased numbers, the later of their two starts would be in both.
  prove every i in 0..series_count {
    usage[i] == 0 or i * series_size + usage[i] <= first or first + size <= i * series_size
  } by {
    spec in_both = max(first, i * series_size)
    prove is_leased(usage, in_both) == office.has_leased(in_both)
  }
}
