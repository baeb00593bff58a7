// The office leases serial numbers in order, and never takes any back.

pub module

must not panic

import json { Json }
import ./codes { serial_count }
import ./leases { Block, BlockSize, DeskId, Lease }

pub type SerialCount = Int where 0 <= it <= serial_count

// The numbers below `leased` have been leased. Use only one copy, or they'd be leased again.
pub type Office { pub readonly leased: SerialCount }
  claim every method { @leased >= old @leased }

pub Office is Json { is_saved = true }

pub data TooFewLeft { left: SerialCount }

TooFewLeft is Shown {
  fn text(self) -> LogLine { "the office has too few numbers left to lease: {@left}" }
}

pub fn Office.new() -> Office {
  claim result.leased == 0

  Office { leased: 0 }
}

pub fn Office.lease(edit self, desk: DeskId, size: BlockSize) -> Lease fails TooFewLeft {
  claim fails == (old @leased + size > serial_count)
  claim if fails { @leased == old @leased }
  claim if succeeds {
    result.desk == desk
      and result.block.size == size
      and result.block.first == old @leased
      and @leased == old @leased + size
  }

  // Every number in the block is leased for the first time.
  claim if succeeds {
    every serial: Int {
      if result.block.has(serial) { old @leased <= serial < @leased }
    }
  }

  left = serial_count - @leased
  if size > left { fail TooFewLeft { left } }
  block = Block { first: @leased, size }
  @leased += size
  Lease { desk, block }
}
