// A desk holds the blocks that were leased to it, and issues each of their numbers once.

pub module

must only panic explicitly

import json { Json }
import ./codes { Mistake, Serial, is_code, serial_of }
import ./leases { Block, DeskId, Lease }

// The first `issued` numbers of the block have been used.
data Holding { block: Block, issued: Size } where issued <= block.size

// Used-up blocks are kept, so that their slips can't be used again. Use only one copy of a Desk,
// since each would issue the same codes.
pub type Desk { pub readonly id: DeskId, holdings: List<Holding> }
  // allow(slow-guard): a desk has a few blocks, each of which someone had to lease and accept.
  claim every j in 0..@holdings.size {
    every i in 0..j { not @holdings[i].block.overlaps(@holdings[j].block) }
  }

  // A desk keeps its id, and never forgets a block that it has accepted.
  claim every method { @id == old @id }
  claim every method {
    every block: Block {
      if (old self).has_accepted(block) { @has_accepted(block) }
    }
  }

  // A desk never forgets that it has issued a number.
  claim every method {
    every serial: Int {
      if (old self).has_issued(serial) { @has_issued(serial) }
    }
  }

pub Desk is Json { is_saved = true }

pub table Refusal | message: LogLine {
  other_desk      | "that slip is for another desk"
  overlap         | "that block overlaps one that this desk has, so it came from another office"
  not_issued      | "rejected: this desk hasn't issued that code"
  run_out         | "this desk has no codes left, and needs another lease"
}

// The id has to be one that no desk has had before, or that desk's slips would work here too.
pub fn Desk.new(id: DeskId) -> Desk {
  claim result.id == id and every serial: Int { not result.holds(serial) }
  claim every block: Block { not result.has_accepted(block) }
  claim result.unused() == 0

  Desk { id, holdings: [] }
}

// Adds a lease's block. Accepting a lease again changes nothing, so it's safe to retry.
pub fn Desk.accept(edit self, lease: Lease) fails Refusal {
  spec is_new = every serial: Int { not (lease.block.has(serial) and (old self).holds(serial)) }
  spec is_repeat = (old self).has_accepted(lease.block)

  claim if lease.desk != @id {
    fails :other_desk
  } else if is_new or is_repeat {
    succeeds
  } else {
    fails :overlap
  }

  claim if fails or is_repeat { identical(self, old self) }
  claim if succeeds and not is_repeat { @unused() == (old self).unused() + lease.block.size }
  claim if succeeds {
    every block: Block {
      @has_accepted(block) == ((old self).has_accepted(block) or block == lease.block)
    }
  }

  claim every serial: Int { @has_issued(serial) == (old self).has_issued(serial) }
  claim if succeeds {
    every serial: Int {
      @holds(serial) == ((old self).holds(serial) or lease.block.has(serial))
    }
  }

  if lease.desk != @id { fail :other_desk }
  if @holdings.any(holding => holding.block == lease.block) { return }
  if @holdings.first_where(holding => holding.block.overlaps(lease.block)) is some(clash) {
    spec in_both = max(clash.block.first, lease.block.first)
    prove lease.block.has(in_both) and @holds(in_both)
    fail :overlap
  }

  @holdings.push(Holding { block: lease.block, issued: 0 })
}

// Returns the next code. Save the desk before you let anyone see it, as `claimtag.issue` does.
pub fn Desk.issue(edit self) -> Text fails Refusal {
  // It refuses exactly when every number that it holds has been issued.
  claim fails == every serial: Int {
    if (old self).holds(serial) { (old self).has_issued(serial) }
  }

  // So a block of 500 gives 500 codes, no more and no fewer.
  claim fails == ((old self).unused() == 0)
  claim if succeeds { @unused() == (old self).unused() - 1 }

  claim if fails { fails :run_out and identical(self, old self) }
  claim every block: Block { @has_accepted(block) == (old self).has_accepted(block) }
  claim every serial: Int { @holds(serial) == (old self).holds(serial) }

  // The code is valid, and its number is one that the desk holds and has never issued.
  claim if succeeds {
    is_code(result.bytes)
      and @holds(serial_of(result.bytes))
      and not (old self).has_issued(serial_of(result.bytes))
  }

  claim if succeeds {
    every serial: Int {
      @has_issued(serial) == ((old self).has_issued(serial) or serial == serial_of(result.bytes))
    }
  }

  at = @holdings.find_where(holding => holding.issued < holding.block.size) else fail :run_out
  next = @holdings[at].block.first + @holdings[at].issued
  prove @holds(next) and not @has_issued(next)
  @holdings[at].issued += 1
  codes.encode(next)
}

// Like `codes.verify`, but also rejects a code that this desk hasn't issued.
pub fn Desk.verify(self, code: Str) -> Serial fails Mistake | Refusal {
  claim succeeds == (is_code(code.bytes) and @has_issued(serial_of(code.bytes)))
  claim if succeeds { result == serial_of(code.bytes) }

  serial = codes.verify(code)
  if not @has_issued(serial) { fail Refusal.not_issued }
  serial
}

// Whether a number is in one of this desk's blocks.
pub fn Desk.holds(self, serial: Int) -> Bool { @holdings.any(holding => holding.block.has(serial)) }

// Whether this very block is one of the desk's, even if it's used up.
pub spec fn Desk.has_accepted(self, block: Block) -> Bool {
  any holding in @holdings { holding.block == block }
}

pub fn Desk.has_issued(self, serial: Int) -> Bool {
  @holdings.any(holding => holding.block.first <= serial < holding.block.first + holding.issued)
}

// How many of the desk's numbers haven't been issued.
pub spec fn Desk.unused(self) -> Int {
  @holdings.sum(holding => holding.block.size - holding.issued)
}

pub fn Desk.codes_left(self) -> Int {
  claim result == @unused()

  left = @holdings.sum(holding => i128(holding.block.size - holding.issued))
  Int.of(left) else panic("blocks that don't overlap have at most serial_count numbers")
}
