// A desk keeps the blocks that were leased to it, and issues each of their numbers once. It also
// records which of its codes are collected or void. To mark a code is to give it a new state, by
// `collect`, `void` or `reopen`.
//
// "Held" is only about bags. Three names that blur this have to stay, since they're public, or in
// saved files and in the messages about them: `holds` and `holdings` are about a desk's blocks, and
// `voided` has the numbers whose state is `void`.

pub module

must only panic explicitly

import json { Json }
import ./codes { Mistake, Serial, is_code, serial_of }
import ./leases { Block, DeskId, Lease }

// A block that a desk has accepted. Its first `issued` numbers have been used.
data Allotment { block: Block, issued: Size } where issued <= block.size

// What has become of a code that a desk issued.
pub type CodeState = held | collected | void

// Used-up blocks are kept, so that their slips can't be used again. Use only one copy of a Desk,
// since each would issue the same codes.
pub type Desk {
  pub readonly id: DeskId,
  holdings: List<Allotment>,
  // An issued number that's in neither set is held. Earlier versions saved no sets.
  collected: Set<Serial> = Set(),
  voided: Set<Serial> = Set(),
}
  // allow(slow-guard): a desk has a few blocks, each of which someone had to lease and accept.
  claim every j in 0..@holdings.size {
    every i in 0..j { not @holdings[i].block.overlaps(@holdings[j].block) }
  }

  // Only a number that was issued has a state, and it has just one.
  // allow(slow-guard): each record is looked up in the desk's few blocks.
  claim (every serial in @collected { is_issued(@holdings, serial) and not @voided.has(serial) })
    and (every serial in @voided { is_issued(@holdings, serial) })

  // A desk keeps its id, and never forgets a block that it has accepted.
  claim every method { @id == old @id }
  claim every method {
    every block: Block {
      if (old self).has_accepted(block) { @has_accepted(block) }
    }
  }

  // A desk never forgets that it has issued a number.
  claim every method {
    every serial: Int {
      if (old self).has_issued(serial) { @has_issued(serial) }
    }
  }

pub Desk is Json {
  is_saved = true
  omits_defaults = true
}

pub table Refusal | message: LogLine {
  other_desk      | "that slip is for another desk"
  overlap         | "that block overlaps one that this desk has, so it came from another office"
  not_issued      | "rejected: this desk hasn't issued that code"
  run_out         | "this desk has no codes left, and needs another lease"
}

// The code's state doesn't allow the mark.
pub data WrongState { state: CodeState }

WrongState is Shown {
  fn text(self) -> LogLine {
    match @state {
      :held => "that code is already held"
      :collected => "that code is already collected"
      :void => "that code is already void"
    }
  }
}

// The id has to be one that no desk has had before, or that desk's slips would work here too.
pub fn Desk.new(id: DeskId) -> Desk {
  claim result.id == id and every serial: Int { not result.holds(serial) }
  claim every block: Block { not result.has_accepted(block) }
  claim result.unused() == 0

  Desk { id, holdings: [] }
}

// Adds a lease's block. Accepting a lease again changes nothing, so it's safe to retry.
pub fn Desk.accept(edit self, lease: Lease) fails Refusal {
  spec is_new = every serial: Int { not (lease.block.has(serial) and (old self).holds(serial)) }
  spec is_repeat = (old self).has_accepted(lease.block)

  claim if lease.desk != @id {
    fails :other_desk
  } else if is_new or is_repeat {
    succeeds
  } else {
    fails :overlap
  }

  claim if fails or is_repeat { identical(self, old self) }
  claim if succeeds and not is_repeat { @unused() == (old self).unused() + lease.block.size }
  claim if succeeds {
    every block: Block {
      @has_accepted(block) == ((old self).has_accepted(block) or block == lease.block)
    }
  }

  claim every serial: Int { @has_issued(serial) == (old self).has_issued(serial) }
  claim every serial: Int { @state_of(serial) == (old self).state_of(serial) }
  claim if succeeds {
    every serial: Int {
      @holds(serial) == ((old self).holds(serial) or lease.block.has(serial))
    }
  }

  if lease.desk != @id { fail :other_desk }
  if @holdings.any(allotment => allotment.block == lease.block) { return }
  if @holdings.first_where(allotment => allotment.block.overlaps(lease.block)) is some(clash) {
    spec in_both = max(clash.block.first, lease.block.first)
    prove lease.block.has(in_both) and @holds(in_both)
    fail :overlap
  }

  @holdings.push(Allotment { block: lease.block, issued: 0 })
}

// Returns the next code. Save the desk before you let anyone see it, as `claimtag.issue` does.
pub fn Desk.issue(edit self) -> Text fails Refusal {
  // It refuses exactly when every number in its blocks has been issued.
  claim fails == every serial: Int {
    if (old self).holds(serial) { (old self).has_issued(serial) }
  }

  // So a block of 500 gives 500 codes, no more and no fewer.
  claim fails == ((old self).unused() == 0)
  claim if succeeds { @unused() == (old self).unused() - 1 }

  claim if fails { fails :run_out and identical(self, old self) }
  claim every block: Block { @has_accepted(block) == (old self).has_accepted(block) }
  claim every serial: Int { @holds(serial) == (old self).holds(serial) }

  // The code is valid, and its number is an unused one from the desk's blocks.
  claim if succeeds {
    is_code(result.bytes)
      and @holds(serial_of(result.bytes))
      and not (old self).has_issued(serial_of(result.bytes))
  }

  claim if succeeds {
    every serial: Int {
      @has_issued(serial) == ((old self).has_issued(serial) or serial == serial_of(result.bytes))
    }
  }

  // The new code is held, and the others keep their states.
  claim if succeeds {
    every serial: Int {
      @state_of(serial)
        == if serial == serial_of(result.bytes) { :held } else { (old self).state_of(serial) }
    }
  }

  at = @holdings.find_where(allotment => allotment.issued < allotment.block.size) else fail :run_out
  next = @holdings[at].block.first + @holdings[at].issued
  prove @holds(next) and not @has_issued(next)
  @holdings[at].issued += 1
  codes.encode(next)
}

// Hands a bag back: a held code becomes collected. Like `void` and `reopen`, it returns the code in
// capitals. Save the desk before you act on that, as `claimtag.collect` does.
pub fn Desk.collect(edit self, code: Str) -> Text fails Mistake | Refusal | WrongState {
  claim is_right_outcome(succeeds, old self, self, code, [:held], :collected)

  @mark(code, :collected)
}

// Cancels a spoiled tag that has no bag: a held code becomes void.
pub fn Desk.void(edit self, code: Str) -> Text fails Mistake | Refusal | WrongState {
  claim is_right_outcome(succeeds, old self, self, code, [:held], :void)

  @mark(code, :void)
}

// Undoes a mistake: a collected or void code is held again.
pub fn Desk.reopen(edit self, code: Str) -> Text fails Mistake | Refusal | WrongState {
  claim is_right_outcome(succeeds, old self, self, code, [:collected, :void], :held)

  @mark(code, :held)
}

// Gives a code a new state, if the one that it's in allows that.
internal fn Desk.mark(edit self, code: Str, to: CodeState) -> Text
    fails Mistake | Refusal | WrongState {
  claim is_right_outcome(succeeds, old self, self, code, states_before(to), to)
  claim if succeeds { result == codes.encode(serial_of(code.bytes)) }

  state = @state(code)
  if not can_mark(state, to) { fail WrongState { state } }

  serial = codes.verify(code)
  match to {
    :collected => @collected.add(serial)
    :void => @voided.add(serial)
    :held => {
      @collected.swap_remove(serial)
      @voided.swap_remove(serial)
    }
  }

  codes.encode(serial)
}

table can_mark(from: CodeState, to: CodeState) -> Bool {
  :held               | :collected or :void => true
  :collected or :void | :held               => true
  _                   | _                   => false
}

// The states from which a code can be put in this one.
internal spec fn states_before(to: CodeState) -> [CodeState] {
  if to == :held { [:collected, :void] } else { [:held] }
}

// What `collect`, `void` and `reopen` each promise, with their own states. A mark is made exactly
// when the code is in one of the states `from`, and a refusal changes nothing.
pub spec fn is_right_outcome(
  is_made: Bool,
  was: Desk,
  now: Desk,
  code: Str,
  from: [CodeState],
  to: CodeState,
) -> Bool {
  is_made == (was.state_of_code(code) is some(state) and from.has(state))
    and if is_made { was_marked(was, now, code, to) } else { identical(now, was) }
}

// Whether `now` is `was` with this code in this state, and nothing else changed. The allotments
// alone decide how many codes are left, and which comes next.
pub spec fn was_marked(was: Desk, now: Desk, code: Str, state: CodeState) -> Bool {
  now.id == was.id and now.holdings == was.holdings and every serial: Int {
    now.state_of(serial)
      == if serial == serial_of(code.bytes) { state } else { was.state_of(serial) }
  }
}

// Returns a code's state. It rejects what `verify` does.
pub fn Desk.state(self, code: Str) -> CodeState fails Mistake | Refusal {
  claim succeeds == (@state_of_code(code) is not none)
  claim if succeeds { result == @state_of_code(code) }

  serial = @verify(code)
  if @collected.has(serial) { :collected } else if @voided.has(serial) { :void } else { :held }
}

// A number's state, or none if this desk hasn't issued it.
pub spec fn Desk.state_of(self, serial: Int) -> CodeState? {
  if not @has_issued(serial) { return none }
  if @voided.has(serial) { :void } else if @collected.has(serial) { :collected } else { :held }
}

// The same for a code as it was typed, which has no state if it's miscopied.
pub spec fn Desk.state_of_code(self, code: Str) -> CodeState? {
  if is_code(code.bytes) { @state_of(serial_of(code.bytes)) } else { none }
}

// Like `codes.verify`, but also rejects a code that this desk hasn't issued.
pub fn Desk.verify(self, code: Str) -> Serial fails Mistake | Refusal {
  claim succeeds == (is_code(code.bytes) and @has_issued(serial_of(code.bytes)))
  claim if succeeds { result == serial_of(code.bytes) }

  serial = codes.verify(code)
  if not @has_issued(serial) { fail Refusal.not_issued }
  serial
}

// Whether a number is in one of this desk's blocks.
pub fn Desk.holds(self, serial: Int) -> Bool {
  @holdings.any(allotment => allotment.block.has(serial))
}

// Whether this very block is one of the desk's, even if it's used up.
pub spec fn Desk.has_accepted(self, block: Block) -> Bool {
  any allotment in @holdings { allotment.block == block }
}

pub fn Desk.has_issued(self, serial: Int) -> Bool { is_issued(@holdings, serial) }

// This isn't a method, since the JSON reader can't test a claim of Desk's that calls one.
fn is_issued(allotments: [Allotment], serial: Int) -> Bool {
  allotments.any(
    allotment => allotment.block.first <= serial < allotment.block.first + allotment.issued
  )
}

// How many of the desk's numbers haven't been issued.
pub spec fn Desk.unused(self) -> Int {
  @holdings.sum(allotment => allotment.block.size - allotment.issued)
}

pub fn Desk.codes_left(self) -> Int {
  claim result == @unused()

  left = @holdings.sum(allotment => i128(allotment.block.size - allotment.issued))
  Int.of(left) else panic("blocks that don't overlap have at most serial_count numbers")
}

// Returns the held codes, in the order that they were issued.
pub fn Desk.held(self) -> List<Text> {
  claim every code in result { @state_of_code(code) == :held }
  claim every serial: Int {
    if @state_of(serial) == :held {
      any code in result { serial_of(code.bytes) == serial }
    }
  }

  claim result.all_distinct(code => serial_of(code.bytes))
  claim result.size == @count_of(:held)

  @issued_serials()
    .filter(serial => not @collected.has(serial) and not @voided.has(serial))
    .map(serial => codes.encode(serial))
}

// How many of a desk's codes are in each state.
pub data Counts { held: Int, collected: Int, void: Int }

pub fn Desk.counts(self) -> Counts {
  claim result.held == @count_of(:held)
  claim result.collected == @count_of(:collected)
  claim result.void == @count_of(:void)
  claim result.held + result.collected + result.void == @issued_serials().size

  proof a_set_counts_its_members(@issued_serials(), @collected)
  proof a_set_counts_its_members(@issued_serials(), @voided)
  proof states_add_up(self, @issued_serials())

  issued = @holdings.sum(allotment => i128(allotment.issued))
  held = Int.of(issued - @collected.size - @voided.size)
    else panic("blocks that don't overlap have at most serial_count numbers")
  Counts { held, collected: @collected.size, void: @voided.size }
}

// How many of the numbers that the desk has issued are in this state.
pub spec fn Desk.count_of(self, state: CodeState) -> Int {
  @issued_serials().count(serial => @state_of(serial) == state)
}

// A desk finishes each block before it starts the next, so this is the order of issue.
fn Desk.issued_serials(self) -> List<Serial> {
  claim every serial in result { @has_issued(serial) }
  claim every serial: Serial {
    if @has_issued(serial) { result.has(serial) }
  }

  claim result.all_distinct(serial => serial)
  claim result.size == @holdings.sum(allotment => allotment.issued)

  var serials = List<Serial>()
  for at, allotment in @holdings {
    invariant every serial in serials { is_issued(@holdings[..at], serial) }
    invariant every serial: Serial {
      if is_issued(@holdings[..at], serial) { serials.has(serial) }
    }

    serials.extend(allotment.issued_serials())
  }

  serials
}

fn Allotment.issued_serials(self) -> List<Serial> {
  claim result.size == @issued and every i in 0..@issued { result[i] == @block.first + i }
  claim every serial: Serial {
    result.has(serial) == (@block.first <= serial < @block.first + @issued)
  }

  List.filled_by(@issued, offset => @block.first + offset)
}

proof fn a_set_counts_its_members(serials: [Serial], members: Set<Serial>) {
  require serials.all_distinct(serial => serial), every member in members { serials.has(member) }

  claim serials.count(serial => members.has(serial)) == members.size

  spec found = serials.filter(serial => members.has(serial))
  pigeonhole(found, serial => serial, members.keys())
  pigeonhole(members.keys(), serial => serial, found)
}

proof fn states_add_up(desk: Desk, serials: [Serial]) {
  require every serial in serials { desk.has_issued(serial) }

  spec collected = serials.count(serial => desk.collected.has(serial))
  spec void = serials.count(serial => desk.voided.has(serial))
  claim serials.count(serial => desk.state_of(serial) == :collected) == collected
  claim serials.count(serial => desk.state_of(serial) == :void) == void
  claim serials.count(serial => desk.state_of(serial) == :held) == serials.size - collected - void

  if serials.size > 0 { states_add_up(desk, serials[..serials.size - 1]) }
}
