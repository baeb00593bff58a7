// The main rules, stated whole: the desks that one office leases to never issue a code twice, and
// never hand a bag back twice.
//
// This file is only here for its proofs. It calls the real office, slips and desks, in any order.

import ./codes { Series, is_code, serial_of }
import ./desks { CodeState, Desk }
import ./leases { Block, BlockSize, DeskId, Lease }
import ./offices { Office }

// Desks and slips are numbered in the order that they were made. Any slip may be taken to any desk,
// early, late, again or never. A restart isn't here, since a saved state reads back unchanged.
pub type Event =
  | new_desk(id: DeskId)
  | lease(id: DeskId, size: BlockSize)
  | lease_in_series(id: DeskId, size: BlockSize, series: Series)
  | accept(desk: Size, slip: Size)
  | issue(desk: Size)
  | collect(desk: Size, code: Text)
  | void(desk: Size, code: Text)
  | reopen(desk: Size, code: Text)

// A collect, a void or a reopen that succeeded, with its code's number and new state.
pub data Mark { serial: Int, to: CodeState }

// Returns every code that any desk issues. An event that's refused doesn't stop the others.
pub fn codes_issued(events: [Event]) -> List<Text> {
  claim every j in 0..result.size {
    every i in 0..j { result[i] != result[j] }
  }

  claim every code in result { is_code(code.bytes) }

  run(events).issued
}

// Returns every mark that's made at any desk, in order.
pub fn marks_made(events: [Event]) -> List<Mark> {
  // Once a code is collected or void, it's neither collected nor voided until it's been reopened.
  claim closes_once(result)

  run(events).marks
}

spec fn closes_once(marks: [Mark]) -> Bool {
  every j in 0..marks.size {
    every i in 0..j {
      if marks[i].serial == marks[j].serial and marks[i].to != :held and marks[j].to != :held {
        any k in i + 1..j { marks[k].serial == marks[i].serial and marks[k].to == :held }
      }
    }
  }
}

fn run(events: [Event]) -> Festival {
  var festival = Festival { office: Office.new(), leases: [], desks: [], issued: [], marks: [] }
  for event in events {
    match event {
      :new_desk(id) => festival.new_desk(id)
      :lease(id, size) => festival.lease(id, size)
      :lease_in_series(id, size, series) => festival.lease_in_series(id, size, series)
      :accept(desk, slip) => if desk < festival.desks.size and slip < festival.leases.size {
        festival.accept(desk, slip)
      }
      :issue(desk) => if desk < festival.desks.size { festival.issue(desk) }
      :collect(desk, code) => if desk < festival.desks.size {
        festival.mark(desk, code, :collected)
      }
      :void(desk, code) => if desk < festival.desks.size { festival.mark(desk, code, :void) }
      :reopen(desk, code) => if desk < festival.desks.size { festival.mark(desk, code, :held) }
    }
  }

  festival
}

type Festival {
  office: Office,
  leases: List<Lease>,
  desks: List<Desk>,
  issued: List<Text>,
  marks: List<Mark>,
}
  // The office has counted every lease, and no two of them share a number.
  claim every lease in @leases {
    every serial: Int {
      if lease.block.has(serial) { @office.has_leased(serial) }
    }
  }
  claim are_apart(@leases)

  // Each desk has its own id, and only blocks that were leased to that id.
  claim have_own_ids(@desks)
  claim every desk in @desks { has_only_its_leases(desk, @leases) }

  // Each code is valid, is remembered by a desk, and has come out once.
  claim every code in @issued { is_code(code.bytes) }
  claim every code in @issued {
    any desk in @desks { desk.has_issued(serial_of(code.bytes)) }
  }
  claim every j in 0..@issued.size {
    every i in 0..j { serial_of(@issued[i].bytes) != serial_of(@issued[j].bytes) }
  }

  // A desk remembers each code that was collected or voided, until it's reopened.
  claim closes_once(@marks)
  claim every i in 0..@marks.size {
    @marks[i].to == :held
      or is_reopened(@marks, i)
      or any desk in @desks { desk.state_of(@marks[i].serial) == @marks[i].to }
  }

spec fn is_reopened(marks: [Mark], at: Int) -> Bool {
  0 <= at < marks.size
    and any k in at + 1..marks.size { marks[k].serial == marks[at].serial and marks[k].to == :held }
}

spec fn are_apart(granted: [Lease]) -> Bool {
  every j in 0..granted.size {
    every i in 0..j { not granted[i].block.overlaps(granted[j].block) }
  }
}

spec fn have_own_ids(all: [Desk]) -> Bool {
  every j in 0..all.size {
    every i in 0..j { all[i].id != all[j].id }
  }
}

spec fn has_only_its_leases(desk: Desk, granted: [Lease]) -> Bool {
  every block: Block {
    if desk.has_accepted(block) {
      any lease in granted { lease.desk == desk.id and lease.block == block }
    }
  }
}

// The rules assume that no two desks draw the same id, so a second desk with one is left out.
fn Festival.new_desk(edit self, id: DeskId) {
  if @desks.all(desk => desk.id != id) { @desks.push(Desk.new(id)) }
}

fn Festival.lease(edit self, id: DeskId, size: BlockSize) {
  granted = @office.lease(id, size) catch _ { return }
  @leases.push(granted)
}

fn Festival.lease_in_series(edit self, id: DeskId, size: BlockSize, series: Series) {
  granted = @office.lease_in_series(id, size, series) catch _ { return }
  @leases.push(granted)
}

fn Festival.accept(edit self, desk: Size, slip: Size) {
  require desk < @desks.size, slip < @leases.size

  // A desk never turns down a slip that its office wrote for it.
  claim if @leases[slip].desk == @desks[desk].id { @desks[desk].has_accepted(@leases[slip].block) }

  proof leases.a_slip_reads_back(@leases[slip])
  granted = Lease.from_slip(@leases[slip].slip()) catch _ { return }
  proof a_lease_is_new_or_repeated(@desks[desk], @leases, slip)
  @desks[desk].accept(granted) catch _ { return }
}

fn Festival.issue(edit self, desk: Size) {
  require desk < @desks.size

  spec before = @desks
  code = @desks[desk].issue() catch _ { return }

  // This desk hadn't issued the number, and no other desk could have.
  spec serial = serial_of(code.bytes)
  proof no_other_desk_has_issued(before, @leases, desk, serial)

  prove every earlier in @issued { serial_of(earlier.bytes) != serial }
  @issued.push(code)
}

fn Festival.mark(edit self, desk: Size, code: Str, to: CodeState) {
  require desk < @desks.size

  spec before = @desks
  _ = match to {
    :collected => @desks[desk].collect(code) catch _ { return }
    :void => @desks[desk].void(code) catch _ { return }
    :held => @desks[desk].reopen(code) catch _ { return }
  }

  serial = codes.verify(code) catch _ { panic("the desk has verified the code") }

  // No other desk has a state for this number.
  proof no_other_desk_has_issued(before, @leases, desk, serial)

  @marks.push(Mark { serial, to })
}

proof fn no_other_desk_has_issued(all: [Desk], granted: [Lease], at: Size, serial: Int) {
  require are_apart(granted), have_own_ids(all)
  require every desk in all { has_only_its_leases(desk, granted) }
  require at < all.size, 0 <= serial < codes.serial_count, all[at].holds(serial)

  claim every other in 0..all.size {
    if other != at { not all[other].has_issued(serial) }
  }
}

proof fn a_lease_is_new_or_repeated(desk: Desk, granted: [Lease], at: Size) {
  require are_apart(granted), has_only_its_leases(desk, granted), at < granted.size

  claim every serial: Int {
    if granted[at].block.has(serial) and desk.holds(serial) { desk.has_accepted(granted[at].block) }
  }
}
