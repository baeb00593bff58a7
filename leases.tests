// Every desk id is some 32 bits in hex.
fn lease_of(id: u32, block: Block) -> Lease { Lease { desk: id.hex(8), block } }

test "a known slip" {
  lease = lease_of(0x3fa9_1c07, Block { first: 1000, size: 500 })
  expect lease.slip() == "3fa91c07-1000-500-aef2e284"
  expect Lease.from_slip("3FA91C07-1000-500-AEF2E284") == lease
}

test "a slip reads back as its lease" (id: u32, block: Block) {
  lease = lease_of(id, block)
  expect Lease.from_slip(lease.slip()) == lease
  expect Lease.from_slip(lease.slip().upper_ascii()) == lease
}

test "a slip reads back if its id looks like a number, or its block is at a limit" {
  (first, size) = each((0, 1), (0, 2_476_099), (2_476_098, 1))
  lease = lease_of(each(0, 0x1234_5678, 0x1e00_0005, 0xffff_ffff), Block { first, size })
  expect Lease.from_slip(lease.slip()) == lease
}

test "a slip with a wrong, missing or swapped character is refused" (id: u32, block: Block) {
  slip = lease_of(id, block).slip()
  for at in 0..slip.size {
    expect Lease.from_slip("{slip[..at]}{slip[at + 1..]}") fails DamagedSlip {}
    for wrong in "0123456789abcdef-+ ".chars {
      copied = "{slip[..at]}{wrong}{slip[at + 1..]}"
      if copied != slip { expect Lease.from_slip(copied) fails DamagedSlip {} }
    }

    if at > 0 and slip[at - 1] != slip[at] {
      var swapped = copy slip.bytes
      swapped.swap(at - 1, at)
      expect Lease.from_slip(swapped.utf8_lossy()) fails DamagedSlip {}
    }
  }
}

test "impossible terms are refused, even with the right checksum" {
  terms = each("3fa91c07-0-0", "3fa91c07-2476098-2", "3fa91c07-2476099-1", "north-0-1", "")
  expect Lease.from_slip("{terms}-{crc.crc32(0, terms).hex(8)}") fails DamagedSlip {}
}

test "arbitrary text is refused" (text: Text) { expect Lease.from_slip(text) fails DamagedSlip {} }
