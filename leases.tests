fn lease_of(block: Block) -> Lease { Lease { desk: "3fa91c07", block } }

test "a known slip" {
  lease = lease_of(Block { first: 1000, size: 500 })
  expect lease.slip() == "3fa91c07-1000-500-aef2e284"
  expect Lease.from_slip("3FA91C07-1000-500-AEF2E284") == lease
}

test "a slip reads back as its lease" (block: Block) {
  expect Lease.from_slip(lease_of(block).slip()) == lease_of(block)
}

test "a slip with a wrong, missing or swapped character is refused" (block: Block) {
  slip = lease_of(block).slip()
  for at in 0..slip.size {
    expect Lease.from_slip("{slip[..at]}{slip[at + 1..]}") fails DamagedSlip {}
    for wrong in "0123456789abcdef-+ ".chars {
      copied = "{slip[..at]}{wrong}{slip[at + 1..]}"
      if copied != slip { expect Lease.from_slip(copied) fails DamagedSlip {} }
    }

    if at > 0 and slip[at - 1] != slip[at] {
      var swapped = copy slip.bytes
      swapped.swap(at - 1, at)
      expect Lease.from_slip(swapped.utf8_lossy()) fails DamagedSlip {}
    }
  }
}

test "impossible terms are refused, even with the right checksum" {
  terms = each("3fa91c07-0-0", "3fa91c07-2476098-2", "3fa91c07-2476099-1", "north-0-1", "")
  expect Lease.from_slip("{terms}-{crc.crc32(0, terms).hex(8)}") fails DamagedSlip {}
}

test "arbitrary text is refused" (text: Text) { expect Lease.from_slip(text) fails DamagedSlip {} }
