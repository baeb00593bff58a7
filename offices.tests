test "blocks follow each other, up to the very last number" {
  var office = Office.new()
  expect office.lease("0000000a", 500).block == Block { first: 0, size: 500 }
  expect office.lease("0000000b", serial_count) fails TooFewLeft { left: 2_475_599 }
  expect office.lease("0000000b", 2_475_599).block == Block { first: 500, size: 2_475_599 }
  expect office.lease("0000000a", 1) fails TooFewLeft { left: 0 }
}
