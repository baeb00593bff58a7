// The first rule would also hold of a festival that issued nothing, so this shows that codes come
// out.
test "desks issue their own blocks, from slips that come late, twice or to the wrong desk" {
  events: List<Event> = [
    :new_desk("0000000a"),
    :lease("0000000a", 2),
    :lease("0000000b", 1),
    :lease("0000000a", 1),
    :new_desk("0000000b"),
    :accept(1, 0),  // This slip is the other desk's.
    :issue(1),
    :accept(0, 2),
    :accept(0, 0),
    :accept(1, 1),
    :issue(0),
    :issue(1),
    :accept(1, 1),  // This one is used up.
    :issue(1),
    :issue(0),
    :issue(0),
    :issue(0),
  ]

  expect codes_issued(events).map(code => codes.verify(code)) == [3, 2, 0, 1]
}

// Likewise, this shows that bags do go back.
test "a code changes state only at its own desk, and only as its state allows" {
  events: List<Event> = [
    :new_desk("0000000a"),
    :new_desk("0000000b"),
    :lease("0000000a", 2),
    :accept(0, 0),
    :collect(0, "222222"),  // It hasn't been issued yet.
    :issue(0),
    :issue(0),
    :collect(1, "222222"),
    :void(0, "222237"),
    :collect(0, "222222"),
    :collect(0, "222222"),
    :collect(0, "222237"),
    :reopen(0, "222237"),
    :collect(0, "222237"),
  ]

  expect marks_made(events).map(mark => (mark.serial, mark.to))
    == [(1, CodeState.void), (0, :collected), (1, :held), (1, :collected)]
}

test "leases with and without a series that want the same numbers give different codes" {
  events: List<Event> = [
    :new_desk("0000000a"),
    :lease_in_series("0000000a", 1, "2"),
    :lease("0000000a", 1),
    :lease_in_series("0000000a", 1, "3"),
    :accept(0, 2),
    :accept(0, 1),
    :accept(0, 0),
    :issue(0),
    :issue(0),
    :issue(0),
  ]

  expect codes_issued(events) == ["322223", "222237", "222222"]
}
