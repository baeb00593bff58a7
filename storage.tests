test "a stored office whose count was lowered is refused" {
  var office = Office.new()
  _ = office.lease_in_series("49d66b04", 500, "A")
  stored = encode_office(office)
  expect decode_office(stored) == office
  expect decode_office(stored.replace(",500,", ",100,")) fails
}

test "a stored desk whose records were renamed is refused" {
  var office = Office.new(), desk = Desk.new("49d66b04")
  desk.accept(office.lease_in_series(desk.id, 500, "A"))
  expect desk.collect(desk.issue()) == "A2222A"
  stored = encode_desk(desk)
  expect decode_desk(stored) == desk
  expect decode_desk(stored.replace("collected", "collectee")) fails
}
