test "a stored office whose count was lowered is refused" {
  var office = Office.new()
  _ = office.lease_in_series("49d66b04", 500, "A")
  stored = encode_office(office)
  expect decode_office(stored) == office
  expect decode_office(stored.replace(",500,", ",100,")) fails Unreadable { problem: :damaged, .. }
}

test "a stored desk whose records were renamed is refused" {
  var office = Office.new(), desk = Desk.new("49d66b04")
  desk.accept(office.lease_in_series(desk.id, 500, "A"))
  expect desk.collect(desk.issue()) == "A2222A"
  stored = encode_desk(desk)
  expect decode_desk(stored) == desk
  expect decode_desk(stored.replace("collected", "collectee")) fails Unreadable {
    problem: :damaged,
    ..,
  }
}

test "the text is what a file holds" {
  text = "\{\n  \"crc32\": \"5325e8bc\",\n  \"state\": \{\"leased\":5003}\n}\n"
  expect encode_office(decode_office(text)) == text
  expect decode_desk(text) fails Unreadable { problem: :is_office, .. }
}

test "plain JSON that's already stored is read, unless it has an unknown name" {
  office = `{"leased":7,"usage":[7,0,0,0,0,0,0,0,500,0,0,0,0,0,0,0,0,0,0]}`
  expect json.encode(decode_office(each(office, json.pretty(office)))) == office
  expect decode_office(`{"leased":5003}`).leased == 5003
  expect decode_office(office.replace("usage", "usagd")) fails Unreadable { problem: :damaged, .. }

  desk = `{"id":"49d66b04","holdings":[{"block":{"first":0,"size":5},"issued":3}],`
    + `"collected":[2],"voided":[0]}`
  reordered = json.sort_keys(desk) else panic("it's JSON")
  for stored in [desk, reordered] { expect json.encode(decode_desk(stored)) == desk }
  for stored in [desk.replace("collected", "collectee"), desk.replace(`"size"`, `"x":1,"size"`)] {
    expect decode_desk(stored) fails Unreadable { problem: :damaged, .. }
  }
}
