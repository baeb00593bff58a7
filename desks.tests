fn lease_of(first: Int, size: Int) -> Lease {
  Lease { desk: "0000000a", block: Block { first, size } }
}

test "a desk uses its blocks in the order it got them, and then refuses" {
  var desk = Desk.new("0000000a")
  expect desk.issue() fails :run_out
  desk.accept(lease_of(2_476_098, 1))
  desk.accept(lease_of(0, 2))
  expect [desk.issue(), desk.issue(), desk.issue()] == ["YYYYY6", "222222", "222237"]
  expect desk.issue() fails :run_out
}

test "a used lease gives no more codes" {
  var desk = Desk.new("0000000a")
  desk.accept(lease_of(5, 1))
  _ = desk.issue()
  desk.accept(lease_of(5, 1))
  expect desk.issue() fails :run_out
}

test "a lease for another desk is refused" {
  var desk = Desk.new("0000000b")
  expect desk.accept(lease_of(0, 5)) fails :other_desk
}

test "a saved desk that could repeat a code isn't read" {
  holdings = each(
    `{"block":{"first":0,"size":5},"issued":0},{"block":{"first":4,"size":5},"issued":0}`,
    `{"block":{"first":0,"size":5},"issued":-1}`,
    `{"block":{"first":0,"size":5},"issued":6}`,
    `{"block":{"first":0,"size":5}}`,
  )

  expect json.decode_saved<Desk>(
    "\{\"id\":\"0000000a\",\"holdings\":[{holdings}]}"
  ) fails json.Error { .. }
}

// Read as empty, it could accept its old slips again.
test "a saved desk that has lost its list of blocks isn't read" {
  saved = each(`{"id":"0000000a"}`, `{"id":"0000000a","holdings":null}`)
  expect json.decode_saved<Desk>(saved) fails json.Error { .. }
}

// The numbers are small, so that blocks often touch, overlap and repeat.
type SmallSerial = Int where 0 <= it < 12
type SmallSize = Int where 1 <= it <= 4
type Step = accept(SmallSerial, SmallSize) | issue | restart

test "a desk matches a plain queue of numbers" (steps: List<Step>) {
  var desk = Desk.new("0000000a")
  var accepted = List<List<Int>>(), waiting = List<Int>(), issued = List<Int>()
  for step in steps {
    match step {
      :accept(first, size) => {
        numbers = List.filled_by(size, offset => first + offset)
        if accepted.has(numbers) {
          desk.accept(lease_of(first, size))
        } else if numbers.any(number => waiting.has(number) or issued.has(number)) {
          expect desk.accept(lease_of(first, size)) fails :overlap
        } else {
          desk.accept(lease_of(first, size))
          waiting.extend(numbers)
          accepted.push(numbers)
        }
      }
      :issue => if waiting.is_empty() {
        expect desk.issue() fails :run_out
      } else {
        expect codes.verify(desk.issue()) == waiting[0]
        issued.push(waiting.remove(0))
      }
      :restart => desk = json.decode_saved<Desk>(json.encode(desk))
    }

    expect desk.codes_left() == waiting.size
    for serial in 0..16 { expect desk.has_issued(serial) == issued.has(serial) }
  }
}
