fn lease_of(first: Int, size: Int) -> Lease {
  Lease { desk: "0000000a", block: Block { first, size } }
}

test "a desk uses its blocks in the order it got them, and then refuses" {
  var desk = Desk.new("0000000a")
  expect desk.issue() fails :run_out
  desk.accept(lease_of(2_476_098, 1))
  desk.accept(lease_of(0, 2))
  expect [desk.issue(), desk.issue(), desk.issue()] == ["YYYYY6", "222222", "222237"]
  expect desk.issue() fails :run_out
}

test "a used lease gives no more codes" {
  var desk = Desk.new("0000000a")
  desk.accept(lease_of(5, 1))
  _ = desk.issue()
  desk.accept(lease_of(5, 1))
  expect desk.issue() fails :run_out
}

test "a lease for another desk is refused" {
  var desk = Desk.new("0000000b")
  expect desk.accept(lease_of(0, 5)) fails :other_desk
}

test "a saved desk that could repeat a code isn't read" {
  holdings = each(
    `{"block":{"first":0,"size":5},"issued":0},{"block":{"first":4,"size":5},"issued":0}`,
    `{"block":{"first":0,"size":5},"issued":-1}`,
    `{"block":{"first":0,"size":5},"issued":6}`,
    `{"block":{"first":0,"size":5}}`,
  )

  expect json.decode_saved<Desk>(
    "\{\"id\":\"0000000a\",\"holdings\":[{holdings}]}"
  ) fails json.Error { .. }
}

// Read as empty, it could accept its old slips again.
test "a saved desk that has lost its list of blocks isn't read" {
  saved = each(`{"id":"0000000a"}`, `{"id":"0000000a","holdings":null}`)
  expect json.decode_saved<Desk>(saved) fails json.Error { .. }
}

// This is how earlier versions saved a desk that had issued 222222 and 222237, of a block of five.
const old_desk = `{"id":"0000000a","holdings":[{"block":{"first":0,"size":5},"issued":2}]}`

test "all that an earlier version's desk had issued is held" {
  desk = each(json.decode<Desk>(old_desk), json.decode_saved<Desk>(old_desk))
  expect desk.state("222222") == :held and desk.state("222237") == :held
  expect desk.state("22224D") fails Refusal.not_issued
  expect json.encode(desk) == old_desk
}

fn with_records(records: Str) -> Text { "{old_desk.trim_suffix("}")},{records}}" }

// Desks like this one are in use, so it has to go on being read.
test "a desk's records are saved with it" {
  saved = with_records(`"collected":[1],"voided":[0]`)
  var desk = json.decode_saved<Desk>(old_desk)
  _ = desk.collect("222237")
  _ = desk.void("222222")
  expect json.encode(desk) == saved
  expect json.decode_saved<Desk>(saved) == desk
}

test "a saved desk with impossible records isn't read" {
  records =
    each(`"collected":[2]`, `"voided":[2]`, `"collected":[-1]`, `"collected":[1],"voided":[1]`)

  expect json.decode_saved<Desk>(with_records(records)) fails json.Error { .. }
}

test "held codes are listed as they were issued, and a reopened one goes back to its place" {
  var desk = Desk.new("0000000a")
  expect desk.held() == []
  desk.accept(lease_of(2_476_098, 1))
  desk.accept(lease_of(0, 5))
  for _ in 0..4 { _ = desk.issue() }

  _ = desk.void("222237")
  _ = desk.collect("YYYYY6")
  expect desk.held() == ["222222", "22224D"]
  expect desk.counts() == Counts { held: 2, collected: 1, void: 1 }

  for code in ["222237", "YYYYY6"] { _ = desk.reopen(code) }
  expect desk.held() == ["YYYYY6", "222222", "222237", "22224D"]
}

test "a miscopied code changes no state" {
  var desk = json.decode_saved<Desk>(old_desk)
  expect desk.collect("222273") fails Mistake.wrong_check
  expect desk.void("22223") fails Mistake.wrong_length
  expect desk.reopen("2222B7") fails Mistake.unknown_character
  expect json.encode(desk) == old_desk
}

// The numbers are small, so that blocks often touch, overlap and repeat.
type SmallSerial = Int where 0 <= it < 12
type SmallSize = Int where 1 <= it <= 4
type Action = collect | void | reopen

// A generated number is seldom one that was issued, so `act_on_issued` picks among those.
type Step =
  | accept(SmallSerial, SmallSize)
  | issue
  | restart
  | act(Action, SmallSerial)
  | act_on_issued(Action, SmallSerial)

fn Desk.act(edit self, action: Action, code: Str) -> Text {
  match action {
    :collect => @collect(code)
    :void => @void(code)
    :reopen => @reopen(code)
  }
}

// Does the same to the desk and to `states`, which has an entry for each number that was issued.
fn act_on_both(edit desk: Desk, edit states: Map<Int, CodeState>, action: Action, serial: Serial) {
  code = codes.encode(serial)
  state = states.get(serial) else {
    expect desk.act(action, code) fails Refusal.not_issued
    return
  }

  states[serial] = match (action, state) {
    (:collect, :held) => :collected
    (:void, :held) => :void
    (:reopen, :collected | :void) => :held
    else => {
      expect desk.act(action, code) fails WrongState { state }
      return
    }
  }

  expect desk.act(action, code.lower_ascii()) == code
}

test "a desk matches a plain queue of numbers" (steps: List<Step>) {
  var desk = Desk.new("0000000a")
  var accepted = List<List<Int>>(), waiting = List<Int>(), issued = List<Int>()
  var states = Map<Int, CodeState>()
  for step in steps {
    match step {
      :accept(first, size) => {
        numbers = List.filled_by(size, offset => first + offset)
        if accepted.has(numbers) {
          desk.accept(lease_of(first, size))
        } else if numbers.any(number => waiting.has(number) or issued.has(number)) {
          expect desk.accept(lease_of(first, size)) fails :overlap
        } else {
          desk.accept(lease_of(first, size))
          waiting.extend(numbers)
          accepted.push(numbers)
        }
      }
      :issue => if waiting.is_empty() {
        expect desk.issue() fails :run_out
      } else {
        expect codes.verify(desk.issue()) == waiting[0]
        states[waiting[0]] = :held
        issued.push(waiting.remove(0))
      }
      :restart => desk = json.decode_saved<Desk>(json.encode(desk))
      :act(action, serial) => act_on_both(edit desk, edit states, action, serial)
      :act_on_issued(action, pick) => if not issued.is_empty() {
        act_on_both(edit desk, edit states, action, issued[pick % issued.size])
      }
    }

    expect desk.codes_left() == waiting.size
    for serial in 0..16 { expect desk.has_issued(serial) == issued.has(serial) }
    for serial, state in states { expect desk.state(codes.encode(serial)) == state }

    held = issued.filter(serial => states[serial] == :held)
    expect desk.held() == held.map(serial => codes.encode(serial))
    expect desk.counts() == Counts {
      held: held.size,
      collected: states.count((_, state) => state == :collected),
      void: states.count((_, state) => state == :void),
    }
  }
}
