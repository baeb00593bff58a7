test "blocks follow each other, up to the very last number" {
  var office = Office.new()
  expect office.lease("0000000a", 500).block == Block { first: 0, size: 500 }
  expect office.lease("0000000b", serial_count) fails TooFewLeft { left: 2_475_599 }
  expect office.lease("0000000b", 2_475_599).block == Block { first: 500, size: 2_475_599 }
  expect office.lease("0000000a", 1) fails TooFewLeft { left: 0 }
}

fn Office.first_of(edit self, size: BlockSize) -> Int { @lease("0000000a", size).block.first }

fn Office.first_in(edit self, series: Series, size: BlockSize) -> Int {
  @lease_in_series("0000000a", size, series).block.first
}

test "each series goes on from its own last block, and so do leases without one" {
  var office = Office.new()
  expect office.first_of(5003) == 0
  expect office.first_in("A", 500) == 1_042_568
  expect office.first_in("3", 200) == 130_321
  expect office.first_in("a", 300) == 1_043_068
  expect office.first_of(20) == 5003
}

test "a series gives its very last number, and none of the next one's" {
  var office = Office.new()
  series: Series = each("2", "3", "Y")
  expect office.first_in(series, 130_322) fails TooFewInSeries { left: 130_321 }
  expect office.first_in(series, 200) == series_start(series)
  expect office.first_in(series, 130_122) fails TooFewInSeries { left: 130_121 }
  expect office.first_in(series, 130_121) == series_start(series) + 200
  expect office.first_in(series, 1) fails TooFewInSeries { left: 0 }
}

test "a series steps over the numbers that were leased without one" {
  var office = Office { leased: 130_400 }
  expect office.first_in("2", 1) fails TooFewInSeries { left: 0 }
  expect office.first_in("3", 130_321) fails TooFewInSeries { left: 130_242 }
  expect office.first_in("3", 100) == 130_400
}

test "series 2 and leases without a series take turns at the lowest numbers" {
  var office = Office.new()
  expect office.first_in("2", 500) == 0
  expect office.first_of(20) == 500
  expect office.first_in("2", 500) == 520
  expect office.first_of(20) == 1020
}

test "a block without a series may end just where a series' block starts" {
  var office = Office { leased: 130_000 }
  expect office.first_in("3", 200) == 130_321
  expect office.first_of(321) == 130_000
  expect office.first_of(1) == 130_521
}

test "a block that would overlap a series' moves up, and leaves the gap to its own series" {
  var office = Office { leased: 5003 }
  expect office.first_in("4", 200) == 260_642
  expect office.first_of(255_640) == 260_842
  expect office.first_of(1) == 516_482
  expect office.first_in("2", 1) == 5003
  expect office.first_in("3", 1) == 130_321
  expect office.first_in("4", 1) fails TooFewInSeries { left: 0 }
}

test "a refusal gives the largest block that fits, even if that isn't the last" {
  var office = Office.new()
  expect office.first_in("X", 1) == 2_215_457
  expect office.first_of(2_215_458) fails TooFewLeft { left: 2_215_457 }
  expect office.first_of(2_215_457) == 0
  expect office.first_of(260_642) fails TooFewLeft { left: 260_641 }
}

test "an office's JSON is as it was until a series is used" {
  var office = json.decode_saved<Office>(`{"leased":5003}`)
  _ = office.first_of(20)
  expect office.first_in("A", 130_322) fails TooFewInSeries { .. }
  expect json.encode(office) == `{"leased":5023}`

  _ = office.first_in("3", 200)
  expect json.encode(office)
    == `{"leased":5023,"usage":[5023,200,0,0,0,0,0,0,0,0,0,0,0,0,0,0,0,0,0]}`
}

test "an office with impossible counts isn't read" {
  zeros = ",0".repeat(17)
  expect json.decode_saved<Office>("\{\"leased\":5,\"usage\":[5,0{zeros}]}").leased == 5
  usage = each("4,0", "5,-1", "5,130322", "5", "5,0,0")
  expect json.decode_saved<Office>("\{\"leased\":5,\"usage\":[{usage}{zeros}]}") fails json.Error {
    ..,
  }
}

// A slow office that keeps every block. It puts each after the last one of its series, or the last
// one without a series, and moves it up only while it overlaps another.
type Model { blocks: List<Block> = [], next: Map<Text, Int> = Map() }

fn Model.place(self, series: Series?, size: Int) -> Int? {
  start = if series is some(name) { series_start(name) } else { 0 }
  end = if series is none { 2_476_099 } else { start + 130_321 }
  var first = @next.get(series else "") else start
  while @blocks.first_where(b => b.first < first + size and first < b.first + b.size) is some(b) {
    first = b.first + b.size
  }

  if first + size <= end { first } else { none }
}

// Sizes are near a whole number of series, since that's where blocks meet.
type Few = Int where 0 <= it <= 3
data Request { series: Few?, is_high: Bool, whole: Few, more: Few, less: Few }

test "an office leases what a slow model does" (requests: List<Request>) {
  var office = Office.new(), model = Model {}
  for request in requests {
    names: List<Series> = if request.is_high { ["A", "W", "X", "Y"] } else { ["2", "3", "4", "6"] }
    series = request.series.map(at => names[at])
    whole = if series is none { request.whole } else { request.whole / 3 }
    size = max(whole * series_size + request.more - request.less, 1)

    granted = (if series is some(name) {
      office.lease_in_series("0000000a", size, name)
    } else {
      office.lease("0000000a", size)
    }) catch e {
      left = match e {
        TooFewLeft(refusal) => refusal.left
        TooFewInSeries(refusal) => refusal.left
      }

      expect left < size and model.place(series, left + 1) is none
      expect left == 0 or model.place(series, left) is not none
      continue
    }

    expect granted.block.first == model.place(series, size) and granted.block.size == size
    model.blocks.push(granted.block)
    model.next[series else ""] = granted.block.first + size
    office = json.decode_saved<Office>(json.encode(office))
  }
}
