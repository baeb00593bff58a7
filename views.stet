// Reads a desk's file without changing it, which needs no turn.

part of claimtag

// A desk as it was when its file was read, for looking only. It mustn't give out its Desk, even as
// JSON, since a code that came from that copy wouldn't be saved, and would come out again.
pub type DeskView { pub readonly id: DeskId, desk: Desk }

pub fn read_desk(path: Path) -> DeskView fails Unreadable | io.Error uses files.read {
  claim if succeeds {
    last io.read(path) returned stored
      and stands_for(stored, result.desk)
      and result.id == result.desk.id
  }

  desk = decode<Desk>(path, io.read(path))
  DeskView { id: desk.id, desk }
}

pub fn DeskView.codes_left(self) -> Int { @desk.codes_left() }

// Like `codes.verify`, but also rejects a code that this desk hasn't issued.
pub fn DeskView.verify(self, code: Str) -> Serial fails Mistake | desks.Refusal {
  @desk.verify(code)
}

// Returns a code's state. It rejects what `verify` does.
pub fn DeskView.state(self, code: Str) -> CodeState fails Mistake | desks.Refusal {
  @desk.state(code)
}

// Returns the held codes, in the order that they were issued.
pub fn DeskView.held(self) -> List<Text> { @desk.held() }

pub fn DeskView.counts(self) -> Counts { @desk.counts() }

pub fn DeskView.has_issued(self, serial: Int) -> Bool { @desk.has_issued(serial) }

// Whether a number is in one of this desk's blocks.
pub fn DeskView.holds(self, serial: Int) -> Bool { @desk.holds(serial) }
