// The claimtag command, which drives the library.
import cli
import io
import /claimtag
import /codes { Series }
import /desks
import /leases { BlockSize, DeskId, Lease }
import /offices

// Issues and verifies claim codes for bag check desks.
type Command =
  | new_office(office: cli.File)  // create the office's file
  | new_desk(desk: cli.File)      // create a desk's file, and print its id
  // lease a block, and print its slip
  | lease(office: cli.File, desk_id: DeskId, size: BlockSize, LeaseOptions)
  | accept(desk: cli.File, slip: Text)   // give a desk the block on a slip
  | issue(desk: cli.File)                // print the desk's next code
  | collect(desk: cli.File, code: Text)  // hand a bag back: a held code becomes collected
  | void(desk: cli.File, code: Text)     // cancel a spoiled tag: a held code becomes void
  | reopen(desk: cli.File, code: Text)   // undo a collect or a void: the code is held again
  | held(desk: cli.File)                 // list the held codes, in the order that they were issued
  | status(desk: cli.File)               // print a desk's id, codes left, and codes in each state
  | verify(code: Text, VerifyOptions)    // check a code for copying mistakes

data LeaseOptions {
  series: Series?,  // lease only codes that begin with this character
}

data VerifyOptions {
  desk: cli.File?,  // also require that this desk issued it, and say if it's collected or void
}

Command is cli.Cli
LeaseOptions is cli.Cli { series as "--series C" }
VerifyOptions is cli.Cli

// The exit codes. A wrong command line exits with 2.
const refused_code: u8 = 1
const file_error_code: u8 = 3

const wait = 10s

// No command waits more than 10 seconds for its turn at a file, or gives up sooner.
claim before io.update(wait: limit) { limit == 10s }
claim before io.save_new(wait: limit) { limit == 10s }

fn run(command: Command) {
  // A code, a slip, an id or a new state is printed only once the library has saved it, in the file
  // that was named.
  claim before Console.print(line) {
    match command {
      :new_desk(desk) => last claimtag.create_desk(desk.path()) returned id and line == id
      :lease(office, desk_id, size, options) => if options.series is some(series) {
        last claimtag.lease_in_series(office.path(), desk_id, size, series) returned granted
          and line == granted.slip()
      } else {
        last claimtag.lease(office.path(), desk_id, size) returned granted
          and line == granted.slip()
      }
      :issue(desk) => last claimtag.issue(desk.path()) returned code and line == code
      :collect(desk, typed) =>
        last claimtag.collect(desk.path(), typed) returned code and line == "{code} collected"
      :void(desk, typed) =>
        last claimtag.void(desk.path(), typed) returned code and line == "{code} void"
      :reopen(desk, typed) =>
        last claimtag.reopen(desk.path(), typed) returned code and line == "{code} held"
      :held(_) | :status(_) | :verify(_, _) => true
      :new_office(_) | :accept(_, _) => false
    }
  }

  claim Console.print.calls.size <= 1
  claim never uses Stdout except [Console.print]

  match command {
    :new_office(office) => claimtag.create_office(office.path(), wait)
    :new_desk(desk) => Console.print(claimtag.create_desk(desk.path(), wait))
    :lease(office, desk_id, size, options) => if options.series is some(series) {
      Console.print(claimtag.lease_in_series(office.path(), desk_id, size, series, wait).slip())
    } else {
      Console.print(claimtag.lease(office.path(), desk_id, size, wait).slip())
    }
    :accept(desk, slip) => claimtag.accept(desk.path(), Lease.from_slip(slip), wait)
    :issue(desk) => Console.print(claimtag.issue(desk.path(), wait))
    :collect(desk, code) => Console.print("{claimtag.collect(desk.path(), code, wait)} collected")
    :void(desk, code) => Console.print("{claimtag.void(desk.path(), code, wait)} void")
    :reopen(desk, code) => Console.print("{claimtag.reopen(desk.path(), code, wait)} held")
    :held(file) => {
      held = claimtag.read_desk(file.path()).held()
      if not held.is_empty() { Console.print(held.join("\n")) }
    }
    :status(file) => Console.print(status_of(claimtag.read_desk(file.path())))
    :verify(code, options) => if options.desk is some(file) {
      Console.print(verdict_for(claimtag.read_desk(file.path()).state(code)))
    } else {
      _ = codes.verify(code)
      Console.print("valid")
    }
  }
}

fn status_of(desk: claimtag.DeskView) -> Text {
  counts = desk.counts()
  """
    id: {desk.id}
    codes left: {desk.codes_left()}
    held: {counts.held}
    collected: {counts.collected}
    void: {counts.void}
    """
}

table verdict_for(state: desks.CodeState) -> Str {
  :held      => "valid"
  :collected => "valid, collected"
  :void      => "valid, void"
}

// After a failed save, a second try could say "already collected" of a bag that's still here.
fn file_error_message(command: Command, failure: io.Error) -> LogLine {
  match command {
    :collect(desk, _) | :void(desk, _) | :reopen(desk, _)
      if claimtag.is_failed_save(desk.path(), failure) =>
        "{failure}. The change may have been saved, and verify --desk shows whether it was"
    else => "{failure}"
  }
}

fn main() -> u8 {
  command = cli.read<Command>("claimtag", reject_repeats: true) catch e { return cli.report(e) }
  run(command) catch e {
    return match e {
      codes.Mistake(mistake) => io.report(refused_code, "claimtag: rejected: {mistake.message}")
      desks.Refusal(refusal) => io.report(refused_code, "claimtag: {refusal.message}")
      desks.WrongState(reason) => io.report(refused_code, "claimtag: {reason}")
      leases.DamagedSlip(reason) => io.report(refused_code, "claimtag: {reason}")
      offices.TooFewLeft(reason) => io.report(refused_code, "claimtag: {reason}")
      offices.TooFewInSeries(reason) => io.report(refused_code, "claimtag: {reason}")
      claimtag.Unreadable(reason) => io.report(file_error_code, "claimtag: {reason}")
      claimtag.HardLinked(reason) => io.report(file_error_code, "claimtag: {reason}")
      io.Error(reason) =>
        io.report(file_error_code, "claimtag: {file_error_message(command, reason)}")
    }
  }

  0
}
