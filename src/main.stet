// The claimtag command, which drives the library.
import cli
import io
import ./codes

// Issues and verifies claim codes for bag check desks.
type Command =
  | verify(code: Text)  // check a code for copying mistakes

Command is cli.Cli

fn main() -> u8 {
  command = cli.read<Command>("claimtag") catch e { return cli.report(e) }
  match command {
    :verify(code) => {
      _ = codes.verify(code) catch mistake {
        return io.report(1, "claimtag: rejected: {mistake.message}")
      }

      Console.print("valid")
    }
  }

  0
}
