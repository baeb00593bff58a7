# claimtag

A library that issues short, handwritten claim codes, and a small command that drives it. An office
leases blocks of serial numbers to desks, which then issue and verify codes with no connection.

A code looks like `224MHA`: five characters for its serial number, and a check character. They come
from `23456789ACDEHJMPWXY`, which leaves out characters that look alike in handwriting. An office
has 2,476,099 codes to lease. They come in order, so they catch mistakes, but not forgeries.

## The command
`stet build -o claimtag` builds it.

```sh
./claimtag new-office office.json              # at the office, once
id=$(./claimtag new-desk north.json)           # at each desk, once; tell the office the id
slip=$(./claimtag lease office.json $id 500)   # at the office; send the desk the slip
./claimtag accept north.json $slip             # at the desk, now or whenever it needs more

./claimtag issue north.json                    # 222222
./claimtag issue north.json                    # 222237
./claimtag verify 222237                       # valid, at any desk
./claimtag verify 222237 --desk north.json     # valid, and this desk issued it
./claimtag verify 222273                       # rejected: its check character doesn't match
./claimtag status north.json                   # the desk's id, and "codes left: 498"
```

A slip is one line, such as `3fa91c07-1000-500-aef2e284`. It works only at the desk that it names,
and has its own checksum, so it can be read out over a radio.

The exit code is 1 for a refusal or a rejected code, 2 for a wrong command line, and 3 for a file
that's missing, damaged or can't be written.

**Have one office file for a festival, and never use a copy or a backup of a state file,** since it
would hand out the same numbers again. If a desk's file is lost, make a new desk and lease it a new
block. The old tags still pass a plain `verify`.

## The library
Add this folder to a project with `stet add DIR festival/claimtag`.

```stet
import festival/claimtag
import festival/claimtag/codes

fn main() {
  claimtag.create_office("office.json")
  id = claimtag.create_desk("north.json")
  claimtag.accept("north.json", claimtag.lease("office.json", id, 500))

  code = claimtag.issue("north.json")
  Console.print("{code} is number {codes.verify(code)}")  // 222222 is number 0
}
```

Those calls open files by their paths, so in your package.stet, end the package's line with
`trusted`, and put `may edit office.json, north.json` in the limits. The modules `codes`, `leases`,
`offices` and `desks` need no permissions. If you use them alone, save an `Office` or a `Desk` (as
JSON) after each change, before anyone sees the slip or the code.

## What's proved, and what's tested
Proved:
- Each serial number has its own code, which verifies and gives that number back.
- A code with one wrong character is rejected. So is one with any two different characters swapped,
  neighbors or not, including the check character. A letter's two cases count as one character.
- An office never leases a number twice, and refuses only when too few are left.
- A desk never issues a number twice, issues only from the leases that it has accepted, and refuses
  exactly when those are used up. It accepts no lease that names another desk.
- A desk's own verification passes exactly the codes that it has issued.

Those are about an office or a desk in memory. Between runs and machines, it's proved only that the
library returns a code or a lease after an update of the file has succeeded. The rest is tested:
- No code or block comes out twice across restarts, simultaneous commands, kills, power cuts and
  failing disks. Those are simulated, and the built command is also raced on a real disk.
- A slip carries its lease unchanged, and a miscopied one is refused.
- The count of codes left, and the command's output and exit codes.

Each time that a desk's file is read, it's checked for overlapping blocks and impossible counts. An
edit that leaves a file plausible, such as a lower count, isn't noticed.
