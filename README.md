# claimtag

claimtag issues the short codes that attendants write by hand on bag tags at a festival. An office
leases blocks of numbers to the desks. Each desk then issues and verifies codes with no connection,
and records which bags have gone. No code is issued twice, and a check character catches common
copying mistakes. You can use it as a command, or as a Stet library.

## From a new office to a bag handed back
Build the command with `stet build -o claimtag`, and then run these lines:

```sh
./claimtag new-office office.json              # The office does this once.
id=$(./claimtag new-desk north.json)           # Each desk does this once, and tells the office.
slip=$(./claimtag lease office.json $id 500)   # The office leases the desk 500 codes, on a slip.
./claimtag accept north.json $slip             # The desk takes them, now or when it needs more.

./claimtag issue north.json                    # prints 222222
./claimtag verify 222222 --desk north.json     # prints valid
./claimtag collect north.json 222222           # prints 222222 collected
```

The attendant writes the code on the bag's tag, and hands the bag back when `collect` succeeds. A
second `collect` of that code is refused.

**Have one office file for a festival, and never use a copy or a backup of an office's or a desk's
file,** since it would hand out the same numbers again.

## Using the command
### Codes and slips
A code looks like `224MHA`. It has five characters for its serial number, and a check character.
They come from `23456789ACDEHJMPWXY`, which leaves out characters that look alike in handwriting.
Codes and slips may be typed in either case. An office has 2,476,099 codes to lease.

`verify` rejects a code that has one wrong character, or two that are swapped. It has three limits:
- **A character that's misread in two places can pass,** as when `422224` is read as `922229`. So
  give desks series that look nothing alike.
- Without `--desk`, it looks at the code alone, so it passes one that nobody issued. With `--desk`,
  it passes only a code that this desk issued.
- Codes come in order, so it catches mistakes, but not forgeries.

A slip is one line, such as `3fa91c07-1000-500-aef2e284`, which reads `DESK-FIRST-SIZE-CHECKSUM`. It
works only at the desk that it names, and its checksum lets it be read out over a radio. Accepting
it again changes nothing, and a desk uses its blocks in the order that it accepted them. A lease
can't be undone, and the office keeps no list of desks, so a mistyped id or size wastes the block.

### A bag's round
Each code that a desk has issued is **held**, **collected** or **void**. It's held when it's issued.
This goes on from the first example:

```sh
./claimtag issue north.json                    # prints 222237
./claimtag void north.json 222237              # prints 222237 void
./claimtag verify 222237 --desk north.json     # prints valid, void
./claimtag reopen north.json 222222            # prints 222222 held
./claimtag held north.json                     # prints 222222
```

`void` cancels a spoiled tag that has no bag, and `reopen` undoes a mistake. Only a held code can be
collected or voided, and only a collected or void one can be reopened. `verify --desk` exits with 0
in all three states, so **hand a bag back on `collect`, not `verify`.**

`held` lists the bags that are still on the shelves, in the order that their codes were issued, and
a reopened code goes back to its place. `status` prints the desk's id, how many codes it has left,
and how many are in each state.

### A series for each desk
A series is the 130,321 codes that begin with one character. Give each desk its own, and a glance at
a stub shows where the bag is:

```sh
./claimtag new-office fair.json
east=$(./claimtag new-desk east.json)
west=$(./claimtag new-desk west.json)
./claimtag accept east.json $(./claimtag lease fair.json $east 500 --series A)
./claimtag accept west.json $(./claimtag lease fair.json $west 500 --series 3)

./claimtag issue east.json                     # prints A2222A
./claimtag issue west.json                     # prints 322223
```

The character is one from the alphabet, in either case. Each block starts at the series' lowest
number that hasn't been leased. If too few are left, the lease is refused, and the message says how
many there are. Desks may share a series, and a desk may have blocks from several.

A lease without `--series` follows the last one without it. Those start in series `2` and run on
into `3`, `4` and the rest, so **a series isn't reserved.** Where the two kinds would overlap, the
later lease moves up to the first place where all of its block is free. A series' block never moves
out of its series.

### When a command fails
| Exit code | What it means |
|-|-|
| 1 | The request was refused, or the code was rejected. |
| 2 | The command line is wrong. That includes an option given twice, even with the same value. |
| 3 | The file is missing, damaged, hard-linked or busy, or it can't be written. |
| 101 | Standard output can't be written. |

A command saves its file before it prints. So a code or a block is wasted if the output can't be
written, or is a pipe that nobody reads any more, where SIGPIPE ends the command. Such a code has no
bag, but stays held until it's voided.

When saving fails in `collect`, `void` or `reopen`, the message says that the change **may have been
saved.** If it was, a second `collect` says "already collected", though the bag is still there.
After a failure or a crash, `verify --desk` shows whether the change was made.

## Looking after the files
To give a file a second name, use a symbolic link. A hard link would turn into a copy at the next
save, so every command that changes a file refuses a file with one. Don't move or hard-link a file
while a command is running on it, since that can leave a copy too.

### A busy file
Commands that change one file take turns. One that has waited 10 seconds for its turn says that the
file is busy, and exits with 3. It has changed nothing, so let the other command finish, or end it,
and try again. A command whose turn has come isn't cut short, however slow its save.

The turn is a lock on a hidden file beside the state file, whose name ends in `.saving~`. **Remove
that file only while nothing is using the state file,** not even a paused command. At any other
time, removing it can empty the state file or repeat a code, so keep cleanups of `*~` files away.

If a crash leaves a hidden file, the next command clears it, except on a disk with no locks. There
the state file stays busy until you remove the hidden one. On such a disk, whenever a command has to
wait, Stet's runtime prints its own line, which says to remove that file "if a save was cut short".
This program can't turn that line off, and the warning above still applies.

### A damaged file
Each file is saved with a checksum. If it's damaged, or edited by hand, every command that reads it
refuses it with exit code 3, and leaves it as it is. Even a change to its spaces or line endings
counts, so don't let an editor or a formatter save it. The checksum doesn't stop a forger.

Two other refusals exit with 3, but **don't replace a file unless it's called damaged.** A sound
file of the other kind is called "an office's file" or "a desk's file". One with an unknown name
under a matching checksum may be from a newer version, and the message says so.

Don't mend a damaged file, restore it from a backup or believe its counts. Replace it.

### Replacing a desk
If a desk's file is damaged or lost, make a new desk, and lease it a new block. The old desk's
unused numbers are wasted, and its records of which codes were held, collected or void are lost. Its
tags still pass a plain `verify`, but not `verify --desk`, and the new desk can't collect them.

### Replacing an office
The desks go on working, but a new office starts at 0, so it has to waste all that the old one
leased. Take these steps before anyone else leases, and throw away the slips that they print.

1. Find the last slip that the office wrote without a series, and the last one for **each series
   that was used,** even if no desk has accepted it. If you aren't sure which slip was last, use a
   number that's certainly higher in steps 3 and 4.
2. Make a new office, with `./claimtag new-office rebuilt.json`.
3. Add FIRST and SIZE on the slip without a series, and lease that many. For `3fa91c07-1000-500-…`,
   run `./claimtag lease rebuilt.json 00000000 1500`.
4. For each series, divide FIRST by 130321, add SIZE to the remainder, and lease that many from the
   series. If it has fewer left, lease all that it has. Say that the last slip in series `A` was
   `49d66b04-1043068-300-…`. Since 1043068 is 8 × 130321 + 500, the remainder is 500, and adding 300
   makes 800. So run `./claimtag lease rebuilt.json 00000000 800 --series A`.
5. Put the new office in the old one's place, with `mv rebuilt.json office.json`.

## The library
Add this folder to a project with `stet add DIR festival/claimtag`.

```stet
import festival/claimtag
import festival/claimtag/codes

fn main() {
  claimtag.create_office("office.json")
  id = claimtag.create_desk("north.json")
  claimtag.accept("north.json", claimtag.lease("office.json", id, 500))

  code = claimtag.issue("north.json")
  Console.print("{code} is number {codes.verify(code)}")  // 222222 is number 0

  _ = claimtag.collect("north.json", code)  // This fails if the bag has already gone.
  Console.print("{claimtag.read_desk("north.json").counts().held} bags are left")  // 0
}
```

Those calls open files by their paths, so in your package.stet, end the package's line with
`trusted`, and put `may edit office.json, north.json` in the limits.

A call that saves a file waits for its turn as long as you let it. To set a limit, pass `wait`, as
in `claimtag.issue("north.json", wait: 10s)`. It then fails with an `io.Error` whose reason is
`:busy`, and has changed nothing.

`claimtag.lease_in_series("office.json", id, 500, "A")` leases from a series, and so does
`office.lease_in_series(id, 500, "A")` for an `Office` that you keep. Both fail with
`offices.TooFewInSeries`, whose `left` says how many the series has. `codes.Series.of(text)` checks
a character that someone typed. An office's `leased` is where its last block without a series ends.

`claimtag.collect`, `void` and `reopen` take a desk's path and a code, and return the code in
capitals. A `Desk` has methods with the same names. They reject what the desk's `verify` does, and
fail with `desks.WrongState` if the code's state doesn't allow the change. A `Desk` shows its states
with `state(code)`, `held()` and `counts()`. After an `io.Error`, `claimtag.is_failed_save(path, e)`
says whether to warn that the change may have been saved.

`claimtag.read_desk` returns a `DeskView`, which shows the desk as it was when it was read. It has
`id`, `codes_left()`, `verify(code)`, `state(code)`, `held()`, `counts()`, `has_issued(serial)` and
`holds(serial)`, which is about the desk's blocks and not its bags. A program that issues from it,
accepts a lease into it or changes a state in it doesn't compile.

A call that can't make sense of a file fails with `claimtag.Unreadable`, whose `problem` is
`:damaged`, `:is_office`, `:is_desk` or `:newer_version`.

### In your own storage
The modules `codes`, `leases`, `offices`, `desks` and `storage` need no permissions. `storage` gives
an office or a desk as text that's protected as its file is, and reads that back or refuses it:

```stet
import festival/claimtag/offices { Office }
import festival/claimtag/storage

fn main() {
  var office = Office.new()
  granted = office.lease("49d66b04", 500)
  stored = storage.encode_office(office)  // Store this before anyone sees the slip.
  Console.print(granted.slip())

  office = storage.decode_office(stored)  // This fails if the text has been damaged.
  Console.print("{office.leased} are leased")  // 500
}
```

`encode_desk` and `decode_desk` do the same for a `Desk`. Store the text after each change, before
anyone sees the slip or the code, or gets a bag back. Keep it exactly, down to its last newline. A
refusal is a `storage.Unreadable`, with the same `problem` as for a file. Don't decode a state file
that's in use this way, since the copy would hand out its numbers again.

You can store plain JSON instead, from `json.encode`, but **plain JSON isn't protected, and damage
to it can repeat codes or hand a bag back twice.** `decode_office` and `decode_desk` read it too, so
you can switch at any time. They refuse a name in it that they don't know, but can't tell that a
number has changed.

## Earlier versions
This version opens what earlier ones saved, in a file or in your own storage.
- A file from before checksums is taken at its word, so **damage to it can still repeat codes.** It
  gets a checksum the next time that its state changes.
- At a desk from before codes had states, **all that it had issued counts as held,** even bags that
  have gone.
- An office from before series can use them straight away. Until it does, it writes the same slips
  and JSON as it used to.

Going back isn't safe. An earlier version can't open what uses a feature that it lacks: a file with
a checksum, a protected text, an office's file that has used a series, or a desk's file that has a
collected or void code. It does read plain JSON, but its `json.decode` drops what it doesn't know.
So don't let it save a desk's JSON again, which would lose the desk's records. **Don't let it lease
from an office that has used a series,** since the series' numbers could be leased again.

## What's proved, and what's tested
### Proved
The two main rules are in proved.stet. They hold for one office and any number of desks with
different ids, in any order of events, even if slips arrive late, twice or at the wrong desk.
- **No code is issued twice.** Each one verifies, and a desk accepts every slip written for it.
- **No bag is handed back twice.** A collected or void code isn't collected or voided again until
  it's reopened.

These are proved too:
- **Codes.** Each number has its own code, which verifies and gives that number back. A code is
  rejected if it has one wrong character, or any two different characters swapped, including the
  check character. A letter's two cases count as one character.
- **Slips.** A slip reads back in either case, and is refused with one wrong ASCII character.
- **An office** never leases a number twice. It puts each block where "A series for each desk" says,
  and refuses only when there's no such place. A series' codes all begin with its character.
- **A desk** issues each number of its blocks once, and refuses exactly when they're used up. It
  refuses a lease exactly when that names another desk, or overlaps a different block of its own.
  Its `verify` passes exactly the codes that it has issued.
- **Bags.** A code's state changes just as "A bag's round" says, and marking it as collected, void
  or held changes nothing else. `held` lists each held code once, and a desk's counts are exact.
- **Refusals.** A refusal leaves an office or a desk in memory as it was.
- **Damage.** A file or a protected text reads back exactly. If it has a checksum, and any one byte
  is changed or it's cut short, it's refused or still reads back exactly. A file that holds a sound
  office or desk is never called damaged, even where the other kind is wanted.
- **Files.** When a call that updates a file succeeds, it has made its change to the office or desk
  that it read, and saved that. A new one is saved empty, and `read_desk` shows what the file held.
- **The command** prints no id, slip, new code or new state but the one that was saved. It limits
  its wait for a turn to 10 seconds.

### Where the proofs stop
- They assume one office, and one live copy of each office and desk, in a file or in memory.
- They assume that no two desks draw the same id. Among 100 desks, the chance that two do is about
  one in a million. Such a pair would repeat codes only if both were given the same slip.
- They cover this version alone, so they don't show that earlier versions' files still open.
- The main rules are proved for offices and desks in memory, one step at a time, and each rule about
  files is proved for one call.
- A disk with no journal, such as a FAT memory stick, can lose a file in a power cut.

### Only tested
- A call succeeds on a healthy disk, and reads what the last one saved. One that fails does no harm
  beyond wasting its code or block, or saving a code's new state without printing it.
- Commands take turns, and the main rules hold across races, kills, power cuts and failing disks,
  and when a file is linked or moved between commands. `new-office` and `new-desk` never replace a
  file or leave half of one. The faults are simulated, and the command is also raced on a real disk.
- A command that says "busy" has changed nothing, and one whose turn has come isn't cut short.
  Wherever the disk fails, `collect`, `void` and `reopen` succeed or say "may have been saved".
- Other damage, such as a lost byte or an edit by hand, is refused too. It has about one chance in
  four billion of matching the checksum. A file of the other kind or from a newer version gets its
  own message, and plain JSON is read unless it has an unknown name.
- A slip is refused if a character is missing, or two neighbors are swapped.
- A desk uses its blocks in order, and `held` lists codes in order. The count in a refused lease is
  the largest size that would have succeeded.
- The steps for replacing an office or a desk repeat no code, and what earlier versions saved is
  read and carried on as "Earlier versions" says.
- The alphabet has at most one character from each of 11 groups that look alike, such as `5S`.
- A `DeskView` gives its desk's answers, and another project can't get a `Desk` out of it.
- The rest of the command is only tested: `accept`, `held`, `status`, `verify`, its messages, its
  exit codes, and how it reads its arguments, including `--series`.

### Checked at run time
Each time that a file is read, it's checked against its checksum and for impossible counts, and a
desk's for overlapping blocks, and for a record of a code that wasn't issued or that has two states.
Before it's changed, it's checked for hard links.
