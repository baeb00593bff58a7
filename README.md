# claimtag

A library that issues short, handwritten claim codes, and a small command that drives it. An office
leases blocks of serial numbers to desks, which then issue and verify codes with no connection, and
record which bags have gone.

A code looks like `224MHA`: five characters for its serial number, and a check character. They come
from `23456789ACDEHJMPWXY`, which leaves out characters that look alike in handwriting. An office
has 2,476,099 codes to lease. They come in order, so they catch mistakes, but not forgeries. A plain
`verify` looks at the code alone, so it passes one that nobody issued. A letter's two cases are one
character.

## The command
`stet build -o claimtag` builds it.

```sh
./claimtag new-office office.json              # at the office, once
id=$(./claimtag new-desk north.json)           # at each desk, once; tell the office the id
slip=$(./claimtag lease office.json $id 500)   # at the office; send the desk the slip
./claimtag accept north.json $slip             # at the desk, now or whenever it needs more

./claimtag issue north.json                    # 222222
./claimtag issue north.json                    # 222237
./claimtag verify 222237                       # valid, at any desk
./claimtag verify 222237 --desk north.json     # valid, and this desk issued it
./claimtag verify 222273                       # rejected: its check character doesn't match
./claimtag status north.json                   # the desk's id, "codes left: 498", and its counts
```

A slip is one line, such as `3fa91c07-1000-500-aef2e284`. It works only at the desk that it names,
and has its own checksum, so it can be read out over a radio. A lease can't be undone, and the
office keeps no list of desks, so a lease with a mistyped id or size wastes its block.

The exit code is 1 for a refusal or a rejected code, 2 for a wrong command line, and 3 for a file
that's missing, damaged, hard-linked, busy or can't be written. An option that's given twice is a
wrong command line, even with the same value. When standard output can't be written, the exit code
is 101, and the code or block is wasted. It's wasted too if the output is a pipe that nobody reads
any more, where the command is ended by SIGPIPE.

**Have one office file for a festival, and never use a copy or a backup of a state file,** since it
would hand out the same numbers again. If a desk's file is lost, make a new desk and lease it a new
block. The old tags still pass a plain `verify`.

To give a state file a second name, use a symbolic link. A hard link would turn into a copy at the
next save, so every command that changes a file refuses a file with one. Don't move or hard-link a
file while a command is running on it, since that can leave a copy too.

### A busy file
Commands that change one file take turns. One that has waited 10 seconds for its turn says that the
file is busy, and exits with 3. It has changed nothing, so let the other command finish, or end it,
and try again. A command whose turn has come isn't cut short, however slow its save.

The turn is a lock on a hidden file beside the state file, whose name ends in `.saving~`. **Remove
that file only while nothing is using the state file,** not even a paused command. At any other
time, removing it can empty the state file or repeat a code, so keep cleanups of `*~` files away.
If a crash leaves one, the next command clears it, except on a disk with no locks. There the file
stays busy until you remove it, and Stet's runtime prints a line about that whenever a command has
to wait. The warning applies there too.

### A series for each desk
A series is the 130,321 codes that begin with one character. Give each desk its own, and a glance at
a stub shows where the bag is:

```sh
./claimtag new-office fair.json
north=$(./claimtag new-desk fair-north.json)
south=$(./claimtag new-desk fair-south.json)
./claimtag accept fair-north.json $(./claimtag lease fair.json $north 500 --series A)
./claimtag accept fair-south.json $(./claimtag lease fair.json $south 500 --series 3)

./claimtag issue fair-north.json               # A2222A
./claimtag issue fair-south.json               # 322223
./claimtag lease fair.json $north 300 --series a   # a top-up, whose codes begin with A too
```

The character is one from the alphabet, in either case. A series' first block starts at its first
number, and each later one follows the last. If too few are left, the lease is refused, and the
message says how many there are. Desks may share a series, and a desk may have blocks from several.

A lease without `--series` follows the last one without it. Those start in series `2` and run on
into `3`, `4` and the rest, so **a series isn't reserved.** Where the two kinds would overlap, the
later lease moves up to the first place where its block is free. A series' block never moves out of
its series.

An office from an earlier version can use series straight away. Once it has, an earlier version
can't open its file.

### A bag's round
Each code that a desk has issued is **held**, **collected** or **void**. It's held when it's issued.
This goes on from the example above:

```sh
./claimtag issue north.json                    # 22224D, which is written on a bag's tag
./claimtag verify 22224d --desk north.json     # valid
./claimtag collect north.json 22224d           # 22224D collected, so hand the bag back
./claimtag collect north.json 22224d           # refused: that code is already collected
./claimtag verify 22224d --desk north.json     # valid, collected

./claimtag void north.json 222237              # 222237 void, for a spoiled tag with no bag
./claimtag collect north.json 222222           # 222222 collected, but that was a mistake
./claimtag reopen north.json 222222            # 222222 held

./claimtag status north.json                   # ends with "held: 1", "collected: 1" and "void: 1"
./claimtag held north.json                     # 222222, the one bag on the shelves at closing
```

Only a held code can be collected or voided, and only a collected or void one can be reopened.
`held` lists codes in the order that they were issued, and a reopened one goes back to its place.
`verify --desk` exits with 0 in all three states, so **hand a bag back on `collect`, not `verify`.**

A code whose output was lost has no bag, but stays held until it's voided. A change of state is
saved before it's printed, so after a crash or a failure, `verify --desk` shows whether it was made.
When saving fails in `collect`, `void` or `reopen`, the message says that the change **may have been
saved.** If it was, a second `collect` says "already collected", though the bag is still there.

A desk from an earlier version still opens, from a file or from your own storage, and **all that it
had issued counts as held,** even bags that have gone. An earlier version can't open a desk's file
that has a collected or void code.

### A damaged file
Each file is saved with a checksum. If it's damaged, or edited by hand, every command that reads it
refuses it with exit code 3, and leaves it as it is. Even a change to its spaces or line endings
counts, so don't let an editor or a formatter save it. The checksum doesn't stop a forger.

Two other refusals exit with 3, but **don't replace a file unless it's called damaged.** A sound
file of the other kind is called "an office's file" or "a desk's file". One with an unknown name
under a matching checksum may be from a newer version, and the message says so.

A file from an earlier version has no checksum, so it's taken at its word, and **damage to it can
still repeat codes.** It gets a checksum the next time that its state changes, and after that an
earlier version can't open it.

Don't mend a damaged file, restore it from a backup or believe its counts. Replace it:
- **A desk's file.** Make a new desk, and lease it a new block. The old desk's unused numbers are
  wasted. Its tags still pass a plain `verify`, but not `verify --desk`. A replaced desk file loses
  its records of which codes were held, collected or void, and the new desk can't collect old tags.
- **The office's file.** The desks go on working, but a new office starts at 0, so it has to skip
  all that the old one leased. A slip reads `DESK-FIRST-SIZE-CHECKSUM`. Add FIRST and SIZE on the
  last slip that the office wrote without a series, even if no desk has accepted it, and waste that
  many first. Then **do the same for each series that was used:** take its last slip, and add SIZE
  to the remainder of FIRST divided by 130321. If the series has fewer left, waste all that it has.
  If you aren't sure which slip was last, choose a number that's certainly higher. Do all this
  before anyone else leases:

```sh
./claimtag new-office rebuilt.json
./claimtag lease rebuilt.json 00000000 1500   # after 3fa91c07-1000-500-…; throw this slip away
./claimtag lease rebuilt.json 00000000 800 --series A   # after 49d66b04-1043068-300-…
mv rebuilt.json office.json
```

## The library
Add this folder to a project with `stet add DIR festival/claimtag`.

```stet
import festival/claimtag
import festival/claimtag/codes

fn main() {
  claimtag.create_office("office.json")
  id = claimtag.create_desk("north.json")
  claimtag.accept("north.json", claimtag.lease("office.json", id, 500))

  code = claimtag.issue("north.json")
  Console.print("{code} is number {codes.verify(code)}")  // 222222 is number 0

  _ = claimtag.collect("north.json", code)  // This fails if the bag has already gone.
  Console.print("{claimtag.read_desk("north.json").counts().held} bags are left")  // 0
}
```

Those calls open files by their paths, so in your package.stet, end the package's line with
`trusted`, and put `may edit office.json, north.json` in the limits.

A call that saves a file waits for its turn as long as you let it. To set a limit, pass `wait`, as
in `claimtag.issue("north.json", wait: 10s)`. It then fails with an `io.Error` whose reason is
`:busy`, and has changed nothing.

`claimtag.lease_in_series("office.json", id, 500, "A")` leases from a series, and so does
`office.lease_in_series(id, 500, "A")` for an `Office` that you keep. Both fail with
`offices.TooFewInSeries`, whose `left` says how many the series has. `codes.Series.of(text)` checks
a character that someone typed. An office's `leased` is where its last block without a series ends.

`claimtag.collect`, `void` and `reopen` take a desk's path and a code, and return the code in
capitals. A `Desk` has methods with the same names. They reject what the desk's `verify` does, and
fail with `desks.WrongState` if the code's state doesn't allow the change. A `Desk` shows its states
with `state(code)`, `held()` and `counts()`. After an `io.Error`, `claimtag.is_failed_save(path, e)`
says whether to warn that the change may have been saved.

`claimtag.read_desk` returns a `DeskView`, which shows the desk as it was when it was read. It has
`id`, `codes_left()`, `verify(code)`, `state(code)`, `held()`, `counts()`, `has_issued(serial)` and
`holds(serial)`, which is about the desk's blocks and not its bags. A program that issues from it,
accepts a lease into it or changes a state in it doesn't compile.

A call that can't make sense of a file fails with `claimtag.Unreadable`, whose `problem` is
`:damaged`, `:is_office`, `:is_desk` or `:newer_version`.

### In your own storage
The modules `codes`, `leases`, `offices`, `desks` and `storage` need no permissions. `storage` gives
an office or a desk as text that's protected as its file is, and reads that back or refuses it:

```stet
import festival/claimtag/offices { Office }
import festival/claimtag/storage

fn main() {
  var office = Office.new()
  granted = office.lease("49d66b04", 500)
  stored = storage.encode_office(office)  // Store this before anyone sees the slip.
  Console.print(granted.slip())

  office = storage.decode_office(stored)  // This fails if the text has been damaged.
  Console.print("{office.leased} are leased")  // 500
}
```

`encode_desk` and `decode_desk` do the same for a `Desk`. Store the text after each change, before
anyone sees the slip or the code, or gets a bag back. Keep it exactly, down to its last newline. A
refusal is a `storage.Unreadable`, with the same `problem` as for a file. Don't decode a state file
that's in use this way, since the copy would hand out its numbers again.

Plain JSON, from `json.encode`, still works as it did, but **plain JSON isn't protected, and damage
to it can repeat codes or hand a bag back twice.** `decode_office` and `decode_desk` read it too, so
you can switch at any time. They refuse a name in it that they don't know, but can't tell that a
number has changed. An earlier version can't read the protected text.

Don't let an earlier version save a desk's plain JSON again, since `json.decode` there would drop
its records. **Don't let one lease from an office that has used a series,** since it would drop the
series' counts, and their numbers could be leased again.

## What's proved, and what's tested
### Proved
**No code is issued twice** (proved.stet). Take one office, and any number of desks with different
ids. Whatever the order of leases (with a series or without), accepts and issues, no code comes out
twice, even if slips arrive late, twice or at the wrong desk. Every code verifies, and a desk
accepts every slip that the office wrote for it.

**No bag is handed back twice** (proved.stet). Add collects, voids and reopens to those, of any text
at any desk. Once a code is collected or void, it isn't collected or voided until it's reopened.

Codes:
- Each serial number has its own code, which verifies and gives that number back.
- A code with one wrong ASCII character is rejected, as is any text with a character that isn't
  ASCII. So is a code with any two different characters swapped, neighbors or not, including the
  check character. A letter's two cases count as one character.

Slips:
- A slip reads back as its lease, in either case.
- A slip with one wrong ASCII character is refused.

An office or a desk in memory:
- An office never leases a number twice, and a refusal changes nothing.
- Every code in a block that was leased with a series begins with that character. The block starts
  at the series' lowest free number, and is refused only when the series has too few left.
- Until an office uses a series, each block starts just where the last one ended. After that, a
  block without a series still follows the last one without, but moves up to the first place where
  all of it is free. It's refused only if there's no such place.
- A desk never issues a number twice, issues only from the leases that it has accepted, and refuses
  exactly when those are used up. Its count of codes left is exact.
- A desk refuses a lease exactly when it names another desk, or overlaps a different block that the
  desk has. Accepting a lease again succeeds and changes nothing.
- A desk's own verification passes exactly the codes that it has issued.
- A code is held when it's issued. Issuing and accepting change no other code's state.
- `collect` and `void` succeed exactly for a held code, and `reopen` for a collected or void one.
  Each changes that code's state and nothing else, and a refusal changes nothing.
- `held` lists exactly the held codes, each once. Each of the three counts is exact, and they add up
  to the number of codes that the desk has issued.

What a file or a protected text holds:
- An office or a desk, with its records, reads back exactly from its protected text, and from its
  file, with a checksum or without one.
- A protected text, or a file that was saved with a checksum, that has any one byte changed or is
  cut short anywhere, is refused or reads back exactly as it was saved.
- A file that holds a sound office or desk is never given the problem `:damaged`, even where the
  other kind is wanted. Which problem it gets then, and what a newer version's gets, is only tested.

Files, when a call succeeds:
- `issue` gives a code that was unused in the desk that it read, and saves the desk with that code
  marked as used.
- `lease` and `lease_in_series` give a block that was free in the office that they read, and save
  the office with that block marked as leased. A series' codes all begin with its character.
- `accept` saves the desk with the new block, and forgets no code. Neither it nor `issue` changes
  the state of a code that was already issued.
- `collect`, `void` and `reopen` found the code in a state that allows the change, and save the desk
  with that code's state changed, and nothing else.
- `read_desk` returns a view of the desk that the file held.
- A new office is saved with nothing leased. A new desk is saved empty, with the id that you're
  given.
- `issue`, `lease` and `new-desk` print no code, slip or id but the one that was saved. `collect`,
  `void` and `reopen` print nothing but the code and the state that was saved.

Every command limits its wait for a turn to 10 seconds. What happens at that limit is only tested.

### Where the proofs stop
- They assume one office, and one live copy of each office and desk, in a file or in memory.
- They assume that no two desks draw the same id. Among 100 desks, the chance that two do is about
  one in a million. Such a pair would repeat codes only if both were given the same slip.
- They cover this version alone. It's only tested that files from earlier versions still open, and
  that an office that hasn't used a series writes the same slips and JSON as they did.
- The two rules in bold are proved for offices and desks in memory, one step at a time, and each
  rule about files is proved for one call. It's only tested that a call reads what the last one
  saved in that file, that commands take turns, that a save survives a crash, and that a new file
  never replaces an old one. A disk with no journal, such as a FAT memory stick, can lose a file in
  a power cut.
- It's only tested that calls succeed on a healthy disk, and that a failed one does no harm beyond
  wasting its code or block, or saving its change of state without saying so.

### Only tested
- No code or block comes out twice, and no bag is handed back twice, across simultaneous commands,
  kills, power cuts and failing disks. Under the same faults, `new-office` and `new-desk` never
  replace a file or leave half of one. The faults are simulated, and the built command is also raced
  on a real disk.
- A command that says "busy" has changed nothing, and one whose turn has come isn't cut short.
- Wherever the disk fails, `collect`, `void` and `reopen` succeed or say "may have been saved".
- Plain JSON that a program has stored is read, unless it has an unknown name.
- Other damage is refused too, such as a byte that's added or lost, or an edit by hand. It has about
  one chance in four billion of matching the checksum.
- No code or block comes out twice when a file is linked or moved between commands.
- A slip with a character missing, or with two neighbors swapped, is refused.
- A desk uses its blocks in the order that it accepted them, and `held` lists codes in the order
  that they were issued.
- All that a desk from an earlier version had issued is held.
- The steps for replacing a damaged office or desk repeat no code.
- The count in a refused lease is the largest size that would have succeeded.
- The alphabet has at most one character from each of 11 groups that look alike, such as `5S`.
- A `DeskView` gives its desk's answers, and another project can't get a `Desk` out of it.
- The rest of the command: `accept`, `held`, `status`, `verify`, its messages, its exit codes, and
  how it reads its arguments, including `--series`.

### Checked at run time
Each time that a file is read, it's checked against its checksum and for impossible counts, and a
desk's for overlapping blocks, and for a record of a code that wasn't issued or that has two states.
Before it's changed, it's checked for hard links.
