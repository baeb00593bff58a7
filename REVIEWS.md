# Reviews

## 2027-01-06: independent review
### What was tried
- Codes against a separate implementation, at each carry and at the last number, with 442 wrong or
  swapped copies. All 2,476,099 codes verify and give their number back.
- State files cut at every byte, with every bit flipped, with odd JSON, and reached through links,
  pipes and devices. A file that's moved while it's in use.
- 3,000 `issue` commands, eight at a time, with kills at random moments. No code came out twice.
- Odd arguments, and an output that's full or closed, which wastes the number and exits with 101.
- A desk with many blocks. `issue` takes 5 ms with 1,000, 0.1 s with 10,000 and 10 s with 100,000.
- The library from another project: README's example, and 50 tasks issuing from one file.
- Each gap that README.md, NOTES.md or a comment names. Those that could hurt are listed below.

### Bugs
1. **A state file with a hard link gives out the same codes twice.** With a desk `north` that has a
   block, run `ln north till`, `issue north` and `issue till`. Both print `222222` and exit with 0,
   and the two names go on repeating each other. After `ln office spare`, `lease office` and
   `lease spare` give two desks the same block. The right answer is different codes and blocks, or
   a refusal, since no code is ever issued twice. Nobody made a copy: there was one file.
   Fixed after the review: such a file is now refused.

### For the owner to decide
Each of these was seen. The first six repeated codes with no warning. After the review, 3 and 5 were
fixed, and the owner settled the others as limits, which README.md gives.
1. **A copy or a backup.** After `cp north backup`, both files issue the same next code. An offline
   desk can't tell. Is README's warning enough?
2. **A second office,** such as one from a rehearsal, or one that replaces a lost file. It starts at
   0 again, and a desk of each office issued `222222`. Slips could name their office, so that a desk
   refuses a second one, but that wouldn't protect a new desk.
3. **Damage that leaves a file plausible.** One flipped bit turned `"leased":5003` into `1003`, and
   the office leased that number again. A desk's count did the same. A checksum in the file would
   catch this and hand edits, but changes the saved format.
4. **A file that's moved while a command is saving it.** The save brings the old name back, and the
   moved file issues the same code again. It happened in 131 of 3,000 moves that were aimed at a
   running `issue`. Stet's `io.update` documents this instant. Closing it means changing files in
   place, with a new format and crash recovery of our own.
5. **Issuing from the library's `read_desk`.** `claimtag.read_desk(path).issue()` compiles with no
   warning, saves nothing, and returns the same code each time. Only a comment warns of it. It could
   return a view that can't issue, which would change the library's interface.
6. **Two desks with one id,** made here by hand. Both accepted one slip and issued the same code. By
   chance that's one in a million among 100 desks. A longer id is harder to read out.
7. **A mistyped lease can't be undone.** Any 8 hex digits pass for a desk's id, and a size that's
   too large can use up the office for good. The id could have a check character.
8. **A code that nobody issued passes a plain `verify`,** as `YYYYY6` does. Codes also come in
   order, so someone who holds one tag can work out the next.

Not tried: a power cut on a real FAT memory stick, which README.md says can lose a file.

## 2027-01-06: second review, after checksums, bag states and series
### What was tried
- 400 offices with 60 leases each, with and without a series, against a separate model: exact fits,
  one too many, and the count in each refusal. Half were replaced twice by README's steps.
- 80 desks with 150 commands each, against a model of the codes, their states and their order.
- Odd values for `--series`, sizes, codes and paths, and README's shell examples.
- A kill, an I/O error or a full disk at 492 points in `new-office`, `lease`, `issue` and `collect`,
  each followed by a second try. Nothing came out twice, and no file was left unusable.
- 2,386 damaged copies of an office with series and a desk with records. All were refused.
- Three earlier versions, built from the history. Their files open, and they refuse the files that
  README.md says they do. For 200 leases without a series, the last one wrote the same slips.
- A desk with a whole series collected, in 260 blocks: `collect` and `held` take 0.04 s. With all
  2,476,099 codes they take 0.4 s in one block, and 7 s in 4,952.
- The library from another project: 130,000 bags in memory, and 50 tasks leasing from one file.

### Bugs
None found.

### For the owner to decide
Each of these was seen, and README.md or NOTES.md names it. The first three can repeat codes with no
warning. The limits that were settled after the first review aren't listed again.
1. **An earlier library forgets series and records.** In a program's own storage, the last version
   read an office that had leased 500 from series `2` with `json.decode`, and leased number 0 again.
   A version from before bag states dropped a desk's collected codes, so those bags could go twice.
   The command refuses such files. Should the JSON change so that an earlier library does too?
2. **Replacing an office depends on remembering every series.** With series `A` left out of README's
   steps, the new office leased 1042568 again. The office keeps no list of slips, and a slip doesn't
   say whether it was leased with a series. The steps can also waste a lot: after 70,000 without a
   series and 500 from series `2`, they use up that series, which had 59,821 left.
3. **A file from before checksums is trusted until it next changes.** An office whose `5003` had
   become `1003` leased 1003 again. No command adds a checksum without changing the state.
4. **A series isn't reserved, so a stub can point to the wrong desk.** Give North 500 from series
   `2`, and lease South 500 without a series: South's first code is `223986`. Series `3` is reached
   the same way after about 130,000 numbers. NOTES.md's open question is about the same clash.
5. **A `collect` that fails may have been saved.** After a late disk error it exits with 3, and a
   second try says "already collected", though the bag is still on the shelf. The attendant can't
   tell that from a bag that has gone. Since the review, the message warns of this.
6. **An earlier version's desk counts all that it issued as held,** so `collect` succeeds once for a
   bag that went before the upgrade.

## 2027-01-06: third review, of what goes on around a running command
### What was tried
- `issue` or `collect` paused at 619 points while a second command ran, and meanwhile a link was
  pointed at another desk, the folder was moved or swapped, or the lock was removed.
- Over 50,000 codes issued four commands at a time: beside `status`, under SIGINT, SIGTERM, SIGHUP
  and SIGSTOP, through links that kept changing, and in a folder held in memory. None repeated.
- Disks that lack locks, modes, attributes or a rename that won't replace, imitated by failing those
  system calls. With no random bytes, `new-desk` stops and makes no id.
- Names of up to 255 bytes or not in UTF-8, `..` after a link, a file named by its descriptor, an
  output sent to the state file itself, and options given twice.
- The library from another project: 7,000 calls under short deadlines or cancels, and 3,000 tasks at
  once. The desk's counts matched the calls that succeeded. Also damaged JSON in one's own storage.

### Bugs
None found. The first item below comes closest. Like moving a file that's in use, which the owner
settled as a limit, it takes outside interference in the instant of a save.

### For the owner to decide
Each of these was seen, and neither README.md nor NOTES.md warned of it. Since the review, 1 has a
warning in README.md, a command gives up after 10 seconds for 2, and there's a protected text for 3.
1. **Removing the hidden lock file while commands run can empty a desk's file, or repeat a code.**
   It's `.NAME.….saving~`, beside the state file, so a cleanup of `*~` files can meet it. With four
   loops of `issue`, and that file removed every 5 ms, 9 of 10 desks ended at 0 bytes, about once in
   800 removals. For a repeat, pause one `issue` at its rename, remove the file, run a second, and
   let the first go on while a third is saving. The first two both printed `222237` and exited
   with 0. In the same way, a bag was collected twice and a block leased twice. With only two
   commands, one after the other, the paused one failed safely. Should README warn of this?
2. **A desk can be left waiting, with no time limit.** A command that's paused while it saves holds
   up every change to that file, though `status` works. On a disk with no locks, one Ctrl-C during a
   save does too, until the hidden file is removed. The message says to remove it, but that's safe
   only when no command is running, as item 1 shows.
3. **An office or a desk in a program's own storage has no checksum.** With `500` changed to `100`
   in an office's JSON, or `usage` to `usagd`, `json.decode` read it, and it leased numbers of series
   `A` again. With `collected` changed to `collectee`, a bag that had gone was held again. Each is
   one flipped bit. Should the library offer its checksum, or README say that it covers files alone?
4. **One character that's misread in two places can pass.** The first and last characters cancel, so
   a `4` that looks like a `9` turns `422224` into `922229`. With 500 tags each from series `4` and
   `9`, reading every `4` as `9` made 23 of the first desk's stubs valid at the other, where
   `collect` handed over a stranger's bag. SPEC.md asks only for one wrong character. README could
   advise giving desks series that look nothing alike.

Not tried: a real power cut, a real network or FAT disk, or file permissions as an ordinary user.
