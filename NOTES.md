# Notes

## Open questions
**On a disk with no locks, may a busy command still mention removing the hidden file?** Its own
message doesn't. But there Stet's runtime adds a line that says to remove it "if a save was cut
short", and we found no way to turn that off. After a crash on such a disk it's the only cure, so
README.md says when it's safe.

## Rules that must always hold
1. No code is issued twice, by one desk or by two, whatever crashes, restarts or runs at once.
2. The office never leases two blocks that overlap, with a series or without.
3. A desk issues only from blocks that were leased to it, and refuses when they run out, but not
   before.
4. Every code that was issued passes verification.
5. A code with one wrong character is rejected.
6. A code with two different neighboring characters swapped is rejected, even if one of them is the
   check character.
7. A file that the program saves, with any one byte changed or cut short at any point, is either
   refused or gives just the answers that it would have given undamaged.
8. A sound file is never called damaged, whichever version saved it, and whichever kind is wanted.
9. Nothing that `read_desk` returns can issue a code, or change a code's state.
10. No code is collected twice unless it was reopened in between, and a void code isn't collected
    until it's reopened, whatever crashes, restarts or runs at once.
11. `held` lists exactly the held codes, each once, and the three counts add up to the number of
    codes that the desk has issued.
12. Collecting, voiding or reopening changes that one code's state and nothing else: no other code's
    state, nor the codes left, nor which code comes next.
13. Every code in a block that was leased with a series begins with that series' character.
14. An office that never leases with a series writes just the slips that it did before there were
    series.
15. A command that says "busy" has changed nothing.
16. An office's or a desk's protected text reads back exactly. With any one byte changed, or cut
    short, it's refused or still reads back exactly.

## Other rules
- A lease with a series starts at the series' lowest number that hasn't been leased. That's right
  after its last block, unless a lease without a series has taken the numbers there.
- A lease without a series starts right after the last one, unless it would overlap a series' block.
  Then it starts at the first later place where all of it fits, and the next one follows it. The
  numbers that it passed over can still be leased, but only with their series.
- When a lease is refused, the count in the message is the largest size that would have succeeded.
- An office's JSON is as it was in earlier versions until its first lease with a series.
- A code or a block counts as used once it's saved. If it's then lost, in a crash or with its output,
  it's skipped for good. The office never takes unused numbers back.
- A desk uses its blocks in the order that it accepted them.
- Accepting a slip again succeeds and changes nothing. A block that overlaps a different one at that
  desk is refused.
- A desk's id is 32 random bits, so a desk that's set up again can't use its old slips.
- A repeated slip or a refused command changes no state, so it gives an old file no checksum.
- `new-office` and `new-desk` never replace a file, and no other command creates one.
- A file that has a hard link can still be read by `status`, `held` and `verify`. It can be changed
  again once all but one of its names are removed, and it doesn't matter which is kept.
- `collect`, `void` and `reopen` look at the file before the code, so a bad file gives exit code 3
  even with a miscopied code.
- The message for a code in the wrong state names that state, and neither of the other two.
- A desk keeps only each code's present state, so a reopened code is like one that was always held.
- Codes and slips may be typed in either case, but with no spaces. A desk's id is in lower case.
- `status`, `held` and `verify` need no turn, so they answer while a file is busy.
- "May have been saved" is said of any failure to save a sound desk's file, even an early one such
  as a full disk, and of any error from a failing disk. A path that isn't a file doesn't get it.
- A file with an unknown name and no checksum is called damaged, since a newer version would have
  saved one. So is a file with impossible counts, even under a matching checksum.
