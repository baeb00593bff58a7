# Notes

## Rules that must always hold
1. No code is issued twice, by one desk or by two, whatever crashes, restarts or runs at once. So
   the office never leases two blocks that overlap, with a series or without.
2. A desk issues only from blocks that were leased to it, and refuses when they run out, but not
   before.
3. Every code in a block that was leased with a series begins with that series' character.
4. Every code that was issued passes verification. A copy is rejected if it has one wrong character,
   or two different neighbors swapped, even if one of them is the check character.
5. No code is collected twice unless it was reopened in between, and a void code isn't collected
   until it's reopened, whatever crashes, restarts or runs at once.
6. Collecting, voiding or reopening changes that one code's state and nothing else: no other code's
   state, nor the codes left, nor which code comes next.
7. `held` lists exactly the held codes, each once, and the three counts add up to the number of
   codes that the desk has issued.
8. Nothing that `read_desk` returns can issue a code, or change a code's state.
9. An office or a desk reads back exactly from its file or its protected text. With any one byte
   changed, or cut short at any point, that's refused or still reads back exactly.
10. A sound file is never called damaged, whichever version saved it, and whichever kind is wanted.
11. A command that says "busy" has changed nothing.

## Other rules
- The numbers that a lease without a series passed over can still be leased, but only with their
  series.
- A code or a block counts as used once it's saved, so one that's then lost in a crash is skipped
  for good.
- A desk's id is 32 random bits, so a desk that's set up again can't use its old slips.
- Codes and slips are typed with no spaces, and a desk's id is typed in lower case.
- No command but `new-office` and `new-desk` creates a file.
- A file that has a hard link can still be read by `status`, `held` and `verify`. It can be changed
  again once all but one of its names are removed, and it doesn't matter which is kept.
- `status`, `held` and `verify` need no turn, so they answer while a file is busy.
- `collect`, `void` and `reopen` look at the file before the code, so a bad file gives exit code 3
  even with a miscopied code.
- The message for a code in the wrong state names that state, and neither of the other two.
- A desk keeps only each code's present state, so a reopened code is like one that was always held.
- "May have been saved" is said of any failure to save a sound desk's file, even an early one such
  as a full disk, and of any error from a failing disk. A path that isn't a file doesn't get it.
- A repeated slip or a refused command changes no state, so it gives an old file no checksum.
- A file with an unknown name and no checksum is called damaged, since a newer version would have
  saved one. So is a file with impossible counts, even under a matching checksum.
- `--help` answers even when it's given twice.
