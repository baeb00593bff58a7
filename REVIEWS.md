# Reviews

## 2027-01-06: independent review
### What was tried
- Codes against a separate implementation, at each carry and at the last number, with 442 wrong or
  swapped copies. All 2,476,099 codes verify and give their number back.
- State files cut at every byte, with every bit flipped, with odd JSON, and reached through links,
  pipes and devices. A file that's moved while it's in use.
- 3,000 `issue` commands, eight at a time, with kills at random moments. No code came out twice.
- Odd arguments, and an output that's full or closed, which wastes the number and exits with 101.
- A desk with many blocks. `issue` takes 5 ms with 1,000, 0.1 s with 10,000 and 10 s with 100,000.
- The library from another project: README's example, and 50 tasks issuing from one file.
- Each gap that README.md, NOTES.md or a comment names. Those that could hurt are listed below.

### Bugs
1. **A state file with a hard link gives out the same codes twice.** With a desk `north` that has a
   block, run `ln north till`, `issue north` and `issue till`. Both print `222222` and exit with 0,
   and the two names go on repeating each other. After `ln office spare`, `lease office` and
   `lease spare` give two desks the same block. The right answer is different codes and blocks, or
   a refusal, since no code is ever issued twice. Nobody made a copy: there was one file.
   Fixed after the review: such a file is now refused.

### For the owner to decide
Each of these was seen. The first six repeated codes with no warning. After the review, 3 and 5 were
fixed, and the owner settled the others as limits, which README.md gives.
1. **A copy or a backup.** After `cp north backup`, both files issue the same next code. An offline
   desk can't tell. Is README's warning enough?
2. **A second office,** such as one from a rehearsal, or one that replaces a lost file. It starts at
   0 again, and a desk of each office issued `222222`. Slips could name their office, so that a desk
   refuses a second one, but that wouldn't protect a new desk.
3. **Damage that leaves a file plausible.** One flipped bit turned `"leased":5003` into `1003`, and
   the office leased that number again. A desk's count did the same. A checksum in the file would
   catch this and hand edits, but changes the saved format.
4. **A file that's moved while a command is saving it.** The save brings the old name back, and the
   moved file issues the same code again. It happened in 131 of 3,000 moves that were aimed at a
   running `issue`. Stet's `io.update` documents this instant. Closing it means changing files in
   place, with a new format and crash recovery of our own.
5. **Issuing from the library's `read_desk`.** `claimtag.read_desk(path).issue()` compiles with no
   warning, saves nothing, and returns the same code each time. Only a comment warns of it. It could
   return a view that can't issue, which would change the library's interface.
6. **Two desks with one id,** made here by hand. Both accepted one slip and issued the same code. By
   chance that's one in a million among 100 desks. A longer id is harder to read out.
7. **A mistyped lease can't be undone.** Any 8 hex digits pass for a desk's id, and a size that's
   too large can use up the office for good. The id could have a check character.
8. **A code that nobody issued passes a plain `verify`,** as `YYYYY6` does. Codes also come in
   order, so someone who holds one tag can work out the next.

Not tried: a power cut on a real FAT memory stick, which README.md says can lose a file.
