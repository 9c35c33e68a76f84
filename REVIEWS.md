# Reviews

## 2027-01-06: independent review
**Tried,** with the built program: odd greetings (dashes, runs of spaces, joined emoji, Hebrew,
Persian, Hindi, invalid bytes), 600 damaged or cut cards, links, pipes, a full disk, kills, a card
piped into a new one, terminals of each borderline size, and the largest chip. Also README.md's
figures for survival, which held, and 2,000 cards that were worn by the same data at every rewrite.
`develop --plain` never gave a wrong byte, and no card was lost or half saved.

### Bugs, worst first
All five have been fixed.

1. **The picture drops spaces.** Write `H A P P Y   B D A Y`, and develop it. It should be shown as
   written, since it fits on a row and a greeting comes back exactly. It's shown as
   `H A P P Y B D A Y`, with the words run together. Indents and columns are lost too.
2. **A huge input takes all of the memory.** `develop`, `dump`, `use` or `erase` on a large file that
   isn't a card, such as a disk image, should exit with 2. They take 6 GB for a file of 6 GB, and die
   with `stopped: Memory` and 102 on one that doesn't fit. `dump /dev/zero` had 17 GB after 3 s, and
   `yes | wornflash write card` had 5 GB, where it should have refused the greeting.
3. **One very wide character breaks the frame.** Forty of U+1100 count as one character, 80 columns
   wide. It should be wrapped like any long word, but it's drawn through the side of the card.
4. **`use --rewrites -1` gives the wrong range.** It says "from 0 to 4294967295", and 0 is refused.
5. **The gate fails at random, about once in 128 runs.** test/full_size.sh and test/largest.sh should
   pass for any sound card. They say "other cells were worn" of the one card in 256 whose file is a
   byte shorter.

### For the owner to decide
The owner has decided all five, and NOTES.md has the rules.

- **Direction marks are shown as U+FFFD.** A Hebrew or Arabic greeting that was pasted with U+200F
  around it is drawn as `�מזל טוב!�`. The picture could leave such marks out. `--plain` is exact.
- **Each line is centered by itself,** so a drawing only keeps its shape if its lines are equally
  long. The lines could be centered as a block.
- **A fading card may develop on one try and not the next,** and the message doesn't suggest trying
  again. That takes some 40,000 rewrites. The developer could time the chip several times.
- **Lost output after a save exits with 101.** `use card > /dev/full` wears the card and then fails,
  so a script that retries wears it twice. `write`, `blank` and `erase` also save before they print.
- **The card file has no checksum of its own.** Damage among its cells counts as wear, so a badly
  damaged file is called unreadable and not damaged. None of those tried gave a wrong greeting.
