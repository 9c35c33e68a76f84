# Notes

## Open questions
None.

## Rules that must always hold
1. A freshly written card reads as completely blank, and so does any card after an erase.
2. My greeting comes back exactly, even after a full erase and a modest amount of ordinary use.
   That includes a card which has already been sent, and `--plain` gives it byte for byte. If the card
   has riddles, they come back exactly too, and the greeting comes once they're all answered.
3. I'm never shown a garbled wish. An unwritten or hopelessly worn card is reported as unreadable.
4. The developer doesn't cheat. It learns about the chip only by program, erase and read.
5. Wear that's applied in bulk is the wear that the same cycles would cause one at a time.
6. No command overwrites another file with a new card, or leaves me with half of one.
7. A chip of a few million cells is written and developed in seconds, at a few bytes a cell.
8. A drawing that's laid out with spaces keeps its shape, so long as its lines fit.
9. No greeting, riddle or hint can command the terminal, or break the card's frame. Terminals disagree
   about joined emoji, so the frame is only promised on one that gives each of them two columns.
10. Short of guessing, nobody can learn an answer, or read anything behind an unanswered riddle, even
    from the wear counts in the card file. Lengths may show.
11. An accepted answer always opens its riddle, and no other does. A fading card never calls a right
    answer wrong.
12. A program from before there were riddles finds a card with riddles unreadable.
13. A hint is only shown after a wrong answer to its own riddle.
14. A hint never changes which answers open a riddle.
15. A card that's already been sent opens to the same answers as before, and gives the same riddles,
    hints and greeting.
16. On a new card, no line that's an answer or a hint is ever shown as part of a riddle.
17. Nothing that's typed during a reveal spoils the picture, or is judged unseen. The terminal is
    always left as it was.

## Other rules
- A modest amount of ordinary use is 10,000 rewrites of every page.
- `develop` works on the chip in memory, and leaves the card file alone.
- `write` and `blank` always start from a new chip, and refuse a name that's taken, even by a card.
- Every new chip has its own mix of quick and slow cells, so no two cards are alike.
- A greeting is any UTF-8 text that isn't empty. One that doesn't fit is refused, and never cut short.
- A file that's larger than the largest card is refused as too large, and so is a greeting of over
  1 MiB on standard input. Neither is read to its end.
- An unwritten card and a worn-out one get the same message, since the developer can't tell them apart.
- Each run has fresh noise, so a card on the edge of fading may develop on one try and not the next.
  The message for an unreadable card says that a faded one may still develop on another try.
- `use` rewrites every page 1,000 times unless told otherwise, and leaves its last data on the chip.
- `write`, `blank`, `use` and `erase` save before they print. If that line can't be printed they exit
  with 101, and the card is saved all the same. A closed pipe ends them quietly, with 141.
- A cell stops wearing at 65,535 cycles, and still stores data.
- The picture wraps a line that's over 46 columns wide. It keeps every space except those where it
  wraps.
- All of a greeting's rows begin in the same column. The block is centered on the lid by its widest
  row, counting that row's spaces, and an odd column left over goes on the right.
- The picture leaves out the direction marks: U+061C, U+200E, U+200F, U+202A to U+202E, and U+2066
  to U+2069. It looks just as it would for the greeting without them. The card still holds them.
- The signs U+0600 to U+0605, U+06DD, U+070F, U+0890, U+0891, U+08E2, U+110BD and U+110CD each take
  one column, and are wrapped, centered and hidden by the grain as a letter is.
- In the picture, U+2028 and U+2029 each end a line as a line feed does, so a carriage return just
  before one is part of that line's ending.
- The picture shows a tab as a space and any other control character as U+FFFD. It leaves out a byte
  order mark at the start. It's animated only if it fits on the terminal, and has no color under
  NO_COLOR.
- A job in the background can't keep keys off the screen, so it draws its card with no animation.
- Keys that were typed before a card is drawn on a terminal are dropped too, even if it isn't
  animated. Unless the terminal is a dumb one, the row that the card begins on is cleared first.
- During a reveal, Ctrl-Z and Ctrl-S are dropped like other keys. Ctrl-C and Ctrl-\ leave the picture
  as far as it had come.
- The card file holds each cell's wear count, so anyone who has it can read a first riddle and its
  hint, or a greeting that has no riddles.
- The card file has no checksum of its own. Damage among its cells counts as wear.

### Riddles
- White space is what Unicode calls so, which includes no-break spaces but not zero-width ones. Case
  follows Unicode's default rules, so Turkish `ı` doesn't match `I`. Look-alikes such as `²` and `2`,
  or `’` and `'`, don't match.
- A byte order mark at the start of a riddles file is dropped.
- Blank lines around a riddle are dropped. One between its lines is kept as it was written.
- Blank lines between two answers aren't a riddle, so both answers are for the riddle above.
- Only a file's first mistake is reported. A riddle with no answer is reported at its first line.
- An answer of nothing but invisible characters is reported for the first of them, and not as empty.
  A hint of nothing else is accepted, and at the prompt such a line is judged like any other.
- An answer that's given twice takes its 64 bytes twice.
- The value of `--answer` may begin with a dash. One that's empty or isn't UTF-8 is a wrong answer.
- A wrong `--answer` exits with 4 on a terminal too, and right ones skip their riddles there.
- At the prompt, an answer is empty if it's empty for matching. One that isn't UTF-8, or is over
  1 MiB, is wrong.
- On a terminal, each riddle rises out of the grain as a greeting does, with its number below it.

### Hints
- A hint is shown as it was written, tabs included, except where rule 9 forbids it. As in the picture,
  direction marks are left out and other control characters are shown as U+FFFD. U+2028 and U+2029 are
  shown as spaces, so that it stays one line. That goes for `--plain` too.
- The bytes that count toward the room are the hint's own, without the label or the white space at its
  ends. Direction marks aren't white space, so they count.
- Line numbers count hint lines. A mistake in a hint is reported ahead of its riddle's missing answer.
- A program from before there were hints finds a card with any hint unreadable, from its first riddle
  on. It can still read a new card whose riddles have no hints.
