# Notes

## Open questions
A review raised these, and the owner hasn't decided them.
- Should an indented word be split when it would fit on a row? Today 40 spaces and `Grandmother` are
  drawn as `Grandm` at the right, with `other` at the left of the next row.
- Should `write card --riddles /dev/stdin < hunt.txt` be refused? Today it takes the riddles file as
  the greeting too.
- Should rule 9 except a window that's made narrower than the card during a reveal? That leaves pieces
  of the card on the screen.

## Rules that must always hold
1. A freshly written card reads as completely blank, and so does any card after an erase.
2. My greeting comes back exactly, even after a full erase and a modest amount of ordinary use, which
   is 10,000 rewrites of every page. `--plain` gives it byte for byte. Riddles come back exactly too,
   and the greeting comes once they're all answered. A card that has already been sent always opens
   to the same answers, and gives the same riddles, hints and greeting.
3. I'm never shown a garbled wish. An unwritten or hopelessly worn card is reported as unreadable.
4. The developer doesn't cheat. It learns about the chip only by program, erase and read.
5. Wear that's applied in bulk is the wear that the same cycles would cause one at a time.
6. No command overwrites another file with a new card, or leaves me with half of one.
7. A chip of a few million cells is written and developed in seconds, at a few bytes a cell.
8. A drawing that's laid out with spaces keeps its shape, so long as its lines fit.
9. No greeting, riddle or hint can command the terminal, or break the card's frame. Terminals disagree
   about joined emoji, so the frame is only promised on one that gives each of them two columns.
10. Short of guessing, nobody can learn an answer, or read anything behind an unanswered riddle, even
    from the wear counts in the card file. Lengths may show.
11. An accepted answer always opens its riddle, and no other does, whatever the riddle's hint. A fading
    card never calls a right answer wrong.
12. A program from before there were riddles finds a card with riddles unreadable. One from before
    there were hints finds a card with any hint unreadable, from its first riddle on, but reads a new
    card whose riddles have none.
13. A hint is only shown after a wrong answer to its own riddle.
14. On a new card, no line that's an answer or a hint is ever shown as part of a riddle.
15. Nothing that's typed during a reveal spoils the picture, or is judged unseen. The terminal always
    gets its modes back.

## Other rules
### Cards
- `write` and `blank` always start from a new chip, and refuse a name that's taken, even by a card.
- A greeting is any UTF-8 text that isn't empty. One that doesn't fit is refused, and never cut short.
- A file that's larger than the largest card is refused as too large, and so is a greeting of over
  1 MiB on standard input. Neither is read to its end.
- An unwritten card and a worn-out one get the same message, since the developer can't tell them apart.
  It says that a faded card may still develop on another try.
- `use` rewrites every page 1,000 times unless told otherwise, and leaves its last data on the chip.
- `write`, `blank`, `use` and `erase` save before they print. If that line can't be printed they exit
  with 101, and the card is saved all the same. A closed pipe ends them quietly, with 141.
- A cell stops wearing at 65,535 cycles, and still stores data.
- The card file holds each cell's wear count, so anyone who has it can read a first riddle and its
  hint, or a greeting that has no riddles.
- The card file has no checksum of its own. Damage among its cells counts as wear.

### Text on the screen
- The picture and hints leave out the direction marks: U+061C, U+200E, U+200F, U+202A to U+202E, and
  U+2066 to U+2069. They look just as they would for the text without them.
- Both show a control character as U+FFFD, except that a tab is a space in the picture and a tab in a
  hint. A hint is otherwise shown as it was written, and `--plain` makes no difference to it.
- In the picture, U+2028 and U+2029 each end a line as a line feed does, so a carriage return just
  before one is part of that line's ending. In a hint they're spaces, so that it stays one line.
- The picture leaves out a byte order mark at the start.
- The picture wraps a line that's over 46 columns wide. It keeps every space except those where it
  wraps.
- The block of rows is centered on the lid by its widest row, counting that row's spaces, and an odd
  column left over goes on the right.
- The signs U+0600 to U+0605, U+06DD, U+070F, U+0890, U+0891, U+08E2, U+110BD and U+110CD each take
  one column, and are wrapped, centered and hidden by the grain as a letter is.

### The reveal
- The picture is animated only if it fits on the terminal, and has no color under NO_COLOR.
- Each riddle rises out of the grain as a greeting does, with its number below it.
- Keys that were typed before a card is drawn on a terminal are dropped, even if it isn't animated.
  Unless the terminal is a dumb one, the row that the card begins on is cleared first.
- During a reveal, Ctrl-Z and Ctrl-S are dropped like other keys. Ctrl-C and Ctrl-\ leave the picture
  as far as it had come.

### The riddles file
- A byte order mark at its start is dropped.
- Blank lines around a riddle are dropped. One between its lines is kept as it was written.
- Blank lines between two answers aren't a riddle, so both answers are for the riddle above.
- Only a file's first mistake is reported, and line numbers count every line. A riddle with no answer
  is reported at its first line, unless there's a mistake in its hint, which is reported instead.
- An answer of nothing but invisible characters is reported for the first of them, and not as empty.
  A hint of nothing else is accepted.
- An answer that's given twice takes its 64 bytes twice.
- A hint takes the room of its own bytes, without the label or the white space at its ends. Direction
  marks aren't white space, so they count.

### Answers
- White space is what Unicode calls so, which includes no-break spaces but not zero-width ones. Case
  follows Unicode's default rules, so Turkish `ı` doesn't match `I`.
- The value of `--answer` may begin with a dash. One that's empty or isn't UTF-8 is a wrong answer.
- A wrong `--answer` exits with 4 on a terminal too, and right ones skip their riddles there.
- At the prompt, a line is empty if it has only white space and direction marks. One of invisible
  characters is judged like any other, and one that isn't UTF-8, or is over 1 MiB, is wrong.
