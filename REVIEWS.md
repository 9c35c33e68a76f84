# Reviews

## 2027-01-06: independent review
**Tried,** with the built program: odd greetings (dashes, runs of spaces, joined emoji, Hebrew,
Persian, Hindi, invalid bytes), 600 damaged or cut cards, links, pipes, a full disk, kills, a card
piped into a new one, terminals of each borderline size, and the largest chip. Also README.md's
figures for survival, which held, and 2,000 cards that were worn by the same data at every rewrite.
`develop --plain` never gave a wrong byte, and no card was lost or half saved.

### Bugs, worst first
All five have been fixed.

1. **The picture drops spaces.** Write `H A P P Y   B D A Y`, and develop it. It should be shown as
   written, since it fits on a row and a greeting comes back exactly. It's shown as
   `H A P P Y B D A Y`, with the words run together. Indents and columns are lost too.
2. **A huge input takes all of the memory.** `develop`, `dump`, `use` or `erase` on a large file that
   isn't a card, such as a disk image, should exit with 2. They take 6 GB for a file of 6 GB, and die
   with `stopped: Memory` and 102 on one that doesn't fit. `dump /dev/zero` had 17 GB after 3 s, and
   `yes | wornflash write card` had 5 GB, where it should have refused the greeting.
3. **One very wide character breaks the frame.** Forty of U+1100 count as one character, 80 columns
   wide. It should be wrapped like any long word, but it's drawn through the side of the card.
4. **`use --rewrites -1` gives the wrong range.** It says "from 0 to 4294967295", and 0 is refused.
5. **The gate fails at random, about once in 128 runs.** test/full_size.sh and test/largest.sh should
   pass for any sound card. They say "other cells were worn" of the one card in 256 whose file is a
   byte shorter.

### For the owner to decide
The owner has decided all five, and NOTES.md has the rules.

- **Direction marks are shown as U+FFFD.** A Hebrew or Arabic greeting that was pasted with U+200F
  around it is drawn as `�מזל טוב!�`. The picture could leave such marks out. `--plain` is exact.
- **Each line is centered by itself,** so a drawing only keeps its shape if its lines are equally
  long. The lines could be centered as a block.
- **A fading card may develop on one try and not the next,** and the message doesn't suggest trying
  again. That takes some 40,000 rewrites. The developer could time the chip several times.
- **Lost output after a save exits with 101.** `use card > /dev/full` wears the card and then fails,
  so a script that retries wears it twice. `write`, `blank` and `erase` also save before they print.
- **The card file has no checksum of its own.** Damage among its cells counts as wear, so a badly
  damaged file is called unreadable and not damaged. None of those tried gave a wrong greeting.

## 2027-01-06: review after riddles and hints
**Tried,** with the built program: 400 generated riddles files against a separate model (hints on any
line, CR LF, indents, mistakes and their line numbers, a chip that's just full or a byte over), and
some 130,000 code points in hints and answers. The prompt on a pseudo-terminal and in tmux, with empty,
invalid, 2 MiB and typed-ahead lines, Ctrl-D, Ctrl-C and a hang-up. A hinted card as it fades, links,
pipes, cut files, four `use`s at once, and the longest hint and 511 answers on the largest chip. There
was no panic, lost card or garbled text, and nothing took over 12 s. For lines that the program reads
as `hint:` and `answer:`, no hint came early or with another riddle, or changed which answers open one.

### Bugs, worst first
Both are small. The first has been fixed, and the second hasn't yet.

1. **Enter during the reveal leaves pieces of the grainy card on the screen.** On a terminal of 80 by
   60, develop a card with two riddles, answer the first, and press Enter three times while the second
   rises out of the grain. One clean card should be left, as when no key is pressed. Each Enter leaves
   a stale row above it, here a second top edge and two rows of grain. An answer that's typed then is
   wiped from the screen but still judged, so the prompt reads `Your answer: Not that. Try again.`
2. **128 private-use characters in a hint are shown as U+FFFD.** Put any of U+10FE80 to U+10FEFF in a
   hint, and give a wrong `--answer`. It should be shown as written, as other private-use characters
   are, since NOTES.md only excepts controls, direction marks and separators. Few will ever meet this.

### For the owner to decide
`write` accepts each of these files without a warning, so the sender may only hear of it from the
recipient. The owner has since decided the first three, and README.md has the rules.

- **A label that's nearly right gives away its answer or hint.** `Hint : h`, with a space as in French,
  is drawn as part of its riddle, before any guess. `Answer : b` after `answer: a` isn't accepted, and
  is drawn at the top of the next riddle. A zero-width space before a label does the same, and so
  does a byte order mark after the file's start. Such lines could be refused.
- **U+2028 ends a line in the picture, but not in a riddles file.** Some editors paste it for a line
  break. `Q<U+2028>hint: h` draws `hint: h` on its own row under the riddle. With
  `answer: a<U+2028>hint: h`, `a` is wrong and there's no hint. It could end a line in the file too.
- **An answer that looks right can be wrong, which may shut the card for good.** `piano` doesn't open
  a pasted `piano<U+200B>`, `Rosa’s` doesn't open `Rosa's`, `❤` doesn't open `❤️` (with U+FE0F), and
  `istanbul` doesn't open `İstanbul`. NOTES.md names most of these. Sent cards depend on today's
  matching, but `write` could warn of an answer with an invisible character.
- **A hint written just above a later riddle goes to the riddle before,** even after a blank line, as
  the ticket says. A wrong guess at riddle 1 then gives the hint that was meant for riddle 2.
- **A riddle with a hint but no answer joins the next one.** `Q`, `hint: h`, a blank line, `R` and
  `answer: b` make one riddle of Q and R, with Q's hint. Only the count that `write` prints shows it.
- **The first riddle's hint can be read from the card file with no guess,** as NOTES.md says. A dozen
  lines of Python did it. Any wrong guess gives it anyway. The second hint and the greeting didn't show.

## 2027-01-06: review of the command line, real terminals and forged cards
**Tried,** with the built program: greetings and answers that look like options, odd file names, closed
and non-blocking streams, a file size limit, and signals while a greeting is typed or a card is saved.
The width of 23,000 code points in the picture, by the C library's count and not the program's own, and
emoji, arrow keys, Ctrl-Z and resizing in tmux. Also 600 forged trails with a sound checksum, awkward
riddles files of about 1 MiB, full cards of the largest size after 10,000 rewrites, 10,000 separate
`use`s of one card, and cards passed to and from three older builds. There was no panic or half-saved
card, and `--plain` always gave the bytes that `write` had read. The two bugs above weren't tried again.

### Bugs
There's one, which is small and has been fixed.

1. **A few visible signs, mostly Arabic, break the frame.** Write `a۝b`, with U+06DD, the end-of-verse
   sign, and develop it. Its row should be 56 columns wide like the others, by rule 9. In tmux 3.3a
   it's 57. A hundred of the signs should be wrapped, but make one row of 156 columns, and on a terminal
   of 80 the reveal then leaves 16 extra top edges above the card. By glibc 2.36's widths, U+0600 to
   U+0605, U+070F, U+0890, U+0891, U+08E2, U+110BD and U+110CD also push the side out by a column each.

### For the owner to decide
The owner has since decided about emoji, and rule 9 has the limit.

- **Everyday emoji bend the frame on some terminals.** Terminals disagree about their width. In tmux
  3.3a, each `❤️` or `4️⃣` pulls the card's side in by a column, and each `👏🏽` pushes it out by two.
  Thirteen `👏🏽` overflow a terminal of 80 columns, and the reveal leaves eight extra top edges. Making
  the window narrower than the card during the reveal leaves pieces too. Rule 9 has no such exception.
- **A long paragraph that's pasted into `write` at a terminal is cut without a warning.** Linux keeps
  4,095 bytes of a line, as it does for `cat`. With `--size 4096`, a line of 5,003 bytes lost its last
  908, and `write` succeeded. The usual chip refuses it, but advises that size. A file or a pipe is safe.
- **A decoy can be told by its file's size.** `blank` makes a file of 8.4 MB, and `write` one of
  12.6 MB, so `ls -l` shows which card has the greeting. After one default `use`, the decoy is as large.
- **An arrow key at the prompt makes an answer wrong.** It's taken as `^[[D`, and doesn't move the
  cursor. So someone who goes back to mend a typo is told `Not that.`, and gets the hint. Backspace works.
- **An indented word is split, though it would fit on a row.** A signature of 40 spaces and
  `Grandmother` is drawn as `Grandm` at the right, with `other` at the left of the next row.
- **`write card --riddles /dev/stdin < hunt.txt` takes the riddles file as the greeting too,** and
  succeeds. Through a pipe, the same slip is refused as an empty greeting.
