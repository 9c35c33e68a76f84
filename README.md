# wornflash

A birthday card for someone who enjoys a puzzle: a simulated flash chip that reads as completely
blank. The greeting is in the wear on its cells, and is developed by timing which of them flip first.

Build it with `stet build -o tmp/wornflash`, and put that on your PATH.

    wornflash write rosa.card "Happy birthday, Rosa!"   # or give the greeting on standard input
    wornflash dump rosa.card                            # nothing but ff
    wornflash use rosa.card --rewrites 10000            # fill it with other data, over and over
    wornflash erase rosa.card                           # nothing but ff again
    wornflash develop rosa.card

      ╭─┸┸──┸┸──┸┸──┸┸──┸┸──┸┸──┸┸──┸┸──┸┸──┸┸──┸┸──┸┸──┸┸─╮
      │                                                    │
      │                 (   )   (   )   (                  │
      │                 ┃   ┃   ┃   ┃   ┃                  │
      │             ╭───┸───┸───┸───┸───┸───╮              │
      │             │~.~.~.~.~.~.~.~.~.~.~.~│              │
      │             │   *   o   *   o   *   │              │
      │          ═══╧═══════════════════════╧═══           │
      │                                                    │
      │               Happy birthday, Rosa!                │
      │                                                    │
      ╰─┰┰──┰┰──┰┰──┰┰──┰┰──┰┰──┰┰──┰┰──┰┰──┰┰──┰┰──┰┰──┰┰─╯
      4,194,304 cells timed, 0 of 512 bits mended.

On a terminal the picture rises out of the grain like a photograph. The greeting is centered as one
block, so a drawing keeps its shape if its lines fit in 46 columns, and the direction marks in pasted
text are left out. `develop --plain` prints just the greeting, byte for byte, and
`wornflash blank decoy.card` makes a card with nothing on it.

The frame is straight so long as your terminal agrees about each character's width. Terminals disagree
about joined emoji, such as `👏🏽`, a family or a heart with U+FE0F. Each counts as two columns here, so
on some terminals it bends the frame.

Whatever you type during a reveal is dropped without being shown, so wait for `Your answer: ` before
you answer a riddle. Ctrl-C still ends `develop`, and the terminal is left as it was.

The exit code is 1 for an unreadable card, 2 for a bad argument or file, 3 if a riddle is still to be
answered, and 4 for a wrong answer. A faded card may still develop on another try.

The usual chip is 512 KiB, or 4,194,304 cells, and holds 1,013 bytes of greeting. `--size` picks
another power of two, from 16 KiB (21 bytes) to 16,384 KiB (32,757 bytes).

## Riddles
`write --riddles FILE` hides the greeting behind a trail of riddles. Each answer develops the next
riddle, and the last the greeting. The file is UTF-8, of at most 1 MiB, and each riddle in it is
followed by the answers that it accepts:

    What has keys, but opens no locks?
    answer: piano
    answer: a piano

    Where did we meet?
    answer: café

A line ends with a line feed, U+2028 or U+2029, with any carriage return just before it. A riddle's
lines come back joined by line feeds, which take a byte each.

The labels `answer:` and `hint:` may be in any case. White space, direction marks and invisible
characters (see below) may come before the word, and between it and its colon, so `Answer : b` is an
answer. A line with nothing but those is blank. Any other spelling, such as `answers:`, is a riddle's
text, and your recipient will see it.

On a terminal, `develop` draws each riddle and asks for its answer, until the greeting comes or the
input ends. Elsewhere, or with `--plain`, it asks nothing. The card remembers no progress, so give
the answers that you have so far, in order:

    wornflash write hunt.card "Happy birthday, Rosa!" --riddles hunt.txt
    wornflash develop hunt.card --answer piano                  # riddle 2, and exit code 3
    wornflash develop hunt.card --answer piano --answer CAFÉ    # the greeting

Answers match if they differ only in case, white space, direction marks or how an accent is encoded.
Accents and punctuation count. `write` refuses an answer that has one of the *invisible characters*,
U+00AD, U+200B, U+2060 and U+FEFF, and names its line and the character. Other look-alikes still
differ, such as `²` and `2`, `’` and `'`, or a heart with and without U+FE0F, so list both as answers.

The riddles' text, and 64 bytes for each answer, share the chip's room with the greeting. A version
of wornflash from before there were riddles finds such a card unreadable.

**Easy answers can be guessed.** Short of guessing, nobody can learn an answer or read what's behind
an unanswered riddle, even from the wear counts in the card file. But nothing limits the guesses, and
a program can try every word in a dictionary in a second. The number of riddles shows, and so do the
number of answers to the riddle at hand and the length of what's behind it.

### Hints
A riddle may have one `hint:` line, anywhere after its first line, even among or after its answers:

    What has keys, but opens no locks?
    answer: piano
    hint: It has eighty-eight of them.

It comes out after each wrong answer to that riddle, on one line:

    Your answer: organ
    Not that. Try again.
    Hint: It has eighty-eight of them.

After a wrong `--answer`, that line follows the message on standard error. A hint's bytes count toward
the chip's room. It's locked behind the earlier riddles as its own riddle is, but any guess brings it
out, so it's no secret from someone who has come that far. A version of wornflash from before there
were hints finds a card that has one unreadable.

## How it works
- **Wear** (src/cell.stet, src/chip.stet). New cells differ in speed by about 8%, and every pulse
  and read is noisy. The sender's 5,000 cycles make a cell 5% faster, so one cell tells you little.
- **Coding** (src/frame.stet, src/ecc.stet, src/layout.stet). The greeting gets a CRC-64 and a
  convolutional code. Each coded bit is spread over at least 128 pairs of cells, and is told by which
  cell of each pair is worn.
- **Developing** (src/stopwatch.stet, src/developer.stet). Each page is programmed in steps of 4 µs,
  and read after each. The pairs vote, a Viterbi decoder weighs the votes, and the checksum decides.
- **Riddles** (src/trail.stet, src/lock.stet). All that follows a riddle is enciphered with a random
  key, which each accepted answer unlocks. The locks and the cipher are made from HMAC-SHA-256, and no
  cryptographer has reviewed them. The checksum covers the whole trail, so a fading card loses all of
  it or none.

As measured on the usual chip, the longest greeting survives 30,000 rewrites and is gone by 40,000,
and a few words survive 80,000 and are gone by 100,000. Writing takes 0.1 s and developing 0.3 s,
and the card is 13 MB. The largest chip takes 2 s and 8 s, and up to 1.2 GB of memory. There each
riddle takes another second to draw.

## What's proved
The proofs say what a command does if it succeeds. That it does succeed, and doesn't panic or refuse
a good card, is only tested. So is the exit code that tells you whether it did. The proofs rely on the
claims of Stet's own libraries.

- **Blank cards.** The whole card that `write`, `blank` or `erase` saves is blank, and `dump` reads
  nothing but ff from such a file, whatever its wear and the noise. The proof stops at the bytes that
  `dump` reads, so their printing as hex is only tested.
- **The chip.** Programming, erasing or cycling a page changes no cell of any other, and reading
  changes none. In the model of one cell, a full pulse always programs it, and more wear never makes
  it slower. That the chip's vector loops follow this model is only tested.
- **Bulk wear.** Cycling a page in bulk leaves every cell's charge and wear exactly as programming
  and erasing it that many times would, for any count, data and starting state. Simulated use gives
  each page exactly the number of rewrites that it's passed.
- **The card file** gives back the chip that was saved in it.
- **Coding.** A greeting or a trail comes back exactly from an undamaged frame, and the decoder returns
  the frame that was encoded if every vote leans the right way. Mending wrong votes is only tested.
- **Nothing garbled.** The developer only returns a greeting or a trail whose frame has the right
  checksum. That's checked on every call. (Noise should pass it about once in 2^63 tries, which is an
  estimate.) `develop` prints nothing on standard output until it has one. If it's a greeting,
  `--plain` prints exactly that, and the picture is given exactly that. Drawing it is only tested.
- **Riddles.** A greeting and its riddles are written as one trail, which takes no more room than was
  counted for it, and never has the checksum that older versions look for. The cipher's keys are random
  bytes from the system, deciphering undoes enciphering, and a lock gives its key back to the answer
  that it was made for. How these parts are put together is only tested. So it isn't proved that what's
  behind a riddle is enciphered at all, or that a riddle opens to its own answers and no others.
- **The riddles file.** Every riddle that's read from it has an answer, and no answer has an invisible
  character. That a good file is accepted, and what's said of a bad one, is only tested.
- **Hints.** Once a riddle has been read from the card, its hint makes no difference to which answers
  open it, or to what's behind it. After a wrong `--answer`, the hint is that of the riddle which
  didn't open. The prompt only gives the hint of the riddle that it's asking. Until a line is too long
  to read, it only does so when the line just typed didn't open that riddle. The rest is only tested:
  that a wrong answer does bring the hint, that a right answer or an empty line at the prompt doesn't,
  and that each hint stays with its riddle from the file to the screen and shows nowhere else.
- **Asking.** `develop` only reads standard input if that and standard output are terminals and
  there's no `--plain`. It only asks for the riddle that it last drew, and times the chip just once.
- **Saving.** A command that changes a card only replaces a file that it has read as a card. `write`,
  `blank`, `use` and `erase` only succeed if their save did.
- **Huge input.** Every read of a file or of standard input has a limit, of at most 512 MiB.

The compiler checks that the developer, which takes no arguments, uses nothing but program, erase
and read. It even finds the chip's size that way. It also checks that `develop` and `dump` change no
file, that `write` and `blank` only use the library's call that refuses a taken name, and that cards
are only saved by its all-or-nothing calls.

## What's only tested
- That a greeting survives the trip through the cells, which is a matter of odds: on every size of
  chip, after an erase, after 10,000 rewrites, with half the pages worn out, and with data that wears
  the same columns. In a trial by hand, 2,000 of 2,000 full cards of the smallest size survived
  10,000 rewrites, and as many survived 20,000.
- That cards which have already been sent still develop, and that a greeting still wears the same
  cells. Three real cards are kept in test/sent, one of them with a pasted riddle, and
  src/first_edition.tests is a model of the first format.
- That unwritten and hopelessly worn cards are unreadable, and fading ones never garbled.
- That a riddles file is read as it looks, however its lines end and whatever is unseen around its
  labels, so that no answer or hint becomes part of a riddle.
- That answers match as they should, and that at every riddle of a generated trail just its own
  answers open it. A wrong answer should open a lock about once in 2^128 tries, which is an estimate.
- That a trail gives nothing away: the bytes after an unanswered riddle look random, and a later
  answer is no way around it. Tests can only find a plain leak, so the rest relies on HMAC-SHA-256.
- That a fading card never calls a right answer wrong, that the longest trail of 503 riddles opens,
  and that a trail in today's format still does. The older program was tried on riddles by hand.
- That a hint on any line of a riddles file changes no riddle's text or answers, and that it's shown
  as it was written but can't command the terminal. The program from before hints was tried by hand.
- What's said at the prompt, and the exit codes.
- That no key or paste during a reveal spoils the card or is judged, that Ctrl-C ends it, and that the
  terminal is left as it was. These are tried with the built program, on a real terminal.
- That each new chip has cells of its own, and each run fresh noise.
- That the command line reaches the right code with the right values.
- The error correction and the layout.
- That the picture shows all of a greeting but its direction marks, with its spaces, as one centered
  block, and that a drawing keeps its shape.
- That no greeting or riddle can command the terminal or break the frame, even while the picture is grainy.
  Every code point is tried between two letters, and longer greetings are generated. The tests take
  widths from Stet's library, but for the thirteen signs that NOTES.md lists, and so they too count a
  joined emoji as two columns.
- That a new card overwrites nothing, and a crash or a second command leaves no card half saved and
  loses no wear.
- That damage among a card's cells counts as wear, and that a command which can't print its last
  line has still saved its card.
- Speed and the card's size, with the built program. Memory is only measured by hand.
