# wornflash

wornflash makes a birthday card for someone who enjoys a puzzle. The card is a file that holds a
simulated flash chip, and the chip reads as completely blank. Your greeting is in the wear on its
cells, so even erasing the chip doesn't remove it. Your recipient develops it by timing which cells
flip first.

## Make a card
Build the program, put it on your PATH, and move to a folder where you can try it out:

```sh
stet build -o tmp/wornflash
export PATH="$PWD/tmp:$PATH"
cd tmp
```

Write a card. If you leave the greeting out, it's read from standard input.

```sh
wornflash write rosa.card "Happy birthday, Rosa!"
```

Send rosa.card to your recipient, who develops it:

```sh
wornflash develop rosa.card
```

On a terminal, this picture rises out of the grain like a photograph:

```text
  ╭─┸┸──┸┸──┸┸──┸┸──┸┸──┸┸──┸┸──┸┸──┸┸──┸┸──┸┸──┸┸──┸┸─╮
  │                                                    │
  │                 (   )   (   )   (                  │
  │                 ┃   ┃   ┃   ┃   ┃                  │
  │             ╭───┸───┸───┸───┸───┸───╮              │
  │             │~.~.~.~.~.~.~.~.~.~.~.~│              │
  │             │   *   o   *   o   *   │              │
  │          ═══╧═══════════════════════╧═══           │
  │                                                    │
  │               Happy birthday, Rosa!                │
  │                                                    │
  ╰─┰┰──┰┰──┰┰──┰┰──┰┰──┰┰──┰┰──┰┰──┰┰──┰┰──┰┰──┰┰──┰┰─╯
  4,194,304 cells timed, 0 of 512 bits mended.
```

The greeting is centered as one block, so a drawing keeps its shape if its lines fit in 46 columns.

You can try to find the greeting in the ordinary way, or to get rid of it. Here `dump` reads the chip
and finds nothing but ff, `use` fills it with other data over and over, and `erase` makes it blank
again. The greeting still comes back, and `--plain` prints just that, byte for byte.

```sh
wornflash dump rosa.card
wornflash use rosa.card --rewrites 10000
wornflash erase rosa.card
wornflash develop rosa.card --plain
```

You can also make a decoy, which is a card with nothing on it:

```sh
wornflash blank decoy.card
```

## Hide the greeting behind riddles
Put your riddles in a file, each followed by the answers that it accepts. A riddle may have one hint.

```sh
cat > hunt.txt <<'END'
What has keys, but opens no locks?
answer: piano
answer: a piano
hint: It has eighty-eight of them.

Where did we meet?
answer: café
END
wornflash write hunt.card "Happy birthday, Rosa!" --riddles hunt.txt
```

Each answer develops the next riddle, and the last develops the greeting.

```sh
wornflash develop hunt.card
```

On a terminal, that draws each riddle and asks for its answer, until the greeting comes or the input
ends. Whatever you type during a reveal is dropped without being shown, so wait for the prompt. Ctrl-C
still ends the program. Case and spaces don't matter in an answer, and a wrong one brings the hint:

```text
Your answer: organ
Not that. Try again.
Hint: It has eighty-eight of them.
```

Away from a terminal, or with `--plain`, `develop` asks nothing. The card remembers no progress, so
give the answers that you have so far, in order. The first of these prints the second riddle, and the
other prints the greeting.

```sh
wornflash develop hunt.card --plain --answer piano
wornflash develop hunt.card --plain --answer piano --answer CAFÉ
```

**Easy answers can be guessed.** Short of guessing, nobody can learn an answer or read what's behind
an unanswered riddle, even from the wear counts in the card file. But nothing limits the guesses, and
a program can try every word in a dictionary in a second. The number of riddles shows, and so do the
number of answers to the riddle at hand and the length of what's behind it. A hint is locked behind
the earlier riddles as its own riddle is, but any guess brings it out, so it's no secret from someone
who has come that far.

## Details
### Room
The usual chip is 512 KiB, or 4,194,304 cells, and holds 1,013 bytes. `--size` picks another power of
two, from 16 KiB (21 bytes) to 16,384 KiB (32,757 bytes). The greeting shares that room with the
riddles' text, their hints, and 64 bytes for each answer.

### Exit codes
| Code | Meaning |
|-|-|
| 0 | The command succeeded. |
| 1 | The card is unreadable. A faded card may still develop on another try. |
| 2 | An argument or a file is bad. |
| 3 | A riddle is still to be answered. |
| 4 | An `--answer` is wrong. Any hint follows the message, on one line of standard error. |

### How answers are matched
Answers match if they differ only in case, white space, direction marks or how an accent is encoded.
Accents and punctuation count. `write` refuses an answer that has one of the *invisible characters*,
U+00AD, U+200B, U+2060 and U+FEFF, and names its line and the character. Other look-alikes still
differ, such as `²` and `2`, `’` and `'`, or a heart with and without U+FE0F, so list both as answers.

### The riddles file
The file is UTF-8, of at most 1 MiB. A line ends with a line feed, U+2028 or U+2029, with any carriage
return just before it. A riddle's lines come back joined by line feeds, which take a byte each. Its
`hint:` line may come anywhere after its first line, even among or after its answers.

The labels `answer:` and `hint:` may be in any case. White space, direction marks and invisible
characters may come before the word, and between it and its colon, so `Answer : b` is an answer. A
line with nothing but those is blank. Any other spelling, such as `answers:`, is a riddle's text, and
your recipient will see it.

### Older versions
A version of wornflash from before there were riddles finds a card with riddles unreadable. One from
before there were hints finds a card with a hint unreadable.

NOTES.md has the finer rules, such as how the picture shows control characters and direction marks.

## Limits
- The system cuts a line of over 4,095 bytes that's pasted into `write` at a terminal, so use a file
  or a pipe.
- A decoy's file is smaller than a written card's until it has been used.
- A hint belongs to the riddle above it, even after a blank line. A riddle with no answer joins the
  next one.
- Arrow keys spoil an answer at the prompt.
- U+10FE80 to U+10FEFF show as U+FFFD in a hint or a picture.
- Terminals disagree about the width of joined emoji, such as `👏🏽`, a family or a heart with U+FE0F.
  Each counts as two columns here, so on some terminals it bends the frame.
- A key that's pressed in the instant between a reveal and its prompt may be echoed early, and is
  judged.
- On a dumb terminal, early typing can shift the card's top edge.
- A job in the background isn't animated.

## How it works
- **Wear** (src/cell.stet, src/chip.stet). New cells differ in speed by about 8%, and every pulse
  and read is noisy. The sender's 5,000 cycles make a cell 5% faster, so one cell tells you little.
- **Coding** (src/frame.stet, src/ecc.stet, src/layout.stet). The greeting gets a CRC-64 and a
  convolutional code. Each coded bit is spread over at least 128 pairs of cells, and is told by which
  cell of each pair is worn.
- **Developing** (src/stopwatch.stet, src/developer.stet). Each page is programmed in steps of 4 µs,
  and read after each. The pairs vote, a Viterbi decoder weighs the votes, and the checksum decides.
- **Riddles** (src/trail.stet, src/lock.stet). The riddles and the greeting are written as one
  *trail*. All that follows a riddle is enciphered with a random key, which each accepted answer
  unlocks. The locks and the cipher are made from HMAC-SHA-256, and no cryptographer has reviewed them.
  The checksum covers the whole trail, so a fading card loses all of it or none.
- **Drawing** (src/characters.stet, src/wrapping.stet, src/picture.stet, src/darkroom.stet). The text
  is made safe to show, wrapped and framed. The reveal then replays how the votes settled.

As measured on the usual chip, the longest greeting survives 30,000 rewrites and is gone by 40,000,
and a few words survive 80,000 and are gone by 100,000. Writing takes 0.1 s and developing 0.3 s,
and the card is 13 MB. The largest chip takes 2 s and 8 s, and up to 1.2 GB of memory. There each
riddle takes another second to draw.

## What's proved
`stet prove` checks these for every input. They say what a command does if it succeeds, and they rely
on the claims of Stet's own libraries.

**The chip**
- The whole card that `write`, `blank` or `erase` saves is blank. `dump` reads nothing but ff from
  such a file, whatever its wear and the noise.
- Programming, erasing or cycling a page changes no cell of any other, and reading changes none.
- In the model of one cell, a full pulse always programs it, and more wear never makes it slower.
- Cycling a page in bulk leaves every cell exactly as programming and erasing it that many times would.
- Simulated use gives each page exactly the number of rewrites that it's passed.
- The developer uses nothing but program, erase and read, even to find the chip's size.

**The greeting**
- A greeting or a trail comes back exactly from an undamaged frame.
- The decoder returns the frame that was encoded if every vote leans the right way.
- The developer only returns a greeting or a trail whose frame has the right checksum. That's checked
  on every call. Noise should pass it about once in 2^63 tries, which is an estimate.
- `develop` prints nothing on standard output until it has one of those. If it's a greeting, `--plain`
  prints exactly that, and the picture is given exactly that.

**Riddles and hints**
- Every riddle that's read from a riddles file has an answer, and no answer has an invisible character.
- A greeting and its riddles are written as one trail, which takes no more room than was counted for
  it, and never has the checksum that older versions look for.
- The cipher's keys are random bytes from the system, deciphering undoes enciphering, and a lock gives
  its key back to the answer that it was made for.
- Once a riddle has been read from the card, its hint makes no difference to which answers open it, or
  to what's behind it.
- After a wrong `--answer`, the hint is that of the riddle which didn't open.

**The terminal**
- `develop` only reads standard input if that and standard output are terminals and there's no
  `--plain`.
- It only asks for the riddle that it last drew, and times the chip just once.
- The prompt only gives the hint of the riddle that it's asking. Until a line is too long to read, it
  only does so when the line just typed didn't open that riddle.

**Files and commands**
- The card file gives back the chip that was saved in it.
- `develop` and `dump` change no file. `use` and `erase` only replace a file that they've read as a card.
- Cards are only saved by the library's all-or-nothing calls, and `write` and `blank` only use the one
  that refuses a taken name.
- `write`, `blank`, `use` and `erase` only succeed if their save did.
- Every read of a file or of standard input has a limit, of at most 512 MiB.

## What's only tested
`stet test --scripts` tries these on examples and on generated inputs, so they aren't proved.

**The chip**
- The chip's vector loops follow the model of one cell.
- Each new chip has cells of its own, and each run has fresh noise.
- `dump` prints the bytes that it read as hex.

**The greeting**
- A greeting survives the trip through the cells, which is a matter of odds. It's tried on every size
  of chip, after an erase, after 10,000 rewrites, with half the pages worn out, and with data that
  wears the same columns. In a trial by hand, 2,000 of 2,000 full cards of the smallest size survived
  10,000 rewrites, and as many survived 20,000.
- The error correction mends wrong votes, and the layout spreads each bit over the chip.
- Unwritten and hopelessly worn cards are unreadable, and fading ones are never garbled.
- Cards that have been sent still develop, and a greeting still wears the same cells. Three real cards
  are kept in test/sent, and src/first_edition.tests is a model of the first format.

**Riddles and hints**
- A good riddles file is accepted, and a bad one's mistake is named.
- The file is read as it looks, however its lines end and whatever is unseen around its labels, so no
  answer or hint becomes part of a riddle.
- Answers match as they should, and a riddle opens to its own answers and no others. A wrong answer
  should open a lock about once in 2^128 tries, which is an estimate.
- What's behind a riddle is enciphered: its bytes look random, and a later answer is no way around it.
  Tests can only find a plain leak, so the rest relies on HMAC-SHA-256.
- A fading card never calls a right answer wrong.
- The longest trail, of 503 riddles, opens, and so do kept trails in today's format. The programs from
  before riddles and hints were only tried by hand.
- Each hint stays with its riddle from the file to the screen, shows nowhere else, and changes no
  riddle's text or answers.
- A wrong answer brings the hint, as it was written. A right answer or an empty line doesn't.

**The terminal**
- The picture shows all of a greeting but its direction marks, with its spaces, as one centered block,
  and a drawing keeps its shape.
- No greeting, riddle or hint can command the terminal or break the frame, even while the picture is
  grainy. Every code point is tried. The tests take widths from Stet's library, but for the thirteen
  signs that NOTES.md lists, so they too count a joined emoji as two columns.
- The prompt says what it should.
- No key or paste during a reveal spoils the card or is judged, Ctrl-C ends it, and the terminal is
  left as it was. These are tried with the built program, on a real terminal.

**Files and commands**
- A command succeeds on a good card without a panic, and its exit code says how it ended.
- The command line reaches the right code with the right values.
- A new card overwrites nothing. A crash or a second command leaves no card half saved, and loses no
  wear.
- Damage among a card's cells counts as wear.
- A command that can't print its last line has still saved its card.
- The built program is fast enough, and its cards are small enough. Memory is only measured by hand.
