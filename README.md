# wornflash

A birthday card for someone who enjoys a puzzle: a simulated flash chip that reads as completely
blank. The greeting is in the wear on its cells, and is developed by timing which of them flip first.

Build it with `stet build -o tmp/wornflash`, and put that on your PATH.

    wornflash write rosa.card "Happy birthday, Rosa!"   # or give the greeting on standard input
    wornflash dump rosa.card                            # nothing but ff
    wornflash use rosa.card --rewrites 10000            # fill it with other data, over and over
    wornflash erase rosa.card                           # nothing but ff again
    wornflash develop rosa.card

      ╭─┸┸──┸┸──┸┸──┸┸──┸┸──┸┸──┸┸──┸┸──┸┸──┸┸──┸┸──┸┸──┸┸─╮
      │                                                    │
      │                 (   )   (   )   (                  │
      │                 ┃   ┃   ┃   ┃   ┃                  │
      │             ╭───┸───┸───┸───┸───┸───╮              │
      │             │~.~.~.~.~.~.~.~.~.~.~.~│              │
      │             │   *   o   *   o   *   │              │
      │          ═══╧═══════════════════════╧═══           │
      │                                                    │
      │               Happy birthday, Rosa!                │
      │                                                    │
      ╰─┰┰──┰┰──┰┰──┰┰──┰┰──┰┰──┰┰──┰┰──┰┰──┰┰──┰┰──┰┰──┰┰─╯
      4,194,304 cells timed, 0 of 512 bits mended.

On a terminal the picture rises out of the grain like a photograph. `develop --plain` prints just the
greeting, byte for byte, and `wornflash blank decoy.card` makes a card with nothing on it. The exit
code is 1 for an unreadable card, and 2 for a bad argument or file.

The usual chip is 512 KiB, or 4,194,304 cells, and holds 1,013 bytes of greeting. `--size` picks
another power of two, from 16 KiB (21 bytes) to 16,384 KiB (32,757 bytes).

## How it works
- **Wear** (src/cell.stet, src/chip.stet). New cells differ in speed by about 8%, and every pulse
  and read is noisy. The sender's 5,000 cycles make a cell 5% faster, so one cell tells you little.
- **Coding** (src/frame.stet, src/ecc.stet, src/layout.stet). The greeting gets a CRC-64 and a
  convolutional code. Each coded bit is spread over at least 128 pairs of cells, and is told by which
  cell of each pair is worn.
- **Developing** (src/stopwatch.stet, src/developer.stet). Each page is programmed in steps of 4 µs,
  and read after each. The pairs vote, a Viterbi decoder weighs the votes, and the checksum decides.

As measured on the usual chip, the longest greeting survives 30,000 rewrites and is gone by 40,000,
and a few words survive 80,000 and are gone by 100,000. Writing takes 0.1 s and developing 0.3 s,
and the card is 13 MB. The largest chip takes 2 s and 8 s, and up to 1.2 GB of memory.

## What's proved
- A page that was just erased or cycled reads as blank, whatever its wear and the noise. Writing a
  greeting cycles every page, and `erase` erases every page.
- A full pulse programs any cell, and more wear never makes a cell slower.
- A cell's wear count is the same whether cycles are added in bulk or one at a time.
- A greeting comes back exactly from an undamaged frame.
- The developer only returns a greeting whose frame has the right checksum. That's checked on every
  call, and noise would pass it about once in 2^64 tries.

The compiler checks that the developer, which takes no arguments, uses nothing but program, erase
and read. It even finds the chip's size that way. It also checks that `develop` and `dump` change no
file, and that cards are only saved by the library's all-or-nothing calls.

## What's only tested
- That a greeting survives the trip through the cells, which is a matter of odds: after an erase,
  after 10,000 rewrites, with half the pages worn out, and with data that wears the same columns.
- That unwritten and hopelessly worn cards are unreadable, and fading ones never garbled.
- The error correction, the layout, the card file and the picture.
- That a page cycled in bulk matches one cycled by hand, and the vector loops match plain ones.
- That a new card overwrites nothing, and a crash or a second command leaves no card half saved.
- Speed and the card's size, with the built program.
