# Notes

## Open questions
- How much is "a modest amount of ordinary use"? It's taken to be 10,000 rewrites of every page.
- Should developing change the card? On a real chip it would wipe the data and add a cycle of wear.
  Here it works on the chip in memory, and leaves the card file alone.

## Rules that must always hold
1. A freshly written card reads as completely blank, and so does any card after an erase.
2. My greeting comes back exactly, even after a full erase and a modest amount of ordinary use.
3. I'm never shown a garbled wish. An unwritten or hopelessly worn card is reported as unreadable.
4. The developer doesn't cheat. It learns about the chip only by program, erase and read.
5. Wear that's applied in bulk is the wear that the same cycles would cause one at a time.
6. No command overwrites another file with a new card, or leaves me with half of one.
7. A chip of a few million cells is written and developed in seconds, at a few bytes a cell.
