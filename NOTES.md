# Notes

## Open questions about the spec
SPEC.md is a short brief. These are the readings that the program takes, any of which the owner may
want changed.

- **How do three notes pair with four?** Nothing is left out. One note of the smaller chord is used
  twice, so it splits in two, or two notes merge into it. Both moves count.
- **Which way is a move of six, straight across the circle?** It's as short up as down, so it makes
  two closest pairings, and the chord rises only if both do.
- **What if one closest pairing goes up, and another goes nowhere?** It hovers, since not every
  one moves upward. Falling mirrors rising, and all else is hovering.
- **Can a chord hold a note twice?** No. Its three or four notes are all different.
- **What is a full lap?** The players share one climb. Each rise adds its net steps, and whoever
  brings the total to twelve completes the lap, and plays again. If the closest pairings rise by
  different amounts, the smallest counts.
- **What if one or two cards are left, too few for a chord?** The player draws back up to three.

## Rules that must always hold
1. My chord rises only if every closest pairing moves upward overall. A tie between directions hovers.
2. The order in which I type my cards never matters.
3. Turning both chords equally around the circle never changes the verdict.
4. There's no highest play: whatever chord is on the table, some chord rises from it.
5. I shed cards only on my turn, by laying a rising chord that I hold, and the same goes for everyone.
6. No card is ever lost or made up.
7. Nobody else sees my hand, apart from the chords that I play.
