# Notes

## Open questions about the spec
SPEC.md is a short brief. These are the readings that the program takes, any of which the owner may
want changed.

- **How do three notes pair with four?** Nothing is left out. One note of the smaller chord is used
  twice, so it splits in two, or two notes merge into it. Both moves count.
- **Which way is a move of six, straight across the circle?** It's as short up as down, so it makes
  two closest pairings, and the chord rises only if both do.
- **What if one closest pairing goes up, and another goes nowhere?** It hovers, since not every
  one moves upward. Falling mirrors rising, and all else is hovering.
- **Can a chord hold a note twice?** No. Its three or four notes are all different.
- **What is a full lap?** The players share one climb. Each rise adds its net steps, and whoever
  brings the total to twelve completes the lap, and plays again. If the closest pairings rise by
  different amounts, the smallest counts.
- **What if one or two cards are left, too few for a chord?** The player draws back up to three.
- **Do beaten chords come back?** Yes, they're shuffled into the stock. They could instead wait in a
  discard pile until the stock runs out, or leave the game.
- **Should a table be able to keep strangers out?** It can't. Anyone may sit at a waiting table, type
  `start` before the rest arrive, or fill its screens by coming and going. A table could instead have
  a host, or a password.
- **Does it matter that a second connection can `compare` during a game?** It's allowed, since there
  are no accounts. To stop it, `compare` would have to go.
- **How many players must one server hold?** There's no limit but the machine's, and `tables` sorts
  every waiting table. If 10,000 clients each open a table and all ask at once, everyone waits about
  four seconds. A limit for each address would curb that, but would also hit a shared network.

## Rules that must always hold
1. My chord rises only if every closest pairing moves upward overall. A tie between directions hovers.
2. The order in which I type my cards never matters.
3. Turning both chords equally around the circle never changes the verdict.
4. There's no highest play: whatever chord is on the table, some chord rises from it.
5. I shed cards only on my turn, by laying a rising chord that I hold, and the same goes for everyone.
6. No card is ever lost or made up.
7. Nobody else sees my hand, apart from the chords that I play, and nobody sees the order of the stock.
8. The shuffle favors no order of the cards.
9. My connection moves for my seat alone, and I'm unseated by another only after holding the turn for
   three minutes.

## Other rules
- The pack has ten cards of each note. Beaten chords, and the hand of a player who leaves, are
  shuffled into the stock, so they can be drawn again at once.
- If the stock runs out, the game ends, and all who have the fewest cards win.
- Steps beyond a lap count toward the next. A fall or a hover doesn't move the climb.
- A move that's out of turn, misspelled or not in the hand is refused, and costs nothing.
- If the closest pairings differ in net movement, the lowest and the highest are both shown.
- The first to sit down leads the first game, and the lead moves on one seat after each game. If
  the leader has left, it goes to the next player along.
- Nobody can join a table during a game. A player who leaves or is disconnected can't come back into
  that game, and if only one is left, they win.
- The three minutes for `timeout` start again with each move, including before a lap's extra turn,
  and when the player who holds the turn leaves.
- Names of players and tables are 1 to 16 ASCII letters or digits, and are shown in lower case. A
  player's name only has to be unique at their table.
- `tables` lists the first 20 by name, full ones included, and counts the rest.
- A client is disconnected after an hour without typing, for a line of over 256 bytes, or once its
  connection has been full for a minute with nothing read.
- When over 32 KB of messages would be waiting for a client, it skips to the latest, and is told so.
