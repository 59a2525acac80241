# Notes

## Rules that must always hold
1. My chord rises only if every closest pairing moves upward overall. A tie between directions hovers.
2. The order in which I type my cards never matters.
3. Turning both chords equally around the circle never changes the verdict.
4. There's no highest play: whatever chord is on the table, some chord rises from it.
5. I shed cards only on my turn, by laying a rising chord that I hold, and the same goes for everyone.
6. No card is ever lost or made up.
7. Nobody else sees my hand, apart from the chords that I play, and nobody sees the order of the stock.
   This rule, like every other, holds with computer players at the table. So a computer player's
   choice depends only on its own hand, what the whole table has been told, and chance.
8. The shuffle favors no order of the cards.
9. My connection moves for my seat alone. Nothing that others type can cost me my connection, or keep
   my move from being taken. They can unseat me only by `timeout`, after I've held the turn for three
   minutes.
10. If I read 1,000 bytes a second, nothing that others type keeps me from learning of my turn within
    a minute. That minute doesn't cover delay from what I type myself.
11. A computer player moves exactly once each time that the turn is its own, and at no other time, so
    no game ever stalls on it.
12. What I'm told would have risen is true, and changes nothing in the game. A chord that's named is
    one that I held before drawing, and it would have risen. I'm told that I held no chord that rises
    only when there was none.
13. `tables` always shows the first 20 waiting tables by name, as they are now, and counts the rest
    exactly.

## Other rules
Chords
- When three notes pair with four, nothing is left out. One note of the smaller chord is used twice,
  so it splits in two, or two notes merge into it. Both moves count.
- A move of six, straight across the circle, is as short up as down. It makes two closest pairings,
  and the chord rises only if both do.
- If the closest pairings differ in net movement, the lowest and the highest are both shown. In a
  rise, the lowest is what's added to the climb.

Games
- The pack has ten cards of each note. Beaten chords, and the hand of a player who leaves, are
  shuffled into the stock, so they can be drawn again at once.
- Steps beyond a lap count toward the next. A fall or a hover doesn't move the climb.
- A move that's out of turn, misspelled or not in the hand is refused, and costs nothing.
- The line on what would have risen comes straight after the news of the move, and before "You drew",
  even if that move empties the stock. A refused move has no such line.
- The first to sit down leads the first game, and the lead moves on one seat after each game. If
  the leader has left, it goes to the next player along.
- Nobody can join a table during a game, even a player who left it or was disconnected. Whoever tries
  is told how to start another.

Computer players
- Anyone seated may use `bot` and `dismiss`. A bad level is refused before anything else is checked,
  and `dismiss` with no name is refused as it is for an unknown one.
- A computer player sits at the end of the table. Its name is its level, a hyphen, and the lowest
  number from 1 that no computer player at that table has, whatever its level.
- They count toward the two to six, show in `tables`, take the lead in their turn, and stay from game
  to game. They never start a game, or take over a leaver's seat.
- A lap's extra turn has its own pause. Nothing that others type hurries or delays a pause.
- When `easy` or `normal` picks at random, each different chord is as likely as another, however many
  copies of its notes are in the hand.
- `hard` sheds its last cards whenever it can. It wins at least 65% of two-player games against
  `normal`, when they lead in turn.
- The welcome, `help` and the refusal to start alone all mention `bot`.

Tables and connections
- Names of people and tables are 1 to 16 ASCII letters or digits, and are shown in lower case. A
  person's name only has to be unique at their table.
- There's no limit on players or tables but the machine's.
- `tables` lists full tables too.
- A table that closes does so at once, however its last person went. Its computer players and any
  game go with it, and its name is free again.
- A player's second connection may `compare` during their game.
- A newcomer is welcomed within a second, whatever was typed before they came.
- A client is disconnected after an hour without typing, or for a line of over 256 bytes.
- A client that quits, or stops sending, loses its seat at once, and has an hour to read what's left.
- A shutdown names no winner.

Slow clients and floods
- A client that types faster than it reads is made to wait. Once its lines have left over 8 KB waiting
  on a full connection, its next line waits too. In a game that's for 20 ms at most. Otherwise it's
  until the client reads, and after an hour with nothing read it's disconnected.
- The 5 KB in README.md is each client's own allowance for news of others' `join`, `leave`, `bot`,
  `dismiss`, `start`, `timeout` and hanging up. It doesn't refill for a moment after each move, or for
  up to five seconds after many. After a game that ends with a move, 2 KB of such news and the next
  deal are free.
- Once the allowance is spent, such news is held for about a second, or up to seven after fast play.
  It goes at once with another's move, or with the client's own coming, going or dealing. The client's
  own move skips it. Answers, such as to `look`, and refusals overtake it.
- A client skips to the latest, and is told so, when over 400 bytes would be held, or over 32 KB would
  be waiting to be sent.
