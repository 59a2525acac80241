# Notes

## Open questions about the spec
- Does rule 16 cover a player who types moves faster than she reads their news? The server can't tell
  her from a fast player, whom it mustn't slow. So her own lines can put her behind, and README.md
  says so.

## Rules that must always hold
1. My chord rises only if every closest pairing moves upward overall. A tie between directions hovers.
2. The order in which I type my cards never matters.
3. Turning both chords equally around the circle never changes the verdict.
4. There's no highest play: whatever chord is on the table, some chord rises from it.
5. I shed cards only on my turn, by laying a rising chord that I hold, and the same goes for everyone.
6. No card is ever lost or made up.
7. Nobody else sees my hand, apart from the chords that I play, and nobody sees the order of the stock.
8. The shuffle favors no order of the cards.
9. My connection moves for my seat alone. Nothing that others type can cost me my connection, or keep
   my move from being taken. They can unseat me only by `timeout`, after I've held the turn for three
   minutes.
10. A computer player never cheats. Its choice depends only on its own hand, what the whole table has
    been told, and chance, and never on another's hand or the order of the stock.
11. A computer player moves exactly once each time that the turn is its own, and at no other time, so
    no game ever stalls on it.
12. Every rule that holds for people holds with computer players at the table.
13. A chord that I'm told I could have played is one that I held before drawing, and it would have
    risen. I'm told that I held no chord that rises only when there was none.
14. Being told what would have risen changes nothing in the game: the same cards are drawn, and the
    same player moves next.
15. `tables` always shows the first 20 waiting tables by name, as they are now, and counts the rest
    exactly.
16. If I read 1,000 bytes a second, nothing that others type keeps me from learning of my turn within
    a minute.

## Other rules
Chords
- A chord's three or four notes are all different.
- When three notes pair with four, nothing is left out. One note of the smaller chord is used twice,
  so it splits in two, or two notes merge into it. Both moves count.
- A move of six, straight across the circle, is as short up as down. It makes two closest pairings,
  and the chord rises only if both do.
- If one closest pairing goes up and another goes nowhere, the chord hovers. Falling mirrors rising.
- If the closest pairings differ in net movement, the lowest and the highest are both shown. In a
  rise, the lowest is what's added to the climb.

Games
- The pack has ten cards of each note. Beaten chords, and the hand of a player who leaves, are
  shuffled into the stock, so they can be drawn again at once.
- If the stock runs out, the game ends, and all who have the fewest cards win.
- A player who is left with one or two cards, too few for a chord, draws back up to three.
- The players share one climb. Whoever brings it to twelve completes a lap, and plays again.
- Steps beyond a lap count toward the next. A fall or a hover doesn't move the climb.
- A move that's out of turn, misspelled or not in the hand is refused, and costs nothing.
- Only the mover reads what would have risen, so nobody reads a computer player's.
- The line on what would have risen comes straight after the news of a pass, a fall or a hover, and
  before "You drew", even if that move empties the stock. A rise or a refused move has no such line.
- The first to sit down leads the first game, and the lead moves on one seat after each game. If
  the leader has left, it goes to the next player along.
- Nobody can join a table during a game, and whoever tries is told how to start another. A player who
  leaves or is disconnected can't come back into that game, and if only one is left, they win.
- The three minutes for `timeout` start again with each move, including before a lap's extra turn,
  and when the player who holds the turn leaves.

Computer players
- Anyone seated may use `bot` and `dismiss`, but not during a game. `dismiss` never removes a person.
  A bad level is refused before anything else is checked, and `dismiss` with no name as an unknown one.
- A computer player sits at the end of the table. Its name is its level, a hyphen, and the lowest
  number from 1 that no computer player at that table has, whatever its level.
- They count toward the two to six, show in `tables`, take the lead in their turn, and stay from game
  to game. They never start a game, or take over a leaver's seat.
- One moves between one and two seconds after the turn reaches it, and a lap's extra turn has its own
  pause. Nothing that others type hurries or delays it.
- `normal` plays one of the different rising chords that it holds, each as likely as another. `easy`
  does so on heads, and on tails plays any of the different chords that it holds, each as likely as
  another. With none to choose from, they pass.
- `hard` plays only chords that rise, and sheds its last cards whenever it can. It wins at least 65%
  of two-player games against `normal`, when they lead in turn.
- When the last person at a table goes, in whatever way, the table closes at once, with its computer
  players and any game. Its name is free again.
- The welcome, `help` and the refusal to start alone all mention `bot`.

Tables and connections
- A table has no host or password. Anyone may sit at a waiting table, and anyone seated may `start`.
- A player's second connection may `compare` during their game.
- There's no limit on players or tables but the machine's, and none for each address.
- A newcomer is welcomed within a second, whatever was typed before they came.
- Names of people and tables are 1 to 16 ASCII letters or digits, and are shown in lower case. A
  person's name only has to be unique at their table.
- `tables` lists full tables too. Even when 10,000 people type it at once, another player is answered
  within a second.
- A client is disconnected after an hour without typing, or for a line of over 256 bytes.
- If over 8 KB of answers to a client's own lines are waiting on a full connection, its next line
  waits too. In a game that's for 20 ms at most. Otherwise it's until the client reads, and after an
  hour with nothing read it's disconnected.
- A client that quits, or stops sending, loses its seat at once, and has an hour to read what's left.
- When over 32 KB of messages would be waiting for a client, it skips to the latest, and is told so.
- A shutdown names no winner.

Floods
- Each client has its own allowance, README.md's 5 KB, for news of others' `join`, `leave`, `bot`,
  `dismiss`, `start`, `timeout` and hanging up. It doesn't refill for a moment after each move, or for
  up to five seconds after many.
- After a game that ends with a move, 2 KB of such news and the next deal are free.
- Once the allowance is spent, such news is held for about a second, or up to seven after fast play.
  When over 400 bytes would be held, it skips to the latest.
- Held news goes at once with another's move, or with the client's own coming, going or dealing. The
  client's own move skips it. Answers, such as to `look`, and refusals overtake it.
