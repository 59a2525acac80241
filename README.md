# Forever Upward

A shedding card game for two to six, with no highest play. Each chord must seem to rise from the
last, around a circle of twelve notes. It's a TCP server, and any line-by-line client can play.

    stet build
    tmp/main --listen 127.0.0.1:9000

Each player connects, as with `nc 127.0.0.1 9000`, and types `join NAME`. Then anyone types `start`.
To play alone, type `bot` first. Games are kept in memory.

The server suits people who trust each other's manners. There are no accounts, tables have no host or
password, there's no limit for each address, and nothing is encrypted.

## How to play
You're dealt 14 cards, and C E G is on the table. On your turn, type three or four different notes
that you hold, in any order. The server pairs the old notes with yours by least total movement.

    Your turn. Rise from C E G, or pass.
      Lap [............] 0/12  Stock 89  Cards: ann 14, bob 14
      table  C  .  .  .  E  .  .  G  .  .  .  .
      hand   .  C# D  D# E  F  F# G  G# .  A# .
                      D#    F  F#    G#
                            F
    C# E A#
    ann plays C# E A#.
    From C E G to C# E A#, the chord rose.
      C>C# +1, E>E 0, G>A# +3  (moves 4, net +4)

| The chord | If | Then you |
|-|-|-|
| rose | every closest pairing moves up overall | shed it, and it's the one to rise from |
| fell | every closest pairing moves down overall | keep it, and draw two cards |
| hovered | neither, as in a tie between directions | keep it, and draw one card |

Each rise adds its net steps to a climb that everyone shares. Whoever brings that to 12 completes a
lap, and plays again. If you're left with one or two cards, you draw back up to three. The first
with no cards wins.

After a pass, a fall or a hover, you're told what would have risen, from your hand as it was before
you drew. Only you read that line, since it tells of your hand.

    ann passes, and draws a card.
    ann could have played C# F G#.
    You drew A.

If nothing would have, it says `ann held no chord that rises.` If several chords would have, it names
the one that moves least, which is the easiest to hear. In a tie, three notes come before four, and
then the chord that's lower at the first note where they differ, spelled upward from C.

| Command | What it does |
|-|-|
| `join NAME [TABLE]` | Seats you at a table, `main` unless you name another |
| `tables` | Lists the tables that are waiting for players |
| `bot [LEVEL]` | Seats a computer player between games: `easy` unless you say `normal` or `hard` |
| `dismiss NAME` | Removes a computer player between games |
| `start` | Deals a game |
| `play C F A`, or `C F A` | Plays a chord. Flats, as in `Bb`, and the numbers 0 to 11 work too |
| `pass` | Draws a card instead |
| `look` | Shows the table and your hand |
| `timeout` | Unseats a player who has held the turn for three minutes |
| `compare C E G to C F A` | Shows how any two chords are heard, when you aren't in a game |
| `help`, `leave`, `quit` | Gives the rules, leaves the table, or hangs up |

### Computer players
They play by the same rules as you, and move one to two seconds after the turn reaches them. A table
closes when its last person goes.

| Level | What it plays |
|-|-|
| `easy` | On the toss of a coin, either as `normal` does, or any chord that it holds, rising or not |
| `normal` | Any rising chord that it holds, picked at random |
| `hard` | The rising chord that leaves it the fewest plays to go, and then the most different notes |

With nothing to choose from, they pass. `hard` won 72.1% of 100,000 two-player games against `normal`,
leading in turn.

## What's proved
Chords
- A chord rises exactly when every closest pairing moves upward overall, and falls exactly when
  every one moves downward. The pairings that are picked to be shown are closest ones.
- The same notes in any order make the same chord.
- Turning both chords equally around the circle leaves the verdict unchanged.
- There's no highest play: every chord rises to the one a step above it.

Games
- Every game is dealt from the full pack, 14 cards each, and after that no card is lost or made up.
- The deck is shuffled for each deal by Fisher-Yates, which favors no order so long as the system's
  random numbers are fair.
- A play is accepted exactly when the game is on, it's that player's turn, and they hold the cards.
  They shed those cards only if the chord rose, and nobody else's hand changes.
- A fall draws two cards, and a hover or a pass one, as far as the stock goes. A rise draws none,
  unless it leaves one or two cards, and then it draws back up to three.
- A lap is completed, and the turn kept, exactly when a rise brings the climb to 12 or more.
- A game is over exactly when a hand or the stock is empty, or one player is left. The winners are
  those with the fewest cards, so a player who sheds their last cards wins alone.
- After a pass, a fall or a hover, the mover is told what would have risen. A chord that's named was
  in their hand before the draw, rises, and comes first by the order above. "No chord" is said only
  when there was none.

Tables
- A game's seats are always those of the table's members, in the same order. A connection plays,
  passes and looks only as itself. When it leaves, nobody else loses a seat or a card.
- Time can be called exactly when a turn has lasted three minutes, and only on its holder. The clock
  starts again with each deal, each move, and when the turn's holder leaves, but not when another does.
- What a table tells you doesn't depend on which cards are in the stock or in another's hand, apart
  from the chords that are played and the cards that you're dealt or draw. That covers joining, the
  deal, plays, passes, what would have risen, `look`, `timeout`, leaving, the ending, refusals and its
  line in `tables`, and `bot` and `dismiss`.

Computer players
- The proofs above hold whether a seat is a person's or a computer player's.
- A computer player chooses from its own hand, the chord on the table and chance. What it's shown
  doesn't depend on the stock, or on another's hand.
- It plays only chords that it holds, and `normal` and `hard` play only chords that rise.
- It makes the move that it chose, as itself, on its own turn, and at least a second into that turn.
- `dismiss` picks only a computer player of that name, never a person, and never during a game.

### Where the proofs stop
- They cover calls that return. That any two chords do get a verdict is tested, for all 511,225 pairs.
- The proof of secret hands is about one table, and the methods of Room that src/lemmas/secrecy.stet
  lists. That the hall passes each message to its own client, and adds no secret, is tested: two halls
  with different hidden cards take 12,000 random steps and every kind of command, and must tell a
  client the same. Nothing checks how long a reply takes.
- The proofs about seats cover commands. That nobody can unseat you by getting your connection
  dropped, as with a flood of news, is tested. If you read nothing at all for a minute, a flood can.
- Beaten chords and a leaver's cards are shuffled into the stock. That nobody can tell where they
  went is tested. Everyone saw the chords, so a player who counts cards still learns the odds.
- Of the line on what would have risen, the proof covers which chord is picked and who is sent it. Its
  words, its place in the news, that a rise has none, and that it leaves the game as it would have
  been, are tested.
- That a connection never takes a second seat at a table is checked at run time.
- That a computer player does move, once in each turn and within two seconds, is tested, including at
  200 tables of the built server. A server that's overloaded makes it late, as it does every reply.
- A computer player's moves can hint at its hand, as a person's do. If it passes, it has no rising chord.

These are only tested too: reading commands and wording replies, including the names of the winners
and the news of a refill; that a table keeps the game as each move leaves it, and is told the right
time; matching a socket to its client and its table, and that it hears from no other table; who leads
the next game; the list of tables; slow, quiet or lost connections; computer players' names, their
odds, when they pass, and that `hard` sheds its last cards and wins its share; and closing a table.

## Where things are
In src/, chords and ear judge chords. game has the rules of play, and shuffler puts cards back in the
stock. room is one table, and hall is all that connections share. commands reads lines, wording writes
them, and talk runs a connection. computer picks a computer player's move, and pacer has it made on
time. hindsight finds what would have risen. The longer proofs are in src/lemmas/. Against the built
server, test/play.py plays 40 games at once, and test/computers.py times the computer players.
NOTES.md has the smaller rules.
