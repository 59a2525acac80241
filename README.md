# Forever Upward

Forever Upward is a card game for two to six players, who race to empty their hands by laying chords.
Each chord must seem to rise from the last. The twelve notes form a circle, so there's no highest
play, and the music can seem to climb forever. This program is the game's TCP server. You play it
from any line-by-line client, against other people or against computer players.

## Running the server
Build the server, and tell it where to listen.

    stet build
    tmp/main --listen 127.0.0.1:9000

It prints `listening on 127.0.0.1:9000`, and runs until you stop it. Games are kept in memory, so they
end when it does.

The server suits people who trust each other's manners. There are no accounts, tables have no host or
password, there's no limit for each address, and nothing is encrypted.

## Your first game
In another terminal, connect with a client such as `nc`.

    nc 127.0.0.1 9000

Below, `>` marks what you type, and isn't part of it. These lines show how one chord rises to another,
seat you at a table, add a computer player and deal.

    FOREVER UPWARD
    Race to empty your hand, by laying chords that seem to rise forever.
    Type join NAME to sit down, or help for the rules.
    Once you're seated, type bot to add a computer player.
    > compare C E G to C F A
    From C E G to C F A, the chord rose.
      C>C 0, E>F +1, G>A +2  (moves 3, net +3)
    > join ann
    ann sits down. Table main: ann.
    > bot
    easy-1 sits down. Table main: ann, easy-1.
    Type start when everyone is here.
    > start
    Everyone is dealt 14 cards.

    Your turn. Rise from C E G, or pass.
      Lap [............] 0/12  Stock 89  Cards: ann 14, easy-1 14
      table  C  .  .  .  E  .  .  G  .  .  .  .

Your hand comes next, with a column for each note. **The cards are shuffled, so what follows is one
deal among many, and yours will differ.** Type three or four different notes from your own hand, or
type `pass`. A good first try is a chord that's a step or two to the right of the one on the table.

      hand   .  C# D  D# E  F  F# G  G# .  A# .
                      D#    F  F#    G#
                            F
    > C# E A#
    ann plays C# E A#.
    From C E G to C# E A#, the chord rose.
      C>C# +1, E>E 0, G>A# +3  (moves 4, net +4)

The computer player moves next, and then it's your turn again. To play with friends, have each of them
connect and type `join NAME` before the deal. Anyone may sit at a waiting table, and anyone seated may
type `start`.

## How to play
You're dealt 14 cards, and C E G is on the table. On your turn, type three or four different notes
that you hold, in any order. The server pairs the old notes with yours by least total movement, and
gives one of three verdicts.

| The chord | If | Then you |
|-|-|-|
| rose | every closest pairing moves up overall | shed it, and it's the one to rise from |
| fell | every closest pairing moves down overall | keep it, and draw two cards |
| hovered | neither, as in a tie between directions | keep it, and draw one card |

Each rise adds its net steps to a climb that everyone shares. Whoever brings that to 12 completes a
lap, and plays again. If you're left with one or two cards, you draw back up to three. The first
with no cards wins. If the stock runs out, all who have the fewest cards win, and if everyone else
leaves, you do.

After a pass, a fall or a hover, you're told what would have risen, from your hand as it was before
you drew. Only you read that line, since it tells of your hand. In one deal among many, it looks like
this.

    ann passes, and draws a card.
    ann could have played C# F G#.
    You drew A.

If nothing would have, it says `ann held no chord that rises.` If several chords would have, it names
the one that moves least, which is the easiest to hear. In a tie, three notes come before four, and
then the chord that's lower at the first note where they differ, spelled upward from C.

| Command | What it does |
|-|-|
| `join NAME [TABLE]` | Seats you at a table, `main` unless you name another |
| `tables` | Lists the tables that are waiting for players |
| `bot [LEVEL]` | Seats a computer player between games: `easy` unless you say `normal` or `hard` |
| `dismiss NAME` | Removes a computer player between games |
| `start` | Deals a game |
| `play C F A`, or `C F A` | Plays a chord. Flats, as in `Bb`, and the numbers 0 to 11 work too |
| `pass` | Draws a card instead |
| `look` | Shows the table and your hand |
| `timeout` | Unseats a player who has held the turn for three minutes |
| `compare C E G to C F A` | Shows how any two chords are heard, when you aren't in a game |
| `help`, `leave`, `quit` | Gives the rules, leaves the table, or hangs up |

### Computer players
They play by the same rules as you, and move one to two seconds after the turn reaches them. A table
closes when its last person goes.

| Level | What it plays |
|-|-|
| `easy` | On the toss of a coin, either as `normal` does, or any chord that it holds, rising or not |
| `normal` | Any rising chord that it holds, picked at random |
| `hard` | The rising chord that leaves it the fewest plays to go, and then the most different notes |

With nothing to choose from, they pass. `hard` won 72.1% of 100,000 two-player games against `normal`,
leading in turn.

### Floods and slow connections
**If you read at least 1,000 bytes a second, you read of your turn within a minute of its start,**
whatever others type. That minute doesn't cover delay from what you type yourself, such as `help`, or
moves typed faster than you read their news.

So when others come, go and deal over and over, you're sent 5 KB of that news at once, and then 500
bytes a second. If there's more, you get only the latest, and are told that you missed some. Nobody's
commands wait, and moves aren't held back, however fast you play.

Nothing that others type can cost you your connection, or keep your move from being taken, even if
you read nothing. They can unseat you only by `timeout`.

## What's proved
The compiler proves each of these for every input.

Chords
- A chord rises exactly when every closest pairing moves upward overall, and falls exactly when
  every one moves downward. The pairings that are picked to be shown are closest ones.
- The same notes in any order make the same chord.
- Turning both chords equally around the circle leaves the verdict unchanged.
- There's no highest play: every chord rises to the one a step above it.

Games
- Every game is dealt from the full pack, 14 cards each, and after that no card is lost or made up.
- The deck is shuffled for each deal by Fisher-Yates, which favors no order so long as the system's
  random numbers are fair.
- A play is accepted exactly when the game is on, it's that player's turn, and they hold the cards.
  They shed those cards only if the chord rose, and nobody else's hand changes.
- A fall draws two cards, and a hover or a pass one, as far as the stock goes. A rise draws none,
  unless it leaves one or two cards, and then it draws back up to three.
- A lap is completed, and the turn kept, exactly when a rise brings the climb to 12 or more.
- A game is over exactly when a hand or the stock is empty, or one player is left. The winners are
  those with the fewest cards, so a player who sheds their last cards wins alone.
- After a pass, a fall or a hover, the table picks the right chord to tell the mover of. It was in
  their hand before the draw, it rises, and it's the easiest to hear, with ties broken as in "How to
  play". None is picked only when there was none.

Tables
- The players in a game are always those seated at its table, in the same order. You play, pass and
  look only as yourself. When you leave, nobody else loses a seat or a card, unless you were the last
  person there and the table closes.
- `timeout` works exactly when a turn has lasted three minutes or more, and only on the player whose
  turn it is. The clock starts again with each deal, each move, and when that player leaves, but not
  when another does.
- Hands and the stock are secret. What a table tells you doesn't depend on which cards are in the
  stock or in another's hand, apart from the chords that are played and the cards that you're dealt or
  draw. That covers `join`, `bot`, `dismiss`, `start`, `play`, `pass`, `look`, `timeout`, `leave`,
  the table's own line in `tables`, the line on what would have risen, and the end of a game.

Computer players
- The proofs above hold whether a seat is a person's or a computer player's.
- A computer player chooses from its own hand, the chord on the table and chance. What it's shown
  doesn't depend on the stock, or on another's hand.
- It plays only chords that it holds, and `normal` and `hard` play only chords that rise.
- When it moves, it makes the move that it chose, as itself, and at least a second into its own turn.
- `dismiss` picks only a computer player of that name, never a person, and never during a game.

News
- Until your connection begins to close, news that's added to what's waiting for you is kept whole and
  comes last, whatever is skipped to make room.
- News that's marked as a move, or as your own doing, isn't held back.

## What's only tested
The proofs about games and tables end at what one table decides, before that's put into words and
sent. Of the sending, only the two sentences under "News" are proved. No proof rules out a crash or a
hang. Tests check each of the following, but nothing proves it.

- **Words.** The server reads what you type, and words every reply correctly. That includes the
  verdict, the winners' names, and naming the chord that would have risen or saying that there was none.
- **Delivery.** Each message reaches only the player it's for, with no secret added and no news from
  another table. That includes refusals such as "You don't hold F", which tell of a hand. In one test,
  two servers with different hidden cards must tell a player the same for 12,000 random steps.
- **Verdicts.** Any two chords get a verdict. A test tries all 511,225 pairs.
- **What would have risen.** That line comes at the right place in the news, never follows a rise, and
  changes nothing in the game.
- **Shuffling back.** Nobody can tell where beaten chords or a leaver's cards went in the stock.
- **Running a table.** A table keeps the game as the deal and each move leave it, and knows the right
  time. It gives the next game's lead to the right player, and closes when its last person goes. A test
  compares the list in `tables` with a plain model for 8,000 random steps.
- **Connections.** Each connection is matched to its player and table, and slow, quiet and lost ones
  are handled. The server keeps every promise in "Floods and slow connections", including the minute.
  Each newcomer in a crowd is welcomed within a second, and `look` is answered within a second while
  10,000 people type `tables`.
- **Computer players.** A computer player moves once in each of its turns, within two seconds, even
  when 200 tables are playing. Each has the right name, chooses with the right odds, and passes when it
  should. `hard` sheds its last cards when it can, and wins its share of games.

Each time someone sits down, the server checks that their connection has no seat at that table yet.

### What can still happen
- An overloaded server can make any reply late, and a computer player's move too.
- Others can guess at your cards. Everyone sees the beaten chords, so counting cards gives the odds.
  Moves hint at a hand too: a computer player passes only when it has no rising chord.
- How long a move takes depends slightly on the hand. No proof or test covers what that gives away.

## Where things are
The program is in src/, and its longer proofs are in src/lemmas/.

| Module | What it does |
|-|-|
| main | Reads the options, and starts the server |
| chords, ear | Define notes and chords, and judge whether one chord rises from another |
| game, shuffler | Apply the rules of play, and put cards back in the stock |
| hindsight | Finds what would have risen |
| computer, pacer | Pick a computer player's move, and have it made on time |
| room | Runs one table, and decides what each player there is told |
| hall, directory | Hold all that connections share, and keep the waiting tables in order |
| outbox, allowance | Hold what a client has yet to be sent, and pace its news |
| talk | Runs one connection |
| commands | Reads a typed line |
| wording | Has every sentence that players read, apart from refusals |

Each refusal is worded beside its type, in commands, room or game.

A module's own tests are beside it, as in src/outbox.tests. The subjects that span several modules
are in src/tests/: tables, games, secrets, computer_players and floods. Two files there hold helpers.
scene.tests runs the real main on a simulated network, and steps.tests drives a hall at random.
src/helpers.tests has helpers for chords.

The scripts in test/ run the built server, and share driver.py. play.py plays 40 games at once,
computers.py times the computer players, flood.py floods a slow reader, welcome.py and tables.py time
crowds, and options.py checks the exit codes. slow/flood.py runs the floods for minutes, by hand.

`stet prove --thorough` checks the proofs, and `stet test --thorough --scripts` runs the tests. NOTES.md
has the rules that must always hold, and the smaller ones that this page leaves out.
