# Reviews

## 2027-01-09, at a5c3998: no bug found
All of this was tried against the built server, over real sockets.

- `compare` on all 511,225 pairs of chords, typed in random order. Every verdict, pairing and figure
  matched a separate judge, written from SPEC.md and NOTES.md.
- 7,237 games of two to six people, with 360,000 moves, 3,700 leavers and some moves out of turn. A
  separate referee checked hands, stock, laps, turns, winners, who leads next, and the line on what
  would have risen: its chord, its place, and that only the mover reads it.
- Odd text: ♯ and ♭, huge numbers, bad UTF-8, telnet bytes, escape codes and `normal-1` as names, an
  HTTP request, overlong lines, and 5,000 commands sent just before hanging up.
- Twenty people joining one table at once, six typing `start` at once, `timeout` at 179 and 180
  seconds of real time, a line left half typed for three minutes, and a restart during a game.
- Floods of `compare`, `tables` and blank lines, with up to 10,000 other tables open. Computer players
  still moved in 1.2 to 1.3 seconds. A flood of news didn't unseat a client reading 100 bytes a second.

### For the owner to decide
README.md or NOTES.md names each of these gaps, so none is counted as a bug.

1. **A stranger can cost a paused player their seat in a minute, not three.** A stranger typed `join`
   and `leave` 40,000 times at a waiting table, and a game then began. A player whose client read
   nothing, as when it's suspended, was dropped 51 seconds into their first turn, with no `timeout`.
   Rule 9 promises three minutes. Is this exception acceptable?
2. **One machine can hold up every table.** With 10,000 connections each at its own table, and all
   typing `tables` at once, another player's `look` waited over six seconds. Having no limit for each
   address was settled when that wait was put at about four.
3. **Should the whole table read what would have risen?** Only the mover does. It's the open question
   in NOTES.md. Telling the others would show them three or four cards of that hand after most misses.

Also tried, and harmless in play: how long a pass takes hints at the hand. On the server's own machine
it took about 0.09 ms with seven different notes, and 0.19 ms with eleven.

## 2027-01-09, at 2bde04c: one bug
This review looked where the one above didn't, again against the built server.

### Bug: a stranger's flood unseats a player who goes on reading
**Input.** On a fresh server, over loopback, with ordinary socket settings:
1. Ann types `join ann`. Her client reads 100 bytes every tenth of a second throughout, which is about
   the speed of a 9600-baud terminal.
2. Eve sends `join eve` and `leave` 5,000 times, which takes a third of a second. She sends them 100
   pairs at a time, reading her replies and resting 5 ms after each batch.
3. Eve types `join eve` and `start`. It's Ann's turn, and five seconds later Ann types `pass`.

**The right answer.** Ann keeps her seat, and her pass is taken. README.md says that "nobody can unseat
you by flooding you with news, so long as you go on reading". NOTES.md gives her three minutes (rule 9),
drops her only after a minute "with nothing read", and has her skip ahead once 32 KB is waiting.

**What it did.** The pass was never taken. About a minute after the deal, with no `timeout` typed, Eve
read "ann leaves the table." and "Everyone else has left. eve wins!" Ann had never stopped reading, and
saw neither the deal nor a goodbye. That happened in all five such runs, with 5,000 to 50,000 pairs,
and at 100 bytes a second too. With no flood, the same client played as usual.

**A second way to lose the seat.** Where the flood left her connected, as when Ann's receive buffer was
set to 4 KB, the deal came behind 300 KB or more of old news. Ann, waiting to be told of her turn,
hadn't seen it after three minutes, and Eve's `timeout` unseated her. At 2,000 bytes a second she still
hadn't seen it by then. At 3,000 it took 125 seconds, at 10,000 it took 38, and at 50,000 it took 7.

So it takes a hostile stranger and a slow reader. But it corrects the review above: reading 100 bytes a
second isn't always enough, and its first gap isn't only for a client that reads nothing.

### Also tried, with nothing wrong
- 31,552 games of one person against one to five computer players of mixed levels, at 1,000 tables at
  once. A separate referee checked 397,000 computer moves: verdicts, card counts, laps, turns, winners
  and leads. Each came after about 1.2 seconds, and memory stayed under 40 MB. It couldn't see their
  hands, so it didn't check their odds, and no game ran out of stock.
- Computer players' timing with 3,000 tables, with 200 tables while 500 connections flooded, and while
  2,000 connections kept opening and closing tables in a computer's turn. The slowest took 1.43 seconds.
- Whether one rise can finish two laps. It can't, since no rise adds more than 10.
- The hour without typing, in real time: unseated, seated, hearing news, in a game, with half a line
  typed, and typing at 59 minutes. The quiet ones were dropped on the hour, and the others stayed.
- 57,871 connections that typed at 40 shared tables and broke off abruptly. No seat or table was left.
- A server out of file descriptors. Newcomers were told that it's full, and a game went on.
- SIGTERM and SIGINT during a game. Everyone was told, and nobody was named a winner.
- Lines of 256 and 257 bytes, bare CRs, tabs, Unicode spaces, `Cb` and `E#`, and commands as names.
