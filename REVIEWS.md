# Reviews

## 2027-01-09, at a5c3998: no bug found
All of this was tried against the built server, over real sockets.

- `compare` on all 511,225 pairs of chords, typed in random order. Every verdict, pairing and figure
  matched a separate judge, written from SPEC.md and NOTES.md.
- 7,237 games of two to six people, with 360,000 moves, 3,700 leavers and some moves out of turn. A
  separate referee checked hands, stock, laps, turns, winners, who leads next, and the line on what
  would have risen: its chord, its place, and that only the mover reads it.
- Odd text: ♯ and ♭, huge numbers, bad UTF-8, telnet bytes, escape codes and `normal-1` as names, an
  HTTP request, overlong lines, and 5,000 commands sent just before hanging up.
- Twenty people joining one table at once, six typing `start` at once, `timeout` at 179 and 180
  seconds of real time, a line left half typed for three minutes, and a restart during a game.
- Floods of `compare`, `tables` and blank lines, with up to 10,000 other tables open. Computer players
  still moved in 1.2 to 1.3 seconds. A flood of news didn't unseat a client reading 100 bytes a second.

### For the owner to decide
README.md or NOTES.md names each of these gaps, so none is counted as a bug.

1. **A stranger can cost a paused player their seat in a minute, not three.** A stranger typed `join`
   and `leave` 40,000 times at a waiting table, and a game then began. A player whose client read
   nothing, as when it's suspended, was dropped 51 seconds into their first turn, with no `timeout`.
   Rule 9 promises three minutes. Is this exception acceptable?
2. **One machine can hold up every table.** With 10,000 connections each at its own table, and all
   typing `tables` at once, another player's `look` waited over six seconds. Having no limit for each
   address was settled when that wait was put at about four.
3. **Should the whole table read what would have risen?** Only the mover does. It's the open question
   in NOTES.md. Telling the others would show them three or four cards of that hand after most misses.

Also tried, and harmless in play: how long a pass takes hints at the hand. On the server's own machine
it took about 0.09 ms with seven different notes, and 0.19 ms with eleven.
