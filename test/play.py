#!/usr/bin/env python3
"""Plays full games at many tables at once against the built server, over real sockets.

The players judge each chord for themselves, and check the server's verdict against their own. They
check what they're told would have risen too, and that they're told it of nobody else.
"""
import asyncio
import functools
import itertools
import os
import random
import re
import signal

NOTES = "C C# D D# E F F# G G# A A# B".split()
TABLES, PLAYERS = 40, 6
PORT = int(os.environ["PORT"])


@functools.cache
def hear(old, new):
    """Returns the verdict, and the least total movement."""
    size = max(len(old), len(new))
    olds, news = ([c] if len(c) == size else [c + (n,) for n in c] for c in (old, new))
    moves = []
    for sources, targets in itertools.product(olds, news):
        for order in itertools.permutations(targets):
            ups = [(b - a) % 12 for a, b in zip(sources, order)]
            for steps in itertools.product(*([s for s in (u, u - 12) if abs(s) <= 6] for u in ups)):
                moves.append((sum(map(abs, steps)), sum(steps)))
    least = min(moves)[0]
    nets = [net for travel, net in moves if travel == least]
    return "rose" if min(nets) > 0 else "fell" if max(nets) < 0 else "hovered", least


def verdict(old, new):
    return hear(old, new)[0]


def spell(chord):
    return " ".join(NOTES[note] for note in chord)


def hindsight(name, top, choices):
    rises = [(hear(top, c)[1], len(c), c) for c in choices if verdict(top, c) == "rose"]
    if not rises:
        return f"{name} held no chord that rises.\n"
    return f"{name} could have played {spell(min(rises)[2])}.\n"


def notes_in(text):
    return tuple(NOTES.index(word) for word in text.split() if word in NOTES)


class Player:
    async def connect(self):
        self.reader, self.writer = await asyncio.open_connection("127.0.0.1", PORT)
        return self

    def send(self, line):
        self.writer.write(line.encode() + b"\r\n")

    async def until(self, pattern):
        while line := (await self.reader.readline()).decode():
            if heard := re.match(r"From (.*) to (.*), the chord (\w+)\.", line):
                assert heard[3] == verdict(notes_in(heard[1]), notes_in(heard[2])), line
            if re.search(pattern, line):
                return line
            assert not re.search("could have played|held no chord", line), line
        raise AssertionError(f"the connection closed before {pattern!r}")

    async def play(self, name, rng, only_passes):
        while "  table " in (line := await self.until(r"^  table | wins?!")):
            top, hand = notes_in(line), notes_in(await self.until("^  hand "))
            choices = [c for size in (3, 4) for c in itertools.combinations(hand, size)]
            rng.shuffle(choices)
            # One play in five is a guess, so that chords fall and hover too.
            is_guess = rng.random() < 0.2
            chord = next((c for c in choices if is_guess or verdict(top, c) == "rose"), None)
            if only_passes:
                chord = None
            self.send(spell(rng.sample(chord, len(chord))) if chord else "pass")
            if not chord or verdict(top, chord) != "rose":
                await self.until(f"^{name} (passes|takes it back), ")
                line = (await self.reader.readline()).decode()
                assert line == hindsight(name, top, choices), (line, top, hand)
        return line


async def run_table(number, size=PLAYERS, only_passes=False):
    players = [await Player().connect() for _ in range(size)]
    for seat, player in enumerate(players):
        player.send(f"join player{seat} table{number}")
        await player.until(f"player{seat} sits down")
    players[0].send("start")
    for player in players[1:]:
        await player.until("^  hand ")  # They're shown the deal, but it isn't their turn.
    endings = await asyncio.gather(
        *(p.play(f"player{i}", random.Random(number), only_passes) for i, p in enumerate(players))
    )
    assert len(set(endings)) == 1, endings
    return players


async def try_longest_lines():
    client = await Player().connect()
    client.send("compare C E G B to D F A C".ljust(256))
    await client.until("the chord hovered")
    client.send("x" * 1_000_000)
    await client.until("too long")


async def main():
    server = await asyncio.create_subprocess_exec(
        os.environ["PROGRAM"], "--listen", f"127.0.0.1:{PORT}", stdout=asyncio.subprocess.PIPE
    )
    try:
        assert b"listening" in await server.stdout.readline()
        tables = await asyncio.gather(*map(run_table, range(TABLES)))
        await run_table(TABLES, size=2, only_passes=True)  # That makes the largest hands.
        await try_longest_lines()
        server.send_signal(signal.SIGTERM)
        await tables[0][0].until("shutting down")
        assert await server.wait() == 0
    finally:
        if server.returncode is None:
            server.kill()


asyncio.run(asyncio.wait_for(main(), 120))
