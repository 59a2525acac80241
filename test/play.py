#!/usr/bin/env python3
"""Plays full games at many tables at once against the built server, over real sockets.

The players judge each chord for themselves, and check the server's verdict against their own. They
check what they're told would have risen too, and that they're told it of nobody else.
"""
import asyncio
import functools
import itertools
import random
import re
import signal

from driver import fresh_server

NOTES = "C C# D D# E F F# G G# A A# B".split()
TABLES, PLAYERS = 40, 6


@functools.cache
def hear(old, new):
    """Returns the verdict, and the least total movement."""
    size = max(len(old), len(new))
    olds, news = ([c] if len(c) == size else [c + (n,) for n in c] for c in (old, new))
    moves = []
    for sources, targets in itertools.product(olds, news):
        for order in itertools.permutations(targets):
            ups = [(b - a) % 12 for a, b in zip(sources, order)]
            for steps in itertools.product(*([s for s in (u, u - 12) if abs(s) <= 6] for u in ups)):
                moves.append((sum(map(abs, steps)), sum(steps)))
    least = min(moves)[0]
    nets = [net for travel, net in moves if travel == least]
    return "rose" if min(nets) > 0 else "fell" if max(nets) < 0 else "hovered", least


def verdict(old, new):
    return hear(old, new)[0]


def spell(chord):
    return " ".join(NOTES[note] for note in chord)


def hindsight(name, top, choices):
    rises = [(hear(top, c)[1], len(c), c) for c in choices if verdict(top, c) == "rose"]
    if not rises:
        return f"{name} held no chord that rises.\n"
    return f"{name} could have played {spell(min(rises)[2])}.\n"


def notes_in(text):
    return tuple(NOTES.index(word) for word in text.split() if word in NOTES)


class Player:
    """A client that ends its lines as telnet does, and checks each line that it reads."""

    def __init__(self, client):
        self.client = client

    def type_in(self, line):
        self.client.send(line + "\r\n")

    async def read_to(self, pattern):
        """Returns the next line that matches."""
        while True:
            line = await self.client.line()
            if heard := re.match(r"From (.*) to (.*), the chord (\w+)\.", line):
                assert heard[3] == verdict(notes_in(heard[1]), notes_in(heard[2])), line
            if re.search(pattern, line):
                return line
            assert not re.search("could have played|held no chord", line), line

    async def play(self, name, rng, only_passes):
        while "  table " in (line := await self.read_to(r"^  table | wins?!")):
            top, hand = notes_in(line), notes_in(await self.read_to("^  hand "))
            choices = [c for size in (3, 4) for c in itertools.combinations(hand, size)]
            rng.shuffle(choices)
            # One play in five is a guess, so that chords fall and hover too.
            is_guess = rng.random() < 0.2
            chord = next((c for c in choices if is_guess or verdict(top, c) == "rose"), None)
            if only_passes:
                chord = None
            self.type_in(spell(rng.sample(chord, len(chord))) if chord else "pass")
            if not chord or verdict(top, chord) != "rose":
                await self.read_to(f"^{name} (passes|takes it back), ")
                line = await self.client.line()
                assert line == hindsight(name, top, choices), (line, top, hand)
        return line


async def run_table(server, number, size=PLAYERS, only_passes=False):
    players = [Player(await server.connect()) for _ in range(size)]
    for seat, player in enumerate(players):
        player.type_in(f"join player{seat} table{number}")
        await player.read_to(f"player{seat} sits down")
    players[0].type_in("start")
    for player in players[1:]:
        await player.read_to("^  hand ")  # They're shown the deal, but it isn't their turn.
    endings = await asyncio.gather(
        *(p.play(f"player{i}", random.Random(number), only_passes) for i, p in enumerate(players))
    )
    assert len(set(endings)) == 1, endings
    return players


async def try_longest_lines(server):
    player = Player(await server.connect())
    player.type_in("compare C E G B to D F A C".ljust(256))
    await player.read_to("the chord hovered")
    player.type_in("x" * 1_000_000)
    await player.read_to("too long")


async def main():
    async with fresh_server() as server:
        tables = await asyncio.gather(*(run_table(server, number) for number in range(TABLES)))
        await run_table(server, TABLES, size=2, only_passes=True)  # That makes the largest hands.
        await try_longest_lines(server)
        server.process.send_signal(signal.SIGTERM)
        await tables[0][0].read_to("shutting down")
        assert await server.process.wait() == 0


asyncio.run(asyncio.wait_for(main(), 120))
