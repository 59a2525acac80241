#!/usr/bin/env python3
"""Has 200 people each play against five hard computer players, and times every move.

The games all start together, so their moves fall due together. Meanwhile, one more client types
commands as fast as the server will take them.
"""
import asyncio
import re
import time

from driver import fresh_server

TABLES, MOVES = 200, 20


async def sit(server, number):
    ann = await server.connect()
    await ann.ask(f"join ann table{number}\n" + "bot hard\n" * 5, "hard-5 sits down")
    return ann


async def play(ann):
    """Passes on each turn, and returns how long each computer move took."""
    ann.send("start\n")
    pauses = []
    while len(pauses) < MOVES and " wins!" not in (line := await ann.line()):
        assert not re.search("chord (fell|hovered)", line), line
        now = time.monotonic()
        if line.startswith("Your turn."):
            ann.send("pass\n")
            passed, latest, moves = now, now, 0
        elif re.match(r"hard-\d (plays|passes)", line):
            # A move is timed from the pass here, so that a late read can't make it look early.
            moves += 1
            assert now - passed >= moves, "a move came too soon"
            pauses.append(now - latest)
            latest = now
    return pauses


async def flood(server):
    client = await server.connect()
    while True:
        await client.ask_all("tables\ncompare C E G B to D F A C\n" * 50)


async def main():
    async with fresh_server() as server:
        people = [await sit(server, number) for number in range(TABLES)]
        flooding = asyncio.create_task(flood(server))
        pauses = sum(await asyncio.gather(*map(play, people)), [])
        assert not flooding.done(), flooding.exception()
        flooding.cancel()
        print(f"{len(pauses)} moves took from {min(pauses):.2f} to {max(pauses):.2f} s")
        assert max(pauses) <= 2


asyncio.run(asyncio.wait_for(main(), 240))
