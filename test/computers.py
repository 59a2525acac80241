#!/usr/bin/env python3
"""Has 200 people each play against five hard computer players, and times every move.

The games all start together, so their moves fall due together. Meanwhile, one more client types
commands as fast as the server will take them.
"""
import asyncio
import os
import re
import time

TABLES, MOVES = 200, 20
PORT = int(os.environ["PORT"])


async def sit(number):
    reader, writer = await asyncio.open_connection("127.0.0.1", PORT)
    writer.write(f"join ann table{number}\n".encode() + b"bot hard\n" * 5)
    await reader.readuntil(b"hard-5 sits down")
    return reader, writer


async def play(reader, writer):
    """Passes on each turn, and returns how long each computer move took."""
    writer.write(b"start\n")
    pauses = []
    while len(pauses) < MOVES and " wins!" not in (line := (await reader.readline()).decode()):
        assert line and not re.search("chord (fell|hovered)", line), line
        now = time.monotonic()
        if line.startswith("Your turn."):
            writer.write(b"pass\n")
            passed, latest, moves = now, now, 0
        elif re.match(r"hard-\d (plays|passes)", line):
            # A move is timed from the pass here, so that a late read can't make it look early.
            moves += 1
            assert now - passed >= moves, "a move came too soon"
            pauses.append(now - latest)
            latest = now
    return pauses


async def flood():
    reader, writer = await asyncio.open_connection("127.0.0.1", PORT, limit=1 << 20)
    while True:
        writer.write(b"tables\ncompare C E G B to D F A C\n" * 50 + b"leave\n")
        await reader.readuntil(b"You aren't at a table")


async def main():
    server = await asyncio.create_subprocess_exec(
        os.environ["PROGRAM"], "--listen", f"127.0.0.1:{PORT}", stdout=asyncio.subprocess.PIPE
    )
    try:
        assert b"listening" in await server.stdout.readline()
        tables = [await sit(number) for number in range(TABLES)]
        flooding = asyncio.create_task(flood())
        pauses = sum(await asyncio.gather(*(play(*table) for table in tables)), [])
        assert not flooding.done(), flooding.exception()
        flooding.cancel()
        print(f"{len(pauses)} moves took from {min(pauses):.2f} to {max(pauses):.2f} s")
        assert max(pauses) <= 2
    finally:
        server.kill()
        await server.wait()


asyncio.run(asyncio.wait_for(main(), 240))
