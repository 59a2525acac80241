#!/usr/bin/env python3
"""Times the welcome for a crowd of 450, who come a second after others have typed a great deal."""
import asyncio
import random
import time

from driver import fresh_server

CROWD = 450
COMMANDS = [
    "help", "tables", "compare C E G B to D F A C", "join ann", "bot hard", "dismiss hard-1",
    "start", "C F A", "pass", "look", "timeout", "leave", "dance",
]


async def arrive(server, delay):
    await asyncio.sleep(delay)
    began = time.monotonic()
    client = await server.connect()
    return time.monotonic() - began, client


async def welcome_crowd(server, history):
    await asyncio.sleep(1)
    crowd = await asyncio.gather(*(arrive(server, 2 * i / CROWD) for i in range(CROWD)))
    longest = max(wait for wait, _ in crowd)
    print(f"after {history}, the longest wait was {longest:.2f} s")
    assert longest < 1
    for _, client in crowd:
        client.close()


async def type_at_random(server, rng, lines, batch):
    client = await server.connect()
    for _ in range(lines // batch):
        typed = "".join(f"{command}\n" for command in rng.choices(COMMANDS, k=batch))
        await client.ask_all(typed)
    return client


async def try_history(rng, connections, batch):
    lines, hangs_up = rng.randrange(5000, 20000) // connections, rng.random() < 0.5
    async with fresh_server() as server:
        typists = [type_at_random(server, rng, lines, batch) for _ in range(connections)]
        clients = await asyncio.gather(*typists)
        for client in clients if hangs_up else []:
            client.close()
        await welcome_crowd(server, f"{connections} x {lines} lines, {batch} at a time")


async def main():
    async with fresh_server() as server:
        ann = await server.connect()
        await ann.ask("join ann\n")
        for _ in range(3000):
            await ann.ask("look\n")
        ann.close()
        await welcome_crowd(server, "3,000 looks")

    rng = random.Random(1)
    for connections in (1, 8):
        for batch in (1, 500):
            await try_history(rng, connections, batch)


asyncio.run(asyncio.wait_for(main(), 120))
