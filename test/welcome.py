#!/usr/bin/env python3
"""Times the welcome for a crowd of 450, who come a second after a busy connection has hung up."""
import asyncio
import time

from driver import connect, fresh_server

CROWD = 450


async def arrive(port, delay):
    await asyncio.sleep(delay)
    began = time.monotonic()
    client = await connect(port)
    return time.monotonic() - began, client


async def welcome_crowd(port, history):
    await asyncio.sleep(1)
    crowd = await asyncio.gather(*(arrive(port, 2 * i / CROWD) for i in range(CROWD)))
    longest = max(wait for wait, _ in crowd)
    print(f"after {history}, the longest wait was {longest:.2f} s")
    assert longest < 1
    for _, client in crowd:
        client.close()


async def main():
    async with fresh_server() as port:
        ann = await connect(port)
        await ann.ask("join ann\n")
        for _ in range(3000):
            await ann.ask("look\n")
        ann.close()
        await welcome_crowd(port, "3,000 looks")


asyncio.run(asyncio.wait_for(main(), 120))
