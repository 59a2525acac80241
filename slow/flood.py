#!/usr/bin/env python3
"""Runs test/flood.py's floods for minutes, and waits out a paused player's turn in real time.

It takes about eight minutes: stet build && PROGRAM=tmp/main slow/flood.py
"""
import asyncio
import os
import sys
import time

sys.path.insert(0, os.path.join(sys.path[0], "..", "test"))
from driver import fresh_server
from flood import SlowReader, flood_and_deal, try_floods


async def pause(wakes):
    """Ann reads nothing at all."""
    async with fresh_server() as server:
        ann, eve = SlowReader(server), await server.connect()
        dealt_at = await flood_and_deal(eve, 40000)
        if wakes:
            await asyncio.sleep(150)
            ann.send("pass\n")
            await asyncio.wait_for(eve.until("ann passes, and draws a card.\n"), 1)
            return
        await asyncio.sleep(170)
        assert "ann leaves" not in await eve.ask("timeout\n", "seconds to go.\n")
        await asyncio.sleep(dealt_at + 181 - time.monotonic())
        assert await eve.ask("timeout\n", "wins!\n") == (
            "eve calls time on ann.\nann leaves the table.\n\nEveryone else has left. eve wins!\n"
        )


async def main():
    await asyncio.gather(pause(False), pause(True), try_floods(pause=120, flood_seconds=300))


asyncio.run(asyncio.wait_for(main(), 600))
