#!/usr/bin/env python3
"""Floods the table of a player who reads 1,000 bytes a second, over real sockets.

Her own system buffers more than a minute's reading, which no simulated network shows.
"""
import asyncio
import itertools
import socket
import time

from driver import fresh_server


class SlowReader:
    """Ann, who sits at the main table."""

    def __init__(self, server, buffer_size=None):
        self.socket, self.text = socket.socket(), ""
        if buffer_size:
            self.socket.setsockopt(socket.SOL_SOCKET, socket.SO_RCVBUF, buffer_size)
        self.socket.connect(server.address)
        self.send("join ann\n")
        while "ann sits down" not in self.text:
            self.text += self.socket.recv(100).decode()
        self.socket.setblocking(False)

    def send(self, text):
        self.socket.sendall(text.encode())

    async def read_to_deal(self):
        """Returns when she has read as far as her hand in a deal to her and Eve."""
        while "  hand " not in self.text.partition("Cards: ann 14, eve 14\n")[2]:
            await asyncio.sleep(0.1)
            try:
                piece = self.socket.recv(100)
            except BlockingIOError:
                continue
            assert piece, "her connection was closed"
            self.text += piece.decode()
        assert "Your turn. Rise from C E G, or pass." in self.text[-400:]
        return time.monotonic()


async def deal(eve):
    assert "ann to rise" in await eve.ask("join eve\nstart\n", "  hand ")
    return time.monotonic()


async def flood_and_deal(eve, pairs):
    for _ in range(pairs // 100):
        eve.send("join eve\nleave\n" * 100)
        for _ in range(100):
            await eve.until("eve leaves the table.\n")
    return await deal(eve)


async def learn_of_turn(pairs, buffer_size):
    async with fresh_server() as server:
        ann, eve = SlowReader(server, buffer_size), await server.connect()
        reading = asyncio.create_task(ann.read_to_deal())
        dealt_at = await flood_and_deal(eve, pairs)
        wait = await asyncio.wait_for(reading, 60) - dealt_at
        print(f"after {pairs} pairs, with buffer {buffer_size}, she read the deal in {wait:.0f} s")
        assert ann.text.count("eve leaves") == pairs or "missed some news" in ann.text


async def move_at_once(pause):
    async with fresh_server() as server:
        ann, eve = SlowReader(server), await server.connect()
        reading = asyncio.create_task(ann.read_to_deal())
        await flood_and_deal(eve, 5000)
        await asyncio.sleep(5)
        ann.send("pass\n")
        await asyncio.wait_for(eve.until("ann passes, and draws a card.\n"), 1)
        await eve.until("  hand ")
        await asyncio.sleep(pause)
        assert "Cards: ann 15, eve 14\n" in await eve.ask("look\n", "  hand ")
        await reading


async def flood(server, number, lines, end):
    """Types these lines over and over until `end`, and now and then connects again."""
    while time.monotonic() < end:
        stranger = await server.connect()
        for _ in range(20):
            await stranger.ask_all(f"join stranger{number}\n{lines}" * 20)
            await asyncio.sleep(0.01)
        stranger.close()


async def play_games(server, games):
    """Has two programs pass in turn at another table, and checks every line of news."""

    async def play(me, name):
        for game in range(games):
            if name == "a":
                me.send("start\n")
            movers = itertools.cycle("ba" if game % 2 else "ab")
            news = await me.until("  hand ")
            for stock, mover in zip(range(89, 0, -1), movers):
                assert f"Stock {stock} " in news and "missed" not in news, news
                if mover == name:
                    me.send("pass\n")
                news = await me.until("another game.\n" if stock == 1 else "Cards: ")
                assert f"{mover} passes, and draws a card.\n" in news, news

    a, b = await server.connect(), await server.connect()
    await a.ask("join a side\n")
    await b.ask("join b side\n")
    began = time.monotonic()
    await asyncio.gather(play(a, "a"), play(b, "b"))
    return time.monotonic() - began


async def outlast_strangers(lines, seconds):
    async with fresh_server() as server:
        ann, end = SlowReader(server), time.monotonic() + seconds
        reading = asyncio.create_task(ann.read_to_deal())
        floods = (flood(server, number, lines, end) for number in range(4))
        playing_time, *_ = await asyncio.gather(play_games(server, 50), *floods)
        eve = await server.connect()
        dismissals = "".join(f"dismiss easy-{number}\n" for number in range(1, 6))
        await eve.ask(f"join sweeper\n{dismissals}leave\n", "sweeper leaves")
        dealt_at = await deal(eve)
        wait = await asyncio.wait_for(reading, 60) - dealt_at
        print(f"after {lines!r}, she read the deal in {wait:.0f} s")
        print(f"meanwhile, 50 games took {playing_time:.0f} s")


async def try_floods(pause, flood_seconds):
    sizes = [(pairs, size) for pairs in (1000, 5000, 40000) for size in (None, 4096)]
    await asyncio.gather(move_at_once(pause), *(learn_of_turn(*case) for case in sizes))
    floods = ["start\nleave\n", "bot\ndismiss easy-1\n"]
    await asyncio.gather(*(outlast_strangers(lines, flood_seconds) for lines in floods))


# slow/flood.py runs these for minutes.
if __name__ == "__main__":
    asyncio.run(asyncio.wait_for(try_floods(pause=1, flood_seconds=10), 180))
