#!/usr/bin/env python3
"""Floods the table of a player who reads 1,000 bytes a second, over real sockets.

Her own system buffers more than a minute's reading, which no simulated network shows.
"""
import asyncio
import socket
import time

from driver import connect, fresh_server


class SlowReader:
    """Ann, who sits at the main table."""

    def __init__(self, port, buffer_size=None):
        self.socket, self.text = socket.socket(), ""
        if buffer_size:
            self.socket.setsockopt(socket.SOL_SOCKET, socket.SO_RCVBUF, buffer_size)
        self.socket.connect(("127.0.0.1", port))
        self.send("join ann\n")
        while "ann sits down" not in self.text:
            self.text += self.socket.recv(100).decode()
        self.socket.setblocking(False)

    def send(self, text):
        self.socket.sendall(text.encode())

    async def read_to_deal(self):
        """Returns when she has read as far as her hand in a deal to her and Eve."""
        while "  hand " not in self.text.partition("Cards: ann 14, eve 14\n")[2]:
            await asyncio.sleep(0.1)
            try:
                piece = self.socket.recv(100)
            except BlockingIOError:
                continue
            assert piece, "her connection was closed"
            self.text += piece.decode()
        assert "Your turn. Rise from C E G, or pass." in self.text[-400:]
        return time.monotonic()


async def deal(eve):
    assert "ann to rise" in await eve.ask("join eve\nstart\n", "  hand ")
    return time.monotonic()


async def flood_and_deal(eve, pairs):
    for _ in range(pairs // 100):
        eve.send("join eve\nleave\n" * 100)
        for _ in range(100):
            await eve.until("eve leaves the table.\n")
    return await deal(eve)


async def learn_of_turn(pairs, buffer_size):
    async with fresh_server() as port:
        ann, eve = SlowReader(port, buffer_size), await connect(port)
        reading = asyncio.create_task(ann.read_to_deal())
        dealt_at = await flood_and_deal(eve, pairs)
        wait = await asyncio.wait_for(reading, 60) - dealt_at
        print(f"after {pairs} pairs, with buffer {buffer_size}, she read the deal in {wait:.0f} s")
        assert ann.text.count("eve leaves") == pairs or "missed some news" in ann.text


async def main():
    cases = [(pairs, size) for pairs in (1000, 5000, 40000) for size in (None, 4096)]
    await asyncio.gather(*(learn_of_turn(*case) for case in cases))


if __name__ == "__main__":
    asyncio.run(asyncio.wait_for(main(), 120))
