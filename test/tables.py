#!/usr/bin/env python3
"""Has 10,000 people, each at their own table, all type at once, and times another player's look."""
import asyncio
import os
import resource
import socket
import time

from driver import END_LINE, END_REPLY, fresh_server

CROWD = 10_000

# The other commands that find, open, change or close a table, alone and then mixed with asking for
# the list. Everyone ends up as they began.
SINGLE_COMMANDS = ["look\n", "bot\n", "dismiss easy-1\n", "leave\n", "join p t{0}\n"]
MIXES = [
    "leave\njoin p t{0}\ntables\n", "leave\ntables\njoin p t{0}\n", "bot\ntables\ndismiss easy-1\n",
]


class Crowd:
    """These are plain sockets, since asyncio would take longer over them than the server does."""

    def __init__(self, server):
        self.people = [socket.create_connection(server.address) for _ in range(CROWD)]

    def send(self, text):
        for number, person in enumerate(self.people):
            person.sendall(text.format(number).encode())

    def until(self, end):
        """Returns what each person reads, up to and including `end`."""
        replies = []
        for person in self.people:
            reply = b""
            while end.encode() not in reply:
                reply += person.recv(1 << 16) or exit("a connection was closed")
            replies.append(reply.decode())
        return replies


async def time_look(ann, crowd, text, end, max_seconds):
    crowd.send(text)
    began = time.monotonic()
    assert await ann.ask("look\n") == "Table home: ann.\n"
    wait = time.monotonic() - began
    print(f"look waited {wait:.2f} s behind {text!r}")
    assert wait < max_seconds
    return crowd.until(end)


def listing(tables):
    names = sorted(tables)
    rows = [f"Table {name}: {'ann' if name == 'home' else 'p'}.\n" for name in names[:20]]
    return "".join(rows) + f"And {len(names) - 20} more.\n"


async def expect_list(client, tables, first, last, more):
    text = await client.ask("tables\n", " more.\n")
    assert text == listing(tables), text
    assert text.startswith(f"Table {first}:") and text.endswith(f" {last}: p.\nAnd {more} more.\n")


async def main():
    async with fresh_server() as server:
        ann, onlooker, crowd = await server.connect(), await server.connect(), Crowd(server)
        await ann.ask("join ann home\n")
        crowd.send("join p t{}\n")
        crowd.until(": p.\n")
        tables = {"home"} | {f"t{number}" for number in range(CROWD)}

        replies = await time_look(ann, crowd, "tables\n", " more.\n", max_seconds=1)
        assert set(replies) == {listing(tables)}
        for command in SINGLE_COMMANDS:
            await time_look(ann, crowd, command + END_LINE, END_REPLY, max_seconds=1)
        for mix in MIXES:
            await time_look(ann, crowd, mix + END_LINE, END_REPLY, max_seconds=2)
        await expect_list(onlooker, tables, "home", "t1013", 9981)

        await ann.ask("bot\nstart\n", "Your turn.")
        await expect_list(onlooker, tables - {"home"}, "t0", "t1014", 9980)
        crowd.people[0].shutdown(socket.SHUT_WR)
        assert crowd.people[0].recv(1) == b""
        await expect_list(onlooker, tables - {"home", "t0"}, "t1", "t1015", 9979)
        await ann.ask("leave\njoin ann home\n", "Table home: ann.\n")
        await expect_list(onlooker, tables - {"t0"}, "home", "t1014", 9980)


_, max_files = resource.getrlimit(resource.RLIMIT_NOFILE)
if max_files < 1.5 * CROWD:  # The server keeps a quarter of its files in reserve.
    with open(os.environ["SKIP_FILE"], "w") as reason:
        reason.write("this machine allows too few open files")
else:
    resource.setrlimit(resource.RLIMIT_NOFILE, (max_files, max_files))
    asyncio.run(asyncio.wait_for(main(), 120))
