"""How every script starts the built server, and talks to it."""
import asyncio
import contextlib
import os
import re

# The protocol doesn't mark where a reply ends, so a script marks it by typing END_LINE last. That's
# always refused with END_REPLY, which no other line gets, and it changes nothing.
END_LINE, END_REPLY = "bot wizard\n", "The levels are easy, normal and hard.\n"


class Client:
    def __init__(self, reader, writer):
        self.reader, self.writer = reader, writer

    def send(self, text):
        self.writer.write(text.encode())

    async def until(self, end):
        """Returns all that arrives, up to and including `end`."""
        return (await self.reader.readuntil(end.encode())).decode()

    async def line(self):
        return await self.until("\n")

    async def ask(self, text, end="\n"):
        self.send(text)
        return await self.until(end)

    async def ask_all(self, lines):
        """Returns once the server has obeyed every one of these lines."""
        await self.ask(lines + END_LINE, END_REPLY)

    def close(self):
        self.writer.close()


class Server:
    def __init__(self, process, port):
        self.process, self.address = process, ("127.0.0.1", port)

    async def connect(self):
        """Returns a client that has read the welcome."""
        client = Client(*await asyncio.open_connection(*self.address, limit=1 << 24))
        await client.until("add a computer player.\n")
        return client


@contextlib.asynccontextmanager
async def fresh_server(port=0):
    """Runs the built server until the block ends. With port 0, it picks a free one."""
    process = await asyncio.create_subprocess_exec(
        os.environ["PROGRAM"], "--listen", f"127.0.0.1:{port}", stdout=asyncio.subprocess.PIPE
    )
    try:
        listening = re.search(rb"listening on .*:(\d+)", await process.stdout.readline())
        yield Server(process, int(listening[1]))
    finally:
        if process.returncode is None:
            process.kill()
        await process.wait()
