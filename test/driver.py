"""What the scripts that test floods and crowds share."""
import asyncio
import contextlib
import os
import re


class Client:
    def __init__(self, reader, writer):
        self.reader, self.writer = reader, writer

    def send(self, text):
        self.writer.write(text.encode())

    async def until(self, end):
        """Returns all that arrives, up to and including `end`."""
        return (await self.reader.readuntil(end.encode())).decode()

    async def ask(self, text, end="\n"):
        self.send(text)
        return await self.until(end)

    def close(self):
        self.writer.close()


async def connect(port):
    """Returns a client that has read the welcome."""
    client = Client(*await asyncio.open_connection("127.0.0.1", port, limit=1 << 24))
    await client.until("add a computer player.\n")
    return client


@contextlib.asynccontextmanager
async def fresh_server():
    """Runs the built server, and gives its port."""
    server = await asyncio.create_subprocess_exec(
        os.environ["PROGRAM"], "--listen", "127.0.0.1:0", stdout=asyncio.subprocess.PIPE
    )
    try:
        yield int(re.search(rb"listening on .*:(\d+)", await server.stdout.readline())[1])
    finally:
        server.kill()
        await server.wait()
