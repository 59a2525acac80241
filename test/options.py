#!/usr/bin/env python3
"""Starts the server with bad options, and on a port that's taken, and checks its exit codes."""
import asyncio
import os
import subprocess

from driver import fresh_server


def run_to_exit(*options):
    return subprocess.run([os.environ["PROGRAM"], *options], capture_output=True, timeout=30)


async def main():
    missing = run_to_exit()
    assert missing.returncode == 2 and b"error: --listen is needed" in missing.stderr, missing
    assert run_to_exit("--listen", "nonsense").returncode == 2

    port = int(os.environ["PORT"])
    async with fresh_server(port) as server:
        assert server.address == ("127.0.0.1", port)
        assert run_to_exit("--listen", f"127.0.0.1:{port}").returncode == 1
        ann = await server.connect()
        assert await ann.ask("join ann\n") == "ann sits down. Table main: ann.\n"


asyncio.run(asyncio.wait_for(main(), 120))
