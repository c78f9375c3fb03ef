"""The built relay, its members and their connections, for the scenes in run.py."""
import asyncio
import dataclasses
import os
import signal
import socket
import struct
import tempfile

PROGRAM, PORT = os.path.abspath(os.environ["PROGRAM"]), int(os.environ["PORT"])
MAX_PAYLOAD, MAX_MEMBERS = 64 << 10, 10_000


class Client:
    """One connection."""

    def __init__(self, reader, writer):
        self.reader, self.writer = reader, writer

    def send(self, line):
        self.writer.write(f"{line}\n".encode())

    async def read(self):
        return (await self.reader.readline()).decode().rstrip("\n")

    async def ask(self, line):
        self.send(line)
        return await self.read()

    def close(self):
        self.writer.close()

    def half_close(self):
        self.writer.write_eof()

    def reset(self):
        linger = struct.pack("ii", 1, 0)
        self.writer.get_extra_info("socket").setsockopt(socket.SOL_SOCKET, socket.SO_LINGER, linger)
        self.writer.transport.abort()


ENDINGS = [Client.reset, Client.close, Client.half_close]


@dataclasses.dataclass
class Member:
    relay: "Relay"
    name: str
    token: str

    @property
    def login_line(self):
        return f"LOGIN {self.name} {self.token}"

    async def login(self):
        client = await self.relay.connect()
        assert await client.ask(self.login_line) == "OK"
        return client

    async def login_many(self, count):
        return [await self.login() for _ in range(count)]

    async def balance(self):
        client, total = await self.login(), 0
        for _ in range(int((await client.ask("FAVORS")).split()[1])):
            _, creditor, favors = (await client.read()).split()
            total += int(favors) if creditor == self.name else -int(favors)
        client.close()
        return total


class Relay:
    """A relay in a new folder. Leaving its `async with` ends it, and all the connections to it."""

    async def __aenter__(self):
        self.folder, self.process, self.clients = tempfile.TemporaryDirectory(dir="."), None, []
        return self

    async def __aexit__(self, *_):
        for client in self.clients:
            client.close()
        if self.process and self.process.returncode is None:
            await self.kill()
        self.folder.cleanup()

    async def start(self, *options):
        """A later start finds the same data."""
        self.process = await asyncio.create_subprocess_exec(
            PROGRAM, "--listen", f"127.0.0.1:{PORT}", *options,
            cwd=self.folder.name, stdout=asyncio.subprocess.PIPE)
        assert (await self.process.stdout.readline()).startswith(b"listening")

    async def kill(self):
        self.process.kill()
        await self.process.wait()

    async def shut_down(self):
        self.process.send_signal(signal.SIGTERM)
        assert await self.process.wait() == 0

    async def connect(self):
        client = Client(*await asyncio.open_connection("127.0.0.1", PORT, limit=2 * MAX_PAYLOAD))
        self.clients.append(client)
        return client

    async def ask_once(self, line):
        client = await self.connect()
        reply = await client.ask(line)
        client.close()
        return reply

    async def join(self, name):
        status, token = (await self.ask_once(f"JOIN {name}")).split()
        assert status == "OK"
        return Member(self, name, token)

    async def join_all(self, *names):
        return [await self.join(name) for name in names]

    async def join_many(self, prefix, count):
        return await self.join_all(*(f"{prefix}{number}" for number in range(count)))
