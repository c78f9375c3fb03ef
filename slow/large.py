#!/usr/bin/env python3
"""Times a turn, an ACCEPT and a REFUSED on a full relay, whose ledger was shaped to make ranking slow.

Usage: slow/large.py PROGRAM PORT. It needs Linux, where all of 127.0.0.0/8 is local.
"""
import resource
import socket
import subprocess
import sys
import tempfile
import time
from concurrent.futures import ThreadPoolExecutor

PROGRAM, PORT = sys.argv[1], int(sys.argv[2])
MEMBERS, SIDE, CALLERS = 10_000, 300, 1_000
tokens = {}


class Client:
    def __init__(self, first_line, address="127.0.0.1"):
        connection = socket.create_connection(("127.0.0.1", PORT), 120, (address, 0))
        connection.setsockopt(socket.IPPROTO_TCP, socket.TCP_NODELAY, 1)
        self.file = connection.makefile("rw")
        self.greeting = self.ask(first_line)

    def send(self, line):
        self.file.write(line + "\n")
        self.file.flush()

    def read(self):
        return self.file.readline().strip()

    def ask(self, line):
        self.send(line)
        return self.read()


def join(number):
    return Client(f"JOIN m{number}", f"127.0.1.{1 + number // 100}").greeting


def login(number):
    return Client(f"LOGIN m{number} {tokens[number]}")


def owe(debtors, creditor, favors=1):
    worker = login(creditor)
    for debtor in debtors:
        debtor.send("\n".join(["CALL job"] * favors))
    worker.send("\n".join(["WORK\nDONE answer"] * (favors * len(debtors))))
    for debtor in debtors:
        for _ in range(favors):
            assert debtor.read() == f"RESULT m{creditor} answer"
            assert worker.read().startswith("JOB ") and worker.read() == "OK"


def time_turn(title, callers):
    waiting = [login(caller) for caller in callers]
    for caller in waiting:
        caller.send("CALL job")
    time.sleep(1)
    worker, start = login(0), time.monotonic()
    assert worker.ask("WORK").startswith("JOB ")
    print(f"{title}: {1000 * (time.monotonic() - start):.0f} ms")
    for client in waiting + [worker]:
        client.file.close()
    time.sleep(1)


def time_accept(title, one, other):
    """Two members fill their other connections with calls and offers, and one ACCEPT starts them."""
    client = login(one)
    assert client.ask(f"REFUSE m{other}") == "OK"
    callers, workers = [login(other) for _ in range(199)], [login(one) for _ in range(199)]
    for caller, worker in zip(callers, workers):
        caller.send("CALL job")
        worker.send("WORK")
    time.sleep(1)
    start = time.monotonic()
    assert client.ask(f"ACCEPT m{other}") == "OK"
    print(f"{title}: {1000 * (time.monotonic() - start):.0f} ms")
    assert all(worker.read() == f"JOB m{other} 60 job" for worker in workers)
    for each in [client, *callers, *workers]:
        each.file.close()
    time.sleep(1)


def time_longest_list():
    client, others = login(MEMBERS - 1), sorted(f"m{number}" for number in range(MEMBERS - 1))
    for other in others:
        assert client.ask(f"REFUSE {other}") == "OK"
    start = time.monotonic()
    assert client.ask("REFUSED") == f"OK {len(others)}"
    assert [client.read() for _ in others] == others
    print(f"a list of everyone: {1000 * (time.monotonic() - start):.0f} ms")


def main():
    with ThreadPoolExecutor(16) as pool:
        for number, greeting in enumerate(pool.map(join, range(MEMBERS))):
            tokens[number] = greeting.split()[1]
    assert join(MEMBERS) == "ERR full"

    # Member 0 owes the hub, who owes everyone on the left, who each owe everyone on the right.
    hub, left, right = 1, range(1000, 1000 + SIDE), range(2000, 2000 + SIDE)
    debtors = [login(member) for member in left]
    for member in right:
        owe(debtors, member)

    # Each of these callers is behind a bottleneck of their own, so each takes a whole flow.
    gates, gated = range(3000, 3000 + CALLERS), range(5000, 5000 + CALLERS)
    for gate, caller in zip(gates, gated):
        owe([login(gate)], caller, 2)
    hub_client = login(hub)
    for member in [*left, *gates]:
        owe([hub_client], member)
    hub_client.file.close()
    owe([login(0)], hub, 5)

    time_turn("one caller", right[:1])
    time_turn(f"{SIDE} callers behind one bottleneck", right)
    time_turn(f"{CALLERS} callers who are owed nothing", range(8000, 8000 + CALLERS))
    time_turn(f"{CALLERS} callers with a bottleneck each", gated)
    time_accept("an ACCEPT that starts 199 jobs, for a worker who owes nobody", 9000, 9001)
    time_accept("the same, for a worker who reaches every debt", hub, right[0])
    time_longest_list()


resource.setrlimit(resource.RLIMIT_NOFILE, (8192, 8192))
with tempfile.TemporaryDirectory() as data:
    command = [PROGRAM, "--listen", f"127.0.0.1:{PORT}", "--data", data]
    with subprocess.Popen(command, stdout=subprocess.PIPE) as relay:
        try:
            relay.stdout.readline()
            main()
            print(*(line for line in open(f"/proc/{relay.pid}/status") if "VmHWM" in line), end="")
        finally:
            relay.kill()
