#!/usr/bin/env python3
"""Times turns, lists, limits and forgiving on a full relay, whose ledger makes ranking slow.

Usage: slow/large.py PROGRAM PORT. It needs Linux, where all of 127.0.0.0/8 is local.
"""
import resource
import select
import socket
import subprocess
import sys
import tempfile
import time
from concurrent.futures import ThreadPoolExecutor

PROGRAM, PORT = sys.argv[1], int(sys.argv[2])
MEMBERS, SIDE, CALLERS = 10_000, 300, 1_000
tokens = {}

# A member is a number, and is named "m" and that. These are the parts that they play.
#
# The timed worker owes the hub, who owes everyone on the left, who each owe everyone on the right.
TIMED_WORKER, HUB = 0, 1
LEFT, RIGHT = range(1000, 1000 + SIDE), range(2000, 2000 + SIDE)
# The hub also owes each gate, who owes one gated caller. So each of those takes a whole flow.
GATES, GATED = range(3000, 3000 + CALLERS), range(5000, 5000 + CALLERS)
# Nobody owes the takers.
TAKERS = range(8000, 8000 + CALLERS)
# Each pair has no debts with anyone else. The first works, and the second calls.
ACCEPTER, ACCEPTED = 9000, 9001
LENDER, FRIEND = 9002, 9003
FORGIVER, FORGIVEN = 9005, 9006
FORGIVEN_BY_HUB = 9007
# These two sets of workers stay idle behind limits. One owes the hub, and one a caller who refuses it.
HUBS_DEBTORS, REFUSED, REFUSER = range(9100, 9300), range(9300, 9500), 9004
REFUSES_EVERYONE = MEMBERS - 1


class Client:
    def __init__(self, first_line, address="127.0.0.1"):
        connection = socket.create_connection(("127.0.0.1", PORT), 120, (address, 0))
        connection.setsockopt(socket.IPPROTO_TCP, socket.TCP_NODELAY, 1)
        self.file = connection.makefile("rw")
        self.descriptor = connection.fileno()
        self.greeting = self.ask(first_line)

    def send(self, line):
        self.file.write(line + "\n")
        self.file.flush()

    def read(self):
        return self.file.readline().strip()

    def ask(self, line):
        self.send(line)
        return self.read()


def join(number):
    return Client(f"JOIN m{number}", f"127.0.1.{1 + number // 100}").greeting


def login(number):
    return Client(f"LOGIN m{number} {tokens[number]}")


def owe(debtors, creditor, favors=1):
    worker = login(creditor)
    for debtor in debtors:
        debtor.send("\n".join(["CALL job"] * favors))
    worker.send("\n".join(["WORK\nDONE answer"] * (favors * len(debtors))))
    for debtor in debtors:
        for _ in range(favors):
            assert debtor.read() == f"RESULT m{creditor} answer"
            assert worker.read().startswith("JOB ") and worker.read() == "OK"


def time_turn(title, callers):
    waiting = [login(caller) for caller in callers]
    for caller in waiting:
        caller.send("CALL job")
    time.sleep(1)
    worker, start = login(TIMED_WORKER), time.monotonic()
    assert worker.ask("WORK").startswith("JOB ")
    print(f"{title}: {1000 * (time.monotonic() - start):.0f} ms")
    for client in waiting + [worker]:
        client.file.close()
    time.sleep(1)


def time_accept(title, one, other):
    time_starts(title, one, other, f"REFUSE m{other}", f"ACCEPT m{other}", "OK")


def time_forgive(title, one, other):
    owe([login(other)], one, 199)
    time_starts(title, one, other, f"LIMIT m{other} 199", f"FORGIVE m{other} 1000000", "OK 199")


def time_starts(title, one, other, hold_back, request, reply):
    """Two members fill their other connections with calls and offers, and one request starts them."""
    client = login(one)
    assert client.ask(hold_back) == "OK"
    callers, workers = [login(other) for _ in range(199)], [login(one) for _ in range(199)]
    for caller, worker in zip(callers, workers):
        caller.send("CALL job")
        worker.send("WORK")
    time.sleep(1)
    start = time.monotonic()
    assert client.ask(request) == reply
    print(f"{title}: {1000 * (time.monotonic() - start):.0f} ms")
    assert all(worker.read() == f"JOB m{other} 60 job" for worker in workers)
    for each in [client, *callers, *workers]:
        each.file.close()
    time.sleep(1)


def time_plain_forgive(creditor, debtor):
    client, start = login(creditor), time.monotonic()
    assert client.ask(f"FORGIVE m{debtor} 1") == "OK 1"
    print(f"a FORGIVE that starts no job: {1000 * (time.monotonic() - start):.1f} ms")


def time_longest_list():
    client = login(REFUSES_EVERYONE)
    others = sorted(f"m{number}" for number in range(MEMBERS) if number != REFUSES_EVERYONE)
    for other in others:
        assert client.ask(f"REFUSE {other}") == "OK"
    start = time.monotonic()
    assert client.ask("REFUSED") == f"OK {len(others)}"
    assert [client.read() for _ in others] == others
    print(f"a list of everyone: {1000 * (time.monotonic() - start):.0f} ms")


def time_behind_limits(title, workers, callers):
    """Times a job between two other members, while limits keep these workers from these callers."""
    clients = [login(worker) for worker in workers]
    for client in clients:
        assert client.ask("LIMIT * 0") == "OK"
        client.send("WORK")
    for caller in callers:
        clients.append(login(caller))
        clients[-1].send("CALL job")

    # This worker only lends to its friend, and is the last in line.
    worker, friend = login(LENDER), login(FRIEND)
    assert worker.ask("LIMIT * 0") == "OK" and worker.ask(f"LIMIT m{FRIEND} 1000") == "OK"
    worker.send("WORK")
    time.sleep(1)
    assert friend.ask("LIMIT * off") == "OK"  # This waits for the changes ahead of it.
    start = time.monotonic()
    friend.send("CALL job")
    assert worker.read() == f"JOB m{FRIEND} 60 job"
    started = time.monotonic()
    assert worker.ask("DONE answer") == "OK"
    print(f"{title}: {1000 * (started - start):.0f} ms to start a job, "
          f"{1000 * (time.monotonic() - started):.0f} ms to finish it")
    heard = select.poll()
    for client in clients:
        heard.register(client.descriptor, select.POLLIN)
    assert not heard.poll(100), "a worker wasn't idle"
    for client in [*clients, worker, friend]:
        client.file.close()
    time.sleep(1)


def time_idle_workers():
    owe([login(member) for member in HUBS_DEBTORS], HUB)
    owe([login(member) for member in REFUSED], REFUSER)
    client = login(REFUSER)
    for member in REFUSED:
        assert client.ask(f"REFUSE m{member}") == "OK"

    time_behind_limits("200 idle workers who each reach every debt", HUBS_DEBTORS, TAKERS)
    time_behind_limits(f"200 who are each owed by {SIDE} members", RIGHT[:200], GATES)
    time_behind_limits("200 who owe a caller that refuses them", REFUSED, [REFUSER, *TAKERS])
    time_behind_limits("200 who reach no caller, while every debt leads to one", REFUSED, RIGHT)
    time_behind_limits("the last two at once", REFUSED, [*RIGHT, REFUSER])


def time_most_limits(lender):
    client, scopes = login(lender), sorted(f"m{n}" for n in range(MEMBERS) if n != lender)
    for scope in ["*", *scopes]:
        assert client.ask(f"LIMIT {scope} 1000000") == "OK"
    start = time.monotonic()
    assert client.ask("LIMITS") == f"OK {MEMBERS}"
    lines = [client.read().split() for _ in range(MEMBERS)]
    print(f"a limit for everyone: {1000 * (time.monotonic() - start):.0f} ms")
    assert [scope for scope, _, _ in lines] == ["*", *scopes]
    assert sum(int(use) for _, _, use in lines) == SIDE


def main():
    with ThreadPoolExecutor(16) as pool:
        for number, greeting in enumerate(pool.map(join, range(MEMBERS))):
            tokens[number] = greeting.split()[1]
    assert join(MEMBERS) == "ERR full"

    debtors = [login(member) for member in LEFT]
    for member in RIGHT:
        owe(debtors, member)
    for gate, caller in zip(GATES, GATED):
        owe([login(gate)], caller, 2)
    hub = login(HUB)
    for member in [*LEFT, *GATES]:
        owe([hub], member)
    hub.file.close()
    owe([login(TIMED_WORKER)], HUB, 5)

    time_turn("one caller", RIGHT[:1])
    time_turn(f"{SIDE} callers behind one bottleneck", RIGHT)
    time_turn(f"{CALLERS} callers who are owed nothing", TAKERS)
    time_turn(f"{CALLERS} callers with a bottleneck each", GATED)
    time_accept("an ACCEPT that starts 199 jobs, for a worker who owes nobody", ACCEPTER, ACCEPTED)
    time_accept("the same, for a worker who reaches every debt", HUB, RIGHT[0])
    time_longest_list()
    time_idle_workers()
    time_most_limits(RIGHT[-1])
    time_plain_forgive(RIGHT[-1], LEFT[0])
    time_forgive("a FORGIVE that starts 199 jobs, for a worker who owes nobody", FORGIVER, FORGIVEN)
    time_forgive("the same, for a worker who reaches every debt", HUB, FORGIVEN_BY_HUB)


resource.setrlimit(resource.RLIMIT_NOFILE, (8192, 8192))
with tempfile.TemporaryDirectory() as data:
    command = [PROGRAM, "--listen", f"127.0.0.1:{PORT}", "--data", data]
    with subprocess.Popen(command, stdout=subprocess.PIPE) as relay:
        try:
            relay.stdout.readline()
            main()
            print(*(line for line in open(f"/proc/{relay.pid}/status") if "VmHWM" in line), end="")
        finally:
            relay.kill()
