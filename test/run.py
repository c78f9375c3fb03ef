#!/usr/bin/env python3
"""Tries the built relay on real sockets: its largest job, a crowd, a kill and a shutdown.

It also has resets, small socket buffers, and callers who close just their sending side.
"""
import asyncio
import collections
import os
import random
import resource
import signal
import socket
import struct

PROGRAM, PORT = os.environ["PROGRAM"], int(os.environ["PORT"])
MAX_PAYLOAD, MAX_MEMBERS = 64 << 10, 10_000


class Client:
    @classmethod
    async def connect(cls):
        client = cls()
        client.reader, client.writer = await asyncio.open_connection(
            "127.0.0.1", PORT, limit=2 * MAX_PAYLOAD)
        return client

    async def read(self):
        return (await self.reader.readline()).decode().rstrip("\n")

    async def ask(self, line):
        self.writer.write(f"{line}\n".encode())
        return await self.read()


async def start_relay(*options):
    relay = await asyncio.create_subprocess_exec(
        PROGRAM, "--listen", f"127.0.0.1:{PORT}", *options, stdout=asyncio.subprocess.PIPE)
    assert (await relay.stdout.readline()).startswith(b"listening")
    return relay


async def join(name):
    client = await Client.connect()
    status, token = (await client.ask(f"JOIN {name}")).split()
    client.writer.close()
    assert status == "OK"
    return token


async def login(name, token):
    client = await Client.connect()
    assert await client.ask(f"LOGIN {name} {token}") == "OK"
    return client


async def balance(name, token):
    client, total = await login(name, token), 0
    for _ in range(int((await client.ask("FAVORS")).split()[1])):
        _, creditor, favors = (await client.read()).split()
        total += int(favors) if creditor == name else -int(favors)
    client.writer.close()
    return total


async def reverse_jobs(worker, most_seconds=0):
    while (line := await worker.ask("WORK")).startswith("JOB "):
        await asyncio.sleep(random.uniform(0, most_seconds))
        assert await worker.ask("DONE " + line.split(" ", 3)[3][::-1]) == "OK"


async def call_many(name, caller, balances):
    for size in [MAX_PAYLOAD] + [20] * 20:
        job = f"{name}:{size}".ljust(size, "x")
        status, worker, answer = (await caller.ask(f"CALL {job}")).split(" ", 2)
        assert status == "RESULT" and worker != name and answer == job[::-1]
        balances[worker] += 1
        balances[name] -= 1
    assert await caller.ask("CALL " + "x" * (MAX_PAYLOAD + 1)) == "ERR bad"


async def forgive_at_random(member, tokens, balances):
    """Jobs are running meanwhile, and hold some of the favors that this asks for."""
    client = await login(member, tokens[member])
    for debtor in random.choices([name for name in tokens if name != member], k=100):
        most = random.choice([1, 2, 1_000_000])
        status, forgiven = (await client.ask(f"FORGIVE {debtor} {most}")).split()
        assert status == "OK" and 0 <= int(forgiven) <= most
        balances[member] -= int(forgiven)
        balances[debtor] += int(forgiven)
    client.writer.close()


async def half_closed_caller_gets_its_result(tokens):
    worker, caller = await login("m0", tokens["m0"]), await login("m1", tokens["m1"])
    caller.writer.write(b"CALL 6*7\nCALL never starts\n")
    assert await worker.ask("WORK") == "JOB m1 60 6*7"
    caller.writer.write_eof()
    await asyncio.sleep(0.2)
    assert await worker.ask("DONE 42") == "OK"
    assert await caller.reader.read() == b"RESULT m0 42\n"
    worker.writer.close()


async def call_and_half_close(name, token):
    """Whenever a caller closes its sending side, it pays for just the results that it hears."""
    expected = await balance(name, token)
    for _ in range(40):
        caller, jobs = await login(name, token), ["abc", "def", "ghi"][:random.randint(1, 3)]
        caller.writer.write("".join(f"CALL {job}\n" for job in jobs).encode())
        await asyncio.sleep(random.choice([0, random.uniform(0, 0.03)]))
        caller.writer.write_eof()
        heard = [line.split() for line in (await caller.reader.read()).decode().splitlines()]
        caller.writer.close()

        results = [("RESULT", job[::-1]) for job in jobs]
        assert [(status, answer) for status, _, answer in heard] == results[:len(heard)]
        expected -= len(heard)
        assert await balance(name, token) == expected, f"{name} paid for a result that it never got"


async def half_close_at_any_moment(tokens):
    # There are too few workers, so a job may be waiting, starting, running or done by then.
    members = list(tokens.items())
    workers = [await login(*member) for member in members[:4]]
    working = [asyncio.create_task(reverse_jobs(worker, 0.01)) for worker in workers]
    await asyncio.gather(*(call_and_half_close(*member) for member in members[4:14]))
    for task in working:
        assert task.cancel(), "a worker stopped early"


def reset(writer):
    linger = struct.pack("ii", 1, 0)
    writer.get_extra_info("socket").setsockopt(socket.SOL_SOCKET, socket.SO_LINGER, linger)
    writer.transport.abort()


async def ask_once(line):
    client = await Client.connect()
    reply = await client.ask(line)
    client.writer.close()
    return reply


async def ended_callers_free_their_places(tokens):
    """All of a member's 200 connections end while their jobs run, and 200 more can then sign in."""
    caller, worker = [(name, tokens[name]) for name in ["m98", "m99"]]
    callers = [await login(*caller) for _ in range(200)]
    workers = [await login(*worker) for _ in range(200)]
    for client in callers:
        client.writer.write(b"CALL job\n")
    for client in workers:
        assert await client.ask("WORK") == "JOB m98 60 job"
    assert await ask_once("LOGIN %s %s" % caller) == "ERR full"

    endings = [reset, asyncio.StreamWriter.close, asyncio.StreamWriter.write_eof]
    for number, client in enumerate(callers):
        endings[number % 3](client.writer)
    await asyncio.sleep(2)
    later = [await login(*caller) for _ in range(200)]
    assert await ask_once("LOGIN %s %s" % caller) == "ERR full"

    for client in workers:
        assert await client.ask("DONE answer") == "OK"
    for client in callers[2::3]:
        assert await client.read() == "RESULT m99 answer"
    for client in callers + workers + later:
        client.writer.close()


async def takers_get_just_the_shared_limit(lender, takers):
    """Workers and takers all arrive at once, and each job that's dropped lets one more start."""
    owner = await login(*lender)
    assert await owner.ask("LIMIT * 5") == "OK"
    workers = [await login(*lender) for _ in range(199)]
    callers = [await login(*taker) for taker in takers for _ in range(10)]
    offers = {asyncio.create_task(worker.ask("WORK")): worker for worker in workers}
    for caller in callers:
        caller.writer.write(b"CALL job\n")

    async def started(count):
        while sum(offer.done() for offer in offers) < count:
            await asyncio.sleep(0.01)
        await asyncio.sleep(0.05)
        running = [offers.pop(offer) for offer in list(offers) if offer.done()]
        assert len(running) == count
        assert await owner.ask("LIMITS") == "OK 1" and await owner.read() == "* 5 5"
        return running

    for _ in range(10):
        for worker in await started(5):
            reset(worker.writer)
    for worker in await started(5):
        assert await worker.ask("DONE answer") == "OK"
    await started(0)
    for client in [owner, *workers, *callers]:
        client.writer.close()


async def a_quitter_loses_one_job(ann, bob, dan):
    """However she ends her connections, the calls that her limit held back go on waiting."""
    owner = await login(*ann)
    assert await owner.ask("LIMIT * 1") == "OK"
    for ending in [reset, asyncio.StreamWriter.close, asyncio.StreamWriter.write_eof]:
        workers = [await login(*ann) for _ in range(199)]
        callers = [await login(*dan) for _ in range(199)]
        outcomes = [asyncio.create_task(caller.ask("CALL job")) for caller in callers]
        assert await workers[0].ask("WORK") == "JOB dan 60 job"
        for worker in workers[1:]:
            worker.writer.write(b"WORK\n")
        await asyncio.sleep(0.2)
        for worker in workers:
            ending(worker.writer)
        await asyncio.sleep(2)
        assert [outcome.result() for outcome in outcomes if outcome.done()] == ["LOST ann"]
        assert await owner.ask("LIMITS") == "OK 1" and await owner.read() == "* 1 0"

        helper = await login(*bob)
        for _ in range(198):
            assert await helper.ask("WORK") == "JOB dan 60 job"
            assert await helper.ask("DONE answer") == "OK"
        assert (await asyncio.gather(*outcomes)).count("RESULT bob answer") == 198
        for client in [helper, *workers, *callers]:
            client.writer.close()


async def a_shutdown_sends_what_it_charges_for(relay, ann, bob):
    """Returns how many results were sent. The largest answers arrive from before it ends to after."""
    callers = [await login(*bob) for _ in range(190)]
    workers = [await login(*ann) for _ in range(190)]
    answer = "x" * MAX_PAYLOAD

    async def run_job(caller, worker, delay):
        outcome = asyncio.create_task(caller.read())
        await asyncio.sleep(delay)
        reply = await (worker.read() if worker.writer.is_closing() else worker.ask(f"DONE {answer}"))
        assert (reply, await outcome) in [
            ("OK", f"RESULT ann {answer}"), ("ERR down", "LOST ann"), ("ERR down", "ERR down")]
        return reply == "OK"

    for caller, worker in zip(callers, workers):
        caller.writer.write(b"CALL job\n")
        assert await worker.ask("WORK") == "JOB bob 60 job"
    relay.send_signal(signal.SIGTERM)
    delays = [1] + [2.9 + 0.003 * number for number in range(189)]
    paid = await asyncio.gather(*map(run_job, callers, workers, delays))
    assert paid[0] and await relay.wait() == 0
    return sum(paid)


async def unread_replies_hold_no_job(tokens):
    """Some of these batches just fill the sockets' buffers, so that the relay's last write waits."""
    ann, bob, dan = [(name, tokens[name]) for name in ["ann", "bob", "dan"]]
    owner = await login(*dan)
    for number in range(30):
        await join(f"{number:032}")
        assert await owner.ask(f"REFUSE {number:032}") == "OK"

    for count in range(200, 401, 20):
        with socket.socket() as deaf:
            deaf.setsockopt(socket.SOL_SOCKET, socket.SO_RCVBUF, 2048)
            deaf.connect(("127.0.0.1", PORT))
            deaf.sendall(("LOGIN %s %s\n" % dan + "REFUSED\n" * count + "WORK\n").encode())
            await asyncio.sleep(0.5)
            caller, worker = await login(*bob), await login(*ann)
            outcome = asyncio.create_task(caller.ask("CALL j"))
            await asyncio.sleep(0.1)
            job = asyncio.create_task(worker.ask("WORK"))
            await asyncio.wait([outcome, job], timeout=4, return_when=asyncio.FIRST_COMPLETED)
            if job.done():
                assert job.result() == "JOB bob 2 j" and await worker.ask("DONE r") == "OK"
                assert await outcome == "RESULT ann r"
            else:
                assert outcome.done() and outcome.result() == "LOST dan", f"stuck behind {count}"
            for client in [caller, worker]:
                client.writer.close()


async def invitations_fill_the_relay(codes, room):
    """Each code is shown twice at once, and a JOIN that finds no room leaves its code unused."""
    async def join_twice(number):
        lines = [f"JOIN {side}{number} {codes[number]}" for side in "ab"]
        refusal, welcome = sorted(await asyncio.gather(*map(ask_once, lines)))
        assert refusal == "ERR denied" and welcome.startswith("OK ")

    for first in range(0, room, 100):
        await asyncio.gather(*map(join_twice, range(first, min(first + 100, room))))
    for _ in range(2):
        assert await ask_once(f"JOIN late {codes[room]}") == "ERR full"


async def main():
    relay = await start_relay()
    try:
        # A hundred members call at once, and twenty of them also work. Ten of those forgive debts.
        tokens = {f"m{i}": await join(f"m{i}") for i in range(100)}
        workers = [await login(*member) for member in list(tokens.items())[:20]]
        working = asyncio.gather(*map(reverse_jobs, workers), return_exceptions=True)
        balances = collections.Counter()
        callers = {name: await login(name, token) for name, token in tokens.items()}
        await asyncio.gather(
            *(call_many(*caller, balances) for caller in callers.items()),
            *(forgive_at_random(name, tokens, balances) for name in list(tokens)[:10]))

        # Whatever chains were settled, each balance is the jobs done less the jobs received,
        # but for what was forgiven.
        relay.kill()
        await relay.wait()
        await working
        relay = await start_relay()
        for name, token in tokens.items():
            assert await balance(name, token) == balances[name], name

        await half_closed_caller_gets_its_result(tokens)
        await half_close_at_any_moment(tokens)
        await ended_callers_free_their_places(tokens)

        relay.send_signal(signal.SIGTERM)
        assert await relay.wait() == 0

        codes = [f"{number:064}" for number in range(MAX_MEMBERS)]
        with open("invites", "w") as file:
            file.write("\n".join(codes))
        relay = await start_relay("--invites", "invites")

        # This lender owes nobody, and none of these takers is a newcomer.
        lender = ("lender", (await ask_once(f"JOIN lender {codes.pop()}")).split()[1])
        await takers_get_just_the_shared_limit(lender, list(tokens.items())[:20])
        await invitations_fill_the_relay(codes, MAX_MEMBERS - len(tokens) - 1)

        relay.kill()
        await relay.wait()
        relay = await start_relay("--data", "brief", "--job-seconds", "2")
        tokens = {name: await join(name) for name in ["ann", "bob", "dan"]}
        await unread_replies_hold_no_job(tokens)

        relay.kill()
        await relay.wait()
        relay = await start_relay("--data", "quitting")
        ann, bob, dan = [(name, await join(name)) for name in ["ann", "bob", "dan"]]
        await a_quitter_loses_one_job(ann, bob, dan)

        assert await ask_once("LOGIN %s %s\nLIMIT * off" % ann) == "OK"
        earned = await balance(*bob)
        results = await a_shutdown_sends_what_it_charges_for(relay, ann, bob)
        relay = await start_relay("--data", "quitting")
        assert await balance(*bob) == earned - results
    finally:
        if relay.returncode is None:
            relay.kill()
            await relay.wait()


resource.setrlimit(resource.RLIMIT_NOFILE, (2048, resource.getrlimit(resource.RLIMIT_NOFILE)[1]))
asyncio.run(asyncio.wait_for(main(), 120))
