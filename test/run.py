#!/usr/bin/env python3
"""Tries the built relay on real sockets: its largest job, a crowd, a kill and a shutdown.

It also has resets, small socket buffers, and callers who close just their sending side. Each scene
has a relay and members of its own. To run only some, name them:

    PROGRAM=tmp/main PORT=7000 test/run.py a_quitter_loses_one_job
"""
import asyncio
import collections
import pathlib
import random
import resource
import socket
import sys

from harness import ENDINGS, MAX_MEMBERS, MAX_PAYLOAD, PORT, Relay

SCENES = {}


def scene(function):
    SCENES[function.__name__] = function
    return function


async def reverse_jobs(worker, most_seconds=0):
    while (line := await worker.ask("WORK")).startswith("JOB "):
        await asyncio.sleep(random.uniform(0, most_seconds))
        assert await worker.ask("DONE " + line.split(" ", 3)[3][::-1]) == "OK"


@scene
async def a_crowds_balances_outlast_a_kill(relay):
    """A hundred members call at once, and twenty of them also work. Ten of those forgive debts."""
    await relay.start()
    members = await relay.join_many("m", 100)
    balances = collections.Counter()

    async def call_many(member, caller):
        for size in [MAX_PAYLOAD] + [20] * 20:
            job = f"{member.name}:{size}".ljust(size, "x")
            status, worker, answer = (await caller.ask(f"CALL {job}")).split(" ", 2)
            assert status == "RESULT" and worker != member.name and answer == job[::-1]
            balances[worker] += 1
            balances[member.name] -= 1
        assert await caller.ask("CALL " + "x" * (MAX_PAYLOAD + 1)) == "ERR bad"

    async def forgive_at_random(member):
        """Jobs are running meanwhile, and hold some of the favors that this asks for."""
        client = await member.login()
        for debtor in random.choices([other for other in members if other != member], k=100):
            most = random.choice([1, 2, 1_000_000])
            status, forgiven = (await client.ask(f"FORGIVE {debtor.name} {most}")).split()
            assert status == "OK" and 0 <= int(forgiven) <= most
            balances[member.name] -= int(forgiven)
            balances[debtor.name] += int(forgiven)

    workers = [await member.login() for member in members[:20]]
    working = asyncio.gather(*map(reverse_jobs, workers), return_exceptions=True)
    callers = [await member.login() for member in members]
    await asyncio.gather(*map(call_many, members, callers), *map(forgive_at_random, members[:10]))

    # Whatever chains were settled, each balance is the jobs done less the jobs received, but for
    # what was forgiven.
    await relay.kill()
    await working
    await relay.start()
    for member in members:
        assert await member.balance() == balances[member.name], member.name


@scene
async def a_half_closed_caller_gets_its_result(relay):
    await relay.start()
    ann, bob = await relay.join_all("ann", "bob")
    worker, caller = await ann.login(), await bob.login()
    caller.send("CALL 6*7\nCALL never starts")
    assert await worker.ask("WORK") == "JOB bob 60 6*7"
    caller.half_close()
    await asyncio.sleep(0.2)
    assert await worker.ask("DONE 42") == "OK"
    assert await caller.reader.read() == b"RESULT ann 42\n"


@scene
async def a_half_closed_caller_pays_for_just_what_it_hears(relay):
    """There are too few workers, so a job may be waiting, starting, running or done at the close."""
    await relay.start()

    async def call_and_half_close(member):
        expected = 0
        for _ in range(40):
            caller, jobs = await member.login(), ["abc", "def", "ghi"][:random.randint(1, 3)]
            caller.send("\n".join(f"CALL {job}" for job in jobs))
            await asyncio.sleep(random.choice([0, random.uniform(0, 0.03)]))
            caller.half_close()
            heard = [line.split() for line in (await caller.reader.read()).decode().splitlines()]
            caller.close()

            results = [("RESULT", job[::-1]) for job in jobs]
            assert [(status, answer) for status, _, answer in heard] == results[:len(heard)]
            expected -= len(heard)
            assert await member.balance() == expected, f"{member.name} paid for an unheard result"

    workers = [await member.login() for member in await relay.join_many("worker", 4)]
    working = [asyncio.create_task(reverse_jobs(worker, 0.01)) for worker in workers]
    await asyncio.gather(*map(call_and_half_close, await relay.join_many("caller", 10)))
    for task in working:
        assert task.cancel(), "a worker stopped early"
    await relay.shut_down()


@scene
async def ended_callers_free_their_seats(relay):
    """All of a member's 200 connections end while their jobs run, and 200 more can then sign in."""
    await relay.start()
    ann, bob = await relay.join_all("ann", "bob")
    callers, workers = await bob.login_many(200), await ann.login_many(200)
    for caller in callers:
        caller.send("CALL job")
    for worker in workers:
        assert await worker.ask("WORK") == "JOB bob 60 job"
    assert await relay.ask_once(bob.login_line) == "ERR full"

    for number, caller in enumerate(callers):
        ENDINGS[number % 3](caller)
    await asyncio.sleep(2)
    await bob.login_many(200)
    assert await relay.ask_once(bob.login_line) == "ERR full"

    for worker in workers:
        assert await worker.ask("DONE answer") == "OK"
    for half_closed in callers[2::3]:
        assert await half_closed.read() == "RESULT ann answer"
    await relay.shut_down()


@scene
async def takers_get_just_the_shared_limit(relay):
    """Workers and takers all arrive at once, and each job that's dropped lets one more start."""
    await relay.start()
    lender, helper = await relay.join_all("lender", "helper")
    takers = await relay.join_many("taker", 20)

    # Someone else does a job for each taker, since the newcomers' turn would ignore the limit.
    helping = await helper.login()
    for taker in takers:
        caller = await taker.login()
        caller.send("CALL job")
        assert await helping.ask("WORK") == f"JOB {taker.name} 60 job"
        assert await helping.ask("DONE answer") == "OK"

    owner = await lender.login()
    assert await owner.ask("LIMIT * 5") == "OK"
    workers = await lender.login_many(199)
    callers = [caller for taker in takers for caller in await taker.login_many(10)]
    offers = {asyncio.create_task(worker.ask("WORK")): worker for worker in workers}
    for caller in callers:
        caller.send("CALL job")

    async def started(count):
        while sum(offer.done() for offer in offers) < count:
            await asyncio.sleep(0.01)
        await asyncio.sleep(0.05)
        running = [offers.pop(offer) for offer in list(offers) if offer.done()]
        assert len(running) == count
        assert await owner.ask("LIMITS") == "OK 1" and await owner.read() == "* 5 5"
        return running

    for _ in range(10):
        for worker in await started(5):
            worker.reset()
    for worker in await started(5):
        assert await worker.ask("DONE answer") == "OK"
    await started(0)
    for offer in offers:
        offer.cancel()


@scene
async def invitations_fill_the_relay(relay):
    """Each code is shown twice at once, and a JOIN that finds no room leaves its code unused."""
    await relay.start()
    founders = await relay.join_many("founder", 100)
    await relay.shut_down()

    codes = [f"{number:064}" for number in range(MAX_MEMBERS)]
    pathlib.Path(relay.folder.name, "invites").write_text("\n".join(codes))
    await relay.start("--invites", "invites")
    for founder in founders:
        await founder.login()

    async def join_twice(number):
        lines = [f"JOIN {side}{number} {codes[number]}" for side in "ab"]
        error, welcome = sorted(await asyncio.gather(*map(relay.ask_once, lines)))
        assert error == "ERR denied" and welcome.startswith("OK ")

    room = MAX_MEMBERS - len(founders)
    for first in range(0, room, 100):
        await asyncio.gather(*map(join_twice, range(first, min(first + 100, room))))
    for _ in range(2):
        assert await relay.ask_once(f"JOIN late {codes[room]}") == "ERR full"


@scene
async def unread_replies_hold_no_job(relay):
    """Some of these batches just fill the sockets' buffers, so that the relay's last write waits."""
    await relay.start("--job-seconds", "2")
    ann, bob, dan = await relay.join_all("ann", "bob", "dan")
    owner = await dan.login()
    for number in range(30):
        refused = await relay.join(f"{number:032}")
        assert await owner.ask(f"REFUSE {refused.name}") == "OK"

    for count in range(200, 401, 20):
        with socket.socket() as deaf:
            deaf.setsockopt(socket.SOL_SOCKET, socket.SO_RCVBUF, 2048)
            deaf.connect(("127.0.0.1", PORT))
            deaf.sendall((f"{dan.login_line}\n" + "REFUSED\n" * count + "WORK\n").encode())
            await asyncio.sleep(0.5)
            caller, worker = await bob.login(), await ann.login()
            outcome = asyncio.create_task(caller.ask("CALL j"))
            await asyncio.sleep(0.1)
            job = asyncio.create_task(worker.ask("WORK"))
            await asyncio.wait([outcome, job], timeout=4, return_when=asyncio.FIRST_COMPLETED)
            if job.done():
                assert job.result() == "JOB bob 2 j" and await worker.ask("DONE r") == "OK"
                assert await outcome == "RESULT ann r"
            else:
                assert outcome.done() and outcome.result() == "LOST dan", f"stuck behind {count}"
            for client in [caller, worker]:
                client.close()


@scene
async def a_quitter_loses_one_job(relay):
    """However she ends her connections, the calls that her limit held back go on waiting."""
    await relay.start()
    ann, bob, dan = await relay.join_all("ann", "bob", "dan")
    owner = await ann.login()
    assert await owner.ask("LIMIT * 1") == "OK"
    for ending in ENDINGS:
        workers, callers = await ann.login_many(199), await dan.login_many(199)
        outcomes = [asyncio.create_task(caller.ask("CALL job")) for caller in callers]
        assert await workers[0].ask("WORK") == "JOB dan 60 job"
        for worker in workers[1:]:
            worker.send("WORK")
        await asyncio.sleep(0.2)
        for worker in workers:
            ending(worker)
        await asyncio.sleep(2)
        assert [outcome.result() for outcome in outcomes if outcome.done()] == ["LOST ann"]
        assert await owner.ask("LIMITS") == "OK 1" and await owner.read() == "* 1 0"

        helper = await bob.login()
        for _ in range(198):
            assert await helper.ask("WORK") == "JOB dan 60 job"
            assert await helper.ask("DONE answer") == "OK"
        assert (await asyncio.gather(*outcomes)).count("RESULT bob answer") == 198
        for client in [helper, *workers, *callers]:
            client.close()


@scene
async def a_shutdown_sends_what_it_charges_for(relay):
    """The largest answers arrive from before the jobs' time is up to after."""
    await relay.start("--data", "elsewhere")
    ann, bob = await relay.join_all("ann", "bob")
    callers, workers = await bob.login_many(190), await ann.login_many(190)
    answer = "x" * MAX_PAYLOAD

    async def is_paid_for(caller, worker, delay):
        outcome = asyncio.create_task(caller.read())
        await asyncio.sleep(delay)
        reply = await (worker.read() if worker.writer.is_closing() else worker.ask(f"DONE {answer}"))
        assert (reply, await outcome) in [
            ("OK", f"RESULT ann {answer}"), ("ERR down", "LOST ann"), ("ERR down", "ERR down")]
        return reply == "OK"

    for caller, worker in zip(callers, workers):
        caller.send("CALL job")
        assert await worker.ask("WORK") == "JOB bob 60 job"
    delays = [1] + [2.9 + 0.003 * number for number in range(189)]
    _, *paid = await asyncio.gather(relay.shut_down(), *map(is_paid_for, callers, workers, delays))
    assert paid[0]

    await relay.start("--data", "elsewhere")
    assert await bob.balance() == -sum(paid)


async def main(names):
    for name in names:
        print(name, flush=True)
        async with Relay() as relay:
            await SCENES[name](relay)


resource.setrlimit(resource.RLIMIT_NOFILE, (2048, resource.getrlimit(resource.RLIMIT_NOFILE)[1]))
asyncio.run(asyncio.wait_for(main(sys.argv[1:] or SCENES), 120))
