# Favors Through Friends

A relay that lends volunteers' computers to each other's live jobs. Each finished job is one favor.
A free worker takes the job of the caller it owes most, directly or through chains of other members,
which is worked out as a maximum flow. Finishing the job cancels a favor along one of those chains,
or if there was none, leaves the caller owing the worker.

Ties go to whoever has waited longest. So that a stranger can get started, one in ten of a worker's
turns goes first to a *newcomer*, who is anyone that has never had a job done.

## Try it

    stet build
    tmp/main --listen 127.0.0.1:7000 --data data --job-seconds 60

Then, in bash, let Ann work for Bob:

    exec 3<>/dev/tcp/127.0.0.1/7000 4<>/dev/tcp/127.0.0.1/7000
    say() { echo "$2" >&$1; }
    hear() { read -r line <&$1; echo "$line"; }

    say 3 'JOIN ann'; hear 3       # OK, and Ann's token
    say 4 'JOIN bob'; hear 4       # OK, and Bob's token
    say 4 'CALL 6 * 7'
    say 3 'WORK'; hear 3           # JOB bob 60 6 * 7
    say 3 'DONE 42'; hear 3        # OK
    hear 4                         # RESULT ann 42
    say 3 'STANDING bob'; hear 3   # OK 1

## The protocol
It's lines of UTF-8 over TCP. A connection signs in once, and then does one thing at a time, so open
several to call or work in parallel.

| Send | Get |
|-|-|
| `JOIN name` | `OK token`, and you're signed in. A name is 1 to 32 of `a-z`, `0-9` and `-`. |
| `LOGIN name token` | `OK` |
| `CALL text` | In time, `RESULT worker text`. Or `LOST worker`, if the worker left or ran out of time, which costs you nothing and isn't retried. |
| `WORK` | In time, `JOB caller seconds text`. Answer within that many seconds. |
| `DONE text` | `OK`, once the favor is on disk. |
| `STANDING worker` | `OK n`: how much that member owes you through all chains, leaving out favors that running jobs hold. |
| `FAVORS` | `OK n`, and n lines of `debtor creditor count`: what you owe and are owed directly. |

A job or a result is up to 64 KiB of text, with no control characters or line separators. Members
agree among themselves on what it means, so a worker should treat it as untrusted.

Any request may get `ERR word`, and then the connection closes. The words are `bad` (line), `taken`
(name), `denied` (sign-in), `often` (over 100 joins a day from one address), `late` (answer), `full`
(10,000 members, or too many connections) and `down`. After `down`, a job may or may not have been
settled. Nothing is encrypted, so use a tunnel across a network that you don't trust.

## What's proved
These take the store's tables on trust.
- **No favor is spent twice or goes below zero.** After every change, each favor that a running job
  counts on exists, and is held for that job alone. Settling spends exactly those, and ends the
  booking.
- **Settling through a member leaves their balance exactly as it was.** The worker's rises by one,
  and the caller's falls by one.
- **Accounts that only help each other have no standing with anyone else.** If no outsider owes a
  group anything, then none of them has any standing with an outsider, and no outsider comes to owe
  them until one of them does a job for one.
- Queuing, starting or abandoning a job changes no debt.
- Of the turns that a worker's count has seen, at most one in ten goes to a newcomer out of order.
  After nine usual turns, the first newcomer in line is next. That each member keeps their own count,
  and who is a newcomer, are only tested.

That a job's chain leads from its worker to its caller, over free favors, is checked on every call.

The rest is only tested. Slow models check that a standing is the maximum flow, and that the caller
who is owed most gets the turn. Simulations cover signing in, delivery, time limits, races, crashes
and disk failures.

## Speed
Turns are decided one at a time, and each reads every debt that its worker can reach. With 10,000
members and 90,000 such debts, a turn took 45 ms, and the relay used 50 MB. It took 1.2 s when 1,000
waiting callers had been arranged to need a flow each. slow/large.py repeats those measurements.

## The code
- **ledger** has the debts, **standing** the flows, **turns** the choice of a caller, and **board**
  the live jobs. Nothing in them waits. **members** has names and tokens, and **state** stores it all.
- **talk** handles a connection, with **protocol**, **relay**, **queries** and **places**.
