# Favors Through Friends

A relay that lends volunteers' computers to each other's live jobs. Each finished job is one favor.
A free worker takes the job of the caller it owes most, directly or through chains of other members,
which is worked out as a maximum flow. Finishing the job cancels a favor along one of those chains,
or if there was none, leaves the caller owing the worker.

Ties go to whoever has waited longest. So that a stranger can get started, one in ten of a worker's
turns goes first to a *newcomer*, who is anyone that has never had a job done. Each member
can limit what they lend to those whom they don't owe, so that takers can't have most of their time,
and can forgive a debt that will never be repaid.

## Try it

    stet build
    tmp/main --listen 127.0.0.1:7000 --data data --job-seconds 60

Then, in bash, let Ann work for Bob:

    exec 3<>/dev/tcp/127.0.0.1/7000 4<>/dev/tcp/127.0.0.1/7000
    say() { echo "$2" >&$1; }
    hear() { read -r line <&$1; echo "$line"; }

    say 3 'JOIN ann'; hear 3       # OK, and Ann's token
    say 4 'JOIN bob'; hear 4       # OK, and Bob's token
    say 4 'CALL 6 * 7'
    say 3 'WORK'; hear 3           # JOB bob 60 6 * 7
    say 3 'DONE 42'; hear 3        # OK
    hear 4                         # RESULT ann 42
    say 3 'STANDING bob'; hear 3   # OK 1

## Who may join
Start the relay with `--invites FILE`, and joining takes one of the codes in that file. It's read at
the start. Each line that isn't empty is a code: 16 to 64 of `a-z`, `0-9` and `-`. Any other line, or
a file that can't be read, stops the relay with exit code 2. Make the codes hard to guess, since
guesses aren't limited:

    for i in $(seq 20); do openssl rand -hex 16; done > invites

A code admits one member, ever, however often it's listed, and a JOIN that's refused doesn't use it
up. Members who have already joined can sign in with or without the option.

**Without it the relay is open, and one person can spoil it.** Anyone who can reach it can invent 100
accounts a day from each address. Those gain no standing, but they can:
- stall everyone, by running up debts among themselves (see Speed);
- take all of the newcomers' turns, so that a real newcomer gets none;
- take all 10,000 names for good, or the 100 joins of everyone who shares their tunnel;
- come back under a new name when they're refused, or fill the relay's memory with lists and limits;
- hold 200 connections each, and so all of them.

Someone who is given many codes can do the same, so hand them out one at a time.

## The protocol
It's lines of UTF-8 over TCP. A connection signs in once, and then does one thing at a time, so open
several to call or work in parallel.

| Send | Get |
|-|-|
| `JOIN name` | `OK token`, and you're signed in. A name is 1 to 32 of `a-z`, `0-9` and `-`. |
| `JOIN name code` | The same, on a relay with invitations. A missing, unknown or used code gets `ERR denied`, even if the name is taken. |
| `LOGIN name token` | `OK` |
| `CALL text` | In time, `RESULT worker text`. Or `LOST worker`, if the worker left or ran out of time, which costs you nothing and isn't retried. |
| `WORK` | In time, `JOB caller seconds text`. Answer within that many seconds of the job's start, however late you read it. |
| `DONE text` | `OK`, once the favor is on disk. |
| `STANDING worker` | `OK n`: how much that member owes you through all chains, leaving out favors that running jobs hold. |
| `FAVORS` | `OK n`, and n lines of `debtor creditor count`: what you owe and are owed directly. |
| `REFUSE name` | `OK`, once that member is on your list, on disk. Your own name, or one that's no member's, gets `ERR bad`. |
| `ACCEPT name` | The same, once they're off it. |
| `REFUSED` | `OK n`, and n lines with the names on your list, in byte order. Nobody else is shown it. |
| `LIMIT name n` | `OK`, once your limit for that member is on disk. `*` for the name sets your shared limit. n is 0 to 1000000, with no leading zero, or `off` to remove the limit. Any other n, your own name, or one that's no member's, gets `ERR bad`. |
| `LIMITS` | `OK k`, and k lines of `name n use` with your limits, in byte order, so `*` is first. Nobody else can list them. |
| `ROOM worker` | `OK r`: that worker's limit that covers you, less its use, and at least 0. Or `OK off`, if none covers you. It ignores standing and refusals. Your own name, or one that's no member's, gets `ERR bad`. |
| `FORGIVE name n` | `OK k`, once up to n favors are off what that member owes you directly, on disk. k is how many came off, which leaves out favors that running jobs hold. n is 1 to 1000000, with no leading zero. Any other n, your own name, `*`, or a name that's no member's, gets `ERR bad`. |

A job or a result is up to 64 KiB of text, with no control characters or line separators. Members
agree among themselves on what it means, so a worker should treat it as untrusted.

Any request may get `ERR word`, and then the connection closes. The words are `bad` (line), `taken`
(name), `denied` (token or code), `often` (over 100 joins a day from one address, on an open relay),
`late` (answer), `full` (10,000 members, or too many connections) and `down`. After `down`, a change
may or may not have been saved. Nothing is encrypted, so use a tunnel across a network that you don't
trust.

## Refusing a member
If a member drops your jobs, answers them with rubbish or sends you jobs that never end, refuse them.
While either of two members refuses the other, no job starts between them, in either direction. The
worker chooses as if that job weren't waiting, even on a newcomers' turn, and the job keeps its place
with other workers. One that's already running ends and is paid for as usual.

Refusing changes no debt or standing, and chains still pass through both of you. After an ACCEPT,
idle workers that now have a job to take get their turns at once, longest idle first.

## Limiting what you lend
A *loan* is a job that starts when its caller has no standing with its worker. Everyone starts with no
limits, and then lends to whoever has waited longest, so a member who never works can get a large
share of the jobs.

To set up a club, have each member who works send a small shared limit, and a large one for each friend:

    LIMIT * 5
    LIMIT bob 1000
    LIMIT cy 1000

The shared limit covers everyone who has none of their own from you, including those who join later, so
a taker gets no more of it by coming back under a new name. A limit's *use* is what the members that it
covers owe you directly, including favors that running jobs hold, plus your running loans to them. What
you owe them isn't subtracted. Your worker only starts a loan while the use is below the limit.

**Takers can use up a shared limit, which then stops loans to friends who have no limit of their own.**
It doesn't refill with time, and debts from before you set it count too. So give each friend their own.
To make room in the shared one, raise it, forgive a debt, as in `FORGIVE dan 5`, or give a taker their
own, as in `LIMIT dan 0`, which takes their debt out of it. A caller can send `ROOM ann` to see whether
Ann's limit is why they wait.

- A limit never holds back a caller who has standing with you.
- The worker chooses as if a job that's held back weren't waiting. That uses up no turn, and the job
  keeps its place with other workers.
- The newcomers' turn ignores limits, but not refusals, and its loan counts in the use. It still only
  comes after nine other turns. On an open relay, invented accounts can take every one. So can
  one newcomer whose jobs never finish, and the defense is to refuse them.
- Setting a limit changes no debt or standing, even if it's below the use. A running job ends and is
  paid for as usual.
- Idle workers that come to have a job to take get their turns at once, longest idle first. That can
  follow a LIMIT, a FORGIVE, anyone's job being finished or lost, or the newcomers' turn coming due.

## Forgiving a debt
If a friend's computer has broken, or a taker has left, `FORGIVE` writes off some or all of what they
owe you directly. Those favors are gone from both members' `FAVORS`, from every standing, and from the
use of your limit. It needs no consent, works even if either of you refuses the other, and can't be
undone. It leaves alone what you owe them, and everyone's limits and lists. It counts as no turn, and
makes nobody a newcomer again.

- **A favor that a running job holds stays,** since that job will spend it. So k can be less than
  `FAVORS` shows, or even 0. If that job is lost, send `FORGIVE` again.
- The room that it makes goes to whoever is next, who may be the member you forgave. To stop lending to
  them, first send `LIMIT dan 0`.
- After `ERR down` or a lost reply, look at `FAVORS` before you repeat it, or you may forgive twice.

## Connections
A member may have 200 connections signed in at once, counting the one that joined. A further LOGIN
with the right token gets `ERR full`. A place is free again once its connection ends, even if its
job is still running. One that vanishes without closing is left to TCP's keepalive.

**Read as you send.** Once the connection's buffers are full, which can take just a few large results,
replies may go unread for a minute. Then the connection is reset, and what you hadn't read may be lost.
You still pay for each of those results, since the relay can't tell what you've read, and the lines
that it hadn't reached never run. One caller sent 30 calls for 64 KiB each and began reading after 70
seconds. He got one result, and owed 6. A script that writes a large batch before it reads anything
does the same to itself.

**To stop working, close all of your connections within half a second.** The jobs that this loses then
make no room for others on those connections, so waiting calls keep their places and use no turn. To
allow for that, a job whose worker hangs up may count as running for up to a second more, plus any wait
for the disk, before its caller gets `LOST`. If you take longer, each job that you lose can start another
on a connection that's still open.

A connection that hasn't signed in belongs to no member, and has only these limits:
- It's closed after a minute of silence, a line of over 65,541 bytes, or a first line that doesn't
  sign it in. Each byte starts the minute again.
- It shares the relay's total with all the others. That's about three quarters of the process's limit
  on open files (14,936 out of 20,000), or one for each 512 KiB of memory if that's fewer.
- Once three quarters of the total is taken, an Internet address that holds half of it gets no more.
  An address on the relay's machine or a private network, such as a tunnel's, may hold all of it.
- When the relay is full, a new connection can replace one that has gone 5 seconds without sending
  its first line, or sooner in a flood. Otherwise it gets `ERR full`.

So someone who keeps opening connections can still crowd others out, even with invitations.

## Shutting down
SIGTERM turns away those who are waiting with `ERR down`, and gives running jobs about three seconds.
Each is then either paid for and has its result sent, or costs nothing: its worker gets `ERR down`, and
its caller gets `LOST` or `ERR down`. **That holds if a sync of the disk takes at most half a second,**
for a caller who is still reading. The relay exits once the jobs have ended, or after about five
seconds if a client isn't reading. A slow disk or a stall (see Speed) can add to that. A crash, unlike a
shutdown, can lose a result that has been paid for.

## What's proved
The proofs take the store on trust, including that a restart keeps the members, used codes, debts,
lists and limits, and empties everything else. They say nothing of a change that panics, which
isn't saved.

It's only tested that a command is read correctly, and that the proved code gets the names and numbers
that it gave. Time limits are only tested too, so nothing proves that a running job ever ends.

Here a job is *finished* once its worker answers, even with rubbish. The proofs don't stop anyone from
earning favors that way, or from taking jobs and dropping them. The defense is to refuse them.

For every change to the relay's state, whichever command makes it (src/state.stet):
- **No favor is spent twice or goes below zero.** Each favor that a running job counts on exists, and
  is held for that job alone.
- **Debts only move to pay for one running job, or when one debt is forgiven.** A job is paid for
  between its own worker and caller. That spends exactly the favors that the job held, or if it held
  none, leaves the caller owing one. Queuing, starting or abandoning a job changes no debt.
- **Settling through a member leaves their balance exactly as it was.** The worker's rises by one,
  and the caller's falls by one.
- **No job starts between two members while either refuses the other.**
- **Outside the newcomers' turn, no loan starts that takes a limit's use past it,** counting the loans
  that are already running.
- **No worker is idle while a job that it may take is waiting.** It may take any job except its own
  member's and those that the two rules above forbid.
- **A job only starts in its turn,** even when one change starts several. Of the jobs that it may take,
  a worker takes that of the caller with the highest *standing*. That's how much it owes them through
  all chains, leaving out favors that running jobs hold. In a tie, the oldest job goes first.
- **Newcomers go ahead of that order in at most one of a worker's turns in ten.** After nine usual
  turns, the newcomer who has waited longest is next. A turn counts even if its job is lost. A member
  stops being a newcomer exactly when a job of theirs is paid for. So invented accounts, or one member
  whose jobs never finish, can take that whole share.
- **A call only gets a result as its own caller pays for it.** A name's token never changes, and a
  code that has been used stays used.

About joining, refusing, setting limits and forgiving:
- **With invitations on, nobody joins without showing a listed code.** That `--invites` turns them on,
  with the codes in its file, is only tested.
- **No code admits two members.** A JOIN is only saved if its code is unused, its name is free and
  there's room. It uses up that code and no other.
- **A REFUSE or an ACCEPT only edits its sender's own list,** and at most one entry of that. It moves
  no debt, and a REFUSE changes nothing else at all.
- **A LIMIT only sets or removes one of its sender's own limits.** It moves no debt, and ends no job.
- **Only the member who is owed can forgive a debt,** on a connection that signed in with their name.
- **A FORGIVE lowers that one debt by exactly the k in its reply, and changes no other.** k is the
  number asked for, or all of the debt that no running job holds if that's less. The reply is only sent
  once the store has reported the change saved. It ends no job, and changes no limit, list or newcomer.

About invented accounts, for any group of members at all:
- **They can't multiply the favors that they've earned.** None of them has more standing with an
  outsider than all the outsiders owe the group, so if that's nothing, they have none. What outsiders
  owe the group only rises when one of them finishes a job for an outsider, and then by at most one.
- **They pay for jumping the queue, if the job is finished.** Outside the newcomers' share, an outside
  worker only takes their job ahead of an older one that it may take if outsiders owe the group
  something. Finishing that job lowers what the group is owed. A job that's lost doesn't, so the same
  favor can jump again.

About connections:
- **A connection only calls, works or asks in the name that it signed in with.** It gets that name by
  joining with it while it's free, or by showing a token with the right hash.
- **A caller is only sent the outcome of its own call,** and a worker only finishes its own job. The
  answer is stored for that job's call and no other.
- **Results and tokens don't show in what others can look up,** timing aside. A worker's answer has no
  effect on the debts, the members, running jobs or other members' calls. A token has none on a JOIN,
  or on a LOGIN that doesn't guess it. A job's own text is no secret: any member's worker may get it.
- **Looking up a member's debts, list or limits finds all of theirs, and nobody else's.** A limit's use
  and room are worked out as defined above.
- **No member has more than 200 connections counted as signed in,** and the count only turns one away
  at 200. A caller or a worker who hangs up can stop counting early, and that connection then runs no
  more lines.

## What's checked on every call
The searches for a flow and for a chain aren't proved. If either check fails, the request ends and
changes nothing. That they don't fail is only tested.
- Each flow is checked against a cut of the same size. It's proved that a standing which passes is
  the true maximum flow over the whole ledger's free favors (src/groups.stet defines it).
- A job's chain has to lead from its worker to its caller, over free favors, and can only be empty if
  the caller has no standing.

## What's only tested
- That spending a chain lowers the standing by just one, and that the worker that has been idle
  longest goes first. Slow models check those, and the standings, uses and turns too.
- That each connection is counted among its member's 200 from signing in until it hangs up or ends.
- That a good JOIN gets in, which error a refused one gets, and the order of the lines of REFUSED and
  LIMITS.
- That calls are numbered in order of arrival. "Oldest" above means the lowest number.
- That a call or an offer stays in line until it's served, and leaves when its connection ends.
- That a job ends within about a second of its limit whatever its worker does, that a worker who quits
  loses no waiting job, and that a shutdown sends each result that it charges for. Each has a test that
  draws its cases, and one on real sockets.
- Reading commands, including a worker's answer, and that the replies other than RESULT, LOST and
  FORGIVE's show the right job, debts, standing, list, limits or room. A model checks what several
  connections hear as they call, work and refuse at random.
- That a result does arrive, that a token is never written to disk, and that a reply waits for the
  disk, so that a debt stays forgiven after a crash. Simulations cover those, and time limits, races,
  restarts, crashes and disk failures. A script covers callers who close just their sending side, and
  connections that are reset.

Nothing checks that a token is hard to guess. It's 16 random bytes.

## Speed
Turns are decided one at a time, and each reads every debt that its worker can reach. With 10,000
members and 90,000 such debts, a turn took 45 ms, and the relay used 50 MB. It took 1.2 s when 1,000
waiting callers had been arranged to need a flow each. slow/large.py repeats those measurements.

That isn't the worst case. A ring of 2,400 invented accounts with 640,000 debts among them made one
turn take 26 s, and no other job could start or be paid for meanwhile. Invitations are what stops that.

An ACCEPT takes as long as all the turns that it gives, and no other job starts or is paid for until
it's done. On a slower machine, where the 45 ms turn took 80 ms, one that started 199 jobs took 7 to
10 s if their worker reached all 90,000 debts, and 7 ms if it owed nobody. The same goes for a FORGIVE,
which took 13 s and 13 ms to start as many, and 1 ms to start none.

**Finishing a job while 200 workers are idle behind limits usually takes about 2 ms.** On that slower
machine and the same ledger, with 300 to 1,000 callers held back, the time from DONE to its OK was:

| The 200 idle workers | Finishing a job |
|-|-|
| each reach all 90,000 debts, or are each owed by 300 members, and few owe the waiting callers | 2 ms |
| owe none of the waiting callers, but all 90,000 debts lead to those | 30 to 40 ms |
| each owe a waiting caller who refuses them | 0.1 to 0.2 s |
| each owe such a caller, and all 90,000 debts lead to the other callers | 6 to 7 s |

A job's end reads the debts that lead to the waiting callers. It does that again for each idle worker
who owes one of them or whose use may have fallen, and also takes as long as any turns that it gives.
No other job starts or is paid for meanwhile. The last two rows apply to every job that's finished or
lost while that caller waits. **These stalls grow with the number of idle workers:** with 1,500 in
place of 200, the worst took about a minute. A CALL adds up the use of each idle worker that it passes
over, which took 32 ms for 200 who were each owed by 300. A relay where nobody has a limit does none of
this, though it still counts its running loans.

## The code
- **ledger** has the debts, **standing** and **flows** the flows, **turns** the choice of a caller,
  and **board** the live jobs. Nothing in them waits. **members** has names, tokens and used codes,
  **blocklists** has who refuses whom, **limits** has what each will lend, and **state** stores it
  all. **debtors** finds who owes the waiting callers, and **invitations** reads the host's codes.
- **talk** handles a connection, with **protocol**, **relay**, **queries**, **places**, **seats** and
  **shutdown**.
- **groups**, **fairness**, **matching**, **changes**, **sums**, **privacy** and src/proofs/ are only
  for proofs.
