# Favors Through Friends

This is a relay for hobbyists who lend each other computer time. A member connects either as a
*caller*, who has a job to be done, or as a *worker*, who offers to do one. The relay carries the job
and its result between them, and records who helped whom. It doesn't run any job itself.

Each finished job is one *favor*. A free worker takes the job of the caller it owes most, directly or
through chains of other members, so those who give are served ahead of those who only take. Inventing
accounts that help each other earns nothing. A small share of turns goes to newcomers, so that a
stranger can get started.

## Try it
You need two terminals. In the first, build the relay and start it. It prints two warnings, which you
can ignore for now (see [The warnings at the first start](#the-warnings-at-the-first-start)), and runs
until you press Ctrl-C.

    stet build
    tmp/main --listen 127.0.0.1:7000 --data data

In the second, paste these lines into bash to have Ann do a job for Bob. Paste them all at once, since
the relay closes a connection that's silent for a minute.

    exec 3<>/dev/tcp/127.0.0.1/7000 4<>/dev/tcp/127.0.0.1/7000
    say() { echo "$2" >&$1; }
    hear() { read -r line <&$1; echo "$line"; }

    say 3 'JOIN ann'; hear 3       # OK, and Ann's token
    say 4 'JOIN bob'; hear 4       # OK, and Bob's token
    say 4 'CALL 6 * 7'
    say 3 'WORK'; hear 3           # JOB bob 60 6 * 7
    say 3 'DONE 42'; hear 3        # OK
    hear 4                         # RESULT ann 42
    say 3 'STANDING bob'; hear 3   # OK 1

Bob now owes Ann one favor, so his workers will take her jobs first. A name can only join once, so to
run the example again, stop the relay and delete the folder `data`.

**Before you let others reach the relay, [turn on invitations](#who-may-join),** since one person can
spoil an open one. Nothing is encrypted, so use a tunnel across a network that you don't trust.

## What you can rely on
The compiler proves these rules for every input, taking the library that stores the data on trust:
- No favor is spent twice or goes below zero.
- Settling a job through a member leaves what they're owed, less what they owe, exactly as it was.
- Accounts that only help each other gain no standing with anyone else.
- A job only starts in its turn, and never between members of whom one refuses the other. No loan
  goes past a member's limit, except on the newcomers' turn.
- A connection only acts in the name that it signed in with, and is only sent its own results.

The searches for how much is owed through chains, and for a chain to spend, aren't proved. Their
answers are checked on every call.

The rest is only tested. That includes reading commands, time limits, hang-ups, shutdowns, and what
survives a crash. Nobody judges a result, so a worker who answers with rubbish still earns its favor.

The rest of this page has the detail: [using a relay](#using-a-relay), [hosting one](#hosting-a-relay),
[its speed](#speed), [how it's checked](#how-its-checked) and [the code](#the-code). NOTES.md has the
finer rules.

## Using a relay

### Favors and turns
A job counts as one favor, however long it takes. A caller's *standing* with a worker is how much the
worker owes them through all chains, leaving out favors that running jobs hold. It's worked out as a
maximum flow. If Ann owes Bob a favor and Bob owes Cy one, then Cy has a standing of 1 with Ann.

Each time that a worker takes a job is a *turn*. It takes the job of the caller with the highest
standing, and a tie goes to whoever has waited longest. It never takes a job from its own member. The
job holds a favor on each link of one chain while it runs, and finishing it cancels those favors. If
the caller has no standing, the job is a *loan*, and finishing it leaves the caller owing the worker.

A *newcomer* is anyone who has never had a job done. One in ten of a worker's turns goes first to a
newcomer. That turn only comes after nine others, so a worker who lends to nobody may never serve a
stranger.

### The protocol
The protocol is lines of UTF-8 over TCP, and each line that you send may end in LF or CR LF. A
connection signs in once, and then does one thing at a time, so open several to call or work in
parallel.

| You send | What happens |
|-|-|
| `JOIN name` | You get `OK token`, and are signed in. Keep the token. A name is 1 to 32 of `a-z`, `0-9` and `-`. |
| `JOIN name code` | This does the same on a relay with invitations. A missing, unknown or used code gets `ERR denied`, even if the name is taken. |
| `LOGIN name token` | You get `OK`, and are signed in. |
| `CALL text` | In time you get `RESULT worker text`. If the worker left or ran out of time you get `LOST worker`, which costs you nothing and isn't retried. |
| `WORK` | In time you get `JOB caller seconds text`. Answer within that many seconds of the job's start, however late you read it. |
| `DONE text` | This answers your job. You get `OK` once the favor is on disk. |
| `STANDING worker` | You get `OK n`, where n is your standing with that member. |
| `FAVORS` | You get `OK n`, and n lines of `debtor creditor count` with what you owe and are owed directly. |
| `REFUSE name` | You get `OK` once that member is on your list, on disk. |
| `ACCEPT name` | You get `OK` once they're off it, on disk. |
| `REFUSED` | You get `OK n`, and n lines with the names on your list, in byte order. Nobody else is shown it. |
| `LIMIT name n` | You get `OK` once your limit for that member is on disk. `*` for the name sets your shared limit. n is 0 to 1000000, or `off` to remove the limit. |
| `LIMITS` | You get `OK k`, and k lines of `name n use` with your limits, in byte order, so `*` is first. Nobody else can list them. |
| `ROOM worker` | You get `OK r`, where r is that worker's limit that covers you, less its use, and at least 0. If none covers you, you get `OK off`. It ignores standing and refusals. |
| `FORGIVE name n` | You get `OK k` once up to n favors are off what that member owes you directly, on disk. n is 1 to 1000000. k is how many came off, which leaves out favors that running jobs hold. |

REFUSE, ACCEPT, LIMIT, ROOM and FORGIVE get `ERR bad` for your own name, or one that's no member's, and
only LIMIT takes `*`. A number that's out of range or has a leading zero gets `ERR bad` too.

A job or a result is up to 64 KiB of text, with no control characters or line separators. Members
agree among themselves on what it means, so a worker should treat it as untrusted.

Any request may get `ERR` and one of these words, and then the connection closes.

| Word | What it means |
|-|-|
| `bad` | The line isn't a command, or isn't one that can be sent now. |
| `taken` | A member already has that name. |
| `denied` | The token or the code is wrong. |
| `often` | On an open relay, this address has already sent its 100 JOINs for the day. |
| `late` | The worker's time ran out. |
| `full` | The relay has 10,000 members, or there are too many connections. |
| `down` | The relay can't save a change, or is shutting down. The change may or may not have been saved. |

### Connections
Each member has 200 *seats*, and each connection that's signed in takes one, including the one that
joined. A further LOGIN with the right token gets `ERR full`. A seat is free again once its connection
ends, even if its job is still running. A connection that vanishes without closing is left to TCP's
keepalive.

**Read as you send.** Once the connection's buffers are full, which can take just a few large results,
replies may go unread for a minute. Then the connection is reset, and what you hadn't read may be lost.
You still pay for each of those results, since the relay can't tell what you've read, and the lines
that it hadn't reached never run. One caller sent 30 calls for 64 KiB each and began reading after 70
seconds. He got one result, and owed 6. A script that writes a large batch before it reads anything
does the same to itself.

**To stop working, close all of your connections within half a second.** The jobs that this loses then
make no room for others on those connections, so waiting calls keep their places and use no turn. To
allow for that, a job whose worker hangs up may count as running for up to a second more, plus any wait
for the disk, before its caller gets `LOST`. If you take longer, each job that you lose can start another
on a connection that's still open.

### Refusing a member
If a member drops your jobs, answers them with rubbish or sends you jobs that never end, refuse them.
While either of two members refuses the other, no job starts between them, in either direction. The
worker chooses as if that job weren't waiting, even on a newcomers' turn, and the job keeps its place
with other workers. One that's already running ends and is paid for as usual.

Refusing changes no debt or standing, and chains still pass through both of you. After an ACCEPT,
idle workers that now have a job to take get their turns at once, longest idle first.

### Limiting what you lend
Everyone starts with no limits, and then lends to whoever has waited longest. So a *taker*, who calls
but never works, can get a large share of the jobs.

To set up a club, have each member who works send a small shared limit, and a large one for each friend:

    LIMIT * 5
    LIMIT bob 1000
    LIMIT cy 1000

The shared limit covers everyone who has none of their own from you, including those who join later, so
a taker gets no more of it by coming back under a new name. A limit's *use* is what the members that it
covers owe you directly, including favors that running jobs hold, plus your running loans to them. What
you owe them isn't subtracted. Your worker only starts a loan while the use is below the limit.

**Takers can use up a shared limit, which then stops loans to friends who have no limit of their own.**
It doesn't refill with time, and debts from before you set it count too. So give each friend their own.
To make room in the shared one, raise it, forgive a debt, as in `FORGIVE dan 5`, or give a taker their
own, as in `LIMIT dan 0`, which takes their debt out of it. A caller can send `ROOM ann` to see whether
Ann's limit is why they wait.

- A limit never holds back a caller who has standing with you.
- The worker chooses as if a job that's held back weren't waiting. That uses up no turn, and the job
  keeps its place with other workers.
- The newcomers' turn ignores limits, but not refusals, and its loan counts in the use. It still only
  comes after nine other turns. On an open relay, invented accounts can take every one. So can
  one newcomer whose jobs never finish, and the defense is to refuse them.
- Setting a limit changes no debt or standing, even if it's below the use. A running job ends and is
  paid for as usual.
- Idle workers that come to have a job to take get their turns at once, longest idle first. That can
  follow a LIMIT, a FORGIVE, anyone's job being finished or lost, or the newcomers' turn coming due.

### Forgiving a debt
If a friend's computer has broken, or a taker has left, `FORGIVE` writes off some or all of what they
owe you directly. Those favors are gone from both members' `FAVORS`, from every standing, and from the
use of your limit. It needs no consent, works even if either of you refuses the other, and can't be
undone. It leaves alone what you owe them, and everyone's limits and lists. It counts as no turn, and
makes nobody a newcomer again.

- **A favor that a running job holds stays,** since that job will spend it. So k can be less than
  `FAVORS` shows, or even 0. If that job is lost, send `FORGIVE` again.
- The room that it makes goes to whoever is next, who may be the member you forgave. To stop lending to
  them, first send `LIMIT dan 0`.
- After `ERR down` or a lost reply, look at `FAVORS` before you repeat it, or you may forgive twice.

## Hosting a relay

### Options and exit codes
| Option | What it does |
|-|-|
| `--listen HOST:PORT` | It sets where members connect, and is required. |
| `--data FOLDER` | It sets where the members and their favors are saved. The default is `data`. |
| `--job-seconds N` | It sets how long a worker has to finish a job, from 1 to 86400. The default is 60. |
| `--invites FILE` | It makes joining take a code from that file. Without it, anyone may join. |

| Exit code | What it means |
|-|-|
| 0 | The relay was asked to shut down, and did. |
| 2 | An option or the file of invitations is wrong, or `DATA_THERE` is set and there's no data. |
| 3 | Another relay has the data open, or the data is older than its last backup. |
| 4 | The data is damaged. Leave its files as they are, and restore a backup. |
| 1 | Something else failed. For example, the port is in use. |

The server library also exits with 101 after a panic outside any request, 102 if memory runs out, and
143 if a shutdown interrupted a write.

### The warnings at the first start
The first warning says that the data folder has no store. That's expected once. **From then on, set
`DATA_THERE=1` in the relay's environment.** If the folder is ever missing or mistyped, the relay then
refuses to start. Otherwise it would start with no members, and every name and code would be free again.

The second says that the relay knows of no backup, and it's repeated at each start until you set
`BACKUP_SENT`. The data folder is the only record of the members and their favors, so choose one of
these:
- Copy the folder to another machine yourself, while the relay is stopped, and set `BACKUP_SENT=none`.
  Set the same if you can afford to lose the data.
- To back up a running relay, run `stet release --verify` and then `stet deploy backup`, which writes
  the tool `out/backup`. Set `BACKUP_SENT` to the folder where `out/backup send` writes its receipt.
  That needs Stet's extra tools, which are a separate download, and it hasn't been tried with this relay.

This starts the relay from the example again, with neither warning:

    DATA_THERE=1 BACKUP_SENT=none tmp/main --listen 127.0.0.1:7000 --data data

### Who may join
Start the relay with `--invites FILE`, and joining takes one of the codes in that file. It's read at
the start. Each line that isn't empty is a code: 16 to 64 of `a-z`, `0-9` and `-`. Any other line, or
a file that can't be read, stops the relay with exit code 2. Make the codes hard to guess, since
guesses aren't limited:

    for i in $(seq 20); do openssl rand -hex 16; done > invites

A code admits one member, ever, however often it's listed, and a JOIN that's turned away doesn't use it
up. Members who have already joined can sign in with or without the option.

**Without invitations the relay is open, and one person can spoil it.** Anyone who can reach it can
invent 100 accounts a day from each address. Those gain no standing, but they can:
- stall everyone, by running up debts among themselves (see Speed);
- take all of the newcomers' turns, so that a real newcomer gets none;
- take all 10,000 names for good, or the 100 joins of everyone who shares their tunnel;
- come back under a new name when they're refused, or fill the relay's memory with lists and limits;
- hold 200 connections each, and so all of them.

Someone who is given many codes can do the same, so hand them out one at a time.

### Connections that haven't signed in
A connection that hasn't signed in belongs to no member, and has only these limits:
- It's closed after a minute of silence, a line of over 65,541 bytes, or a first line that doesn't
  sign it in. Each byte starts the minute again.
- It shares the relay's total with all the others. That's about three quarters of the process's limit
  on open files (14,936 out of 20,000), or one for each 512 KiB of memory if that's fewer.
- Once three quarters of the total is taken, an Internet address that holds half of it gets no more.
  An address on the relay's machine or a private network, such as a tunnel's, may hold all of it.
- When the relay is full, a new connection can replace one that has gone 5 seconds without sending
  its first line, or sooner in a flood. Otherwise it gets `ERR full`.

So someone who keeps opening connections can still crowd others out, even with invitations.

### Shutting down
SIGTERM or Ctrl-C turns away those who are waiting with `ERR down`, and gives running jobs about three
seconds. Each is then either paid for and has its result sent, or costs nothing: its worker gets
`ERR down`, and its caller gets `LOST` or `ERR down`. **That holds if a sync of the disk takes at most
half a second,** for a caller who is still reading. The relay exits once the jobs have ended, or after
about five seconds if a client isn't reading. A slow disk or a stall (see Speed) can add to that. A
crash, unlike a shutdown, can lose a result that has been paid for.

## Speed
Turns are decided one at a time, and each reads every debt that its worker can reach. **While one
request is being decided, no other job starts or is paid for,** so each long time here is a stall for
everyone.

The figures in these tables all come from one run of slow/large.py, on one machine. The relay had
10,000 members and 90,000 debts, and used 55 MB. An ACCEPT or a FORGIVE takes as long as all the turns
that it gives.

| What was timed | Time |
|-|-|
| A worker who reaches all the debts takes a turn. | 45 ms |
| It does so with 1,000 waiting callers who were arranged to need a flow each. | 1.4 s |
| An ACCEPT or a FORGIVE starts 199 jobs, for a worker who owes nobody. | 4 ms |
| It does so for a worker who reaches all the debts. | 6 to 8 s |
| A FORGIVE starts no job. | under 1 ms |

Workers who are idle behind limits add to the time from anyone's DONE to its OK. Here there were 200,
with 300 to 1,000 callers held back.

| The idle workers | Finishing a job |
|-|-|
| They each reach all the debts, or are each owed by 300 members, and few owe the waiting callers. | 1 to 2 ms |
| They owe none of the waiting callers, but all the debts lead to those. | 28 ms |
| They each owe a waiting caller who refuses them. | 0.1 s |
| They each owe such a caller, and all the debts lead to the other callers. | 5 s |

A job's end reads the debts that lead to the waiting callers. It does that again for each idle worker
who owes one of them or whose use may have fallen, and also takes as long as any turns that it gives.
The last two rows apply to every job that's finished or lost while that caller waits. A CALL adds up
the use of each idle worker that it passes over, which took 21 ms for 200 who were each owed by 300. A
relay where nobody has a limit does none of this, though it still counts its running loans.

**Those aren't the worst cases,** and a slower machine can take twice as long. These have been seen in
other trials:
- A ring of 2,400 invented accounts with 640,000 debts among them made one turn take 26 seconds.
  Invitations are what stops that.
- The stalls grow with the number of idle workers. With 1,500 in place of 200, the last row took about
  a minute.
- One member's flood of LIMITS has been seen to leave others' LOGINs unanswered for 10 to 40 seconds.

## How it's checked
`stet prove` checks the proofs, and `stet test --scripts` runs the tests.

### What's proved
The proofs take the store on trust, including that a restart keeps the members, used codes, debts,
lists and limits, and empties everything else. They say nothing of a change that panics, which
isn't saved.

It's only tested that a command is read correctly, and that the proved code gets the names and numbers
that it gave. Time limits are only tested too, so nothing proves that a running job ever ends.

Here a job is *finished* once its worker answers, even with rubbish. The proofs don't stop anyone from
earning favors that way, or from taking jobs and dropping them. The defense is to refuse them.

For every change to the relay's state, whichever command makes it (src/state.stet):
- **No favor is spent twice or goes below zero.** Each favor that a running job counts on exists, and
  is held for that job alone.
- **Debts only move to pay for one running job, or when one debt is forgiven.** A job is paid for
  between its own worker and caller. That spends exactly the favors that the job held, or if it held
  none, leaves the caller owing one. Queuing, starting or abandoning a job changes no debt.
- **Settling through a member leaves their balance exactly as it was.** The worker's rises by one,
  and the caller's falls by one.
- **No job starts between two members while either refuses the other.**
- **Outside the newcomers' turn, no loan starts that takes a limit's use past it,** counting the loans
  that are already running.
- **No worker is idle while a job that it may take is waiting.** It may take any job except its own
  member's and those that the two rules above forbid.
- **A job only starts in its turn,** even when one change starts several. Of the jobs that it may take,
  a worker takes that of the caller with the highest standing. In a tie, the oldest job goes first.
- **Newcomers go ahead of that order in at most one of a worker's turns in ten.** After nine usual
  turns, the newcomer who has waited longest is next. A turn counts even if its job is lost. A member
  stops being a newcomer exactly when a job of theirs is paid for. So invented accounts, or one member
  whose jobs never finish, can take that whole share.
- **A call only gets a result as its own caller pays for it.** A name's token never changes, and a
  code that has been used stays used.

About joining, refusing, setting limits and forgiving:
- **With invitations on, nobody joins without showing a listed code.** That `--invites` turns them on,
  with the codes in its file, is only tested.
- **No code admits two members.** A JOIN is only saved if its code is unused, its name is free and
  there's room. It uses up that code and no other.
- **A REFUSE or an ACCEPT only edits its sender's own list,** and at most one entry of that. It moves
  no debt, and a REFUSE changes nothing else at all.
- **A LIMIT only sets or removes one of its sender's own limits.** It moves no debt, and ends no job.
- **Only the member who is owed can forgive a debt,** on a connection that signed in with their name.
- **A FORGIVE lowers that one debt by exactly the k in its reply, and changes no other.** k is the
  number asked for, or all of the debt that no running job holds if that's less. The reply is only sent
  once the store has reported the change saved. It ends no job, and changes no limit, list or newcomer.

About invented accounts, for any group of members at all (src/invented_accounts.stet):
- **Accounts that only help each other gain no standing with anyone else.**
- **They can't multiply the favors that they've earned.** None of them has more standing with an
  outsider than all the outsiders owe the group. What outsiders owe the group only rises when one of
  them finishes a job for an outsider, and then by at most one.
- **They pay for jumping the queue, if the job is finished.** Outside the newcomers' share, an outside
  worker only takes their job ahead of an older one that it may take if outsiders owe the group
  something. Finishing that job lowers what the group is owed. A job that's lost doesn't, so the same
  favor can jump again.

About connections:
- **A connection only calls, works or asks in the name that it signed in with.** It gets that name by
  joining with it while it's free, or by showing a token with the right hash.
- **A caller is only sent the outcome of its own call,** and a worker only finishes its own job. The
  answer is stored for that job's call and no other.
- **Results and tokens don't show in what others can look up,** timing aside. A worker's answer has no
  effect on the debts, the members, running jobs or other members' calls. A token has none on a JOIN,
  or on a LOGIN that doesn't guess it. A job's own text is no secret: any member's worker may get it.
- **Looking up a member's debts, list or limits finds all of theirs, and nobody else's.** A limit's use
  and room are worked out as defined above.
- **No member has more than 200 connections counted as signed in,** and the count only turns one away
  at 200. A caller or a worker who hangs up can stop counting early, and that connection then runs no
  more lines.

### What's checked on every call
The searches for a flow and for a chain aren't proved. If either check fails, the request ends and
changes nothing. That they don't fail is only tested.
- Each flow is checked against a cut of the same size. It's proved that a standing which passes is
  the true maximum flow over the whole ledger's free favors (src/groups.stet defines it).
- A job's chain has to lead from its worker to its caller, over free favors, and can only be empty if
  the caller has no standing.

### What's only tested
- That spending a chain lowers the standing by just one, and that the worker that has been idle
  longest goes first. Slow models check those, and the standings, uses and turns too.
- That each connection is counted among its member's 200 from signing in until it hangs up or ends.
- That a good JOIN gets in, which error any other gets, and the order of the lines of REFUSED and
  LIMITS.
- That calls are numbered in order of arrival. "Oldest" above means the lowest number.
- That a call or an offer stays in line until it's served, and leaves when its connection ends.
- That a job ends within about a second of its limit whatever its worker does, that a worker who quits
  loses no waiting job, and that a shutdown sends each result that it charges for. Each has a test that
  draws its cases, and one on real sockets.
- Reading commands, including a worker's answer, and that the replies other than RESULT, LOST and
  FORGIVE's show the right job, debts, standing, list, limits or room. A model checks what several
  connections hear as they call, work and refuse at random.
- That a result does arrive, that a token is never written to disk, and that a reply waits for the
  disk, so that a debt stays forgiven after a crash. Simulations cover those, and time limits, races,
  restarts, crashes and disk failures. A script covers callers who close just their sending side, and
  connections that are reset.

Nothing checks that a token is hard to guess. It's 16 random bytes.

## The code
The rules never wait, and work on plain values.
- **state** is all that the relay knows, with the rules that every change has to keep.
- **ledger** has the debts, **members** has names, tokens and used codes, **blocklists** has who refuses
  whom, and **limits** has what each member will lend.
- **board** has the live calls and offers. Its parts take a job through its course (board/jobs), change
  a member's list, limits and debts (board/lending), and give turns (board/dispatch).
- **standing** and **flows** work out the flows, **turns** chooses a caller, and **debtors** finds who
  owes the waiting callers.

The code around them waits for connections and for the disk.
- **main** reads the options, and **invitations** reads the host's codes.
- **talk** handles a connection, whose lines **protocol** parses. It passes CALL and WORK to **relay**,
  the other changes to **commands**, and the questions to **queries**. **error_word** lists the errors.
- **commit** makes every change to the state. **tickets** takes a call or an offer off the board when its
  task ends, **seats** counts each member's connections, and **shutdown** times a shutdown.

The rest checks that code.
- **groups**, **fairness**, **matching**, **changes**, **sums**, **invented_accounts**, **privacy** and
  src/proofs/ are only for proofs.
- A module's own tests are beside it, and src/fixtures.tests builds their ledgers. src/scenes/ runs the
  whole relay on a simulated network, disk and clock.
- test/run.py tries the built relay on real sockets, and slow/large.py measures its speed.
