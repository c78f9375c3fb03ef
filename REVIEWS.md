# Reviews

## 2027-01-09, independent review
Tried on the built relay: odd text and the largest lines, commands sent ahead, hanging up and closing
the sending side at each stage, a shutdown and a second relay on the same data, damaged data files, a
chain of 10,000 members, 10,000 waiting calls, 5,000 STANDINGs at once, and rings of invented
accounts. Tried in scenes: a slow disk, and hanging up while the disk fails. I found no wrong standing
or balance, and no way to act for another member or to get their result.

### Bugs, both since fixed
1. **A caller who closes only its sending side pays for a result that it's never sent.** Ann sends
   `WORK`. Bob sends `LOGIN` and `CALL 6*7`, closes his sending side as `nc -N` does, and goes on
   reading. Ann gets the job and sends `DONE 42`. Bob should get `RESULT ann 42`, since NOTES.md only
   withdraws a job that's still waiting. The relay closed his connection without a word, and he owed
   Ann a favor.
2. **Someone who hangs up while the disk is failing is still matched when it recovers.** Bob's call is
   waiting, a sync fails, and Bob hangs up. Two seconds later the disk works, and Ann sends `WORK`. She
   should wait, since hanging up withdraws a waiting job. She got `JOB bob 60 job`, which he'd have to
   pay for. With the roles swapped, Ann's call went to the worker who had left, and she got `LOST bob`.

### For the owner to decide, all since decided
The answer to 1 and 6 was invitations, to 4 a limit of 200 connections for each member, and to 2, 3
and 5 a way to refuse a member. The rest stays as it was, and NOTES.md lists it as settled.

Each of these was seen. The first four could each spoil a relay that strangers can reach.
1. **Invented accounts can stall everyone.** A ring of 1,802 accounts, which is one day's joins from 19
   addresses, ran up 360,000 debts among themselves in under three minutes and helped nobody. One
   `WORK` of theirs then held up every other job for 7 s, and twenty at once for 33 s. With 2,402
   accounts, one `WORK` took 26 s. One address's 100 accounts did no harm. Should joining need an
   invitation, or should a standing only follow short chains, and so not be the spec's maximum flow?
2. **Rubbish earns real favors.** A stranger who sent `WORK` and an empty `DONE` twenty times, without
   reading a job, had a standing of 20 with the caller. Should callers be able to name the workers
   that they accept, or to dispute a result?
3. **A worker can read and drop jobs for free.** A stranger with twenty idle connections got twenty
   jobs in a row and hung up on each, while an honest worker sat idle. Should a lost job cost its worker
   anything, or be retried?
4. **One client can use up what all share.** One member's waiting calls took all 14,936 connections,
   and others at that address got `ERR full`. Through the tunnel that README.md advises, everyone has
   the same address, and shares its 100 joins a day too. And once 10,000 names are taken, nobody can
   ever join again. Should there be a limit for each member, and a way to remove one?
5. **One favor wins any number of turns if the jobs never finish.** A caller who was owed one favor
   sent twelve jobs that ran out of time. Each went ahead of an older job, and he was still owed the
   favor. A worker's defense is to send some `DONE` before the limit. Should a timeout cost the caller?
6. **Invented accounts can take the newcomers' whole share.** Ten of them took all ten such turns in a
   hundred, and a real newcomer behind them got none. That falls short of "invented accounts gain
   nothing". They got no more than the share.
7. **A hang-up isn't seen behind a lot of unread input.** A caller sent three jobs of 60 KB at once and
   hung up while the first was waiting. Two were run. TCP delivers a close after the data, so the relay
   could only prevent this by refusing such batches, which work today. Should it?
8. **A pause of the relay's machine counts against a worker.** With the process stopped across a job's
   deadline, an answer that was sent in time got `ERR late`. A slow turn didn't cause that. Is losing
   the job, as in a crash, good enough?

## 2027-01-09, second independent review
Tried on the built relay: text that looks like HTTP or like a reply, the largest lines, a bad or
unfinished line sent behind a good one, odd names, numbers and options, kills amid eight FORGIVEs at
once, a disk that refuses writes, data that's cut short, linked or replaced while in use, changes that
take up to 50 s on 90,000 debts, and 52,000 random jobs among 3,000 members with 1,000 calls waiting.
A separate model checked 5,000 turns, one job at a time, among limits, refusals, forgiving and
restarts. I found no wrong turn, standing, use or balance, and nothing lost that had been answered OK.

### Bugs, since fixed
1. **A worker who is slow to read earlier replies can hold a job far past its time limit.** Start the
   relay with `--job-seconds 2`. Mal refuses 30 members with 32-character names, so that `REFUSED` gets
   about 1 KB. On a connection with a 2 KB receive buffer (`SO_RCVBUF`), he signs in, sends 320 `REFUSED`
   lines and a `WORK` in one write, and reads nothing more. Bob then sends `CALL j`, and Ann sends `WORK`.
   Within about 2 s, Bob should get `LOST mal` or Ann should get the job, since README.md says that a
   worker who runs out of time loses it. Instead Ann stayed idle, and:
   - if Mal never read, Bob got `LOST mal` after 60 s;
   - if Mal read 4 KB every 20 s, Bob had heard nothing when I stopped after 7 minutes, and the same
     with `--job-seconds 60`. He isn't told who has his job, so he can't tell whom to refuse;
   - if Mal read everything after 45 s, he got `JOB bob 2 j`, his `DONE` got `OK`, and Bob owed him a favor.

   The number of lines depends on the machine's socket buffers. Here 270 to 320 did it. With 260 or fewer,
   Bob got `LOST mal` in 2 s, and with 330 or more, Ann got the job.

### For the owner to decide, all since decided
The answer to 1 was to keep a job for a moment after its worker hangs up. The rest stays as it was, and
NOTES.md lists it as settled.

Each of these was seen, and README.md or NOTES.md allows it.
1. **A worker who quits can lose a whole queue of jobs that its limit was holding back.** Ann has
   `LIMIT * 1` and eight connections that have sent `WORK`. Dan has eight calls, of which one is running.
   Her program closes its connections in the order that it opened them, and all eight calls got `LOST ann`.
   So did 32 of 32, and 130 of 199. Killing her program lost just the one. Lost jobs count as turns, so
   this also brought the newcomers' turn due. Should a job that its worker never saw go back in line?
2. **A debtor can block both a FORGIVE and someone else's standing, for free.** Dan owes Ann 3, she owes
   Bob 3, and she has `LIMIT * 3`. Dan takes three of Bob's jobs and sits on them. Her `FORGIVE dan 3` got
   `OK 0`, Bob's `STANDING ann` got `OK 0`, and her worker stayed idle beside Bob's fourth call until Dan's
   time ran out. Dan then owed 3 as before. Should a FORGIVE of a held favor take effect if its job is
   lost? That's the open question in NOTES.md.
3. **One member whose jobs never finish can take every newcomers' turn, despite `LIMIT dan 0`.** He stays
   a newcomer, and needs no invented accounts. With ten calls queued, Dan got all ten such turns in Ann's
   hundred, and a real newcomer behind him got none. She can refuse him. Should a member's own limit
   apply on that turn too, or should a lost job use up a newcomer's chance?
4. **The stalls in README.md's Speed grow with the number of idle workers.** With 1,500 in the last row of
   its table, in place of 200, each job that ended held up the relay for 44 to 50 s. A FORGIVE that started
   199 jobs held it up for 11 s. I had to arrange both, and none of the 52,000 random jobs took over 6 ms.
   Is that good enough?

## 2027-01-09, third independent review
Tried on the built relay, where the last review didn't look:
- **Jobs that overlap.** A separate script checked 40,000 random steps with up to 15 jobs running, among
  limits, refusals, forgiving and lost jobs, for whose turn it was, which worker got a call, and that a
  chain lowers a standing by one. It took the standings and room from the relay's own replies.
- **Data.** Folders written by four earlier builds, syncs and writes that fail or take 15 s, 60 kills
  amid 600,000 jobs, 30 shutdowns amid commands sent ahead, and invitations kept in the data folder.
- **Connections.** A batch from a caller who closes its sending side, slow readers, an answer that's
  trickled or cut short, the largest lines split at CR LF, and IPv4 clients of an IPv6 listener.
- **Load.** 11,940 waiting jobs of 64 KiB, a memory limit of 64 MB, and one member's flood of questions.

I didn't try a client that vanishes without closing, beyond seeing that keepalive is on.

### Bugs
I found no new one. The last review's is still there: with 270, 300 or 320 lines and `--job-seconds 2`,
Bob had heard nothing after 8 s, and Ann was idle.

### For the owner to decide
Since then, the bug above and 2 have been fixed, and README.md warns of 1. Only 3 is still open.

Each of these was seen. None breaks a written rule, and each seems to be the server library's way of
stopping or of holding off clients.
1. **A caller who reads its results late can pay for some that it never gets.** Bob sends 30 short `CALL`
   lines at once, Ann answers each with 64 KiB, and he starts reading after 70 s. He got one result and a
   reset, and owed her 6. After 50 s he got all 30. A script that writes a whole batch before it reads
   does this to itself: with 100 jobs and results of 64 KiB, it hung for 61 s, got 5 results and paid for
   6, and with 20,000 of 500 bytes, it got 750 and paid for 752. The other jobs never ran. README.md doesn't
   say that a connection is reset after a minute of not reading. Should it say so, and tell callers to read
   as they send?
2. **A clean shutdown can charge for a result that it doesn't deliver.** Ann has Bob's job, each sync takes
   0.5 s, and she sends `DONE 42` about 3 s after SIGTERM. Both got `ERR down`, the relay exited with 0, and
   after the restart Bob owed her 1. On a fast disk the gap is up to 15 ms: of 190 answers sent around
   3.4 s, from 1 to 73 were told `OK` and paid for while their callers got `ERR down`. README.md allows a saved
   change after `down`, but NOTES.md only warns that a crash can lose a paid result. Should a shutdown stop
   taking answers a little before it stops sending results?
3. **One member's questions can leave another's LOGIN unanswered.** Mal has 9,999 limits, and sends 3,000
   `LIMITS` lines on each of 190 connections, reading the replies. Meanwhile someone signs in and asks for a
   `STANDING` over 90,000 debts. Up to three LOGINs that came with or after that one had no reply when I gave
   up, after 10 to 40 s. Members who were already signed in weren't held up. The flood alone didn't do it, and I
   found no way for Mal to cause it at will. Is that good enough?
