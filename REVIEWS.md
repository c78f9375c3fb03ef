# Reviews

## 2027-01-09, independent review
Tried on the built relay: odd text and the largest lines, commands sent ahead, hanging up and closing
the sending side at each stage, a shutdown and a second relay on the same data, damaged data files, a
chain of 10,000 members, 10,000 waiting calls, 5,000 STANDINGs at once, and rings of invented
accounts. Tried in scenes: a slow disk, and hanging up while the disk fails. I found no wrong standing
or balance, and no way to act for another member or to get their result.

### Bugs, both since fixed
1. **A caller who closes only its sending side pays for a result that it's never sent.** Ann sends
   `WORK`. Bob sends `LOGIN` and `CALL 6*7`, closes his sending side as `nc -N` does, and goes on
   reading. Ann gets the job and sends `DONE 42`. Bob should get `RESULT ann 42`, since NOTES.md only
   withdraws a job that's still waiting. The relay closed his connection without a word, and he owed
   Ann a favor.
2. **Someone who hangs up while the disk is failing is still matched when it recovers.** Bob's call is
   waiting, a sync fails, and Bob hangs up. Two seconds later the disk works, and Ann sends `WORK`. She
   should wait, since hanging up withdraws a waiting job. She got `JOB bob 60 job`, which he'd have to
   pay for. With the roles swapped, Ann's call went to the worker who had left, and she got `LOST bob`.

### For the owner to decide, all since decided
The answer to 1 and 6 was invitations, to 4 a limit of 200 connections for each member, and to 2, 3
and 5 a way to refuse a member. The rest stays as it was, and NOTES.md lists it as settled.

Each of these was seen. The first four could each spoil a relay that strangers can reach.
1. **Invented accounts can stall everyone.** A ring of 1,802 accounts, which is one day's joins from 19
   addresses, ran up 360,000 debts among themselves in under three minutes and helped nobody. One
   `WORK` of theirs then held up every other job for 7 s, and twenty at once for 33 s. With 2,402
   accounts, one `WORK` took 26 s. One address's 100 accounts did no harm. Should joining need an
   invitation, or should a standing only follow short chains, and so not be the spec's maximum flow?
2. **Rubbish earns real favors.** A stranger who sent `WORK` and an empty `DONE` twenty times, without
   reading a job, had a standing of 20 with the caller. Should callers be able to name the workers
   that they accept, or to dispute a result?
3. **A worker can read and drop jobs for free.** A stranger with twenty idle connections got twenty
   jobs in a row and hung up on each, while an honest worker sat idle. Should a lost job cost its worker
   anything, or be retried?
4. **One client can use up what all share.** One member's waiting calls took all 14,936 connections,
   and others at that address got `ERR full`. Through the tunnel that README.md advises, everyone has
   the same address, and shares its 100 joins a day too. And once 10,000 names are taken, nobody can
   ever join again. Should there be a limit for each member, and a way to remove one?
5. **One favor wins any number of turns if the jobs never finish.** A caller who was owed one favor
   sent twelve jobs that ran out of time. Each went ahead of an older job, and he was still owed the
   favor. A worker's defense is to send some `DONE` before the limit. Should a timeout cost the caller?
6. **Invented accounts can take the newcomers' whole share.** Ten of them took all ten such turns in a
   hundred, and a real newcomer behind them got none. That falls short of "invented accounts gain
   nothing". They got no more than the share.
7. **A hang-up isn't seen behind a lot of unread input.** A caller sent three jobs of 60 KB at once and
   hung up while the first was waiting. Two were run. TCP delivers a close after the data, so the relay
   could only prevent this by refusing such batches, which work today. Should it?
8. **A pause of the relay's machine counts against a worker.** With the process stopped across a job's
   deadline, an answer that was sent in time got `ERR late`. A slow turn didn't cause that. Is losing
   the job, as in a crash, good enough?
