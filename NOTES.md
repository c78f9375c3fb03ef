# Notes

## Open questions
- **On a slow disk, may a job whose worker has hung up run for more than a second?** It does. A
  connection can't see its own hang-up while it waits for a sync, so rule 17 needs the job to be kept
  until the syncs that are under way have ended. The second is then exceeded by that wait.

## Rules that must always hold
1. Of the jobs that it may take, a free worker takes that of the caller it owes most, directly or
   through chains of members.
2. Newcomers get a turn ahead of that order, but no more than one in ten of any member's turns.
3. Accounts that only help each other gain no standing with anyone else. If they've also done real
   work, none has more standing with an outsider than all the outsiders owe them.
4. A favor is never spent twice, even by jobs that run at once, and never goes below zero.
5. When a job is settled through me, what I'm owed less what I owe stays exactly the same.
6. A job that isn't finished costs me nothing, and one that I'm told is finished stays on record.
7. Nobody else can act in my name, get my job's result, be shown whom I refuse, or set or list my
   limits.
8. With invitations, nobody joins without a code from the host, and no code admits two members, even
   at once or across a crash.
9. Nobody has more than 200 connections signed in, and ended ones never lock a member out.
10. No job starts between two members while either refuses the other. Among the rest, turns are as
    fair as rules 1 and 2 say.
11. Outside the newcomers' turn, no loan starts that would take a limit's use past it, even when jobs
    run at once or takers come back under new names. A loan is a job that starts when its caller has
    no standing with its worker, so a limit never holds back a caller who has some.
12. No worker is idle while a job that it may take is waiting.
13. Nobody else can forgive what I'm owed.
14. Forgiving lowers that one debt by exactly the number that I'm told, and changes no other.
15. A debt that I'm told is forgiven stays forgiven, even after a crash.
16. Nothing that a worker sends or leaves unread keeps my job running more than about a second past
    its time limit.
17. My waiting job is never started and lost just because a worker quit, closing everything within
    half a second.
18. While I'm connected and reading, a clean shutdown never charges me for a result that it doesn't
    send.

## Other rules
The owner has settled these:
- Every job is one favor, however long it takes.
- Nobody judges a result, so a worker that answers with rubbish still earns its favor.
- A lost job costs nobody anything, whether its worker dropped it or it never ended.
- A name is never given up.
- A hang-up may go unseen while more than about 64 KB of later lines are waiting to be read. A job or
  two from a large batch can then still be run and paid for, and until it's seen, the connection
  counts among its member's 200.
- A pause of the relay's machine across a job's deadline may lose that job.
- Connections that haven't signed in have only the limits in README.md, so a stranger can still fill
  the relay with them.
- A caller who hangs up, or closes just the sending side, stops counting among its member's 200 at
  once, even while its job runs.
- The host can't put a member out. Taking a used code off the list does nothing to its member.
- The newcomers' turn comes only after nine other turns, so a worker who lends to nobody may never
  serve a stranger.
- A caller who leaves replies unread for too long pays for the results that are lost with them.
- FORGIVE leaves a favor that a running job holds, and doesn't remember the rest. If that job is lost,
  the favor is still owed until it's forgiven again.
- A newcomer whose jobs never finish can take every newcomers' turn despite a limit. The defense is to
  refuse them.
- The stalls that README.md lists grow with the number of idle workers.

And the rest:
- A worker never gets a job from its own member.
- Of one caller's jobs, the oldest goes first. A new job goes to the worker that has been idle
  longest of those that may take it, whatever it owes.
- A `WORK` only joins the line once the replies before it have been written to its connection. If
  its worker has hung up by then, with no answer sent ahead, it takes no job.
- A job that a worker may not take doesn't use up a turn, or the newcomers' turn.
- A job's chain is chosen when it starts. One that starts with no chain leaves the caller in debt,
  even if a chain appears before it ends, so two members can owe each other.
- A job is a loan or not from when it starts. A running loan counts toward whichever limit covers
  its caller now, even if that was set later or the caller has hung up.
- A running loan isn't a debt yet, so it can't be forgiven until it's finished.
- A job that a limit holds back waits for as long as its caller does, and gets no error.
- A job whose worker breaks the protocol or runs out of time is lost at once. Only a hang-up delays it.
- A newcomer's job spends a chain too, if there is one.
- A member's turns are counted over all of their connections, and from zero after a restart. A
  newcomers' turn is kept until a newcomer is waiting, but they don't pile up.
- Hanging up, or closing just the sending side, withdraws a job or an offer that's still waiting.
  A job that has started is paid for if it's finished, even if its caller has gone. A caller who is
  still reading gets its outcome, and then the connection closes without running any more lines.
- A connection that's silent for a minute between requests is closed. Waiting for a job or a result
  has no limit.
- A lost token can't be replaced. So if a JOIN is saved but a crash or a failing disk loses its
  reply, the name and the code are both spent.
- On an open relay, a JOIN for a name that's taken counts toward the address's limit, which a restart
  resets.
- With invitations, whatever follows the name in a JOIN is taken as its code, so one of the wrong
  form gets `ERR denied`. A line of the host's file may end in CR LF.
- In a standing, one link counts for at most 4,294,967,295 favors.
