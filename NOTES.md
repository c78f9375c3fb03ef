# Notes

## Open questions
There are none.

## Rules that must always hold
1. Of the jobs that it may take, a free worker takes that of the caller it owes most, directly or
   through chains of members, and it's never idle while one is waiting. No job starts between two
   members while either refuses the other.
2. Newcomers get a turn ahead of that order, but no more than one in ten of any member's turns.
3. Outside the newcomers' turn, no loan starts that would take a limit's use past it, even when jobs
   run at once or takers come back under new names. A loan is a job that starts when its caller has
   no standing with its worker, so a limit never holds back a caller who has some.
4. Accounts that only help each other gain no standing with anyone else. If they've also done real
   work, none has more standing with an outsider than all the outsiders owe them.
5. A favor is never spent twice, even by jobs that run at once, and never goes below zero.
6. When a job is settled through me, what I'm owed less what I owe stays exactly the same.
7. Forgiving lowers that one debt by exactly the number that I'm told, and changes no other.
8. A job that I'm told is finished stays on record, and a debt that I'm told is forgiven stays
   forgiven, even after a crash.
9. A job that isn't finished costs nobody anything. While I'm connected and reading, a clean shutdown
   never charges me for a result that it doesn't send.
10. Nothing that a worker sends or leaves unread keeps my job running more than about a second past
    its time limit.
11. My waiting job is never started and lost just because a worker quit, closing everything within
    half a second.
12. Nobody else can act in my name, get my job's result, be shown whom I refuse, set or list my
    limits, or forgive what I'm owed.
13. With invitations, nobody joins without a code from the host, and no code admits two members, even
    at once or across a crash.
14. Nobody has more than 200 connections signed in, and ended ones never lock a member out.

## Other rules
These are the ones that neither SPEC.md nor README.md gives.

### Turns
- A new job goes to the worker that has been idle longest of those that may take it, whatever it owes.
- A `WORK` only joins the line once the replies before it have been written to its connection. If
  its worker has hung up by then, with no answer sent ahead, it takes no job.
- A member's turns are counted over all of their connections, and from zero after a restart. A
  newcomers' turn is kept until a newcomer is waiting that the worker may serve, but they don't pile up.

### Debts
- A job's chain is chosen when it starts, even on the newcomers' turn. One that starts with no chain
  is a loan, and leaves the caller in debt even if a chain appears before it ends, so two members can
  owe each other.
- A running loan counts toward whichever limit covers its caller now, even if that was set later or
  the caller has hung up. It isn't a debt yet, so it can't be forgiven until it's finished.
- In a standing, one link counts for at most 4,294,967,295 favors.

### Hang-ups and time
- Hanging up, or closing just the sending side, withdraws a job or an offer that's still waiting, and
  frees the connection's seat among its member's 200 at once. A job that has started is paid for if
  it's finished, even if its caller has gone. A caller who is still reading gets its outcome, and then
  the connection closes without running any more lines.
- A hang-up may go unseen while more than about 64 KB of later lines are waiting to be read. A job or
  two from a large batch can then still be run and paid for, and the connection keeps its seat until
  the hang-up is seen.
- A job whose worker breaks the protocol or runs out of time is lost at once. Only a hang-up delays it.
- A pause of the relay's machine across a job's deadline may lose that job.
- A connection that's silent for a minute between requests is closed. Waiting for a job or a result
  has no limit, so a job that a limit holds back waits for as long as its caller does, with no error.

### Members
- A name is never given up, and the host can't put a member out. Taking a used code off the list does
  nothing to its member.
- A lost token can't be replaced. So if a JOIN is saved but a crash or a failing disk loses its
  reply, the name and the code are both spent.
- On an open relay, a JOIN for a name that's taken counts toward the address's limit, which a restart
  resets.
- With invitations, whatever follows the name in a JOIN is taken as its code, so one of the wrong
  form gets `ERR denied`. A line of the host's file may end in CR LF.
