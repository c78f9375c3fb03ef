# Notes

## Open questions
REVIEWS.md has what was seen for most of these, and some smaller questions.
- **May invented accounts slow the relay down?** They can today. Turns are decided one at a time, and
  a ring of 2,400 accounts made one take 26 s, again at will. Stopping that needs a limit on who may
  join, or a standing that's cheaper than the spec's maximum flow.
- **Should a lost job cost anyone anything?** It doesn't. So a worker can read and drop every job that
  it's given, and a caller whose jobs never end can go first again and again on one favor.
- **Should a long job be worth more than a short one?** Here every job has the same time limit and
  is worth one favor, so finishing it cancels one of the chains in the maximum flow. If jobs had
  sizes, a member who is owed 100 could pass one favor to each of 100 invented accounts, and each
  could jump the queue with a job of any size. That would break "invented accounts gain nothing".
- **Who judges a result?** Nobody: a worker that answers with rubbish still earns its favor. The
  relay can't check the work, and a caller who could refuse a result would never have to pay.
- **Who may join?** Anyone who can reach the relay. So invented accounts can crowd real newcomers
  out of the newcomers' share, and out of the turns that nobody is owed. They can't enlarge either.
  They can also take every name for good, and one member can hold every connection of an address.

## Rules that must always hold
1. A free worker takes the job of the caller it owes most, directly or through chains of members.
2. Newcomers get a turn ahead of that order, but no more than one in ten of any member's turns.
3. Accounts that only help each other gain no standing with anyone else. If they've also done real
   work, none has more standing with an outsider than all the outsiders owe them.
4. A favor is never spent twice, even by jobs that run at once, and never goes below zero.
5. When a job is settled through me, what I'm owed less what I owe stays exactly the same.
6. A job that isn't finished costs me nothing, and one that I'm told is finished stays on record.
7. Nobody else can act in my name, or get my job's result.

## Other rules
- A worker never gets a job from its own member.
- Of one caller's jobs, the oldest goes first. A new job goes to the worker that has been idle
  longest, whatever it owes.
- A job's chain is chosen when it starts. One that starts with no chain leaves the caller in debt,
  even if a chain appears before it ends, so two members can owe each other.
- A newcomer's job spends a chain too, if there is one.
- A member's turns are counted over all of their connections, and from zero after a restart. A
  newcomers' turn is kept until a newcomer is waiting, but they don't pile up.
- Hanging up, or closing just the sending side, withdraws a job or an offer that's still waiting.
  A job that has started is paid for if it's finished, even if its caller has gone. A caller who is
  still reading gets its outcome, and then the connection closes without running any more lines.
- A hang-up may go unseen while more than about 64 KB of later lines are waiting to be read, so a job
  or two from a large batch can still be run and paid for.
- A crash just after a job is settled can lose its result, though it has been paid for.
- A shutdown turns away those who are waiting, and gives running jobs about three seconds.
- A connection that's silent for a minute between requests is closed. Waiting for a job or a result
  has no limit.
- A name is never given up, and a lost token can't be replaced. A JOIN for a name that's taken
  counts toward the address's limit, which a restart resets.
- In a standing, one link counts for at most 4,294,967,295 favors.
