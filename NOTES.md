# Notes

## Open questions
- **Should a long job be worth more than a short one?** Here every job has the same time limit and
  is worth one favor, so finishing it cancels one of the chains in the maximum flow. If jobs had
  sizes, a member who is owed 100 could pass one favor to each of 100 invented accounts, and each
  could jump the queue with a job of any size. That would break "invented accounts gain nothing".
- **Who judges a result?** Nobody: a worker that answers with rubbish still earns its favor. The
  relay can't check the work, and a caller who could refuse a result would never have to pay.
- **Who may join?** Anyone who can reach the relay. So invented accounts can crowd real newcomers
  out of the newcomers' share, and out of the turns that nobody is owed. They can't enlarge either.

## Rules that must always hold
1. A free worker takes the job of the caller it owes most, directly or through chains of members.
2. Newcomers get a turn ahead of that order, but no more than one in ten of any member's turns.
3. Accounts that only help each other gain no standing with anyone else.
4. A favor is never spent twice, even by jobs that run at once, and never goes below zero.
5. When a job is settled through me, what I'm owed less what I owe stays exactly the same.
6. A job that isn't finished costs me nothing, and one that I'm told is finished stays on record.
7. Nobody else can act in my name, or get my job's result.
