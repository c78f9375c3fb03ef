// Ties a limit's use to the links that it counts.
part of limits

// A use can be added up over any list that has each of the links that count, once.
proof fn use_is_sum(limits: Limits, ledger: Ledger, lender: Name, scope: Scope, links: [Link]) {
  require links.all_distinct(link => link)
  require every link in links { limits.counts(lender, scope, link) }
  require every link: Link {
    if limits.counts(lender, scope, link) and ledger.outstanding(link) > 0 { links.has(link) }
  }

  claim limits.used(ledger, lender, scope) == links.sum(link => ledger.outstanding(link))

  all = ledger.outstanding_links()
  sums.at_most(
    links,
    link => ledger.outstanding(link),
    all,
    link => limits.share(ledger, lender, scope, link),
  )
  sums.at_most(
    all,
    link => limits.share(ledger, lender, scope, link),
    links,
    link => ledger.outstanding(link),
  )
}

// A use only falls if less is outstanding on one of the lender's links.
pub proof fn use_stays(limits: Limits, before: Ledger, after: Ledger, lender: Name, scope: Scope) {
  require every link: Link {
    if link.creditor == lender { before.outstanding(link) <= after.outstanding(link) }
  }

  claim limits.used(before, lender, scope) <= limits.used(after, lender, scope)

  sums.at_most(
    before.outstanding_links(),
    link => limits.share(before, lender, scope, link),
    after.outstanding_links(),
    link => limits.share(after, lender, scope, link),
  )
}

// One more loan adds at most one to any use.
pub proof fn loan_uses_one(
  limits: Limits,
  before: Ledger,
  after: Ledger,
  loan: Link,
  scope: Scope,
) {
  require every link: Link {
    after.outstanding(link) <= before.outstanding(link) + (if link == loan { 1 } else { 0 })
  }

  claim limits.used(after, loan.creditor, scope) <= limits.used(before, loan.creditor, scope) + 1

  sums.at_most(
    after.outstanding_links(),
    link => limits.share(after, loan.creditor, scope, link) - (if link == loan { 1 } else { 0 }),
    before.outstanding_links(),
    link => limits.share(before, loan.creditor, scope, link),
  )
}
