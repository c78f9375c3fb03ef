// Each member's limits on what they lend, and how much of each is in use.
part proofs/limits

import server/store
import ./ledger { Ledger, Link }
import ./members { Name }
import ./sums

pub type Amount = Int where 0 <= it <= 1_000_000

// Whom a limit covers. That's one member, or for "*", all who have no limit of their own.
pub type Scope = Text where it == "*" or members.is_name(it)

pub const everyone_else: Scope = "*"

// A key is the lender, and then whom the limit covers.
pub type Limits { entries: store.Table<(Name, Scope), Amount> = store.Table() }
pub Limits is store.Tables { may edit }

pub fn Limits.new() -> Limits { Limits {} }

// ## Terms for claims

pub spec fn Limits.amount(self, lender: Name, scope: Scope) -> Amount? {
  @entries.row((lender, scope))
}

// This one limit is as given, and every other is as it was.
pub spec fn Limits.sets(self, before: Limits, lender: Name, scope: Scope, amount: Amount?) -> Bool {
  every owner: Name {
    every other: Scope {
      @amount(owner, other)
        == if owner == lender and other == scope { amount } else { before.amount(owner, other) }
    }
  }
}

pub spec fn Limits.covering(self, lender: Name, borrower: Name) -> Scope {
  if @amount(lender, borrower) is none { "*" } else { borrower }
}

// Whether what's lent on this link counts toward one of the lender's limits.
spec fn Limits.counts(self, lender: Name, scope: Scope, link: Link) -> Bool {
  link.creditor == lender and (scope == link.debtor or scope == @covering(lender, link.debtor))
}

spec fn Limits.share(self, ledger: Ledger, lender: Name, scope: Scope, link: Link) -> Int {
  if @counts(lender, scope, link) { ledger.outstanding(link) } else { 0 }
}

// A limit's use, worked out from the whole ledger.
pub spec fn Limits.used(self, ledger: Ledger, lender: Name, scope: Scope) -> Int {
  opaque

  ledger.outstanding_links().sum(link => @share(ledger, lender, scope, link))
}

spec fn Limits.is_used_up(self, ledger: Ledger, lender: Name, scope: Scope) -> Bool {
  @amount(lender, scope) is some(amount) and @used(ledger, lender, scope) >= amount
}

// No limit covers this borrower, or the one that does has a use that's below it.
pub spec fn Limits.has_room(self, ledger: Ledger, lender: Name, borrower: Name) -> Bool {
  not @is_used_up(ledger, lender, @covering(lender, borrower))
}

pub spec fn Limits.has_none(self, lender: Name) -> Bool {
  every scope: Scope { @amount(lender, scope) is none }
}

// ## Setting and reading them

// An amount of none removes the limit.
pub fn Limits.set(edit self, lender: Name, scope: Scope, amount: Amount?) {
  claim @sets(old self, lender, scope, amount)

  match amount {
    some(most) => @entries.put((lender, scope), most)
    none => @entries.remove((lender, scope))
  }
}

pub fn Limits.is_empty(self) -> Bool {
  claim if result {
    every lender: Name { @has_none(lender) }
  }

  @entries.size() == 0
}

pub fn Limits.has_any(self, lender: Name) -> Bool {
  claim if not result { @has_none(lender) }

  @entries.count_under(lender) > 0
}

// They're in byte order, so the shared one is first.
pub fn Limits.list_of(self, lender: Name) -> List<(Scope, Amount)> {
  // A member is shown all of their own limits, and nobody else's.
  claim every (scope, amount) in result { @amount(lender, scope) == amount }
  claim every scope: Scope {
    if @amount(lender, scope) is some(amount) { result.has((scope, amount)) }
  }

  @entries.all().under(lender).to_list().map(row => (row.0.1, row.1))
}

// Which of the lender's limits covers this borrower, if it's set.
pub fn Limits.scope_of(self, lender: Name, borrower: Name) -> Scope {
  claim result == @covering(lender, borrower)

  if @entries.has((lender, borrower)) { borrower } else { everyone_else }
}

// All that the lender has lent to those whom a limit covers.
pub fn Limits.use_of(self, ledger: Ledger, lender: Name, scope: Scope) -> Int {
  claim result == @used(ledger, lender, scope)

  links: List<Link> = match Name.of(scope) {
    some(debtor) => [Link { debtor, creditor: lender }]
    none => ledger.lent_links(lender).filter(link => @scope_of(lender, link.debtor) == scope)
  }

  proof use_is_sum(self, ledger, lender, scope, links)
  links.sum(link => ledger.lent(link))
}

// How many more loans a limit allows, or none if it isn't set.
pub fn Limits.room(self, ledger: Ledger, lender: Name, scope: Scope) -> Int? {
  claim match @amount(lender, scope) {
    some(most) => result is some(loans) and loans == max(most - @used(ledger, lender, scope), 0)
    none => result is none
  }

  amount = try @entries.get((lender, scope))
  max(amount - @use_of(ledger, lender, scope), 0)
}

// Those of the borrowers whom a limit covers that has no room.
pub fn Limits.out_of_room(self, ledger: Ledger, lender: Name, borrowers: [Name]) -> Set<Name> {
  claim every name: Name {
    result.has(name) == (borrowers.has(name) and not @has_room(ledger, lender, name))
  }

  if not @has_any(lender) { return Set() }

  // Many borrowers may share a limit, whose use is only added up once.
  var asked = Set<Scope>(), used_up = Set<Scope>(), barred = Set<Name>()
  for done, borrower in borrowers {
    invariant every scope: Scope {
      used_up.has(scope) == (asked.has(scope) and @is_used_up(ledger, lender, scope))
    }

    invariant every name: Name {
      barred.has(name) == (borrowers[..done].has(name) and not @has_room(ledger, lender, name))
    }

    scope = @scope_of(lender, borrower)
    if asked.add(scope) and @room(ledger, lender, scope) == 0 { used_up.add(scope) }
    if used_up.has(scope) { barred.add(borrower) }
  }

  barred
}
