// Each member's limits on what they lend, and how much of each is in use.
import server/store
import ./ledger { Ledger, Link }
import ./members { Name }

pub type Amount = Int where 0 <= it <= 1_000_000

// Whom a limit covers. That's one member, or for "*", all who have no limit of their own.
pub type Scope = Text where it == "*" or members.is_name(it)

pub const everyone_else: Scope = "*"

// A key is the lender, and then whom the limit covers.
pub type Limits { entries: store.Table<(Name, Scope), Amount> = store.Table() }
pub Limits is store.Tables { may edit }

pub fn Limits.new() -> Limits { Limits {} }

// An amount of none removes the limit.
pub fn Limits.set(edit self, lender: Name, scope: Scope, amount: Amount?) {
  match amount {
    some(most) => @entries.put((lender, scope), most)
    none => @entries.remove((lender, scope))
  }
}

pub fn Limits.is_empty(self) -> Bool { @entries.size() == 0 }

pub fn Limits.has_any(self, lender: Name) -> Bool { @entries.count_under(lender) > 0 }

// They're in byte order, so the shared one is first.
pub fn Limits.list_of(self, lender: Name) -> List<(Scope, Amount)> {
  @entries.all().under(lender).to_list().map(row => (row.0.1, row.1))
}

// Which of the lender's limits covers this borrower, if it's set.
pub fn Limits.scope_of(self, lender: Name, borrower: Name) -> Scope {
  if @entries.has((lender, borrower)) { borrower } else { everyone_else }
}

// All that the lender has lent to those whom a limit covers.
pub fn Limits.use_of(self, ledger: Ledger, lender: Name, scope: Scope) -> Int {
  if Name.of(scope) is some(debtor) { return ledger.lent(Link { debtor, creditor: lender }) }
  ledger.lent_links(lender)
    .filter(link => @scope_of(lender, link.debtor) == everyone_else)
    .sum(link => ledger.lent(link))
}

// How many more loans a limit allows, or none if it isn't set.
pub fn Limits.room(self, ledger: Ledger, lender: Name, scope: Scope) -> Int? {
  amount = try @entries.get((lender, scope))
  max(amount - @use_of(ledger, lender, scope), 0)
}

// Those of the borrowers whom a limit covers that has no room.
pub fn Limits.out_of_room(self, ledger: Ledger, lender: Name, borrowers: [Name]) -> Set<Name> {
  if not @has_any(lender) { return Set() }
  scopes = Set.of(borrowers.map(borrower => @scope_of(lender, borrower)))
  used_up = scopes.filter(scope => @room(ledger, lender, scope) == 0)
  Set.of(borrowers).filter(borrower => used_up.has(@scope_of(lender, borrower)))
}
