// Who owes whom how many favors. One finished job is worth one favor.
//
// A job is booked when it starts, which holds a favor on each link of the chain that will pay for
// it, so that no other job can count on those. A job with no chain is a loan. Then it's either
// settled or released. A favor that no job holds can be forgiven. Debts are saved, but the rest
// isn't, since no job outlasts a restart.
import server/store
import ./members { Name }

// The debtor owes the creditor, who once did a job for them.
pub data Link { debtor: Name, creditor: Name }
pub Link is Ordered

// A table can only be searched by the first part of its key if that's a tuple.
type DebtKey = (Name, Name)

fn Link.key(self) -> DebtKey { (@debtor, @creditor) }

fn link_at(key: DebtKey) -> Link { Link { debtor: key.0, creditor: key.1 } }

// A link that has no favors has no row.
type Count = Int where it >= 1

data DebtIndexes { creditor: store.Index<Name> }

DebtIndexes is store.Indexes<DebtKey, Count> {
  fn add_keys(edit self, key: DebtKey, _favors: Count) { @creditor.add(key.1) }
}

// How many favors a member may ask to forgive at once.
pub type WriteOff = Int where 1 <= it <= 1_000_000

pub type BookingId = distinct Int

// An empty chain means that the worker owes the caller nothing.
pub data Booking { worker: Name, caller: Name, chain: List<Link> }
  where worker != caller and (chain.is_empty() or is_chain(chain, worker, caller))

pub fn Booking.is_loan(self) -> Bool { @chain.is_empty() }

// The link that a loan adds a favor to, if it's finished.
pub fn Booking.debt(self) -> Link { Link { debtor: @caller, creditor: @worker } }

pub type Ledger {
  debts: store.Table<DebtKey, Count, store.InMemory, DebtIndexes> = store.Table(),
  holds: store.Table<Link, Count, store.Unsaved> = store.Table(),
  // How many loans are running, by their worker and then their caller.
  loans: store.Table<(Name, Name), Count, store.Unsaved> = store.Table(),
  bookings: store.Table<BookingId, Booking, store.Unsaved> = store.Table(),
}

pub Ledger is store.Tables { may edit }

pub fn Ledger.new() -> Ledger { Ledger {} }

// Whether the links lead from one member to the other, with no gap.
pub fn is_chain(links: [Link], from: Name, to: Name) -> Bool {
  links.size > 0
    and links[0].debtor == from
    and links[links.size - 1].creditor == to
    and every i in 1..links.size { links[i - 1].creditor == links[i].debtor }
}

pub fn Ledger.owed(self, link: Link) -> Int { @debts.get(link.key()) else 0 }

fn Ledger.held(self, link: Link) -> Int { @holds.get(link) else 0 }

// The favors that no running job is counting on.
pub fn Ledger.free(self, link: Link) -> Int { @owed(link) - @held(link) }

fn Ledger.running_loans(self, link: Link) -> Int { @loans.get((link.creditor, link.debtor)) else 0 }

// The favors that are owed on a link, whether or not they're held, and the loans that are running.
pub fn Ledger.lent(self, link: Link) -> Int {
  claim result == @outstanding(link)

  @owed(link) + @running_loans(link)
}

// The links on which a member has lent anything.
pub fn Ledger.lent_links(self, creditor: Name) -> List<Link> {
  claim every link: Link {
    result.has(link) == (link.creditor == creditor and @outstanding(link) > 0)
  }

  claim result.all_distinct(link => link)

  @links_to(creditor) + @loans_from(creditor).filter(link => @owed(link) == 0)
}

fn Ledger.loans_from(self, creditor: Name) -> List<Link> {
  claim every link: Link {
    result.has(link) == (link.creditor == creditor and @running_loans(link) > 0)
  }

  claim result.all_distinct(link => link)

  @loans.all().under(creditor).keys().map(key => Link { debtor: key.1, creditor: key.0 })
}

// The debtor's links that have a free favor.
pub fn Ledger.free_links(self, debtor: Name) -> List<Link> {
  claim every link in result { link.debtor == debtor and @owed(link) > 0 }
  claim every link: Link {
    result.has(link) == (link.debtor == debtor and @free(link) > 0)
  }

  claim result.all_distinct(link => link)

  @debts.all().under(debtor).keys().map(link_at).filter(link => @free(link) > 0)
}

// The links on which a member is owed a free favor.
pub fn Ledger.free_links_to(self, creditor: Name) -> List<Link> {
  claim every link: Link {
    result.has(link) == (link.creditor == creditor and @free(link) > 0)
  }

  @links_to(creditor).filter(link => @free(link) > 0)
}

fn Ledger.links_to(self, creditor: Name) -> List<Link> {
  claim every link: Link {
    result.has(link) == (link.creditor == creditor and @owed(link) > 0)
  }

  claim result.all_distinct(link => link)

  @debts.all_with_key(it => it.creditor, creditor).keys().map(link_at)
}

// The links on which a member owes, and then those on which they're owed.
pub fn Ledger.links_of(self, member: Name) -> List<Link> {
  // A member is shown all of their own debts, and nobody else's.
  claim every link: Link {
    result.has(link) == (@owed(link) > 0 and (link.debtor == member or link.creditor == member))
  }

  owing = @debts.all().under(member).keys()
  owed = @debts.all_with_key(it => it.creditor, member).keys()
  (owing + owed).map(link_at)
}

// ## Terms for claims

pub spec fn Ledger.booking(self, id: BookingId) -> Booking? { @bookings.row(id) }

pub spec fn Link.enters(self, group: SpecSet<Name>) -> Bool {
  group.has(@creditor) and not group.has(@debtor)
}

// Each link that has a favor, once.
pub spec fn Ledger.links(self) -> [Link] {
  claim every link: Link { result.has(link) == (@owed(link) > 0) }
  claim result.all_distinct(link => link)

  @debts.entries().map(entry => link_at(entry.0))
}

// What `lent` returns, with no limit on its size.
pub spec fn Ledger.outstanding(self, link: Link) -> Int {
  claim result >= 0

  @owed(link) + @running_loans(link)
}

// Each link that has a favor or a running loan, once.
pub spec fn Ledger.outstanding_links(self) -> [Link] {
  opaque

  claim every link: Link { result.has(link) == (@outstanding(link) > 0) }
  claim result.all_distinct(link => link)

  running = @loans.entries().map(entry => Link { debtor: entry.0.1, creditor: entry.0.0 })
  @links() + running.filter(link => @owed(link) == 0)
}

pub spec fn Ledger.has_debts_of(self, other: Ledger) -> Bool { identical(@debts, other.debts) }

// How many favors on this link all the booked jobs are counting on.
pub spec fn Ledger.promised(self, link: Link) -> Int {
  @bookings.entries().sum(entry => entry.1.chain.count_of(link))
}

// How many loans on this link are booked.
spec fn Ledger.booked_loans(self, link: Link) -> Int {
  @bookings.entries().sum(entry => entry.1.lends(link))
}

pub spec fn Booking.lends(self, link: Link) -> Int {
  if @chain.is_empty() and link.debtor == @caller and link.creditor == @worker { 1 } else { 0 }
}

// Each favor that's promised to a job exists, and is held for that job alone. Each loan is counted.
pub spec fn Ledger.is_sound(self) -> Bool {
  every link: Link {
    @promised(link) == @held(link) <= @owed(link) and @running_loans(link) == @booked_loans(link)
  }
}

// The relay starts with no bookings, holds or loans, whatever debts were saved.
pub proof fn starts_sound(ledger: Ledger) {
  require ledger.bookings.size() == 0, ledger.holds.size() == 0, ledger.loans.size() == 0
  claim ledger.is_sound()
}

// **A favor never goes below zero,** since every favor that a job will spend is still there.
pub proof fn booked_favors_exist(ledger: Ledger, id: BookingId, link: Link) {
  require ledger.is_sound()
  claim if ledger.booking(id) is some(booking) { booking.chain.count_of(link) <= ledger.owed(link) }
}

// All that a member is owed, less all that they owe.
pub spec fn Ledger.balance(self, member: Name) -> Int {
  @debts.entries().sum(entry => worth(link_at(entry.0), member) * entry.1)
}

// All that those outside a group owe to those in it.
pub spec fn Ledger.owed_to_group(self, group: SpecSet<Name>) -> Int {
  @debts.entries().sum(entry => entering(link_at(entry.0), group) * entry.1)
}

spec fn entering(link: Link, group: SpecSet<Name>) -> Int {
  if link.enters(group) { 1 } else { 0 }
}

spec fn Booking.most_earned_by(self, group: SpecSet<Name>) -> Int {
  match (group.has(@worker), group.has(@caller)) {
    (true, false) => 1
    (false, true) if not @chain.is_empty() => -1
    else => 0
  }
}

// The debts are what they were before, with this one job paid for.
pub spec fn Ledger.has_paid(self, before: Ledger, booking: Booking) -> Bool {
  Booking { worker, caller, chain } = booking
  spends_its_chain = every link: Link {
    is_new_debt = chain.is_empty() and link.debtor == caller and link.creditor == worker
    @owed(link) == before.owed(link) - chain.count_of(link) + (if is_new_debt { 1 } else { 0 })
  }

  // **Settling through a member leaves their balance as it was.** The worker gains one favor, and
  // the caller loses one.
  keeps_balances = every member: Name {
    @balance(member) - before.balance(member)
      == if member == worker { 1 } else if member == caller { -1 } else { 0 }
  }

  // **A group gets no more out than it has put in.** What outsiders owe it only rises, by one, when
  // it does a job for one of them, and falls whenever one of them does a job for it on a chain.
  limits_groups = every group: SpecSet<Name> {
    @owed_to_group(group) <= before.owed_to_group(group) + booking.most_earned_by(group)
  }

  spends_its_chain and keeps_balances and limits_groups
}

// The debts are what they were before, with this many favors taken off one of them.
pub spec fn Ledger.has_forgiven(self, before: Ledger, debt: Link, favors: Int) -> Bool {
  lowers_one_debt = every link: Link {
    @owed(link) == before.owed(link) - (if link == debt { favors } else { 0 })
  }

  // **No group gains by it,** whoever forgives whom.
  helps_no_group = every group: SpecSet<Name> {
    @owed_to_group(group) <= before.owed_to_group(group)
  }

  lowers_one_debt and helps_no_group
}

// What one favor on this link adds to a member's balance.
spec fn worth(link: Link, member: Name) -> Int {
  (if link.creditor == member { 1 } else { 0 }) - (if link.debtor == member { 1 } else { 0 })
}

pub spec fn Ledger.keeps_other_bookings(self, before: Ledger, id: BookingId) -> Bool {
  every other: BookingId { other == id or @booking(other) == before.booking(other) }
}

// ## Bookings

pub fn Ledger.book(edit self, id: BookingId, booking: Booking) {
  // **No favor is promised twice.**
  claim if old @is_sound() { @is_sound() }
  claim old @booking(id) is none and @booking(id) == booking
  claim @keeps_other_bookings(old self, id)
  claim identical(@debts, old @debts)
  claim every link: Link {
    @free(link) <= old @free(link)
      and @outstanding(link) == old @outstanding(link) + booking.lends(link)
  }

  for done, link in booking.chain {
    invariant every other: Link {
      @held(other) == old @held(other) + booking.chain[..done].count_of(other)
        and (@held(other) <= @owed(other) or @held(other) == old @held(other))
    }

    if @free(link) < 1 { panic("a chain only has links with a free favor") }
    @holds.put(link, @held(link) + 1)
  }

  if booking.is_loan() { @count_loans(booking.debt(), 1) }
  @bookings.insert(id, booking)
}

// Ends a booking without paying for it, and returns it.
pub fn Ledger.release(edit self, id: BookingId) -> Booking {
  // **An unfinished job costs nothing,** and frees just the favors that it held.
  claim identical(@debts, old @debts)
  claim every link: Link { @held(link) == old @held(link) - result.chain.count_of(link) }
  claim every link: Link {
    @running_loans(link) == old @running_loans(link) - result.lends(link)
  }

  claim if old @is_sound() { @is_sound() }
  claim old @booking(id) == result and @booking(id) is none
  claim @keeps_other_bookings(old self, id)

  booking = @bookings.get(id) else panic("a booking only ends once")
  @bookings.remove(id)
  for done, link in booking.chain {
    invariant every other: Link {
      @held(other) == old @held(other) - booking.chain[..done].count_of(other)
    }

    left = @held(link) - 1
    if left == 0 { @holds.remove(link) } else { @holds.put(link, left) }
  }

  if booking.is_loan() { @count_loans(booking.debt(), -1) }
  booking
}

fn Ledger.count_loans(edit self, link: Link, change: Int) {
  key = (link.creditor, link.debtor)
  running = @running_loans(link) + change
  if running == 0 { @loans.remove(key) } else { @loans.put(key, running) }
}

// Pays for a finished job, and returns its booking. That cancels a favor on each link of its chain,
// or if it has no chain, leaves the caller owing the worker one.
pub fn Ledger.settle(edit self, id: BookingId) -> Booking {
  // **A job is paid for once,** with the favors that were held for it.
  claim old @booking(id) == result and @booking(id) is none
  claim @keeps_other_bookings(old self, id)
  claim if old @is_sound() { @is_sound() }
  claim @has_paid(old self, result)

  // A loan that's finished counts as it did while it ran.
  claim every link: Link {
    @outstanding(link) == old @outstanding(link) - result.chain.count_of(link)
  }

  booking = @release(id)
  if booking.is_loan() {
    link = booking.debt()
    @debts.put(link.key(), @owed(link) + 1)
  } else {
    @cancel_along(booking.chain)
  }

  booking
}

fn Ledger.cancel_along(edit self, chain: [Link]) {
  proved require chain.size > 0 and is_chain(chain, chain[0].debtor, chain[chain.size - 1].creditor)
  claim identical(self, Ledger { ..old self, debts: @debts })
  claim every link: Link { @owed(link) == old @owed(link) - chain.count_of(link) }
  claim every member: Name {
    @balance(member) == old @balance(member) - worth(shortcut(chain, chain.size), member)
  }

  claim every group: SpecSet<Name> {
    @owed_to_group(group)
      <= old @owed_to_group(group) - entering(shortcut(chain, chain.size), group)
  }

  for done, link in chain {
    invariant every group: SpecSet<Name> {
      @owed_to_group(group) <= old @owed_to_group(group) - entering(shortcut(chain, done), group)
    }

    invariant every other: Link {
      @owed(other) == old @owed(other) - chain[..done].count_of(other)
    }

    invariant every member: Name {
      @balance(member) == old @balance(member) - worth(shortcut(chain, done), member)
    }

    @lower_debt(link, 1)
  }
}

fn Ledger.lower_debt(edit self, link: Link, favors: Int) {
  left = @owed(link) - favors
  if left == 0 { @debts.remove(link.key()) } else { @debts.put(link.key(), left) }
}

// The one link that has the same two ends as the chain's first `size` links.
spec fn shortcut(chain: [Link], size: Int) -> Link {
  require chain.size > 0 and 0 <= size <= chain.size

  start = chain[0].debtor
  Link { debtor: start, creditor: if size == 0 { start } else { chain[size - 1].creditor } }
}

// ## Forgiving

// Takes up to this many favors off a debt, and returns how many came off. Those that are held stay,
// since their jobs will spend them.
pub fn Ledger.forgive(edit self, link: Link, most: WriteOff) -> Size {
  claim result == min(most, old @free(link)) and @has_forgiven(old self, link, result)

  // **Every running job keeps the favors that it's counting on.**
  claim identical(self, Ledger { ..old self, debts: @debts })
  claim if old @is_sound() { @is_sound() }

  forgiven = min(most, @free(link))
  if forgiven > 0 { @lower_debt(link, forgiven) }
  forgiven
}
