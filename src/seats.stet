// Limits how many connections a member has signed in. The seats aren't in the store, so that a
// failing disk can't keep one from being freed.
import ./error_word { ErrorWord }
import ./members { Name }

const seats_per_member = 200

pub shared port Seats = SeatRoll { issue, release }

// However a connection ends, even in a panic, dropping this frees its seat.
pub unique type Seat { pub readonly member: Name, number: Int }
  cleanup Seats.release(member, number)

pub type SeatRoll { issued: Int = 0, taken: Map<Name, Set<Int>> = Map() }
  // **Nobody has more than 200 seats.**
  claim every _, numbers in @taken { numbers.size <= 200 }
  claim every _, numbers in @taken {
    every number in numbers { number <= @issued }
  }

pub fn SeatRoll.new() -> SeatRoll { SeatRoll {} }

spec fn SeatRoll.count(self, member: Name) -> Int { @taken.get(member)?.size else 0 }

spec fn SeatRoll.has(self, member: Name, number: Int) -> Bool {
  @taken.get(member) is some(numbers) and numbers.has(number)
}

// Returns the new seat's number.
fn SeatRoll.issue(edit self, member: Name) -> Int? {
  // A member is only turned away for their own seats, and each new one counts.
  claim (result is none) == (old @count(member) == 200)
  claim if result is some(number) { @has(member, number) }
  claim every name: Name {
    @count(name) == old @count(name) + (if name == member and result is not none { 1 } else { 0 })
  }

  edit numbers = @taken.get_or_insert(member, Set())
  if numbers.size >= seats_per_member { return none }
  @issued += 1
  numbers.add(@issued)
  @issued
}

fn SeatRoll.release(edit self, member: Name, number: Int) {
  // It frees this seat and no other, so it's safe to repeat.
  claim not @has(member, number)
  claim every name: Name {
    @count(name)
      == old @count(name) - (if name == member and old @has(member, number) { 1 } else { 0 })
  }

  edit numbers = @taken.get(member) else return
  numbers.swap_remove(number)
}

pub fn new(member: Name) -> Seat {
  number = Seats.issue(member) else fail ErrorWord.full
  Seat { member, number }
}

// Frees the seat early, for a connection that will run no more lines.
pub fn Seat.give_up(self) { Seats.release(@member, @number) }
