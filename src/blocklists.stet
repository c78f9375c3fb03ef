// Each member's list of the members whom they refuse, as workers and as callers.
import server/store
import ./members { Name }

// A key is the list's owner, and then a member on it.
pub type Blocklists { entries: store.Table<(Name, Name), ()> = store.Table() }
pub Blocklists is store.Tables { may edit }

pub fn Blocklists.new() -> Blocklists { Blocklists {} }

pub spec fn Blocklists.refuses(self, member: Name, other: Name) -> Bool {
  @entries.row((member, other)) is not none
}

// This one entry is as given, and every other is as it was.
pub spec fn Blocklists.sets(
  self,
  before: Blocklists,
  member: Name,
  other: Name,
  is_refused: Bool,
) -> Bool {
  every owner: Name {
    every name: Name {
      @refuses(owner, name)
        == if owner == member and name == other { is_refused } else { before.refuses(owner, name) }
    }
  }
}

pub fn Blocklists.keep_apart(self, one: Name, other: Name) -> Bool {
  claim result == (@refuses(one, other) or @refuses(other, one))

  @entries.has((one, other)) or @entries.has((other, one))
}

// The names are in byte order.
pub fn Blocklists.list_of(self, member: Name) -> List<Name> {
  // A member is shown all of their own list, and nothing of anyone else's.
  claim every other: Name { result.has(other) == @refuses(member, other) }

  @entries.all().under(member).keys().map(key => key.1)
}

pub fn Blocklists.add(edit self, member: Name, other: Name) { @entries.put((member, other), ()) }

pub fn Blocklists.remove(edit self, member: Name, other: Name) { @entries.remove((member, other)) }
