// The replies to a member's questions about their own favors, list and limits.
import cores
import ./error_word { ErrorWord }
import ./members { Name }
import ./standing { Standings }
import ./state { database }

pub fn favors(member: Name) -> Text {
  state = database.state()
  links = state.ledger.links_of(member)
  var reply = "OK {links.size}\n"
  for link in links {
    reply.add("{link.debtor} {link.creditor} {state.ledger.owed(link)}\n")
  }

  reply
}

pub fn standing(worker: Name, caller: Name) -> Text {
  state = database.state()
  owed =
    cores.compute(() => Standings.of(state.ledger, worker).owed_to(caller)) else fail ErrorWord.down
  "OK {owed}\n"
}

pub fn refused(member: Name) -> Text {
  names = database.state().blocklists.list_of(member)
  var reply = "OK {names.size}\n"
  for name in names { reply.add("{name}\n") }
  reply
}

pub fn limits(member: Name) -> Text {
  state = database.state()
  entries = state.limits.list_of(member)
  var reply = "OK {entries.size}\n"
  for (scope, amount) in entries {
    reply.add("{scope} {amount} {state.limits.use_of(state.ledger, member, scope)}\n")
  }

  reply
}

pub fn room(worker: Name, caller: Name) -> Text {
  state = database.state()
  state.members.check_other(caller, worker)
  match state.limits.room(state.ledger, worker, state.limits.scope_of(worker, caller)) {
    some(loans) => "OK {loans}\n"
    none => "OK off\n"
  }
}
