// The replies to a member's questions about their own favors and list.
import cores
import ./members { Name }
import ./refusal { Refusal }
import ./standing { Standings }
import ./state { database }

pub fn favors(member: Name) -> Text {
  state = database.state()
  links = state.ledger.links_of(member)
  var reply = "OK {links.size}\n"
  for link in links {
    reply.add("{link.debtor} {link.creditor} {state.ledger.owed(link)}\n")
  }

  reply
}

pub fn standing(worker: Name, caller: Name) -> Text {
  state = database.state()
  owed =
    cores.compute(() => Standings.of(state.ledger, worker).owed_to(caller)) else fail Refusal.down
  "OK {owed}\n"
}

pub fn refused(member: Name) -> Text {
  names = database.state().blocklists.list_of(member)
  var reply = "OK {names.size}\n"
  for name in names { reply.add("{name}\n") }
  reply
}
