// Why a request failed. The client gets "ERR" and the case's name, and is disconnected.
pub type ErrorWord =
  | bad     // The line isn't a command, or isn't one that can be sent now.
  | taken   // A member already has that name.
  | denied  // The name, the token or the invitation is wrong.
  | often   // This address has joined too often.
  | late    // The worker ran out of time.
  | full    // There's no room for another member or connection, or this member has too many.
  | down    // The relay can't save a change, or is shutting down.
