// Why a command or a datagram was rejected. The sender gets "ERR" and the case's name.
pub type Rejection =
  | unknown     // There's no such command.
  | bad         // An argument is missing, malformed or out of range.
  | missing     // There's no such workout, rider, setting, assignment or ride.
  | exists      // A rider already has that name.
  | conflict    // The bike has already said something else about that ride.
  | denied      // The datagram isn't signed with its rider's key.
  | no_plan     // No workout is assigned for the day of that ride.
  | no_fitness  // The rider had no fitness setting on the day of that ride.
  | full        // A quota has been reached.
  | down        // The server can't do it just now.
