// Why a command or a datagram was rejected. The sender gets "ERR" and the case's name.
pub type Rejection =
  | unknown  // There's no such command.
  | bad      // An argument is missing, malformed or out of range.
  | missing  // There's no such workout, rider, setting or assignment.
  | exists   // A rider already has that name.
  | full     // A quota has been reached.
