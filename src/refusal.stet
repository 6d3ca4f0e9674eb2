// Why a request was refused. The client gets "ERR" and the case's name, and nothing has changed.
pub type Refusal =
  | bad_command  // The line isn't a request. The server also closes the connection.
  | bad_name     // A name is too long, or isn't printable ASCII.
  | exists       // The lab already has one by that name.
  | full         // The lab has reached its limit for these.
