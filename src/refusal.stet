// Why a request was refused. The client gets "ERR" and the case's name, and nothing has changed.
// README.md explains each one to users, so add any new case there too.
pub type Refusal =
  | bad_command    // The line isn't a whole request. The server also closes the connection.
  | bad_name       // A name is too long, or isn't printable ASCII.
  | bad_date       // A date isn't a calendar date in the form 2027-01-31.
  | bad_number     // A listing's starting point isn't a whole number.
  | in_future      // A REDO's first date is after today, so its two dates may be swapped.
  | no_standard    // The lab has no standard by that name.
  | exists         // The lab already has one by that name.
  | full           // The lab has reached its limit for these.
  | no_hello       // Only a technician can do that, so say HELLO first.
  | signed_in      // This connection has already said HELLO.
  | name_in_use    // That technician is on another connection.
  | busy           // The technician still has an instrument or a standard.
  | not_yours      // The technician doesn't have that instrument or standard.
  | unfinished     // The standard's instrument is still on the bench.
  | no_instrument  // The lab has no unfinished instrument by that name.
  | on_bench       // The instrument is on a bench, and its technician has to put it back first.
  | start_over     // The work began before a REDO of its standard, so it has to be put back.
  | unfit          // The instrument's standard is lapsed or suspended, so the work doesn't count.
  | too_old        // A job that might have to be redone has been dropped to make room.
