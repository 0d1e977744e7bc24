// Why a request wasn't carried out. The client is sent `ERR` and the case's name.
// README.md lists these for users.
pub type Refusal =
  | unknown_command  // This also closes a connection that hasn't had an `OK` yet.
  | bad_arguments    // There are too few words, or too many.
  | bad_option       // A report's option is unknown, repeated, malformed or out of range.
  | bad_name         // A name is too long, isn't UTF-8 or has a control character.
  | bad_id           // A span's id isn't a nonzero 64-bit number in hex.
  | bad_time         // A time isn't a whole number in range, or a span ends before it starts.
  | unknown_trace    // No span of the trace has arrived.
  | dropped          // The trace was too large, or was dropped to make room.
  | busy             // The server is overloaded or stopping, so try again.
  | no_root          // The trace's root span hasn't arrived.
  | many_roots       // More than one of the trace's spans has no parent.
