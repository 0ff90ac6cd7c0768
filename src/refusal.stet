// Why a request was refused. A refused request changes nothing.

pub type Refusal =
  | unknown_command
  | bad_arguments
  | full  // The kiln has no room for another piece.

// The words that follow "ERR" in the reply.
pub fn Refusal.words(self) -> Text {
  match self {
    :unknown_command => "unknown_command"
    :bad_arguments => "bad_arguments"
    :full => "full"
  }
}
