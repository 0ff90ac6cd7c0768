// Why a request was refused. A refused request changes nothing.
import ./firing { Ending }
import ./program { TooFast }

pub type Refusal =
  | unknown_command
  | bad_arguments
  | full   // The kiln has no room for another piece.
  | empty  // No piece has been entered, so there's no limit to check a program against.
  | no_piece
  | too_fast(TooFast)
  | cannot_finish(Ending)  // The heating would end in this way, or the cooling would overfire.
  | in_use                 // A load has been fired, or is being fired, and is still in the kiln.
  | not_firing
  | no_power
  | latched  // A firing is running, or a zone is still hot.

// The words that follow "ERR" in the reply.
pub fn Refusal.words(self) -> Text {
  match self {
    :unknown_command => "unknown_command"
    :bad_arguments => "bad_arguments"
    :full => "full"
    :in_use => "in_use"
    :not_firing => "not_firing"
    :latched => "latched"
    :cannot_finish(ending) => "cannot_finish outcome={ending.name}"
    :no_power => "no_power"
    :empty => "empty"
    :no_piece => "no_piece"
    :too_fast(fault) => "too_fast segment={fault.index + 1} limit={fault.limit}"
  }
}
