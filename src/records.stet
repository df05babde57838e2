// `batch` and `correct` read a series of records, and stop at the first bad one. A record is a line
// of text, or the 8 bytes of a binary frame.

// Records are numbered from 1. The answers before this one are still good.
pub data BadRecord { number: Int, fault: Fault }

pub type Fault =
  | bad_wiring(explanation: Text)
  | not_a_hex_frame
  | cut_short(size: Int)  // The input ends this many bytes into a binary frame.

pub fn BadRecord.explanation(self) -> Text {
  match @fault {
    :bad_wiring(explanation) => "line {@number}: {explanation}"
    :not_a_hex_frame => "line {@number} isn't a frame of 16 hex digits"
    :cut_short(size) => "the last frame has only {size} of its 8 bytes"
  }
}
