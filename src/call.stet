// What the sawyer is told to do. Wood goes on the saw with its labeled end toward the length stop,
// and every distance is measured from that end.

import ./board { LineId }
import ./span { Distance, Length, Span }
import ./stock { Label }

// One piece for a line of an order.
pub data Piece { line: LineId, length: Length }

// A piece that begins `mark` from the labeled end, just past a flaw.
pub data Trim { mark: Length, piece: Piece }

pub type Action =
  // Cut the piece against the length stop.
  | cut(Piece)
  // Cut off a flaw, so that the piece can be cut next. Flip the stop up without moving it, and cut
  // to a pencil mark, with the blade on the label's side of it.
  | trim(Trim)
  // The wood is already the right length, so hand it over without a cut.
  | hand_over(Piece)
  // Move an offcut that nobody needs any more from the rack to the scrap bin.
  | discard

// One job for the sawyer.
pub data Call {
  // Pass this to `finish` when the job is done.
  number: Int,
  // The board or offcut to fetch from the rack.
  wood: Label,
  action: Action,
  // Whether the stop has to be set to the piece's length first.
  moves_stop: Bool,
} where action.fits(wood.length)

pub fn Action.fits(self, length: Length) -> Bool {
  match self {
    :cut(piece) => piece.length < length
    :trim(trim) => trim.piece.length <= length - trim.mark
    :hand_over(piece) => piece.length == length
    :discard => true
  }
}

// Returns the first step toward getting a piece that begins `start` along the wood.
pub fn Action.toward(piece: Piece, wood: Label, start: Distance) -> Action {
  if start > 0 { return :trim(Trim { mark: start, piece }) }
  if piece.length == wood.length { :hand_over(piece) } else { :cut(piece) }
}

// Returns who this call is for, and the span of its wood that they're to get.
pub fn Call.goal(self) -> (LineId, Span)? {
  match @action {
    :cut(piece) | :hand_over(piece) => (piece.line, Span { start: 0, end: piece.length })
    :trim(Trim { mark, piece }) => (piece.line, Span { start: mark, end: mark + piece.length })
    :discard => none
  }
}

// Returns the span that the blade takes. That's less than the kerf if the blade overhangs an end.
pub fn Call.blade(self, kerf: Distance) -> Span? {
  match @action {
    :cut(Piece { length, .. }) => Span {
      start: length,
      end: length + min(kerf, @wood.length - length),
    }
    :trim(Trim { mark, .. }) => Span { start: mark - min(kerf, mark), end: mark }
    :hand_over(_) | :discard => none
  }
}
