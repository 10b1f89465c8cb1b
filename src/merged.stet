// A lane's line in the form that it's stored and shown in.
import time { Date }
import ./line { Extent, Line, Span }

// The store writes a row all at once and limits its size, so a line is kept in pieces.
const spans_per_piece = 5_000

pub type Piece = Frozen<List<Span>>

pub data Source { run: Text, date: Date }

// A section's `survey` is a position in `sources`.
pub data Heading { revision: Text, sources: List<Source> }

pub data Merged { heading: Heading, pieces: List<Piece> }

pub fn Merged.new(take heading: Heading, line: Line) -> Merged {
  pieces = line.spans.chunks(spans_per_piece).map(spans => Frozen.of(copy spans))
  Merged { heading, pieces }
}

// Whether each piece begins where the last one ended, from one end of `extent` to the other.
pub fn Merged.covers(self, extent: Extent) -> Bool {
  var reached: Int = extent.start
  for piece in @pieces {
    if piece.first()?.start != reached { return false }
    reached = piece[piece.size - 1].end
  }

  reached == extent.end
}
