// A lane's line in the form that it's stored and shown in.
import time { Date }
import ./line { Extent, Line, Span, tiles }

// The store writes a row all at once and limits its size, so a line is kept in pieces.
const spans_per_piece = 5_000

pub type Piece = Frozen<List<Span>>

// A piece as a table's row. A list grows by doubling as it's read back, so without the trim, lines
// could take twice the memory after a restart, and a server that was running might not start again.
pub data SavedPiece { piece: Piece }

pub SavedPiece is StandIn {
  fn stand_in(self) -> List<Span> { @piece.value }

  fn from_stand_in(take spans: List<Span>) -> SavedPiece? {
    spans.shrink_to_fit()
    SavedPiece { piece: Frozen.of(spans) }
  }
}

pub proof fn piece_reads_back(saved: SavedPiece) {
  claim SavedPiece.from_stand_in(saved.stand_in()) == some(saved)
}

pub data Source { run: Text, date: Date }

// A section's `survey` is a position in `sources`.
pub data Heading { revision: Text, sources: List<Source> }

pub data Merged { heading: Heading, pieces: List<Piece> }

// The pieces, put back together.
pub spec fn joined(pieces: [Piece]) -> [Span] { pieces.flat_map(piece => piece.value) }

pub fn Merged.new(take heading: Heading, line: Line) -> Merged {
  claim result.heading == old heading and joined(result.pieces) == line.spans
  claim every piece in result.pieces { 1 <= piece.size <= spans_per_piece }

  var pieces = List<Piece>()
  for spans in line.spans.chunks(spans_per_piece) {
    invariant joined(pieces) + _rest.remaining().flat_map(chunk => chunk) == line.spans

    pieces.push(Frozen.of(copy spans))
  }

  Merged { heading, pieces }
}

// Whether each span begins where the last one ended, from one end of `extent` to the other.
pub fn Merged.covers(self, extent: Extent) -> Bool {
  claim result
    == (tiles(joined(@pieces), extent.start, extent.end)
      and every piece in @pieces { piece.size > 0 })

  var reached: Int = extent.start
  for number, piece in @pieces {
    invariant tiles(joined(@pieces[..number]), extent.start, reached)

    if piece.is_empty() { return false }
    for at, span in piece {
      invariant tiles(joined(@pieces[..number]) + piece[..at], extent.start, reached)

      if span.start != reached or span.end <= span.start { return false }
      reached = span.end
    }
  }

  reached == extent.end
}
