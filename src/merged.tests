fn merged_of(pieces: [List<(Int, Int)>]) -> Merged {
  Merged {
    heading: Heading { revision: "1", sources: [] },
    pieces: pieces.map(piece => {
      Frozen.of(piece.map(((start, end)) => Span { start, end, measured: none }))
    }),
  }
}

const road = Extent { start: 0, end: 5_000 }

expect merged_of([[(0, 10), (10, 4_000)], [(4_000, 5_000)]]).covers(road)

test "a line doesn't cover its route if there's a fault inside a piece, or between two" {
  faulty = [
    merged_of([[(0, 10), (4_000, 5_000)]]),
    merged_of([[(0, 4_001), (4_000, 5_000)]]),
    merged_of([[(0, 4_000), (4_000, 10), (10, 5_000)]]),
    merged_of([[(0, 10), (10, 10), (10, 5_000)]]),
    merged_of([[(0, 10)], [(11, 5_000)]]),
    merged_of([[(0, 10)], [], [(10, 5_000)]]),
    merged_of([]),
  ]

  for merged in faulty { expect not merged.covers(road) }
}
