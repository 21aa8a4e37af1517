import ./geometry { Cut, MarkCount, marks_around }

// Returns the cuts between these pairs of mark numbers.
pub fn cuts_between(pairs: [(Int, Int)], mark_count: MarkCount = 12) -> List<Cut> {
  marks = marks_around(mark_count)
  pairs.map(((from, to)) => Cut { from: marks[from - 1], to: marks[to - 1] })
}
