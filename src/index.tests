import ./samples { Shape, every_tag_set }

// The sizes are on each side of the end of a 64-bit word.
test "an index finds just the articles that match one by one" (shape: Shape) {
  (query, tag_sets) = (shape.query(), every_tag_set())
  for size in [0, 1, 63, 64, 65, 130] {
    rows = List.filled_by(size, at => tag_sets[(at * 7) % 32])
    expected = List.filled_by(size, at => at).filter(at => query.matches(rows[at]))
    found = Index(rows).select(query)
    expect found.list() == expected and found.count() == expected.size
  }
}
