test "a shelf reads back as it was written" (shelf: Shelf) {
  expect json.decode<SavedShelf>(json.encode(pack(shelf, Map()))).unpack() == shelf
}

test "each line that was saved before ids is a tune of its own, even if it's open" {
  current = each("A", "B", "new")
  shelf = SavedShelf { current, earlier: ["A", "B", "C"] }.unpack()
  expect shelf.current.code == current
  expect shelf.lines().map(tune => tune.code).sorted() == ["A", "B", "C"]
  expect Set.of(([shelf.current] + shelf.earlier).map(tune => tune.id)).size
    == 1 + shelf.earlier.size
}

test "the version before ids drops the fields that it doesn't know, but keeps every song" (
  shelf: Shelf,
) {
  saved = pack(shelf, Map())
  after = SavedShelf { current: saved.current, earlier: saved.earlier }.unpack()
  expect after.current.code == shelf.current.code
  codes = after.lines().map(line => line.code)
  expect (shelf.earlier + shelf.set_aside).all(tune => codes.has(tune.code))
}
