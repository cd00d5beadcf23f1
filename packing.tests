fn packed(sizes: [Amount], limits: Limits) -> List<List<Amount>> {
  items = List.filled_by(sizes.size, at => Item { id: at, request: at, size: sizes[at] })
  pack("shop", items, limits).map(batch => batch.items.map(item => item.size))
}

test "no requests make no batches" { expect packed([], Limits {}).is_empty() }

test "a batch is closed when it has as many requests as it may" {
  expect packed([1, 2, 3, 4, 5], Limits { max_count: 2 }) == [[1, 2], [3, 4], [5]]
}

test "a batch may be filled exactly, and no further" {
  expect packed([4, 6, 10, 5, 6], Limits { max_size: 10 }) == [[4, 6], [10], [5], [6]]
}

test "a request that's too large is left out, and doesn't close the batch" {
  expect packed([4, 11, 6], Limits { max_size: 10 }) == [[4, 6]]
  expect packed([11], Limits { max_size: 10 }).is_empty()
}

test "requests of size zero still count" {
  expect packed([0, 0, 1, 0], Limits { max_count: 2, max_size: 0 }) == [[0, 0], [0]]
}

test "the largest sizes don't overflow" {
  huge = Int.max_value()
  expect packed([huge, 0, huge, 1], Limits {}) == [[huge, 0], [huge], [1]]
}
