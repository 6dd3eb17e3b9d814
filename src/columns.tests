test "the loops agree with plain ones" (first: List<u32>, repeats: u8) {
  items = List.filled_by(1 + repeats % 5, _ => first).flatten()
  marks = mark(items.size, i => items[i] % 2 == 1)
  odd = items.filter(item => item % 2 == 1)
  expect marks.count == odd.size and marks.pick(items) == odd
  expect gather(items, marks.indexes(), 0) == odd
  var scattered = items.map(item => if item % 2 == 1 { 0 } else { item })
  scatter(odd, marks.indexes(), edit scattered)
  expect scattered == items

  var visited = List<Int>()
  each_index(items.size, i => visited.push(i))
  expect visited == List.filled_by(items.size, i => i)
}

test "every pattern of eight marks is picked" {
  items = List.filled_by(2048, i => u32(i))
  is_marked = items.map(i => ((i / 8) >> (i % 8)) & 1 == 1)
  marks = mark(items.size, i => is_marked[i])
  expected = items.filter(i => is_marked[i])
  expect marks.indexes() == expected and marks.pick(items) == expected
}
