// Loops over lists of numbers that have no branch for each item, so that most become vector code.
// Call them from a `simd fn`.
part proofs/columns

import masks

// Calls `visit` with each index below `count`, in rows of sixteen.
pub inline fn each_index(count: Size, visit: fn(Int)) {
  for row in 0..count / 16 {
    for k in 0..16 { visit(16 * row + k) }
  }

  for i in count / 16 * 16..count { visit(i) }
}

// A bit for each item of a list, eight to a byte.
pub type Marks { bytes: List<u8>, pub readonly count: Size }
  claim @bytes.size % 8 == 0 and @count == @bytes.sum(byte => byte.count_ones())

pub spec fn Marks.has(self, index: Int) -> Bool {
  0 <= index < 8 * @bytes.size and has_bit(@bytes[index / 8], index % 8)
}

// How many of the items before this one are marked.
pub spec fn Marks.rank(self, index: Int) -> Int {
  claim result >= 0

  if index <= 0 { 0 } else { @rank(index - 1) + Int(@has(index - 1)) }
}

// Whether `found` begins with the indexes of the first `count` marked items.
pub spec fn Marks.lists(self, found: [u32], count: Int) -> Bool {
  count <= found.size and every k in 0..count { @has(found[k]) and @rank(found[k]) == k }
}

pub inline fn mark(size: Size, test: fn(Int) -> Bool) -> Marks {
  claim every i in 0..size { result.has(i) == test(i) }
  claim every i: Int {
    if result.has(i) { 0 <= i < size }
  }

  var bytes = List.filled(size / 64 * 8 + 8, u8(0)), count = 0, last_bits: u16 = 0
  for row in 0..size / 16 {
    invariant bytes.size == size / 64 * 8 + 8
    invariant count == bytes.sum(byte => byte.count_ones())
    invariant every at in 2 * row..bytes.size { bytes[at] == 0 }
    invariant every i in 0..16 * row { has_bit(bytes[i / 8], i % 8) == test(i) }

    bits = masks.bitmask_x16(k => test(16 * row + k))
    store_row(edit bytes, row, bits)
    count += bits.count_ones()
  }

  for k in 0..size % 16 {
    invariant every j in 0..16 {
      has_bit(last_bits, j) == (j < k and test(size / 16 * 16 + j))
    }

    last_bits |= u16(test(size / 16 * 16 + k)) << k
  }

  store_row(edit bytes, size / 16, last_bits)
  Marks { bytes, count: count + last_bits.count_ones() }
}

inline fn store_row(edit bytes: [u8], row: Size, bits: u16) {
  proved require 2 * row + 2 <= bytes.size, bytes[2 * row] == 0, bytes[2 * row + 1] == 0
  claim bytes.sum(byte => byte.count_ones())
    == (old bytes).sum(byte => byte.count_ones()) + bits.count_ones()
  claim bytes == (old bytes)
    .with_item_at(2 * row, u8.wrap(bits))
    .with_item_at(2 * row + 1, u8.wrap(bits >> 8))

  bytes.store_le16(2 * row, bits)
  prove bytes == (old bytes)
    .with_item_at(2 * row, u8.wrap(bits))
    .with_item_at(2 * row + 1, u8.wrap(bits >> 8))
  prove bits.count_ones() == u8.wrap(bits).count_ones() + u8.wrap(bits >> 8).count_ones()
}

// For each byte, where its ones are.
const places: [[u32; 8]; 256] = places_of_ones()

fn places_of_ones() -> [[u32; 8]; 256] {
  var all = [[u32(0); 8]; 256]
  for byte in 0..256 {
    var count = 0
    for k in 0..8 {
      if (byte >> k) & 1 == 0 { continue }
      all[byte][count] = u32(k)
      count += 1
    }
  }

  all
}

// Returns the index of each marked item.
pub simd fn Marks.indexes(self) -> List<u32> {
  require @bytes.size <= 1 << 29
  claim result.size == @count and @lists(result, @count)

  proof all_are_counted(self)
  if @count == 0 { return [] }
  if @count < @bytes.size / 2 { return @few_indexes() }
  var found = List.filled(@count + spare, u32(0)), end: Size = 0
  for row, byte in @bytes {
    invariant found.size == @count + spare and end == @rank(8 * row) and @lists(found, end)

    proof places_are_ranked(self, row)
    edit room = found[end..end + 8]
    for k in 0..8 { room[k] = places[byte][k] +% u32(8 * row) }
    end += byte.count_ones()
  }

  found.truncate(@count)
  found
}

// It takes the first few of each word's ones whether they're there or not, to save on branches.
inline fn Marks.few_indexes(self) -> List<u32> {
  proved require @bytes.size <= 1 << 29
  claim result.size == @count and @lists(result, @count)

  proof all_are_counted(self)
  var found = List.filled(@count + spare, u32(0)), end: Size = 0
  for row in 0..@bytes.size / 8 {
    invariant found.size == @count + spare and end == @rank(64 * row) and @lists(found, end)

    var word = @bytes.load_le64(8 * row)
    count = word.count_ones()
    proof word_is_counted(self, row)
    for at in end..end + max(count, 1) by 4 {
      invariant found.size == @count + spare and @lists(found, min(at, end + count))
      invariant is_rest_of_word(self, row, word, min(at, end + count))

      edit room = found[at..at + 4]
      for k in 0..4 {
        invariant found.size == @count + spare and @lists(found, min(at + k, end + count))

        proof lowest_is_next(self, row, word, min(at + k, end + count))
        room[k] = u32.wrap(64 * row + word.trailing_zeros())
        word &= word -% 1
      }
    }

    end += count
  }

  found.truncate(@count)
  found
}

// Returns the marked items.
pub simd fn Marks.pick(self, items: [u32]) -> List<u32> {
  require items.size / 8 < @bytes.size

  var found = List.filled(@count + spare, u32(0)), end: Size = 0
  for row in 0..items.size / 8 {
    var eight = [u32(0); 8]
    for k in 0..8 { eight[k] = items[8 * row + k] }
    byte = @bytes[row]
    edit room = found[end..end + 8]
    for k in 0..8 { room[k] = eight[places[byte][k] & 7] }
    end += byte.count_ones()
  }

  last = items.size / 8
  for k in 0..@count - end { found[end + k] = items[8 * last + places[@bytes[last]][k]] }
  found.truncate(@count)
  found
}

// Callers often pad a list with one more row.
const spare = 16

// Returns the item at each index. `filler` is a value to fill the list with first.
pub inline fn gather<T: Plain>(items: [T], indexes: [u32], filler: T) -> List<T> {
  var found = List<T>()
  found.reserve(indexes.size + spare)
  gather_into(items, indexes, filler, edit found)
  found
}

// Keeps the items at these indexes, in that order. It swaps with `scratch` and doesn't allocate,
// since memory that one core allocates and another frees is slow to be used again.
pub inline fn reorder<T: Plain>(
  edit items: List<T>,
  indexes: [u32],
  filler: T,
  edit scratch: List<T>,
) {
  gather_into(items, indexes, filler, edit scratch)
  swap(edit items, edit scratch)
}

pub inline fn resize<T: Plain>(edit items: List<T>, size: Size, filler: T) {
  items.truncate(size)
  items.grow_to(size, filler)
}

inline fn gather_into<T: Plain>(items: [T], indexes: [u32], filler: T, edit list: List<T>) {
  claim list.size == indexes.size
  claim every i, index in indexes { index < items.size and identical(list[i], items[index]) }

  resize(edit list, indexes.size, filler)
  edit found = list[..indexes.size]
  for four in 0..indexes.size / 4 {
    for k in 0..4 { found[4 * four + k] = items[indexes[4 * four + k]] }
  }

  for i in indexes.size / 4 * 4..indexes.size { found[i] = items[indexes[i]] }
}

// Stores each item at its index.
pub inline fn scatter<T: Plain>(items: [T], indexes: [u32], edit target: [T]) {
  require items.size == indexes.size

  for four in 0..indexes.size / 4 {
    for k in 0..4 { target[indexes[4 * four + k]] = items[4 * four + k] }
  }

  for i in indexes.size / 4 * 4..indexes.size { target[indexes[i]] = items[i] }
}
