// Loops over lists of numbers that have no branch for each item, so that most become vector code.
// Call them from a `simd fn`.
import masks

// Calls `visit` with each index below `count`, in rows of sixteen.
pub inline fn each_index(count: Size, visit: fn(Int)) {
  for row in 0..count / 16 {
    for k in 0..16 { visit(16 * row + k) }
  }

  for i in count / 16 * 16..count { visit(i) }
}

// A bit for each item of a list, eight to a byte.
pub type Marks { bytes: List<u8>, pub readonly count: Size }

pub inline fn mark(size: Size, test: fn(Int) -> Bool) -> Marks {
  var bytes = List.filled(size / 64 * 8 + 8, u8(0)), count = 0, last_bits: u16 = 0
  for row in 0..size / 16 {
    bits = masks.bitmask_x16(k => test(16 * row + k))
    bytes.store_le16(2 * row, bits)
    count += bits.count_ones()
  }

  for k in 0..size % 16 { last_bits |= u16(test(size / 16 * 16 + k)) << k }
  bytes.store_le16(size / 16 * 2, last_bits)
  Marks { bytes, count: count + last_bits.count_ones() }
}

// For each byte, where its ones are.
const places: [[u32; 8]; 256] = places_of_ones()

fn places_of_ones() -> [[u32; 8]; 256] {
  var all = [[u32(0); 8]; 256]
  for byte in 0..256 {
    var count = 0
    for k in 0..8 {
      if (byte >> k) & 1 == 0 { continue }
      all[byte][count] = u32(k)
      count += 1
    }
  }

  all
}

// Returns the index of each marked item.
pub simd fn Marks.indexes(self) -> List<u32> {
  require @bytes.size <= 1 << 29

  if @count == 0 { return [] }
  if @count < @bytes.size / 2 { return @few_indexes() }
  var found = List.filled(@count + spare, u32(0)), end: Size = 0
  for row, byte in @bytes {
    edit room = found[end..end + 8]
    for k in 0..8 { room[k] = places[byte][k] +% u32(8 * row) }
    end += byte.count_ones()
  }

  found.truncate(@count)
  found
}

// It takes the first few of each word's ones whether they're there or not, to save on branches.
inline fn Marks.few_indexes(self) -> List<u32> {
  var found = List.filled(@count + spare, u32(0)), end: Size = 0
  for row in 0..@bytes.size / 8 {
    var word = @bytes.load_le64(8 * row)
    count = word.count_ones()
    for at in end..end + max(count, 1) by 4 {
      edit room = found[at..at + 4]
      for k in 0..4 {
        room[k] = u32.wrap(64 * row + word.trailing_zeros())
        word &= word -% 1
      }
    }

    end += count
  }

  found.truncate(@count)
  found
}

// Returns the marked items.
pub simd fn Marks.pick(self, items: [u32]) -> List<u32> {
  require items.size / 8 < @bytes.size

  var found = List.filled(@count + spare, u32(0)), end: Size = 0
  for row in 0..items.size / 8 {
    var eight = [u32(0); 8]
    for k in 0..8 { eight[k] = items[8 * row + k] }
    byte = @bytes[row]
    edit room = found[end..end + 8]
    for k in 0..8 { room[k] = eight[places[byte][k] & 7] }
    end += byte.count_ones()
  }

  last = items.size / 8
  for k in 0..@count - end { found[end + k] = items[8 * last + places[@bytes[last]][k]] }
  found.truncate(@count)
  found
}

// Callers often pad a list with one more row.
const spare = 16

// Returns the item at each index. `filler` is a value to fill the list with first.
pub inline fn gather<T: Plain>(items: [T], indexes: [u32], filler: T) -> List<T> {
  var found = List<T>()
  found.reserve(indexes.size + spare)
  gather_into(items, indexes, filler, edit found)
  found
}

// Keeps the items at these indexes, in that order. It swaps with `scratch` and doesn't allocate,
// since memory that one core allocates and another frees is slow to be used again.
pub inline fn reorder<T: Plain>(
  edit items: List<T>,
  indexes: [u32],
  filler: T,
  edit scratch: List<T>,
) {
  gather_into(items, indexes, filler, edit scratch)
  swap(edit items, edit scratch)
}

pub inline fn resize<T: Plain>(edit items: List<T>, size: Size, filler: T) {
  items.truncate(size)
  items.grow_to(size, filler)
}

inline fn gather_into<T: Plain>(items: [T], indexes: [u32], filler: T, edit list: List<T>) {
  resize(edit list, indexes.size, filler)
  edit found = list[..indexes.size]
  for four in 0..indexes.size / 4 {
    for k in 0..4 { found[4 * four + k] = items[indexes[4 * four + k]] }
  }

  for i in indexes.size / 4 * 4..indexes.size { found[i] = items[indexes[i]] }
}

// Stores each item at its index.
pub inline fn scatter<T: Plain>(items: [T], indexes: [u32], edit target: [T]) {
  require items.size == indexes.size

  for four in 0..indexes.size / 4 {
    for k in 0..4 { target[indexes[4 * four + k]] = items[4 * four + k] }
  }

  for i in indexes.size / 4 * 4..indexes.size { target[indexes[i]] = items[i] }
}
