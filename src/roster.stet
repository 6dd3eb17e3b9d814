// Numbers a run's series, and turns each scan's labels into bytes and back:
//
//   LEB128    twice the series' number, plus 1 if the scan has a time
//   1 byte    the size of the name, and then the name, if this is a named series' first scan
//   LEB128    the time less the series' latest time or 0, in zigzag form, if the scan has one
//
// So a scan with no labels takes one byte, and taking turns with another series costs nothing.
import leb128
import ./labels as labeling { Labels, Name }
import ./scans { Whole }
import ./series as by_series { Series }

// A series' number is its position in the map.
pub type Roster { latest_times: Map<Name?, Whole> }
  claim @latest_times.has(none)

pub fn Roster.new() -> Roster { Roster { latest_times: Map.of_pairs([(none, 0)]) } }

spec fn Roster.names(self, series: Int, name: Name?) -> Bool {
  @latest_times.position(name) == series and @latest_times.key_at(series) == name
}

// Adds the labels to `bytes`, and returns the number of their series.
pub fn Roster.write(edit self, labels: Labels, edit bytes: List<u8>) -> Series {
  // A number stands for one name, and a name keeps its number.
  claim @names(result, labels.series)
  claim every name, _ in old @latest_times {
    @latest_times.position(name) == (old @latest_times).position(name)
  }

  known = @latest_times.size
  series = @latest_times.position_or_insert(labels.series, 0)
  leb128.put(edit bytes, u64(2 * series + Int(labels.time is not none)))
  if series == known and labels.series is some(name) {
    bytes.push(u8(name.size))
    bytes.extend(name)
  }

  if labels.time is some(time) {
    leb128.put_zigzag(edit bytes, time - replace(edit @latest_times.value_at(series), time))
  }

  series
}

// Reads the labels at `at`, and moves past them. Returns none if `write` can't have written them.
pub fn Roster.read(edit self, bytes: [u8], edit at: Int) -> (Labels, Series)? {
  tag = try leb128.read(bytes, edit at)
  series = Int(tag / 2)
  if series == @latest_times.size {
    size = Int(try bytes.get(at))
    name = try Name.of(copy (try bytes.slice(at + 1, at + 1 + size)))
    at += 1 + size
    _ = @latest_times.position_or_insert(name, 0)
  }

  // That also refuses a new series whose name is taken.
  if series >= @latest_times.size { return none }
  var labels = Labels { series: @latest_times.key_at(series) }
  if tag % 2 == 1 {
    edit latest = @latest_times.value_at(series)
    change = leb128.from_zigzag(try leb128.read(bytes, edit at))
    latest = try Whole.of(try latest.checked_add(change))
    labels.time = latest
  }

  (labels, series)
}

// If the two ends have the same roster, a scan's labels and series come back from its bytes,
// whatever follows those, and the rosters stay the same. Nothing calls this.
pub fn labels_come_back(roster: Roster, labels: Labels, rest: [u8]) -> ProofOnly<Bool> {
  claim result

  var packing = copy roster, unpacking = copy roster, bytes = List<u8>(), at = 0
  series = packing.write(labels, edit bytes)
  size = bytes.size
  bytes.extend(rest)
  found = unpacking.read(bytes, edit at)
  proof_only(found == (labels, series) and at == size and identical(unpacking, packing))
}
