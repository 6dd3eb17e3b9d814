// The tracks that are being followed: how they start, continue and are retired. Packing and
// unpacking both keep their tracks here, and tell it nothing but each scan's matches.
import hint
import ./matching { Matches, Shift, absent }
import ./scans { Peak, Whole }
import ./settings { Settings }

// A number that a track keeps for life, so that what's learned about it needn't move as others come
// and go. It's given out again once the track is retired.
pub type Slot = u32

// A peak, by its index in the scan, and the track that it continues or starts.
pub data Link { peak: u32, slot: Slot }

// What a scan did to the tracks. `sources` has each track's index before the scan, counting the
// strays as if they came after the old tracks. Every slot is below `slot_count`.
pub data Outcome {
  sources: List<u32>,
  continued: List<Link>,
  started: List<Link>,
  slot_count: Size,
}

// Each list but `free_slots` has an item for each track, in order of mass. `patience` is how many
// more scans in a row the track may miss.
pub type Tracks {
  pub readonly settings: Settings,
  pub readonly masses: List<Whole> = [],
  patience: List<Int> = [],
  slots: List<Slot> = [],
  free_slots: List<Slot> = [],
}

pub fn Tracks.new(settings: Settings) -> Tracks { Tracks { settings } }

pub fn Tracks.find(self, peaks: [Peak]) -> Matches {
  matching.find(peaks.map(peak => peak.mass), @masses, @settings.tolerance)
}

// Returns how many tracks are present, or none if a shift would take one out of range.
pub simd fn Tracks.count_present(self, shifts: [Shift]) -> Size? {
  require shifts.size == @masses.size

  var count = 0, signs = 0
  for i, shift in shifts {
    count += Int(shift != absent)
    signs |= if shift == absent { 0 } else { @masses[i] +% shift }  // An overflow is negative too.
  }

  if signs < 0 { none } else { count }
}

// Continues the tracks that are present, starts one for each stray, and retires those that have
// been absent too long. It calls `place` with each peak's index and mass, and may call it first
// with a wrong mass, or with the index after the last.
pub inline fn Tracks.advance(edit self, matches: Matches, place: fn(Int, Whole)) -> Outcome {
  require matches.shifts.size == @masses.size

  old_count = @masses.size
  @move_masses(matches.shifts)

  // A track of one peak is most likely noise, so it's given no time to come back.
  @masses.extend(matches.strays)
  @patience.grow_by(matches.strays.size, 0)
  sources = @survivors(matches.shifts)
  @give_slots(matches.strays.size, sources.size)

  count = sources.size
  var masses = List<Whole>.filled(count, 0), patience = List.filled(count, 0)
  var slots = List<Slot>.filled(count, 0)
  var continued = List.filled(count + 1, Link { peak: 0, slot: 0 })
  var started = List.filled(matches.strays.size + 1, Link { peak: 0, slot: 0 })
  var continued_count = 0, started_count = 0
  max_absence = @settings.max_absence
  for i, source in sources {
    (mass, left, slot) = (@masses[source], @patience[source], @slots[source])
    (masses[i], patience[i], slots[i]) = (mass, left, slot)
    peak = continued_count + started_count
    place(peak, mass)
    continued[continued_count] = Link { peak: u32(peak), slot }
    started[started_count] = Link { peak: u32(peak), slot }
    continued_count += Int((source < old_count) & (left == max_absence))
    started_count += Int(source >= old_count)
  }

  (@masses, @patience, @slots) = (masses, patience, slots)
  continued.truncate(continued_count)
  started.truncate(started_count)
  Outcome { sources, continued, started, slot_count: count + @free_slots.size }
}

// This leaves a track that has to be retired with a patience of -1.
simd fn Tracks.move_masses(edit self, shifts: [Shift]) {
  require shifts.size == @masses.size, shifts.size == @patience.size

  max_absence = @settings.max_absence
  for i, shift in shifts {
    @masses[i] += if shift == absent { 0 } else { shift }
    @patience[i] = if shift == absent { @patience[i] - 1 } else { max_absence }
  }
}

// Merges the old tracks that stay with the new ones, and frees the slots of the rest.
simd fn Tracks.survivors(edit self, shifts: [Shift]) -> List<u32> {
  old_count = shifts.size
  (masses, patience, slots) = (@masses[..], @patience[..old_count], @slots[..old_count])
  var order = List.filled(masses.size, u32(0)), count = 0, next = 0
  var freed = List<Slot>.filled(old_count, 0), freed_count = 0

  // Now and then two tracks cross or meet, which a few swaps mend. If it takes many, it sorts.
  var heaviest = -1, swaps_left = 4 * masses.size
  for stray in old_count..=masses.size {
    limit = masses.get(stray) else Int.max_value()
    while next < old_count and masses[next] <= limit {
      is_kept = patience[next] >= 0
      order[count] = u32(next)
      freed[freed_count] = slots[next]
      if is_kept & (masses[next] <= heaviest) {
        swaps_left -= sink_last(edit order[..=count], masses, shifts, swaps_left)
      }

      heaviest = max(heaviest, if is_kept { masses[next] } else { -1 })
      count += Int(is_kept)
      freed_count += Int(not is_kept)
      next += 1
    }

    if stray < masses.size {
      order[count] = u32(stray)
      heaviest = limit
      count += 1
    }
  }

  order.truncate(count)
  if swaps_left == 0 { order.sort_by(track => rank(track, masses, shifts)) }
  @free_slots.extend(freed[..freed_count])
  order
}

// Moves the last track down to its place, and returns how many swaps that took.
fn sink_last(edit order: [u32], masses: [Whole], shifts: [Shift], max_swaps: Int) -> Int {
  hint.no_inline()
  last = order.size - 1
  own_rank = rank(order[last], masses, shifts)
  var swaps = 0
  while swaps < min(last, max_swaps) and own_rank < rank(order[last - swaps - 1], masses, shifts) {
    order.swap(last - swaps - 1, last - swaps)
    swaps += 1
  }

  swaps
}

// Among tracks of one mass, the absent ones come first. The rest are in the order in which peaks of
// that mass chose them, which is nearest first, and the strays come last.
inline fn rank(track: Int, masses: [Whole], shifts: [Shift]) -> (Int, Int, Int, Int) {
  shift = shifts.get(track) else return (masses[track], 2, 0, track)
  if shift == absent { return (masses[track], 0, 0, track) }
  (masses[track], 1, shift.abs(), if shift >= 0 { -track - 1 } else { track })
}

// Gives a slot to each new track. There are `track_count` in all.
fn Tracks.give_slots(edit self, new_count: Size, track_count: Size) {
  reused = min(new_count, @free_slots.size)
  @slots.extend(@free_slots.last_items(reused))
  @free_slots.truncate(@free_slots.size - reused)
  for slot in track_count - (new_count - reused)..track_count { @slots.push(u32(slot)) }
}
