// The tracks that are being followed: how they start, continue and are retired. Packing and
// unpacking both keep their tracks here, and tell it nothing but each scan's matches.
import masks
import ./columns { each_index, gather, mark, reorder, resize }
import ./matching { Matches, Shift, absent }
import ./scans { Whole }
import ./settings { Settings }

// A number that a track gets at its second peak and keeps for life, so that what's learned about it
// needn't move as others come and go. It's given out again once the track is retired.
pub type Slot = u32
pub const no_slot: Slot = 0

// A track's second peak, by its index in the scan. Its first was this stray of the scan before.
pub data Promotion { peak: u32, stray: u32 }

// What a scan did to the tracks. `sources` has each track's index before the scan, counting the
// strays as if they came after the old tracks. `slots` has each peak's track, or `no_slot` for a
// stray, and all are below `slot_count`.
pub data Outcome {
  sources: List<u32>,
  slots: List<Slot>,
  promotions: List<Promotion>,
  slot_count: Size,
}

// A track's slot, or for a track of one peak, `young` and its number among that scan's strays. It
// also has `unmatched` if no peak of the latest scan continued it.
type Tag = u32
const young: Tag = 1 << 31
const unmatched: Tag = 1 << 30

// A track has missed `count` scans in a row, up to and including `last_scan`.
data Absence { count: Int = 0, last_scan: Int = -1 }

// `masses` and `tags` have an item for each track, in order of mass, and `absences` for each slot.
pub type Tracks {
  pub readonly settings: Settings,
  pub readonly masses: List<Whole> = [],
  tags: List<Tag> = [],
  scratch: List<Tag> = [],
  absences: List<Absence> = [Absence {}],
  free_slots: List<Slot> = [],
  scan: Int = 0,
}

pub fn Tracks.new(settings: Settings) -> Tracks { Tracks { settings } }

pub fn Tracks.find(self, masses: [Whole]) -> Matches {
  matching.find(masses, @masses, @settings.tolerance)
}

// Whether the shifts leave every track's mass in range, as those from `find` do.
pub simd fn Tracks.can_shift(self, shifts: [Shift]) -> Bool {
  require shifts.size == @masses.size

  // A sum that overflows is negative too.
  mark(shifts.size, i => (shifts[i] != absent) & (@masses[i] +% shifts[i] < 0)).count == 0
}

// Continues the tracks that are present, starts one for each stray, and retires those that have
// been absent too long. `can_shift` has to hold.
pub simd fn Tracks.advance(edit self, matches: Matches) -> Outcome {
  shift_all(matches.shifts, edit @masses, edit @tags)
  @count_absences()

  // A track of one peak is most likely noise, so it's given no time to come back.
  old_tags = @tags[..]
  var kept = mark(old_tags.size, i => old_tags[i] < (young | unmatched)).indexes()
  kept_masses = put_in_order(edit kept, @masses, matches.shifts)
  sources = merge(kept, kept_masses, matches.strays, old_tags.size, edit @masses)

  first_stray = @tags.size
  @tags.grow_by(matches.strays.size, young | unmatched)
  for number, edit tag in @tags[first_stray..] { tag |= u32.wrap(number) }
  reorder(edit @tags, sources, 0, edit @scratch)
  @scan += 1

  var slots = present(@tags).pick(@tags)
  promotions = @promote(edit slots)
  for edit slot in slots {
    slot = if slot >= young { no_slot } else { slot }
  }

  Outcome { sources, slots, promotions, slot_count: @absences.size }
}

// Returns the masses of the latest scan's peaks.
pub simd fn Tracks.peak_masses(self) -> List<Whole> { gather(@masses, present(@tags).indexes(), 0) }

inline fn present(tags: [Tag]) -> columns.Marks { mark(tags.size, i => not is_waiting(tags[i])) }

inline fn is_waiting(tag: Tag) -> Bool { (tag & (young | unmatched)) == unmatched }

inline fn is_promoted(tag: Tag) -> Bool { (tag & (young | unmatched)) == young }

inline fn shift_all(shifts: [Shift], edit masses: [Whole], edit tags: [Tag]) {
  require masses.size == shifts.size, tags.size == shifts.size

  // `absent` is only the sign bit, so the mask drops it and the mass stays as it was.
  each_index(shifts.size, i => {
    masses[i] = (masses[i] +% shifts[i]) & Int.max_value()
    tags[i] = (tags[i] & ~unmatched) | if shifts[i] == absent { unmatched } else { 0 }
  })
}

// A track that has to be retired is tagged as a young one that's unmatched.
inline fn Tracks.count_absences(edit self) {
  for index in mark(@tags.size, i => is_waiting(@tags[i])).indexes() {
    slot = @tags[index] ^ unmatched
    edit absence = @absences[slot]
    earlier = if absence.last_scan == @scan - 1 { absence.count } else { 0 }
    if earlier < @settings.max_absence {
      absence = Absence { count: earlier + 1, last_scan: @scan }
    } else {
      absence = Absence {}
      @free_slots.push(slot)
      @tags[index] = young | unmatched
    }
  }
}

// Gives a slot to each track that has just had its second peak. `peak_tags` has each peak's tag.
inline fn Tracks.promote(edit self, edit peak_tags: [Tag]) -> List<Promotion> {
  peaks = mark(peak_tags.size, i => is_promoted(peak_tags[i])).indexes()
  var promotions = List<Promotion>()
  promotions.reserve(peaks.size)
  for k, track in mark(@tags.size, i => is_promoted(@tags[i])).indexes() {
    promotions.push(Promotion { peak: peaks[k], stray: @tags[track] ^ young })
    slot = @free_slots.pop() else @new_slot()
    (@tags[track], peak_tags[peaks[k]]) = (slot, slot)
  }

  promotions
}

fn Tracks.new_slot(edit self) -> Slot {
  require @absences.size < unmatched

  @absences.push(Absence {})
  u32(@absences.size - 1)
}

// Puts some tracks in order by their new masses, and returns those. Now and then two tracks cross
// or meet, which a few swaps mend. If it takes many, it sorts.
inline fn put_in_order(edit tracks: [u32], masses: [Whole], shifts: [Shift]) -> List<Whole> {
  var found = gather(masses, tracks, 0), swaps_left = 4 * tracks.size, mended = 0
  for before in mark(max(found.size - 1, 0), i => found[i] >= found[i + 1]).indexes() {
    mended = max(mended, before + 1)
    while mended < found.size and found[mended - 1] >= found[mended] {
      var at = mended
      while at > 0 and rank(tracks[at], masses, shifts) < rank(tracks[at - 1], masses, shifts) {
        if swaps_left == 0 { return sort_by_rank(edit tracks, masses, shifts) }
        tracks.swap(at - 1, at)
        found.swap(at - 1, at)
        (at, swaps_left) = (at - 1, swaps_left - 1)
      }

      mended += 1
    }
  }

  found
}

fn sort_by_rank(edit tracks: [u32], masses: [Whole], shifts: [Shift]) -> List<Whole> {
  tracks.sort_by(track => rank(track, masses, shifts))
  tracks.map(track => masses[track])
}

// Among tracks of one mass, the absent ones come first. The rest are in the order in which peaks of
// that mass chose them, which is nearest first.
inline fn rank(track: Int, masses: [Whole], shifts: [Shift]) -> (Int, Int, Int) {
  shift = shifts[track]
  if shift == absent { return (masses[track], -1, track) }
  (masses[track], shift.abs(), if shift >= 0 { -track - 1 } else { track })
}

// Returns the sources of the kept tracks and the strays together, and sets their masses. A stray
// goes after any tracks of its own mass. The tracks before each are copied as a whole row, and the
// excess is written over by the next.
inline fn merge(
  take kept: List<u32>,
  take kept_masses: List<Whole>,
  strays: [Whole],
  first_stray: Size,
  edit masses: List<Whole>,
) -> List<u32> {
  require kept.size == kept_masses.size, first_stray + strays.size <= unmatched

  count = kept.size
  var sources = List.filled(count + strays.size + 16, u32(0))
  resize(edit masses, sources.size, 0)
  kept.grow_by(16, 0)
  kept_masses.grow_by(16, Int.max_value())
  var at: Size = 0
  for number, stray in strays {
    loop {
      row = kept_masses[at..at + 16]
      run = min(masks.bitmask_x16(k => row[k] <= stray).count_ones(), count - at)
      masses[at + number..at + number + 16].copy_from(row)
      sources[at + number..at + number + 16].copy_from(kept[at..at + 16])
      at += run
      if run < 16 { break }
    }

    (sources[at + number], masses[at + number]) = (u32(first_stray + number), stray)
  }

  sources.truncate(count + strays.size)
  masses.truncate(count + strays.size)
  sources[at + strays.size..].copy_from(kept[at..count])
  masses[at + strays.size..].copy_from(kept_masses[at..count])
  sources
}
