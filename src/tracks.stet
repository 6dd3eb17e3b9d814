// The tracks that are being followed: how they start, continue and are retired. Packing and
// unpacking both keep their tracks here, and tell it nothing but each scan's matches.
part proofs/tracks

import masks
import ./columns { each_index, gather, mark, reorder, resize }
import ./matching { Matches, Shift, absent, is_ascending }
import ./scans { Whole }
import ./settings { Settings }

// A number that a track gets at its second peak and keeps for life, so that what's learned about it
// needn't move as others come and go. It's given out again once the track is retired.
pub type Slot = u32
pub const no_slot: Slot = 0

// A track's second peak, by its index in the scan. Its first was this stray of the scan before.
pub data Promotion { peak: u32, stray: u32 }

// What a scan did to the tracks. `sources` has each track's index before the scan, counting the
// strays as if they came after the old tracks. `slots` has each peak's track, or `no_slot` for a
// stray, and all are below `slot_count`.
pub data Outcome {
  sources: List<u32>,
  slots: List<Slot>,
  promotions: List<Promotion>,
  slot_count: Size,
}

// A track's slot, or for a track of one peak, `young` and its number among that scan's strays. It
// also has `unmatched` if no peak of the latest scan continued it.
type Tag = u32
const young: Tag = 1 << 31
const unmatched: Tag = 1 << 30

// A track has missed `count` scans in a row, up to and including `last_scan`.
data Absence { count: Int = 0, last_scan: Int = -1 }

// `absences` has an item for each slot.
data Slots { absences: List<Absence> = [Absence {}], free: List<Slot> = [] }

// `masses` and `tags` have an item for each track.
pub type Tracks {
  pub readonly settings: Settings,
  pub readonly masses: List<Whole> = [],
  tags: List<Tag> = [],
  scratch: List<Tag> = [],
  slots: Slots = Slots {},
  scan: Int = 0,
}
  // The tracks are always in order of mass, and no two share a slot.
  claim is_ascending(@masses) and @tags.size == @masses.size
  claim @scan >= 0 and @slots.serve(@tags, @scan) and @slots.are_before(@scan)
  claim every tag in @tags { not (young <= tag < young + unmatched) }
  // No track is kept that has been absent too long.
  claim every tag in @tags {
    tag >= young or @slots.missed(tag % unmatched, @scan) <= @settings.max_absence
  }

// Whether a track has had only one peak.
pub spec fn Tracks.is_young(self, track: Int) -> Bool {
  0 <= track < @tags.size and @tags[track] >= young
}

// How many scans in a row a track has missed, up to and including the latest.
pub spec fn Tracks.absence(self, track: Int) -> Int {
  if 0 <= track < @tags.size and @tags[track] < young {
    @slots.missed(@tags[track] % unmatched, @scan)
  } else {
    0
  }
}

// How many peaks of this mass the latest scan had.
pub spec fn Tracks.peaks_at(self, mass: Whole) -> Int {
  range_list(0, @masses.size).count(track => has_peak(@masses, @tags, track, mass))
}

// Whether a track outlives a scan in which it has this shift.
pub spec fn Tracks.outlives(self, track: Int, shift: Shift) -> Bool {
  shift != absent or (not @is_young(track) and @absence(track) < @settings.max_absence)
}

spec fn shifted(mass: Int, shift: Shift) -> Int {
  if shift == absent { mass } else { mass + shift }
}

pub spec fn stay_in_range(masses: [Whole], shifts: [Shift]) -> Bool {
  shifts.size == masses.size
    and every i in 0..masses.size { 0 <= shifted(masses[i], shifts[i]) <= Int.max_value() }
}

spec fn is_distinct(items: [u32]) -> Bool {
  every j in 0..items.size {
    every i in 0..j { items[i] != items[j] }
  }
}

spec fn includes(items: [u32], item: Int) -> Bool {
  any i in 0..items.size { items[i] == item }
}

pub fn Tracks.new(settings: Settings) -> Tracks { Tracks { settings } }

pub fn Tracks.find(self, masses: [Whole]) -> Matches {
  proved require is_ascending(masses)
  spec links = matching.link(masses, @masses, @settings.tolerance)
  claim result.describes(masses, @masses, links)
  claim stay_in_range(@masses, result.shifts) and is_ascending(result.strays)

  // No peak is dropped, added or moved.
  claim every mass: Whole { result.peaks_at(@masses, mass) == masses.count_of(mass) }

  matches = matching.find(masses, @masses, @settings.tolerance)
  proof matching.strays_ascend(matches, masses, @masses, links)
  prove every mass: Whole { matches.peaks_at(@masses, mass) == masses.count_of(mass) } by {
    matching.no_peak_is_lost(matches, masses, @masses, links, mass)
  }

  matches
}

// Whether the shifts leave every track's mass in range, as those from `find` do.
pub simd fn Tracks.can_shift(self, shifts: [Shift]) -> Bool {
  require shifts.size == @masses.size
  claim result == stay_in_range(@masses, shifts)

  // A sum that overflows is negative too.
  misfits = mark(shifts.size, i => (shifts[i] != absent) & (@masses[i] +% shifts[i] < 0))
  proof columns.none_are_marked(misfits)
  misfits.count == 0
}

// Continues the tracks that are present, starts one for each stray, and retires those that have
// been absent too long.
pub simd fn Tracks.advance(edit self, matches: Matches) -> Outcome {
  proved require stay_in_range(@masses, matches.shifts), is_ascending(matches.strays)
  spec before = old self
  spec count = before.masses.size
  claim @settings == before.settings

  // A track is kept just if a peak continues it, or it has had two peaks and may miss this scan.
  claim every track in 0..count {
    includes(result.sources, track) == before.outlives(track, matches.shifts[track])
  }

  // Each stray starts a track, and no track is there twice.
  claim every stray in 0..matches.strays.size { includes(result.sources, count + stray) }
  claim result.sources.size == @masses.size and is_distinct(result.sources)

  // A track has the mass of its latest peak, and counts the scans that it has missed since.
  claim every i, source in result.sources {
    if source < count {
      @masses[i] == shifted(before.masses[source], matches.shifts[source])
        and not @is_young(i)
        and @absence(i)
          == if matches.shifts[source] == absent { before.absence(source) + 1 } else { 0 }
    } else {
      matches.strays.get(source - count) == @masses[i] and @is_young(i)
    }
  }

  // Each of the scan's peaks is now the latest of just one track.
  claim every mass: Whole { @peaks_at(mass) == matches.peaks_at(before.masses, mass) }

  shift_all(matches.shifts, edit @masses, edit @tags)
  @slots.count_absences(edit @tags, @scan, @settings.max_absence)
  spec moved = @masses

  var kept = survivors(@tags)
  spec unsorted = kept
  kept_masses = put_in_order(edit kept, @masses, matches.shifts)
  spec sorted = kept
  sources = merge(kept, kept_masses, matches.strays, @tags.size, edit @masses, proof_only(moved))
  proof sources_are_kept_and_strays(sources, sorted, unsorted, count, matches.strays.size)

  follow_sources(edit @tags, matches.strays.size, sources, edit @scratch)
  var slots = present(@tags).pick(@tags)
  promotions = @slots.promote(edit @tags, edit slots, proof_only(@scan))
  @scan += 1
  for edit slot in slots {
    slot = if slot >= young { no_slot } else { slot }
  }

  prove every mass: Whole { @peaks_at(mass) == matches.peaks_at(before.masses, mass) } by {
    peaks_are_carried(matches, before.masses, sources, @masses, @tags, mass)
  }

  Outcome { sources, slots, promotions, slot_count: @slots.absences.size }
}

// Returns the masses of the latest scan's peaks.
pub simd fn Tracks.peak_masses(self) -> List<Whole> {
  claim is_ascending(result) and every mass: Whole { result.count_of(mass) == @peaks_at(mass) }

  marks = present(@tags)
  tracks = marks.indexes()
  proof columns.lists_all_in_order(marks, tracks)
  proof columns.rank_stops(marks, @tags.size)
  masses = gather(@masses, tracks, 0)
  prove every mass: Whole { masses.count_of(mass) == @peaks_at(mass) } by {
    peaks_are_gathered(@masses, @tags, marks, masses, mass)
  }

  masses
}

inline fn present(tags: [Tag]) -> columns.Marks { mark(tags.size, i => not is_waiting(tags[i])) }

inline fn is_waiting(tag: Tag) -> Bool {
  claim result == (unmatched <= tag < young)

  (tag & (young | unmatched)) == unmatched
}

inline fn is_promoted(tag: Tag) -> Bool {
  claim result == (young <= tag < young + unmatched)

  (tag & (young | unmatched)) == young
}

inline fn shift_all(shifts: [Shift], edit masses: [Whole], edit tags: [Tag]) {
  require masses.size == shifts.size, tags.size == shifts.size
  proved require stay_in_range(masses, shifts)
  claim every i, shift in shifts { masses[i] == shifted((old masses)[i], shift) }
  claim every i, shift in shifts { is_retagged((old tags)[i], tags[i], shift) }

  each_index(shifts.size, i => {
    invariant every j, shift in shifts {
      masses[j] == if j < i { shifted((old masses)[j], shift) } else { (old masses)[j] }
    }

    masses[i] = shifted_mass(masses[i], shifts[i])
    tags[i] = retagged(tags[i], shifts[i])
  })
}

// `absent` is only the sign bit, so the mask drops it and the mass stays as it was.
inline fn shifted_mass(mass: Whole, shift: Shift) -> Whole {
  claim if 0 <= shifted(mass, shift) <= Int.max_value() { result == shifted(mass, shift) }

  (mass +% shift) & Int.max_value()
}

inline fn retagged(tag: Tag, shift: Shift) -> Tag {
  claim is_retagged(tag, result, shift)

  (tag & ~unmatched) | if shift == absent { unmatched } else { 0 }
}

// A track that has to be retired is tagged as a young one that's unmatched.
inline fn Slots.count_absences(edit self, edit tags: [Tag], scan: Int, max_absence: Whole) {
  proved require scan >= 0, @serve(tags, scan), @are_before(scan)
  claim @serve(tags, scan)
  claim every i in 0..tags.size {
    @has_counted(old self, (old tags)[i], tags[i], scan, max_absence)
  }

  marks = mark(tags.size, i => is_waiting(tags[i]))
  waiting = marks.indexes()
  proof columns.lists_all_in_order(marks, waiting)
  for k, index in waiting {
    invariant every i in 0..tags.size {
      if marks.has(i) and marks.rank(i) < k {
        @has_counted(old self, (old tags)[i], tags[i], scan, max_absence)
      } else {
        tags[i] == (old tags)[i]
          and (tags[i] >= young
            or @absences[tags[i] % unmatched] == (old self).absences[tags[i] % unmatched])
      }
    }

    slot = tags[index] ^ unmatched
    prove unmatched <= tags[index] < young and slot == tags[index] % unmatched
    edit absence = @absences[slot]
    earlier = if absence.last_scan == scan - 1 { absence.count } else { 0 }
    if earlier < max_absence {
      absence = Absence { count: earlier + 1, last_scan: scan }
    } else {
      absence = Absence {}
      @free.push(slot)
      tags[index] = young | unmatched
    }
  }
}

// Returns the tracks that aren't retired. A track of one peak is most likely noise, so it's given
// no time to come back.
inline fn survivors(tags: [Tag]) -> List<u32> {
  claim is_distinct(result) and every track in result { track < tags.size }
  claim every track, tag in tags { includes(result, track) == (tag < young + unmatched) }

  marks = mark(tags.size, i => tags[i] < (young | unmatched))
  tracks = marks.indexes()
  proof columns.lists_all_in_order(marks, tracks)
  tracks
}

// Adds a tag for each stray, and puts the tags in the order of their sources.
inline fn follow_sources(
  edit tags: List<Tag>,
  strays: Size,
  sources: [u32],
  edit scratch: List<Tag>,
) {
  claim are_from_sources(old tags, tags, sources)

  first_stray = tags.size
  tags.grow_by(strays, young | unmatched)
  for number, edit tag in tags[first_stray..] { tag |= u32.wrap(number) }

  reorder(edit tags, sources, 0, edit scratch)
}

// Gives a slot to each track that has just had its second peak. `peak_tags` has each peak's tag.
inline fn Slots.promote(
  edit self,
  edit tags: [Tag],
  edit peak_tags: [Tag],
  scan: ProofOnly<Int>,
) -> List<Promotion> {
  proved require scan >= 0, @serve(tags, scan)
  claim @serve(tags, scan)
  claim every i in 0..tags.size { @has_promoted(old self, (old tags)[i], tags[i], scan) }

  peaks = mark(peak_tags.size, i => is_promoted(peak_tags[i])).indexes()
  var promotions = List<Promotion>()
  promotions.reserve(peaks.size)
  marks = mark(tags.size, i => is_promoted(tags[i]))
  promoted = marks.indexes()
  proof columns.lists_all_in_order(marks, promoted)
  for k, track in promoted {
    invariant @serve(tags, scan)
    invariant every i in 0..tags.size {
      if marks.has(i) and marks.rank(i) < k {
        @has_promoted(old self, (old tags)[i], tags[i], scan)
      } else {
        tags[i] == (old tags)[i]
      }
    }

    promotions.push(Promotion { peak: peaks[k], stray: tags[track] ^ young })
    slot = @free.pop() else @new_slot()
    (tags[track], peak_tags[peaks[k]]) = (slot, slot)
  }

  promotions
}

fn Slots.new_slot(edit self) -> Slot {
  require @absences.size < unmatched

  @absences.push(Absence {})
  u32(@absences.size - 1)
}

// Puts some tracks in order by their new masses, and returns those. Now and then two tracks cross
// or meet, which a few swaps mend. If it takes many, it sorts.
inline fn put_in_order(edit tracks: [u32], masses: [Whole], shifts: [Shift]) -> List<Whole> {
  claim is_permutation(tracks, old tracks)
  claim are_masses_of(result, tracks, masses) and is_ascending(result)

  var found = gather(masses, tracks, 0), swaps_left = 4 * tracks.size, mended = 0
  spec given = found
  marks = mark(max(found.size - 1, 0), i => found[i] >= found[i + 1])
  falls = marks.indexes()
  proof columns.lists_all_in_order(marks, falls)
  for k, before in falls {
    invariant mended >= 0 and (k == 0 or mended > falls[k - 1])
    invariant rises_to(found, mended + 1) and every i in mended..found.size { found[i] == given[i] }

    mended = max(mended, before + 1)
    while mended < found.size and found[mended - 1] >= found[mended] {
      invariant is_permutation(tracks, old tracks) and are_masses_of(found, tracks, masses)
      invariant mended > before
        and rises_to(found, mended)
        and every i in mended..found.size { found[i] == given[i] }

      var at = mended
      while at > 0 and rank(tracks[at], masses, shifts) < rank(tracks[at - 1], masses, shifts) {
        invariant is_permutation(tracks, old tracks) and are_masses_of(found, tracks, masses)
        invariant every i in 1..=mended { i == at or found[i - 1] <= found[i] }
        invariant at == 0 or at == mended or found[at - 1] <= found[at + 1]

        if swaps_left == 0 { return sort_by_rank(edit tracks, masses, shifts) }
        tracks.swap(at - 1, at)
        found.swap(at - 1, at)
        (at, swaps_left) = (at - 1, swaps_left - 1)
      }

      mended += 1
    }
  }

  found
}

fn sort_by_rank(edit tracks: [u32], masses: [Whole], shifts: [Shift]) -> List<Whole> {
  claim is_permutation(tracks, old tracks)
  claim are_masses_of(result, tracks, masses) and is_ascending(result)

  tracks.sort_by(track => rank(track, masses, shifts))
  tracks.map(track => masses[track])
}

// Among tracks of one mass, the absent ones come first. The rest are in the order in which peaks of
// that mass chose them, which is nearest first.
inline fn rank(track: Int, masses: [Whole], shifts: [Shift]) -> (Int, Int, Int) {
  shift = shifts[track]
  if shift == absent { return (masses[track], -1, track) }
  (masses[track], shift.abs(), if shift >= 0 { -track - 1 } else { track })
}

// Returns the sources of the kept tracks and the strays together, and sets their masses. A stray
// goes after any tracks of its own mass. The tracks before each are copied as a whole row, and the
// excess is written over by the next.
inline fn merge(
  take kept: List<u32>,
  take kept_masses: List<Whole>,
  strays: [Whole],
  first_stray: Size,
  edit masses: List<Whole>,
  track_masses: ProofOnly<List<Whole>>,
) -> List<u32> {
  require kept.size == kept_masses.size, first_stray + strays.size <= unmatched
  proved require is_ascending(kept_masses), is_ascending(strays)
  proved require first_stray == track_masses.size, are_masses_of(kept_masses, kept, track_masses)
  claim is_permutation(result, old kept + numbered(first_stray, strays.size))
  claim are_masses_of(masses, result, track_masses + strays) and is_ascending(masses)

  count = kept.size
  spec all = track_masses + strays
  var sources = List.filled(count + strays.size + 16, u32(0))
  resize(edit masses, sources.size, 0)
  kept.grow_by(16, 0)
  kept_masses.grow_by(16, Int.max_value())
  var at: Size = 0
  for number, stray in strays {
    invariant at <= count
      and sources.size == count + strays.size + 16
      and masses.size == sources.size
    invariant is_permutation(sources[..at + number], kept[..at] + numbered(first_stray, number))
    invariant are_merged(masses, sources, at + number, all)
    invariant at + number == 0
      or (masses[at + number - 1] <= kept_masses[at]
        and number > 0
        and masses[at + number - 1] == strays[number - 1])

    loop {
      invariant at <= count
        and sources.size == count + strays.size + 16
        and masses.size == sources.size
      invariant is_permutation(sources[..at + number], kept[..at] + numbered(first_stray, number))
      invariant are_merged(masses, sources, at + number, all)
      invariant at + number == 0 or masses[at + number - 1] <= min(kept_masses[at], stray)

      spec done = sources[..at + number]
      row = kept_masses[at..at + 16]
      run = min(count_up_to(row, stray), count - at)
      masses[at + number..at + number + 16].copy_from(row)
      sources[at + number..at + number + 16].copy_from(kept[at..at + 16])
      prove sources[..at + run + number] == done + kept[at..at + run]
      prove kept[..at + run] == kept[..at] + kept[at..at + run]
      at += run
      if run < 16 { break }
    }

    spec done = sources[..at + number]
    (sources[at + number], masses[at + number]) = (u32(first_stray + number), stray)
    prove sources[..at + number + 1] == done + [u32(first_stray + number)]
  }

  spec done = sources[..at + strays.size]
  sources.truncate(count + strays.size)
  masses.truncate(count + strays.size)
  sources[at + strays.size..].copy_from(kept[at..count])
  masses[at + strays.size..].copy_from(kept_masses[at..count])
  prove sources == done + kept[at..count] and old kept == kept[..at] + kept[at..count]
  prove are_merged(masses, sources, sources.size, all)
  proof rising_is_ascending(masses)
  sources
}

// Returns how many of sixteen masses are at most `limit`.
inline fn count_up_to(row: [Whole], limit: Whole) -> Size {
  require row.size == 16
  claim result <= 16
  claim if rises_to(row, 16) {
    every k in 0..16 { (k < result) == (row[k] <= limit) }
  }

  bits = masks.bitmask_x16(k => row[k] <= limit)
  bits.count_ones()
}
