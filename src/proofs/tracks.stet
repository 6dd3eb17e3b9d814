// What each stage of `Tracks.advance` needs, and what it leaves for the next.
part of tracks

// How many scans in a row a slot's track had missed when this scan began.
spec fn Slots.missed(self, slot: Int, scan: Int) -> Int {
  if 0 <= slot < @absences.size and @absences[slot].last_scan == scan - 1 {
    @absences[slot].count
  } else {
    0
  }
}

spec fn Slots.are_before(self, scan: Int) -> Bool {
  every absence in @absences { absence.last_scan < scan }
}

// Whether each grown track has a slot to itself, and the free slots are ready to be given out.
spec fn Slots.serve(self, tags: [Tag], scan: Int) -> Bool {
  @absences.size <= unmatched
    and (every absence in @absences { absence.last_scan <= scan })
    and (every tag in tags { tag >= young or tag % unmatched < @absences.size })
    and (every j in 0..tags.size {
      every i in 0..j {
        tags[i] >= young or tags[j] >= young or tags[i] % unmatched != tags[j] % unmatched
      }
    })
    and is_distinct(@free)
    and (every slot in @free { slot < @absences.size and @absences[slot].last_scan < scan })
    and every slot in @free {
      every tag in tags { tag >= young or tag % unmatched != slot }
    }
}

spec fn is_retagged(old_tag: Tag, tag: Tag, shift: Shift) -> Bool {
  (tag >= young) == (old_tag >= young)
    and tag % unmatched == old_tag % unmatched
    and (tag % young >= unmatched) == (shift == absent)
}

// Whether a track that missed this scan is retired or has that counted, and any other is as it was.
spec fn Slots.has_counted(
  self,
  before: Slots,
  old_tag: Tag,
  tag: Tag,
  scan: Int,
  max_absence: Int,
) -> Bool {
  slot = old_tag % unmatched
  if old_tag >= young { return tag == old_tag }
  if old_tag < unmatched { return tag == old_tag and @missed(slot, scan + 1) == 0 }
  if before.missed(slot, scan) >= max_absence { return tag == young + unmatched }
  tag == old_tag and @missed(slot, scan + 1) == before.missed(slot, scan) + 1
}

// Whether a track at its second peak has got a slot, and any other is as it was.
spec fn Slots.has_promoted(self, before: Slots, old_tag: Tag, tag: Tag, scan: Int) -> Bool {
  if young <= old_tag < young + unmatched { return tag < unmatched and @missed(tag, scan + 1) == 0 }
  tag == old_tag
    and (tag >= young
      or @missed(tag % unmatched, scan + 1) == before.missed(tag % unmatched, scan + 1))
}

spec fn are_masses_of(found: [Whole], tracks: [u32], masses: [Whole]) -> Bool {
  found.size == tracks.size
    and every i, track in tracks { track < masses.size and found[i] == masses[track] }
}

spec fn rises_to(masses: [Whole], end: Int) -> Bool {
  every i in 1..min(end, masses.size) { masses[i - 1] <= masses[i] }
}

proof fn rising_is_ascending(masses: [Whole]) {
  require rises_to(masses, masses.size)
  claim is_ascending(masses)
}

// Whether the first `count` masses are in order, and are those of their sources.
spec fn are_merged(masses: [Whole], sources: [u32], count: Int, all: [Whole]) -> Bool {
  count <= masses.size
    and count <= sources.size
    and rises_to(masses, count)
    and every i in 0..count { sources[i] < all.size and masses[i] == all[sources[i]] }
}

// The `count` numbers from `first` on.
spec fn numbered(first: Int, count: Int) -> [u32] {
  claim if 0 <= first and 0 <= count and first + count <= unmatched {
    result.size == count and every i in 0..count { result[i] == first + i }
  }

  if count <= 0 or first < 0 or first + count > unmatched { return [] }
  numbered(first, count - 1) + [u32(first + count - 1)]
}

proof fn sources_are_kept_and_strays(
  sources: [u32],
  sorted: [u32],
  kept: [u32],
  count: Int,
  strays: Int,
) {
  require 0 <= count, 0 <= strays, count + strays <= unmatched
  require is_distinct(kept), every track in kept { track < count }
  require is_permutation(sorted, kept), is_permutation(sources, sorted + numbered(count, strays))
  claim is_distinct(sources)
  claim every track in 0..count { includes(sources, track) == includes(kept, track) }
  claim every stray in 0..strays { includes(sources, count + stray) }
}

spec fn are_from_sources(old_tags: [Tag], tags: [Tag], sources: [u32]) -> Bool {
  tags.size == sources.size and every i, source in sources {
    if source < old_tags.size { tags[i] == old_tags[source] } else { tags[i] >= young + unmatched }
  }
}

spec fn has_peak(masses: [Whole], tags: [Tag], track: Int, mass: Int) -> Bool {
  0 <= track < min(masses.size, tags.size)
    and not (unmatched <= tags[track] < young)
    and masses[track] == mass
}

// Whether this track or stray has a peak of this mass.
spec fn brings_peak(matches: Matches, masses: [Whole], source: Int, mass: Int) -> Bool {
  if source < masses.size {
    matches.moves_to(masses, source, mass)
  } else {
    matches.strays.get(source - masses.size) is some(stray) and stray == mass
  }
}

// Each peak has one source, and so one track.
proof fn peaks_are_carried(
  matches: Matches,
  old_masses: [Whole],
  sources: [u32],
  masses: [Whole],
  tags: [Tag],
  mass: Whole,
) {
  require is_distinct(sources), sources.size == masses.size
  require every i, source in sources {
    has_peak(masses, tags, i, mass) == brings_peak(matches, old_masses, source, mass)
  }

  require every source in 0..old_masses.size + matches.strays.size {
    if brings_peak(matches, old_masses, source, mass) { includes(sources, source) }
  }

  claim range_list(0, masses.size).count(track => has_peak(masses, tags, track, mass))
    == matches.peaks_at(old_masses, mass)

  count = old_masses.size
  total = count + matches.strays.size
  prove every n in 0..=masses.size {
    range_list(0, n).count(track => has_peak(masses, tags, track, mass))
      == sources[..n].count(source => brings_peak(matches, old_masses, source, mass))
  }

  count_by_value(sources, total, source => brings_peak(matches, old_masses, source, mass))
  count_same(
    sources,
    source => source < total and brings_peak(matches, old_masses, source, mass),
    source => brings_peak(matches, old_masses, source, mass),
  )
  prove every n in 0..=matches.strays.size {
    range_list(0, count + n).count(source => brings_peak(matches, old_masses, source, mass))
      == range_list(0, count).count(source => brings_peak(matches, old_masses, source, mass))
        + matches.strays[..n].count_of(mass)
  }
}

proof fn count_by_value(items: [u32], end: Int, test: fn(Int) -> Bool) {
  require end >= 0,
    is_distinct(items),
    every value in 0..end {
      if test(value) { includes(items, value) }
    }

  claim items.count(item => item < end and test(item))
    == range_list(0, end).count(value => test(value))
  decreases end

  if end == 0 { return }
  count_by_value(items, end - 1, test)
}

proof fn peaks_are_gathered(
  masses: [Whole],
  tags: [Tag],
  marks: columns.Marks,
  found: [Whole],
  mass: Whole,
) {
  require tags.size == masses.size, found.size == marks.rank(masses.size)
  require every i in 0..masses.size { marks.has(i) == not (unmatched <= tags[i] < young) }
  require every i in 0..masses.size {
    if marks.has(i) { found.get(marks.rank(i)) == masses[i] }
  }

  claim found.count_of(mass)
    == range_list(0, masses.size).count(track => has_peak(masses, tags, track, mass))

  prove every n in 0..=masses.size {
    marks.rank(n) <= found.size
      and found[..marks.rank(n)].count_of(mass)
        == range_list(0, n).count(track => has_peak(masses, tags, track, mass))
  }
}
