// The tracks that are being followed: how they start, continue and are retired. Packing and
// unpacking both keep their tracks here, and tell it nothing but each scan's peaks.
import ./forecast { Trend }
import /src/matching { is_ascending }
import ./positions { Wander }
import /src/scans { Peak, Whole }
import /src/settings { Settings }

// `peak` is the latest that the track had, and `last_scan` is the number of that peak's scan.
pub data Track {
  peak: Peak,
  last_scan: Int,
  sightings: Int = 1,
  wander: Wander = Wander(),
  trend: Trend,
  leader: Leader? = none,
}

// The track that another is a companion of, by its index in `Tracks.all`. `ratio` is the logarithm
// of the companion's strength over the leader's.
pub data Leader { index: Size, ratio: F32 }

// `all` is in order of mass, except between `Track.extend` and `end_scan`. `masses` has their
// masses as of the last `end_scan`, side by side for quick searches. `scan` is the number of the
// scan that's being coded.
pub type Tracks {
  pub readonly settings: Settings,
  pub readonly scan: Int = 0,
  pub all: List<Track> = [],
  pub readonly masses: List<Whole> = [],
  spare: List<Track> = [],
  new_indexes: List<Size?> = [],
}
  claim is_ascending(@masses)

// Whether `masses` is right for each track that this scan hasn't extended.
pub spec fn Tracks.has_true_masses(self) -> Bool {
  @all.size == @masses.size
    and every i, track in @all { track.last_scan == @scan or track.peak.mass == @masses[i] }
}

pub fn Tracks.new(settings: Settings) -> Tracks { Tracks { settings } }

// Returns the index of the track that each of the scan's masses continues.
pub fn Tracks.link(self, masses: [Whole]) -> List<Size?> {
  proved require is_ascending(masses)

  matching.link(masses, @masses, @settings.tolerance)
}

pub inline fn Track.extend(edit self, peak: Peak, scan: Int) {
  @peak = peak
  @last_scan = scan
  @sightings += 1
}

// Starts a track for each stray, and retires the tracks that have been absent too long. Each linked
// track has to have been extended. Those are in their peaks' order, and the absent ones are still
// in order too, so a merge of the two puts all the tracks in order.
pub simd fn Tracks.end_scan(edit self, peaks: [Peak], links: [Size?]) {
  proved require are_extended(@all, peaks, links, @scan),
    @has_true_masses(),
    scans.is_in_mass_order(peaks)
  claim @has_true_masses()

  // No track outlasts the allowed absence.
  claim every track in @all { old @scan - track.last_scan <= @settings.max_absence }

  // No absent track that has had two peaks is retired early.
  claim every index, track in old @all {
    if track.sightings > 1 and 0 < old @scan - track.last_scan <= @settings.max_absence {
      is_kept(track, @new_indexes[index], @all)
    }
  }

  swap(edit @all, edit @spare)
  @all.clear()
  @new_indexes.clear()
  @new_indexes.grow_to(@spare.size, none)
  var next = 0
  for i, peak in peaks {
    invariant next >= 0 and is_merged(@all, @spare, next, @scan)
    invariant every track in @all { track.peak.mass <= peaks[max(i - 1, 0)].mass }

    while next < @spare.size
        and (@spare[next].last_scan == @scan or @spare[next].peak.mass <= peak.mass) {
      invariant next >= 0 and is_merged(@all, @spare, next, @scan)

      @keep_if_waiting(next)
      next += 1
    }

    match links[i] {
      some(index) => @keep(index)
      none => @all.push(Track { peak, last_scan: @scan, trend: Trend(peak.strength) })
    }
  }

  for index in next..@spare.size {
    invariant is_merged(@all, @spare, index, @scan)

    @keep_if_waiting(index)
  }

  @masses.clear()
  for edit track in @all {
    @masses.push(track.peak.mass)
    leader = track.leader else continue
    track.leader = @new_indexes[leader.index].map(index => Leader { ..leader, index })
  }

  @scan += 1
}

inline fn Tracks.keep(edit self, index: Int) {
  @new_indexes[index] = @all.size
  @all.push(@spare[index])
}

inline fn Tracks.keep_if_waiting(edit self, index: Int) {
  absence = @scan - @spare[index].last_scan
  if absence > 0 and not is_retired(absence, @spare[index].sightings, @settings) { @keep(index) }
}

// A track of one peak is most likely noise, so it's given no time to come back.
fn is_retired(absence: Int, sightings: Int, settings: Settings) -> Bool {
  absence > if sightings == 1 { 0 } else { settings.max_absence }
}

// Whether each track that a peak took has that peak, and is marked as seen.
pub spec fn are_extended(tracks: [Track], peaks: [Peak], links: [Size?], scan: Int) -> Bool {
  every i in 0..min(peaks.size, links.size) {
    if links[i] is some(index) {
      index < tracks.size and tracks[index].last_scan == scan and tracks[index].peak == peaks[i]
    }
  }
}

// Whether the tracks so far are in order, and none is heavier than an absent one that's still to
// come.
spec fn is_merged(tracks: [Track], old_tracks: [Track], next: Int, scan: Int) -> Bool {
  (every j in 0..tracks.size {
    every i in 0..j { tracks[i].peak.mass <= tracks[j].peak.mass }
  })
    and every k in max(next, 0)..old_tracks.size {
      old_tracks[k].last_scan == scan
        or every track in tracks { track.peak.mass <= old_tracks[k].peak.mass }
    }
}

// Whether a track is at its new index, with the same history.
spec fn is_kept(track: Track, new_index: Size?, tracks: [Track]) -> Bool {
  new_index is some(at)
    and at < tracks.size
    and tracks[at].peak == track.peak
    and tracks[at].last_scan == track.last_scan
    and tracks[at].sightings == track.sightings
}
