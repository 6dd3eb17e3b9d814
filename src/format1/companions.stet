// Finds companions: tracks that sit a fixed distance above another, their leader, and keep a steady
// ratio to it, as an isotope or an adduct does. A leader's strength is coded first, so it's a good
// clue to its companion's.
//
// Comparing every pair of tracks would be too slow. So after each scan just one track, the scout,
// is compared with all the others, and the distance to its best match gets a vote. Other tracks
// only look for a leader at the distances that have won votes. Both ends do all this from the scans
// that they've seen, so it takes no room in the packed run.
import /src/scans { Whole }
import ./tracks { Leader, Track, Tracks }

data Distance { size: Whole, votes: Int }

// `distances` has the most votes first.
pub type Companions { distances: List<Distance> = [], votes_cast: Int = 0 }

const max_remembered = 24
const max_trusted = 8
const votes_for_trust = 2
const votes_between_halvings = 256
const scout_sightings = 8

// The most that a ratio may wobble, as a part of how much the strengths themselves change.
const scout_wobble: F32 = 0.3
const leader_wobble: F32 = 0.9

pub fn Companions.new() -> Companions { Companions {} }

// Call this after `Tracks.end_scan`.
pub simd fn Companions.review(edit self, edit tracks: Tracks) {
  claim if (old tracks).has_true_masses() { tracks.has_true_masses() }

  trusted = @distances.first_items(max_trusted).filter(each => each.votes >= votes_for_trust)

  // The tracks are in order, so the search at each distance only ever moves forward.
  var cursors = [Size(0); max_trusted], scout: Size? = none, scout_strength = -1
  for index in 0..tracks.all.size {
    track = tracks.all[index]
    if track.last_scan != tracks.scan - 1 or not is_due(track.sightings) { continue }
    if track.sightings >= scout_sightings
        and track.sightings.is_power_of_two()
        and track.peak.strength > scout_strength {
      scout = index
      scout_strength = track.peak.strength
    }

    var best = Match { index: none, wobble: leader_wobble }
    if track.leader is some(leader) { best.consider(tracks.all, index, leader.index) }
    for k, distance in trusted {
      wanted = track.peak.mass - distance.size
      if wanted >= 0
          and nearest(tracks.masses[..index], wanted, edit cursors[k]) is some(other)
          and (tracks.masses[other] - wanted).abs() <= tracks.settings.tolerance {
        best.consider(tracks.all, index, other)
      }
    }

    if best.index is some(other) and other != track.leader?.index {
      ratio = track.trend.level - tracks.all[other].trend.level
      tracks.all[index].leader = Leader { index: other, ratio }
    }
  }

  if scout is some(index) { @send_scout(tracks, index) }
}

// A young track looks for a leader often, and an old one seldom.
fn is_due(sightings: Int) -> Bool {
  sightings > 1 and (sightings.is_power_of_two() or sightings % 32 == 0)
}

// Returns the index of the nearest mass. It starts at the cursor, and leaves that at the last mass
// that isn't heavier.
inline fn nearest(masses: [Whole], wanted: Whole, edit cursor: Size) -> Size? {
  if cursor >= masses.size { return none }
  var at = cursor
  while at + 8 < masses.size and masses[at + 8] <= wanted { at += 8 }
  while at + 1 < masses.size and masses[at + 1] <= wanted { at += 1 }
  cursor = at
  at + Int(at + 1 < masses.size and masses[at + 1] - wanted < wanted - masses[at])
}

// The track with the steadiest ratio to another, among those considered so far.
data Match { index: Size?, wobble: F32 }

inline fn Match.consider(edit self, tracks: [Track], index: Size, other: Size) {
  if tracks[other].last_scan != tracks[index].last_scan { return }
  shared_changes = min(tracks[index].sightings, tracks[other].sightings) - 1
  wobble = tracks[index].trend.wobble_against(tracks[other].trend, shared_changes)
  if wobble < @wobble { self = Match { index: other, wobble } }
}

inline fn Companions.send_scout(edit self, tracks: Tracks, scout: Size) {
  var best = Match { index: none, wobble: scout_wobble }
  for other, track in tracks.all {
    if other != scout and track.sightings >= scout_sightings {
      best.consider(tracks.all, scout, other)
    }
  }

  if best.index is some(other) {
    @vote(
      (tracks.all[other].peak.mass - tracks.all[scout].peak.mass).abs(),
      tracks.settings.tolerance,
    )
  }
}

fn Companions.vote(edit self, size: Whole, tolerance: Whole) {
  if edit @distances.first_where(known => (known.size - size).abs() <= tolerance) is some(known) {
    known.votes += 1
    known.size += (size - known.size).sign()
  } else {
    @distances.truncate(max_remembered - 1)
    @distances.push(Distance { size, votes: 1 })
  }

  // Old votes fade, so that a distance that only turns up late in the run can still win.
  @votes_cast += 1
  if @votes_cast % votes_between_halvings == 0 {
    for edit known in @distances { known.votes /= 2 }
  }

  @distances.sort_by(known => -known.votes)
}
