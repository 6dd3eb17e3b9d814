// Finds companions: tracks that sit a fixed distance above another, their leader, and keep a steady
// ratio to it, as an isotope or an adduct does. A leader's strength is coded first, so it's a good
// clue to its companion's.
//
// Comparing every pair of tracks would be too slow. So now and then one track, the scout, is
// compared with all the others, and the distance to its best match gets a vote. Other tracks only
// look for a leader at the distances that have won votes. Both ends do all this from the scans that
// they've seen, so it takes no room in the packed run.
import masks
import ./columns
import ./forecast { Forecaster }
import ./scans { Whole }
import ./tracks { Outcome, Slot, no_slot }

data Distance { size: Whole, votes: Int }

// `distances` has the most votes first.
pub type Companions {
  tolerance: Whole,
  distances: List<Distance> = [],
  votes_cast: Int = 0,
  reviews: Int = 0,
}

const max_remembered = 24
const max_trusted = 8
const votes_for_trust = 2
const votes_between_halvings = 256
const scout_sightings = 8

// A scout is sent after every scan at first, and then only after some.
const eager_reviews = 256
const reviews_between_scouts = 31

// The most that a ratio may wobble, as a part of how much the strengths themselves change.
const scout_wobble: F32 = 0.3
const leader_wobble: F32 = 0.6

pub fn Companions.new(tolerance: Whole) -> Companions { Companions { tolerance } }

// How many scans there are between a grown track's chances to look for a leader.
const scans_between_looks = 32

// Call this once the forecaster has learned from a scan. A track looks for a leader at its second
// peak, and then now and again until it has a firm one.
pub simd fn Companions.review(
  edit self,
  masses: [Whole],
  outcome: Outcome,
  edit forecaster: Forecaster,
) {
  require masses.size == outcome.slots.size

  slots = outcome.slots[..]
  least_votes = max(votes_for_trust, (@distances.first()?.votes else 0) / 16)
  trusted = @distances.first_items(max_trusted).count(each => each.votes >= least_votes)

  // A young track has no history to compare, so it takes the strongest, which is the least noisy.
  for each in outcome.promotions {
    var best = Match { found: no_slot, cost: 0.0 }
    @each_candidate(trusted, masses, slots, each.peak, other => {
      head = forecaster.head_of(other)
      best.consider(head, -forecaster.latest(head))
    })

    if best.found != no_slot { forecaster.follow(slots[each.peak], best.found) }
  }

  @reviews += 1
  var scout: u32? = none, scout_amount = F32(0)
  turn = u32(@reviews % scans_between_looks)
  for peak in columns.mark(slots.size, i => slots[i] % scans_between_looks == turn).indexes() {
    slot = slots[peak]
    if (forecaster.sightings(slot) < scout_sightings) | forecaster.has_firm_leader(slot) {
      continue
    }

    if forecaster.latest(slot) > scout_amount {
      (scout, scout_amount) = (peak, forecaster.latest(slot))
    }

    var best = Match { found: no_slot, cost: leader_wobble }
    @each_candidate(trusted, masses, slots, peak, other => {
      head = forecaster.head_of(other)
      if head != slot { best.consider(head, forecaster.wobble(slot, head)) }
    })

    if best.found != no_slot { forecaster.follow(slot, best.found) }
  }

  if scout is some(peak) and (@reviews < eager_reviews or @reviews % reviews_between_scouts == 0) {
    @send_scout(masses, slots, peak, forecaster)
  }
}

// Visits the tracks that are at one of the first `trusted` distances below a peak.
inline fn Companions.each_candidate(
  self,
  trusted: Size,
  masses: [Whole],
  slots: [Slot],
  peak: Size,
  visit: fn(Slot),
) {
  // Few distances have a track, so they're all tried without a branch before any is visited.
  var found = [no_slot; max_trusted], count = 0
  for distance in @distances[..trusted] {
    other = first_from(masses[..=peak], max(masses[peak] - distance.size, 0) - @tolerance)
    found[count] = slots[other]
    miss = masses[peak] - masses[other] - distance.size
    count += Int((other < peak) & (slots[other] != no_slot) & (miss.abs() <= @tolerance))
  }

  for slot in found[..count] { visit(slot) }
}

// Returns the index of the first mass that's at least `lightest`, as the last one has to be. It's
// usually close to the last.
inline fn first_from(masses: [Whole], lightest: Int) -> Size {
  if masses.size < 64 or masses[masses.size - 64] >= lightest {
    return masses.partition_point(mass => mass < lightest)
  }

  near = masses[masses.size - 64..]
  start = 16 * (Int(near[16] < lightest) + Int(near[32] < lightest) + Int(near[48] < lightest))
  row = near[start..start + 16]
  masses.size - 64 + start + masks.bitmask_x16(k => row[k] < lightest).count_ones()
}

// The best track or peak among those considered so far.
data Match { found: u32, cost: F32 }

inline fn Match.consider(edit self, found: u32, cost: F32) {
  if cost < @cost { self = Match { found, cost } }
}

inline fn Companions.send_scout(
  edit self,
  masses: [Whole],
  slots: [Slot],
  scout: u32,
  forecaster: Forecaster,
) {
  var best = Match { found: scout, cost: scout_wobble }
  for peak, slot in slots {
    wobble = forecaster.wobble(slots[scout], slot)
    if wobble < best.cost and peak != scout and forecaster.sightings(slot) >= scout_sightings {
      best.consider(u32(peak), wobble)
    }
  }

  if best.found != scout { @vote((masses[best.found] - masses[scout]).abs()) }
}

fn Companions.vote(edit self, size: Whole) {
  tolerance = @tolerance
  if edit @distances.first_where(known => (known.size - size).abs() <= tolerance) is some(known) {
    known.votes += 1
    known.size += (size - known.size).sign()
  } else {
    @distances.truncate(max_remembered - 1)
    @distances.push(Distance { size, votes: 1 })
  }

  // Old votes fade, so that a distance that only turns up late in the run can still win.
  @votes_cast += 1
  if @votes_cast % votes_between_halvings == 0 {
    for edit known in @distances { known.votes /= 2 }
  }

  @distances.sort_by(known => -known.votes)
}
