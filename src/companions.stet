// Finds companions: tracks that sit a fixed distance above another, their leader, and keep a steady
// ratio to it, as an isotope or an adduct does. A leader's strength is coded first, so it's a good
// clue to its companion's.
//
// Comparing every pair of tracks would be too slow. So now and then one track, the scout, is
// compared with all the others, and the distance to its best match gets a vote. Other tracks only
// look for a leader at the distances that have won votes. Both ends do all this from the scans that
// they've seen, so it takes no room in the packed run.
import ./forecast { Forecaster }
import ./scans { Peak, Whole }
import ./tracks { Link }

data Distance { size: Whole, votes: Int }

// `distances` has the most votes first.
pub type Companions {
  tolerance: Whole,
  distances: List<Distance> = [],
  votes_cast: Int = 0,
  reviews: Int = 0,
}

const max_remembered = 24
const max_trusted = 8
const votes_for_trust = 2
const votes_between_halvings = 256
const scout_sightings = 8

// A scout is sent after every scan at first, and then only after some.
const eager_reviews = 256
const reviews_between_scouts = 16

// The most that a ratio may wobble, as a part of how much the strengths themselves change.
const scout_wobble: F32 = 0.3
const leader_wobble: F32 = 0.9

pub fn Companions.new(tolerance: Whole) -> Companions { Companions { tolerance } }

// Call this once the forecaster has learned from a scan. `links` are the peaks that continued a
// track, and `seekers` has the indexes of those among them that want a leader.
pub simd fn Companions.review(
  edit self,
  peaks: [Peak],
  links: [Link],
  seekers: [u32],
  edit forecaster: Forecaster,
) {
  trusted = @distances.first_items(max_trusted).count(each => each.votes >= votes_for_trust)
  var scout: Link? = none, scout_strength = -1
  for index in seekers {
    seeker = links[index]
    peak = peaks[seeker.peak]
    is_young = forecaster.sightings(seeker.slot) < scout_sightings
    if not is_young and peak.strength > scout_strength {
      (scout, scout_strength) = (seeker, peak.strength)
    }

    // The searches come first, so that they can overlap.
    var places = [Size(0); max_trusted]
    for k in 0..trusted {
      places[k] = first_within(peaks, links[..=index], @distances[k].size, @tolerance)
    }

    // A young track has no history to compare, so it takes the strongest, which is the least noisy.
    var best = Match { link: seeker, cost: if is_young { 1.0 } else { leader_wobble } }
    for k in 0..trusted {
      other = links[places[k]]
      distance = peak.mass - peaks[other.peak].mass
      if places[k] == index or (distance - @distances[k].size).abs() > @tolerance { continue }
      best.consider(
        other,
        if is_young {
          -F32(peaks[other.peak].strength)
        } else {
          forecaster.wobble(seeker.slot, other.slot)
        },
      )
    }

    if best.link != seeker { forecaster.follow(seeker.slot, best.link.slot) }
  }

  @reviews += 1
  if scout is some(link) and (@reviews < eager_reviews or @reviews % reviews_between_scouts == 0) {
    @send_scout(peaks, links, link, forecaster)
  }
}

// Returns the index of the lightest link that's at most `distance` and the tolerance below the
// last. It's usually close by, so the search starts with a short stretch.
inline fn first_within(peaks: [Peak], links: [Link], distance: Whole, tolerance: Whole) -> Size {
  last = links.size - 1
  lightest = max(peaks[links[last].peak].mass - distance, 0) - tolerance
  var step = 32
  while step <= last and peaks[links[last - step].peak].mass >= lightest { step *= 4 }
  var at = last
  while step > 1 {
    step /= 2
    probe = max(at - step, 0)
    at = if peaks[links[probe].peak].mass >= lightest { probe } else { at }
  }

  at
}

// The best track among those considered so far.
data Match { link: Link, cost: F32 }

inline fn Match.consider(edit self, link: Link, cost: F32) {
  if cost < @cost { self = Match { link, cost } }
}

inline fn Companions.send_scout(
  edit self,
  peaks: [Peak],
  links: [Link],
  scout: Link,
  forecaster: Forecaster,
) {
  var best = Match { link: scout, cost: scout_wobble }
  for other in links {
    wobble = forecaster.wobble(scout.slot, other.slot)
    if wobble < best.cost
        and other != scout
        and forecaster.sightings(other.slot) >= scout_sightings {
      best.consider(other, wobble)
    }
  }

  if best.link != scout {
    @vote((peaks[best.link.peak].mass - peaks[scout.peak].mass).abs())
  }
}

fn Companions.vote(edit self, size: Whole) {
  tolerance = @tolerance
  if edit @distances.first_where(known => (known.size - size).abs() <= tolerance) is some(known) {
    known.votes += 1
    known.size += (size - known.size).sign()
  } else {
    @distances.truncate(max_remembered - 1)
    @distances.push(Distance { size, votes: 1 })
  }

  // Old votes fade, so that a distance that only turns up late in the run can still win.
  @votes_cast += 1
  if @votes_cast % votes_between_halvings == 0 {
    for edit known in @distances { known.votes /= 2 }
  }

  @distances.sort_by(known => -known.votes)
}
