// Made-up runs, which the tests of both codecs use.
import random
import ./scans { Peak }

pub fn in_order(run: [List<Peak>]) -> List<List<Peak>> {
  run.map(scan => scan.sorted_by(peak => peak.mass))
}

// Peaks share masses, and tracks cross.
pub fn crowded() -> List<List<Peak>> {
  var rng = random.new(1)
  in_order(List.filled_by(60, _ => List.filled_by(rng.below(20), _ => {
    Peak { mass: rng.below(25), strength: rng.below(1 << rng.below(63)) }
  })))
}

// The faintest and strongest peaks are at either end of the masses.
pub fn extremes() -> List<List<Peak>> {
  top = Int.max_value()
  List.filled_by(40, i => [
    Peak { mass: 0, strength: if i % 3 == 0 { top } else { 0 } },
    Peak { mass: 0, strength: 1 },
    Peak { mass: top - i % 2, strength: top - i },
    Peak { mass: top, strength: 0 },
  ])
}

// One peak leaps between the lightest mass and the heaviest.
pub fn leaping() -> List<List<Peak>> {
  top = Int.max_value()
  List.filled_by(40, i => [Peak { mass: if i % 3 == 0 { 0 } else { top }, strength: i }])
}

// Each of 100 scans has the same 50 masses, with one bit of jitter.
pub fn jittering() -> List<List<Peak>> {
  var rng = random.new(1)
  masses = List.filled_by(50, i => 10_000 * i + rng.below(9000))
  List.filled_by(100, _ => masses.map(mass => Peak { mass: mass + rng.below(2), strength: 0 }))
}

// Ten substances flicker at random, each with a companion at a third of its strength.
pub fn pairs(distance: fn(Int) -> Int) -> List<List<Peak>> {
  var rng = random.new(1)
  List.filled_by(300, scan => List.filled_by(10, i => i).flat_map(i => {
    // Each lasts for 30 scans, and then another takes its place.
    substance = 10 * ((scan + 3 * i) / 30) + i
    mass = 10_000 * i + 10 * substance
    strength = 3_000_000 + rng.below(3_000_000)
    [Peak { mass, strength }, Peak { mass: mass + distance(substance), strength: strength / 3 }]
  }))
}
