// Predicts a track's next strength.
//
// It works on levels, which are logarithms of strengths, since a substance rises and fades by
// factors. The change in level is forecast as a weighted sum of a few clues. The weights are
// learned from the run itself, by normalized least mean squares, so no shape of peak is built in.
import ./guessing { Roughness, UsualError, moved }
import ./numbers { Guess }
import /src/scans { Whole }
import ./tracks { Track, Tracks }

const ln_2: F32 = 0.693147

// What's known of one track's strengths. `changes` are its level's latest, newest first.
pub type Trend {
  pub readonly level: F32,
  pub readonly changes: [F32; 8] = [0.0; 8],
  mean_level: F32,
  roughness: Roughness = Roughness(),
}

pub inline fn Trend.new(strength: Whole) -> Trend {
  level = level_of(strength)
  Trend { level, mean_level: level }
}

pub inline fn Trend.move_to(edit self, level: F32) {
  for k in reverse 1..8 { @changes[k] = @changes[k - 1] }
  @changes[0] = level - @level
  @level = level
  @mean_level += (level - @mean_level) / 8.0
}

// Returns how much the ratio of two tracks moved over their last `count` changes, as a part of how
// much this one moved. That's 0 for a steady ratio, and 1 if the other track is no help or there's
// nothing to go by.
pub inline fn Trend.wobble_against(self, other: Trend, count: Int) -> F32 {
  var ratio_moves = [F32(0); 8], moves = [F32(0); 8]
  limit = i32(min(count, 8))
  for k in 0..8 {
    ratio_moves[k] = if i32(k) < limit { (@changes[k] - other.changes[k]).abs() } else { 0.0 }
    moves[k] = if i32(k) < limit { @changes[k].abs() } else { 0.0 }
  }

  (total(ratio_moves) + 1e-3) / (total(moves) + 1e-3)
}

// The clues fill one vector.
const clue_count = 8

// How tracks of one age, strength and class of leader behave.
type Habits {
  weights: [F32; clue_count] = [0.0; clue_count],
  usual_error: UsualError = UsualError(),
}

// `drift` is how much stronger than forecast this scan's peaks have been. It's not zero when a
// whole scan is brighter or dimmer than the last.
pub type Forecaster { habits: List<Habits>, drift: F32 = 0.0 }

const ages = 4
const strength_classes = 32
const leader_classes = 3  // none, a weaker one or a stronger one

pub fn Forecaster.new() -> Forecaster {
  // A short run has no time to learn that a companion follows its leader, so it's assumed at first.
  led = Habits { weights: [0.0, 0.0, 0.0, 0.0, 0.0, 0.0, 0.5, 0.5] }
  kinds = strength_classes * ages * leader_classes
  Forecaster {
    habits: List.filled_by(kinds, kind => if kind % leader_classes == 0 { Habits {} } else { led }),
  }
}

pub fn Forecaster.start_scan(edit self) { @drift = 0.0 }

pub type Forecast {
  pub readonly guess: Guess,
  kind: Int,
  clues: [F32; clue_count],
  change: F32,
  spread: F32,
  leader_level: F32?,
}

pub inline fn Forecaster.forecast(self, tracks: Tracks, index: Size) -> Forecast {
  track = tracks.all[index]
  trend = track.trend

  // A leader only helps if it's already been coded in this scan.
  var leader_class = 0, leader_level: F32? = none, to_ratio = F32(0), leader_change = F32(0)
  if track.leader is some(leader) and tracks.all[leader.index].last_scan == tracks.scan {
    ahead = tracks.all[leader.index].trend
    leader_class = 1 + Int(leader.ratio < 0.0)
    leader_level = ahead.level
    to_ratio = ahead.level + leader.ratio - trend.level
    leader_change = ahead.changes[0]
  }

  age = min(u64(track.sightings).bit_width(), ages) - 1
  strength_class = u64(track.peak.strength).bit_width() / 2
  kind = (strength_class * ages + age) * leader_classes + leader_class
  habits = @habits[kind]
  spread = habits.usual_error.spread(trend.roughness)
  clues = [
    trend.changes[0],
    trend.changes[1],
    trend.changes[2] + trend.changes[3],
    (trend.mean_level - trend.level) / 4.0,
    spread,
    @drift,
    to_ratio,
    leader_change,
  ]

  change = dot(habits.weights, clues)
  latest = F32(track.peak.strength) + 1.0
  growth = latest * (power_of_two(change) - 1.0)
  guess = Guess {
    value: moved(track.peak.strength, growth),
    spread: (latest + growth) * ln_2 * spread,
  }

  Forecast { guess, kind, clues, change, spread, leader_level }
}

const learning_rate: F32 = 0.01

pub inline fn Forecaster.learn(edit self, edit track: Track, forecast: Forecast, strength: Whole) {
  level = level_of(strength)
  error = level - track.trend.level - forecast.change
  track.trend.move_to(level)
  if forecast.leader_level is some(leader_level) and edit track.leader is some(leader) {
    leader.ratio += (level - leader_level - leader.ratio) / 4.0
  }

  edit habits = @habits[forecast.kind]
  habits.usual_error.learn(edit track.trend.roughness, error)

  // A peak that's far off, such as a stray that took the track, mustn't undo what's been learned.
  tame_error = limited(error, 2.0 * forecast.spread)
  step = learning_rate * tame_error / dot(forecast.clues, forecast.clues)
  for k in 0..clue_count { habits.weights[k] += step * forecast.clues[k] }
  @drift += (tame_error - @drift) / 16.0
}

inline fn limited(number: F32, limit: F32) -> F32 {
  if number > limit { limit } else if number > -limit { number } else { -limit }
}

inline fn dot(a: [F32; clue_count], b: [F32; clue_count]) -> F32 {
  var products = [F32(0); clue_count]
  for k in 0..clue_count { products[k] = a[k] * b[k] }
  total(products)
}

inline fn total(row: [F32; 8]) -> F32 {
  var sums = [F32(0); 4]
  for k in 0..4 { sums[k] = row[k] + row[k + 4] }
  (sums[0] + sums[2]) + (sums[1] + sums[3])
}

// Returns log2(strength + 1), to about five decimal places. The float is split into a power of two
// and a factor between √½ and √2, whose logarithm is the start of the series for 2 atanh.
inline fn level_of(strength: Whole) -> F32 {
  bits = Int((F32(strength) + 1.0).bits())
  exponent = (bits - Int(F32(0.70710678).bits())) >> 23
  factor = F32.from_bits(u32(bits - (exponent << 23)))
  s = (factor - 1.0) / (factor + 1.0)
  F32(exponent) + s * (2.0 / ln_2 + s * s * (2.0 / 3.0 / ln_2 + s * s * (2.0 / 5.0 / ln_2)))
}

// Returns 2^change to about four digits, by Taylor's series. It's exact at 0, so a strength that
// holds still is guessed exactly. No strength can change by more than 2^63.
inline fn power_of_two(change: F32) -> F32 {
  exponent = limited(change, 63.0)
  whole = exponent.round_half_even()
  x = (exponent - whole) * ln_2
  scale = F32.from_bits(u32(whole.to_int_clamped(-63, 63) + 127) << 23)
  scale * ((1.0 + x) + x * x * (0.5 + x * (1.0 / 6.0) + x * x * (1.0 / 24.0)))
}
