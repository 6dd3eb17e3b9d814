// Predicts each track's next strength, for sixteen tracks at a time.
//
// A substance rises and fades by factors, so a change is the logarithm of a ratio. A track's next
// change is forecast as a weighted sum of a few clues, whose weights are learned from a sample of
// the run. A companion's forecast is then pulled toward a multiple of its leader's strength.
//
// Both ends have to guess alike, to the last bit. So floats are only put through operations whose
// results IEEE 754 fixes, and never through a library's log or exp. A bad guess only costs bits.
import masks { Lane16 }
import ./odds { Context }
import ./scans { Whole }
import ./tracks { Slot }

type Lanes = [F32; 16]

// The tracks of sixteen slots. A strength is held as an amount, which is 1 more so that it has a
// logarithm.
data Row {
  // These are set for each scan. `now` is 0 until the track's peak has been coded, and `lead` is
  // what its leader's `now` was then. `spread` is the expected error, as a part of `own`.
  own: Lanes = [1.0; 16],
  spread: Lanes = [1.0; 16],
  plan: [u32; 16] = [0; 16],
  now: Lanes = [0.0; 16],
  lead: Lanes = [0.0; 16],

  // `ratio` is the track's amount over its leader's, or 0 if it has none. `trust` is how far to
  // move from its own forecast to the leader's. Each weight is the evidence for what's above it.
  leader: [Slot; 16] = [0; 16],
  ratio: Lanes = [0.0; 16],
  ratio_weight: Lanes = [1.0; 16],
  trust: Lanes = [0.0; 16],
  trust_weight: Lanes = [1.0; 16],

  // The slopes are running means of the changes. `roughness` is how far off the track's guesses
  // are, as a multiple of the usual error. `sightings` is 0 for a track that this scan starts.
  latest: Lanes = [1.0; 16],
  change: Lanes = [0.0; 16],
  earlier_change: Lanes = [0.0; 16],
  quick_slope: Lanes = [0.0; 16],
  slow_slope: Lanes = [0.0; 16],
  roughness: Lanes = [1.0; 16],
  sightings: [u32; 16] = [0; 16],
}

const clue_count = 5

// How tracks behave. `weights` go by a track's kind, and the usual errors by its strength's class,
// first for tracks that go their own way and then for those that trust a leader.
data Habits {
  weights: [Lanes; clue_count] = [[-0.3; 16], [0.0; 16], [0.9; 16], [0.4; 16], [0.0; 16]],
  usual_errors: [Lanes; 2] = [[0.2; 16], [0.1; 16]],
  paces: [Lanes; 2] = [[0.25; 16]; 2],
}

pub type Forecaster { rows: List<Row> = [], habits: Habits = Habits {} }

pub fn Forecaster.new() -> Forecaster { Forecaster {} }

pub fn Forecaster.make_room(edit self, slot_count: Size) {
  @rows.grow_to(slot_count.ceil_div(16), Row {})
}

pub fn Forecaster.row_count(self) -> Size { @rows.size }

pub inline fn row_of(slot: Slot) -> u32 { slot >> 4 }
inline fn lane_of(slot: Slot) -> Lane16 { Int(slot & 15) }

// How to code a strength's error: in steps of 2^`step_bits`, in a context below `plan_contexts`.
// `wants_leader` is whether the track should look for a leader after this scan.
pub data Plan { context: Context, step_bits: Int where 0 <= it < 64, wants_leader: Bool }

pub const plan_contexts = 32

// Makes a forecast for each track in these rows.
pub simd fn Forecaster.forecast(edit self, rows: [u32]) {
  habits = @habits
  for index in rows {
    edit row = @rows[index]
    for k in 0..16 {
      (class, count) = (class_of(row.latest[k]), row.sightings[k])
      kind = kind_of(class, count)
      usual = habits.usual_errors[0][class]
      var change = habits.weights[4][kind] * usual
      change = habits.weights[3][kind].mul_add(row.slow_slope[k], change)
      change = habits.weights[2][kind].mul_add(row.quick_slope[k], change)
      change = habits.weights[1][kind].mul_add(row.earlier_change[k], change)
      change = habits.weights[0][kind].mul_add(row.change[k], change)
      own = row.latest[k] * power_of_two(change)
      is_led = row.trust[k] > 0.5
      spread = row.roughness[k] * if is_led { habits.usual_errors[1][class] } else { usual }
      row.own[k] = own
      row.spread[k] = spread
      row.plan[k] = packed_plan(own * spread, count, is_led)
    }
  }
}

// Spreads are graded four to an octave, from 1/8 up. Above 2 the steps grow with the spread, so the
// same contexts serve all octaves. A track looks for a leader at its second peak, and then now and
// again until it has one that it trusts.
inline fn packed_plan(spread: F32, sightings: u32, is_led: Bool) -> u32 {
  lowest = F32(0.125).bits() >> 21
  grade = min(max(spread.bits() >> 21, lowest) -% lowest, 255)
  group = if sightings < 3 { sightings +% 1 } else { u32(is_led) }
  steps = if grade < 16 {
    grade
  } else {
    ((grade / 4 -% 3) <<% 8) | (16 + 4 * (group & 3) + grade % 4)
  }

  wants_leader = (sightings == 1) | ((sightings % 16 == 7) & (not is_led))
  steps | (u32(wants_leader) << 16)
}

// Calls `code` with a guess at a continued track's strength, and records the strength it returns.
// A leader only helps if it's been coded already.
pub inline fn Forecaster.code<E>(edit self, slot: Slot, code: fn(Whole, Plan) -> Whole fails E) {
  k = lane_of(slot)
  leader = @rows[row_of(slot)].leader[k]
  lead = @rows[row_of(leader)].now[lane_of(leader)]
  edit row = @rows[row_of(slot)]
  row.lead[k] = lead
  plan = row.plan[k]
  strength = code((row.guess(k) - 0.5).to_int_clamped(0, 1 << 62), Plan {
    context: Int(plan & 63),
    step_bits: Int((plan >> 8) & 63),
    wants_leader: (plan >> 16) & 1 == 1,
  })

  row.now[k] = F32(strength) + 1.0
}

inline fn Row.guess(self, k: Lane16) -> F32 {
  pull = @trust[k] * at_most(@lead[k], 1.0)
  pull.mul_add(@ratio[k].mul_add(@lead[k], -@own[k]), @own[k])
}

// Starts a track. Call this after the continued ones have been coded, since one of them may still
// name the slot's last track as its leader.
pub inline fn Forecaster.start(edit self, slot: Slot, strength: Whole) {
  edit row = @rows[row_of(slot)]
  row.now[lane_of(slot)] = F32(strength) + 1.0
  row.sightings[lane_of(slot)] = 0
}

// Keeps running means above the subnormal floats, which are very slow.
const tiny: F32 = 1e-9

// Returns how much more than expected a guess was off. A wild one counts as six spreads.
inline fn Row.surprise(self, k: Lane16) -> F32 {
  at_most((@now[k] - @guess(k)).abs() / (@own[k] * @spread[k]), 6.0) - 1.0
}

// Learns the habits of all tracks from one that's just been coded, by normalized least mean
// squares.
pub inline fn Forecaster.study(edit self, slot: Slot, pace: F32) {
  (row, k) = (@rows[row_of(slot)], lane_of(slot))
  (class, led) = (class_of(row.latest[k]), Int(row.trust[k] > 0.5))
  usual = @habits.usual_errors[0][class]
  clues = [row.change[k], row.earlier_change[k], row.quick_slope[k], row.slow_slope[k], usual]
  kind = kind_of(class, row.sightings[k])

  // The weights may have moved since the forecast, so the miss is measured with the present ones.
  var size = usual * usual, miss = log_2(row.now[k] / row.latest[k])
  for j, clue in clues {
    size = clue.mul_add(clue, size)
    miss = clue.mul_add(-@habits.weights[j][kind], miss)
  }

  // A peak that's far off, such as a stray that took the track, mustn't undo what's been learned.
  step = pace * limited(miss, 4.0 * usual) / size
  for j in 0..clue_count { @habits.weights[j][kind] += step * clues[j] }

  error = (row.now[k] - row.guess(k)).abs() / (row.own[k] * row.roughness[k])
  edit usual_error = @habits.usual_errors[led][class]
  edit usual_pace = @habits.paces[led][class]
  usual_error += (at_most(error, 6.0 * usual_error) + tiny - usual_error) * usual_pace
  usual_error = at_most(usual_error, 1e3)
  usual_pace += (1.0 / 128.0 - usual_pace) / 16.0
}

// Brings the tracks in these rows up to date with the strengths that were recorded.
pub simd fn Forecaster.learn(edit self, rows: [u32]) {
  usual_errors = @habits.usual_errors[0]
  for index in rows {
    edit row = @rows[index]
    for k in 0..16 {
      (now, own, lead, ratio) = (row.now[k], row.own[k], row.lead[k], row.ratio[k])
      event = Event { is_present: now > 0.0, is_new: row.sightings[k] == 0 }
      roughness = row.roughness[k] * row.surprise(k).mul_add(0.06, 1.0)
      row.roughness[k] = event.pick(row.roughness[k], 1.3, roughness.mul_add(0.94, 0.06))

      // Trust is a regression of the track's own error on the one that its leader foretold, in
      // which no peak counts for too much. A track whose leader was absent lets go of it.
      (foretold, error) = (ratio.mul_add(lead, -own), now - own)
      noise = own * usual_errors[class_of(row.latest[k])]
      weighted = foretold / (0.1 * foretold).mul_add(foretold, noise * noise)
      trust_weight = weighted.mul_add(foretold, row.trust_weight[k].mul_add(0.85, tiny))
      trust = row.trust[k] + weighted * row.trust[k].mul_add(-foretold, error) / trust_weight
      ratio_weight = row.ratio_weight[k].mul_add(0.9, lead + tiny)
      new_ratio = ratio + ratio.mul_add(-lead, now) / ratio_weight
      is_led = (ratio > 0.0) & (lead > 0.0)
      row.trust[k] = event.pick(
        row.trust[k],
        0.0,
        if is_led { at_most(at_least(trust, tiny), 1.0) } else { 0.0 },
      )
      row.ratio[k] = event.pick(ratio, 0.0, if is_led { new_ratio } else { 0.0 })
      row.trust_weight[k] = if event.is_present { trust_weight } else { row.trust_weight[k] }
      row.ratio_weight[k] = if event.is_present { ratio_weight } else { row.ratio_weight[k] }

      change = log_2(now / row.latest[k]) + tiny * tiny
      (quick, slow) = (row.quick_slope[k], row.slow_slope[k])
      row.quick_slope[k] = event.pick(quick, 0.0, (change - quick).mul_add(0.3, quick))
      row.slow_slope[k] = event.pick(slow, 0.0, (change - slow).mul_add(0.12, slow))
      row.earlier_change[k] = event.pick(row.earlier_change[k], 0.0, row.change[k])
      row.change[k] = event.pick(row.change[k], 0.0, change)
      row.latest[k] = if event.is_present { now } else { row.latest[k] }

      // An old track's count goes round a loop, since only its last four bits matter.
      count = row.sightings[k] +% u32(event.is_present)
      row.sightings[k] = if count == 32 { 16 } else { count }
      row.now[k] = 0.0
    }
  }
}

data Event { is_present: Bool, is_new: Bool }

inline fn Event.pick(self, if_absent: F32, if_new: F32, if_continued: F32) -> F32 {
  if_present = if @is_new { if_new } else { if_continued }
  if @is_present { if_present } else { if_absent }
}

pub inline fn Forecaster.sightings(self, slot: Slot) -> u32 {
  @rows[row_of(slot)].sightings[lane_of(slot)]
}

// Returns how much the ratio of two tracks has moved of late, as a part of how much the first has
// moved. That's 0 for a steady ratio, and about 1 or more if the other track is no help.
pub inline fn Forecaster.wobble(self, slot: Slot, other: Slot) -> F32 {
  (row, k) = (@rows[row_of(slot)], lane_of(slot))
  (other_row, j) = (@rows[row_of(other)], lane_of(other))
  apart = (row.change[k] - other_row.change[j]).abs()
    + (row.earlier_change[k] - other_row.earlier_change[j]).abs()
    + 2.0 * (row.quick_slope[k] - other_row.quick_slope[j]).abs()
  moved = row.change[k].abs() + row.earlier_change[k].abs() + 2.0 * row.quick_slope[k].abs()
  (apart + 1e-3) / (moved + 1e-3)
}

// Makes a track the companion of another, unless it is already. Their ratio starts as that of their
// last two peaks.
pub inline fn Forecaster.follow(edit self, slot: Slot, leader: Slot) {
  leader_weight = @rows[row_of(leader)].last_two(lane_of(leader))
  edit row = @rows[row_of(slot)]
  k = lane_of(slot)
  if row.leader[k] == leader and row.ratio[k] > 0.0 { return }
  row.leader[k] = leader
  row.ratio[k] = row.last_two(k) / leader_weight
  row.ratio_weight[k] = leader_weight
  row.trust[k] = 1.0
  row.trust_weight[k] = 1.0
}

inline fn Row.last_two(self, k: Lane16) -> F32 { @latest[k] * (1.0 + power_of_two(-@change[k])) }

// A class is a little over an octave wide, and the first ends at about 36.
inline fn class_of(amount: F32) -> Lane16 {
  lowest = F32(16).bits() >> 20
  Int(min(((max(amount.bits() >> 20, lowest) -% lowest) *% 27) >> 8, 15))
}

// Young tracks have few clues, and faint ones have noisy clues.
inline fn kind_of(class: Lane16, sightings: u32) -> Lane16 {
  pair = u32(class) / 2
  kind = if sightings < 3 {
    sightings / 2
  } else if sightings < 6 {
    2 + u32(pair > 1)
  } else if sightings < 12 {
    4 + min(pair, 3)
  } else {
    8 + pair
  }

  Int(kind & 15)
}

// These give the limit for a NaN.
inline fn at_most(number: F32, limit: F32) -> F32 {
  if number < limit { number } else { limit }
}

inline fn at_least(number: F32, limit: F32) -> F32 {
  if number > limit { number } else { limit }
}

inline fn limited(number: F32, limit: F32) -> F32 { at_most(at_least(number, -limit), limit) }

// Returns a logarithm to about five decimal places. The float is split into a power of two and a
// factor between √½ and √2, whose logarithm is a fitted polynomial.
inline fn log_2(number: F32) -> F32 {
  bits = i32.wrap(number.bits())
  exponent = (bits -% i32(F32(0.70710678).bits())) >> 23
  t = F32.from_bits(u32.wrap(bits -% (exponent <<% 23))) - 1.0
  series = t.mul_add(0.242394, -0.392467).mul_add(t, 0.488227).mul_add(t, -0.720401)
  series.mul_add(t, 1.442522).mul_add(t, F32(exponent))
}

// Returns 2^change to about four digits, by Taylor's series. It's exact at 0, so a strength that
// holds still is guessed exactly.
inline fn power_of_two(change: F32) -> F32 {
  exponent = limited(change, 30.0)
  whole = exponent.round_half_even()
  x = exponent - whole
  scale = F32.from_bits(u32(whole.to_int_clamped(-30, 30) + 127) << 23)
  scale * x.mul_add(0.009618, 0.055504).mul_add(x, 0.240227).mul_add(x, 0.693147).mul_add(x, 1.0)
}
