// Predicts each track's next strength, for sixteen tracks at a time.
//
// A substance rises and fades by factors, so a change is the logarithm of a ratio. A track's next
// change is forecast as a weighted sum of a few clues, whose weights are learned from a sample of
// the run. A companion's forecast is then pulled toward a multiple of its leader's strength.
//
// Both ends have to guess alike, to the last bit. So floats are only put through operations whose
// results IEEE 754 fixes, and never through a library's log or exp. A bad guess only costs bits.
import masks { Lane16 }
import ./entropy { Token, blank, filled, max_raw_bits, raw_count, raw_in, symbol_in }
import ./numbers { far_symbol }
import ./scans { Whole }
import ./tracks { Slot, no_slot }

type Lanes = [F32; 16]

// The tracks of sixteen slots. A strength is held as an amount, which is 1 more so that it has a
// logarithm.
data Row {
  // These are set for each scan. `own` is the forecast from the track's own past, and `spread` is
  // the expected error. `lead` is the leader's amount, or 0 if that's absent or is led itself.
  own: Lanes = [1.0; 16],
  spread: Lanes = [1.0; 16],
  lead: Lanes = [0.0; 16],

  // `ratio` is the track's amount over its leader's, or 0 if it has none. `trust` is how far to
  // move from its own forecast to the leader's. Each weight is the evidence for what's above it.
  leader: [Slot; 16] = [no_slot; 16],
  ratio: Lanes = [0.0; 16],
  ratio_weight: Lanes = [1.0; 16],
  trust: Lanes = [0.0; 16],
  trust_weight: Lanes = [1.0; 16],

  // The slopes are running means of the changes. `roughness` is how far off the track's guesses
  // are, as a multiple of the usual error.
  latest: Lanes = [1.0; 16],
  change: Lanes = [0.0; 16],
  earlier_change: Lanes = [0.0; 16],
  quick_slope: Lanes = [0.0; 16],
  slow_slope: Lanes = [0.0; 16],
  roughness: Lanes = [1.0; 16],
  sightings: [u32; 16] = [1; 16],
}

// A track with less trust than this isn't led, and so can lead others. One with more than the
// second figure has a companion's smaller errors.
const least_trust: F32 = 0.25
const firm_trust: F32 = 0.5

const clue_count = 5

// How tracks behave. `weights` go by a track's kind, and the usual errors by its strength's class,
// first for tracks that go their own way and then for those that trust a leader.
data Habits {
  weights: [Lanes; clue_count] = [[-0.3; 16], [0.0; 16], [0.9; 16], [0.4; 16], [0.0; 16]],
  usual_errors: [Lanes; 2] = [[0.2; 16], [0.1; 16]],
  paces: [Lanes; 2] = [[0.25; 16]; 2],
}

// Each list but `rows` has an item for each slot, and is set for each scan. An amount is 0 if its
// track is absent, and `leads` has only those of the tracks that aren't led.
pub type Forecaster {
  rows: List<Row> = [],
  habits: Habits = Habits {},
  pub tokens: List<Token> = [],
  pub amounts: List<F32> = [],
  leads: List<F32> = [],
}

pub fn Forecaster.new() -> Forecaster { Forecaster {} }

pub fn Forecaster.make_room(edit self, slot_count: Size) {
  @rows.grow_to(slot_count.ceil_div(16), Row {})
  @tokens.grow_to(16 * @rows.size, 0)
  @amounts.grow_to(16 * @rows.size, 0.0)
  @leads.grow_to(16 * @rows.size, 0.0)
}

pub fn Forecaster.row_count(self) -> Size { @rows.size }

pub inline fn row_of(slot: Slot) -> u32 { slot >> 4 }
inline fn lane_of(slot: Slot) -> Lane16 { Int(slot & 15) }

pub inline fn amount_of(strength: Whole) -> F32 { F32(strength) + 1.0 }

// A float holds every whole amount up to this. Vector code deals with those, and any other is far.
const exact_limit = 1 << 24

// Returns the strength of an amount that isn't far.
pub inline fn strength_of(amount: F32) -> Whole { amount.to_int_clamped(1, exact_limit) - 1 }

// Sets a track up from its first peak.
pub inline fn Forecaster.start(edit self, slot: Slot, strength: Whole) {
  edit row = @rows[row_of(slot)]
  k = lane_of(slot)
  (row.ratio[k], row.trust[k], row.sightings[k]) = (0.0, 0.0, 1)
  (row.latest[k], row.roughness[k]) = (amount_of(strength), 1.3)
  (row.change[k], row.earlier_change[k]) = (0.0, 0.0)
  (row.quick_slope[k], row.slow_slope[k]) = (0.0, 0.0)
}

// Makes a forecast for each track in these rows. That leaves it absent, and its token blank but for
// a far symbol.
pub simd fn Forecaster.forecast(edit self, rows: [u32]) {
  habits = @habits
  for index in rows {
    edit row = @rows[index]
    edit tokens = @tokens[16 * Int(index)..16 * Int(index) + 16]
    edit amounts = @amounts[16 * Int(index)..16 * Int(index) + 16]
    for k in 0..16 {
      (class, count) = (class_of(row.latest[k]), row.sightings[k])
      kind = kind_of(class, count)
      usual = habits.usual_errors[0][class]
      var change = habits.weights[4][kind] * usual
      change = habits.weights[3][kind].mul_add(row.slow_slope[k], change)
      change = habits.weights[2][kind].mul_add(row.quick_slope[k], change)
      change = habits.weights[1][kind].mul_add(row.earlier_change[k], change)
      change = habits.weights[0][kind].mul_add(row.change[k], change)
      own = row.latest[k] * power_of_two(change)
      usual_error = if row.trust[k] > firm_trust { habits.usual_errors[1][class] } else { usual }
      row.own[k] = own
      row.spread[k] = own * (row.roughness[k] * usual_error)
      tokens[k] = row.far_token(k)
      amounts[k] = 0.0
    }
  }
}

// How to code a strength's error: in steps of 2^`bits`. A wide one is always far, since it's likely
// to be too large for a token.
pub data Plan { context: u32, bits: u32, is_wide: Bool }

pub const plan_contexts = 33
const wide_blank = blank(plan_contexts - 1, 0)

// Spreads are graded four to an octave, from 1/8 up. Above 2 the steps grow with the spread, so the
// same contexts serve all octaves.
inline fn Row.plan(self, k: Lane16) -> Plan {
  lowest = F32(0.125).bits() >> 21
  grade = min(max(@spread[k].bits() >> 21, lowest) -% lowest, 255)
  group = if @sightings[k] < 3 { @sightings[k] +% 1 } else { u32(@trust[k] > firm_trust) }
  bits = max(grade / 4, 3) - 3
  Plan {
    context: if grade < 16 { grade } else { 16 + 4 * (group & 3) + grade % 4 },
    bits,
    is_wide: (bits > max_raw_bits) | (@own[k] > F32(exact_limit / 2)),
  }
}

inline fn Row.far_token(self, k: Lane16) -> Token {
  claim is_blank_and_far(result)

  plan = @plan(k)
  far_symbol | if plan.is_wide { wide_blank } else { blank(plan.context, plan.bits) }
}

spec fn is_blank_and_far(token: Token) -> Bool {
  symbol_in(token) == far_symbol and raw_count(token) <= max_raw_bits and raw_in(token) == 0
}

pub inline fn Forecaster.plan(self, slot: Slot) -> Plan { @rows[row_of(slot)].plan(lane_of(slot)) }

// A companion's guess is only right once `lead` has been set.
inline fn Row.guess(self, k: Lane16) -> F32 {
  led = @trust[k].mul_add(@ratio[k].mul_add(@lead[k], -@own[k]), @own[k])
  if (@trust[k] >= least_trust) & (@lead[k] > 0.0) { led } else { @own[k] }
}

inline fn rounded(amount: F32) -> i32 { i32((amount + 0.5).to_int_clamped(1, exact_limit)) }

// Returns the guess at a strength that's far.
pub inline fn Forecaster.far_guess(self, slot: Slot) -> Whole {
  (@rows[row_of(slot)].guess(lane_of(slot)) - 0.5).to_int_clamped(0, 1 << 62)
}

inline fn Row.find_leads(edit self, leads: [F32]) {
  for k in 0..16 { @lead[k] = leads[@leader[k]] }
}

// Once the amounts have been set, this fills the tokens of those that aren't far with their errors.
pub simd fn Forecaster.amounts_to_tokens(edit self, rows: [u32]) {
  for index in rows {
    (row, amounts) = (@rows[index], @amounts[16 * Int(index)..16 * Int(index) + 16])
    edit leads = @leads[16 * Int(index)..16 * Int(index) + 16]
    for k in 0..16 {
      leads[k] = if row.trust[k] < least_trust { amounts[k] } else { 0.0 }
    }
  }

  for index in rows {
    edit row = @rows[index]
    row.find_leads(@leads)
    amounts = @amounts[16 * Int(index)..16 * Int(index) + 16]
    edit tokens = @tokens[16 * Int(index)..16 * Int(index) + 16]
    for k in 0..16 { tokens[k] = with_amount(tokens[k], amounts[k], row.guess(k)) }
  }
}

inline fn with_amount(token: Token, amount: F32, guess: F32) -> Token {
  // Unless it's left far, the token gives back the amount as a whole number, however bad the guess.
  claim if is_blank_and_far(token) and result != token {
    symbol_in(result) != far_symbol
      and amount < F32(exact_limit)
      and rounded(guess) + error_in(result) == amount.to_int_clamped(0, exact_limit)
  }

  error = i32(amount.to_int_clamped(0, exact_limit)) - rounded(guess)
  with_error(token, error, amount < F32(exact_limit))
}

// The errors 0, -1, 1, -2, 2… have the codes 0, 1, 2, 3, 4…
inline fn with_error(token: Token, error: i32, is_exact: Bool) -> Token {
  claim if is_blank_and_far(token) and result != token {
    is_exact and symbol_in(result) != far_symbol and error_in(result) == error
  }

  code = u32.wrap((error <<% 1) ^ (error >> 31))
  unfilled = token ^ far_symbol
  symbol = code >> raw_count(unfilled)
  is_near = (symbol < far_symbol) & is_exact & (unfilled != wide_blank)
  proof code_is_split(code, raw_count(unfilled))
  prove if is_blank_and_far(token) {
    symbol_in(unfilled) == 0 and raw_in(unfilled) == 0 and raw_count(unfilled) <= max_raw_bits
  }

  prove (i32.wrap(code) >> 1) ^ (0 -% (i32.wrap(code) & 1)) == error or code >= 1 << 31
  if is_near { filled(unfilled, symbol, code) } else { token }
}

proof fn code_is_split(code: u32, count: Int) {
  require 0 <= count < 32
  claim ((code >> count) <<% count) | (code & ((u32(1) << count) - 1)) == code
}

// A strength that isn't left far comes back from its token. The prover can't show that floats hold
// the strengths below the limit, so a test tries every one of them.
pub proof fn near_strength_comes_back(token: Token, strength: Whole, guess: F32) {
  require is_blank_and_far(token), strength + 1 >= exact_limit or is_held_exactly(strength)

  spec sent = with_amount(token, amount_of(strength), guess)
  claim sent == token or strength_of(amount_in(sent, guess)) == strength

  prove if amount_of(strength) < F32(exact_limit) { strength + 1 < exact_limit }
}

fn is_held_exactly(strength: Whole) -> Bool {
  require strength < exact_limit - 1

  amount_of(strength).to_int_clamped(0, exact_limit) == strength + 1
    and strength_of(F32(i32(strength + 1))) == strength
}

// Undoing that takes two passes. This one is for the tracks that aren't led, and then `set_lead`
// has to be called for the far ones.
pub simd fn Forecaster.tokens_to_leads(edit self, rows: [u32]) {
  for index in rows {
    (row, tokens) = (@rows[index], @tokens[16 * Int(index)..16 * Int(index) + 16])
    edit leads = @leads[16 * Int(index)..16 * Int(index) + 16]
    for k in 0..16 {
      amount = amount_in(tokens[k], row.own[k])
      leads[k] = if row.trust[k] < least_trust { amount } else { 0.0 }
    }
  }
}

pub inline fn Forecaster.is_led(self, slot: Slot) -> Bool {
  not (@rows[row_of(slot)].trust[lane_of(slot)] < least_trust)
}

pub inline fn Forecaster.set_lead(edit self, slot: Slot, strength: Whole) {
  @leads[slot] = amount_of(strength)
}

// This one sets all the amounts that aren't far.
pub simd fn Forecaster.tokens_to_amounts(edit self, rows: [u32]) {
  for index in rows {
    edit row = @rows[index]
    row.find_leads(@leads)
    tokens = @tokens[16 * Int(index)..16 * Int(index) + 16]
    edit amounts = @amounts[16 * Int(index)..16 * Int(index) + 16]
    for k in 0..16 { amounts[k] = amount_in(tokens[k], row.guess(k)) }
  }
}

inline fn amount_in(token: Token, guess: F32) -> F32 {
  amount = F32(rounded(guess) +% error_in(token))
  if symbol_in(token) == far_symbol { 0.0 } else { amount }
}

// A token's code has at most 21 bits, so nothing wraps.
inline fn error_in(token: Token) -> i32 {
  code = i32.wrap((symbol_in(token) <<% raw_count(token)) | raw_in(token))
  (code >> 1) ^ (0 -% (code & 1))
}

// Keeps running means above the subnormal floats, which are very slow.
const tiny: F32 = 1e-9

// Learns the habits of all tracks from one that's just been coded, by normalized least mean
// squares.
pub inline fn Forecaster.study(edit self, slot: Slot, pace: F32) {
  (row, k) = (@rows[row_of(slot)], lane_of(slot))
  now = @amounts[slot]
  (class, led) = (class_of(row.latest[k]), Int(row.trust[k] > firm_trust))
  usual = @habits.usual_errors[0][class]
  clues = [row.change[k], row.earlier_change[k], row.quick_slope[k], row.slow_slope[k], usual]
  kind = kind_of(class, row.sightings[k])

  // The weights may have moved since the forecast, so the miss is measured with the present ones.
  var size = usual * usual, miss = log_2(now / row.latest[k])
  for j, clue in clues {
    size = clue.mul_add(clue, size)
    miss = clue.mul_add(-@habits.weights[j][kind], miss)
  }

  // A peak that's far off, such as a stray that took the track, mustn't undo what's been learned.
  step = pace * limited(miss, 4.0 * usual) / size
  for j in 0..clue_count { @habits.weights[j][kind] += step * clues[j] }

  error = (now - row.guess(k)).abs() / (row.own[k] * row.roughness[k])
  edit usual_error = @habits.usual_errors[led][class]
  edit usual_pace = @habits.paces[led][class]
  usual_error += (at_most(error, 6.0 * usual_error) + tiny - usual_error) * usual_pace
  usual_error = at_most(usual_error, 1e3)
  usual_pace += (1.0 / 128.0 - usual_pace) / 16.0
}

// Brings the tracks in these rows up to date with their amounts.
pub simd fn Forecaster.learn(edit self, rows: [u32]) {
  usual_errors = @habits.usual_errors[0]
  for index in rows {
    edit row = @rows[index]
    amounts = @amounts[16 * Int(index)..16 * Int(index) + 16]
    for k in 0..16 {
      (now, own, lead, ratio) = (amounts[k], row.own[k], row.lead[k], row.ratio[k])
      is_present = now > 0.0

      // A wild guess counts as six spreads.
      surprise = at_most((now - row.guess(k)).abs() / row.spread[k], 6.0)
      roughness = row.roughness[k].mul_add(surprise.mul_add(0.0564, 0.8836), 0.06)
      update(edit row.roughness[k], is_present, roughness)

      // Trust is a regression of the track's own error on the one that its leader foretold, in
      // which no peak counts for too much. A track whose leader gave no lead lets go of it.
      (foretold, error) = (ratio.mul_add(lead, -own), now - own)
      noise = own * usual_errors[class_of(row.latest[k])]
      weighted = foretold / (0.1 * foretold).mul_add(foretold, noise * noise)
      trust_weight = weighted.mul_add(foretold, row.trust_weight[k].mul_add(0.85, tiny))
      trust = row.trust[k] + weighted * row.trust[k].mul_add(-foretold, error) / trust_weight
      ratio_weight = row.ratio_weight[k].mul_add(0.9, lead + tiny)
      new_ratio = ratio + ratio.mul_add(-lead, now) / ratio_weight
      has_lead = (ratio > 0.0) & (lead > 0.0)
      new_trust = if has_lead { at_most(at_least(trust, tiny), 1.0) } else { 0.0 }
      update(edit row.trust[k], is_present, new_trust)
      update(edit row.trust_weight[k], is_present, trust_weight)
      update(edit row.ratio[k], is_present, if has_lead { new_ratio } else { 0.0 })
      update(edit row.ratio_weight[k], is_present, ratio_weight)

      change = log_2(now / row.latest[k]) + tiny * tiny
      (quick, slow) = (row.quick_slope[k], row.slow_slope[k])
      update(edit row.quick_slope[k], is_present, (change - quick).mul_add(0.3, quick))
      update(edit row.slow_slope[k], is_present, (change - slow).mul_add(0.12, slow))
      update(edit row.earlier_change[k], is_present, row.change[k])
      update(edit row.change[k], is_present, change)
      update(edit row.latest[k], is_present, now)
      row.sightings[k] = min(row.sightings[k] +% u32(is_present), 16)
    }
  }
}

inline fn update(edit value: F32, is_present: Bool, new_value: F32) {
  value = if is_present { new_value } else { value }
}

pub inline fn Forecaster.latest(self, slot: Slot) -> F32 {
  @rows[row_of(slot)].latest[lane_of(slot)]
}

pub inline fn Forecaster.has_firm_leader(self, slot: Slot) -> Bool {
  @rows[row_of(slot)].trust[lane_of(slot)] > firm_trust
}

// Returns a track's leader, or the track itself if it isn't led.
pub inline fn Forecaster.head_of(self, slot: Slot) -> Slot {
  leader = @rows[row_of(slot)].leader[lane_of(slot)]
  if @is_led(slot) { leader } else { slot }
}

pub inline fn Forecaster.sightings(self, slot: Slot) -> u32 {
  @rows[row_of(slot)].sightings[lane_of(slot)]
}

// Returns how much the ratio of two tracks has moved of late, as a part of how much the first has
// moved. That's 0 for a steady ratio, and about 1 or more if the other track is no help.
pub inline fn Forecaster.wobble(self, slot: Slot, other: Slot) -> F32 {
  (row, k) = (@rows[row_of(slot)], lane_of(slot))
  (other_row, j) = (@rows[row_of(other)], lane_of(other))
  apart = (row.change[k] - other_row.change[j]).abs()
    + (row.earlier_change[k] - other_row.earlier_change[j]).abs()
    + 2.0 * (row.quick_slope[k] - other_row.quick_slope[j]).abs()
  moved = row.change[k].abs() + row.earlier_change[k].abs() + 2.0 * row.quick_slope[k].abs()
  (apart + 1e-3) / (moved + 1e-3)
}

// Makes a track the companion of another, unless it is already. Their ratio starts as that of their
// last two peaks.
pub inline fn Forecaster.follow(edit self, slot: Slot, leader: Slot) {
  leader_weight = @rows[row_of(leader)].last_two(lane_of(leader))
  edit row = @rows[row_of(slot)]
  k = lane_of(slot)
  if row.leader[k] == leader and row.ratio[k] > 0.0 { return }
  row.leader[k] = leader
  row.ratio[k] = row.last_two(k) / leader_weight
  row.ratio_weight[k] = leader_weight
  row.trust[k] = 1.0
  row.trust_weight[k] = 1.0
}

inline fn Row.last_two(self, k: Lane16) -> F32 { @latest[k] * (1.0 + power_of_two(-@change[k])) }

// A class is a little over an octave wide, and the first ends at about 36.
inline fn class_of(amount: F32) -> Lane16 {
  lowest = F32(16).bits() >> 20
  Int(min(((max(amount.bits() >> 20, lowest) -% lowest) *% 27) >> 8, 15))
}

// Young tracks have few clues, and faint ones have noisy clues.
inline fn kind_of(class: Lane16, sightings: u32) -> Lane16 {
  pair = u32(class) / 2
  kind = if sightings < 3 {
    sightings / 2
  } else if sightings < 6 {
    2 + u32(pair > 1)
  } else if sightings < 12 {
    4 + min(pair, 3)
  } else {
    8 + pair
  }

  Int(kind & 15)
}

// These give the limit for a NaN.
inline fn at_most(number: F32, limit: F32) -> F32 {
  if number < limit { number } else { limit }
}

inline fn at_least(number: F32, limit: F32) -> F32 {
  if number > limit { number } else { limit }
}

inline fn limited(number: F32, limit: F32) -> F32 { at_most(at_least(number, -limit), limit) }

// Returns a logarithm to about five decimal places. The float is split into a power of two and a
// factor between √½ and √2, whose logarithm is a fitted polynomial.
inline fn log_2(number: F32) -> F32 {
  bits = i32.wrap(number.bits())
  exponent = (bits -% i32(F32(0.70710678).bits())) >> 23
  t = F32.from_bits(u32.wrap(bits -% (exponent <<% 23))) - 1.0
  series = t.mul_add(0.242394, -0.392467).mul_add(t, 0.488227).mul_add(t, -0.720401)
  series.mul_add(t, 1.442522).mul_add(t, F32(exponent))
}

// Returns 2^change to about four digits, by Taylor's series. It's exact at 0, so a strength that
// holds still is guessed exactly.
inline fn power_of_two(change: F32) -> F32 {
  exponent = limited(change, 30.0)
  whole = exponent.round_half_even()
  x = exponent - whole
  scale = F32.from_bits(u32(whole.to_int_clamped(-30, 30) + 127) << 23)
  scale * x.mul_add(0.009618, 0.055504).mul_add(x, 0.240227).mul_add(x, 0.693147).mul_add(x, 1.0)
}
