// What the guesses of masses and of strengths have in common.
//
// Both ends have to guess alike, to the last bit. So floats here and in the other modules are only
// put through operations whose results IEEE 754 fixes, and never through a library's log or exp.
import /src/scans { Whole }

// Returns the whole number that's nearest to base + change. It's only a guess, so it's kept in
// range.
pub inline fn moved(base: Whole, change: F32) -> Whole {
  base + change.round_half_even().to_int_clamped(-base, Int.max_value() - base)
}

// How far off the guesses usually are, for one kind of peak. It learns at a quick pace at first.
pub type UsualError { size: F32 = 0.25, pace: F32 = 0.25 }

pub fn UsualError.new() -> UsualError { UsualError {} }

// How far off one track's guesses are, as a multiple of the usual error. Since it's a multiple, it
// stays right while the track grows from one kind of peak into another.
pub type Roughness { factor: F32 = 1.0 }

pub fn Roughness.new() -> Roughness { Roughness {} }

pub inline fn UsualError.spread(self, roughness: Roughness) -> F32 { @size * roughness.factor }

// No error counts as less than this, so that a spread can always be divided by.
const least_error: F32 = 1e-12

// One wild error counts as no more than this many spreads.
const wildest: F32 = 6.0

pub inline fn UsualError.learn(edit self, edit roughness: Roughness, error: F32) {
  surprise = (error.abs() + least_error) / @spread(roughness)
  excess = (if surprise < wildest { surprise } else { wildest }) - 1.0
  @size *= 1.0 + excess * @pace
  @pace += (1.0 / 128.0 - @pace) / 16.0
  roughness.factor *= 1.0 + excess / 10.0
  roughness.factor += (1.0 - roughness.factor) / 64.0
}
