// Codes a scan's strengths, once its peaks have been matched to tracks. A continued track's is
// coded as the error of its forecast, and a stray's as a size. Both ends run one function,
// `follow`.
import leb128
import ./companions { Companions }
import ./entropy { Decoder, Garbled, Message, Reader, Token }
import ./forecast { Forecaster, plan_contexts, row_of }
import ./numbers { SizeKind, Steps, read_size, read_steps, write_size, write_steps }
import ./scans { Peak, Whole }
import ./settings { Settings }
import ./tracks { Link, Outcome }

const far_errors: SizeKind = plan_contexts
const stray_sizes: SizeKind = plan_contexts + 7

// `experience` is how many continued peaks it has coded.
pub type Strengths { forecaster: Forecaster, companions: Companions, experience: Int = 0 }

pub fn Strengths.new(settings: Settings) -> Strengths {
  Strengths { forecaster: Forecaster(), companions: Companions(settings.tolerance) }
}

// Returns the tokens of a scan's message.
pub simd fn Strengths.write(edit self, peaks: [Peak], outcome: Outcome) -> List<Token> {
  var tokens = List<Token>()
  tokens.reserve(peaks.size + outcome.started.size + 64)
  seekers = @follow(outcome, (link, guess) => {
    strength = peaks[link.peak].strength
    match guess {
      some(known) => write_steps(edit tokens, known.steps, error_code(known.value, strength))
      none => write_size(edit tokens, stray_sizes, u64(strength))
    }

    strength
  })

  @companions.review(peaks, outcome.continued, seekers, edit @forecaster)
  tokens
}

// Fills in the strengths of peaks that have their masses.
pub simd fn Strengths.read(
  edit self,
  edit decoder: Decoder,
  message: Message,
  edit peaks: [Peak],
  outcome: Outcome,
) fails Garbled {
  var reader = Reader(message)
  seekers = @follow(outcome, (link, guess) => {
    found = match guess {
      some(known) => corrected(known.value, read_steps(edit reader, edit decoder, known.steps))
      none => Whole.of(read_size(edit reader, edit decoder, stray_sizes))
    }

    strength = found else fail Garbled {}
    peaks[link.peak].strength = strength
    strength
  })

  if not reader.finish(edit decoder).is_empty() { fail Garbled {} }
  @companions.review(peaks, outcome.continued, seekers, edit @forecaster)
}

data Guess { value: Whole, steps: Steps }

// The errors 0, -1, 1, -2, 2… have the codes 0, 1, 2, 3, 4…
inline fn error_code(guess: Whole, number: Whole) -> u64 {
  claim corrected(guess, result) == number

  leb128.zigzag(number - guess)
}

inline fn corrected(guess: Whole, error_code: u64) -> Whole? {
  Whole.of(try guess.checked_add(leb128.from_zigzag(error_code)))
}

// Early in a run it studies every peak, and a large scan is coded in strips, each of which gains
// from what was learned in the last. After that it studies a sample, and a scan is one strip.
const min_strip = 1024
const schooling = 20_000
const peaks_per_study = 32

// Learns from a scan, and returns the indexes in `outcome.continued` of the tracks that want a
// leader. `code` writes or reads a peak's strength, and returns it. A stray has no guess.
inline fn Strengths.follow<E>(
  edit self,
  outcome: Outcome,
  code: fn(Link, Guess?) -> Whole fails E,
) -> List<u32> fails E {
  @forecaster.make_room(outcome.slot_count)
  var seekers = List.filled(outcome.continued.size, u32(0)), seeker_count = 0, start = 0
  loop {
    end = min(start + max(@experience, min_strip), outcome.continued.size)
    strip = outcome.continued[start..end]
    is_last = end == outcome.continued.size
    started = outcome.started[..if is_last { outcome.started.size } else { 0 }]
    rows = rows_with(strip, started, @forecaster.row_count())
    @forecaster.forecast(rows)
    for i, link in strip {
      @forecaster.code(link.slot, (value, plan) => {
        seekers[seeker_count] = u32.wrap(start + i)  // A Link's own index fits in a u32.
        seeker_count += Int(plan.wants_leader)
        steps = Steps { context: plan.context, bits: plan.step_bits, far: far_errors }
        code(link, Guess { value, steps })
      })
    }

    for link in started { @forecaster.start(link.slot, code(link, none)) }
    @study(strip)
    @forecaster.learn(rows)
    if is_last { break }
    start = end
  }

  seekers.truncate(seeker_count)
  seekers
}

simd fn Strengths.study(edit self, strip: [Link]) {
  if @experience < schooling {
    for link in strip { @forecaster.study(link.slot, 0.05) }
  } else {
    first = (-@experience).floor_mod(peaks_per_study)
    for i in first..strip.size by peaks_per_study { @forecaster.study(strip[i].slot, 0.03) }
  }

  @experience += strip.size
}

// Returns each row that has one of these links' tracks, and maybe a few more. They're only picked
// out when most rows are idle, as they are after a scan that was far larger than the rest.
fn rows_with(continued: [Link], started: [Link], row_count: Size) -> List<u32> {
  if row_count <= continued.size + started.size { return List.filled_by(row_count, i => u32(i)) }
  var rows = continued.map(link => row_of(link.slot)) + started.map(link => row_of(link.slot))
  rows.sort()
  rows.dedup()
  rows
}
