// Codes a scan's strengths, once its peaks have been matched to tracks. A scan is usually a single
// strip of peaks, and for each strip its message has:
//
//   1. a token for each continued track, with the error of its forecast unless that's far
//   2. each error that's far
//   3. the strays' sizes, as `write_sizes` says
import leb128
import ./columns { Marks, each_index, gather, mark, scatter }
import ./companions { Companions }
import ./entropy { Decoder, Garbled, Message, Reader, Token, filled }
import ./forecast { Forecaster, Plan, amount_of, plan_contexts, row_of, strength_of }
import ./numbers {
  BulkKind, SizeKind, Steps, far_among, far_symbol, read_size, read_sizes, read_steps, write_size,
  write_sizes, write_steps,
}
import ./scans { Whole }
import ./settings { Settings }
import ./tracks { Outcome, Slot, no_slot }

const far_errors: SizeKind = plan_contexts
const stray_sizes: BulkKind = plan_contexts + 7

// `strays` has the strengths of the latest scan's, and `experience` is how many continued peaks it
// has coded.
pub type Strengths {
  forecaster: Forecaster,
  companions: Companions,
  strays: List<Whole> = [],
  experience: Int = 0,
}

pub fn Strengths.new(settings: Settings) -> Strengths {
  Strengths { forecaster: Forecaster(), companions: Companions(settings.tolerance) }
}

// Returns the tokens of a scan's message.
pub simd fn Strengths.write(
  edit self,
  masses: [Whole],
  strengths: [Whole],
  outcome: Outcome,
) -> List<Token> {
  require strengths.size == outcome.slots.size

  var tokens = List<Token>()
  tokens.reserve(strengths.size + strengths.size / 2)
  @start_scan(outcome)
  var start = 0
  while start < strengths.size {
    strip = @start_strip(outcome.slots[start..])
    end = start + strip.slots.size
    @write_strip(strip, strengths[start..end], edit tokens)
    @end_strip(strip)
    start = end
  }

  @companions.review(masses, outcome, edit @forecaster)
  tokens
}

// Returns the strengths of the peaks that have these masses.
pub simd fn Strengths.read(
  edit self,
  edit decoder: Decoder,
  message: Message,
  masses: [Whole],
  outcome: Outcome,
) -> List<Whole> fails Garbled {
  var reader = Reader(message), strengths = List<Whole>.filled(outcome.slots.size, 0)
  @start_scan(outcome)
  var start = 0
  while start < strengths.size {
    strip = @start_strip(outcome.slots[start..])
    end = start + strip.slots.size
    reader = @read_strip(strip, reader, edit decoder, edit strengths[start..end])
    @end_strip(strip)
    start = end
  }

  if not reader.finish(edit decoder).is_empty() { fail Garbled {} }
  @companions.review(masses, outcome, edit @forecaster)
  strengths
}

simd fn Strengths.write_strip(
  edit self,
  strip: Strip,
  strengths: [Whole],
  edit tokens: List<Token>,
) {
  var amounts = List.filled(strengths.size, F32(0))
  each_index(strengths.size, i => { amounts[i] = amount_of(strengths[i]) })
  scatter(amounts, strip.slots, edit @forecaster.amounts)
  @forecaster.amounts[no_slot] = 0.0
  @forecaster.amounts_to_tokens(strip.rows)
  errors = gather(@forecaster.tokens, strip.continued_slots, 0)

  // A far error's token still has room for its lowest bits, unless it's wide.
  first = tokens.size
  tokens.extend(errors)
  for i in far_among(errors) {
    slot = strip.continued_slots[i]
    plan = @forecaster.plan(slot)
    code = error_code(@forecaster.far_guess(slot), strengths[strip.continued[i]])
    tokens[first + i] = filled(errors[i], far_symbol, u32.wrap(code))
    if plan.is_wide {
      write_steps(edit tokens, wide_steps(plan), code)
    } else {
      write_size(edit tokens, far_errors, code >> Int(plan.bits))
    }
  }

  sizes = gather(strengths, strip.strays, 0)
  write_sizes(edit tokens, stray_sizes, sizes)
  @strays.extend(sizes)
}

data FarError { peak: u32, slot: Slot, code: u64 }

simd fn Strengths.read_strip(
  edit self,
  strip: Strip,
  take reader: Reader,
  edit decoder: Decoder,
  edit strengths: [Whole],
) -> Reader fails Garbled {
  require strengths.size == strip.slots.size

  var errors = gather(@forecaster.tokens, strip.continued_slots, 0)
  for edit blank in errors { blank ^= far_symbol }
  reader.fill(edit decoder, edit errors, has_raw_bits: true)
  scatter(errors, strip.continued_slots, edit @forecaster.tokens)
  @forecaster.tokens_to_leads(strip.rows)

  var far = List<FarError>()
  for i in far_among(errors) {
    slot = strip.continued_slots[i]
    plan = @forecaster.plan(slot)
    code = if plan.is_wide {
      read_steps(edit reader, edit decoder, wide_steps(plan))
    } else {
      steps = read_size(edit reader, edit decoder, far_errors)
      if steps > u64.max_value() >> Int(plan.bits) { fail Garbled {} }
      (steps << Int(plan.bits)) | u64(entropy.raw_in(errors[i]))
    }

    far.push(FarError { peak: strip.continued[i], slot, code })
    if not @forecaster.is_led(slot) { @forecaster.set_lead(slot, @far_strength(slot, code)) }
  }

  @forecaster.tokens_to_amounts(strip.rows)
  amounts = gather(@forecaster.amounts, strip.slots, 0.0)
  each_index(strengths.size, i => { strengths[i] = strength_of(amounts[i]) })
  for error in far {
    strengths[error.peak] = @far_strength(error.slot, error.code)
    @forecaster.amounts[error.slot] = amount_of(strengths[error.peak])
  }

  sizes = read_sizes(edit reader, edit decoder, stray_sizes, strip.strays.size)
  scatter(sizes, strip.strays, edit strengths)
  @strays.extend(sizes)
  reader
}

inline fn Strengths.far_strength(self, slot: Slot, code: u64) -> Whole fails Garbled {
  corrected(@forecaster.far_guess(slot), code) else fail Garbled {}
}

inline fn wide_steps(plan: Plan) -> Steps {
  Steps { context: Int(plan.context), bits: Int(plan.bits), far: far_errors }
}

// The errors 0, -1, 1, -2, 2… have the codes 0, 1, 2, 3, 4…
inline fn error_code(guess: Whole, number: Whole) -> u64 {
  claim corrected(guess, result) == number

  leb128.zigzag(number - guess)
}

inline fn corrected(guess: Whole, error_code: u64) -> Whole? {
  Whole.of(try guess.checked_add(leb128.from_zigzag(error_code)))
}

inline fn Strengths.start_scan(edit self, outcome: Outcome) {
  @forecaster.make_room(outcome.slot_count)
  for each in outcome.promotions {
    @forecaster.start(outcome.slots[each.peak], @strays[each.stray])
  }

  @strays.clear()
}

// Early in a run it studies every peak, and a large scan is coded in strips, each of which gains
// from what was learned in the last. After that it studies a sample, and a scan is one strip.
const min_strip = 2048
const schooling = 20_000
const peaks_per_study = 32

// `slots` has an item for each of a strip's peaks, and `continued` and `strays` are indexes of
// those. `rows` are the forecaster's rows that have the continued tracks.
data Strip {
  slots: [Slot],
  continued: List<u32>,
  continued_slots: List<Slot>,
  strays: List<u32>,
  rows: List<u32>,
}

// Makes the forecasts for a strip that begins with the first of these peaks.
simd fn Strengths.start_strip(edit self, remaining: [Slot]) -> Strip {
  slots = remaining.first_items(max(@experience, min_strip))
  continued = mark(slots.size, i => slots[i] != no_slot)
  continued_slots = continued.pick(slots)
  rows = rows_with(continued_slots, @forecaster.row_count())
  @forecaster.forecast(rows)
  Strip {
    slots,
    continued: continued.indexes(),
    continued_slots,
    strays: mark(slots.size, i => slots[i] == no_slot).indexes(),
    rows,
  }
}

simd fn Strengths.end_strip(edit self, strip: Strip) {
  slots = strip.continued_slots[..]
  if @experience < schooling {
    for slot in slots { @forecaster.study(slot, 0.05) }
  } else {
    first = (-@experience).floor_mod(peaks_per_study)
    for i in first..slots.size by peaks_per_study { @forecaster.study(slots[i], 0.03) }
  }

  @experience += slots.size
  @forecaster.learn(strip.rows)
}

// Returns each row that has one of these slots, and maybe a few more. They're only picked out when
// most rows are idle, as they are after a scan that was far larger than the rest.
fn rows_with(slots: [Slot], row_count: Size) -> List<u32> {
  if row_count <= slots.size { return List.filled_by(row_count, i => u32(i)) }
  var rows = slots.map(row_of)
  rows.sort()
  rows.dedup()
  rows
}
