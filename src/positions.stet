// Codes which tracks are in a scan and at what masses, and the gaps between its strays. It doesn't
// look at strengths, so it can run ahead of them on another core. A scan's message has:
//
//   1. a symbol for each track, which says that it's absent, how far it is from its guess, or that
//      it's far
//   2. the shift of each track that's far
//   3. the number of strays, the mass of the first, and the gaps between the rest
import leb128
import ./columns { each_index, reorder }
import ./entropy { Decoder, Garbled, Message, Reader, Token, blank, symbol_in }
import ./matching { Matches, Shift, absent, is_ascending }
import ./numbers {
  SizeKind, Steps, far_among, far_symbol, read_size, read_steps, write_size, write_steps,
}
import ./scans { Whole }

// The contexts below these are for tracks.
const first_gap_context = 24
const far_shifts: SizeKind = 28
const stray_counts: SizeKind = 35
const first_masses: SizeKind = 42
const far_gaps: SizeKind = 49

const absent_symbol = 0

// `wanders` has an item for each track.
pub type Positions { wanders: List<Wander> = [], scratch: List<Wander> = [], usual_gap: Whole = 0 }

pub fn Positions.new() -> Positions { Positions {} }

// Returns the tokens of a scan's message. Call `follow` afterwards.
pub simd fn Positions.write(edit self, matches: Matches) -> List<Token> {
  require matches.shifts.size == @wanders.size

  (shifts, wanders) = (matches.shifts[..], @wanders[..])
  var tokens = List<Token>()
  tokens.reserve(shifts.size + matches.strays.size + 64)
  tokens.grow_to(shifts.size, 0)
  each_index(shifts.size, i => { tokens[i] = token_for(wanders[i], shifts[i]) })

  for i in far_among(tokens) {
    write_size(edit tokens, far_shifts, leb128.zigzag(shifts[i]))
  }

  @write_strays(matches.strays, edit tokens)
  tokens
}

// Returns a scan's matches, and the message that comes after them.
pub simd fn Positions.read(
  edit self,
  edit decoder: Decoder,
  message: Message,
) -> (Matches, Message) {
  claim if succeeds { is_ascending(result.0.strays) }

  wanders = @wanders[..]
  var reader = Reader(message), tokens = List<Token>.filled(wanders.size, 0)
  each_index(wanders.size, i => { tokens[i] = blank(context_of(wanders[i]), 0) })
  reader.fill(edit decoder, edit tokens, has_raw_bits: false)

  var shifts = List.filled(wanders.size, 0)
  each_index(wanders.size, i => { shifts[i] = shift_in(tokens[i], wanders[i]) })

  for i in far_among(tokens) {
    shifts[i] = leb128.from_zigzag(read_size(edit reader, edit decoder, far_shifts))
  }

  strays = @read_strays(edit reader, edit decoder)
  (Matches { shifts, strays }, Message(reader.finish(edit decoder)))
}

// Learns from a scan's matches. `sources` is from `Tracks.advance`.
pub simd fn Positions.follow(edit self, matches: Matches, sources: [u32]) {
  require matches.shifts.size == @wanders.size

  shifts = matches.shifts[..]
  edit wanders = @wanders[..]
  for row in 0..shifts.size / 16 {
    var updated = [u32(0); 16]
    for k in 0..16 {
      updated[k] = learned(wanders[16 * row + k], shifts[16 * row + k])
    }

    for k in 0..16 { wanders[16 * row + k] = updated[k] }
  }

  for i in shifts.size / 16 * 16..shifts.size { wanders[i] = learned(wanders[i], shifts[i]) }

  @wanders.grow_by(matches.strays.size, newborn)
  reorder(edit @wanders, sources, 0, edit @scratch)
}

// Strays are denser in some parts of a scan, so a gap's steps suit the latest groups of gaps.
const gap_group = 16

inline fn Positions.write_strays(edit self, masses: [Whole], edit tokens: List<Token>) {
  write_size(edit tokens, stray_counts, u64(masses.size))
  var previous = masses.first() else return
  write_size(edit tokens, first_masses, u64(previous))
  for group in masses[1..].chunks(gap_group) {
    (steps, start) = (gap_steps(@usual_gap), previous)
    for mass in group {
      write_steps(edit tokens, steps, u64(mass - previous))
      previous = mass
    }

    @learn_gaps(previous - start, group.size)
  }
}

inline fn Positions.read_strays(
  edit self,
  edit reader: Reader,
  edit decoder: Decoder,
) -> List<Whole> fails Garbled {
  claim if succeeds { is_ascending(result) }

  count = read_size(edit reader, edit decoder, stray_counts)
  if count == 0 { return [] }
  var previous = above(0, read_size(edit reader, edit decoder, first_masses))
  var masses: List<Whole> = [previous]
  while masses.size < count {
    (steps, start) = (gap_steps(@usual_gap), previous)
    group_size = Int(min(count - u64(masses.size), gap_group))
    masses.grow_by(group_size, 0)
    first = masses.size - group_size
    for k, edit mass in masses[first..] {
      invariant is_ascending(masses[..first + k])
        and every i in 0..first + k { masses[i] <= previous }

      previous = above(previous, read_steps(edit reader, edit decoder, steps))
      mass = previous
    }

    @learn_gaps(previous - start, group_size)
  }

  masses
}

inline fn above(base: Whole, gap: u64) -> Whole fails Garbled {
  if gap > Int.max_value() - base { fail Garbled {} }
  base + Int(gap)
}

// The usual gap is from two to four steps.
inline fn gap_steps(usual_gap: Whole) -> Steps {
  bits = max(u64(usual_gap).bit_width() - 2, 0)
  Steps { context: first_gap_context + (usual_gap >> bits), bits, far: far_gaps }
}

inline fn Positions.learn_gaps(edit self, span: Whole, count: Int) {
  @usual_gap += (span / count - @usual_gap) >> if count == gap_group { 1 } else { 2 }
}

// What's known of where one track's peaks fall, in a word so that it's quick to move. From the
// lowest bit up:
//
//   2 bits    how many scans in a row it has missed, up to 2
//   3 bits    how many peaks it has had, up to 7
//   11 bits   its roughness, which is the usual distance of a peak from the center
//   16 bits   its center, which is its peaks' running mean, measured from the latest of them
//
// Distances are in 64ths of a unit. They only steer guesses, so they're cut down to fit, and the
// wrapping operators below never wrap: they only keep guards out of vector code.
type Wander = u32

const newborn: Wander = (60 << 5) | (1 << 2)
const settled = 7

inline fn absence(wander: Wander) -> u32 { wander & 3 }
inline fn sightings(wander: Wander) -> u32 { (wander >> 2) & 7 }
inline fn roughness(wander: Wander) -> i32 { i32((wander >> 5) & 2047) }
inline fn center(wander: Wander) -> i32 { i32.wrap(wander) >> 16 }

// The whole shift that's nearest to the center, and how far above it the center is.
inline fn guess(wander: Wander) -> i32 { (center(wander) + 32) >> 6 }
inline fn lean(wander: Wander) -> i32 { ((center(wander) + 32) & 63) - 32 }

// No guess is anywhere near 1,000, so a shift beyond that is far whatever its size.
inline fn nearby(shift: Shift) -> i32 { i32(shift.clamp(-1000, 1000)) }

inline fn context_of(wander: Wander) -> u32 {
  (rough, count) = (roughness(wander), sightings(wander))
  grade = u32(rough > 20) + u32(rough > 28) + u32(rough > 38) + u32(rough > 52) + u32(rough > 72)
  if absence(wander) > 0 {
    (absence(wander) & 2) + u32(count == settled)
  } else if count < 4 {
    4 + u32(count > 1)
  } else if count < settled {
    6 + grade
  } else {
    12 + 2 * grade + u32(lean(wander).abs() > 14)
  }
}

inline fn token_for(wander: Wander, shift: Shift) -> Token {
  // Unless it's far, the token gives back the shift or the absence, whatever is known of the track.
  claim symbol_in(result) == far_symbol or shift_in(result, wander) == shift

  // Only a shift that's more than six from its guess can be far.
  claim if symbol_in(result) == far_symbol {
    shift != absent and not (-6 <= shift - guess(wander) <= 6)
  }

  // It's in the context that the reader will look in.
  claim result - symbol_in(result) == blank(context_of(wander), 0)

  blank(context_of(wander), 0) | symbol_for(wander, shift)
}

inline fn shift_in(token: Token, wander: Wander) -> Shift {
  symbol = symbol_in(token)
  if symbol == absent_symbol { absent } else { Int(shift_for(wander, symbol)) }
}

// After the guess come the shifts on either side of it in turn, starting on the center's side.
inline fn symbol_for(wander: Wander, shift: Shift) -> u32 {
  error = nearby(shift) -% guess(wander)
  turned = if lean(wander) > 0 { 0 -% error } else { error }
  symbol = min(u32.wrap((turned <<% 1) ^ (turned >> 31)) +% 1, far_symbol)
  if shift == absent { absent_symbol } else { symbol }
}

inline fn shift_for(wander: Wander, symbol: u32) -> i32 {
  rank = i32.wrap(symbol -% 1)
  turned = (rank >> 1) ^ (0 -% (rank & 1))
  guess(wander) +% if lean(wander) > 0 { 0 -% turned } else { turned }
}

// The part of its distance from a new peak that the center keeps, in 256ths, by the sightings.
const inertia: [i32; 8] = [0, 128, 171, 192, 205, 213, 219, 228]

inline fn learned(wander: Wander, shift: Shift) -> Wander {
  error = (64 *% nearby(shift) -% center(wander)).clamp(-32_767, 32_767)
  new_center = (128 -% error *% inertia[sightings(wander)]) >> 8
  new_roughness =
    roughness(wander) +% ((i32(min(error.abs(), 2047)) -% roughness(wander) +% 4) >> 3)
  seen = (u32.wrap(new_center) <<% 16)
    | (u32.wrap(new_roughness) <<% 5)
    | (min(sightings(wander) + 1, settled) << 2)
  if shift == absent { wander +% u32(absence(wander) < 2) } else { seen }
}
