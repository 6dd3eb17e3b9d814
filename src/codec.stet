// Turns each scan of a run into bytes, and back. Both directions learn from every scan, so the one
// that decodes a run has to see the same scans in the same order as the one that encoded it.
//
// A scan's bytes are two messages of src/entropy.stet:
//
//   1. the masses, as src/positions.stet describes
//   2. the strengths: the continued tracks' in the scan's order, and then the strays'
//
// Each field of a ScanWriter or a ScanReader is a stage that shares no state with the others, so
// that they can work on different scans at once.
part proofs/codec

import ./columns { each_index }
import ./entropy { Decoder, Encoder, Garbled, Message, Token }
import ./matching { Matches, is_ascending }
import ./positions { Positions }
import ./scans { Peak, Whole, is_in_mass_order }
import ./settings { Settings }
import ./strengths { Strengths }
import ./tracks { Outcome, Tracks }

pub data ScanWriter { tracks: Tracks, masses: MassWriter, strengths: Strengths, encoder: Encoder }

pub fn ScanWriter.new(settings: Settings) -> ScanWriter {
  ScanWriter {
    tracks: Tracks(settings),
    masses: MassWriter { positions: Positions(), encoder: Encoder() },
    strengths: Strengths(settings),
    encoder: Encoder(),
  }
}

pub fn ScanWriter.encode(edit self, peaks: [Peak]) -> List<u8> {
  proved require is_in_mass_order(peaks)

  scan = Columns.of(peaks)
  (matches, outcome) = link(edit @tracks, scan)
  var body = @masses.start_body(matches, outcome)
  @encoder.write(@strengths.write(scan.masses, scan.strengths, outcome), edit body)
  body
}

// A scan's peaks, in the form that vector code wants.
pub type Columns { pub readonly masses: List<Whole>, pub readonly strengths: List<Whole> }
  where masses.size == strengths.size
  claim is_ascending(@masses)

pub spec fn Columns.holds(self, peaks: [Peak]) -> Bool {
  @masses.size == peaks.size
    and every i, peak in peaks { @masses[i] == peak.mass and @strengths[i] == peak.strength }
}

pub simd fn Columns.of(peaks: [Peak]) -> Columns {
  proved require is_in_mass_order(peaks)
  claim result.holds(peaks)

  var masses = List<Whole>.filled(peaks.size, 0), strengths = List<Whole>.filled(peaks.size, 0)
  each_index(peaks.size, i => {
    (masses[i], strengths[i]) = (peaks[i].mass, peaks[i].strength)
  })

  Columns { masses, strengths }
}

pub simd fn Columns.peaks(self) -> List<Peak> {
  claim @holds(result)

  var peaks = List.filled(@masses.size, Peak { mass: 0, strength: 0 })
  each_index(peaks.size, i => {
    peaks[i] = Peak { mass: @masses[i], strength: @strengths[i] }
  })

  peaks
}

pub fn link(edit tracks: Tracks, scan: Columns) -> (Matches, Outcome) {
  // Peaks take the tracks that the rule gives them.
  claim result.0.describes(
    scan.masses,
    (old tracks).masses,
    matching.link(scan.masses, (old tracks).masses, tracks.settings.tolerance),
  )

  matches = tracks.find(scan.masses)
  outcome = tracks.advance(matches)
  (matches, outcome)
}

// Takes the unpacker's tracks through a scan that `link` matched, and returns that scan's masses.
fn relink(edit tracks: Tracks, matches: Matches) -> (List<Whole>, Outcome) fails Garbled {
  proved require is_ascending(matches.strays)

  if not tracks.can_shift(matches.shifts) { fail Garbled {} }
  outcome = tracks.advance(matches)
  (tracks.peak_masses(), outcome)
}

pub type MassWriter { positions: Positions, encoder: Encoder }

// Returns a scan's bytes as far as the strengths.
pub fn MassWriter.start_body(edit self, matches: Matches, outcome: Outcome) -> List<u8> {
  var body = List<u8>()
  @encoder.write(@positions.write(matches), edit body)
  @positions.follow(matches, outcome.sources)
  body
}

pub data ScanReader { masses: MassReader, strengths: StrengthReader }

pub fn ScanReader.new(settings: Settings) -> ScanReader {
  ScanReader {
    masses: MassReader { tracks: Tracks(settings), positions: Positions(), decoder: Decoder() },
    strengths: StrengthReader { strengths: Strengths(settings), decoder: Decoder() },
  }
}

pub fn ScanReader.decode(edit self, body: [u8]) -> List<Peak> fails Garbled {
  @strengths.finish(@masses.start(body)).peaks()
}

// A scan whose peaks have their masses, and the message that has their strengths.
pub type HalfRead { masses: List<Whole>, outcome: Outcome, strengths: Message }
  claim is_ascending(@masses)

pub type MassReader { tracks: Tracks, positions: Positions, decoder: Decoder }

pub fn MassReader.start(edit self, body: [u8]) -> HalfRead fails Garbled {
  (matches, strengths) = @positions.read(edit @decoder, Message(body))
  (masses, outcome) = relink(edit @tracks, matches)
  @positions.follow(matches, outcome.sources)
  HalfRead { masses, outcome, strengths }
}

pub type StrengthReader { strengths: Strengths, decoder: Decoder, is_lost: Bool = false }

// After one scan has failed, so does every later one, since it may continue that scan's strays.
pub fn StrengthReader.finish(edit self, take scan: HalfRead) -> Columns fails Garbled {
  if @is_lost { fail Garbled {} }
  strengths = @strengths.read(
    edit @decoder,
    scan.strengths,
    scan.masses,
    scan.outcome,
  ) catch error {
    @is_lost = true
    fail error
  }

  Columns { masses: take scan.masses, strengths }
}
