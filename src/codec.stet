// Turns each scan of a run into bytes, and back. Both directions learn from every scan, so the one
// that decodes a run has to see the same scans in the same order as the one that encoded it.
//
// A scan's bytes are two messages of src/entropy.stet:
//
//   1. the masses, as src/positions.stet describes
//   2. the strengths: the continued tracks' in the scan's order, and then the strays'
//
// Each field of a ScanWriter or a ScanReader is a stage that shares no state with the others, so
// that they can work on different scans at once.
import ./entropy { Decoder, Encoder, Garbled, Message, Token }
import ./matching { Matches }
import ./positions { Positions }
import ./scans { Peak, is_in_mass_order }
import ./settings { Settings }
import ./strengths { Strengths }
import ./tracks { Outcome, Tracks }

pub data ScanWriter { tracks: Tracks, masses: MassWriter, strengths: Strengths, encoder: Encoder }

pub fn ScanWriter.new(settings: Settings) -> ScanWriter {
  ScanWriter {
    tracks: Tracks(settings),
    masses: MassWriter { positions: Positions(), encoder: Encoder() },
    strengths: Strengths(settings),
    encoder: Encoder(),
  }
}

pub fn ScanWriter.encode(edit self, peaks: [Peak]) -> List<u8> {
  proved require is_in_mass_order(peaks)

  (matches, outcome) = link(edit @tracks, peaks)
  var body = @masses.start_body(matches, outcome)
  @encoder.write(@strengths.write(peaks, outcome), edit body)
  body
}

pub simd fn link(edit tracks: Tracks, peaks: [Peak]) -> (Matches, Outcome) {
  proved require is_in_mass_order(peaks)

  matches = tracks.find(peaks)
  outcome = tracks.advance(matches, (_, _) => {})
  (matches, outcome)
}

pub type MassWriter { positions: Positions, encoder: Encoder }

// Returns a scan's bytes as far as the strengths.
pub fn MassWriter.start_body(edit self, matches: Matches, outcome: Outcome) -> List<u8> {
  var body = List<u8>()
  @encoder.write(@positions.write(matches), edit body)
  @positions.follow(matches, outcome.sources)
  body
}

pub data ScanReader { masses: MassReader, strengths: StrengthReader }

pub fn ScanReader.new(settings: Settings) -> ScanReader {
  ScanReader {
    masses: MassReader { tracks: Tracks(settings), positions: Positions(), decoder: Decoder() },
    strengths: StrengthReader { strengths: Strengths(settings), decoder: Decoder() },
  }
}

pub fn ScanReader.decode(edit self, body: [u8]) -> List<Peak> fails Garbled {
  @strengths.finish(@masses.start(body))
}

// A scan whose peaks have their masses, and the message that has their strengths.
pub type HalfRead { peaks: List<Peak>, outcome: Outcome, strengths: Message }

pub type MassReader { tracks: Tracks, positions: Positions, decoder: Decoder }

pub simd fn MassReader.start(edit self, body: [u8]) -> HalfRead fails Garbled {
  (matches, strengths) = @positions.read(edit @decoder, Message(body))
  count = (@tracks.count_present(matches.shifts) else fail Garbled {}) + matches.strays.size
  var peaks = List.filled(count + 1, Peak { mass: 0, strength: 0 })
  outcome = @tracks.advance(matches, (index, mass) => { peaks[index].mass = mass })
  @positions.follow(matches, outcome.sources)
  peaks.truncate(count)
  HalfRead { peaks, outcome, strengths }
}

pub type StrengthReader { strengths: Strengths, decoder: Decoder }

pub fn StrengthReader.finish(edit self, take scan: HalfRead) -> List<Peak> fails Garbled {
  @strengths.read(edit @decoder, scan.strengths, edit scan.peaks, scan.outcome)
  take scan.peaks
}
