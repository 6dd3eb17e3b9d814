// Turns each scan of a run into bytes, and back. Both directions learn from every scan, so the one
// that decodes a run has to see the same scans in the same order as the one that encoded it. Each
// series has its own tracks, and its own forecasts of their masses and strengths.
//
// A scan's bytes are two messages of src/entropy.stet:
//
//   1. the masses, as src/positions.stet describes
//   2. the strengths: the continued tracks' in the scan's order, and then the strays'
//
// Each field of a ScanWriter or a ScanReader is a stage that shares no state with the others, so
// that they can work on different scans at once.
part proofs/codec

import ./columns { each_index }
import ./entropy { Decoder, Encoder, Garbled, Message, Token }
import ./matching { Matches, is_ascending }
import ./positions { Positions }
import ./scans { Decoded, Peak, Whole, is_in_mass_order }
import ./series as by_series { Coders, PerSeries, Series }
import ./settings { Settings }
import ./strengths { Strengths }
import ./tracks { Outcome, Tracks }

pub data ScanWriter {
  tracks: PerSeries<Tracks>,
  masses: MassWriter,
  strengths: PerSeries<Strengths>,
  encoders: Coders<Encoder>,
}

pub fn ScanWriter.new(settings: Settings) -> ScanWriter {
  ScanWriter {
    tracks: PerSeries(Tracks(settings)),
    masses: MassWriter { positions: PerSeries(Positions()), encoders: Coders(Encoder()) },
    strengths: PerSeries(Strengths(settings)),
    encoders: Coders(Encoder()),
  }
}

pub fn ScanWriter.encode(edit self, series: Series, peaks: [Peak]) -> List<u8> {
  proved require is_in_mass_order(peaks)

  scan = Columns.of(peaks)
  (matches, outcome) = link_in_series(edit @tracks, series, scan)
  var body = @masses.start_body(series, matches, outcome)
  tokens = @strengths.at(series).write(scan.masses, scan.strengths, outcome)
  @encoders.for_scan(series).write(tokens, edit body)
  body
}

// A scan's peaks, in the form that vector code wants.
pub type Columns { pub readonly masses: List<Whole>, pub readonly strengths: List<Whole> }
  where masses.size == strengths.size
  claim is_ascending(@masses)

pub spec fn Columns.holds(self, peaks: [Peak]) -> Bool {
  @masses.size == peaks.size
    and every i, peak in peaks { @masses[i] == peak.mass and @strengths[i] == peak.strength }
}

pub simd fn Columns.of(peaks: [Peak]) -> Columns {
  proved require is_in_mass_order(peaks)
  claim result.holds(peaks)

  var masses = List<Whole>.filled(peaks.size, 0), strengths = List<Whole>.filled(peaks.size, 0)
  each_index(peaks.size, i => {
    (masses[i], strengths[i]) = (peaks[i].mass, peaks[i].strength)
  })

  Columns { masses, strengths }
}

pub simd fn Columns.peaks(self) -> List<Peak> {
  claim @holds(result)

  var peaks = List.filled(@masses.size, Peak { mass: 0, strength: 0 })
  each_index(peaks.size, i => {
    peaks[i] = Peak { mass: @masses[i], strength: @strengths[i] }
  })

  peaks
}

pub fn link_in_series(
  edit tracks: PerSeries<Tracks>,
  series: Series,
  scan: Columns,
) -> (Matches, Outcome) {
  spec own = (old tracks).get(series)

  // Peaks choose only among their own series' tracks, and no other series' tracks change.
  claim result.0.describes(
    scan.masses,
    own.masses,
    matching.link(scan.masses, own.masses, own.settings.tolerance),
  )
  claim tracks.has_only_changed(series, old tracks)

  link(edit tracks.at(series), scan)
}

fn link(edit tracks: Tracks, scan: Columns) -> (Matches, Outcome) {
  // Peaks take the tracks that the rule gives them.
  claim result.0.describes(
    scan.masses,
    (old tracks).masses,
    matching.link(scan.masses, (old tracks).masses, tracks.settings.tolerance),
  )

  matches = tracks.find(scan.masses)
  outcome = tracks.advance(matches)
  (matches, outcome)
}

// Takes the unpacker's tracks through a scan that `link` matched, and returns that scan's masses.
fn relink(edit tracks: Tracks, matches: Matches) -> (List<Whole>, Outcome) fails Garbled {
  proved require is_ascending(matches.strays)

  if not tracks.can_shift(matches.shifts) { fail Garbled {} }
  outcome = tracks.advance(matches)
  (tracks.peak_masses(), outcome)
}

pub type MassWriter { positions: PerSeries<Positions>, encoders: Coders<Encoder> }

// Returns a scan's bytes as far as the strengths.
pub fn MassWriter.start_body(
  edit self,
  series: Series,
  matches: Matches,
  outcome: Outcome,
) -> List<u8> {
  var body = List<u8>()
  edit positions = @positions.at(series)
  @encoders.for_scan(series).write(positions.write(matches), edit body)
  positions.follow(matches, outcome.sources)
  body
}

pub data ScanReader { masses: MassReader, strengths: StrengthReader }

pub fn ScanReader.new(settings: Settings) -> ScanReader {
  ScanReader {
    masses: MassReader {
      tracks: PerSeries(Tracks(settings)),
      positions: PerSeries(Positions()),
      decoders: Coders(Decoder()),
    },
    strengths: StrengthReader {
      strengths: PerSeries(Strengths(settings)),
      decoders: Coders(Decoder()),
    },
  }
}

pub fn ScanReader.decode(edit self, series: Series, body: [u8]) -> Decoded fails Garbled {
  scan = @masses.start(series, body)
  stray_count = scan.stray_count
  Decoded(@strengths.finish(scan).peaks(), stray_count)
}

// A scan whose peaks have their masses, and the message that has their strengths.
pub type HalfRead {
  series: Series,
  masses: List<Whole>,
  stray_count: Size,
  outcome: Outcome,
  strengths: Message,
}
  claim is_ascending(@masses)

// Each of the scan's peaks has a track, so this bounds what it takes to hold and to write.
pub fn HalfRead.track_count(self) -> Size { @outcome.sources.size }

pub type MassReader {
  tracks: PerSeries<Tracks>,
  positions: PerSeries<Positions>,
  decoders: Coders<Decoder>,
}

pub fn MassReader.start(edit self, series: Series, body: [u8]) -> HalfRead fails Garbled {
  claim @tracks.has_only_changed(series, old @tracks)

  edit positions = @positions.at(series)
  (matches, strengths) = positions.read(edit @decoders.for_scan(series), Message(body))
  (masses, outcome) = relink(edit @tracks.at(series), matches)
  positions.follow(matches, outcome.sources)
  HalfRead { series, masses, stray_count: matches.strays.size, outcome, strengths }
}

pub type StrengthReader {
  strengths: PerSeries<Strengths>,
  decoders: Coders<Decoder>,
  is_lost: Bool = false,
}

// After one scan has failed, so does every later one, since it may continue that scan's strays.
pub fn StrengthReader.finish(edit self, take scan: HalfRead) -> Columns fails Garbled {
  if @is_lost { fail Garbled {} }
  strengths = @strengths.at(scan.series).read(
    edit @decoders.for_scan(scan.series),
    scan.strengths,
    scan.masses,
    scan.outcome,
  ) catch error {
    @is_lost = true
    fail error
  }

  Columns { masses: take scan.masses, strengths }
}
