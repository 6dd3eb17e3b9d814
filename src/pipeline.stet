// Packs and unpacks on several cores, with the same bytes and failures as on one. Workers take
// batches of scans through the codec's stages, as src/relay.stet describes, and the first core
// saves what they've finished.
part of main

// No stage can run on two cores at once, so more workers than these would only wait.
const max_packers = 4
const max_unpackers = 3

// A batch has to be worth moving each stage's state to another core for.
const text_per_batch = 256 * 1024
const packed_per_batch = 40 * 1024
const max_lines_per_batch = 64
const max_frames_per_batch = 128

// A few packed bytes can stand for any number of peaks, so it's this that bounds `unpack`'s memory.
const tracks_per_batch = 16_000

// How many pieces each worker may have waiting, which has to last through a sync.
const max_unsaved = 2

// What comes after a batch.
type Sequel = more | end | bad_line(BadLine) | damage(Damage) | unreadable(io.Error)

// Once it's been saved, a piece's buffer goes back to its worker.
type Buffer = List<u8>

data Piece { bytes: Buffer, sequel: Sequel }

// Has each worker call `next_piece` until there are no more, and saves `start` and then the pieces.
// The first core saves them, and it's also a worker if there are no more cores than workers.
fn run_workers(
  count: Size,
  out: Output,
  start: [u8],
  next_piece: concurrent fn(Worker) -> Piece? fails Stopped,
) {
  spare_cores = Int(cores.count() > count)
  cores.each(count + spare_cores, core => {
    if core < spare_cores { return save_pieces(count, out, start) }
    worker = Worker { number: core - spare_cores, count }
    if core > 0 { return work(worker, next_piece) }
    _ = tasks.all(() => save_pieces(count, out, start), () => work(worker, next_piece))
  })
}

fn work(worker: Worker, next_piece: fn(Worker) -> Piece? fails Stopped) {
  while next_piece(worker) is some(piece) {
    relay.send(worker.number, piece)
    _ = tasks.yield_now()  // The pieces may be saved on this core.
  }
}

fn save_pieces(count: Size, out: Output, start: [u8]) {
  out.save(:as_it_grows, add => each_piece(count, start, add))
}

fn each_piece(count: Size, start: [u8], add: fn([u8]) fails io.Error) {
  var worker = 0, has_started = false
  loop {
    Piece { bytes, sequel } = relay.receive<Piece>(worker)

    // A run whose first line is bad gives no output at all.
    if not has_started and not bytes.is_empty() { add(start) }
    has_started = true
    add(bytes)
    match sequel {
      :more => relay.send<Buffer>(worker, bytes)
      :end => break
      :bad_line(line) => fail line
      :damage(damage) => fail damage
      :unreadable(error) => fail error
    }

    worker = (worker + 1) % count
  }
}

fn empty_buffer(worker: Worker) -> Buffer {
  var buffer = relay.try_receive<Buffer>(worker.number) else return []
  buffer.clear()
  buffer
}

type LineSource { lines: LineReader, has_ended: Bool = false }

data Lines { lines: List<List<u8>>, lines_before: Int, sequel: Sequel }

// Returns none once the last batch has been taken. It never holds a line back to wait for another.
fn LineSource.next(edit self) -> Lines? {
  if @has_ended { return none }
  var batch = Lines { lines: [], lines_before: @lines.count, sequel: :more }, size = 0
  while size < text_per_batch and batch.lines.size < max_lines_per_batch {
    if size > 0 and not @lines.is_ready() { break }
    found = @lines.next() catch error {
      batch.sequel = :unreadable(error)
      break
    }

    line = found else {
      batch.sequel = :end
      break
    }

    size += line.size + 1
    batch.lines.push(line)
  }

  @has_ended = batch.sequel is not :more
  batch
}

type FirstStage { roster: Roster, tracks: PerSeries<Tracks> }
type LastStage { encoders: Coders<Encoder>, framer: Framer }

fn pack_on_cores(
  take lines: LineReader,
  settings: Settings,
  out: Output,
  workers: Size,
) -> TextEnd {
  var start = List<u8>()
  Packer { roster, scans: writer, framer } = Packer.start(settings, edit start)
  ScanWriter { tracks, masses, strengths, encoders } = take writer
  with Relay<Piece> = relay.empty_trays<Piece>(workers, max_unsaved),
      Relay<Buffer> = relay.empty_trays<Buffer>(workers, max_unsaved + 2),
      Relay<LineSource> = relay.trays(workers, LineSource { lines }),
      Relay<FirstStage> = relay.trays(workers, FirstStage { roster, tracks }),
      Relay<MassWriter> = relay.trays(workers, masses),
      Relay<PerSeries<Strengths>> = relay.trays(workers, strengths),
      Relay<LastStage> = relay.trays(workers, LastStage { encoders, framer }) {
    run_workers(workers, out, start, worker => {
      pack_batch(worker, try worker.take_turn<LineSource, Lines?>(LineSource.next))
    })

    relay.take_back<LineSource>(workers).lines.end
  }
}

data Parsed { labels: Labels, columns: Columns }
data Linked { series: Series, label_bytes: List<u8>, matches: Matches, outcome: Outcome }

fn FirstStage.link(edit self, scan: Parsed) -> Linked {
  var label_bytes = List<u8>()
  series = @roster.write(scan.labels, edit label_bytes)
  (matches, outcome) = codec.link_in_series(edit @tracks, series, scan.columns)
  Linked { series, label_bytes, matches, outcome }
}

fn pack_batch(worker: Worker, take batch: Lines) -> Piece {
  var parsed = List<Parsed>(), peaks = List<Peak>(), sequel = batch.sequel
  for line in take batch.lines {
    labels = parse_line(line, edit peaks) catch fault {
      sequel = :bad_line(BadLine { number: batch.lines_before + parsed.size + 1, fault })
      break
    }

    parsed.push(Parsed { labels, columns: Columns.of(peaks) })
  }

  links = worker.take_turn((edit first: FirstStage) => parsed.map(scan => first.link(scan)))
  var bodies = worker.take_turn((edit masses: MassWriter) => {
    links.map(link => masses.start_body(link.series, link.matches, link.outcome))
  })

  tokens = worker.take_turn((edit strengths: PerSeries<Strengths>) => {
    List.filled_by(parsed.size, i => {
      (scan, link) = (parsed[i].columns, links[i])
      strengths.at(link.series).write(scan.masses, scan.strengths, link.outcome)
    })
  })

  var bytes = empty_buffer(worker)
  worker.take_turn((edit last: LastStage) => {
    for i, edit body in bodies {
      (scan, link) = (parsed[i], links[i])
      last.encoders.for_scan(link.series).write(tokens[i], edit body)
      last.framer.add(body, scan.columns.peaks(), edit bytes, link.label_bytes, scan.labels)
    }

    if sequel is :end { last.framer.finish(edit bytes) }
  })

  Piece { bytes, sequel }
}

// It reads each frame's masses too, since only they show how large the scan is.
type FrameSource {
  input: io.Reader,
  masses: MassReader,
  splitter: Splitter = Splitter(),
  has_ended: Bool = false,
}

// `started` has an item for each frame.
data Frames { frames: List<Frame> = [], started: List<HalfRead> = [], sequel: Sequel = :more }

// Returns none once the last batch has been taken. It never holds a frame back to wait for another.
fn FrameSource.next(edit self) -> Frames? {
  if @has_ended { return none }
  var batch = Frames {}
  batch.sequel = @read_into(edit batch) catch failure {
    match failure {
      Damage(damage) => Sequel.damage(damage)
      io.Error(error) => Sequel.unreadable(error)
    }
  }

  @has_ended = batch.sequel is not :more
  batch
}

fn FrameSource.read_into(edit self, edit batch: Frames) -> Sequel {
  var size = 0, tracks = 0
  while size < packed_per_batch
      and tracks < tracks_per_batch
      and batch.frames.size < max_frames_per_batch {
    if @splitter.next() is some(frame) {
      scan = @masses.start(frame.series, frame.body()) catch _ { fail frame.damage() }
      size += frame.body().size
      tracks += scan.track_count()
      batch.frames.push(frame)
      batch.started.push(scan)
    } else if size > 0 and @input.size() is none {
      break
    } else if @input.next() is some(piece) {
      @splitter.feed(piece)
    } else {
      @splitter.finish()
      return :end
    }
  }

  :more
}

fn unpack_on_cores(
  take input: io.Reader,
  settings: Settings,
  choice: Choice,
  out: Output,
  workers: Size,
) {
  ScanReader { masses, strengths } = ScanReader(settings)

  // A slow reader keeps every tray full, and a stream has no sync to last through.
  room = if out.kind().can_sync_early { max_unsaved } else { 1 }
  with Relay<Piece> = relay.empty_trays<Piece>(workers, room),
      Relay<Buffer> = relay.empty_trays<Buffer>(workers, max_unsaved + 2),
      Relay<FrameSource> = relay.trays(workers, FrameSource { input, masses }),
      Relay<StrengthReader> = relay.trays(workers, strengths) {
    run_workers(workers, out, [], worker => {
      unpack_batch(worker, choice, try worker.take_turn<FrameSource, Frames?>(FrameSource.next))
    })
  }
}

// Each step stops at the first scan that's damaged. The batches after that one fail too or decode
// to nonsense, and are never written.
fn unpack_batch(worker: Worker, choice: Choice, take batch: Frames) -> Piece {
  // No scan is turned into text unless those very peaks have just passed their frame's check.
  claim before scans.write(written, _) {
    last Frame.check(_, checked) returned _ and checked == written
  }

  // Its labels are that frame's, and they were chosen.
  claim before write_line(labels, _, _) {
    last Frame.check(frame, _) returned _ and frame.labels == labels and choice.keeps(labels)
  }

  var started = take batch.started, finished = List<Columns>()
  worker.take_turn((edit strengths: StrengthReader) => {
    for scan in started.take() {
      finished.push(strengths.finish(scan) catch _ { break })
    }
  })

  var bytes = empty_buffer(worker)
  bytes.reserve(finished.sum(scan => 13 * scan.masses.size + 1))
  for i, frame in batch.frames {
    peaks = finished.get(i)?.peaks() else return Piece { bytes, sequel: :damage(frame.damage()) }
    frame.check(peaks) catch damage { return Piece { bytes, sequel: :damage(damage) } }
    if choice.keeps(frame.labels) { write_line(frame.labels, peaks, edit bytes) }
  }

  Piece { bytes, sequel: batch.sequel }
}
