// Packs and unpacks on several cores, with the same bytes and failures as on one. Workers take
// batches of scans through the codec's stages, as src/relay.stet describes, and the first core
// saves what they've finished.
part of main

// No stage can run on two cores at once, so more workers than these would only wait.
const max_packers = 4
const max_unpackers = 3

// A batch has to be worth moving each stage's state to another core for.
const text_per_batch = 256 * 1024
const packed_per_batch = 40 * 1024
const max_scans_per_batch = 64

// What comes after a batch.
type Sequel = more | end | bad_line(BadLine) | damage(Damage) | unreadable(io.Error)

data Piece { bytes: List<u8>, sequel: Sequel }

// Has each worker call `next_piece` until there are no more, and saves `start` and then the pieces.
// The first core saves them, and it's also a worker if there are no more cores than workers.
fn run_workers(
  count: Size,
  out: Path?,
  start: [u8],
  next_piece: concurrent fn(Worker) -> Piece? fails Stopped,
) {
  spare_cores = Int(cores.count() > count)
  cores.each(count + spare_cores, core => {
    if core < spare_cores { return save_pieces(count, out, start) }
    worker = Worker { number: core - spare_cores, count }
    if core > 0 { return work(worker, next_piece) }
    _ = tasks.all(() => save_pieces(count, out, start), () => work(worker, next_piece))
  })
}

fn work(worker: Worker, next_piece: fn(Worker) -> Piece? fails Stopped) {
  while next_piece(worker) is some(piece) {
    relay.send(worker.number, piece)
    _ = tasks.yield_now()  // The pieces may be saved on this core.
  }
}

fn save_pieces(count: Size, out: Path?, start: [u8]) {
  io.save_or_print(out, add => {
    var worker = 0, unsaved = start
    loop {
      piece = relay.receive<Piece>(worker)
      add(unsaved)
      add(piece.bytes)
      match piece.sequel {
        :more => (worker, unsaved) = ((worker + 1) % count, [])
        :end => break
        :bad_line(line) => fail line
        :damage(damage) => fail damage
        :unreadable(error) => fail error
      }
    }
  })
}

type LineSource { input: io.Reader, line_count: Int = 0, has_ended: Bool = false }

data Lines { lines: List<List<u8>>, lines_before: Int, sequel: Sequel }

// Returns none once the last batch has been taken. It never holds a line back to wait for another.
fn LineSource.next(edit self) -> Lines? {
  if @has_ended { return none }
  var batch = Lines { lines: [], lines_before: @line_count, sequel: :more }, size = 0
  while size < text_per_batch and batch.lines.size < max_scans_per_batch {
    if size > 0 and @input.size() is none and not @input.buffered().has('\n') { break }
    found = @input.read_line() catch error {
      batch.sequel = :unreadable(error)
      break
    }

    line = found else {
      batch.sequel = :end
      break
    }

    size += line.size + 1
    batch.lines.push(line)
  }

  @line_count += batch.lines.size
  @has_ended = batch.sequel is not :more
  batch
}

type LastStage { encoder: Encoder, framer: Framer }

fn pack_on_cores(take input: io.Reader, settings: Settings, out: Path?, workers: Size) {
  var start = List<u8>()
  Packer { scans: writer, framer } = Packer.start(settings, edit start)
  ScanWriter { tracks, masses, strengths, encoder } = take writer
  with Relay<Piece> = relay.empty_trays<Piece>(workers),
      Relay<LineSource> = relay.trays(workers, LineSource { input }),
      Relay<Tracks> = relay.trays(workers, tracks),
      Relay<MassWriter> = relay.trays(workers, masses),
      Relay<Strengths> = relay.trays(workers, strengths),
      Relay<LastStage> = relay.trays(workers, LastStage { encoder, framer }) {
    run_workers(workers, out, start, worker => {
      pack_batch(worker, try worker.take_turn<LineSource, Lines?>(LineSource.next))
    })
  }
}

fn pack_batch(worker: Worker, take batch: Lines) -> Piece {
  var parsed = List<Columns>(), peaks = List<Peak>(), sequel = batch.sequel
  for line in take batch.lines {
    scans.parse(line, edit peaks) catch peak {
      sequel = :bad_line(BadLine { number: batch.lines_before + parsed.size + 1, peak })
      break
    }

    parsed.push(Columns.of(peaks))
  }

  links =
    worker.take_turn((edit tracks: Tracks) => parsed.map(scan => codec.link(edit tracks, scan)))
  var bodies = worker.take_turn((edit masses: MassWriter) => {
    links.map(((matches, outcome)) => masses.start_body(matches, outcome))
  })

  tokens = worker.take_turn((edit strengths: Strengths) => List.filled_by(parsed.size, i => {
    strengths.write(parsed[i].masses, parsed[i].strengths, links[i].1)
  }))

  var bytes = List<u8>()
  worker.take_turn((edit last: LastStage) => {
    for i, edit body in bodies {
      last.encoder.write(tokens[i], edit body)
      last.framer.add(body, parsed[i].peaks(), edit bytes)
    }

    if sequel is :end { last.framer.finish(edit bytes) }
  })

  Piece { bytes, sequel }
}

type FrameSource { input: io.Reader, splitter: Splitter = Splitter(), has_ended: Bool = false }

data Frames { frames: List<Frame>, sequel: Sequel }

// Returns none once the last batch has been taken. It never holds a frame back to wait for another.
fn FrameSource.next(edit self) -> Frames? {
  if @has_ended { return none }
  var frames = List<Frame>()
  sequel = @read_into(edit frames) catch failure {
    match failure {
      Damage(damage) => Sequel.damage(damage)
      io.Error(error) => Sequel.unreadable(error)
    }
  }

  @has_ended = sequel is not :more
  Frames { frames, sequel }
}

fn FrameSource.read_into(edit self, edit frames: List<Frame>) -> Sequel {
  var size = 0
  while size < packed_per_batch and frames.size < max_scans_per_batch {
    if @splitter.next() is some(frame) {
      size += frame.body().size
      frames.push(frame)
    } else if size > 0 and @input.size() is none {
      break
    } else if @input.next() is some(piece) {
      @splitter.feed(piece)
    } else {
      @splitter.finish()
      return :end
    }
  }

  :more
}

fn unpack_on_cores(take input: io.Reader, settings: Settings, out: Path?, workers: Size) {
  ScanReader { masses, strengths } = ScanReader(settings)
  with Relay<Piece> = relay.empty_trays<Piece>(workers),
      Relay<FrameSource> = relay.trays(workers, FrameSource { input }),
      Relay<MassReader> = relay.trays(workers, masses),
      Relay<StrengthReader> = relay.trays(workers, strengths) {
    run_workers(workers, out, [], worker => {
      unpack_batch(worker, try worker.take_turn<FrameSource, Frames?>(FrameSource.next))
    })
  }
}

// Each step stops at the first scan that's damaged. The batches after that one decode to nonsense,
// but are never written.
fn unpack_batch(worker: Worker, batch: Frames) -> Piece {
  var started = List<HalfRead>(), finished = List<Columns>(), bytes = List<u8>()
  worker.take_turn((edit masses: MassReader) => {
    for frame in batch.frames {
      started.push(masses.start(frame.body()) catch _ { break })
    }
  })

  worker.take_turn((edit strengths: StrengthReader) => {
    for scan in started.take() {
      finished.push(strengths.finish(scan) catch _ { break })
    }
  })

  bytes.reserve(finished.sum(scan => 13 * scan.masses.size + 1))
  for i, frame in batch.frames {
    peaks = finished.get(i)?.peaks() else return Piece { bytes, sequel: :damage(frame.damage()) }
    frame.check(peaks) catch damage { return Piece { bytes, sequel: :damage(damage) } }
    scans.write(peaks, edit bytes)
  }

  Piece { bytes, sequel: batch.sequel }
}
