// Runs `pack` or `unpack` on several cores, with the same bytes and failures as on one. Workers
// take batches of scans through the codec's stages, as src/relay.stet describes, and the first core
// saves what they've finished.
part of main

// How many pieces each worker may have waiting, which has to last through a sync.
const max_unsaved = 2

// Besides those of its waiting pieces, a worker has a buffer that it's filling and one that's being
// saved. Its tray has room for them all, so handing one back never waits.
const max_buffers = max_unsaved + 2

// What comes after a batch.
type Sequel = more | end | bad_line(BadLine) | damage(Damage) | unreadable(io.Error)

// Once it's been saved, a piece's buffer goes back to its worker.
type Buffer = List<u8>

data Piece { bytes: Buffer, sequel: Sequel }

// Has each worker call `next_piece` until there are no more, and saves `start` and then the pieces.
// The first core saves them, and it's also a worker if there are no more cores than workers.
fn run_workers(
  count: Size,
  out: Output,
  start: [u8],
  next_piece: concurrent fn(Worker) -> Piece? fails Stopped,
) {
  spare_cores = Int(cores.count() > count)
  cores.each(count + spare_cores, core => {
    if core < spare_cores { return save_pieces(count, out, start) }
    worker = Worker { number: core - spare_cores, count }
    if core > 0 { return work(worker, next_piece) }
    _ = tasks.all(() => save_pieces(count, out, start), () => work(worker, next_piece))
  })
}

fn work(worker: Worker, next_piece: fn(Worker) -> Piece? fails Stopped) {
  while next_piece(worker) is some(piece) {
    relay.send(worker.number, piece)
    _ = tasks.yield_now()  // The pieces may be saved on this core.
  }
}

fn save_pieces(count: Size, out: Output, start: [u8]) {
  out.save(:as_it_grows, add => each_piece(count, start, add))
}

fn each_piece(count: Size, start: [u8], add: fn([u8]) fails io.Error) {
  var worker = 0, has_started = false
  loop {
    Piece { bytes, sequel } = relay.receive<Piece>(worker)

    // A run whose first line is bad gives no output at all.
    if not has_started and not bytes.is_empty() { add(start) }
    has_started = true
    add(bytes)
    match sequel {
      :more => relay.send<Buffer>(worker, bytes)
      :end => break
      :bad_line(line) => fail line
      :damage(damage) => fail damage
      :unreadable(error) => fail error
    }

    worker = (worker + 1) % count
  }
}

fn empty_buffer(worker: Worker) -> Buffer {
  var buffer = relay.try_receive<Buffer>(worker.number) else return []
  buffer.clear()
  buffer
}
