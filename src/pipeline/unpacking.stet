// The stages that `unpack`'s workers take each batch through.
part of main

// No stage can run on two cores at once, so more workers than this would only wait.
const max_unpackers = 3

// This is the size of a peak such as "195000:42000 ". It's only a guess at the room that a batch's
// text needs, and a buffer grows if that's too little.
const usual_peak_size = 13

fn unpack_on_cores(take input: io.Reader, settings: Settings, choice: Choice, out: Output) {
  workers = min(cores.count(), max_unpackers)
  ScanReader { masses, strengths } = ScanReader(settings)

  // A slow reader keeps every tray full, and a stream has no sync to last through.
  room = if out.kind().can_sync_early { max_unsaved } else { 1 }
  with Relay<Piece> = relay.empty_trays<Piece>(workers, room),
      Relay<Buffer> = relay.empty_trays<Buffer>(workers, max_buffers),
      Relay<FrameSource> = relay.trays(workers, FrameSource { input, masses }),
      Relay<StrengthReader> = relay.trays(workers, strengths) {
    run_workers(workers, out, [], worker => {
      unpack_batch(worker, choice, try worker.take_turn<FrameSource, Frames?>(FrameSource.next))
    })
  }
}

// Each step stops at the first scan that's damaged. The batches after that one fail too or decode
// to nonsense, and are never written.
fn unpack_batch(worker: Worker, choice: Choice, take batch: Frames) -> Piece {
  // No scan is turned into text unless those very peaks have just passed their frame's check.
  claim before scans.write(written, _) {
    last Frame.check(_, checked) returned _ and checked == written
  }

  // Its labels are that frame's, and they were chosen.
  claim before write_line(labels, _, _) {
    last Frame.check(frame, _) returned _ and frame.labels == labels and choice.keeps(labels)
  }

  var started = take batch.started, finished = List<Columns>()
  worker.take_turn((edit strengths: StrengthReader) => {
    for scan in started.take() {
      finished.push(strengths.finish(scan) catch _ { break })
    }
  })

  var bytes = empty_buffer(worker)
  bytes.reserve(finished.sum(scan => usual_peak_size * scan.masses.size + 1))
  for i, frame in batch.frames {
    peaks = finished.get(i)?.peaks() else return Piece { bytes, sequel: :damage(frame.damage()) }
    frame.check(peaks) catch damage { return Piece { bytes, sequel: :damage(damage) } }
    if choice.keeps(frame.labels) { write_line(frame.labels, peaks, edit bytes) }
  }

  Piece { bytes, sequel: batch.sequel }
}
