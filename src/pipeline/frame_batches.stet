// Cuts a packed run into the batches of frames that `unpack`'s workers take.
part of main

// A batch has to be worth moving each stage's state to another core for.
const packed_per_batch = 40 * 1024
const max_frames_per_batch = 128

// A few packed bytes can stand for any number of peaks, so it's this that bounds `unpack`'s memory.
const tracks_per_batch = 16_000

// It reads each frame's masses too, since only they show how large the scan is.
type FrameSource {
  input: io.Reader,
  masses: MassReader,
  splitter: Splitter = Splitter(),
  has_ended: Bool = false,
}

// `started` has an item for each frame.
data Frames { frames: List<Frame> = [], started: List<HalfRead> = [], sequel: Sequel = :more }

// Returns none once the last batch has been taken. It never holds a frame back to wait for another.
fn FrameSource.next(edit self) -> Frames? {
  if @has_ended { return none }
  var batch = Frames {}
  batch.sequel = @read_into(edit batch) catch failure {
    match failure {
      Damage(damage) => Sequel.damage(damage)
      io.Error(error) => Sequel.unreadable(error)
    }
  }

  @has_ended = batch.sequel is not :more
  batch
}

fn FrameSource.read_into(edit self, edit batch: Frames) -> Sequel {
  var size = 0, tracks = 0
  while size < packed_per_batch
      and tracks < tracks_per_batch
      and batch.frames.size < max_frames_per_batch {
    if @splitter.next() is some(frame) {
      scan = @masses.start(frame.series, frame.body()) catch _ { fail frame.damage() }
      size += frame.body().size
      tracks += scan.track_count()
      batch.frames.push(frame)
      batch.started.push(scan)
    } else if size > 0 and @input.size() is none {
      break
    } else if @input.next() is some(piece) {
      @splitter.feed(piece)
    } else {
      @splitter.finish()
      return :end
    }
  }

  :more
}
