// The layout of a packed run.
//
//   4 bytes   "PKPK"
//   1 byte    the format's version
//   a frame with the tolerance and the longest absence, each in LEB128
//   a frame for each scan, whose body the codec writes, and is never empty
//   a frame with no body, which marks the end
//
// A frame is:
//
//   LEB128    the size of the body
//   the body
//   4 bytes   a CRC-32, lowest byte first
//
// The CRC runs on from frame to frame, so it notices one that's lost or moved. It covers
// each frame's size and body, and then its peaks as pairs of 64-bit numbers. So it also notices if
// the decoder gets anything but what the encoder was given.
import crc
import leb128
import ./format1/codec { Codec }
import ./scans { Peak, Whole, is_in_mass_order }
import ./settings { Settings }

const magic = "PKPK"
const version: u8 = 1
const check_size = 4

// `after` is how many scans were unpacked before the damage.
pub type Damage =
  | not_packed
  | other_version(u8)
  | corrupt(after: Int)
  | cut_short(after: Int)
  | trailing_bytes

pub Damage is Shown {
  fn text(self) -> Text {
    match self {
      :not_packed => "this isn't a packed run"
      :other_version(found) => "the run is in format {found}, and this program reads {version}"
      :corrupt(after) => "the run is damaged after {after.with_noun("scan", "scans")}"
      :cut_short(after) => "the run is cut short after {after.with_noun("scan", "scans")}"
      :trailing_bytes => "there's more data after the end of the run"
    }
  }
}

pub type Packer { codec: Codec, check: RunningCheck }

// Adds the start of a run to `output`.
pub fn Packer.start(settings: Settings, edit output: List<u8>) -> Packer {
  output.extend(magic)
  output.push(version)
  var check = RunningCheck {}
  write_frame(settings_body(settings), [], edit check, edit output)
  Packer { codec: Codec(settings), check }
}

pub fn Packer.add(edit self, peaks: [Peak], edit output: List<u8>) {
  proved require is_in_mass_order(peaks)

  write_frame(@codec.encode(peaks), peaks, edit @check, edit output)
}

pub fn Packer.finish(take self, edit output: List<u8>) {
  write_frame([], [], edit @check, edit output)
}

fn write_frame(body: [u8], peaks: [Peak], edit check: RunningCheck, edit output: List<u8>) {
  start = output.size
  leb128.put(edit output, u64(body.size))
  output.extend(body)
  check.add(output[start..], peaks)
  output.put_le32(check.crc)
}

type Stage = start | settings | scans(Codec) | ended

// Takes a packed run in pieces of any size. It holds only the frame that hasn't all arrived yet.
pub type Unpacker {
  stage: Stage = :start,
  pending: List<u8> = [],
  check: RunningCheck = RunningCheck {},
  scan_count: Int = 0,
}

pub fn Unpacker.new() -> Unpacker { Unpacker {} }

// Calls `visit` with each scan that this piece completes, once that scan has passed its check.
pub fn Unpacker.feed<E>(edit self, piece: [u8], visit: fn([Peak]) fails E) fails E | Damage {
  @pending.extend(piece)
  var at = 0
  if @stage is :start {
    at = read_start(@pending) else return
    @stage = :settings
  }

  while @stage is not :ended {
    corrupt = Damage.corrupt(@scan_count)
    frame = frame_at(@pending[at..], corrupt) else break
    at += frame.checked.size + check_size
    if edit @stage is :scans(codec) and not frame.body.is_empty() {
      peaks = codec.decode(frame.body) catch _ { fail corrupt }
      if not @check.accepts(frame, peaks) { fail corrupt }
      @scan_count += 1
      visit(peaks)
    } else if not @check.accepts(frame, []) {
      fail corrupt
    } else if @stage is :settings {
      @stage = :scans(Codec(read_settings(frame.body) else fail corrupt))
    } else {
      @stage = :ended
    }
  }

  @pending.remove_range(0, at)
  if @stage is :ended and not @pending.is_empty() { fail Damage.trailing_bytes }
}

// Call this when the input has ended.
pub fn Unpacker.finish(take self) fails Damage {
  if @stage is :start and @pending.size < magic.size { fail :not_packed }
  if @stage is not :ended { fail :cut_short(@scan_count) }
}

// Returns the size of the run's start, or none if it hasn't all arrived.
fn read_start(bytes: [u8]) -> Size? fails Damage {
  if not magic.bytes.starts_with(bytes.first_items(magic.size)) { fail :not_packed }
  found = try bytes.get(magic.size)
  if found != version { fail :other_version(found) }
  magic.size + 1
}

fn settings_body(settings: Settings) -> List<u8> {
  var body = List<u8>()
  leb128.put(edit body, u64(settings.tolerance))
  leb128.put(edit body, u64(settings.max_absence))
  body
}

fn read_settings(body: [u8]) -> Settings? {
  var at = 0
  tolerance = try Whole.of(try leb128.read(body, edit at))
  max_absence = try Whole.of(try leb128.read(body, edit at))
  if at == body.size { Settings { tolerance, max_absence } } else { none }
}

// `checked` is the size and the body.
data Frame { checked: [u8], body: [u8], crc: u32 }

// Returns the frame that the bytes begin with, or none if it hasn't all arrived.
fn frame_at(bytes: [u8], corrupt: Damage) -> Frame? fails Damage {
  var start = 0
  size = leb128.read(bytes, edit start) else {
    if bytes.size >= leb128.max_size { fail corrupt }
    return none
  }

  if size > bytes.size - start - check_size { return none }
  end = start + Int(size)
  Frame { checked: bytes[..end], body: bytes[start..end], crc: bytes.load_le32(end) }
}

type RunningCheck { crc: u32 = 0 }

fn RunningCheck.accepts(edit self, frame: Frame, peaks: [Peak]) -> Bool {
  @add(frame.checked, peaks)
  @crc == frame.crc
}

fn RunningCheck.add(edit self, frame: [u8], peaks: [Peak]) {
  @crc = crc.crc32(@crc, frame)
  var bytes = [u8(0); 4096]
  for group in peaks.chunks(bytes.size / 16) {
    for i, peak in group {
      bytes.store_le64(16 * i, u64(peak.mass))
      bytes.store_le64(16 * i + 8, u64(peak.strength))
    }

    @crc = crc.crc32(@crc, bytes[..16 * group.size])
  }
}
