// The layout of a packed run.
//
//   4 bytes   "PKPK"
//   1 byte    the format's version, which is 3, 2 from before labels, or 1 for src/format1
//   a frame with the tolerance and the longest absence, each in LEB128
//   a frame for each scan, whose body is its labels, as src/roster.stet writes them, and then what
//     the codec writes, which is never empty
//   a frame with no body, which marks the end
//
// A frame is:
//
//   LEB128    the size of the body, less the first byte of any labels
//   the body
//   4 bytes   a CRC-32, lowest byte first
//
// The CRC runs on from frame to frame, so it notices one that's lost or moved. It covers each
// frame's size and body, then any time and name, and then its peaks as pairs of 64-bit numbers. So
// it also notices if the decoder gets anything but what the encoder was given.
import crc
import leb128
import ./codec { ScanReader, ScanWriter }
import ./format1/codec as format1
import ./labels as labeling { Labels }
import ./roster { Roster }
import ./scans { Decoded, Peak, Whole, is_in_mass_order }
import ./series as by_series { Series, unnamed }
import ./settings { Settings }

const magic = "PKPK"
const check_size = 4

// Format 3's CRC starts from its version, so that damage can't pass a run off as another format.
pub table Format | version: u8 | has_old_codec: Bool | has_labels: Bool | first_crc: u32 {
  one            | 1           | true                | false            | 0
  two            | 2           | false               | false            | 0
  three          | 3           | false               | true             | 3
}

// This is the one that `pack` writes.
const newest = Format.three

// `after` is how many scans were unpacked before the damage.
pub type Damage =
  | not_packed
  | other_version(u8)
  | corrupt(after: Int)
  | cut_short(after: Int)
  | trailing_bytes

pub Damage is Shown {
  fn text(self) -> Text {
    match self {
      :not_packed => "this isn't a packed run"
      :other_version(found) =>
        "the run is in format {found}, and this program reads 1 to {newest.version}"
      :corrupt(after) => "the run is damaged after {after.with_noun("scan", "scans")}"
      :cut_short(after) => "the run is cut short after {after.with_noun("scan", "scans")}"
      :trailing_bytes => "there's more data after the end of the run"
    }
  }
}

pub data Packer { roster: Roster, scans: ScanWriter, framer: Framer }

// Adds the start of a run to `output`.
pub fn Packer.start(settings: Settings, edit output: List<u8>) -> Packer {
  framer = Framer.start(newest, settings, edit output)
  Packer { roster: Roster(), scans: ScanWriter(settings), framer }
}

pub fn Packer.add(edit self, labels: Labels, peaks: [Peak], edit output: List<u8>) {
  proved require is_in_mass_order(peaks)

  var label_bytes = List<u8>()
  series = @roster.write(labels, edit label_bytes)
  @framer.add(@scans.encode(series, peaks), peaks, edit output, label_bytes, labels)
}

// Adds the end of the run to `output`.
pub fn Packer.finish(edit self, edit output: List<u8>) { @framer.finish(edit output) }

// A frame's size leaves out the first byte of any labels. If that byte could make the size itself
// longer, a scan with no labels would sometimes take two bytes more than in format 2.
fn uncounted_bytes(has_labels: Bool) -> Int { Int(has_labels) }

pub type Framer { crc: u32 }

// Adds the start of a run to `output`. Only tests start one in an older format.
pub fn Framer.start(format: Format, settings: Settings, edit output: List<u8>) -> Framer {
  output.extend(magic)
  output.push(format.version)
  var framer = Framer { crc: format.first_crc }
  framer.add(settings_body(settings), [], edit output)
  framer
}

// Adds a frame that holds `label_bytes` and `body`. Its CRC also covers the `labels` and the
// `peaks` that those stand for.
pub fn Framer.add(
  edit self,
  body: [u8],
  peaks: [Peak],
  edit output: List<u8>,
  label_bytes: [u8] = [],
  labels: Labels = Labels {},
) {
  start = output.size
  size = label_bytes.size + body.size - uncounted_bytes(not label_bytes.is_empty())
  leb128.put(edit output, u64(size))
  output.extend(label_bytes)
  output.extend(body)
  @crc = next_crc(@crc, output[start..], labels, peaks)
  output.put_le32(@crc)
}

pub fn Framer.finish(edit self, edit output: List<u8>) { @add([], [], edit output) }

// `checked` is the size and the body. A frame brings the CRC that it runs on from, so that it can
// be checked on any core.
pub type Frame {
  pub readonly labels: Labels = Labels {},
  pub readonly series: Series = unnamed,
  checked: List<u8>,
  body_start: Size,
  previous_crc: u32,
  crc: u32,
  scans_before: Int,
} where body_start <= checked.size

// Returns what comes after any labels.
pub fn Frame.body(self) -> [u8] { @checked[@body_start..] }

pub fn Frame.damage(self) -> Damage { :corrupt(@scans_before) }

pub fn Frame.check(self, peaks: [Peak]) fails Damage {
  if next_crc(@previous_crc, @checked, @labels, peaks) != @crc { fail @damage() }
}

pub data Header { format: Format, settings: Settings }

type Stage = start | settings(Format) | scans | ended

// Cuts a packed run into frames. It takes pieces of any size, and the bytes before `at` are used
// up.
pub type Splitter {
  pub readonly header: Header? = none,
  stage: Stage = :start,
  pending: List<u8> = [],
  at: Size = 0,
  crc: u32 = 0,
  scan_count: Int = 0,
  roster: Roster = Roster(),
}

pub fn Splitter.new() -> Splitter { Splitter {} }

pub fn Splitter.feed(edit self, piece: [u8]) {
  @pending.remove_range(0, @at)
  @at = 0
  @pending.extend(piece)
}

// Returns the next scan's frame, unchecked, or none if it hasn't all arrived.
pub fn Splitter.next(edit self) -> Frame? fails Damage {
  if @stage is :start {
    format = try read_format(@pending)
    @stage = :settings(format)
    @crc = format.first_crc
    @at = magic.size + 1
  }

  while @stage is not :ended {
    frame = try @next_frame()
    if @stage is :scans and not frame.body().is_empty() {
      @scan_count += 1
      return frame
    }

    frame.check([])
    if @stage is :settings(format) {
      settings = read_settings(frame.body()) else fail frame.damage()
      @header = Header { format, settings }
      @stage = :scans
    } else {
      @stage = :ended
    }
  }

  if @at < @pending.size { fail :trailing_bytes }
  none
}

// Call this when the input has ended, and `next` has returned none.
pub fn Splitter.finish(self) fails Damage {
  if @stage is :start and @pending.size < magic.size { fail :not_packed }
  if @stage is not :ended { fail :cut_short(@scan_count) }
}

fn Splitter.next_frame(edit self) -> Frame? fails Damage {
  bytes = @pending[@at..]
  var start = 0
  size = leb128.read(bytes, edit start) else {
    if bytes.size >= leb128.max_size { fail :corrupt(@scan_count) }
    return none
  }

  // Only a scan has labels. The settings come before there's a header, and the end has no body.
  has_labels = size > 0 and @header is some(header) and header.format.has_labels
  uncounted = uncounted_bytes(has_labels)
  if size > bytes.size - start - uncounted - check_size { return none }
  end = start + uncounted + Int(size)
  var frame = Frame {
    checked: copy bytes[..end],
    body_start: start,
    previous_crc: @crc,
    crc: bytes.load_le32(end),
    scans_before: @scan_count,
  }

  if has_labels {
    (labels, series) = @roster.read(frame.checked, edit start) else fail frame.damage()
    if start == end { fail frame.damage() }
    (frame.labels, frame.series, frame.body_start) = (labels, series, start)
  }

  @at += end + check_size
  @crc = frame.crc
  frame
}

// Returns the settings, if these bytes hold the whole start of a run that src/codec.stet reads.
pub fn peek_settings(bytes: [u8]) -> Settings? {
  var splitter = Splitter {}
  splitter.feed(bytes)
  _ = splitter.next() catch _ { none }  // Any damage is reported when the run is read.
  header = try splitter.header
  if header.format.has_old_codec { none } else { header.settings }
}

type AnyReader = old_codec(format1.Codec) | new_codec(ScanReader)

fn AnyReader.new(header: Header) -> AnyReader {
  if header.format.has_old_codec {
    :old_codec(format1.Codec(header.settings))
  } else {
    :new_codec(ScanReader(header.settings))
  }
}

fn AnyReader.decode(edit self, series: Series, body: [u8]) -> Decoded {
  match edit self {
    :old_codec(reader) => reader.decode(body)
    :new_codec(reader) => reader.decode(series, body)
  }
}

// Unpacks a run of any format, a scan at a time.
pub type Unpacker { splitter: Splitter = Splitter {}, scans: AnyReader? = none }

pub fn Unpacker.new() -> Unpacker { Unpacker {} }

pub fn Unpacker.feed(edit self, piece: [u8]) { @splitter.feed(piece) }

// Returns the next scan once it has passed its check, or none if it hasn't all arrived.
// Without `inline`, a run of tiny scans takes a tenth longer to unpack.
pub inline fn Unpacker.next(edit self) -> (Labels, Decoded)? fails Damage {
  frame = try @splitter.next()
  scan = @decode(frame)
  (take frame.labels, scan)
}

inline fn Unpacker.decode(edit self, frame: Frame) -> Decoded fails Damage {
  if @scans is none { @scans = AnyReader(@header()) }
  edit reader = @scans else panic("it has just been made")
  scan = reader.decode(frame.series, frame.body()) catch _ { fail frame.damage() }
  frame.check(scan.peaks)
  scan
}

// Call this when the input has ended, and `next` has returned none.
pub fn Unpacker.finish(self) fails Damage { @splitter.finish() }

fn Unpacker.header(self) -> Header {
  @splitter.header else panic("the header comes before any scan, and the end")
}

// Packs a run of any format again, with its own settings, so that more scans can follow its last.
// The packer has to learn from every scan, so it can't just start where the old bytes end.
pub type Repacker { unpacker: Unpacker = Unpacker {}, packer: Packer? = none }

pub fn Repacker.new() -> Repacker { Repacker {} }

// Adds each scan that this piece completes to `output`.
pub fn Repacker.feed(edit self, piece: [u8], edit output: List<u8>) fails Damage {
  // A scan is only packed again with the very labels and peaks that have just passed their check.
  claim before Packer.add(_, labels, peaks, _) {
    last Frame.check(frame, checked) returned _ and frame.labels == labels and checked == peaks
  }

  // It packs as many scans as it unpacks.
  claim if succeeds { Packer.add.calls.size == Unpacker.decode.calls.size }

  @unpacker.feed(piece)
  while @unpacker.next() is some((labels, scan)) {
    @started(edit output).add(labels, scan.peaks, edit output)
  }
}

// Call this when the old run has ended. Returns the packer, which hasn't ended the new one.
pub fn Repacker.finish(edit self, edit output: List<u8>) -> edit Packer fails Damage {
  @unpacker.finish()
  @started(edit output)
}

fn Repacker.started(edit self, edit output: List<u8>) -> edit Packer {
  if @packer is none {
    @packer = Packer.start(@unpacker.header().settings, edit output)
  }

  @packer else panic("it has just been started")
}

// Returns none if the run's start hasn't all arrived.
fn read_format(bytes: [u8]) -> Format? fails Damage {
  if not magic.bytes.starts_with(bytes.first_items(magic.size)) { fail :not_packed }
  version = try bytes.get(magic.size)
  Format.all.first_where(format => format.version == version) else fail :other_version(version)
}

fn settings_body(settings: Settings) -> List<u8> {
  var body = List<u8>()
  leb128.put(edit body, u64(settings.tolerance))
  leb128.put(edit body, u64(settings.max_absence))
  body
}

// Both ends follow tracks with the same settings.
pub proof fn settings_come_back(settings: Settings) {
  claim read_settings(settings_body(settings)) == settings
}

fn read_settings(body: [u8]) -> Settings? {
  var at = 0
  tolerance = try Whole.of(try leb128.read(body, edit at))
  max_absence = try Whole.of(try leb128.read(body, edit at))
  if at == body.size { Settings { tolerance, max_absence } } else { none }
}

simd fn next_crc(previous: u32, frame: [u8], labels: Labels, peaks: [Peak]) -> u32 {
  var sum = crc.crc32(previous, frame), bytes = [u8(0); 4096]
  if labels.time is some(time) { sum = crc.crc32(sum, u64(time).le_bytes()) }
  if labels.series is some(name) { sum = crc.crc32(sum, name) }
  for group in peaks.chunks(bytes.size / 16) {
    for i, peak in group {
      bytes.store_le64(16 * i, u64(peak.mass))
      bytes.store_le64(16 * i + 8, u64(peak.strength))
    }

    sum = crc.crc32(sum, bytes[..16 * group.size])
  }

  sum
}
