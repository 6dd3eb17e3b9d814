import ./labels as labeling { Name }
import /test/old_formats

const tight = Settings { tolerance: 1, max_absence: 2 }

data Scan { labels: Labels = Labels {}, peaks: List<Peak> }

const unlabeled: List<Scan> = [
  Scan { peaks: [Peak { mass: 100, strength: 50 }, Peak { mass: 200, strength: 7000 }] },
  Scan { peaks: [Peak { mass: 100, strength: 55 }] },
  Scan { peaks: [] },
  Scan { peaks: [Peak { mass: 101, strength: 60 }, Peak { mass: 150, strength: 1 }] },
]

const sample: List<Scan> = unlabeled + [
  Scan { labels: Labels { time: 900, series: Name(['a']) }, peaks: unlabeled[1].peaks },
  Scan { labels: Labels { series: Name(['c']) }, peaks: [] },
  Scan { labels: Labels { time: 0 }, peaks: unlabeled[3].peaks },
  Scan { labels: Labels { time: 800, series: Name(['a']) }, peaks: unlabeled[0].peaks },
]

// Returns the start, each scan's frame and the end.
fn packed_parts(run: [Scan]) -> List<List<u8>> {
  var parts = List<List<u8>>(), output = List<u8>()
  var packer = Packer.start(tight, edit output)
  parts.push(output.take())
  for scan in run {
    packer.add(scan.labels, scan.peaks, edit output)
    parts.push(output.take())
  }

  packer.finish(edit output)
  parts + [output]
}

fn packed(run: [Scan]) -> List<u8> { packed_parts(run).join([]) }

fn packed_in(format: Format, run: [Scan]) -> List<u8> {
  if format == newest { return packed(run) }
  old_formats.pack(format, run.map(scan => scan.peaks), tight)
}

// Adds the scans that this piece completes to `run`.
fn Unpacker.feed_into(edit self, edit run: List<Scan>, piece: [u8]) {
  @feed(piece)
  while @next() is some((labels, scan)) { run.push(Scan { labels, peaks: scan.peaks }) }
}

// Returns the scans that came out, and the damage that stopped them.
fn unpacked(bytes: [u8], piece_size: Int = 1000) -> (List<Scan>, Damage?) {
  var unpacker = Unpacker(), run = List<Scan>()
  {
    for piece in bytes.chunks(piece_size) { unpacker.feed_into(edit run, piece) }

    unpacker.finish()
  } catch damage {
    return (run, damage)
  }

  (run, none)
}

test "a run comes back, however its bytes are split" {
  expect unpacked(packed(sample), each(1, 2, 7, 1000)) == (sample, none)
  expect unpacked(packed_in(each(:one, :two), unlabeled), each(1, 1000)) == (unlabeled, none)
  expect unpacked(packed([])) == ([], none)
}

test "each scan comes out as soon as its own frame is in" {
  parts = packed_parts(sample)
  var unpacker = Unpacker(), run = List<Scan>()
  for count, part in parts[..=sample.size] {
    unpacker.feed_into(edit run, part)
    expect run == sample[..count]
  }
}

test "a run that's cut short anywhere is refused, after its whole scans" {
  bytes = packed(sample)
  for size in magic.size..bytes.size {
    (run, damage) = unpacked(bytes[..size])
    expect damage == :cut_short(run.size) and sample.first_items(run.size) == run
  }
}

test "any flipped bit is noticed, and no wrong scan comes out" {
  (format, given) = each(
    (Format.one, unlabeled),
    (Format.two, unlabeled),
    (Format.three, sample),
    (:two, []),
    (:three, []),
  )
  bytes = packed_in(format, given)
  for bit in 0..8 * bytes.size {
    var damaged = copy bytes
    damaged[bit / 8] ^= u8(1) << (bit % 8)
    (run, damage) = unpacked(damaged)
    expect damage is not none and given.first_items(run.size) == run
  }
}

test "a frame that's lost or repeated is noticed" {
  parts = packed_parts(sample)
  expect unpacked((parts[..3] + parts[4..]).join([])) == (copy sample[..2], :corrupt(2))
  expect unpacked((parts[..3] + parts[2..]).join([])) == (copy sample[..2], :corrupt(2))
}

test "the settings are stored" (settings: Settings) {
  expect read_settings(settings_body(settings)) == settings
  expect read_settings(settings_body(settings) + [0]) is none
}

test "other data is refused" {
  expect unpacked(each("", "PK", "100:50 200:7000\n")) == ([], :not_packed)
  expect unpacked(concat([magic, [u8(9)]])) == ([], :other_version(9))
  expect unpacked(packed(sample) + [0], each(1, 1000)) == (sample, :trailing_bytes)
  expect unpacked(packed_parts([])[0] + List.filled(10, u8(255))) == ([], :corrupt(0))
}

test "settings that make no sense are refused, though their CRC is right" {
  var bytes = concat([magic, [newest.version]]), framer = Framer { crc: newest.first_crc }
  framer.add(each([u8(3)], [3, 3, 3], List.filled(9, u8(255)) + [1, 3]), [], edit bytes)
  expect unpacked(bytes) == ([], :corrupt(0))
}

test "a scan that decodes to other peaks or labels than were packed is refused" {
  var bytes = List<u8>(), label_bytes = List<u8>()
  var packer = Packer.start(tight, edit bytes)
  (labels, peak) = (Labels { time: 0, series: Name(['a']) }, Peak { mass: 100, strength: 50 })
  (packed_labels, packed_peak) = each(
    (labels, Peak { ..peak, mass: 101 }),
    (labels, Peak { ..peak, strength: 51 }),
    (Labels { ..labels, time: each(1, none) }, peak),
    (Labels { ..labels, series: each(Name(['b']), none) }, peak),
  )

  body = packer.scans.encode(packer.roster.write(labels, edit label_bytes), [peak])
  packer.framer.add(body, [packed_peak], edit bytes, label_bytes, packed_labels)
  packer.finish(edit bytes)
  expect unpacked(bytes) == ([], :corrupt(0))
}

test "a frame with labels and nothing else doesn't end the run" {
  var bytes = List<u8>()
  var packer = Packer.start(tight, edit bytes)
  packer.framer.add([], [], edit bytes, [1, 0], Labels { time: 0 })
  expect unpacked(bytes) == ([], :corrupt(0))
}

test "a scan with no labels takes one byte more than in format 2, whatever its size" {
  for size in 0..150 {
    run = [Scan { peaks: List.filled_by(size, i => Peak { mass: i, strength: 0 }) }]
    expect packed(run).size == packed_in(:two, run).size + 1
  }
}

// Packs the run in `bytes` again, with more scans after its own.
fn extended(bytes: [u8], more: [Scan], piece_size: Int = 1000) -> List<u8> {
  var repacker = Repacker(), output = List<u8>()
  for piece in bytes.chunks(piece_size) { repacker.feed(piece, edit output) }
  edit packer = repacker.finish(edit output)
  for scan in more { packer.add(scan.labels, scan.peaks, edit output) }
  packer.finish(edit output)
  output
}

test "a run that's extended is the one that packing all its scans at once gives" {
  (format, given) = each((Format.one, unlabeled), (Format.two, unlabeled), (Format.three, sample))
  join = each(0..=given.size)
  expect extended(packed_in(format, given[..join]), sample[join..], each(1, 1000)) == packed(sample)
}

test "a run that's cut short or damaged anywhere isn't extended" {
  bytes = packed(sample)
  for at in 0..bytes.size {
    var flipped = copy bytes
    flipped[at] ^= 4
    expect extended(flipped, sample) fails Damage(_)
    expect extended(bytes[..at], sample) fails Damage(_)
  }

  expect extended(bytes + [0], sample) fails :trailing_bytes
}
