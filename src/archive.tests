const sample: List<List<Peak>> = [
  [Peak { mass: 100, strength: 50 }, Peak { mass: 200, strength: 7000 }],
  [Peak { mass: 100, strength: 55 }],
  [],
  [Peak { mass: 101, strength: 60 }, Peak { mass: 150, strength: 1 }],
]

// Returns the start, each scan's frame and the end.
fn packed_parts(run: [List<Peak>]) -> List<List<u8>> {
  var parts = List<List<u8>>(), output = List<u8>()
  var packer = Packer.start(Settings { tolerance: 1, max_absence: 2 }, edit output)
  parts.push(output.take())
  for scan in run {
    packer.add(scan, edit output)
    parts.push(output.take())
  }

  packer.framer.finish(edit output)
  parts + [output]
}

fn packed(run: [List<Peak>]) -> List<u8> { packed_parts(run).join([]) }

fn packed_in_format_1(run: [List<Peak>]) -> List<u8> {
  settings = Settings { tolerance: 1, max_absence: 2 }
  var output = concat([magic, [u8(1)]]), framer = Framer {}, old_codec = format1.Codec(settings)
  framer.add(settings_body(settings), [], edit output)
  for scan in run { framer.add(old_codec.encode(scan), scan, edit output) }
  framer.finish(edit output)
  output
}

// Returns the scans that came out, and the damage that stopped them.
fn unpacked(bytes: [u8], piece_size: Int = 1000) -> (List<List<Peak>>, Damage?) {
  var unpacker = Unpacker(), run = List<List<Peak>>()
  {
    for piece in bytes.chunks(piece_size) { unpacker.feed(piece, scan => run.push(copy scan)) }
    unpacker.finish()
  } catch damage {
    return (run, damage)
  }

  (run, none)
}

test "a run comes back, however its bytes are split" {
  expect unpacked(packed(sample), each(1, 2, 7, 1000)) == (sample, none)
  expect unpacked(packed_in_format_1(sample), each(1, 1000)) == (sample, none)
  expect unpacked(packed([])) == ([], none)
}

test "each scan comes out as soon as its own frame is in" {
  parts = packed_parts(sample)
  var unpacker = Unpacker(), run = List<List<Peak>>()
  for count, part in parts[..=sample.size] {
    unpacker.feed(part, scan => run.push(copy scan))
    expect run == sample[..count]
  }
}

test "a run that's cut short anywhere is refused, after its whole scans" {
  bytes = packed(sample)
  for size in magic.size..bytes.size {
    (run, damage) = unpacked(bytes[..size])
    expect damage == :cut_short(run.size) and sample.first_items(run.size) == run
  }
}

test "any flipped bit is noticed, and no wrong scan comes out" {
  bytes = if each(1, 2) == 1 { packed_in_format_1(sample) } else { packed(sample) }
  for bit in 0..8 * bytes.size {
    var damaged = copy bytes
    damaged[bit / 8] ^= u8(1) << (bit % 8)
    (run, damage) = unpacked(damaged)
    expect damage is not none and sample.first_items(run.size) == run
  }
}

test "a frame that's lost or repeated is noticed" {
  parts = packed_parts(sample)
  expect unpacked((parts[..3] + parts[4..]).join([])) == (copy sample[..2], :corrupt(2))
  expect unpacked((parts[..3] + parts[2..]).join([])) == (copy sample[..2], :corrupt(2))
}

test "the settings are stored" (settings: Settings) {
  expect read_settings(settings_body(settings)) == settings
  expect read_settings(settings_body(settings) + [0]) is none
}

test "other data is refused" {
  expect unpacked(each("", "PK", "100:50 200:7000\n")) == ([], :not_packed)
  expect unpacked(concat([magic, [u8(9)]])) == ([], :other_version(9))
  expect unpacked(packed(sample) + [0], each(1, 1000)) == (sample, :trailing_bytes)
  expect unpacked(packed_parts([])[0] + List.filled(10, u8(255))) == ([], :corrupt(0))
}

test "settings that make no sense are refused, though their CRC is right" {
  var bytes = concat([magic, [version]]), framer = Framer {}
  framer.add(each([u8(3)], [3, 3, 3], List.filled(9, u8(255)) + [1, 3]), [], edit bytes)
  expect unpacked(bytes) == ([], :corrupt(0))
}

test "a scan that decodes to other peaks than were packed is refused" {
  settings = Settings { tolerance: 1, max_absence: 2 }
  var bytes = List<u8>()
  var packer = Packer.start(settings, edit bytes)
  packed_peak = each(Peak { mass: 101, strength: 50 }, Peak { mass: 100, strength: 51 })
  packer.framer.add(
    packer.scans.encode(unnamed, [Peak { mass: 100, strength: 50 }]),
    [packed_peak],
    edit bytes,
  )
  packer.framer.finish(edit bytes)
  expect unpacked(bytes) == ([], :corrupt(0))
}
