// Format 1, which is kept so that old runs still open. Only tests encode with it now.
//
// Turns each scan of a run into bytes, and back. A Codec learns from every scan, so the one that
// decodes a run has to see the same scans in the same order as the one that encoded it.
//
// A scan's bytes are one range-coded message, which has:
//
//   1. for each track, whether it's present, and if so its mass
//   2. the number of strays, and the gaps between their masses
//   3. each peak's strength, in the scan's order
//
// After the second part the decoder has all the masses, and matches them to the tracks just as the
// encoder did. From there on, both run the same function, `Model.follow`.
import ./companions { Companions }
import ./forecast { Forecaster }
import ./numbers { ErrorOdds, Guess }
import ./positions { Positions }
import ./range_coder { Decoder, Encoder, Garbled }
import /src/matching { is_ascending }
import /src/scans { Decoded, Peak, Whole, is_in_mass_order }
import ./strays { Strays }
import ./tracks { Tracks }
import /src/settings { Settings }

pub type Codec { model: Model, strays: Strays, strength_errors: ErrorOdds }

pub fn Codec.new(settings: Settings) -> Codec {
  Codec {
    model: Model {
      tracks: Tracks(settings),
      positions: Positions(),
      forecaster: Forecaster(),
      companions: Companions(),
    },
    strays: Strays(),
    strength_errors: ErrorOdds(),
  }
}

pub simd fn Codec.encode(edit self, peaks: [Peak]) -> List<u8> {
  proved require is_in_mass_order(peaks)

  masses: List<Whole> = peaks.map(peak => peak.mass)
  links = @model.tracks.link(masses)
  var found: List<Whole?> = List.filled(@model.tracks.all.size, none), stray_masses = List<Whole>()
  for i, mass in masses {
    if links[i] is some(index) { found[index] = mass } else { stray_masses.push(mass) }
  }

  var encoder = Encoder()
  @model.positions.write(edit encoder, @model.tracks, found)
  @strays.write_masses(edit encoder, stray_masses)
  _ = @model.follow(masses, links, (i, guess) => {
    strength = peaks[i].strength
    match guess {
      some(known) => @strength_errors.write(edit encoder, known, strength)
      none => @strays.write_size(edit encoder, strength)
    }

    strength
  })

  encoder.finish()
}

pub simd fn Codec.decode(edit self, bytes: [u8]) -> Decoded fails Garbled {
  var decoder = Decoder(bytes), tracked_masses = List<Whole>()
  @model.positions.read(edit decoder, @model.tracks, edit tracked_masses)
  if not tracked_masses.is_sorted() { tracked_masses.sort() }
  stray_masses = @strays.read_masses(edit decoder)
  masses = merged(tracked_masses, stray_masses)
  links = @model.tracks.link(masses)
  peaks = @model.follow(masses, links, (_, guess) => match guess {
    some(known) => @strength_errors.read(edit decoder, known)
    none => @strays.read_size(edit decoder)
  })

  Decoded(peaks, stray_masses.size)
}

type Model { tracks: Tracks, positions: Positions, forecaster: Forecaster, companions: Companions }
  claim @tracks.has_true_masses()

// Learns from a scan, and returns its peaks. `code` writes or reads the strength of the peak at an
// index, and returns it. It's given a guess unless the peak is a stray.
inline fn Model.follow<E>(
  edit self,
  masses: [Whole],
  links: [Size?],
  code: fn(Int, Guess?) -> Whole fails E,
) -> List<Peak> fails E {
  proved require is_ascending(masses), links.size == masses.size
  proved require every j in 0..links.size {
    every i in 0..j { links[j] is none or links[i] != links[j] }
  }

  var peaks = List<Peak>()
  peaks.reserve(masses.size)
  @forecaster.start_scan()
  for i, mass in masses {
    invariant peaks.size == i and every k, peak in peaks { peak.mass == masses[k] }

    index = links[i] else {
      peaks.push(Peak { mass, strength: code(i, none) })
      continue
    }

    forecast = @forecaster.forecast(@tracks, index)
    peak = Peak { mass, strength: code(i, forecast.guess) }
    edit track = @tracks.all[index]
    @forecaster.learn(edit track, forecast, peak.strength)
    @positions.learn(edit track, mass)
    track.extend(peak, @tracks.scan)
    peaks.push(peak)
  }

  @tracks.end_scan(peaks, links)
  @companions.review(edit @tracks)
  peaks
}

fn merged(many: [Whole], few: [Whole]) -> List<Whole> {
  proved require is_ascending(many), is_ascending(few)
  claim is_ascending(result)

  var all = List<Whole>(), next = 0
  all.reserve(many.size + few.size)
  for mass in many {
    while next < few.size and few[next] < mass {
      all.push(few[next])
      next += 1
    }

    all.push(mass)
  }

  all.extend(few[next..])
  all
}
