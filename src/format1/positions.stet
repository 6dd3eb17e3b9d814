// Codes which tracks are in a scan, and at what masses.
import ./guessing { Roughness, UsualError, moved }
import ./numbers { ErrorOdds, Guess }
import ./range_coder { Decoder, Encoder, FlagOdds, Garbled }
import /src/scans { Whole }
import ./tracks { Track, Tracks }

// What's known of where one track's peaks fall. `center` is their running mean, measured from the
// latest of them so that a float can hold it however large the mass is.
pub type Wander { center: F32 = 0.0, roughness: Roughness = Roughness() }

pub fn Wander.new() -> Wander { Wander {} }

// What's known of all tracks. Faint ones are missed more often, and their masses are less exact.
pub type Positions { presence: List<FlagOdds>, usual_errors: List<UsualError>, errors: ErrorOdds }

const strength_widths = 64
const ages = 4
const absences = 3

pub fn Positions.new() -> Positions {
  Positions {
    presence: List.filled(strength_widths * ages * absences, FlagOdds()),
    usual_errors: List.filled(strength_widths * ages, UsualError()),
    errors: ErrorOdds(),
  }
}

// `found` has each track's mass in this scan, or none if it's absent.
pub simd fn Positions.write(edit self, edit encoder: Encoder, tracks: Tracks, found: [Whole?]) {
  for index, track in tracks.all {
    encoder.flag(edit @presence[presence_kind(track, tracks.scan)], found[index] is not none)
    if found[index] is some(mass) and tracks.settings.tolerance > 0 {
      @errors.write(edit encoder, @guess(track), mass)
    }
  }
}

// Adds the masses of the tracks that are present. Tracks can cross, so they may be out of order.
pub simd fn Positions.read(
  edit self,
  edit decoder: Decoder,
  tracks: Tracks,
  edit masses: List<Whole>,
) fails Garbled {
  for track in tracks.all {
    if not decoder.flag(edit @presence[presence_kind(track, tracks.scan)]) { continue }
    is_exact = tracks.settings.tolerance == 0
    masses.push(if is_exact { track.peak.mass } else { @errors.read(edit decoder, @guess(track)) })
  }
}

// Call this before the track is extended to the mass.
pub inline fn Positions.learn(edit self, edit track: Track, mass: Whole) {
  error = F32(mass - track.peak.mass) - track.wander.center
  @usual_errors[kind(track)].learn(edit track.wander.roughness, error)

  // The center moves a part of the way to the new mass, and is now measured from there.
  track.wander.center = error * (1.0 / F32(min(track.sightings + 1, 12)) - 1.0)
}

inline fn Positions.guess(self, track: Track) -> Guess {
  Guess {
    value: moved(track.peak.mass, track.wander.center),
    spread: @usual_errors[kind(track)].spread(track.wander.roughness),
  }
}

inline fn kind(track: Track) -> Int {
  age = min(u64(track.sightings).bit_width(), ages) - 1
  u64(track.peak.strength).bit_width() * ages + age
}

inline fn presence_kind(track: Track, scan: Int) -> Int {
  kind(track) * absences + min(scan - track.last_scan, absences) - 1
}
