import /src/scans { Peak }
import /src/settings { Settings }

// Feeds one track these strengths, and returns the guess for each after the first.
fn Forecaster.guesses(edit self, strengths: [Whole]) -> List<Guess> {
  var tracks = Tracks(Settings { tolerance: 0, max_absence: 0 })
  tracks.end_scan([Peak { mass: 0, strength: strengths[0] }], [none])
  strengths[1..].map(strength => {
    peak = Peak { mass: 0, strength }
    @start_scan()
    forecast = @forecast(tracks, 0)
    @learn(edit tracks.all[0], forecast, strength)
    tracks.all[0].extend(peak, tracks.scan)
    tracks.end_scan([peak], [0])
    forecast.guess
  })
}

test "levels and powers are close to the library's" (strength: Whole, tenths: i8) {
  expect (level_of(strength) - (F32(strength) + 1.0).log2()).abs() < 2e-5
  change = F32(tenths) / 10.0
  expect (power_of_two(change) / change.exp2() - 1.0).abs() < 1e-4
}

test "a strength that holds still is guessed exactly" {
  strength = Whole(each(0, 1, 123_456_789, Int.max_value()))
  var forecaster = Forecaster()
  expect forecaster.guesses(List.filled(500, strength)).all(guess => guess.value == strength)
}

test "a rise and fade is learned" {
  bell: List<Whole> = List.filled_by(40, scan => {
    away = F64(scan - 20) / 8.0
    (1e6 * (-away * away / 2.0).exp()).to_int_clamped(0, 1_000_000)
  })

  var forecaster = Forecaster()
  for _ in 0..300 { _ = forecaster.guesses(bell) }
  var error = 0, error_of_repeating = 0
  for i, guess in forecaster.guesses(bell) {
    error += (bell[i + 1] - guess.value).abs()
    error_of_repeating += (bell[i + 1] - bell[i]).abs()
  }

  expect 10 * error < error_of_repeating
}

test "no strengths leave it unable to learn" (strengths: List<Whole>) {
  var forecaster = Forecaster()
  _ = forecaster.guesses([Whole(0)] + strengths)
  expect forecaster.habits.all(habits => habits.weights.all(weight => weight.is_finite()))
  expect forecaster.drift.is_finite()
}
