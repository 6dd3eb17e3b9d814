// Feeds the slots from 1 up a strength each, and returns the guesses at them. Each strength that
// isn't far has to come back from its token.
fn Forecaster.see(edit self, strengths: [Whole]) -> ignorable List<Whole> {
  @forecast([0])
  var reading = copy self
  for i, strength in strengths { @amounts[i + 1] = amount_of(strength) }
  @amounts_to_tokens([0])
  reading.tokens = copy @tokens
  reading.tokens_to_leads([0])
  for i, strength in strengths {
    is_far = symbol_in(@tokens[i + 1]) == far_symbol
    if is_far and not reading.is_led(u32(i + 1)) { reading.set_lead(u32(i + 1), strength) }
  }

  reading.tokens_to_amounts([0])
  var guesses = List<Whole>()
  for i, strength in strengths {
    slot = u32(i + 1)
    expect symbol_in(@tokens[slot]) == far_symbol or strength_of(reading.amounts[slot]) == strength
    expect reading.far_guess(slot) == @far_guess(slot) and @plan(slot).context < plan_contexts
    guesses.push(@far_guess(slot))
    @study(slot, 0.03)
  }

  @learn([0])
  guesses
}

fn Forecaster.start_with(edit self, strengths: [Whole]) {
  @make_room(16)
  for i, strength in strengths { @start(u32(i + 1), strength) }
}

// Feeds one track these strengths, and returns the guess for each after the first.
fn Forecaster.guesses(edit self, strengths: [Whole]) -> List<Whole> {
  @start_with(strengths[..1])
  strengths[1..].map(strength => @see([strength])[0])
}

test "logarithms and powers are close to the library's" (strength: Whole, tenths: i8) {
  amount = F32(strength) + 1.0
  expect (log_2(amount) - amount.log2()).abs() < 3e-5
  change = F32(tenths) / 10.0
  expect (power_of_two(change) / change.exp2() - 1.0).abs() < 1e-4
}

test "a strength that holds still is guessed exactly" {
  strength = Whole(each(0, 1, 1_234_567))
  var forecaster = Forecaster()
  expect forecaster.guesses(List.filled(500, strength)).all(guess => guess == strength)
}

test "a rise and fade is learned" {
  bell: List<Whole> = List.filled_by(40, scan => {
    away = F64(scan - 20) / 8.0
    (1e6 * (-away * away / 2.0).exp()).to_int_clamped(0, 1_000_000)
  })

  var forecaster = Forecaster()
  for _ in 0..300 { _ = forecaster.guesses(bell) }
  var error = 0, error_of_repeating = 0
  for i, guess in forecaster.guesses(bell) {
    error += (bell[i + 1] - guess).abs()
    error_of_repeating += (bell[i + 1] - bell[i]).abs()
  }

  expect 10 * error < error_of_repeating
}

test "a companion is forecast from a true leader, and stops trusting a false one" {
  var forecaster = Forecaster()
  forecaster.start_with([30_000, 10_000, 5000])
  forecaster.see([60_000, 20_000, 5000])
  forecaster.follow(2, 1)
  forecaster.follow(3, 1)
  for scan in 0..20 {
    strength = 10_000 + 7919 * scan * scan % 10_000
    expect (forecaster.see([3 * strength, strength, 5000])[1] - strength).abs() <= 2
  }

  expect forecaster.rows[0].trust[3] < 0.1
  expect forecaster.wobble(2, 1) < 0.01 and forecaster.wobble(3, 1) > 1.0
}

test "no strengths leave it unable to learn" (strengths: List<(Whole, Whole)>) {
  var forecaster = Forecaster()
  forecaster.start_with([0, 0])
  for (leader, companion) in strengths {
    forecaster.see([leader, companion])
    forecaster.follow(2, 1)
  }

  habits = forecaster.habits
  expect habits.weights.all(lanes => lanes.all(weight => weight.is_finite()))
  expect habits.usual_errors.all(lanes => lanes.all(error => 0.0 < error <= 1e3))
}

test "strengths come back on either side of where floats stop being exact" {
  var forecaster = Forecaster()
  middle = each(exact_limit / 2, exact_limit)
  _ = forecaster.guesses(List<Whole>.filled_by(60, i => middle + i * i % 7 - 3))
}

test "a float holds every strength below the limit" {
  set_time_limit(120s)
  var misses = 0
  for strength in 0..exact_limit - 1 { misses += Int(not is_held_exactly(strength)) }
  expect misses == 0
}
