// Feeds the first slots a strength each, and returns the guesses at them.
fn Forecaster.see(edit self, strengths: [Whole]) -> ignorable List<Whole> {
  var guesses = List<Whole>()
  @forecast([0])
  for slot, strength in strengths {
    @code(u32(slot), (guess, plan) => {
      expect plan.context < plan_contexts
      guesses.push(guess)
      strength
    })

    @study(u32(slot), 0.03)
  }

  @learn([0])
  guesses
}

fn Forecaster.start_with(edit self, strengths: [Whole]) {
  @make_room(strengths.size)
  for slot, strength in strengths { @start(u32(slot), strength) }
  @learn([0])
}

// Feeds one track these strengths, and returns the guess for each after the first.
fn Forecaster.guesses(edit self, strengths: [Whole]) -> List<Whole> {
  @start_with(strengths[..1])
  strengths[1..].map(strength => @see([strength])[0])
}

test "logarithms and powers are close to the library's" (strength: Whole, tenths: i8) {
  amount = F32(strength) + 1.0
  expect (log_2(amount) - amount.log2()).abs() < 3e-5
  change = F32(tenths) / 10.0
  expect (power_of_two(change) / change.exp2() - 1.0).abs() < 1e-4
}

test "a strength that holds still is guessed exactly" {
  strength = Whole(each(0, 1, 1_234_567))
  var forecaster = Forecaster()
  expect forecaster.guesses(List.filled(500, strength)).all(guess => guess == strength)
}

test "a rise and fade is learned" {
  bell: List<Whole> = List.filled_by(40, scan => {
    away = F64(scan - 20) / 8.0
    (1e6 * (-away * away / 2.0).exp()).to_int_clamped(0, 1_000_000)
  })

  var forecaster = Forecaster()
  for _ in 0..300 { _ = forecaster.guesses(bell) }
  var error = 0, error_of_repeating = 0
  for i, guess in forecaster.guesses(bell) {
    error += (bell[i + 1] - guess).abs()
    error_of_repeating += (bell[i + 1] - bell[i]).abs()
  }

  expect 10 * error < error_of_repeating
}

test "a companion is forecast from a true leader, and stops trusting a false one" {
  var forecaster = Forecaster()
  forecaster.start_with([30_000, 10_000, 5000])
  forecaster.see([60_000, 20_000, 5000])
  forecaster.follow(1, 0)
  forecaster.follow(2, 0)
  for scan in 0..20 {
    strength = 10_000 + 7919 * scan * scan % 10_000
    expect (forecaster.see([3 * strength, strength, 5000])[1] - strength).abs() <= 2
  }

  expect forecaster.rows[0].trust[2] < 0.1
  expect forecaster.wobble(1, 0) < 0.01 and forecaster.wobble(2, 0) > 1.0
}

test "no strengths leave it unable to learn" (strengths: List<(Whole, Whole)>) {
  var forecaster = Forecaster()
  forecaster.start_with([0, 0])
  for (leader, companion) in strengths {
    forecaster.see([leader, companion])
    forecaster.follow(1, 0)
  }

  habits = forecaster.habits
  expect habits.weights.all(lanes => lanes.all(weight => weight.is_finite()))
  expect habits.usual_errors.all(lanes => lanes.all(error => 0.0 < error <= 1e3))
}
