test "each kind of weather gets just its share of the rolls" (clouds: Percent, share: Percent) {
  timeouts = (100 - clouds) * share / 100
  weather = Weather { clouds, timeouts, seed: 1 }
  outcomes = List.filled_by(100, roll => weather.outcome(roll))
  expect outcomes.count(outcome => outcome is some(:clouded)) == clouds
  expect outcomes.count(outcome => outcome is none) == timeouts
}
