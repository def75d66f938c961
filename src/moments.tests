test "a clock that's rounded down first shows a moment when it's rounded up" (micros: i32) {
  moment = Moment.epoch() + 1us * Int(micros)
  shown = round_up_to_ms(moment)
  expect round_down_to_ms(shown) >= moment and round_down_to_ms(shown - 1us) < moment
}
