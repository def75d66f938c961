import ./fixtures { at, span }

test "a second look counts only once the gap has passed" {
  var looks = Looks.new(100s)
  expect looks.progress(0, at(0)) == :unseen
  looks.record(0, span(10, 20))
  looks.record(0, span(119, 129))
  expect looks.progress(0, at(0)) == :seen_once(at(120))
  looks.record(0, span(120, 130))
  expect looks.progress(0, at(0)) == :seen_twice
  expect looks.progress(1, at(0)) == :unseen
}

test "a look that began before the event doesn't count" {
  var looks = Looks.new(100s)
  looks.record(0, span(10, 20))
  expect looks.progress(0, at(10)) == :seen_once(at(120))
  expect looks.progress(0, at(11)) == :unseen
}

test "order and repeats make no difference" (starts: List<u8>, event: u8) {
  var plain = Looks.new(100s), jumbled = Looks.new(100s)
  for start in starts.sorted() { plain.record(0, span(start, Int(start) + 10)) }
  for start in starts + starts { jumbled.record(0, span(start, Int(start) + 10)) }
  expect jumbled.progress(0, at(event)) == plain.progress(0, at(event))
}
