import ./fixtures { at, span }

test "a second look counts only once the gap has passed" {
  var looks = Looks.new(100s)
  expect looks.progress(0, at(0)) == :unseen
  looks.record(0, span(10, 20))
  looks.record(0, span(119, 129))
  expect looks.progress(0, at(0)) == :seen_once(at(120))
  looks.record(0, span(120, 130))
  expect looks.progress(0, at(0)) == :seen_twice
  expect looks.progress(1, at(0)) == :unseen
}

test "a look that began before the event doesn't count" {
  var looks = Looks.new(100s)
  looks.record(0, span(10, 20))
  expect looks.progress(0, at(10)) == :seen_once(at(120))
  expect looks.progress(0, at(11)) == :unseen
}

test "order and repeats make no difference" (starts: List<u8>, event: u8) {
  var plain = Looks.new(100s), jumbled = Looks.new(100s)
  for start in starts.sorted() { plain.record(0, span(start, Int(start) + 10)) }
  for start in starts + starts { jumbled.record(0, span(start, Int(start) + 10)) }
  expect jumbled.progress(0, at(event)) == plain.progress(0, at(event))
}

test "a second look becomes the first when the first is rejected" {
  var looks = Looks.new(100s)
  looks.record(0, span(10, 20))
  looks.record(0, span(120, 130))
  expect looks.reject([0], at(10) + 1us).is_empty() and looks.progress(0, at(0)) == :seen_twice
  expect looks.reject([0], at(10)) == [0] and looks.progress(0, at(0)) == :seen_once(at(230))
  expect looks.reject([0], at(120)) == [0] and looks.progress(0, at(0)) == :unseen
}

type Few = Int where 0 <= it <= 3

test "a rejection leaves the looks as if those had never been recorded" (
  made: List<(Few, Few, Few)>,
  named: List<Few>,
  rejected: Few,
) {
  var looks = Looks.new(100s), spared = Looks.new(100s)
  for (patch, start, length) in made {
    look = span(start, start + 1 + length)
    looks.record(patch, look)
    if start != rejected or not named.has(patch) { spared.record(patch, look) }
  }

  changed = List.filled_by(4, i => Patch(i)).filter(patch => looks.at(patch) != spared.at(patch))
  expect looks.reject(named.map(patch => Patch(patch)), at(rejected)) == changed
  for patch in 0..4 { expect looks.at(patch) == spared.at(patch) }
}
