import ./fixtures { at, span }

test "an exposure has to fit at both ends" {
  sight = Visibility.new([Window { patches: [0], span: span(10, 40) }])
  expect sight.covers(0, span(10, 40))
  expect not sight.covers(0, span(9, 39)) and not sight.covers(0, span(11, 41))
  expect not sight.covers(1, span(10, 40))
}

test "an exposure can cross a seam between windows, but not the smallest hole" {
  hole = each(0s, 1us, 1ms, 500ms)
  sight = Visibility.new([
    Window { patches: [0], span: span(0, 20) },
    Window { patches: [0], span: Span { start: at(20) + hole, end: at(60) } },
  ])

  expect sight.covers(0, span(10, 40)) == (hole == 0s)
}

type Second = Int where 0 <= it <= 12
data Stretch { start: Second, extra: Second }

fn Stretch.end(self) -> Int { @start + @extra + 1 }

test "windows in any order match a check of each second" (given: List<Stretch>, exposure: Stretch) {
  sight =
    Visibility.new(given.map(each => Window { patches: [0], span: span(each.start, each.end()) }))
  var is_visible = true
  for second in exposure.start..exposure.end() {
    if not given.any(each => each.start <= second < each.end()) { is_visible = false }
  }

  expect sight.covers(0, span(exposure.start, exposure.end())) == is_visible
}
