import ./alerts { Alert, Terms }
import ./fixtures { at, small_site, span, telescope }
import ./visibility { Window }

fn planner(field_degrees: F64 = 1.0) -> Planner {
  scope = telescope("north", field_degrees)
  Planner.new(small_site([scope]), scope)
}

fn want(patch: Patch, worth: Int, due: Int = 0) -> Need {
  Need { patch, event: at(0), worth, is_second: false, due: at(due) }
}

fn visible(start: Int = 0, end: Int = 9999, patches: [Patch] = [0, 1, 2, 3, 4, 5]) -> Visibility {
  Visibility.new([Window { patches, span: span(start, end) }])
}

fn Planner.choice(
  self,
  queue: [Need],
  sight: Visibility,
  now: Int = 0,
  waits: Waits = Waits.new(),
) -> Text {
  match @plan(queue, sight, waits, at(now)) {
    :point(pointing) => "{pointing.patches()} at {pointing.exposure.start.seconds()}"
    :wait_until(moment, _) => "wait until {moment.seconds()}"
    :nothing => "nothing"
  }
}

test "the likeliest patch goes first" {
  expect planner().choice([want(0, 20), want(3, 50), want(1, 30)], visible()) == "[3] at 5"
}

test "a far patch has to be likely enough to pay for the turn" {
  expect planner().choice([want(0, 32), want(5, 121)], visible()) == "[0] at 2"
  expect planner().choice([want(0, 32), want(5, 123)], visible()) == "[5] at 92"
}

test "a wide field adds up its patches, and may be centered on an empty one" {
  expect planner(3.0).choice([want(0, 25), want(2, 30), want(4, 35)], visible()) == "[2, 4] at 5"
  expect planner(2.9).choice([want(0, 25), want(2, 30), want(4, 35)], visible()) == "[4] at 6"
}

test "a patch has to lie wholly inside the field" {
  expect planner(2.999).choice([want(0, 50), want(1, 30)], visible()) == "[0] at 2"
  expect planner(3.0).choice([want(0, 50), want(1, 30)], visible()) == "[0, 1] at 2"
}

test "a missed patch is left out of its neighbor's field until it may be tried again" {
  (until, expected) = each((1, "[1] at 2"), (0, "[0, 1] at 2"))
  var waits = Waits.new()
  waits.extend(0, at(until))
  expect planner(3.0).choice([want(0, 1), want(1, 99)], visible(), waits: waits) == expected
}

test "an exposure is worth only the looks that are due when it starts" {
  pointing = Pointing {
    center: 1,
    turn_degrees: 0.0,
    exposure: span(130, 160),
    needs: [want(0, 1), want(1, 1), want(2, 1)],
  }

  var made = Looks.new(100s)
  made.record(0, span(0, 30))
  made.record(1, span(1, 31))
  alert = Alert {
    revision: 1,
    event: at(0),
    map: Map.of_pairs([(0, 1), (1, 10), (2, 100), (3, 1000)]),
  }

  expect pointing.worth(Search.new(alert, Terms {}), made) == 101
  expect pointing.worth(Search.new(alert, Terms { weight: 3 }), made) == 303
  expect pointing.worth(Search.new(Alert { ..alert, event: at(131) }, Terms {}), made) == 0
}

test "a field is never centered out of sight" {
  expect planner(3.0).choice([want(2, 30), want(4, 35)], visible(patches: [2, 4])) == "[4] at 6"
}

test "a patch that two alerts need is worth their sum" {
  expect planner().choice([want(0, 50), want(1, 30), want(1, 30)], visible()) == "[1] at 3"
}

test "the turn and the exposure both have to end before the patch sets" {
  expect planner().choice([want(5, 1)], visible(end: 122)) == "[5] at 92"
  expect planner().choice([want(5, 1)], visible(end: 121)) == "nothing"
}

test "a telescope turns ahead of time, to catch a window that only just fits" {
  expect planner().choice([want(5, 1)], visible(500, 530)) == "wait until 408"
  expect planner().choice([want(5, 1)], visible(500, 530), 408) == "[5] at 500"
  expect planner().choice([want(5, 1, due: 501)], visible(500, 530)) == "nothing"
}

test "when the whole sky comes into view at once, the likeliest patch still goes first" {
  queue = [want(0, 90), want(5, 10)]
  expect planner().choice(queue, visible(start: 500), each(0, 408, 450)) == "wait until 498"
  expect planner().choice(queue, visible(start: 500), 498) == "[0] at 500"
}

test "a telescope fills a long wait with a less likely patch" {
  expect planner().choice([want(0, 1), want(1, 99, due: 34)], visible()) == "wait until 31"
  expect planner().choice([want(0, 1), want(1, 99, due: 35)], visible()) == "[0] at 2"
}

test "a field waits for a patch that's about to rise or fall due, unless that loses another" {
  (sets, expected) = each((at(40), "wait until 8"), (at(40) - 1us, "[0] at 2"))
  (rises, due) = each((10, 0), (0, 10))
  sight = Visibility.new([
    Window { patches: [0], span: Span { start: at(0), end: sets } },
    Window { patches: [1], span: span(rises, 99) },
  ])

  scope = Telescope { ..telescope("wide", 3.0), turn_per_degree: 0s }
  wide = Planner.new(small_site([scope]), scope)
  expect wide.choice([want(0, 50), want(1, 40, due)], sight) == expected
}

test "a field doesn't wait for one patch at the cost of another's deadline" {
  (deadline, expected) = each((at(10), "wait until 8"), (at(10) - 1us, "[0] at 2"))
  scope = Telescope { ..telescope("wide", 3.0), turn_per_degree: 0s }
  wide = Planner.new(small_site([scope]), scope)
  expect wide.choice([Need { ..want(0, 50), deadline }, want(1, 40, 10)], visible()) == expected
}

test "a field's later start has the same limit as any other wait" {
  (due, expected) = each((33, "wait until 31"), (34, "[0] at 2"))
  expect planner().choice([want(0, 1), want(0, 98, due), want(5, 1)], visible()) == expected
}

test "a field is judged again when its center comes back into view" {
  sight = Visibility.new([
    Window { patches: [1], span: span(0, 50) },
    Window { patches: [1], span: span(60, 999) },
    Window { patches: [0, 2], span: span(0, 999) },
  ])

  scope = Telescope { ..telescope("wide", 3.0), settle: 20s, turn_per_degree: 0s }
  wide = Planner.new(small_site([scope]), scope)
  queue = [want(0, 1), want(0, 40, due: 55), want(2, 40, due: 55)]
  expect wide.choice(queue, sight) == "wait until 40"
}

test "of equal choices the first center wins, and then the earlier start, at any length of job" {
  // Half as much again, in half as long again, is the same rate.
  job = 30s + 20ms * each(1..=50)
  (patch, percent) = each((0, 10), (1, 30))
  scope = Telescope { ..telescope("north"), settle: job - 30s, turn_per_degree: 0s }
  later = Need {
    ..want(patch, alerts.certain / 100 * percent),
    due: at(0) + scope.settle + job / 2,
  }

  plan = Planner.new(small_site([scope]), scope)
    .plan([want(0, alerts.certain / 5), later], visible(), Waits.new(), at(0))
  expect plan is :point(pointing) and pointing.center == 0
}

test "a wait's limit holds until the telescope is assigned a job, and no longer" {
  queue = [want(0, 1), want(1, 99, due: 34)]
  var north = planner()
  north.begin_wait(at(each(1..=31)))
  :point(near) = north.plan(queue, visible(), Waits.new(), at(0)) else panic("p1 is past the limit")
  north.begin_turn(near)
  expect north.choice(queue, visible()) == "wait until 31"
}

test "an interrupted turn is allowed for from its worst point" {
  var north = planner()
  :point(far) = north.plan([want(5, 1)], visible(), Waits.new(), at(0)) else panic("p5 is visible")
  north.begin_turn(far)
  expect north.choice([want(5, 1)], visible()) == "[5] at 92"
  north.finish_turn()
  expect north.choice([want(5, 1)], visible()) == "[5] at 2"
}

type Near = Int where 0 <= it <= 4
type Weight = Int where 1 <= it <= 9
type Soon = Int where 0 <= it <= 60

type TurnSeconds = Int where 0 <= it <= 12

test "the plan matches a trial of every field at every second" (
  wanted: List<(Near, Weight, Soon, Soon?)>,
  windows: List<(Near, Soon, Soon)>,
  turn: TurnSeconds,
  limit: Soon?,
) {
  queue = wanted.map(((patch, weight, due, last)) => Need {
    ..want(patch, weight, due),
    deadline: last.map(second => at(second)),
  })

  sight = Visibility.new(windows.map(((patch, start, extra)) => {
    Window { patches: [patch], span: span(start, start + 28 + extra) }
  }))

  scope = Telescope { ..telescope("wide", 3.0), turn_per_degree: 1s * turn }
  var wide = Planner.new(small_site([scope]), scope)
  if limit is some(second) { wide.begin_wait(at(second)) }
  trials = [0, 1, 2, 3, 4].flat_map(center => trials_of(center, center * turn + 2, queue, sight))
  expect wide.choice(queue, sight) == verdict(trials, limit)
}

data Trial { leaves: Int, start: Int, patches: List<Patch>, total: Int }

// Every exposure of the field that would cover anything, in order. No window has room for one that
// starts after 120 s.
fn trials_of(center: Int, turn: Int, queue: [Need], sight: Visibility) -> List<Trial> {
  var trials = List<Trial>()
  for start in turn..=120 {
    exposure = span(start, start + 30)
    if not sight.covers(center, exposure) { continue }
    met = queue.filter(need => {
      (need.patch - center).abs() <= 1
        and need.due <= at(start)
        and not (need.deadline is some(deadline) and deadline < at(start))
        and sight.covers(need.patch, exposure)
    })

    total = met.sum(need => need.worth)
    if total > 0 {
      trials.push(Trial { leaves: start - turn, start, patches: patches_of(met), total })
    }
  }

  trials
}

// Of equal trials, the first wins.
fn verdict(trials: [Trial], limit: Soon?) -> Text {
  origin = trials.map(trial => trial.leaves).min() else return "nothing"
  rivals = trials.filter(trial => {
    trials.all(other => trial.leaves < other.start + 30)
      and not (limit is some(second) and origin < second <= trial.leaves)
  })

  best = rivals.first_where(trial => rivals.all(other => {
    trial.total * (other.start + 30 - origin) >= other.total * (trial.start + 30 - origin)
  })) else panic("one of them is the best")

  if best.leaves > 0 { "wait until {best.leaves}" } else { "{best.patches} at {best.start}" }
}
