// Plays generated nights, and checks the spec's rules from the outside. The referee sees only what
// goes into the dispatcher and the events that come out, and calls none of its logic.
import ./alerts { Alert, Probability, Terms, certain }
import ./dispatcher { Dispatcher, Outcome }
import ./events { Assignment, Event, Rejection, Status }
import ./fixtures { at, small_site, span, telescope }
import ./looks { Span }
import ./sky { Patch }
import ./visibility { Visibility, Window }

const gap = 1000s
const timeout = 10s
const dawn = 100_000
const telescopes: List<Text> = ["narrow", "wide"]

type Id = a | b
type Which = Int where 0 <= it <= 1
type Small = Int where 0 <= it <= 5
type Age = Int where -2 <= it <= 5  // an event may be in the future
type Percent = Int where 0 <= it <= 100
type HalfMinutes = Int where 1 <= it <= 60

type Step =
  | alert(Id, revision: Small, minutes_ago: Age, map: List<(Small, Small)>)
  | retract(Id)
  | terms(Id, extra_weight: Small, region: Percent, deadline: HalfMinutes?)
  | set_soon(Which, patch: Small, quarter_minutes: Small)
  | refresh(Which, patch: Small, seconds_ahead: Small)
  | answer(Which, Outcome)
  | answer_early(Which)
  | answer_ended_jobs(Outcome)
  | look_elsewhere(patch: Small, five_minutes_ago: Small)
  | reject(pictures_back: Small, other_patches: List<Small>)
  | wait(u8)
  | wait_to_be_woken

data SkyMap { revision: Int, event: Moment, percents: Map<Text, Int> }

data Limits { region_percent: Int = 100, deadline: Duration? = none }

// A visibility notice, which has one window for each patch.
data Forecast { telescope: Text, arrival: Moment, windows: List<Span> }

type Referee {
  night: Dispatcher,
  now: Moment = at(0),
  wake: Moment? = none,
  maps: Map<Text, SkyMap> = Map(),
  retracted: Set<Text> = Set(),
  limits: Map<Text, Limits> = Map(),
  forecasts: List<Forecast> = [],
  running: Map<Text, Assignment> = Map(),
  ended: List<Int> = [],
  busy_until: Map<Text, Moment> = Map(),  // the end of its last job that wasn't canceled
  pictures: List<(Text, Span)> = [],
  redirected: Map<Text, Assignment> = Map(),  // until the job that replaces it is given
}

fn Referee.play(edit self, step: Step) {
  match step {
    :alert(id, revision, minutes_ago, map) =>
      @send_alert(id.name, revision, @now - 1m * minutes_ago, map)
    :retract(id) => {
      @retracted.add(id.name)
      @night.apply(:retraction(id.name))
    }
    :terms(id, extra_weight, region, half_minutes) => {
      deadline = half_minutes.map(count => 30s * count)
      @limits[id.name] = Limits { region_percent: region, deadline }
      terms = Terms { weight: 1 + extra_weight, region: certain / 100 * region, deadline }
      @night.apply(:terms(id.name, terms))
    }
    :set_soon(which, patch, quarters) =>
      @send_visibility(which, at(0), patch, Span { start: at(0), end: @now + 15s * quarters })
    :refresh(which, patch, ahead) =>
      @send_visibility(which, @now, patch, Span { start: @now + 1s * ahead, end: at(dawn) })
    :answer(which, outcome) => if @running.get(telescopes[which]) is some(job) {
      if outcome is :observed { @now = max(@now, job.end) }
      @send_answer(job, outcome)
    }
    :answer_early(which) => if @running.get(telescopes[which]) is some(job) {
      @send_answer(job, :observed)
    }
    :answer_ended_jobs(outcome) => for id in @ended { @night.answer(id, outcome, @now) }
    :look_elsewhere(patch, ago) => {
      end = @now - 5m * ago
      @pictures.push(("p{patch}", Span { start: end - 30s, end }))
      @night.apply(:observed([patch], Span { start: end - 30s, end }))
    }
    :reject(back, others) => {
      (patch, look) = @pictures.reversed().get(back) else ("p0", Span { start: @now, end: @now })
      own = [0, 1, 2, 3, 4, 5].filter(i => "p{i}" == patch)
      @send_rejection((others.map(i => Int(i)) + own).map(i => Patch(i)), look.start)
    }
    :wait(seconds) => @now += 1s * Int(seconds)
    :wait_to_be_woken => @now = @wake else @now
  }

  @wake = @night.advance(@now)
  if @wake is some(wake) { expect wake > @now }
  for event in @night.take_events() { @judge(event, step) }
  expect @redirected.is_empty()
  for _, job in @running {
    expect not @needed_by(job).is_empty() and @now < job.end + timeout
    expect @is_in_sight(job)
  }

  @night.apply(:report)
  reports = @night.take_events()
  expect reports.size == @maps.size
  for id, _ in @maps {
    expect reports.any(event => event is :coverage(report) and report.alert == id)
  }

  for event in reports { @judge(event, step) }

  @night.apply(:status(@now))
  followed = @maps.keys().filter(id => not @retracted.has(id)).sorted()
  expect @night.take_events() == followed.map(id => Event.status(@status(id)))
}

fn Referee.send_answer(edit self, job: Assignment, outcome: Outcome) {
  if outcome is :observed and @now >= job.end {
    for patch in job.patches {
      @pictures.push((patch, Span { start: job.start, end: @now }))
    }
  }

  @busy_until[job.telescope] = job.end
  @night.answer(job.id, outcome, @now)
}

// The referee forgets the pictures, so all that it works out later is as if they were never taken.
fn Referee.send_rejection(edit self, patches: [Patch], start: Moment) {
  named = patches.map(patch => "p{patch}")
  lost = List
    .filled_by(6, i => "p{i}")
    .filter(
      patch => named.has(patch)
        and @pictures.any(((of, taken)) => of == patch and taken.start == start)
    )
  @pictures.retain(((of, taken)) => not (named.has(of) and taken.start == start))

  @night.apply(:rejected(patches, start))
  events = @night.take_events()
  expect events[0] == :rejected(Rejection { patches: lost, start })
  changed = @maps.keys()
    .filter(id => not @retracted.has(id) and lost.any(patch => @maps[id].percents.has(patch)))
  reported = events[1..1 + changed.size].filter_map(event => if event is :coverage(report) {
    "{report.alert}"
  } else {
    none
  })

  expect reported.sorted() == changed.sorted()
  expect events[1 + changed.size..].all(
    event => event is :returned(job) and job.reason is :unneeded
  )
  for event in events[1..] { @judge(event, :wait(0)) }
}

fn Referee.send_alert(edit self, id: Str, revision: Int, event: Moment, map: [(Small, Small)]) {
  if not @retracted.has(id) and revision > (@maps.get(id)?.revision else -1) {
    percents = Map.of(map, ((patch, weight)) => ("p{patch}", 1 + 3 * weight))
    @maps[id] = SkyMap { revision, event, percents }
  }

  shares =
    Map.of(map, ((patch, weight)) => (Patch(patch), Probability(certain / 100 * (1 + 3 * weight))))
  @night.apply(:alert(id, Alert { revision, event, map: shares }))
}

// One patch has a window of its own, and the others are in sight from `start` until dawn.
fn Referee.send_visibility(edit self, which: Which, start: Moment, patch: Patch, own: Span) {
  spans = List.filled_by(6, i => if i == patch { own } else { Span { start, end: at(dawn) } })
  @forecasts.push(Forecast { telescope: telescopes[which], arrival: @now, windows: spans })
  windows = List.filled_by(6, i => Window { patches: [i], span: spans[i] })
  @night.apply(:visibility(which, Visibility.new(windows), @now))
}

fn Referee.judge(edit self, event: Event, step: Step) {
  match event {
    :assigned(job) => {
      expect job.start >= @now and not @running.has(job.telescope)
      expect @now >= (@busy_until.get(job.telescope) else @now) and not @ended.has(job.id)
      expect job.end - job.start == 30s and job.dec == 0.0
      expect not job.alerts.is_empty() and job.alerts == @needed_by(job)
      expect @is_in_sight(job)
      for patch in job.patches {
        expect not @running.any((_, other) => other.patches.has(patch))
        expect job.alerts.any(id => @needs(id, patch, job.start))
        expect job.second_looks.has(patch)
          == job.alerts.any(id => @needs(id, patch, job.start) and @looks(id, patch) == 1)
        expect (ra_of(patch) - job.ra).abs() <= if job.telescope == "wide" { 1.0 } else { 0.0 }
      }

      // A telescope turns a degree a second, and settles for 2 s.
      if @redirected.swap_remove(job.telescope) is some(lost) {
        expect (job.start - lost.end).float_seconds() < (job.ra - lost.ra).abs() + 2.0
      }

      @running[job.telescope] = job
    }
    :observed(look) => {
      expect @running.swap_remove(look.telescope)?.id == look.id
      @ended.push(look.id)
    }
    :returned(ended) => {
      job = @running.swap_remove(ended.telescope) else panic("it had no job to return")
      expect ended.id == job.id and ended.patches == job.patches
      @ended.push(job.id)
      if ended.reason is :timed_out { expect @now >= job.end + timeout }
      if ended.reason is :out_of_sight { expect not @is_in_sight(job) }
      if ended.reason is :unneeded or step is :retract(_) | :terms(_, _, _, _) {
        expect @needed_by(job).is_empty()
      }

      if ended.reason is :redirected {
        expect step is :alert(id, _, _, _) and @needed_by(job) == [id.name]
        @redirected[job.telescope] = job
      }
    }
    :coverage(report) => {
      expect report.retracted == @retracted.has(report.alert)
      expect report.revision == @maps[report.alert].revision
      expect report.covered == @covered(report.alert, 1)
      expect report.covered_twice == @covered(report.alert, 2)
    }
    :rejected(_) => panic("only a rejection's first event says so")
    :status(_) => panic("no status was asked for")
    :ignored(notice) => expect notice.retracted == @retracted.has(notice.alert)
  }
}

// Checks each second of the exposure against the last notice that had arrived by then.
fn Referee.is_in_sight(self, job: Assignment) -> Bool {
  used = [0, 1, 2, 3, 4, 5].filter(i => job.patches.has("p{i}") or ra_of("p{i}") == job.ra)
  List.filled_by(30, second => job.start + 1s * second).all(moment => {
    in_force = @forecasts.last_where(
      sent => sent.telescope == job.telescope and sent.arrival <= moment
    ) else panic("the night begins with a notice")
    used.all(i => in_force.windows[i].start <= moment < in_force.windows[i].end)
  })
}

table ra_of(patch: Str) -> F64 {
  "p0" => 0.0
  "p1" => 1.0
  "p2" => 2.0
  "p3" => 3.0
  "p4" => 4.0
  else => 90.0
}

fn Referee.pictures_for(self, id: Str, patch: Str) -> List<Span> {
  @pictures
    .filter(((of, taken)) => of == patch and taken.start >= @maps[id].event)
    .map(each => each.1)
}

fn Referee.looks(self, id: Str, patch: Str) -> Int {
  taken = @pictures_for(id, patch)
  if taken.any(first => taken.any(second => second.start - first.end >= gap)) {
    2
  } else {
    min(taken.size, 1)
  }
}

fn Referee.covered(self, id: Str, times: Int) -> F64 {
  var total = 0
  for patch, percent in @maps[id].percents {
    if @looks(id, patch) >= times { total += percent }
  }

  F64(total) / 100.0
}

fn Referee.is_in_region(self, id: Str, patch: Str) -> Bool {
  own = @maps[id].percents.get(patch) else return false
  likelier = @maps[id].percents.values().filter(other => other > own)
  likelier.sum() < (@limits.get(id) else Limits {}).region_percent
}

fn Referee.needs(self, id: Str, patch: Str, start: Moment) -> Bool {
  if @retracted.has(id) or not @is_in_region(id, patch) { return false }
  if (@limits.get(id) else Limits {}).deadline is some(allowed)
      and start - @maps[id].event > allowed {
    return false
  }

  match @looks(id, patch) {
    0 => start >= @maps[id].event
    1 => @pictures_for(id, patch).any(first => start - first.end >= gap)
    else => false
  }
}

fn Referee.needed_by(self, job: Assignment) -> List<Text> {
  @maps.keys().filter(id => job.patches.any(patch => @needs(id, patch, job.start))).sorted()
}

// If any exposure fits, so does one that begins now, or at the event, or as a window or a gap
// allows.
fn Referee.can_reach(self, id: Str, index: Int) -> Bool {
  patch = "p{index}"
  gap_ends = @pictures_for(id, patch).map(first => first.end + gap)
  telescopes.any(name => {
    if @running.get(name) is some(job) and job.patches.has(patch) and @needs(id, patch, job.start) {
      return true
    }

    newest = @forecasts.last_where(sent => sent.telescope == name)
      else panic("the night begins with a notice")
    window = newest.windows[index]
    (gap_ends + [@now, @maps[id].event, window.start]).any(start => {
      start >= @now
        and start >= window.start
        and start + 30s <= window.end
        and @needs(id, patch, start)
    })
  })
}

fn Referee.status(self, id: Str) -> Status {
  var done = 0, outside = 0, to_do = 0, lost = 0, unreachable_patches = List<Text>()
  for index in 0..6 {
    patch = "p{index}"
    percent = @maps[id].percents.get(patch) else continue
    if @looks(id, patch) == 2 {
      done += percent
    } else if not @is_in_region(id, patch) {
      outside += percent
    } else if @can_reach(id, index) {
      to_do += percent
    } else {
      lost += percent
      unreachable_patches.push(patch)
    }
  }

  Status {
    alert: id,
    done: F64(done) / 100.0,
    to_do: F64(to_do) / 100.0,
    out_of_reach: F64(lost) / 100.0,
    outside_region: F64(outside) / 100.0,
    unreachable_patches,
  }
}

// Every exposure succeeds, until the dispatcher has no more to do.
fn Referee.finish(edit self) {
  @play(:wait(0))
  while @wake is not none {
    if @running.is_empty() { @play(:wait_to_be_woken) }
    for which in 0..2 { @play(:answer(which, :observed)) }
  }
}

test "the rules hold all night, and once the sky clears every patch gets both looks" (
  first_map: List<(Small, Small)>,
  steps: List<Step>,
  spoiled: [Small; 2],
) {
  site = small_site([telescope("narrow"), telescope("wide", 3.0)])
  var referee = Referee { night: Dispatcher.new(site) }
  for which in 0..2 { referee.send_visibility(which, at(0), 0, span(0, dawn)) }
  referee.play(:alert(:a, 0, 0, first_map))
  for step in steps { referee.play(step) }

  for which in 0..2 { referee.send_visibility(which, at(0), 0, span(0, dawn)) }
  referee.finish()

  // The work only stopped once there wasn't time for the longest turn before a deadline.
  for id, map in referee.maps {
    expect not map.percents.any((patch, _) => referee.needs(id, patch, referee.now + 182s))
  }

  for id in Id.all {
    if referee.limits.has(id.name) { referee.play(:terms(id, 0, 100, none)) }
  }

  referee.finish()

  // Looks are made up even after the search had ended.
  for back in spoiled { referee.play(:reject(back, [])) }
  referee.finish()
  for id, map in referee.maps {
    expect referee.retracted.has(id)
      or map.percents.all((patch, _) => referee.looks(id, patch) == 2)
  }
}
