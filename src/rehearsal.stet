// Plays a script of notices on a simulated clock, against simulated telescopes.
import json { Json }
import random
import ./dispatcher { Dispatcher, Outcome }
import ./events { Event }
import ./moments { sooner }
import ./notices { BadNotice, Notice, Parser }
import ./observatory { Observatory }

pub data Cue { at: Moment, notice: Notice }
pub data BadScript { message: Text }

data Stamp is Json { at: Moment }

// A script's lines are notices with one more field, "at", which says when each arrives.
pub fn read_script(site: Observatory, script: Str) -> List<Cue> {
  parser = Parser.new(site)
  var cues = List<Cue>()
  for index, line in script.lines() {
    if line.is_blank() { continue }
    cues.push(read_cue(parser, line) catch e { fail BadScript { message: e.message(index + 1) } })
  }

  cues.sort_by(cue => cue.at)
  cues
}

fn read_cue(parser: Parser, line: Str) -> Cue {
  stamp = json.decode_strict<Stamp>(line, ignores_unknown_names: true) catch e {
    fail BadNotice { reason: "{e}" }
  }

  Cue { at: stamp.at, notice: parser.parse(line, stamp.at) }
}

pub type Percent = Int where 0 <= it <= 100

// The shares of exposures that are clouded out, and that are never answered.
pub data Weather { clouds: Percent, timeouts: Percent, seed: u64 }

fn Weather.outcome(self, roll: Int) -> Outcome? {
  if roll < @clouds { :clouded } else if roll < @clouds + @timeouts { none } else { :observed }
}

data Answer { at: Moment, id: Int, outcome: Outcome }

// Runs until the script and all the work that can be done are over. The cues have to be in order.
pub fn play<E>(
  site: Observatory,
  cues: [Cue],
  weather: Weather,
  show: fn([Event], Moment) fails E,
) {
  var now = (cues.first() else return).at, played = 0
  var night = Dispatcher.new(site), answers = List<Answer>(), dice = random.new(weather.seed)
  loop {
    for answer in answers {
      if answer.at <= now { night.answer(answer.id, answer.outcome, now) }
    }

    answers.retain(answer => answer.at > now)
    while cues.get(played) is some(cue) and cue.at <= now {
      night.apply(cue.notice)
      played += 1
    }

    wake = night.advance(now)
    happened = night.take_events()
    for event in happened {
      if event is :assigned(job) and weather.outcome(dice.below(100)) is some(outcome) {
        answers.push(Answer { at: job.end, id: job.id, outcome })
      }

      if event is :returned(job) { answers.retain(answer => answer.id != job.id) }
    }

    show(happened, now)
    next_answer = answers.map(answer => answer.at).min()
    now = sooner(wake, sooner(next_answer, cues.get(played)?.at)) else break
  }

  night.stop()
  show(night.take_events(), now)
}
