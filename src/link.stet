// Carries assignments to one telescope over HTTP. Each link runs in a task of its own.
import clock
import json { Json }
import tasks
import web
import ./dispatcher { Outcome }
import ./events { Assignment, Event }
import ./moments { round_up_to_ms }

// What each telescope should be doing now. It isn't a queue, so a link that falls behind skips the
// assignments that have already been withdrawn.
pub type Board { by_telescope: Map<Text, Assignment> = Map(), is_open: Bool = true }

pub locked port Orders = Board { update, newer_than, is_standing, close, is_closed }

const changed = tasks.Notify.new()

pub fn Board.new() -> Board { Board {} }

pub fn Board.update(edit self, happened: [Event]) {
  for event in happened {
    match event {
      :assigned(job) => @by_telescope[job.telescope] = job
      :observed(look) => _ = @by_telescope.swap_remove(look.telescope)
      :returned(job) => _ = @by_telescope.swap_remove(job.telescope)
      :rejected(_) | :coverage(_) | :status(_) | :ignored(_) => {}
    }
  }

  changed.wake_all()
}

pub fn Board.newer_than(self, telescope: Str, last_id: Int?) -> Assignment? {
  job = try @by_telescope.get(telescope)
  if job.id == last_id { none } else { job }
}

pub fn Board.is_standing(self, telescope: Str, id: Int) -> Bool {
  @by_telescope.get(telescope)?.id == id
}

// Says that there will be no more assignments.
pub fn Board.close(edit self) {
  @is_open = false
  changed.wake_all()
}

pub fn Board.is_closed(self) -> Bool { not @is_open }

// The telescope's next assignment waits for a cancellation, so this has to be short.
const cancel_timeout = 2s

// How far a telescope's clock may be ahead of the worker's.
const clock_allowance = 1s

type Result = observed | clouded
data Reply is Json { outcome: Result }

pub type Link { telescope: Text, api: web.Client }

pub fn Link.new(telescope: Str, url: Url) -> Link {
  Link { telescope, api: web.Client { site: web.site(url) } }
}

// Runs all of the links until the board is closed.
pub fn serve_all(links: [Link], answer: concurrent fn(Int, Outcome)) {
  tasks.cancel_when(
    () => tasks.each_index(links.size, i => links[i].serve(answer)),
    () => { _ = changed.wait_until(forever, () => Orders.is_closed()) },
  )
}

// Runs until its task is canceled, and then calls off any exposure that's under way.
fn Link.serve(self, answer: fn(Int, Outcome)) {
  claim never uses Link.expose except [Link.carry_out, answer]

  var last_id: Int? = none
  while not tasks.is_canceled() {
    :ok(job) = changed.wait_for_item(() => Orders.newer_than(@telescope, last_id)) else continue
    last_id = job.id
    @carry_out(job, answer)
  }
}

fn Link.carry_out(self, job: Assignment, answer: fn(Int, Outcome)) {
  // Unless the telescope has said how the exposure went, it's called off before the next is sent.
  claim Link.call_off(id: job.id) called or Link.see_through returned some(:observed | :clouded)

  outcome = tasks.cancel_when(
    () => @see_through(job),
    () => {
      _ = changed.wait_until(forever, () => not Orders.is_standing(job.telescope, job.id))
    },
  )
  if outcome is some(known) { answer(job.id, known) }

  // After a failure the telescope may still be at work, since only its reply may have been lost.
  if outcome is none | some(:failed) { as_cleanup(() => @call_off(job.id)) }
}

// Checks an answer of "observed" against the clock. Returns none if it's interrupted.
fn Link.see_through(self, job: Assignment) -> Outcome? {
  claim if result is some(:observed) { Link.expose returned some(:observed) }
  claim (result is some(:clouded)) == (Link.expose returned some(:clouded))

  outcome = try @expose(job)
  if outcome is not :observed { return outcome }
  early = job.end - Clock.now()
  if early > clock_allowance {
    Log.line("skysearch: {@telescope} #{job.id} failed: it answered {early} before the end")
    return :failed
  }

  // The dispatcher takes an answer as a failure unless its own clock shows that the end has come.
  if clock.sleep_until(round_up_to_ms(job.end)) is :woke { :observed } else { none }
}

// Returns none if it's interrupted. It has no time limit, because the dispatcher withdraws a job
// that's late.
fn Link.expose(self, job: Assignment) -> Outcome? {
  // An exposure counts as observed, or as clouded, just when the telescope's reply says so.
  claim (result is some(:observed))
    == any web.Response.parse_json<Reply>(_) returned reply { reply.outcome is :observed }
  claim (result is some(:clouded))
    == any web.Response.parse_json<Reply>(_) returned reply { reply.outcome is :clouded }

  body = json.encode(job)
  call = web.Request { method: "POST", body: :json(body), timeout: forever }
  reply = (@api.request("/exposures", call).parse_json<Reply>()) catch e {
    if tasks.is_canceled() { return none }
    Log.line("skysearch: {@telescope} #{job.id} failed: {e}")
    return :failed
  }

  match reply.outcome {
    :observed => :observed
    :clouded => :clouded
  }
}

fn Link.call_off(self, id: Int) {
  claim any web.Client.send(_, _, call) returned _ { call.method == "DELETE" }

  sent = @api.send("/exposures/{id}", web.Request { method: "DELETE", timeout: cancel_timeout })
  if sent.status() is not some(200..=299 | 404) {
    Log.line("skysearch: {@telescope} didn't confirm that #{id} is canceled: {sent}")
  }
}
