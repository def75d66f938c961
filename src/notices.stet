// Reads the worker's input, which has a JSON object on each line. A line is used whole or not at
// all.
import format
import json { Json }
import ./alerts { Alert, Fraction, Probability, Terms, certain, trillionths }
import ./looks { Span }
import ./observatory { GivenTerms, Name, Observatory }
import ./sky { Patch }
import ./visibility { Visibility, Window }

pub type Notice =
  | alert(id: Text, Alert)
  | retraction(id: Text)
  | terms(id: Text, Terms)
  | visibility(telescope: Size, Visibility, arrival: Moment)
  | observed(patches: List<Patch>, Span)
  | rejected(patches: List<Patch>, start: Moment)
  | report
  | status(arrival: Moment)

pub data BadNotice { reason: Text }

pub fn BadNotice.message(self, line_number: Int) -> Text { "line {line_number}: {@reason}" }

// A notice as it's written, with names that haven't been looked up.
type Line =
  | alert(AlertLine)
  | retraction(RetractionLine)
  | terms(TermsLine)
  | visibility(VisibilityLine)
  | observed(PatchesAndTimes)
  | rejected(RejectedLine)
  | report
  | status

Line is Json { tag = :member("type") }

data AlertLine { id: Name, revision: Int, event_time: Moment, map: Map<Text, Fraction> }
data RetractionLine { id: Name }
data TermsLine { id: Name, terms: format.Flat<GivenTerms> }
data VisibilityLine { telescope: Text, windows: List<PatchesAndTimes> }
data RejectedLine { patches: List<Text>, start: Moment }
data PatchesAndTimes { patches: List<Text>, start: Moment, end: Moment }

fn PatchesAndTimes.span(self) -> Span {
  if @end <= @start {
    fail BadNotice { reason: "an end has to be after its start" }
  }

  Span { start: @start, end: @end }
}

// A rehearsal's lines have "at" too.
const terms_fields: List<Text> =
  ["type", "at"] + format.names_of<TermsLine, json.Format>().map(name => "{name}")

// Unknown fields are ignored, so that a printed line can be sent back as a notice. But a term
// that's left out takes its default, so a misspelled one would do harm in silence.
fn read_line(text: [u8]) -> Line {
  line = json.decode_strict<Line>(text, ignores_unknown_names: true)
  if line is :terms(_) { check_terms_fields(text) }
  line
}

// This parses the line a second time, just for its names. Having the decoder refuse unknown names
// would make it stricter about numbers too, and it would refuse a weight of 3.0. Repeated names are
// left for the decoder to judge.
fn check_terms_fields(text: [u8]) {
  given = json.parse_with(text, json.Options { allow_duplicates: true })
  for field in given.root().entries() {
    if not terms_fields.has(field.name) {
      fail BadNotice { reason: "a terms notice has no field named {json.quote(field.name)}" }
    }
  }
}

// A sender that rounds its numbers can overshoot a total of 1 by this much.
const rounding_allowance = certain / 1000

pub type Parser { patches: Map<Text, Patch>, telescopes: Map<Text, Size>, default_terms: Terms }

pub fn Parser.new(site: Observatory) -> Parser {
  var parser = Parser { patches: Map(), telescopes: Map(), default_terms: site.terms() }
  for index, patch in site.patches { parser.patches[patch.name] = index }
  for index, telescope in site.telescopes { parser.telescopes[telescope.name] = index }
  parser
}

pub fn Parser.parse(self, text: [u8], now: Moment) -> Notice {
  line = read_line(text) catch json.Error(e) { fail BadNotice { reason: "{e}" } }
  match line {
    :alert(given) => {
      map = @sky_map(given.map)
      :alert(given.id, Alert { revision: given.revision, event: given.event_time, map })
    }
    :retraction(given) => :retraction(given.id)
    :terms(given) => :terms(given.id, given.terms.value.over(@default_terms))
    :visibility(given) => {
      telescope = @telescopes.get(given.telescope)
        else fail BadNotice { reason: "no telescope is named {given.telescope}" }
      windows = given.windows.map(window => {
        span = window.span()
        Window { patches: @look_up(window.patches), span }
      })

      :visibility(telescope, Visibility.new(windows), now)
    }
    :observed(given) => {
      look = given.span()
      patches = @look_up(given.patches)
      if look.end > now { fail BadNotice { reason: "that look hasn't ended yet" } }
      :observed(patches, look)
    }
    :rejected(given) => :rejected(@look_up(given.patches), given.start)
    :report => :report
    :status => :status(now)
  }
}

fn Parser.patch(self, name: Str) -> Patch {
  @patches.get(name) else fail BadNotice { reason: "no patch is named {name}" }
}

fn Parser.look_up(self, names: [Text]) -> List<Patch> { names.map(name => @patch(name)) }

// A map that overshoots by rounding is scaled down, so that no report shows more than certainty.
fn Parser.sky_map(self, given: Map<Text, Fraction>) -> Map<Patch, Probability> {
  shares = given.map((name, fraction) => (@patch(name), trillionths(fraction)))
  total = shares.sum(((_, share)) => share)
  if total > certain + rounding_allowance {
    fail BadNotice { reason: "the map's probabilities add up to more than 1" }
  }

  var map = Map<Patch, Probability>()
  for (patch, share) in shares {
    scaled = share.mul_div(certain, max(total, certain), :down) else panic("a share only shrinks")
    if scaled > 0 { map[patch] = scaled }
  }

  map
}
