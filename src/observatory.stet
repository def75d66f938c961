// The operator's description of the patches, the telescopes and the waiting times.
import json { Json }
import system
import time
import ./alerts { Fraction, Terms, Weight, trillionths }
import ./sky { Declination, Patch, Position, RightAscension }

// Names are printed as they are, so one mustn't be able to pass for two, or for a line of output.
pub type Name = Text where is_name(it), "must be one word, with no control characters"

fn is_name(text: Str) -> Bool {
  not text.is_empty() and not text.chars.any(c => c.is_space() or c.is_unsafe_to_print())
}

pub type Period = time.Seconds where it >= 1ms, "must be at least 0.001 seconds"
pub type Degrees = F64 where 0.0 <= it <= 180.0, "must be 0 to 180 degrees"
pub type TurnCost = time.Seconds where it >= 0s, "can't be negative"

pub data PatchEntry { name: Name, ra: RightAscension, dec: Declination }

pub fn PatchEntry.position(self) -> Position { Position { ra: @ra, dec: @dec } }

pub data Telescope {
  name: Name,
  url: system.Setting? = none,  // a rehearsal needs none
  field_degrees: Degrees,       // the diameter of its round field of view
  exposure: Period,
  turn_per_degree: TurnCost,
  settle: Period,  // added to every turn, however short
  parked_at: Position,
}

pub Telescope is Json {
  exposure as "exposure_seconds"
  turn_per_degree as "turn_seconds_per_degree"
  settle as "settle_seconds"
}

// Includes settling, and is rounded to a millisecond.
pub fn Telescope.turn_time(self, degrees: F64) -> Duration {
  ms = degrees * @turn_per_degree.float_seconds() * 1000.0
  @settle + Duration.from_ms(ms.round().to_int() else panic("180 Durations fit in an Int of ms"))
}

// Terms as they're written, here or in a notice.
pub data GivenTerms { weight: Weight? = none, region: Fraction? = none, deadline: Period? = none }

// A null could mean either "the default" or "none at all", so it's refused.
pub GivenTerms is Json {
  deadline as "deadline_seconds"
  null_is_none = false
}

pub fn GivenTerms.over(self, defaults: Terms) -> Terms {
  Terms {
    weight: @weight else defaults.weight,
    region: @region.map(region => trillionths(region)) else defaults.region,
    deadline: @deadline else defaults.deadline,
  }
}

pub data Observatory {
  minimum_gap: Period,     // from the end of a first look to the start of the second
  timeout: Period = 30s,   // how long after an exposure's end its telescope may answer
  retry: Period = 5m,      // how long a telescope leaves alone the patches that it missed
  patch_degrees: Degrees,  // the diameter of a circle that holds any one patch
  default_terms: GivenTerms = GivenTerms {},
  telescopes: List<Telescope>,
  patches: List<PatchEntry>,
}

pub Observatory is Json {
  minimum_gap as "minimum_gap_seconds"
  timeout as "timeout_seconds"
  retry as "retry_seconds"
}

// The terms of an alert that hasn't been given any.
pub fn Observatory.terms(self) -> Terms { @default_terms.over(Terms {}) }

// How long this telescope takes to turn from one patch to another, and settle.
pub fn Observatory.turn_time(self, telescope: Size, from: Patch, to: Patch) -> Duration {
  degrees = @patches[from].position().direction().degrees_to(@patches[to].position().direction())
  @telescopes[telescope].turn_time(degrees)
}

pub fn Observatory.names(self, patches: [Patch]) -> List<Text> {
  claim every name in result {
    any patch in patches { @patches.get(patch)?.name == name }
  }

  claim every patch in patches {
    @patches.get(patch) is some(entry) and result.has(entry.name)
  }

  patches.map(patch => "{@patches[patch].name}")
}

// Says what's wrong with an observatory whose fields are each in range, if anything is.
pub fn Observatory.problem(self) -> Text? {
  if @telescopes.is_empty() { return "there are no telescopes" }
  if @patches.is_empty() { return "there are no patches" }
  if repeated(@telescopes.map(telescope => telescope.name)) is some(name) {
    return "two telescopes are named {name}"
  }

  if repeated(@patches.map(patch => patch.name)) is some(name) {
    return "two patches are named {name}"
  }

  narrow = try @telescopes.first_where(telescope => telescope.field_degrees < @patch_degrees)
  "the field of {narrow.name} is too small to hold a patch"
}

fn repeated(names: [Name]) -> Text? {
  var seen = Set<Text>()
  for name in names {
    if not seen.add(name) { return name }
  }

  none
}
