// Helpers that the tests of several modules share.
import ./looks { Span }
import ./observatory { Observatory, PatchEntry, Telescope }
import ./sky { Position }

// Tests count seconds from the start of 1970.
pub fn at(seconds: Int) -> Moment { Moment.epoch() + 1s * seconds }

pub fn span(start: Int, end: Int) -> Span { Span { start: at(start), end: at(end) } }

// It's parked at ra 0, turns a degree a second, settles for 2 s and exposes for 30 s.
pub fn telescope(name: Str, field_degrees: F64 = 1.0) -> Telescope {
  Telescope {
    name,
    field_degrees,
    exposure: 30s,
    turn_per_degree: 1s,
    settle: 2s,
    parked_at: Position { ra: 0.0, dec: 0.0 },
  }
}

// Patches p0 to p4 are side by side on the equator, from ra 0, and p5 is far off at ra 90.
pub fn small_site(telescopes: [Telescope]) -> Observatory {
  patches = List.filled_by(6, i => PatchEntry {
    name: "p{i}",
    ra: if i == 5 { 90.0 } else { F64(i) },
    dec: 0.0,
  })

  Observatory {
    minimum_gap: 1000s,
    timeout: 10s,
    retry: 100s,
    patch_degrees: 1.0,
    telescopes,
    patches,
  }
}
