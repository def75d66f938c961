// Helpers that the tests of several modules share.
import ./looks { Span }

// Tests count seconds from the start of 1970.
pub fn at(seconds: Int) -> Moment { Moment.epoch() + 1s * seconds }

pub fn span(start: Int, end: Int) -> Span { Span { start: at(start), end: at(end) } }
