// Comparing moments that may never come, and rounding them for the live worker.

// Here none stands for never.
pub fn sooner(a: Moment?, b: Moment?) -> Moment? { min(a else return b, b else return a) }

// The live worker rounds its clock down, so that it plans jobs and times answers in whole
// milliseconds.
pub fn round_down_to_ms(moment: Moment) -> Moment { Moment.from_ms(moment.ms()) }

// The first moment at which that clock shows that this one has come. An exposure can still end
// between two milliseconds, since a window can begin there.
pub fn round_up_to_ms(moment: Moment) -> Moment { Moment.from_ms(moment.micros().ceil_div(1000)) }
