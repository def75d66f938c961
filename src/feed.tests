// Writes notices as a sender would, for the tests that begin from text. Each is one line, with no
// line break. Patches are given as words, and a map or terms as the JSON between the braces.
import json
import ./looks { Span }

pub fn notice(kind: Str, fields: Str = "") -> Text {
  rest = if fields.is_empty() { "" } else { ",{fields}" }
  "\{\"type\":\"{kind}\"{rest}}"
}

// Puts more fields at the front of a notice.
pub fn adding(fields: Str, line: Str) -> Text { "\{{fields},{line[1..]}" }

// A line of a rehearsal's script.
pub fn arriving(arrival: Moment, line: Str) -> Text { adding("\"at\":\"{arrival}\"", line) }

pub fn alert(id: Str, event: Moment, map: Str, revision: Int = 1) -> Text {
  notice(
    "alert",
    "\"id\":\"{id}\",\"revision\":{revision},\"event_time\":\"{event}\",\"map\":\{{map}}",
  )
}

pub fn retraction(id: Str) -> Text { notice("retraction", "\"id\":\"{id}\"") }

pub fn terms(id: Str, fields: Str) -> Text { notice("terms", "\"id\":\"{id}\",{fields}") }

pub fn visibility(telescope: Str, windows: [(Str, Span)]) -> Text {
  given = windows.map(((patches, span)) => "\{{patches_during(patches, span)}}")
  notice("visibility", "\"telescope\":\"{telescope}\",\"windows\":[{given.join(",")}]")
}

pub fn observed(patches: Str, look: Span) -> Text {
  notice("observed", patches_during(patches, look))
}

pub fn rejected(patches: Str, start: Moment) -> Text {
  notice("rejected", patches_from(patches, start))
}

pub fn report() -> Text { notice("report") }

pub fn status() -> Text { notice("status") }

fn patches_from(patches: Str, start: Moment) -> Text {
  names = json.encode(patches.words().map(name => "{name}"))
  "\"patches\":{names},\"start\":\"{start}\""
}

fn patches_during(patches: Str, span: Span) -> Text {
  "{patches_from(patches, span.start)},\"end\":\"{span.end}\""
}
